// The stored data, and the rules that every change has to pass.
import server/saved_state { Tx }
import server/store
import ./tags { Name }

pub type State {
  // The group's companies, with the time that each was registered.
  pub companies: store.Table<Name, Moment> = store.Table(max_rows: 10_000),
  // The company that each member of staff works for, by their account's id.
  pub employers: store.Table<Text, Name> = store.Table(),
}

pub State is store.Tables

pub const database = saved_state.Database<State>.new()

pub State is saved_state.Stored {
  keeps_members = true

  fn rules(before: State, after: State, edit tx: Tx) {
    State { companies, employers: _ } = after  // A new table won't compile until it's listed here.

    tx.guard_rule("a registered name stays", companies.all_old_rows(before.companies, _ => false))
  }
}
