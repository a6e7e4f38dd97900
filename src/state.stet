// The stored data, and the rules that every change has to pass.
import server/saved_state { Tx }
import server/store
import ./tags { Name }

pub type State {
  // The group's companies, with the time that each was registered.
  pub companies: store.Table<Name, Moment> = store.Table(max_rows: 10_000),
}

pub State is store.Tables

pub const database = saved_state.Database<State>.new()

pub State is saved_state.Stored {
  keeps_members = true

  fn rules(before: State, after: State, edit tx: Tx) {
    State { companies } = after  // A new table won't compile until it's listed here.

    tx.guard_rule("a registered name stays", companies.all_old_rows(before.companies, _ => false))
  }
}
