// The rules about consents, and the settlements that rest on them.
import server/saved_state { Tx }
import /src/access { Role }
import /src/state { FileVersion, State }

pub fn staff_consent(before: State, after: State, tx: Tx) -> Bool {
  after.consents.all_changes(before.consents, ((_, company), _, new_consent) => {
    if new_consent is some(consent) and consent.given_by != tx.user_id { return false }
    tx.role == Role.staff.rank and before.employers.get(tx.user_id) == company
  })
}

pub fn owners_agree(before: State, after: State) -> Bool {
  after.settlements.all_changes(before.settlements, (_, _, new_settlement) => {
    settlement = new_settlement else return true
    has_consent_for(before, settlement.secret, settlement.stand_in)
  })
}

// Whether every owner consents to these very versions, and they're still the latest.
pub fn has_consent_for(state: State, secret: FileVersion, stand_in: FileVersion?) -> Bool {
  file = state.files.get(secret.id) else return false
  if stand_in is some(named) and state.files.get(named.id)?.version != named.version {
    return false
  }

  file.version == secret.version and file.tags.owners.all(owner => {
    state.consents.get((secret.id, owner)) is some(consent)
      and consent.version == secret.version
      and consent.stand_in == stand_in
  })
}

pub fn settled_on_record(before: State, after: State) -> Bool {
  after.settled_in.all_changes(before.settled_in, (id, _, new_number) => {
    new_number is some(number) and after.settlements.read(number, it => it.secret.id) == id
  })
}
