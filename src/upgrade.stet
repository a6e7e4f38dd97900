// Brings a store that recorded no kept versions up to date.
import server/rules
import ./handover
import ./state { database, State }
import ./tags { FileId }

// This has to come before any request, so that a later receipt can't add to what the buyer keeps.
pub fn run() {
  if database.state().owed_with.size() == 0 { return }
  database.change(rules.no_caller(), (state, _) => keep_last_confirmed(edit state))
}

fn keep_last_confirmed(edit state: State) {
  claim every id: FileId {
    state.kept_versions.row(id) == (old state).kept_versions.row(id)
      or state.kept_versions.row(id) is some(version) and (old state).was_owed(id, version)
  }

  for (number, id) in reverse state.receipts.all().keys() {
    if not state.owed_with.has(id) { continue }
    offer = handover.offer_in(state, number, id) else panic("a receipt is for an offer")
    state.kept_versions.insert(id, offer.version)
    state.owed_with.remove(id)
  }
}
