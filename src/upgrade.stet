// Brings a store that recorded no kept versions up to date.
import server/rules
import ./handover
import ./state { database, State }

// This has to come before any request, so that a later receipt can't add to what the buyer keeps.
pub fn run() {
  if database.state().owed_with.size() == 0 { return }
  database.change(rules.no_caller(), (state, _) => keep_last_confirmed(edit state))
}

fn keep_last_confirmed(edit state: State) {
  for (number, id) in reverse state.receipts.all().keys() {
    if not state.owed_with.has(id) { continue }
    offer = handover.offer_in(state, number, id) else panic("a receipt is for an offer")
    state.kept_versions.insert(id, offer.version)
    state.owed_with.remove(id)
  }
}
