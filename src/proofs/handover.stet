// What the proofs of State.rules need to know of a new manifest.
part of handover

// Whether the new entries are all in this manifest, and `offered_in` has changed just as they say.
spec fn moves_offers_to(number: Int, before: State, after: State) -> Bool {
  (every key: (Int, FileId) {
    identical(after.entries.row(key), before.entries.row(key))
      or key.0 == number and match after.entries.row(key) {
        some(:offered(_)) => after.offered_in.row(key.1) == number
        some(:withdrawn | :reverted(_)) => after.offered_in.row(key.1) is none
        none => false
      }
  })
    and every id: FileId {
      after.offered_in.row(id) == before.offered_in.row(id)
        or after.offered_in.row(id) == number
        or after.offered_in.row(id) is none
          and after.entries.row((number, id)) is some(:withdrawn | :reverted(_))
    }
}
