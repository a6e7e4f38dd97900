// The steps of the handover, as changes to the State.
part proofs/handover

import error
import server/saved_state { Tx }
import ./bundles
import ./classes { Class }
import ./division
import ./rules/taking_back { is_exposed, must_take_back }
import ./state { Document, Entry, Manifest, Offer, Receipt, State }
import ./tags { FileId, Tags }

// Issues a manifest of at most `limit` entries, and returns its number.
pub fn issue_manifest(edit state: State, tx: Tx, limit: Int) -> Int {
  claim if succeeds and state.manifests.row(result)?.has_more == false {
    every id: FileId { not must_take_back(state, id) and not is_exposed(state, id) }
  }

  // A buyer who was told that there's more isn't left waiting.
  claim if fails and state.sale is not none {
    state.manifests.row(state.manifests.size())?.has_more != true
  }

  claim if succeeds { moves_offers_to(result, old state, state) }

  due = due_entries(state)
  latest = state.manifests.size()
  if due.is_empty() and state.manifests.get(latest)?.has_more != true {
    fail error.conflict("Nothing has changed since the last manifest.", code: "nothing_new")
  }

  number = latest + 1
  has_more = due.size > limit or due.any(((_, action)) => action is :recall)
  state.manifests.insert(number, Manifest { issued_by: tx.user_id, issued_at: tx.now, has_more })
  for at, (id, action) in due.first_items(limit) {
    invariant every left: FileId {
      if must_take_back(state, left) or is_exposed(state, left) {
        any later in at..due.size { due[later].0 == left }
      }
    }

    if action is :offer(class) {
      state.entries.insert((number, id), :offered(offer_of(division.stored(state, id), class)))
      state.offered_in.put(id, number)
    } else {
      state.entries.insert((number, id), entry_to_take_back(state, id))
      state.offered_in.remove(id)
    }
  }

  number
}

fn entry_to_take_back(state: State, id: FileId) -> Entry {
  if state.kept_versions.get(id) is some(version) { :reverted(version) } else { :withdrawn }
}

// The files that the manifests so far are wrong or silent about. Those to take back come first.
fn due_entries(state: State) -> List<(FileId, Action)> {
  claim if fails { state.sale is none }
  claim if succeeds {
    every (id, action) in result {
      if action is :offer(_) {
        bundles.needs_no_secret(state.files, state.sale, id)
          and bundles.goes_with_sale(state.files, state.sale, id)
          and not is_exposed(state, id)
      }
    }
  }

  claim if succeeds {
    every id: FileId {
      if must_take_back(state, id) or is_exposed(state, id) {
        any (listed, _) in result { listed == id }
      }
    }
  }

  var taken_back = List<(FileId, Action)>(), offers = List<(FileId, Action)>()
  for id, reason in division.all_reasons(state) {
    action = action_for(offer_status(state, id, reason.class()), reason.class()) else continue
    if action is :offer(_) { offers.push((id, action)) } else { taken_back.push((id, action)) }
  }

  taken_back + offers
}

// What a manifest has to do about a file. A recall takes it back too, but the buyer still needs it.
// A manifest has one entry for a file, so a later one offers it again.
type Action = offer(Class) | take_back | recall

// How a file's standing offer compares with the store.
type OfferStatus =
  | not_offered
  | current   // It has the file's latest version and class.
  | kept      // It doesn't, but the buyer keeps its version for good.
  | exposed   // Neither is so, and the file has been a secret since.
  | outdated  // Any other.

table action_for(status: OfferStatus, class: Class) -> Action? {
  :current              | :moving or :shared    => none
  :exposed              | :moving or :shared    => :recall
  _                     | :moving or :shared    => :offer(class)
  :not_offered or :kept | :staying or :disputed => none
  _                     | :staying or :disputed => :take_back
}

fn offer_status(state: State, id: FileId, class: Class) -> OfferStatus {
  (_, offer) = standing_offer(state, id) else return :not_offered
  if is_current(state, id, offer, class) { return :current }
  if state.kept_versions.get(id) is some(kept) and offer.version <= kept { return :kept }
  if predates_secret(state, id, offer) { :exposed } else { :outdated }
}

// Returns the number of the manifest that offers a file, if it has the latest version and class.
pub fn current_offer(state: State, id: FileId, class: Class) -> Int? {
  (number, offer) = try standing_offer(state, id)
  if is_current(state, id, offer, class) { number } else { none }
}

// Returns the file's latest entry and its manifest's number, if that entry is an offer.
fn standing_offer(state: State, id: FileId) -> (Int, Offer)? {
  number = try state.offered_in.get(id)
  (number, offer_in(state, number, id) else panic("`offered_in` names only offers"))
}

fn is_current(state: State, id: FileId, offer: Offer, class: Class) -> Bool {
  offer.class == class
    and state.files.read(id, file => {
      file.version == offer.version and file.content.sha256 == offer.sha256
    }) == true
}

// Whether a version after the offer's was a secret, and has been replaced.
fn predates_secret(state: State, id: FileId, offer: Offer) -> Bool {
  state.secret_versions.get(id) is some(secret_version) and offer.version < secret_version
}

pub fn offer_of(file: Document, class: Class) -> Offer {
  Offer {
    name: file.name,
    version: file.version,
    class,
    size: file.content.blob.size,
    sha256: file.content.sha256,
    requires: file.tags.requires,
    confidential: file.tags.confidential,
  }
}

// Returns the file that a manifest offers. It's classified again, since its class may have changed
// after the manifest was issued. The refusals come in the order of README.md's table.
pub fn file_to_deliver(state: State, number: Int, id: FileId) -> Document {
  claim if succeeds {
    state.sale is some(sale) and not classes.is_groups_secret(result.tags, sale)
  }

  claim if succeeds { identical(state.files.row(id), some(result)) }
  claim if succeeds { bundles.needs_no_secret(state.files, state.sale, id) }
  claim if succeeds {
    state.entries.row((number, id)) is some(:offered(offered)) and offered.version == result.version
  }

  offer = offer_in(state, number, id) else fail error.not_found()
  file = state.files.get(id)
    else fail error.new(410, "That file has been handed over and removed.", code: "removed")
  is_latest = state.offered_in.get(id) == number and file.version == offer.version
  if is_latest and division.goes_to_buyer(state, id) { return file }

  if state.kept_versions.get(id) == offer.version {
    fail error.new(410, "That version has been handed over for good.", code: "handed_over")
  }

  if not is_latest {
    fail error.conflict("This entry is out of date. See a later manifest.", code: "superseded")
  }

  // The file is disputed or staying, which may end with no new entry. The reason is the group's own
  // business.
  fail error.conflict(
    "Try this entry again until it works, or until a later manifest mentions the file.",
    code: "held",
  )
}

// Whether a download that has begun may go on, now that its file has these tags. It's cut off once
// the file is a secret, or has been one.
pub fn may_finish_delivery(state: State, number: Int, id: FileId, tags: Tags) -> Bool {
  state.sale is some(sale)
    and not sale.keeps_secret(tags)
    and offer_in(state, number, id) is some(offer)
    and not predates_secret(state, id, offer)
}

// Records that the buyer has the bytes that a manifest offers. The file may have changed since, and
// the receipt is then true but lets nothing be removed.
pub fn confirm(edit state: State, tx: Tx, number: Int, id: FileId, sha256: Str) {
  claim succeeds
    == (state.entries.row((number, id)) is some(:offered(offered))
      and offered.sha256.equals_no_case_ascii(sha256))
  claim every key: (Int, FileId) {
    (state.receipts.row(key) is not none)
      == ((old state).receipts.row(key) is not none or succeeds and key == (number, id))
  }

  offer = offer_in(state, number, id)
    else fail error.conflict("This manifest doesn't offer that file.", code: "not_offered")
  if not offer.sha256.equals_no_case_ascii(sha256) {
    fail error.conflict("That isn't the file's SHA-256.", code: "wrong_hash")
  }

  if not state.receipts.has((number, id)) {
    state.receipts.insert((number, id), Receipt { confirmed_by: tx.user_id, confirmed_at: tx.now })
  }
}

pub fn offer_in(state: State, number: Int, id: FileId) -> Offer? {
  if state.entries.get((number, id)) is some(:offered(offer)) { offer } else { none }
}
