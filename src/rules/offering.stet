// The rules about manifests, receipts and the handover's other records.
import server/saved_state { Tx }
import /src/access { Role }
import /src/bundles
import /src/state { Document, Offer, State }
import /src/tags { FileId }

pub fn records_stay(before: State, after: State) -> Bool {
  after.manifests.all_old_rows(before.manifests, _ => false)
    and after.receipts.all_old_rows(before.receipts, _ => false)
    and after.removals.all_old_rows(before.removals, _ => false)
    and after.settlements.all_old_rows(before.settlements, _ => false)
    and after.entries.all_old_rows(before.entries, _ => false)
    and after.entries.all_changes(
      before.entries,
      ((number, _), _, _) => not before.manifests.has(number),
    )
}

// This reads the tags for itself, so it doesn't depend on the classifier.
pub fn no_secret_offered(before: State, after: State) -> Bool {
  after.entries.all_changes(before.entries, ((_, id), _, new_entry) => {
    if new_entry is not some(:offered(_)) { return true }
    after.files.get(id) is some(file)
      and after.sale is some(terms)
      and (not file.tags.confidential or file.tags.owners.all(owner => owner == terms.company))
  })
}

pub fn offers_are_true(before: State, after: State) -> Bool {
  after.entries.all_changes(before.entries, ((_, id), _, new_entry) => {
    some(:offered(offer)) = new_entry else return true
    after.files.get(id) is some(file) and describes(offer, file)
  })
}

fn describes(offer: Offer, file: Document) -> Bool {
  offer.name == file.name
    and offer.version == file.version
    and offer.size == file.content.blob.size
    and offer.sha256 == file.content.sha256
    and offer.requires == file.tags.requires
    and offer.confidential == file.tags.confidential
}

// Receipts count through `offered_in`, so this is what makes a withdrawal or a reversion cancel
// one.
pub fn latest_entry_stands(before: State, after: State) -> Bool {
  after.entries.all_changes(before.entries, ((number, id), _, new_entry) => {
    if new_entry is some(:offered(_)) {
      after.offered_in.get(id) == number
    } else {
      not after.offered_in.has(id)
    }
  })
    and after.offered_in.all_changes(before.offered_in, (id, _, new_number) => match new_number {
      some(number) => not before.manifests.has(number)
      none => not after.files.has(id)
        or after.entries.get((after.manifests.size(), id)) is some(:withdrawn | :reverted(_))
    })
}

pub fn buyer_confirms(before: State, after: State, tx: Tx) -> Bool {
  after.receipts.all_changes(before.receipts, (key, _, _) => {
    tx.role == Role.buyer.rank and tx.user_id != "" and after.entries.get(key) is some(:offered(_))
  })
}

pub spec fn offers_only_what_may_go(before: State, after: State) -> Bool {
  every key: (Int, FileId) {
    if before.entries.row(key) is none and after.entries.row(key) is some(:offered(_)) {
      bundles.needs_no_secret(after.files, after.sale, key.1)
        and bundles.goes_with_sale(after.files, after.sale, key.1)
    }
  }
}
