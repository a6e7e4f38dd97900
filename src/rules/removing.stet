// The rules about when a file may leave the store.
import /src/bundles
import /src/state { Document, State }
import /src/tags { FileId }

pub fn removed_with_receipt(before: State, after: State) -> Bool {
  after.files.all_changes(before.files, (id, old_file, new_file) => match (old_file, new_file) {
    (some(file), none) => has_receipt_for(before, id, file) and after.removals.has(id)
    else => true
  })
}

// An attachment that goes in the same change is covered by `removed_with_receipt`.
pub fn attachments_confirmed(before: State, after: State) -> Bool {
  after.files.all_changes(before.files, (_, old_file, new_file) => match (old_file, new_file) {
    (some(file), none) => file.tags.requires.all(id => match after.files.get(id) {
      some(attachment) => has_receipt_for(before, id, attachment)
        and after.kept_versions.get(id) == attachment.version
      none => true
    })
    else => true
  })
}

// Whether the file's standing offer is of this very version, and the buyer has confirmed it.
fn has_receipt_for(state: State, id: FileId, file: Document) -> Bool {
  state.offered_in.get(id) is some(number)
    and state.receipts.has((number, id))
    and state.entries.get((number, id)) is some(:offered(offer))
    and offer.version == file.version
    and offer.sha256 == file.content.sha256
}

// This reads the tags for itself, so it doesn't depend on the classifier.
pub fn group_keeps_its_own(before: State, after: State) -> Bool {
  after.files.all_changes(before.files, (_, old_file, new_file) => match (old_file, new_file) {
    (some(file), none) => after.sale is some(terms)
      and file.tags.owners.all(owner => owner == terms.company)
      and file.tags.deals.all(deal => terms.deals.has(deal))
    else => true
  })
}

pub fn nothing_needs_it(before: State, after: State) -> Bool {
  after.files.all_changes(before.files, (id, _, _) => {
    after.files.has(id) or after.files.count_by(it => it.required, id) == 0
  })
}

// The buyer has confirmed all that a removed document required, and will keep it.
pub spec fn removes_whole_bundles(before: State, after: State) -> Bool {
  every id: FileId, part: FileId {
    if after.files.row(id) is none and bundles.needs(before.files, id, part) {
      before.is_confirmed(part) and after.keeps_latest(part)
    }
  }
}

// A kept version can't be taken back, so keeping too much would give the group's files away.
pub spec fn keeps_only_bundles(before: State, after: State) -> Bool {
  every id: FileId {
    if after.kept_versions.row(id) is some(version) and before.kept_versions.row(id) != version {
      before.was_owed(id, version)
        or before.files.row(id)?.version == version and any document: FileId {
          after.files.row(document) is none and bundles.needs(before.files, document, id)
        }
    }
  }
}
