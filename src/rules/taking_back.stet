// The rules about what's taken back from the buyer, and what it keeps for good.
import /src/bundles
import /src/state { Document, State }
import /src/tags { FileId }

// This is how a manifest knows of a secret that has come and gone since the one before.
pub fn secrets_on_record(before: State, after: State) -> Bool {
  after.files.all_changes(before.files, (id, old_file, new_file) => match (old_file, new_file) {
    (some(file), some(_)) =>
      not is_secret(before, file) or after.secret_versions.get(id) == file.version
    else => true
  })
    and after.secret_versions.all_changes(before.secret_versions, (id, _, new_version) => {
      before.files.get(id) is some(file) and is_secret(before, file) and new_version == file.version
    })
}

// This reads the tags for itself, so it doesn't depend on the classifier.
fn is_secret(state: State, file: Document) -> Bool {
  file.tags.confidential
    and state.sale is some(terms)
    and file.tags.owners.any(owner => owner != terms.company)
}

pub fn buyer_keeps_attachments(before: State, after: State) -> Bool {
  after.kept_versions.all_changes(
    before.kept_versions,
    (id, _, _) => after.kept_versions.has(id) or not after.files.has(id),
  )
    and after.entries.all_changes(before.entries, ((_, id), _, new_entry) => match new_entry {
      some(:withdrawn) => not after.kept_versions.has(id)
      some(:reverted(version)) => after.kept_versions.get(id) == version
      some(:offered(_)) | none => true
    })
}

pub fn no_kept_version_falls(before: State, after: State) -> Bool {
  after.kept_versions.all_changes(
    before.kept_versions,
    (_, old_version, new_version) => match (old_version, new_version) {
      (some(earlier), some(later)) => later >= earlier
      else => true
    },
  )
}

// An owed file may be given a kept version with no removal.
pub fn none_newly_owed(before: State, after: State) -> Bool {
  after.owed_with.all_changes(before.owed_with, (_, _, document) => document is none)
}

// Only a file's latest entry is looked at, so a new offer would leave the buyer the earlier one.
pub spec fn hides_no_exposed_offer(before: State, after: State) -> Bool {
  every key: (Int, FileId) {
    if before.entries.row(key) is none and after.entries.row(key) is some(:offered(_)) {
      not is_exposed(before, key.1)
    }
  }
}

// There are two causes to take a file back. Only claims use these, so they share nothing with
// src/handover.stet.

// Whether a staying or disputed file is on offer, at a version that the buyer can't keep.
pub spec fn must_take_back(state: State, id: FileId) -> Bool {
  state.files.row(id) is not none
    and not bundles.goes_with_sale(state.files, state.sale, id)
    and state.offered_in.row(id) is some(number)
    and if state.kept_versions.row(id) is some(kept) {
      state.entries.row((number, id)) is some(:offered(offer)) and offer.version > kept
    }
}

// Whether the file is on offer at a version that the buyer can't keep, and was a secret at one
// between that and its latest.
pub spec fn is_exposed(state: State, id: FileId) -> Bool {
  state.files.row(id) is some(file)
    and state.secret_versions.row(id) is some(secret_version)
    and state.offered_in.row(id) is some(number)
    and state.entries.row((number, id)) is some(:offered(offer))
    and offer.version < secret_version < file.version
    and if state.kept_versions.row(id) is some(kept) { offer.version > kept }
}
