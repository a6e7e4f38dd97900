// What a settlement does to the files, and why that makes none disputed.
part of settling

// Whether `later` is the next version of `earlier`, and only has the stand-in for the secret.
spec fn is_relinked(earlier: Document, later: Document, secret: FileId, stand_in: FileId) -> Bool {
  later.version == earlier.version + 1
    and later.name == earlier.name
    and identical(later.content, earlier.content)
    and later.tags.owners == earlier.tags.owners
    and later.tags.deals == earlier.tags.deals
    and later.tags.confidential == earlier.tags.confidential
    and is_substitution(earlier.tags.requires, later.tags.requires, secret, stand_in)
}

spec fn is_substitution(
  earlier: [FileId],
  later: [FileId],
  secret: FileId,
  stand_in: FileId,
) -> Bool {
  every id: FileId {
    later.has(id) == (earlier.has(id) and id != secret or earlier.has(secret) and id == stand_in)
  }
}

// No file has become secret or departing, and any new attachment is open and requires nothing.
spec fn adds_only_leaves(before: State, after: State) -> Bool {
  (every id: FileId { is_secret(after, id) == is_secret(before, id) })
    and (every id: FileId {
      if is_departing(after, id) { is_departing(before, id) }
    })
    and every user: FileId, id: FileId {
      if attaches(after, user, id) and not attaches(before, user, id) {
        after.files.row(id) is some(file)
          and not file.tags.confidential
          and file.tags.requires.is_empty()
      }
    }
}

proof fn disputes_nothing_new(before: State, after: State) {
  require adds_only_leaves(before, after)
  claim every id: FileId {
    if is_disputed(after, id) { is_disputed(before, id) }
  }

  prove every id: FileId, secret: FileId, depth: Int {
    if is_secret(after, secret) and bundles.needs_within(after.files, id, secret, depth) {
      bundles.needs_within(before.files, id, secret, depth)
    }
  } by {
    chain_is_old(before, after, id, secret, depth)
  }
}

proof fn chain_is_old(before: State, after: State, id: FileId, secret: FileId, depth: Int) {
  require adds_only_leaves(before, after)
  require is_secret(after, secret) and bundles.needs_within(after.files, id, secret, depth)
  claim bundles.needs_within(before.files, id, secret, depth)
  decreases depth

  if id != secret and after.files.row(id) is some(file) {
    prove every next in file.tags.requires {
      if bundles.needs_within(after.files, next, secret, depth - 1) {
        bundles.needs_within(before.files, id, secret, depth)
      }
    } by {
      chain_is_old(before, after, next, secret, depth - 1)
    }
  }
}
