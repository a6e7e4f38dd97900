// Turns the classifier's chains of attachments into chains of stored files.
part of division

proof fn chain_is_stored(
  state: State,
  files: Map<FileId, Tags>,
  document: FileId,
  part: FileId,
  depth: Int,
) {
  require has_stored_tags(files, state) and files.has(part)
  require classes.needs_within(files, document, part, depth)
  claim bundles.needs_within(state.files, document, part, depth)
  decreases depth

  if document != part and files.get(document) is some(file) {
    prove every next in file.requires {
      if classes.needs_within(files, next, part, depth - 1) {
        bundles.needs_within(state.files, next, part, depth - 1)
      }
    } by {
      chain_is_stored(state, files, next, part, depth - 1)
    }
  }
}

proof fn cause_is_stored(state: State, files: Map<FileId, Tags>, sale: Sale, id: FileId) {
  require has_stored_tags(files, state) and files.has(id) and identical(state.sale, some(sale))
  require any user, file in files {
    classes.is_in_sale(file, sale)
      and bundles.needs_no_secret(state.files, state.sale, user)
      and classes.needs(files, user, id)
  }

  claim bundles.goes_with_sale(state.files, state.sale, id)

  prove every user: FileId, depth: Int {
    if classes.needs_within(files, user, id, depth) {
      bundles.needs_within(state.files, user, id, depth)
    }
  } by {
    chain_is_stored(state, files, user, id, depth)
  }
}

proof fn disputed_are_stored(
  state: State,
  files: Map<FileId, Tags>,
  sale: Sale,
  settled: Set<FileId>,
  reasons: Map<FileId, Reason>,
) {
  require has_stored_tags(files, state) and identical(state.sale, some(sale))
  require every id, _ in files { settled.has(id) == (state.settled_in.row(id) is not none) }
  require every id: FileId { reasons.has(id) == files.has(id) }
  require sends_no_secret(state, reasons)
    and classes.disputes_only_with_cause(files, sale, settled, reasons)
  require every id, file in files {
    if classes.departs(file, sale, settled.has(id)) {
      is_sent(reasons, id) or is_in(:disputed, reasons, id)
    }
  }

  claim disputes_the_right_files(state, reasons)

  prove every id: FileId, secret: FileId, depth: Int {
    if files.has(secret) and classes.needs_within(files, id, secret, depth) {
      bundles.needs_within(state.files, id, secret, depth)
    }
  } by {
    chain_is_stored(state, files, id, secret, depth)
  }
}
