// What a stored document requires at any depth. Only claims use this.
import server/store
import ./classes { Sale }
import ./state { Document, FileIndexes }
import ./tags { FileId }

pub type Files = store.Table<FileId, Document, store.InMemory, FileIndexes>

// Whether `part` is the document itself, or a file that it requires at any depth.
pub spec fn needs(files: Files, document: FileId, part: FileId) -> Bool {
  any depth: Int { needs_within(files, document, part, depth) }
}

pub spec fn needs_within(files: Files, document: FileId, part: FileId, depth: Int) -> Bool {
  files.row(document) is some(file)
    and (document == part
      or depth > 0
        and any next in file.tags.requires { needs_within(files, next, part, depth - 1) })
}

// Whether the document neither is nor requires a remaining company's confidential file.
pub spec fn needs_no_secret(files: Files, sale: Sale?, document: FileId) -> Bool {
  claim if result and files.row(document) is some(file) {
    sale is some(terms) and not classes.is_groups_secret(file.tags, terms)
  }

  prove files.row(document) is none or needs_within(files, document, document, 0)

  sale is some(terms) and every part: FileId {
    if needs(files, document, part) and files.row(part) is some(file) {
      not classes.is_groups_secret(file.tags, terms)
    }
  }
}

// Whether a stored file that's departing, and isn't disputed, is this one or requires it.
pub spec fn goes_with_sale(files: Files, sale: Sale?, id: FileId) -> Bool {
  opaque

  sale is some(terms) and any user: FileId {
    files.row(user) is some(file)
      and (file.tags.owners.has(terms.company)
        or any deal in file.tags.deals { terms.deals.has(deal) })
      and needs_no_secret(files, sale, user)
      and needs(files, user, id)
  }
}

// Whether a file's attachments have the property if that file does.
pub spec fn is_inherited(files: Files, property: pure fn(FileId) -> Bool) -> Bool {
  every id: FileId {
    if property(id) and files.row(id) is some(file) {
      every next in file.tags.requires { files.row(next) is none or property(next) }
    }
  }
}

pub proof fn parts_inherit(files: Files, document: FileId, property: pure fn(FileId) -> Bool) {
  require is_inherited(files, property) and property(document)
  claim every part: FileId {
    if needs(files, document, part) { property(part) }
  } by {
    prove every depth: Int {
      if needs_within(files, document, part, depth) { property(part) }
    } by {
      part_inherits(files, document, part, depth, property)
    }
  }
}

proof fn part_inherits(
  files: Files,
  document: FileId,
  part: FileId,
  depth: Int,
  property: pure fn(FileId) -> Bool,
) {
  require is_inherited(files, property) and property(document)
  require needs_within(files, document, part, depth)
  claim property(part)
  decreases depth

  if document != part and files.row(document) is some(file) {
    prove every next in file.tags.requires {
      if needs_within(files, next, part, depth - 1) { property(part) }
    } by {
      part_inherits(files, next, part, depth - 1, property)
    }
  }
}
