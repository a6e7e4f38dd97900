// The routes by which staff store and read files.
import error
import json { Json }
import server/attachments
import server/http { Created, Reply, Request, Response }
import server/rules
import server/saved_state { Tx }
import server/verbs { Verbs }
import ./access { Insider, Worker }
import ./division
import ./downloads
import ./paging { Page, Wanted }
import ./register
import ./state { database, Document, State }
import ./tags { Attachments, Deals, FileId, FileName, Owners, Tags }
import ./versions

const max_file_bytes = 1 << 30

pub fn add_routes(edit router: http.Router<Text>) {
  router.read("GET /files", list)
  router.read("GET /files/:id", show)
  router.write("PUT /files/:id", retag)
  router.stream("GET /files/:id/content", download)
  router.with(
    http.Options { max_body: max_file_bytes, stream_body: true, time_limit: 2h },
    group => {
      {
        group.write_stream("POST /files", upload)
        group.write_stream("PUT /files/:id/content", replace_content)
      }
    },
  )
}

data FileView is Json {
  id: FileId,
  name: Text,
  tags: Tags,
  version: Int,
  size: Int,
  sha256: Text,
  changed_by: Text,
  changed_at: Moment,
}

fn view_of(id: FileId, file: Document) -> FileView {
  FileView {
    id,
    name: file.name,
    tags: file.tags,
    version: file.version,
    size: file.content.blob.size,
    sha256: file.content.sha256,
    changed_by: file.changed_by,
    changed_at: file.changed_at,
  }
}

fn list(insider: Insider, request: Request, wanted: Wanted) -> Page<FileView> {
  database.read(request, state => page_for(access.reader(state, insider), state, wanted))
}

fn page_for(reader: Worker, state: State, wanted: Wanted) -> Page<FileView> {
  claim every item in result.items {
    state.files.row(item.id) is some(file)
      and not reader.is_barred_from(file.tags)
      and item == view_of(item.id, file)
  }

  paging.page_of(state.files.all().page(wanted.from, wanted.limit, (id, file) => {
    if reader.may_read(file.tags) { some(view_of(id, file)) } else { none }
  }))
}

fn show(insider: Insider, request: Request, id: FileId) -> FileView {
  database.read(
    request,
    state => view_of(id, access.reader(state, insider).file_to_read(state, id)),
  )
}

fn download(insider: Insider, edit out: http.Stream, request: Request, id: FileId) {
  downloads.send(
    request,
    edit out,
    id,
    state => access.reader(state, insider).file_to_read(state, id),
    (state, tags) => access.reader(state, insider).may_read(tags),
  )
}

// The body is the file itself, so its tags come in the query.
data NewFile is http.Query {
  name: FileName,
  owners: Owners,
  deals: Deals = [],
  requires: Attachments = [],
  confidential: Bool,
}

fn upload(insider: Insider, edit out: http.Stream, request: Request, new: NewFile) {
  check_query_names(request, ["name", "owners", "deals", "requires", "confidential"])
  tags = Tags {
    owners: new.owners,
    deals: new.deals,
    requires: new.requires,
    confidential: new.confidential,
  }

  attachments.receive(
    request,
    rules.caller(insider.caller),
    database.upload_folder(),
    max_file_bytes,
    edit out,
    database,
    (state, tx) => {
      access.writer(state, tx).check_owner(tags)
      check_tags(state, tags)
      tx.user_id
    },
    (state, tx, content) => {
      // The library has just run the closure above again, but a proof doesn't know that.
      access.writer(state, tx).check_owner(tags)
      check_tags(state, tags)
      id = tx.new_id()
      file = Document {
        name: new.name,
        tags,
        content,
        version: 1,
        changed_by: tx.user_id,
        changed_at: tx.now,
      }

      state.files.insert(id, file)
      Created(view_of(id, file)).respond()
    },
  )
}

// The library ignores a query's unknown names, but a tag that's dropped could give a secret away.
fn check_query_names(request: Request, known: [Str]) {
  query = request.target().cut('?').1 else return
  for pair in query.split('&') {
    is_known = pair.is_empty() or known.has(pair.cut('=').0)
    error.check(is_known, "The query has an unknown name.", code: "unknown_name")
  }
}

// The version that an edit was based on, so that nobody overwrites work that they haven't seen.
data Base is http.Query { version: Int }

fn replace_content(
  insider: Insider,
  edit out: http.Stream,
  request: Request,
  id: FileId,
  base: Base,
) {
  check_query_names(request, ["version"])
  attachments.receive(
    request,
    rules.caller(insider.caller),
    database.upload_folder(),
    max_file_bytes,
    edit out,
    database,
    (state, tx) => {
      _ = file_at_version(state, tx, id, base.version)
      tx.user_id
    },
    (state, tx, content) => {
      _ = file_at_version(state, tx, id, base.version)
      _ = versions.save_next(edit state, tx, id, file => file.content = content)
      http.json_of(200, view_of(id, division.stored(state, id)))
    },
  )
}

data Retagging is Json { version: Int, name: FileName, tags: Tags }

fn retag(insider: Insider, request: Request, id: FileId, wanted: Retagging) -> Response {
  database.write(request, insider.caller, (state, tx) => {
    current = file_at_version(state, tx, id, wanted.version)
    access.writer(state, tx).check_retagging(current.tags, wanted.tags)
    check_tags(state, wanted.tags)
    _ = versions.save_next(edit state, tx, id, file => {
      file.name = wanted.name
      file.tags = wanted.tags
    })

    http.json_of(200, view_of(id, division.stored(state, id)))
  })
}

fn file_at_version(state: State, tx: Tx, id: FileId, version: Int) -> Document {
  file = access.writer(state, tx).file_to_edit(state, id)
  versions.check_version(file, version)
  file
}

fn check_tags(state: State, tags: Tags) {
  for owner in tags.owners { register.check_company(state, owner) }
  for deal in tags.deals { register.check_deal(state, deal) }
  error.check(
    tags.requires.all(id => state.files.has(id)),
    "A required file isn't in the store.",
    code: "unknown_attachment",
  )
}
