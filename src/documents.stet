// The routes by which staff store and read files.
import error
import json { Json }
import server/attachments
import server/http { Created, Reply, Request }
import server/rules
import server/verbs { Verbs }
import ./access { Insider }
import ./paging { Page, Wanted }
import ./register
import ./state { database, Document, State }
import ./tags { Attachments, Deals, FileId, FileName, Owners, Tags }

const max_file_bytes = 1 << 30

pub fn add_routes(edit router: http.Router<Text>) {
  router.read("GET /files", list)
  router.read("GET /files/:id", show)
  router.stream("GET /files/:id/content", download)
  router.with(
    http.Options { max_body: max_file_bytes, stream_body: true, time_limit: 2h },
    group => { group.write_stream("POST /files", upload) },
  )
}

data FileView is Json {
  id: FileId,
  name: Text,
  tags: Tags,
  version: Int,
  size: Int,
  sha256: Text,
  changed_by: Text,
  changed_at: Moment,
}

fn view_of(id: FileId, file: Document) -> FileView {
  FileView {
    id,
    name: file.name,
    tags: file.tags,
    version: file.version,
    size: file.content.blob.size,
    sha256: file.content.sha256,
    changed_by: file.changed_by,
    changed_at: file.changed_at,
  }
}

fn list(insider: Insider, request: Request, wanted: Wanted) -> Page<FileView> {
  database.read(request, state => {
    reader = access.reader(state, insider)
    paging.page_of(state.files.all().page(wanted.from, wanted.limit, (id, file) => {
      if reader.may_read(file.tags) { some(view_of(id, file)) } else { none }
    }))
  })
}

fn show(insider: Insider, request: Request, id: FileId) -> FileView {
  database.read(
    request,
    state => view_of(id, access.reader(state, insider).file_to_read(state, id)),
  )
}

fn download(insider: Insider, edit out: http.Stream, request: Request, id: FileId) {
  file = database.read(request, state => access.reader(state, insider).file_to_read(state, id))
  send_content(request, file, edit out)
}

pub fn send_content(request: Request, file: Document, edit out: http.Stream) {
  folder = database.upload_folder()
  attachments.send(request, folder, file.content, "application/octet-stream", file.name, edit out)
}

// The body is the file itself, so its tags come in the query.
data NewFile is http.Query {
  name: FileName,
  owners: Owners,
  deals: Deals = [],
  requires: Attachments = [],
  confidential: Bool,
}

fn upload(insider: Insider, edit out: http.Stream, request: Request, new: NewFile) {
  check_query_names(request)
  tags = Tags {
    owners: new.owners,
    deals: new.deals,
    requires: new.requires,
    confidential: new.confidential,
  }

  attachments.receive(
    request,
    rules.caller(insider.caller),
    database.upload_folder(),
    max_file_bytes,
    edit out,
    database,
    (state, tx) => {
      access.writer(state, tx).check_owner(tags)
      check_tags(state, tags)
      tx.user_id
    },
    (state, tx, content) => {
      id = tx.new_id()
      file = Document {
        name: new.name,
        tags,
        content,
        version: 1,
        changed_by: tx.user_id,
        changed_at: tx.now,
      }

      state.files.insert(id, file)
      Created(view_of(id, file)).respond()
    },
  )
}

// The library ignores a query's unknown names, but a misspelled `requires` would lose a dispute.
fn check_query_names(request: Request) {
  query = request.target().cut('?').1 else return
  for pair in query.split('&') {
    is_known = pair.cut('=').0 is "" | "name" | "owners" | "deals" | "requires" | "confidential"
    error.check(is_known, "The query has an unknown name.", code: "unknown_name")
  }
}

fn check_tags(state: State, tags: Tags) {
  for owner in tags.owners { register.check_company(state, owner) }
  for deal in tags.deals { register.check_deal(state, deal) }
  error.check(
    tags.requires.all(id => state.files.has(id)),
    "A required file isn't in the store.",
    code: "unknown_attachment",
  )
}
