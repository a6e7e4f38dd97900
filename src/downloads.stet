// Sends a file's content, while others may be changing the file.
import error
import server/attachments
import server/http { Request }
import ./state { database, Document, State }
import ./tags { FileId, Tags }

// Sends the file that `pick` returns for `id`, and cuts it off once its tags fail `may_have`.
pub fn send(
  request: Request,
  edit out: http.Stream,
  id: FileId,
  pick: pure fn(State) -> Document fails error.Error,
  may_have: pure fn(State, Tags) -> Bool,
) {
  loop {
    file = database.read(request, state => pick(state))
    out.abort_unless(
      1s,
      () => is_allowed(database.state(), id, may_have),
      stream => send_content(request, file, edit stream),
    ) catch failure {
      // An edit or a removal frees the old bytes, which may not have been opened yet.
      is_stale = database.state().files.read(id, latest => latest.version) != file.version
      if is_stale and out.status() == 0 { continue }
      fail failure
    }

    return
  }
}

fn send_content(request: Request, file: Document, edit out: http.Stream) {
  folder = database.upload_folder()
  attachments.send(request, folder, file.content, "application/octet-stream", file.name, edit out)
}

// A removal makes nothing secret, so it lets a download finish.
fn is_allowed(state: State, id: FileId, may_have: pure fn(State, Tags) -> Bool) -> Bool {
  state.files.read(id, file => may_have(state, file.tags)) else true
}
