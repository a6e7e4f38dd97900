// Sends a file's content, which may take long enough for its tags to change.
import error
import server/attachments
import server/http { Request }
import ./state { database, Document, State }
import ./tags { FileId, Tags }

// Sends the file that `pick` returns for `id`, and cuts it off once its tags fail `may_have`.
pub fn send(
  request: Request,
  edit out: http.Stream,
  id: FileId,
  pick: pure fn(State) -> Document fails error.Error,
  may_have: pure fn(State, Tags) -> Bool,
) {
  file = database.read(request, state => pick(state))
  out.abort_unless(
    1s,
    () => is_allowed(database.state(), id, may_have),
    stream => {
      folder = database.upload_folder()
      attachments.send(
        request,
        folder,
        file.content,
        "application/octet-stream",
        file.name,
        edit stream,
      )
    },
  )
}

// A removal makes nothing secret, so it lets a download finish.
fn is_allowed(state: State, id: FileId, may_have: pure fn(State, Tags) -> Bool) -> Bool {
  state.files.read(id, file => may_have(state, file.tags)) else true
}
