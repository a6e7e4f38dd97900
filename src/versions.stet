// The one way to edit a stored file, which makes its next version.
import error
import server/saved_state { Tx }
import ./division
import ./state { Document, State }
import ./tags { FileId }

pub fn check_version(file: Document, version: Int) {
  if file.version != version {
    fail error.conflict("The file is at version {file.version}.", code: "wrong_version")
  }
}

// `revise` changes the file's name, tags or content. Returns the new version's number.
pub fn save_next(edit state: State, tx: Tx, id: FileId, revise: fn(edit Document)) -> Int {
  var file = division.stored(state, id)
  replaced = file.version

  // The edit may open the file, and what was offered before then still has to be taken back.
  if state.sale is some(sale) and sale.keeps_secret(file.tags) {
    state.secret_versions.put(id, replaced)
  }

  revise(edit file)
  version = replaced + 1
  state.files.put(id, Document { ..file, version, changed_by: tx.user_id, changed_at: tx.now })
  version
}
