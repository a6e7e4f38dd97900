// Classifies the stored files. Classes are never saved, so they can't go out of date.
import error
import graph
import server/http
import ./classes { Holding, Reason, Sale }
import ./state { Document, State }
import ./tags { Attachments, FileId }

pub fn current_sale(state: State) -> Sale {
  state.sale else fail error.conflict("No departing company has been named.", code: "no_sale")
}

// In the order of the files' ids.
pub fn all_reasons(state: State) -> Map<FileId, Reason> {
  var files = Map<FileId, Holding>()
  for row in state.files.all() { files[row.key()] = holding(state, row.key(), row.value()) }
  classes.classify(files, current_sale(state))
}

// The same as `all_reasons` gives for this file. A reason depends only on the files that require
// this one and on all that those require, so a download needn't read the whole store.
pub fn reason_of(state: State, id: FileId) -> Reason {
  claim if succeeds and state.files.row(id) is some(file) {
    state.sale is some(sale)
      and not (classes.is_groups_secret(file.tags, sale) and result.class().goes_to_buyer)
  }

  users = graph.reachable([id], file => files_requiring(state, file))
  nearby = graph.reachable(users.keys(), file => requires_of(state, file))
  files = Map.of(nearby.keys().sorted(), file => (file, holding(state, file, stored(state, file))))
  classes.classify(files, current_sale(state))[id]
}

fn holding(state: State, id: FileId, file: Document) -> Holding {
  Holding { tags: file.tags, owed_with: state.owed_with.get(id) }
}

fn files_requiring(state: State, id: FileId) -> List<FileId> {
  state.files.all_with_key(it => it.required, id).keys()
}

pub fn requires_of(state: State, id: FileId) -> Attachments {
  state.files.read(id, file => file.tags.requires) else panic("the id was taken from this state")
}

pub fn stored(state: State, id: FileId) -> Document {
  state.files.get(id) else panic("the id was taken from this state")
}

// For the routes that may classify every file in the store.
pub const whole_store = http.Options { cpu: 60s, memory: 2 << 30 }
