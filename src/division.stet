// Classifies the stored files. Classes are never saved, so they can't go out of date.
part proofs/division

import error
import graph
import server/http
import ./bundles
import ./classes { Reason, Sale, is_in, is_sent }
import ./state { Document, State, max_files }
import ./tags { Attachments, FileId, Tags }

pub fn current_sale(state: State) -> Sale {
  state.sale else fail error.conflict("No departing company has been named.", code: "no_sale")
}

// In the order of the files' ids.
pub fn all_reasons(state: State) -> Map<FileId, Reason> {
  claim if succeeds { sends_no_secret(state, result) and divides(state, result) }
  claim if succeeds { sends_only_with_cause(state, result) }
  claim if succeeds { disputes_the_right_files(state, result) }

  var files = Map<FileId, Tags>()
  for row in state.files.all() {
    invariant every id: FileId {
      state.files.row(id) is none or files.has(id) or _rest.rows_left().has(id)
    }

    files[row.key()] = row.value().tags
  }

  classify_stored(state, files)
}

// The same as `all_reasons` gives for this file. A reason depends only on the files that require
// this one and on all that those require, so this needn't read the whole store.
pub fn reason_of(state: State, id: FileId) -> Reason {
  claim if succeeds and result.class().goes_to_buyer {
    bundles.needs_no_secret(state.files, state.sale, id)
  }

  users = graph.reachable([id], file => files_requiring(state, file))
  classify_bundles(state, users.keys())[id]
}

// Whether the file is moving or shared. The files that require a departing one only decide which of
// the two, and a withheld one never goes, so they aren't read for either.
pub fn goes_to_buyer(state: State, id: FileId) -> Bool {
  claim if succeeds and result { bundles.needs_no_secret(state.files, state.sale, id) }

  is_in_sale = state.sale is some(sale) and sale.includes(stored(state, id).tags)
  reason = if is_in_sale { classify_bundles(state, [id])[id] } else { reason_of(state, id) }
  reason.class().goes_to_buyer
}

// Classifies these files and all that they require, as if the store had no others.
fn classify_bundles(state: State, ids: [FileId]) -> Map<FileId, Reason> {
  claim if succeeds { sends_no_secret(state, result) }

  nearby = graph.reachable(ids, file => files_required(state, file))
  classify_stored(state, tags_of(state, nearby))
}

fn tags_of(state: State, ids: Set<FileId>) -> Map<FileId, Tags> {
  claim every id: FileId { result.has(id) == ids.has(id) }
  claim has_stored_tags(result, state)

  var files = Map<FileId, Tags>()
  for id in ids.keys().sorted() { files[id] = stored(state, id).tags }
  files
}

pub spec fn is_secret(state: State, id: FileId) -> Bool {
  state.sale is some(sale)
    and state.files.row(id) is some(file)
    and classes.is_groups_secret(file.tags, sale)
}

pub spec fn is_departing(state: State, id: FileId) -> Bool {
  state.sale is some(sale)
    and state.files.row(id) is some(file)
    and classes.departs(file.tags, sale, state.settled_in.row(id) is not none)
}

pub spec fn attaches(state: State, user: FileId, id: FileId) -> Bool {
  state.files.row(user) is some(file) and file.tags.requires.has(id)
}

// Whether the file ought to be in the class `disputed`.
pub spec fn is_disputed(state: State, id: FileId) -> Bool {
  is_departing(state, id) and any part: FileId {
    is_secret(state, part) and bundles.needs(state.files, id, part)
  }
}

spec fn disputes_the_right_files(state: State, reasons: Map<FileId, Reason>) -> Bool {
  opaque

  every id, _ in reasons { is_in(:disputed, reasons, id) == is_disputed(state, id) }
}

spec fn has_stored_tags(files: Map<FileId, Tags>, state: State) -> Bool {
  every id, tags in files {
    state.files.row(id) is some(saved) and identical(saved.tags, tags)
  }
}

spec fn sends_no_secret(state: State, reasons: Map<FileId, Reason>) -> Bool {
  every id, reason in reasons {
    if reason.class().goes_to_buyer { bundles.needs_no_secret(state.files, state.sale, id) }
  }
}

spec fn sends_only_with_cause(state: State, reasons: Map<FileId, Reason>) -> Bool {
  every id, reason in reasons {
    if reason.class().goes_to_buyer { bundles.goes_with_sale(state.files, state.sale, id) }
  }
}

// Every stored file has a class, and neither side goes without a file that it needs.
pub spec fn divides(state: State, reasons: Map<FileId, Reason>) -> Bool {
  (every id: FileId { reasons.has(id) == (state.files.row(id) is not none) })
    and (every id: FileId {
      if state.files.row(id) is some(file) and is_in(:moving, reasons, id) {
        state.sale is some(sale) and not classes.is_groups_own(file.tags, sale)
      }
    })
    and every id: FileId {
      if state.files.row(id) is some(file) {
        every required in file.tags.requires {
          (if is_in(:moving, reasons, required) { is_in(:moving, reasons, id) })
            and if is_sent(reasons, id) and reasons.has(required) { is_sent(reasons, required) }
        }
      }
    }
}

fn classify_stored(state: State, files: Map<FileId, Tags>) -> Map<FileId, Reason> {
  proved require has_stored_tags(files, state)
  proved require every _, file in files {
    every required in file.requires { state.files.row(required) is none or files.has(required) }
  }

  claim if succeeds {
    sends_no_secret(state, result) and sends_only_with_cause(state, result)
  }

  claim if succeeds and (every id: FileId { state.files.row(id) is none or files.has(id) }) {
    divides(state, result)
  }

  claim if succeeds { disputes_the_right_files(state, result) }

  sale = current_sale(state)
  settled = settled_among(state, files)
  reasons = classes.classify(files, sale, settled)
  prove every id, reason in reasons {
    if reason.class().goes_to_buyer { bundles.needs_no_secret(state.files, state.sale, id) }
  } by {
    bundles.parts_inherit(state.files, id, part => is_sent(reasons, part))
  }

  prove every id, reason in reasons {
    if reason.class().goes_to_buyer { bundles.goes_with_sale(state.files, state.sale, id) }
  } by {
    // The classifier names a departing file above this one, by a chain that the store has too.
    cause_is_stored(state, files, sale, id)
  }

  proof disputed_are_stored(state, files, sale, settled, reasons)
  reasons
}

fn settled_among(state: State, files: Map<FileId, Tags>) -> Set<FileId> {
  claim every id, _ in files { result.has(id) == (state.settled_in.row(id) is not none) }

  var settled = Set<FileId>()
  for id, _ in files {
    if state.settled_in.has(id) { settled.add(id) }
  }

  settled
}

pub fn files_requiring(state: State, id: FileId) -> List<FileId> {
  claim every user: FileId { result.has(user) == attaches(state, user, id) }
  claim is_ascending(result)

  state.files.all_with_key(it => it.required, id).keys()
}

pub spec fn is_ascending(ids: [FileId]) -> Bool {
  every later in 0..ids.size {
    every earlier in 0..later { ids[earlier] < ids[later] }
  }
}

// Unlike `requires_of`, this can't panic, as the proof about a search needs.
fn files_required(state: State, id: FileId) -> List<FileId> {
  state.files.read(id, file => file.tags.requires) else []
}

pub fn requires_of(state: State, id: FileId) -> Attachments {
  state.files.read(id, file => file.tags.requires) else panic("the id was taken from this state")
}

pub fn stored(state: State, id: FileId) -> Document {
  state.files.get(id) else panic("the id was taken from this state")
}

// For the routes that may classify every file in the store. The largest tags take about 22 KB a
// file.
pub const whole_store = http.Options { cpu: 60s, memory: max_files * 60_000 }
