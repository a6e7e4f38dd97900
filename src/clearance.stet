// Decides which moving files may leave the store, and removes them.
part proofs/clearance

import graph
import json { Json }
import server/saved_state { Tx }
import ./bundles
import ./classes { Class, Reason, is_in, is_sent }
import ./division
import ./handover
import ./links { Links, Trails }
import ./rules/removing { keeps_only_bundles, removes_whole_bundles }
import ./state { Removal, State }
import ./tags { FileId, Name, Tags }

// How far a moving file has come. Only its latest version counts.
pub type Progress =
  | awaiting_manifest
  | awaiting_receipt
  | awaiting_attachment(FileId)
  | needed_by(FileId)
  | ready

pub Progress is Json

// The files that a removal is asked to take.
pub type Scope = all_files | deals(Set<Name>)

fn Scope.includes(self, state: State, id: FileId) -> Bool {
  :deals(named) = self else return true
  state.files.read(id, file => {
    not file.tags.deals.is_empty() and file.tags.deals.all(deal => named.has(deal))
  }) else panic("the id was taken from this state")
}

// What holds the moving files back.
pub type Survey {
  reasons: Map<FileId, Reason>,
  // These two cover the files that go to the buyer.
  requires: Links,
  required_by: Links,
  // The files that the buyer has yet to confirm, and all that require one of them.
  incomplete: Trails,
  // The files that are incomplete or outside the scope, and all that they require. Only moving
  // files require a moving one, so no others can hold one back.
  needed: Trails,
}

pub fn Survey.new(state: State, scope: Scope = :all_files) -> Survey {
  claim if succeeds { result.describes(state) }
  claim if succeeds {
    every id: FileId {
      if result.is_ready(id) {
        state.files.row(id) is some(file) and scope.may_take(file.tags)
      }
    }
  }

  reasons = division.all_reasons(state)
  sent = reasons.keys().filter(id => reasons[id].class().goes_to_buyer)
  requires = attachments_of(state, sent)
  required_by = links.reversed(requires)
  incomplete = links.follow(unconfirmed_files(state, reasons), required_by)
  outside = sent.filter(id => not scope.includes(state, id))
  needed = links.follow(incomplete.keys() + outside, requires)
  Survey { reasons, requires, required_by, incomplete, needed }
}

fn attachments_of(state: State, ids: [FileId]) -> Links {
  claim every id: FileId { result.has(id) == ids.has(id) }
  claim are_stored(result, state)

  var requires = Links()
  for id in ids { requires[id] = division.requires_of(state, id) }
  requires
}

fn unconfirmed_files(state: State, reasons: Map<FileId, Reason>) -> List<FileId> {
  claim every id, reason in reasons {
    if reason.class().goes_to_buyer { result.has(id) or state.is_confirmed(id) }
  }

  var ids = List<FileId>()
  for id, reason in reasons {
    if reason.class().goes_to_buyer and own_progress(state, id, reason.class()) is not :ready {
      ids.push(id)
    }
  }

  ids
}

fn own_progress(state: State, id: FileId, class: Class) -> Progress {
  claim if result is :ready { state.is_confirmed(id) }

  number = handover.current_offer(state, id, class) else return :awaiting_manifest
  if state.receipts.has((number, id)) { :ready } else { :awaiting_receipt }
}

fn Survey.is_ready(self, id: FileId) -> Bool {
  @reasons.get(id) is some(reason) and reason.class() is :moving and not @needed.has(id)
}

// Returns none for a file that doesn't move.
pub fn Survey.progress(self, state: State, id: FileId) -> Progress? {
  if (try @reasons.get(id)).class() is not :moving { return none }
  if @is_ready(id) { return :ready }
  missing = @incomplete.get(id)?.start else return :needed_by(@needed[id].start)
  if missing == id { own_progress(state, id, :moving) } else { :awaiting_attachment(missing) }
}

pub data Cleared is Json { removed: Int, has_more: Bool }

// Removes about `limit` of the scope's files that are ready, and that no file outside it requires.
pub fn remove_ready(edit state: State, tx: Tx, limit: Int, scope: Scope = :all_files) -> Cleared {
  claim if succeeds {
    is_safe_removal(old state, state) and removes_whole_bundles(old state, state)
  }

  claim if succeeds { keeps_only_bundles(old state, state) }
  claim if succeeds { takes_nothing_required(old state, state) }
  claim keeps_records(old state, state)
  claim keeps_to(scope, old state, state)

  // A safe removal adds no file, so repeating this comes to an end.
  claim if succeeds and result.has_more { loses_a_file(old state, state) }

  survey = Survey(state, scope)
  ready = survey.reasons.keys().filter(id => survey.is_ready(id))
  batch = survey.with_users(next_batch(ready, survey.requires, limit), state)
  parts = survey.parts_of(batch, state)
  remove_all(edit state, tx, batch)
  keep_versions(edit state, parts)
  proof nothing_requires_the_removed(old state, state)
  Cleared { removed: batch.size, has_more: batch.size < ready.size }
}

// Adds every file that requires one of these. `next_batch` should have left none out, but the proof
// can't see into the library's ordering, and so doesn't rely on it.
fn Survey.with_users(self, batch: [FileId], state: State) -> List<FileId> {
  proved require @describes(state) and every id in batch { @is_ready(id) }
  claim may_remove(state, result) and every id in result { @is_ready(id) }
  claim if batch.size > 0 { result.has(batch[0]) }

  users = links.follow(batch, @required_by)
  proof users_are_ready(self, state)
  prove every id, trail in users { @is_ready(id) } by {
    links.passes_on(users, @required_by, id, trail, file => @is_ready(file))
  }

  proof ready_files_may_go(self, state, users.keys())
  users.keys()
}

fn Survey.parts_of(self, batch: [FileId], state: State) -> Trails {
  proved require @describes(state) and every id in batch { @is_ready(id) }
  claim every id in batch {
    every part: FileId {
      if bundles.needs(state.files, id, part) { result.has(part) and state.is_confirmed(part) }
    }
  }

  claim every id in batch {
    state.files.row(id) is some(file) and every part in file.tags.requires {
      state.files.row(part) is none or result.has(part) and state.is_confirmed(part)
    }
  }

  claim every id, trail in result {
    batch.has(trail.start)
      and (state.files.row(id) is none or bundles.needs(state.files, trail.start, id))
  }

  parts = links.follow(batch, @requires)
  prove every id, trail in parts {
    if state.files.row(id) is not none { bundles.needs(state.files, trail.start, id) }
  } by {
    links.start_needs(parts, @requires, id, trail, (user, depth) => {
      bundles.needs_within(state.files, user, id, depth)
    })
  }

  proof parts_are_complete(self, state, parts)
  prove every id in batch {
    every part: FileId {
      if bundles.needs(state.files, id, part) { parts.has(part) and state.is_confirmed(part) }
    }
  } by {
    bundles.parts_inherit(state.files, id, file => parts.has(file) and @is_complete(file))
  }

  parts
}

// A file goes no sooner than those that require it. So the files of a cycle go together, even if
// that takes the batch over `limit`.
fn next_batch(ready: [FileId], requires: Links, limit: Int) -> List<FileId> {
  claim every id in result { ready.has(id) }
  claim result.is_empty() == ready.is_empty()

  positions = Map.of_pairs(List.filled_by(ready.size, at => (ready[at], at)))
  needs = graph.Graph.of(ready, (edges, id) => {
    edges.add_all(requires[id].filter_map(required => positions.get(required)))
  })

  var batch = List<FileId>()
  for cycle in reverse needs.strongly_connected_components().to_lists() {
    if batch.size >= limit { break }
    for at in cycle { batch.push(ready[at]) }
  }

  // A caller who was told that there's more would otherwise repeat the request for ever.
  if batch.is_empty() and not ready.is_empty() { panic("the ordering has every file") }
  batch
}

fn remove_all(edit state: State, tx: Tx, batch: [FileId]) {
  claim keeps_records(old state, state)
  claim every id: FileId {
    if batch.has(id) {
      state.files.row(id) is none and state.removals.row(id) is not none
    } else {
      identical(state.files.row(id), (old state).files.row(id))
    }
  }

  claim every id: FileId {
    state.kept_versions.row(id)
      == if batch.has(id) { none } else { (old state).kept_versions.row(id) }
  }

  for id in batch {
    manifest = state.offered_in.get(id) else panic("a file that's ready has been offered")
    state.removals.insert(id, Removal { manifest, removed_by: tx.user_id, removed_at: tx.now })
    state.offered_in.remove(id)
    state.kept_versions.remove(id)
    state.files.remove(id)
  }
}

// `parts` has all that the removed documents required, at any depth, so that retagging one of them
// can't take another back from the buyer.
fn keep_versions(edit state: State, parts: Trails) {
  claim every id: FileId {
    if parts.has(id) and state.files.row(id) is some(file) {
      state.kept_versions.row(id) == file.version
    } else {
      state.kept_versions.row(id) == (old state).kept_versions.row(id)
    }
  }

  for id, _ in parts {
    if state.files.read(id, file => file.version) is some(version) {
      state.kept_versions.put(id, version)
    }
  }
}
