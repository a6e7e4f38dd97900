// Decides which moving files may leave the store, and removes them.
import graph
import json { Json }
import server/saved_state { Tx }
import ./classes { Class, Reason }
import ./division
import ./handover
import ./links { Links, Trails }
import ./state { Removal, State }
import ./tags { Attachments, FileId }

// How far a moving file has come. Only its latest version counts.
pub type Progress =
  | awaiting_manifest
  | awaiting_receipt
  | awaiting_attachment(FileId)
  | needed_by(FileId)
  | ready

pub Progress is Json

// What holds the moving files back.
pub type Survey {
  reasons: Map<FileId, Reason>,
  requires: Links,
  // The files that the buyer has yet to confirm, and all that require one of them.
  incomplete: Trails,
  // The incomplete files, and all that they require. Only moving files require a moving one, so no
  // others can hold one back.
  needed: Trails,
}

pub fn Survey.new(state: State) -> Survey {
  reasons = division.all_reasons(state)
  var requires = Links(), unconfirmed = List<FileId>()
  for id, reason in reasons {
    if reason.class().goes_to_buyer {
      requires[id] = division.requires_of(state, id)
      if own_progress(state, id, reason.class()) is not :ready { unconfirmed.push(id) }
    }
  }

  incomplete = links.follow(unconfirmed, links.reversed(requires))
  needed = links.follow(incomplete.keys(), requires)
  Survey { reasons, requires, incomplete, needed }
}

fn own_progress(state: State, id: FileId, class: Class) -> Progress {
  number = handover.current_offer(state, id, class) else return :awaiting_manifest
  if state.receipts.has((number, id)) { :ready } else { :awaiting_receipt }
}

// Returns none for a file that doesn't move.
pub fn Survey.progress(self, state: State, id: FileId) -> Progress? {
  if (try @reasons.get(id)).class() is not :moving { return none }
  if @incomplete.get(id)?.start is some(missing) {
    return if missing == id {
      own_progress(state, id, :moving)
    } else {
      :awaiting_attachment(missing)
    }
  }

  if @needed.get(id) is some(trail) { :needed_by(trail.start) } else { :ready }
}

pub data Cleared is Json { removed: Int, has_more: Bool }

// Removes about `limit` of the files that are ready.
pub fn remove_ready(edit state: State, tx: Tx, limit: Int) -> Cleared {
  survey = Survey(state)
  ready = survey.reasons.keys().filter(id => survey.progress(state, id) is some(:ready))
  batch = next_batch(ready, survey.requires, limit)
  remove_all(edit state, tx, batch)
  record_owed(edit state, links.follow(batch, survey.requires))
  Cleared { removed: batch.size, has_more: batch.size < ready.size }
}

// A file goes no sooner than those that require it. So the files of a cycle go together, even if
// that takes the batch over `limit`.
fn next_batch(ready: [FileId], requires: Links, limit: Int) -> List<FileId> {
  positions = Map.of_pairs(List.filled_by(ready.size, at => (ready[at], at)))
  needs = graph.Graph.of(ready, (edges, id) => {
    edges.add_all(requires[id].filter_map(required => positions.get(required)))
  })

  var batch = List<FileId>()
  for cycle in reverse needs.strongly_connected_components().to_lists() {
    if batch.size >= limit { break }
    for at in cycle { batch.push(ready[at]) }
  }

  batch
}

fn remove_all(edit state: State, tx: Tx, batch: [FileId]) {
  for id in batch {
    manifest = state.offered_in.get(id) else panic("a file that's ready has been offered")
    state.removals.insert(id, Removal { manifest, removed_by: tx.user_id, removed_at: tx.now })
    state.offered_in.remove(id)
    state.owed_with.remove(id)
    state.files.remove(id)
  }
}

// `parts` has all that the removed documents required, at any depth, so that retagging one of them
// can't take another back from the buyer.
fn record_owed(edit state: State, parts: Trails) {
  for id, trail in parts {
    if state.files.has(id) and not state.owed_with.has(id) {
      state.owed_with.insert(id, trail.start)
    }
  }
}
