// Decides which moving files may leave the store, and removes them.
import graph
import json { Json }
import server/saved_state { Tx }
import ./division
import ./handover
import ./links { Links }
import ./state { Removal, State }
import ./tags { Attachments, FileId }

// How far a moving file has come. Only its latest version counts.
pub type Progress = awaiting_manifest | awaiting_receipt | needed_by(FileId) | ready
pub Progress is Json

// Has an entry for each moving file. Only moving files require a moving one, so the others can't
// hold one back.
pub fn progress_of_moving(state: State) -> Map<FileId, Progress> {
  var progress = Map<FileId, Progress>(), requires = Links()
  for id, reason in division.all_reasons(state) {
    if reason.class() is :moving {
      progress[id] = own_progress(state, id)
      requires[id] = division.requires_of(state, id)
    }
  }

  waiting = progress.keys().filter(id => progress[id] is not :ready)
  for id, trail in links.follow(waiting, requires) {
    if progress.get(id) is some(:ready) { progress[id] = :needed_by(trail.start) }
  }

  progress
}

fn own_progress(state: State, id: FileId) -> Progress {
  number = handover.current_offer(state, id, :moving) else return :awaiting_manifest
  if state.receipts.has((number, id)) { :ready } else { :awaiting_receipt }
}

pub data Cleared is Json { removed: Int, has_more: Bool }

// Removes about `limit` of the files that are ready.
pub fn remove_ready(edit state: State, tx: Tx, limit: Int) -> Cleared {
  ready = progress_of_moving(state)
    .filter_map((id, progress) => if progress is :ready { some(id) } else { none })
  batch = next_batch(state, ready, limit)
  remove_all(edit state, tx, batch)
  Cleared { removed: batch.size, has_more: batch.size < ready.size }
}

// A file goes no sooner than those that require it. So the files of a cycle go together, even if
// that takes the batch over `limit`.
fn next_batch(state: State, ready: [FileId], limit: Int) -> List<FileId> {
  positions = Map.of_pairs(List.filled_by(ready.size, at => (ready[at], at)))
  needs = graph.Graph.of(ready, (edges, id) => {
    edges.add_all(division.requires_of(state, id).filter_map(required => positions.get(required)))
  })

  var batch = List<FileId>()
  for cycle in reverse needs.strongly_connected_components().to_lists() {
    if batch.size >= limit { break }
    for at in cycle { batch.push(ready[at]) }
  }

  batch
}

fn remove_all(edit state: State, tx: Tx, batch: [FileId]) {
  var attachments = List<(FileId, Attachments)>()
  for id in batch {
    attachments.push((id, division.requires_of(state, id)))
    manifest = state.offered_in.get(id) else panic("a file that's ready has been offered")
    state.removals.insert(id, Removal { manifest, removed_by: tx.user_id, removed_at: tx.now })
    state.offered_in.remove(id)
    state.owed_with.remove(id)
    state.files.remove(id)
  }

  for (id, requires) in attachments {
    for required in requires {
      if state.files.has(required) and not state.owed_with.has(required) {
        state.owed_with.insert(required, id)
      }
    }
  }
}
