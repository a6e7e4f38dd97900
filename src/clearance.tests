import server/saved_state
import ./samples { state_with, tagged }

test "batches take documents before their attachments, and never split a cycle" {
  needs: List<(FileId, List<FileId>)> = [("a", []), ("b", ["a", "c"]), ("c", ["b"]), ("d", ["c"])]
  var state =
    state_with(Map.of(needs, ((id, requires)) => (id, tagged(["hikari"], requires: requires))))
  tx = saved_state.fake_tx("ann", Moment.epoch())
  number = handover.issue_manifest(edit state, tx, 4)
  for (id, _) in needs {
    handover.confirm(edit state, tx, number, id, division.stored(state, id).content.sha256)
  }

  expect remove_ready(edit state, tx, 1) == Cleared { removed: 1, has_more: true }
  expect state.files.all().keys() == ["a", "b", "c"]
  expect remove_ready(edit state, tx, 1) == Cleared { removed: 2, has_more: true }
  expect remove_ready(edit state, tx, 1) == Cleared { removed: 1, has_more: false }
}
