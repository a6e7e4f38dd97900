import server/saved_state
import ./samples { state_with, tagged }

test "changes that don't fit go in the next manifest, and withdrawals go first" {
  var state = state_with(Map.of(["a", "b", "c"], id => ("{id}", tagged(["hikari"]))))
  tx = saved_state.fake_tx("admin", Moment.epoch())
  expect issue_manifest(edit state, tx, 2) == 1 and issue_manifest(edit state, tx, 2) == 2
  expect state.manifests.all().values().map(manifest => manifest.has_more) == [true, false]

  expect state.files.update("a", file => file.version += 1)
  expect state.files.update("c", file => file.tags = tagged(["sakura"]))
  expect issue_manifest(edit state, tx, 1) == 3
  expect state.entries.all().under(3).to_list() == [((3, "c"), :withdrawn)]
}

test "a reversion counts as an entry, and goes before offers" {
  var state = state_with(Map.of(["a", "b"], id => ("{id}", tagged(["hikari"]))))
  tx = saved_state.fake_tx("admin", Moment.epoch())
  state.kept_versions.insert("b", 1)
  expect state.files.update("b", file => file.version += 1)
  expect issue_manifest(edit state, tx, 2) == 1

  expect state.files.update("a", file => file.version += 1)
  expect state.files.update("b", file => file.tags = tagged(["sakura"]))
  expect issue_manifest(edit state, tx, 1) == 2 and state.manifests.get(2)?.has_more == true
  expect state.entries.all().under(2).to_list() == [((2, "b"), :reverted(1))]
}
