import tasks
import server/saved_state
import ./samples {
  Sample, hikari_sale, new_document, sample_files, sample_tags, state_with, tagged,
}

test "changes that don't fit go in the next manifest, and withdrawals go first" {
  var state = state_with(Map.of(["a", "b", "c"], id => ("{id}", tagged(["hikari"]))))
  tx = saved_state.fake_tx("admin", Moment.epoch())
  expect issue_manifest(edit state, tx, 2) == 1 and issue_manifest(edit state, tx, 2) == 2
  expect state.manifests.all().values().map(manifest => manifest.has_more) == [true, false]

  expect state.files.update("a", file => file.version += 1)
  expect state.files.update("c", file => file.tags = tagged(["sakura"]))
  expect issue_manifest(edit state, tx, 1) == 3
  expect state.entries.all().under(3).to_list() == [((3, "c"), :withdrawn)]
}

test "a reversion counts as an entry, and goes before offers" {
  var state = state_with(Map.of(["a", "b"], id => ("{id}", tagged(["hikari"]))))
  tx = saved_state.fake_tx("admin", Moment.epoch())
  state.kept_versions.insert("b", 1)
  expect state.files.update("b", file => file.version += 1)
  expect issue_manifest(edit state, tx, 2) == 1

  expect state.files.update("a", file => file.version += 1)
  expect state.files.update("b", file => file.tags = tagged(["sakura"]))
  expect issue_manifest(edit state, tx, 1) == 2 and state.manifests.get(2)?.has_more == true
  expect state.entries.all().under(2).to_list() == [((2, "b"), :reverted(1))]
}

// Memory stands in for time, which a test can't measure. The limit is far too small for the crowd.
test "a departing file is delivered or refused with no work on the files that require it" (
  samples: List<Sample>,
  member: Sample,
) {
  files = sample_files(samples.first_items(6))
  var state = state_with(files)
  for (id, file) in state.files.all().to_list() {
    state.entries.insert((1, id), :offered(offer_of(file, :shared)))
    state.offered_in.insert(id, 1)
  }

  var required = files.keys()
  for at in 0..300 {
    id = "crowd {at}"
    state.files.insert(id, new_document(id, Tags { ..sample_tags(member, []), requires: required }))
    if at % 100 == 99 { required = [id] }
  }

  sale = hikari_sale()
  reasons = division.all_reasons(state)
  for id, tags in files {
    departs = tags.owners.has(sale.company) or tags.deals.any(deal => sale.deals.has(deal))
    limits = if departs { tasks.Limits { memory: 50_000 } } else { tasks.Limits {} }
    expect tasks.isolated(limits: limits, () => is_delivered(state, id))
      == reasons[id].class().goes_to_buyer
  }
}

fn is_delivered(state: State, id: FileId) -> Bool {
  _ = file_to_deliver(state, 1, id) catch error.Error { status: 409, .. } { return false }
  true
}

test "a recall goes before offers, and is followed by one only if the file is still needed" {
  var state = state_with(Map.of(["a", "b"], id => ("{id}", tagged(["hikari"]))))
  tx = saved_state.fake_tx("admin", Moment.epoch())
  expect issue_manifest(edit state, tx, 2) == 1

  expect state.files.update("a", file => file.version += 1)
  expect state.files.update("b", file => file.version += 2)
  state.secret_versions.put("b", 2)
  expect issue_manifest(edit state, tx, 1) == 2
  expect state.entries.all().under(2).to_list() == [((2, "b"), :withdrawn)]

  expect state.files.update("b", file => file.tags = tagged(["sakura"]))
  expect issue_manifest(edit state, tx, 1) == 3
  expect state.entries.all().under(3).keys() == [(3, "a")]
  expect state.manifests.get(3)?.has_more == false
}
