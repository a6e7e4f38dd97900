import server/saved_state
import ./samples { state_with, tagged }
import ./tags { Tags }

fn admins_tx() -> Tx { saved_state.fake_tx("ann", Moment.epoch()) }

// The buyer has confirmed all that it's offered.
fn confirmed_state(files: Map<FileId, Tags>) -> State {
  var state = state_with(files)
  number = handover.issue_manifest(edit state, admins_tx(), files.size)
  for (_, id) in state.entries.all().keys() {
    handover.confirm(edit state, admins_tx(), number, id, division.stored(state, id).content.sha256)
  }

  state
}

// Each of Hikari's files has its id, its deals and its attachments.
fn hikaris_files(files: List<(FileId, List<Name>, List<FileId>)>) -> State {
  confirmed_state(
    Map.of(files, ((id, deals, requires)) => (id, tagged(["hikari"], deals, requires)))
  )
}

fn remove_deals(edit state: State, deals: List<Name>, limit: Int = 100) -> Cleared {
  remove_ready(edit state, admins_tx(), limit, :deals(Set.of(deals)))
}

test "batches take documents before their attachments, and never split a cycle" {
  var state =
    hikaris_files([("a", [], []), ("b", [], ["a", "c"]), ("c", [], ["b"]), ("d", [], ["c"])])
  tx = admins_tx()
  expect remove_ready(edit state, tx, 1) == Cleared { removed: 1, has_more: true }
  expect state.files.all().keys() == ["a", "b", "c"]
  expect remove_ready(edit state, tx, 1) == Cleared { removed: 2, has_more: true }
  expect remove_ready(edit state, tx, 1) == Cleared { removed: 1, has_more: false }
}

test "a deal's file stays while a file outside the named deals requires it, at any depth" {
  elsewhere = each<List<Name>>([], ["solar"], ["lng", "solar"])
  var state = hikaris_files([
    ("a", elsewhere, ["b"]),
    ("b", ["lng"], ["c"]),
    ("c", ["lng"], []),
    ("d", ["lng"], ["c"]),
    ("e", ["lng", "lng"], []),
  ])

  expect remove_deals(edit state, ["lng"], 1) == Cleared { removed: 1, has_more: true }
  expect remove_deals(edit state, ["lng"], 1) == Cleared { removed: 1, has_more: false }
  expect remove_deals(edit state, ["lng"], 1) == Cleared { removed: 0, has_more: false }
  expect state.files.all().keys() == ["a", "b", "c"]
}

test "a cycle that spans two deals goes only when both are named" {
  var state = hikaris_files([("a", ["lng"], ["b"]), ("b", ["solar"], ["a"])])
  expect remove_deals(edit state, ["lng"]) == Cleared { removed: 0, has_more: false }
  expect remove_deals(edit state, ["solar"]) == Cleared { removed: 0, has_more: false }
  expect remove_deals(edit state, ["solar", "lng"], 1) == Cleared { removed: 2, has_more: false }
}

test "a document goes without its attachment in another deal, which gets a kept version" {
  var state = hikaris_files([("a", ["lng"], ["b"]), ("b", ["solar"], ["c"]), ("c", ["lng"], [])])
  expect remove_deals(edit state, ["lng"]) == Cleared { removed: 1, has_more: false }
  expect state.kept_versions.all().to_list() == [("b", 1), ("c", 1)]
  expect remove_deals(edit state, ["solar"]) == Cleared { removed: 1, has_more: false }
  expect remove_deals(edit state, ["lng"]) == Cleared { removed: 1, has_more: false }
}
