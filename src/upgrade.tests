import server/saved_state
import server/scenarios { kill, start }
import ./division
import ./samples { state_with, tagged }
import ./scene { add_person, expect_only, receipts_for, signed_in, with_server_on }
import ./versions

// The data folder of a build that recorded no kept versions (saved/0002). Hikari's contract
// required Sakura's prices, and was removed after manifest 1. Manifest 2 offers version 2 of the
// prices, which the buyer hasn't confirmed.
const older_store = embed "older_store/"

test "an older store keeps the version that the buyer had confirmed, and reverts the rest"
    with scenarios {
  paths = older_store.map(file => "data/{file.0}")
  files = List.filled_by(paths.size, at => (paths[at][..], older_store[at].1[..]))
  with_server_on(files, () => {
    admin = signed_in("admin")
    buyer = add_person(admin, "buyer", "buyer")
    verdicts = admin.get("/classification")
    expect verdicts.text_at("items.0.class") == "staying"
    expect verdicts.int_at("items.0.kept_version") == 1

    // A receipt that comes after the upgrade keeps nothing.
    prices = verdicts.text_at("items.0.id")
    expect buyer.post("/manifests/2/receipts", receipts_for([(prices, "new prices")])).status()
      == 200
    kill()
    start([])

    expect admin.post("/manifests", "").int_at("entries") == 1
    expect_only(buyer.get("/manifests/3"), reverted: [(prices, 1)])
    expect buyer.get("/manifests/1/files/{prices}").text_at("error") == "handed_over"
    expect admin.get("/files/{prices}/content").body == "new prices"
  })
}

test "just what a removed document required is kept, at the last version that was confirmed" (
  later_receipts: List<Bool>,
) {
  ids: List<Text> = ["annex", "other"]
  var state = state_with(Map.of(ids, id => (id, tagged(["sakura"], ["lng"]))))
  state.owed_with.insert("annex", "contract")
  tx = saved_state.fake_tx("ann", Moment.epoch())
  var last_confirmed = 0

  // Manifest N offers version N.
  for is_confirmed in [true] + later_receipts {
    number = handover.issue_manifest(edit state, tx, 2)
    if is_confirmed { last_confirmed = number }
    for id in ids {
      hash = division.stored(state, id).content.sha256
      if is_confirmed { handover.confirm(edit state, tx, number, id, hash) }
      expect state.files.update(id, file => file.version += 1)
    }
  }

  keep_last_confirmed(edit state)
  expect state.kept_versions.all().to_list() == [("annex", last_confirmed)]
  expect state.owed_with.size() == 0
}

test "a file that an older store left as a secret is taken back, though it's opened first" {
  var state = state_with(Map.of(["prices"], id => ("{id}", tagged(["sakura"], ["lng"]))))
  tx = saved_state.fake_tx("ann", Moment.epoch())
  _ = handover.issue_manifest(edit state, tx, 2)

  // An older build made this edit, and so recorded nothing of it.
  expect state.files.update("prices", file => {
    file.version += 1
    file.tags.confidential = true
  })

  _ = versions.save_next(edit state, tx, "prices", file => file.tags.confidential = false)
  _ = handover.issue_manifest(edit state, tx, 2)
  expect state.entries.get((2, "prices")) == :withdrawn
}
