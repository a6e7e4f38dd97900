// Files that were a secret for a while between two manifests, and are open again.
import json
import server/scenarios { Reply, kill, start }
import ./samples { tagged }
import ./scene { Cast, offered, refusal, retag_as, sell_hikari, set_up, upload_as, with_server }

// The rest of a manifest is checked to be empty.
fn expect_only(
  manifest: Reply,
  offers: List<(Text, Int)> = [],
  withdrawn: List<Text> = [],
  reverted: List<(Text, Int)> = [],
  has_more: Bool = false,
) {
  expect offered(manifest) == offers
  expect manifest.json_at("withdrawn") == json.encode(withdrawn)
  expect manifest.json_at("reverted")
    == json.encode(reverted.map(((id, version)) => scene.at_version(id, version)))
  expect manifest.json_at("has_more") == "{has_more}"
}

fn set_confidential(cast: Cast, id: Str, confidential: Bool) {
  expect retag_as(cast.sakura, id, tagged(["sakura"], confidential: confidential)).status() == 200
}

fn rewrite(cast: Cast, id: Str, version: Int) {
  expect cast.sakura.put("/files/{id}/content?version={version}", "after {version}", :text).status()
    == 200
}

test "a secret that's redacted in place is taken back, and then offered again" with scenarios {
  with_server(() => {
    cast = set_up()
    prices = upload_as(cast.sakura, "owners=sakura", "prices")
    contract = upload_as(cast.hikari, "owners=hikari&requires={prices}")
    sell_hikari(cast.admin)
    cast.take_delivery(cast.next_manifest())

    set_confidential(cast, prices, true)
    rewrite(cast, prices, 2)
    set_confidential(cast, prices, false)
    kill()
    start([])
    expect_only(cast.next_manifest(), withdrawn: [prices], has_more: true)
    expect cast.remove_ready() == 0

    third = cast.next_manifest()
    expect_only(third, offers: [(prices, 4)])
    cast.take_delivery(third)
    expect cast.remove_ready() == 1 and cast.admin.get("/files/{contract}").status() == 404
    expect cast.sakura.get("/files/{prices}/classification").int_at("kept_version") == 4

    order = upload_as(cast.hikari, "owners=hikari&requires={prices}")
    rewrite(cast, prices, 4)
    expect_only(cast.next_manifest(), offers: [(prices, 5), (order, 1)])
    set_confidential(cast, prices, true)
    set_confidential(cast, prices, false)
    expect_only(cast.next_manifest(), reverted: [(prices, 4)], has_more: true)
    expect_only(cast.next_manifest(), offers: [(prices, 7)])
    expect refusal(cast.admin.post("/manifests", "")) == "409 nothing_new"
  })
}

test "an edit takes nothing back if the file was never a secret" with scenarios {
  with_server(() => {
    cast = set_up()
    prices = upload_as(cast.sakura, "owners=sakura")
    contract = upload_as(cast.hikari, "owners=hikari&requires={prices}")
    sell_hikari(cast.admin)
    _ = cast.next_manifest()

    for confidential in [true, false] {
      tags = tagged(["hikari"], [], [prices], confidential)
      expect retag_as(cast.hikari, contract, tags).status() == 200
    }

    rewrite(cast, prices, 1)
    expect_only(cast.next_manifest(), offers: [(prices, 2), (contract, 3)])
  })
}
