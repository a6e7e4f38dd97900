// Files that were a secret for a while between two manifests, and are open again.
import server/scenarios { Reply, kill, start }
import ./samples { tagged }
import ./scene {
  Cast, expect_only, refusal, retag_as, rewrite_as, sell_hikari, set_up, upload_as, with_server,
}

fn set_confidential(cast: Cast, id: Str, confidential: Bool) {
  expect retag_as(cast.sakura, id, tagged(["sakura"], confidential: confidential)).status() == 200
}

test "a secret that's redacted in place is taken back, and then offered again" with scenarios {
  with_server(() => {
    cast = set_up()
    prices = upload_as(cast.sakura, "owners=sakura", "prices")
    contract = upload_as(cast.hikari, "owners=hikari&requires={prices}")
    sell_hikari(cast.admin)
    cast.take_delivery(cast.next_manifest())

    set_confidential(cast, prices, true)
    expect rewrite_as(cast.sakura, prices, 2, "after 2").status() == 200
    set_confidential(cast, prices, false)
    kill()
    start([])
    expect_only(cast.next_manifest(), withdrawn: [prices], has_more: true)
    expect cast.remove_ready() == 0

    third = cast.next_manifest()
    expect_only(third, offers: [(prices, 4)])
    cast.take_delivery(third)
    expect cast.remove_ready() == 1 and cast.admin.get("/files/{contract}").status() == 404
    expect cast.sakura.get("/files/{prices}/classification").int_at("kept_version") == 4

    order = upload_as(cast.hikari, "owners=hikari&requires={prices}")
    expect rewrite_as(cast.sakura, prices, 4, "after 4").status() == 200
    expect_only(cast.next_manifest(), offers: [(prices, 5), (order, 1)])
    set_confidential(cast, prices, true)
    set_confidential(cast, prices, false)
    expect_only(cast.next_manifest(), reverted: [(prices, 4)], has_more: true)
    expect_only(cast.next_manifest(), offers: [(prices, 7)])
    expect refusal(cast.admin.post("/manifests", "")) == "409 nothing_new"
  })
}

test "an edit takes nothing back if the file was never a secret" with scenarios {
  with_server(() => {
    cast = set_up()
    prices = upload_as(cast.sakura, "owners=sakura")
    contract = upload_as(cast.hikari, "owners=hikari&requires={prices}")
    sell_hikari(cast.admin)
    _ = cast.next_manifest()

    for confidential in [true, false] {
      tags = tagged(["hikari"], [], [prices], confidential)
      expect retag_as(cast.hikari, contract, tags).status() == 200
    }

    expect rewrite_as(cast.sakura, prices, 1, "after 1").status() == 200
    expect_only(cast.next_manifest(), offers: [(prices, 2), (contract, 3)])
  })
}
