// What becomes of a file once the document that required it has been removed.
import server/scenarios { Reply, kill, start }
import ./samples { tagged }
import ./scene {
  Cast, expect_only, offered, receipts_for, refusal, retag_as, rewrite_as, sell_hikari, set_up,
  upload_as, with_server,
}

fn class_and_kept_version(cast: Cast, id: Str) -> Text {
  verdict = cast.sakura.get("/files/{id}/classification")
  "{verdict.text_at("class")} {verdict.json_at("kept_version")}"
}

// Hands over and removes a contract of Hikari's that requires a new annex, and returns the annex.
fn annex_of_removed_contract(cast: Cast, tags: Str) -> Text {
  annex = upload_as(cast.sakura, tags, "prices")
  _ = upload_as(cast.hikari, "owners=hikari&requires={annex}")
  sell_hikari(cast.admin)
  cast.take_delivery(cast.next_manifest())
  expect cast.sakura.get("/files/{annex}/classification").text_at("class") == "shared"
  expect cast.remove_ready() == 1
  annex
}

test "the buyer keeps the attachments of a document that has been removed" with scenarios {
  with_server(() => {
    cast = set_up()
    form = upload_as(cast.sakura, "owners=sakura", "form")
    _ = upload_as(cast.hikari, "owners=hikari&requires={form}", "terms")
    sell_hikari(cast.admin)
    cast.take_delivery(cast.next_manifest())
    expect cast.admin.get("/classification").json_at("items.0.kept_version") == "null"
    expect cast.remove_ready() == 1

    expect cast.admin.get("/classification").int_at("items.0.kept_version") == 1
    expect cast.admin.post("/manifests", "").text_at("error") == "nothing_new"

    expect retag_as(cast.sakura, form, tagged(["sakura"], confidential: true)).status() == 200
    expect cast.admin.get("/files/{form}/classification").text_at("class") == "staying"
    expect cast.buyer.get("/manifests/1/files/{form}").text_at("error") == "handed_over"

    // The confidential version isn't offered, and the one that the buyer has isn't withdrawn.
    expect cast.admin.post("/manifests", "").text_at("error") == "nothing_new"
  })
}

test "an annex's later versions go only for a stored document, and can be taken back"
    with scenarios {
  with_server(() => {
    cast = set_up()
    prices = annex_of_removed_contract(cast, "owners=sakura")
    expect cast.admin.get("/classification").text_at("items.0.reason") == "only_remaining"
    expect class_and_kept_version(cast, prices) == "staying 1"
    expect refusal(cast.buyer.get("/manifests/1/files/{prices}")) == "410 handed_over"

    expect rewrite_as(cast.sakura, prices, 1, "new prices").status() == 200
    customers = upload_as(cast.sakura, "owners=sakura", "customers")
    open = tagged(["sakura"], requires: [customers])
    secret = tagged(["sakura"], requires: [customers], confidential: true)
    expect retag_as(cast.sakura, prices, open).status() == 200
    expect class_and_kept_version(cast, prices) == "staying 1"
      and class_and_kept_version(cast, customers) == "staying null"
    expect refusal(cast.admin.post("/manifests", "")) == "409 nothing_new"

    renewal = upload_as(cast.hikari, "owners=hikari&requires={prices}")
    second = cast.next_manifest()
    expect_only(second, offers: [(prices, 3), (customers, 1), (renewal, 1)])
    cast.take_delivery(second)
    expect class_and_kept_version(cast, prices) == "shared 1"
      and class_and_kept_version(cast, customers) == "shared null"

    expect retag_as(cast.sakura, prices, secret).status() == 200
    expect cast.admin.post("/manifests", "").int_at("entries") == 3
    third = cast.buyer.get("/manifests/3")
    expect_only(third, withdrawn: [customers, renewal], reverted: [(prices, 1)])
    expect refusal(cast.buyer.get("/manifests/2/files/{prices}")) == "409 superseded"
    expect cast.buyer.get("/manifests/3/files/{prices}").status() == 404
    expect refusal(cast.admin.post("/manifests", "")) == "409 nothing_new"

    expect retag_as(cast.sakura, prices, open).status() == 200
    expect offered(cast.next_manifest()) == [(prices, 5), (customers, 1), (renewal, 1)]
    copies: List<(Text, Text)> = [
      (renewal, "text"),
      (customers, "customers"),
      (prices, "new prices"),
    ]
    for file in copies {
      expect cast.remove_ready() == 0
      expect cast.buyer.post("/manifests/4/receipts", receipts_for([file])).status() == 200
    }

    expect cast.remove_ready() == 1
    kill()
    start([])
    expect retag_as(cast.sakura, prices, secret).status() == 200
    expect retag_as(cast.sakura, customers, tagged(["sakura"], confidential: true)).status() == 200
    expect class_and_kept_version(cast, prices) == "staying 5"
      and class_and_kept_version(cast, customers) == "staying 1"
    expect refusal(cast.admin.post("/manifests", "")) == "409 nothing_new"
  })
}

test "an annex in a departing deal is offered until the deal leaves the sale" with scenarios {
  with_server(() => {
    cast = set_up()
    prices = annex_of_removed_contract(cast, "owners=sakura&deals=lng")
    expect class_and_kept_version(cast, prices) == "shared 1"
    expect cast.buyer.get("/manifests/1/files/{prices}").body == "prices"

    expect rewrite_as(cast.sakura, prices, 1, "new prices").status() == 200
    expect offered(cast.next_manifest()) == [(prices, 2)]
    sell_hikari(cast.admin, [])
    expect cast.admin.post("/manifests", "").int_at("entries") == 1
    expect_only(cast.buyer.get("/manifests/3"), reverted: [(prices, 1)])
  })
}

test "a version that was reverted has to be confirmed again" with scenarios {
  with_server(() => {
    cast = set_up()
    prices = annex_of_removed_contract(cast, "owners=sakura")
    expect rewrite_as(cast.sakura, prices, 1, "new prices").status() == 200
    renewal = upload_as(cast.hikari, "owners=hikari&requires={prices}")
    cast.take_delivery(cast.next_manifest())
    expect retag_as(cast.hikari, renewal, tagged(["hikari"])).status() == 200
    expect_only(cast.next_manifest(), offers: [(renewal, 2)], reverted: [(prices, 1)])

    expect retag_as(cast.hikari, renewal, tagged(["hikari"], requires: [prices])).status() == 200
    again = cast.next_manifest()
    expect offered(again) == [(prices, 2), (renewal, 3)]
    expect cast.buyer.post("/manifests/4/receipts", receipts_for([(renewal, "text")])).status()
      == 200
    expect cast.remove_ready() == 0
    cast.take_delivery(again)
    expect cast.remove_ready() == 1 and class_and_kept_version(cast, prices) == "staying 2"
  })
}

test "a kept version that's needed again can be downloaded, and needs no new offer or receipt"
    with scenarios {
  with_server(() => {
    cast = set_up()
    prices = annex_of_removed_contract(cast, "owners=sakura")
    expect refusal(cast.buyer.get("/manifests/1/files/{prices}")) == "410 handed_over"

    renewal = upload_as(cast.hikari, "owners=hikari&requires={prices}")
    download = cast.buyer.get("/manifests/1/files/{prices}")
    expect download.status() == 200 and download.body == "prices"

    second = cast.next_manifest()
    expect_only(second, offers: [(renewal, 1)])
    cast.take_delivery(second)
    expect cast.remove_ready() == 1 and cast.admin.get("/files/{renewal}").status() == 404
  })
}

test "a kept version isn't taken back, though its file has been a secret since" with scenarios {
  with_server(() => {
    cast = set_up()
    prices = annex_of_removed_contract(cast, "owners=sakura&deals=lng")
    for confidential in [true, false] {
      tags = tagged(["sakura"], ["lng"], [], confidential)
      expect retag_as(cast.sakura, prices, tags).status() == 200
    }

    expect_only(cast.next_manifest(), offers: [(prices, 3)])
    expect refusal(cast.buyer.get("/manifests/1/files/{prices}")) == "410 handed_over"
  })
}
