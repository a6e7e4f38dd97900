// Tests of POST /removals/by-deal. test/closed_deal.stet has one that takes several batches.
import json
import tasks
import server/scenarios { kill, power_loss, start }
import ./samples { tagged }
import ./scene {
  Cast, named, offered, refusal, remove_deals_as, rewrite_as, sell_hikari, set_up, upload_as,
  wait_for_cut_off_writes, with_server,
}

const removed_none = `{"removed":0,"has_more":false}`
const removed_one = `{"removed":1,"has_more":false}`

// Hikari departs with "lng" and "steel", and the buyer confirms all that it's offered.
fn sell_and_deliver(cast: Cast) {
  sell_hikari(cast.admin, ["lng", "steel"])
  cast.take_delivery(cast.next_manifest())
}

fn removed_ids(cast: Cast) -> List<Text> {
  page = cast.buyer.get("/removals")
  List.filled_by(page.int_at("items.size"), at => page.text_at("items.{at}.id"))
}

test "a file goes when all of its deals are named at once, and one in no deal doesn't"
    with scenarios {
  with_server(() => {
    cast = set_up()
    charter = upload_as(cast.hikari, "owners=hikari&deals=lng")
    order = upload_as(cast.hikari, "owners=hikari&deals=steel")
    hedge = upload_as(cast.hikari, "owners=hikari&deals=lng&deals=steel")
    handbook = upload_as(cast.hikari, "owners=hikari")
    sell_and_deliver(cast)

    first = remove_deals_as(cast.admin, ["lng"])
    expect first.status() == 200 and first.body == removed_one
    expect removed_ids(cast) == [charter]
    records = cast.buyer.get("/removals")
    expect records.int_at("items.0.version") == 1 and records.int_at("items.0.manifest") == 1
    expect refusal(cast.buyer.get("/manifests/1/files/{charter}")) == "410 removed"
    expect cast.ready_ids() == [order, hedge, handbook]
    again = remove_deals_as(cast.admin, ["lng"])
    expect again.status() == 200 and again.body == removed_none

    kill()
    start([])
    expect remove_deals_as(cast.admin, ["steel"]).body == removed_one
    expect cast.ready_ids() == [hedge, handbook]
    expect remove_deals_as(cast.admin, ["steel", "lng", "steel"]).body == removed_one
    expect cast.ready_ids() == [handbook]
    expect cast.remove_ready() == 1 and removed_ids(cast) == [charter, order, hedge, handbook]
  })
}

test "a closed deal's file still has to be moving and confirmed" with scenarios {
  with_server(() => {
    cast = set_up()
    expect cast.admin.post("/deals", named("rice")).status() == 201
    terms = upload_as(cast.sakura, "owners=sakura")
    contract = upload_as(cast.hikari, "owners=hikari&deals=lng&requires={terms}")
    draft = upload_as(cast.hikari, "owners=hikari&deals=lng")
    venture = upload_as(cast.hikari, "owners=hikari&owners=sakura&deals=lng")
    forecast = upload_as(cast.hikari, "owners=hikari&deals=lng&deals=rice")
    sell_and_deliver(cast)
    expect rewrite_as(cast.hikari, draft, 1, "final").status() == 200

    expect remove_deals_as(cast.admin, ["lng"]).body == removed_one
    expect removed_ids(cast) == [contract]
    expect [terms, venture, forecast].map(id => {
      cast.admin.get("/files/{id}/classification").text_at("class")
    }) == ["staying", "shared", "shared"]

    expect cast.admin.get("/files/{terms}/classification").int_at("kept_version") == 1

    second = cast.next_manifest()
    expect second.int_at("number") == 2 and offered(second) == [(draft, 2)]
    cast.take_delivery(second)
    expect remove_deals_as(cast.admin, ["lng"]).body == removed_one
    expect removed_ids(cast) == [contract, draft]
  })
}

test "a closed deal's file waits for the open deal's document that requires it" with scenarios {
  with_server(() => {
    cast = set_up()
    rates = upload_as(cast.hikari, "owners=hikari&deals=lng")
    order = upload_as(cast.hikari, "owners=hikari&deals=steel&requires={rates}")
    sell_and_deliver(cast)
    expect remove_deals_as(cast.admin, ["lng"]).body == removed_none
    expect cast.ready_ids() == [rates, order]

    expect remove_deals_as(cast.admin, ["steel"]).body == removed_one
    expect cast.ready_ids() == [rates]
    expect cast.admin.get("/files/{rates}/classification").int_at("kept_version") == 1
    expect cast.buyer.get("/manifests/1/files/{rates}").status() == 200
    expect remove_deals_as(cast.admin, ["lng"]).body == removed_one
  })
}

test "a removal by deal is refused for its role, its body, no sale, and then a deal that stays"
    with scenarios {
  with_server(() => {
    cast = set_up()
    expect cast.admin.post("/deals", named("rice")).status() == 201
    charter = upload_as(cast.hikari, "owners=hikari&deals=lng")
    expect_bad_requests_refused(cast)
    for deal in ["lng", "LNG"] {
      expect refusal(remove_deals_as(cast.admin, [deal])) == "409 no_sale"
    }

    sell_and_deliver(cast)
    expect_bad_requests_refused(cast)
    expect refusal(remove_deals_as(cast.admin, ["lng", "rice"])) == "409 not_in_sale"
    expect refusal(remove_deals_as(cast.admin, ["LNG"])) == "409 not_in_sale"
    expect cast.ready_ids() == [charter]
    expect remove_deals_as(cast.admin, List.filled(1_000, "lng")).body == removed_one
  })
}

fn expect_bad_requests_refused(cast: Cast) {
  for client in [cast.hikari, cast.buyer] {
    expect remove_deals_as(client, ["lng"]).status() == 403
    expect remove_deals_as(client, []).status() == 403
  }

  for body in [`{}`, `{"deals":[]}`, `{"deals":"lng"}`, `{"deals":null}`, `{"deals":["lng",""]}`] {
    expect cast.admin.post("/removals/by-deal", body).status() == 400
  }

  expect remove_deals_as(cast.admin, List.filled(1_001, "lng")).status() == 400
}

test "a removal can name 1,000 deals of the greatest length, even with escapes" with scenarios {
  with_server(() => {
    cast = set_up()
    deal = "𠮷".repeat(100)
    expect cast.admin.post("/deals", named(deal)).status() == 201
    sell_hikari(cast.admin, [deal])
    body =
      json.object().put("deals", List.filled(1_000, deal)).finish().replace("𠮷", `\ud842\udfb7`)
    expect cast.admin.post("/removals/by-deal", body).body == removed_none
  })
}

test "removals by deal that race with each other and with staff take nothing that's in use"
    with scenarios {
  with_server(() => {
    cast = set_up()
    charter = upload_as(cast.hikari, "owners=hikari&deals=lng")
    moved = upload_as(cast.hikari, "owners=hikari&deals=lng")
    needed = upload_as(cast.hikari, "owners=hikari&deals=lng")
    order = upload_as(cast.hikari, "owners=hikari&deals=steel")
    sell_and_deliver(cast)
    moving = json.object()
      .put("version", 1)
      .put("name", "a")
      .put("tags", tagged(["hikari"], ["steel"]))
      .finish()
    replies = simulate(only: [], () => tasks.map_index(4, i => match i {
      0 => cast.hikari.put("/files/{moved}", moving)
      1 => cast.hikari.post(
        "/files?name=a&owners=hikari&deals=steel&confidential=false&requires={needed}",
        "",
        :text,
      )
      else => remove_deals_as(cast.admin, ["lng"])
    }))

    removed = removed_ids(cast)
    expect removed.has(charter) and not removed.has(order)
    expect (replies[0].status(), removed.has(moved)) is (200, false) | (404, true)
    expect (replies[1].status(), removed.has(needed)) is (201, false) | (400, true)
    expect replies[2..].map(reply => reply.int_at("removed")).sorted() == [0, removed.size]
  })
}

test "whatever fails, a removal by deal is saved whole or not at all" with scenarios {
  set_time_limit(5m)
  with_server(() => {
    cast = set_up()
    rates = upload_as(cast.hikari, "owners=hikari&deals=steel")
    charter = upload_as(cast.hikari, "owners=hikari&deals=lng&requires={rates}")
    sell_and_deliver(cast)
    first = simulate(() => remove_deals_as(cast.admin, ["lng"]))
    wait_for_cut_off_writes()

    is_saved = removed_ids(cast) == [charter]
    expect is_saved or first.end is not :status(200)
    expect cast.admin.get("/files/{rates}/classification").json_at("kept_version")
      == if is_saved { "1" } else { "null" }
    expect remove_deals_as(cast.admin, ["lng"]).body
      == if is_saved { removed_none } else { removed_one }

    expect cast.admin.post("/deals", named("tin")).status() == 201
    power_loss()
    start([])
    expect removed_ids(cast) == [charter] and cast.ready_ids() == [rates]
  })
}
