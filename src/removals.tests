// Tests of POST /removals. closed_deals.tests has removal by deal, and kept_versions.tests has what
// a removal leaves the buyer.
import json
import server/scenarios { BodyType, TestClient }
import ./samples { tagged }
import ./scene {
  offered, raw_request, receipts_for, refusal, retag_as, rewrite_as, sell_hikari, set_up, signed_in,
  upload_as, with_server,
}

test "a moving file is removed once it's confirmed, and a shared one never is" with scenarios {
  with_server(() => {
    cast = set_up()
    (own, joint) = (
      upload_as(cast.hikari, "owners=hikari"),
      upload_as(cast.hikari, "owners=hikari&owners=sakura"),
    )
    sell_hikari(cast.admin)
    expect cast.admin.get("/removals/pending").text_at("items.0.progress") == "awaiting_manifest"
    expect cast.remove_ready() == 0

    manifest = cast.next_manifest()
    expect cast.admin.get("/removals/pending").text_at("items.0.progress") == "awaiting_receipt"
    expect cast.remove_ready() == 0

    cast.take_delivery(manifest)
    expect cast.admin.get("/removals/pending").text_at("items.0.progress") == "ready"
    for client in [cast.buyer, cast.hikari] { expect client.post("/removals", "").status() == 403 }
    expect cast.admin.post("/removals", "").body == `{"removed":1,"has_more":false}`
    expect cast.admin.get("/files/{own}").status() == 404
      and cast.admin.get("/files/{joint}").status() == 200
    expect cast.buyer.get("/manifests/1/files/{own}").status() == 410
    expect cast.buyer.get("/removals").text_at("items.0.id") == own
    expect cast.admin.post("/manifests", "").text_at("error") == "nothing_new"
    expect cast.sakura.post(
      "/files?name=a&owners=sakura&confidential=false&requires={own}",
      "",
      :text,
    ).status() == 400
  })
}

test "a receipt for an earlier version removes nothing" with scenarios {
  with_server(() => {
    cast = set_up()
    id = upload_as(cast.hikari, "owners=hikari", "draft")
    sell_hikari(cast.admin)
    _ = cast.next_manifest()
    expect rewrite_as(cast.hikari, id, 1, "final").status() == 200
    second = cast.next_manifest()
    expect cast.buyer.post("/manifests/1/receipts", receipts_for([(id, "draft")])).status() == 200
    expect cast.remove_ready() == 0

    cast.take_delivery(second)
    expect rewrite_as(cast.hikari, id, 2, "signed").status() == 200
    expect cast.remove_ready() == 0

    cast.take_delivery(cast.next_manifest())
    expect cast.remove_ready() == 1 and cast.buyer.get("/removals").int_at("items.0.version") == 3
  })
}

test "a confirmed file stays while any document in the store needs it" with scenarios {
  with_server(() => {
    cast = set_up()
    annex = upload_as(cast.hikari, "owners=hikari")
    sell_hikari(cast.admin)
    cast.take_delivery(cast.next_manifest())
    report = upload_as(cast.sakura, "owners=sakura&requires={annex}")
    expect cast.remove_ready() == 0

    contract = upload_as(cast.hikari, "owners=hikari&requires={annex}")
    expect retag_as(cast.sakura, report, tagged(["sakura"])).status() == 200
    expect cast.admin.get("/removals/pending").text_at("items.0.progress.needed_by") == contract
    expect cast.remove_ready() == 0

    cast.take_delivery(cast.next_manifest())
    expect cast.remove_ready() == 2
  })
}

// The buyer may have deleted its copy when it was told of the withdrawal.
test "a file that was withdrawn has to be confirmed again" with scenarios {
  with_server(() => {
    cast = set_up()
    form = upload_as(cast.sakura, "owners=sakura")
    _ = upload_as(cast.hikari, "owners=hikari&requires={form}")
    sell_hikari(cast.admin)
    cast.take_delivery(cast.next_manifest())
    expect retag_as(cast.sakura, form, tagged(["sakura"], confidential: true)).status() == 200
    expect cast.remove_ready() == 0 and cast.next_manifest().int_at("withdrawn.size") == 2

    expect retag_as(cast.sakura, form, tagged(["sakura"])).status() == 200
    again = cast.next_manifest()
    expect cast.remove_ready() == 0
    cast.take_delivery(again)
    expect cast.remove_ready() == 1
  })
}

test "a document stays until the buyer has the latest of all that it requires" with scenarios {
  with_server(() => {
    cast = set_up()
    rates = upload_as(cast.sakura, "owners=sakura", "rates")
    annex = upload_as(cast.admin, "owners={each("sakura", "hikari")}&requires={rates}", "annex")
    contract = upload_as(cast.hikari, "owners=hikari&requires={annex}", "terms")
    sell_hikari(cast.admin)
    manifest = cast.next_manifest()
    for received in [receipts_for([(contract, "terms")]), receipts_for([(annex, "annex")])] {
      expect cast.buyer.post("/manifests/1/receipts", received).status() == 200
      expect cast.remove_ready() == 0
    }

    expect cast.admin.get("/removals/pending").text_at("items.0.progress.awaiting_attachment")
      == rates
    cast.take_delivery(manifest)
    expect rewrite_as(cast.sakura, rates, 1, "new rates").status() == 200
    expect cast.remove_ready() == 0

    cast.take_delivery(cast.next_manifest())
    _ = cast.remove_ready()
    expect cast.admin.get("/files/{contract}").status() == 404
  })
}

test "a confirmed document is still held if its annex turns confidential before delivery"
    with scenarios {
  with_server(() => {
    cast = set_up()
    annex = upload_as(cast.sakura, "owners=sakura")
    contract = upload_as(cast.hikari, "owners=hikari&requires={annex}", "terms")
    sell_hikari(cast.admin)
    _ = cast.next_manifest()
    expect cast.buyer.post("/manifests/1/receipts", receipts_for([(contract, "terms")])).status()
      == 200
    expect cast.remove_ready() == 0

    expect retag_as(cast.sakura, annex, tagged(["sakura"], confidential: true)).status() == 200
    expect cast.admin.get("/files/{contract}/classification").text_at("class") == "disputed"
    expect cast.next_manifest().json_at("withdrawn") == json.encode([annex, contract])
    expect cast.remove_ready() == 0
  })
}

test "a file that goes from shared to moving has to be confirmed again" with scenarios {
  with_server(() => {
    cast = set_up()
    annex = upload_as(cast.hikari, "owners=hikari")
    report = upload_as(cast.sakura, "owners=sakura&requires={annex}")
    sell_hikari(cast.admin)
    first = cast.next_manifest()
    expect offered(first) == [(annex, 1)] and first.text_at("files.0.class") == "shared"
    cast.take_delivery(first)

    expect retag_as(cast.sakura, report, tagged(["sakura"])).status() == 200
    expect cast.admin.get("/removals/pending").text_at("items.0.progress") == "awaiting_manifest"
    expect cast.remove_ready() == 0

    second = cast.next_manifest()
    expect offered(second) == [(annex, 1)] and second.text_at("files.0.class") == "moving"
    expect refusal(cast.buyer.get("/manifests/1/files/{annex}")) == "409 superseded"
    expect cast.remove_ready() == 0

    cast.take_delivery(second)
    expect cast.remove_ready() == 1
    records = cast.buyer.get("/removals")
    expect records.text_at("items.0.id") == annex and records.int_at("items.0.manifest") == 2
  })
}

test "leaving /by-deal off the path removes nothing" with scenarios {
  with_server(() => {
    cast = set_up()
    charter = upload_as(cast.hikari, "owners=hikari&deals=lng")
    order = upload_as(cast.hikari, "owners=hikari&deals=steel")
    lng = `{"deals":["lng"]}`
    sell_hikari(cast.admin, ["lng", "steel"])
    cast.take_delivery(cast.next_manifest())
    for body in [lng, `{"deal":"lng"}`, `["lng"]`] {
      expect cast.admin.post("/removals", body).status() == 400
    }

    expect cast.admin.post("/removals?deals=lng", "").status() == 400
    expect cast.buyer.post("/removals", lng).status() == 403
    expect cast.admin.post("/removals", lng, :form).status() == 400
    expect cast.ready_ids() == [charter, order]
    expect cast.admin.post("/removals", "\{}").body == `{"removed":2,"has_more":false}`
  })
}

// What a request says, and where.
type Remark = in_json(json.Sample) | as_member(json.Sample) | in_text(Text) | in_query(Text, Text?)

// Returns a target and a body for POST /removals.
fn Remark.request(self) -> (Text, Text) {
  match self {
    :in_json(value) => ("/removals", json.encode_deep(value.tree()))
    :as_member(value) => ("/removals", "\{\"deals\":{json.encode_deep(value.tree())}}")
    :in_text(text) => ("/removals", text)
    :in_query(name, none) => ("/removals?{name.percent_encode()}", "")
    :in_query(name, some(value)) =>
      ("/removals?{name.percent_encode()}={value.percent_encode()}", "\{}")
  }
}

// Sends the body as it is, whatever its type, and returns the status.
fn post_as(client: TestClient, target: Str, body: Str, body_type: BodyType) -> Int {
  client.with_header("content-type", body_type.content_type).post(target, body).status()
}

// Whatever it says may have been meant to narrow the removal, which can't be undone.
test "only a request that says nothing removes every file" (
  remarks: List<(Remark, BodyType)>,
  has_sale: Bool,
  last_type: BodyType,
) with scenarios {
  set_time_limit(5m)
  with_server(() => {
    cast = set_up()
    _ = upload_as(cast.hikari, "owners=hikari")
    if has_sale {
      sell_hikari(cast.admin)
      cast.take_delivery(cast.next_manifest())
    }

    for (remark, body_type) in remarks {
      (target, body) = remark.request()
      is_silent = body.is_empty() or body.words().list().join("") == "\{}"

      // The test client drops an empty query, so the next test sends that.
      if target is "/removals" | "/removals?" and is_silent { continue }
      expect post_as(cast.buyer, target, body, body_type) == 403
      expect post_as(cast.admin, target, body, body_type) == 400
    }

    expect cast.admin.get("/files").int_at("items.size") == 1
    for body in ["", "\{}", " \{ }\n"] {
      expect post_as(cast.admin, "/removals", body, last_type) == if has_sale { 200 } else { 409 }
    }

    expect cast.admin.get("/files").int_at("items.size") == if has_sale { 0 } else { 1 }
  })
}

test "even an empty query is refused, as a script's unset variable would leave one" with scenarios {
  with_server(() => {
    request = raw_request(signed_in("admin"), "POST", "/removals?")
    reply = scenarios.write_bytes_until("removal", request, 5s, _ => false).body
    expect reply.starts_with("HTTP/1.1 400") and reply.contains("unexpected_input")
  })
}
