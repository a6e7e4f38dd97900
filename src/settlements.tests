import json
import tasks
import server/scenarios { TestClient, kill, power_loss, start }
import ./samples { at_version, tagged }
import ./scene {
  Cast, add_fuji, add_person, consent_as, expect_only, named, offered, refusal, retag_as,
  rewrite_as, sell_hikari, set_up, settle_as, short_set_up, upload_as, wait_for_cut_off_writes,
  with_server,
}

fn class_and_version(cast: Cast, id: Str) -> Text {
  class = cast.admin.get("/files/{id}/classification").text_at("class")
  "{class} {cast.admin.get("/files/{id}").int_at("version")}"
}

fn reason_of(cast: Cast, id: Str) -> Text {
  cast.admin.get("/files/{id}/classification").text_at("reason")
}

fn requires_of(cast: Cast, id: Str) -> List<Text> {
  json.decode<List<Text>>(cast.admin.get("/files/{id}").json_at("tags.requires"))
}

test "a stand-in takes a secret's place in the wanted files, again if a later one requires it"
    with scenarios {
  with_server(() => {
    cast = set_up()
    fuji = add_fuji(cast.admin)
    policy = at_version(upload_as(cast.sakura, "owners=sakura&confidential=true"))
    terms = upload_as(cast.sakura, "owners=sakura&requires={policy.id}")
    budget = upload_as(cast.sakura, "owners=sakura&requires={policy.id}")
    contract = upload_as(cast.hikari, "owners=hikari&requires={terms}&requires={policy.id}")
    cover = upload_as(cast.hikari, "owners=hikari&requires={contract}")
    margins = at_version(upload_as(fuji, "owners=fuji&deals=lng&confidential=true"))
    redacted = at_version(upload_as(cast.sakura, "owners=sakura"))
    expect refusal(settle_as(cast.admin, policy, redacted)) == "409 no_sale"

    sell_hikari(cast.admin)
    expect refusal(settle_as(cast.admin, policy, redacted)) == "409 not_agreed"
    expect refusal(settle_as(cast.admin, policy, none)) == "409 not_agreed"
    expect consent_as(cast.sakura, policy, none).status() == 200
    expect refusal(settle_as(cast.admin, policy, redacted)) == "409 not_agreed"
    expect refusal(settle_as(cast.admin, policy, none)) == "409 stand_in_needed"
    consent = consent_as(cast.sakura, policy, redacted)
    cursor = cast.admin.get("/disputes?limit=1").text_at("next")

    first = settle_as(cast.admin, policy, redacted)
    expect first.status() == 201 and first.int_at("number") == 1
    expect first.json_at("files") == json.encode([at_version(terms, 2), at_version(contract, 2)])
    expect requires_of(cast, contract) == [terms, redacted.id]
    expect requires_of(cast, budget) == [policy.id]
    expect [contract, cover, terms, redacted.id, policy.id, budget].map(
      id => class_and_version(cast, id)
    ) == ["moving 2", "moving 1", "shared 2", "shared 1", "staying 1", "staying 1"]
    expect reason_of(cast, policy.id) == "only_remaining"
    manifest = cast.next_manifest()
    expect offered(manifest) == [(terms, 2), (contract, 2), (cover, 1), (redacted.id, 1)]
    expect not manifest.contains(policy.id)
    expect cast.admin.get("/disputes?from={cursor}").text_at("items.0.id") == margins.id

    // A secret that nothing requires needs no stand-in.
    expect consent_as(fuji, margins, none).status() == 200
    second = settle_as(cast.admin, margins, none)
    expect second.status() == 201 and second.int_at("number") == 2
    expect second.json_at("stand_in") == "null" and second.json_at("files") == "[]"
    expect class_and_version(cast, margins.id) == "staying 1"
      and reason_of(cast, margins.id) == "withheld"
    expect fuji.get("/files/{margins.id}").json_at("tags.deals") == `["lng"]`
    expect cast.admin.get("/disputes").json_at("items") == "[]"
    expect cast.admin.get("/sale").int_at("files.disputed") == 0
    expect refusal(settle_as(cast.admin, margins, none)) == "409 no_dispute"
    expect retag_as(fuji, margins.id, tagged(["fuji"], ["lng"])).status() == 200
    expect class_and_version(cast, margins.id) == "shared 2"
    expect retag_as(fuji, margins.id, tagged(["fuji"], ["lng"], confidential: true)).status() == 200

    kill()
    start([])
    expect class_and_version(cast, margins.id) == "staying 3"
      and reason_of(cast, margins.id) == "withheld"
    attachments = "requires={policy.id}&requires={terms}&requires={redacted.id}"
    renewal = upload_as(cast.hikari, "owners=hikari&{attachments}")
    expect class_and_version(cast, renewal) == "disputed 1"
    again = cast.admin.get("/disputes")
    expect again.text_at("items.0.id") == policy.id and again.int_at("items.0.needed_by") == 1
    expect again.json_at("items.0.consents") == "[{consent.body}]"
    expect settle_as(cast.admin, policy, redacted).int_at("number") == 3
    expect requires_of(cast, renewal) == [redacted.id, terms]
    expect cast.admin.get("/settlements/1").body == first.body
    expect cast.sakura.get("/settlements/1").status() == 403
  })
}

test "a joint secret needs each owner's standing consent to the same versions" with scenarios {
  with_server(() => {
    cast = set_up()
    sell_hikari(cast.admin)
    venture = at_version(upload_as(cast.hikari, "owners=sakura&owners=hikari&confidential=true"))
    memo = upload_as(cast.hikari, "owners=hikari&requires={venture.id}")
    summary = upload_as(cast.sakura, "owners=sakura")
    (draft, final) = (at_version(summary, 1), at_version(summary, 2))
    expect consent_as(cast.sakura, venture, draft).status() == 200
    expect refusal(settle_as(cast.admin, venture, draft)) == "409 not_agreed"

    expect consent_as(cast.hikari, venture, draft).status() == 200
    expect rewrite_as(cast.sakura, summary, 1, "new").status() == 200
    expect cast.admin.get("/disputes").json_at("items.0.consents") == "[]"
    for stand_in in [draft, final] {
      expect refusal(settle_as(cast.admin, venture, stand_in)) == "409 not_agreed"
    }

    for owner in [cast.sakura, cast.hikari] {
      expect consent_as(owner, venture, final).status() == 200
    }

    expect cast.hikari.delete("/files/{venture.id}/consent").status() == 204
    expect refusal(settle_as(cast.admin, venture, final)) == "409 not_agreed"

    expect consent_as(cast.hikari, venture, final).status() == 200
    expect refusal(settle_as(cast.admin, at_version(venture.id, 2), final)) == "409 not_agreed"
    record = settle_as(cast.admin, venture, final)
    expect record.status() == 201 and record.int_at("consents.size") == 2
    for at, (company, own_file) in [("hikari", venture.id), ("sakura", summary)] {
      expect record.text_at("consents.{at}.company") == company
      expect record.text_at("consents.{at}.given_by")
        == cast.admin.get("/files/{own_file}").text_at("changed_by")
    }

    expect record.text_at("settled_by") == cast.admin.get("/files/{memo}").text_at("changed_by")
    expect class_and_version(cast, memo) == "moving 2"
    expect class_and_version(cast, venture.id) == "staying 1"
      and reason_of(cast, venture.id) == "withheld"
  })
}

test "only an administrator settles or reads the records, and their list has no files"
    with scenarios {
  with_server(() => {
    cast = set_up()
    expect cast.admin.get("/settlements").body == `{"items":[],"next":null}`
    sell_hikari(cast.admin)
    margins = at_version(upload_as(cast.sakura, "owners=sakura&deals=lng&confidential=true"))
    expect consent_as(cast.sakura, margins, none).status() == 200
    for client in [cast.sakura, cast.buyer] {
      expect settle_as(client, margins, none).status() == 403
      for path in ["/settlements", "/settlements/1"] { expect client.get(path).status() == 403 }
    }

    expect refusal(settle_as(cast.admin, at_version("unknown"), none)) == "409 no_dispute"
    forgetful = json.object().put("secret", margins).finish()
    expect cast.admin.post("/settlements", forgetful).status() == 400
    expect cast.admin.get("/settlements/1").status() == 404

    record = settle_as(cast.admin, margins, none)
    expect record.json_at("secret") == json.encode(margins)
    expect cast.admin.get("/settlements").json_at("items.0")
      == record.body.replace(`,"files":[]`, "")
  })
}

test "a secret that only another secret requires isn't in dispute" with scenarios {
  with_server(() => {
    cast = set_up()
    fuji = add_fuji(cast.admin)
    sell_hikari(cast.admin)
    formula = at_version(upload_as(fuji, "owners=fuji&confidential=true"))
    report =
      at_version(upload_as(cast.sakura, "owners=sakura&confidential=true&requires={formula.id}"))
    bid = upload_as(cast.hikari, "owners=hikari&requires={report.id}")
    listed = cast.admin.get("/disputes")
    expect listed.int_at("items.size") == 1 and listed.text_at("items.0.id") == report.id
    expect consent_as(fuji, formula, none).status() == 200
    expect refusal(settle_as(cast.admin, formula, none)) == "409 no_dispute"

    extract = at_version(upload_as(cast.sakura, "owners=sakura"))
    expect consent_as(cast.sakura, report, extract).status() == 200
    expect settle_as(cast.admin, report, extract).status() == 201
    expect cast.admin.get("/disputes").json_at("items") == "[]"
    expect requires_of(cast, report.id) == [formula.id]
    expect [bid, report.id, formula.id].map(id => class_and_version(cast, id))
      == ["moving 2", "staying 1", "staying 1"]
  })
}

test "a settlement is an ordinary edit to manifests, receipts and kept versions" with scenarios {
  with_server(() => {
    cast = set_up()
    sell_hikari(cast.admin)
    prices = upload_as(cast.sakura, "owners=sakura&deals=lng")
    _ = upload_as(cast.hikari, "owners=hikari&requires={prices}")
    cast.take_delivery(cast.next_manifest())
    expect cast.remove_ready() == 1
    expect rewrite_as(cast.sakura, prices, 1, "new prices").status() == 200
    renewal = upload_as(cast.hikari, "owners=hikari&requires={prices}")
    cast.take_delivery(cast.next_manifest())

    secret = tagged(["sakura"], ["lng"], confidential: true)
    expect retag_as(cast.sakura, prices, secret).status() == 200
    bands = at_version(upload_as(cast.sakura, "owners=sakura"))
    expect consent_as(cast.sakura, at_version(prices, 3), bands).status() == 200
    expect settle_as(cast.admin, at_version(prices, 3), bands).status() == 201
    expect cast.remove_ready() == 0
    for id in [prices, renewal] {
      expect refusal(cast.buyer.get("/manifests/2/files/{id}")) == "409 superseded"
    }

    third = cast.next_manifest()
    expect_only(third, offers: [(renewal, 2), (bands.id, 1)], reverted: [(prices, 1)])
    cast.take_delivery(third)
    expect cast.remove_ready() == 1 and cast.admin.get("/files/{renewal}").status() == 404
    for id in [prices, bands.id] {
      expect cast.admin.get("/files/{id}/classification").int_at("kept_version") == 1
    }
  })
}

// A dispute that's ready to be settled.
data Agreed { admin: TestClient, sakura: TestClient, policy: Text, redacted: Text, contract: Text }

fn Agreed.new() -> Agreed {
  admin = short_set_up(["hikari", "sakura"])
  sakura = add_person(admin, "sakura", "staff", "sakura")
  sell_hikari(admin, [])
  policy = upload_as(sakura, "owners=sakura&confidential=true")
  redacted = upload_as(sakura, "owners=sakura")
  contract = upload_as(admin, "owners=hikari&requires={policy}")
  expect consent_as(sakura, at_version(policy), at_version(redacted)).status() == 200
  Agreed { admin, sakura, policy, redacted, contract }
}

fn Agreed.settle(self) -> scenarios.Reply {
  settle_as(@admin, at_version(@policy), at_version(@redacted))
}

// How many settlements there have been, and the contract's version.
fn Agreed.outcome(self) -> (Int, Int) {
  (
    @admin.get("/settlements").int_at("items.size"),
    @admin.get("/files/{@contract}").int_at("version"),
  )
}

test "of two settlements and an edit at once, just one changes the document" with scenarios {
  set_time_limit(5m)
  with_server(() => {
    agreed = Agreed()
    detached = `{"version":1,"name":"b","tags":{"owners":["hikari"],"deals":[],"requires":[],"confidential":false}}`
    replies = simulate(only: [], () => tasks.map_index(3, i => {
      if i == 0 { agreed.admin.put("/files/{agreed.contract}", detached) } else { agreed.settle() }
    }))

    expect replies.map(reply => reply.status()) is [200, 409, 409]
      | [409, 201, 409]
      | [409, 409, 201]
    expect agreed.outcome() == (if replies[0].status() == 200 { 0 } else { 1 }, 2)
  })
}

test "a settlement that races with a change of mind is made whole, or refused" with scenarios {
  set_time_limit(5m)
  with_server(() => {
    agreed = Agreed()
    replies = simulate(only: [], () => tasks.map_index(2, i => {
      if i == 0 { agreed.settle() } else { agreed.sakura.delete("/files/{agreed.policy}/consent") }
    }))

    expect replies[1].status() == 204
    expect (replies[0].status(), agreed.outcome()) is (201, (1, 2)) | (409, (0, 1))
  })
}

test "whatever fails, a settlement is saved with its edits or not at all" with scenarios {
  set_time_limit(5m)
  with_server(() => {
    agreed = Agreed()
    first = simulate(() => agreed.settle())
    wait_for_cut_off_writes()
    if agreed.outcome() != (1, 2) {
      expect first.end is not :status(201) and agreed.outcome() == (0, 1)
      expect agreed.settle().status() == 201
    }

    expect agreed.admin.post("/deals", named("tin")).status() == 201
    power_loss()
    start([])
    expect agreed.outcome() == (1, 2)
  })
}
