import codec
import sha256
import server/scenarios
import ./samples { tagged }
import ./scene {
  receipts_for, refusal, retag_as, rewrite_as, sell_hikari, set_up, upload_as, with_server,
}

test "a manifest offers the moving and shared files, and says nothing of the rest" with scenarios {
  with_server(() => {
    cast = set_up()
    form = upload_as(cast.sakura, "owners=sakura&deals=steel")
    contract = upload_as(cast.hikari, "owners=hikari&requires={form}", "terms")
    secret = upload_as(cast.sakura, "owners=sakura&confidential=true")
    disputed = upload_as(cast.hikari, "owners=hikari&requires={secret}")
    expect cast.admin.post("/manifests", "").text_at("error") == "no_sale"

    sell_hikari(cast.admin)
    manifest = cast.next_manifest()
    expect manifest.int_at("files.size") == 2 and manifest.json_at("has_more") == "false"
    expect manifest.text_at("files.0.id") == form and manifest.text_at("files.0.class") == "shared"
    expect manifest.text_at("files.1.id") == contract
      and manifest.text_at("files.1.class") == "moving"
    expect manifest.int_at("files.1.size") == 5 and manifest.text_at("files.1.requires.0") == form
    expect not [secret, disputed, "sakura", "steel"].any(text => manifest.contains(text))

    cast.take_delivery(manifest)
    confirmed = cast.buyer.get("/manifests/1")
    expect confirmed.text_at("files.1.sha256") == codec.hex(sha256.sha256("terms"))
    expect cast.admin.get("/manifests/1").body == confirmed.body
    expect cast.buyer.get("/manifests").int_at("items.0.entries") == 2
    expect cast.buyer.get("/manifests/2").status() == 404
    for client in [cast.buyer, cast.hikari] { expect client.post("/manifests", "").status() == 403 }
    expect cast.hikari.get(each("/manifests", "/manifests/1")).status() == 403
  })
}

test "later manifests have just what changed, and earlier ones stay as they were" with scenarios {
  with_server(() => {
    cast = set_up()
    ids = ["hikari", "hikari", "sakura&deals=lng"].map(
      tags => upload_as(cast.admin, "owners={tags}")
    )
    sell_hikari(cast.admin)
    first = cast.next_manifest()
    expect cast.admin.post("/manifests", "").text_at("error") == "nothing_new"

    expect rewrite_as(cast.hikari, ids[1], 1, "more").status() == 200
    expect retag_as(cast.sakura, ids[2], tagged(["sakura"], ["lng"], confidential: true)).status()
      == 200
    second = cast.next_manifest()
    expect second.int_at("files.size") == 1 and second.text_at("files.0.id") == ids[1]
    expect second.int_at("files.0.version") == 2
      and second.json_at("withdrawn") == json.encode([ids[2]])
    expect cast.admin.post("/manifests", "").text_at("error") == "nothing_new"
    expect cast.buyer.get("/manifests/1").body == first.body
  })
}

test "after the first manifest, the deals can change but the company can't" with scenarios {
  with_server(() => {
    cast = set_up()
    _ = upload_as(cast.sakura, "owners=sakura&deals=lng")
    expect cast.admin.put("/sale", `{"company":"sakura","deals":[]}`).status() == 200
    sell_hikari(cast.admin)
    expect cast.next_manifest().int_at("files.size") == 1
    expect cast.admin.put("/sale", `{"company":"sakura","deals":[]}`).status() == 409
    expect cast.admin.put("/sale", `{"company":"hikari","deals":[]}`).status() == 200
    expect cast.next_manifest().int_at("withdrawn.size") == 1
  })
}

test "the buyer downloads just what a manifest offers, while that's still true" with scenarios {
  with_server(() => {
    cast = set_up()
    form = upload_as(cast.sakura, "owners=sakura", "form")
    contract = upload_as(cast.hikari, "owners=hikari&requires={form}", "terms")
    memo = upload_as(cast.hikari, "owners=hikari", "draft")
    staying = upload_as(cast.sakura, "owners=sakura")
    sell_hikari(cast.admin)
    _ = cast.next_manifest()
    unlisted = upload_as(cast.hikari, "owners=hikari")
    expect cast.buyer.get("/manifests/1/files/{contract}").body == "terms"
    expect cast.buyer.get("/manifests/1/files/{form}").body == "form"
    expect cast.hikari.get("/manifests/1/files/{form}").status() == 403
    for id in [staying, unlisted] {
      expect cast.buyer.get("/manifests/1/files/{id}").status() == 404
    }

    // The contract itself isn't edited, and no manifest says so yet, but it's held at once.
    expect retag_as(cast.sakura, form, tagged(["sakura"], confidential: true)).status() == 200
    expect rewrite_as(cast.hikari, memo, 1, "final").status() == 200
    expect [form, contract, memo].map(
      id => cast.buyer.get("/manifests/1/files/{id}").text_at("error")
    ) == ["superseded", "held", "superseded"]

    expect cast.next_manifest().int_at("withdrawn.size") == 2
    expect cast.buyer.get("/manifests/2/files/{memo}").body == "final"
    expect cast.buyer.get("/manifests/2/files/{form}").status() == 404

    // Only a new manifest undoes a withdrawal.
    expect retag_as(cast.sakura, form, tagged(["sakura"])).status() == 200
    expect cast.buyer.get("/manifests/1/files/{contract}").status() == 409
  })
}

test "receipts come from the buyer, match the hashes, and are saved all or none" with scenarios {
  with_server(() => {
    cast = set_up()
    (a, b) =
      (upload_as(cast.hikari, "owners=hikari", "a"), upload_as(cast.hikari, "owners=hikari", "b"))
    staying = upload_as(cast.sakura, "owners=sakura", "c")
    sell_hikari(cast.admin)
    _ = cast.next_manifest()
    both = receipts_for([(a, "a"), (b, "b")])
    for client in [cast.admin, cast.hikari] {
      expect client.post("/manifests/1/receipts", both).status() == 403
    }

    damaged = cast.buyer.post("/manifests/1/receipts", receipts_for([(a, "a"), (b, "damaged")]))
    expect damaged.text_at("error") == "wrong_hash" and damaged.text_at("field") == "files[1]"
    expect cast.buyer.post("/manifests/1/receipts", receipts_for([(staying, "c")])).text_at("error")
      == "not_offered"
    expect cast.buyer.post("/manifests/2/receipts", both).status() == 404
    expect cast.buyer.get("/manifests").int_at("items.0.receipts") == 0

    expect cast.buyer.post("/manifests/1/receipts", receipts_for([(a, "a")])).int_at("receipts")
      == 1
    first = cast.buyer.get("/manifests/1").json_at("files.0.receipt")
    scenarios.wait(1h)
    expect cast.buyer.post("/manifests/1/receipts", both).int_at("receipts") == 2
    expect cast.buyer.get("/manifests/1").json_at("files.0.receipt") == first
  })
}

test "a file that's uploaded after the first removal is handed over too" with scenarios {
  with_server(() => {
    cast = set_up()
    form = upload_as(cast.sakura, "owners=sakura")
    _ = upload_as(cast.hikari, "owners=hikari")
    sell_hikari(cast.admin)
    cast.take_delivery(cast.next_manifest())
    expect cast.remove_ready() == 1

    late = upload_as(cast.hikari, "owners=hikari&requires={form}")
    expect cast.remove_ready() == 0
    second = cast.next_manifest()
    expect second.text_at("files.0.id") == form and second.text_at("files.1.id") == late
    cast.take_delivery(second)
    expect cast.remove_ready() == 1 and cast.sakura.get("/files/{form}").status() == 200
  })
}

test "the buyer sees an offer's hash only once it has sent it in a receipt" with scenarios {
  with_server(() => {
    cast = set_up()
    terms = upload_as(cast.hikari, "owners=hikari", "Terms")
    memo = upload_as(cast.hikari, "owners=hikari", "Memo")
    terms_hash = `"ede5489964834a514b61c7a4a8370be2452dd4a7d807180f14991ccc11ad2430"`
    sell_hikari(cast.admin)
    expect hashes_in(cast.next_manifest()) == ["null", "null"]
    expect hashes_in(cast.admin.get("/manifests/1"))
      == [terms_hash, json.quote(codec.hex(sha256.sha256("Memo")))]

    half_right = receipts_for([(terms, "Terms"), (memo, "a guess")])
    expect refusal(cast.buyer.post("/manifests/1/receipts", half_right)) == "409 wrong_hash"
    expect hashes_in(cast.buyer.get("/manifests/1")) == ["null", "null"]

    received = receipts_for([(terms, "Terms")])
    expect cast.buyer.post("/manifests/1/receipts", received).status() == 200
    expect hashes_in(cast.buyer.get("/manifests/1")) == [terms_hash, "null"]

    // A new entry hides the hash again, though the same one confirms it.
    renamed = json.object().put("version", 1).put("name", "final").put("tags", tagged(["hikari"]))
    expect cast.hikari.put("/files/{terms}", renamed.finish()).status() == 200
    second = cast.next_manifest()
    expect second.int_at("files.0.version") == 2 and hashes_in(second) == ["null"]
    expect hashes_in(cast.buyer.get("/manifests/1")) == [terms_hash, "null"]
    expect cast.buyer.post("/manifests/2/receipts", received).status() == 200
    expect cast.remove_ready() == 1
    expect [terms, memo].map(id => cast.hikari.get("/files/{id}").status()) == [404, 200]
  })
}

// Each offer's hash, as JSON.
fn hashes_in(manifest: scenarios.Reply) -> List<Text> {
  List.filled_by(manifest.int_at("files.size"), at => manifest.json_at("files.{at}.sha256"))
}

test "an empty manifest says that there's no more, if the rest has stopped being due"
    with scenarios {
  set_time_limit(5m)
  with_server(() => {
    cast = set_up()
    ids = List.filled_by(1_001, _ => upload_as(cast.hikari, "owners=hikari"))
    sell_hikari(cast.admin)
    first = cast.admin.post("/manifests", "")
    expect first.int_at("entries") == 1_000 and first.json_at("has_more") == "true"

    expect retag_as(cast.admin, ids[1_000], tagged(["sakura"])).status() == 200
    second = cast.admin.post("/manifests", "")
    expect second.status() == 201 and second.int_at("number") == 2
    expect second.int_at("entries") == 0 and second.json_at("has_more") == "false"

    shown = cast.buyer.get("/manifests/2")
    for list in ["files", "withdrawn", "reverted"] { expect shown.json_at(list) == "[]" }
    expect shown.json_at("has_more") == "false"
    expect refusal(cast.admin.post("/manifests", "")) == "409 nothing_new"
  })
}

test "a confirmation lists 1 to 1,000 files, and a hash may be in upper case" with scenarios {
  with_server(() => {
    cast = set_up()
    deed = upload_as(cast.hikari, "owners=hikari", "deed")
    sell_hikari(cast.admin)
    _ = cast.next_manifest()
    for count in [0, 1_001] {
      body = receipts_for(List.filled(count, (deed, "deed")))
      expect cast.buyer.post("/manifests/1/receipts", body).status() == 400
      expect cast.buyer.get("/manifests").int_at("items.0.receipts") == 0
    }

    hash = codec.hex(sha256.sha256("deed"))
    longest = receipts_for(List.filled(1_000, (deed, "deed"))).replace(hash, hash.upper_ascii())
    confirmed = cast.buyer.post("/manifests/1/receipts", longest)
    expect confirmed.status() == 200 and confirmed.int_at("receipts") == 1
    expect cast.buyer.get("/manifests/1").text_at("files.0.sha256") == hash.lower_ascii()
  })
}
