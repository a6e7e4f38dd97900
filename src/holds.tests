// Downloads that are refused for a while, though nobody has edited their file.
import json
import server/scenarios
import ./samples { at_version, tagged }
import ./scene {
  consent_as, expect_only, offered, refusal, retag_as, sell_hikari, set_up, settle_as, upload_as,
  with_server,
}

test "an entry is held while its file is disputed, and works once that's settled" with scenarios {
  with_server(() => {
    cast = set_up()
    policy = upload_as(cast.sakura, "owners=sakura")
    contract = upload_as(cast.hikari, "owners=hikari&requires={policy}")
    cover = upload_as(cast.hikari, "owners=hikari&owners=sakura&requires={contract}", "cover")
    sell_hikari(cast.admin)
    expect offered(cast.next_manifest()) == [(policy, 1), (contract, 1), (cover, 1)]

    expect retag_as(cast.sakura, policy, tagged(["sakura"], confidential: true)).status() == 200
    expect [policy, contract, cover].map(id => refusal(cast.buyer.get("/manifests/1/files/{id}")))
      == ["409 superseded", "409 held", "409 held"]

    redacted = upload_as(cast.sakura, "owners=sakura")
    expect consent_as(cast.sakura, at_version(policy, 2), at_version(redacted)).status() == 200
    expect settle_as(cast.admin, at_version(policy, 2), at_version(redacted)).status() == 201
    expect refusal(cast.buyer.get("/manifests/1/files/{contract}")) == "409 superseded"
    expect cast.buyer.get("/manifests/1/files/{cover}").body == "cover"

    second = cast.next_manifest()
    expect_only(second, offers: [(contract, 2), (redacted, 1)], withdrawn: [policy])
  })
}

test "an entry is held while its deal is out of the sale, until it's withdrawn" with scenarios {
  with_server(() => {
    cast = set_up()
    survey = upload_as(cast.sakura, "owners=sakura&deals=lng", "survey")
    sell_hikari(cast.admin)
    expect offered(cast.next_manifest()) == [(survey, 1)]
    path = "/manifests/1/files/{survey}"

    sell_hikari(cast.admin, [])
    held = cast.buyer.get(path)
    expect refusal(held) == "409 held"
    expect held.text_at("message")
      == "Try this entry again until it works, or until a later manifest mentions the file."

    sell_hikari(cast.admin)
    expect cast.buyer.get(path).body == "survey"
    expect refusal(cast.admin.post("/manifests", "")) == "409 nothing_new"

    sell_hikari(cast.admin, [])
    expect cast.next_manifest().json_at("withdrawn") == json.encode([survey])
    expect refusal(cast.buyer.get(path)) == "409 superseded"
  })
}
