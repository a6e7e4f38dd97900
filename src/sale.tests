import server/scenarios
import ./samples { tagged }
import ./scene { retag_as, sell_hikari, set_up, upload_as, with_server }

test "only an administrator names the sale, from registered names" with scenarios {
  with_server(() => {
    cast = set_up()
    expect cast.admin.get(each("/sale", "/classification")).text_at("error") == "no_sale"
    for client in [cast.hikari, cast.buyer] {
      expect client.put("/sale", `{"company":"hikari","deals":[]}`).status() == 403
      expect client.get("/classification").status() == 403
    }

    expect cast.admin.put("/sale", `{"company":"fuji","deals":[]}`).status() == 400
    expect cast.admin.put("/sale", `{"company":"hikari","deals":["tin"]}`).status() == 400
    sell_hikari(cast.admin)
    expect cast.admin.get("/sale").body
      == `{"company":"hikari","deals":["lng"],"files":{"moving":0,"staying":0,"shared":0,"disputed":0}}`
  })
}

test "classes follow the tags, so a dispute ends when the owner lifts the secrecy" with scenarios {
  with_server(() => {
    cast = set_up()
    prices = upload_as(cast.sakura, "owners=sakura&confidential=true")
    contract = upload_as(cast.hikari, "owners=hikari&requires={prices}&requires={prices}")
    _ = upload_as(cast.hikari, "owners=hikari")
    sell_hikari(cast.admin)
    expect cast.admin.get("/sale").json_at("files")
      == `{"moving":1,"staying":1,"shared":0,"disputed":1}`
    expect cast.admin.get("/classification").int_at("items.size") == 3

    disputed = cast.admin.get("/classification?class=disputed")
    expect disputed.int_at("items.size") == 1 and disputed.text_at("items.0.id") == contract
    expect disputed.text_at("items.0.reason.requires_confidential") == prices
    expect disputed.text_at("items.0.explanation").contains(prices)
    expect cast.hikari.get("/files/{contract}/classification").body == disputed.json_at("items.0")
    expect cast.hikari.get("/files/{prices}/classification").status() == 404

    expect retag_as(cast.sakura, prices, tagged(["sakura"])).status() == 200
    expect cast.hikari.get("/files/{contract}/classification").text_at("class") == "moving"
    expect cast.hikari.get("/files/{prices}/classification").text_at("class") == "shared"
  })
}

test "a reason names a file to staff only while they may read it" with scenarios {
  with_server(() => {
    cast = set_up()
    annex = upload_as(cast.hikari, "owners=hikari")
    plan = upload_as(cast.sakura, "owners=sakura&confidential=true&requires={annex}")
    sell_hikari(cast.admin)
    path = "/files/{annex}/classification"
    for client in [cast.admin, cast.sakura] {
      expect client.get(path).text_at("reason.needed_by_remaining") == plan
    }

    verdict = cast.hikari.get(path)
    expect verdict.text_at("class") == "shared"
      and verdict.json_at("reason") == `{"needed_by_remaining":null}`
    expect verdict.text_at("explanation")
      == "The departing company owns it, but it's required by another file, which the group keeps."

    expect retag_as(cast.sakura, plan, tagged(["sakura"], requires: [annex])).status() == 200
    expect cast.hikari.get(path).text_at("reason.needed_by_remaining") == plan
  })
}

test "a reason doesn't name a secret behind an attachment, or a removed file, to staff"
    with scenarios {
  with_server(() => {
    cast = set_up()
    prices = upload_as(cast.sakura, "owners=sakura&confidential=true")
    annex = upload_as(cast.sakura, "owners=sakura&requires={prices}")
    disputed = upload_as(cast.hikari, "owners=hikari&requires={annex}")
    form = upload_as(cast.sakura, "owners=sakura")
    _ = upload_as(cast.hikari, "owners=hikari&confidential=true&requires={form}")
    sell_hikari(cast.admin)
    expect cast.sakura.get("/files/{form}/classification").json_at("reason")
      == `{"needed_by_departing":null}`
    cast.take_delivery(cast.next_manifest())
    expect cast.remove_ready() == 1

    expect cast.hikari.get("/files/{disputed}/classification").json_at("reason")
      == `{"requires_confidential":null}`
    expect cast.sakura.get("/files/{form}/classification").text_at("reason") == "only_remaining"
  })
}
