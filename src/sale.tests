import server/scenarios
import ./samples { tagged }
import ./scene { retag_as, sell_hikari, set_up, upload_as, with_server }

test "only an administrator names the sale, from registered names" with scenarios {
  with_server(() => {
    cast = set_up()
    expect cast.admin.get(each("/sale", "/classification")).text_at("error") == "no_sale"
    for client in [cast.hikari, cast.buyer] {
      expect client.put("/sale", `{"company":"hikari","deals":[]}`).status() == 403
      expect client.get("/classification").status() == 403
    }

    expect cast.admin.put("/sale", `{"company":"fuji","deals":[]}`).status() == 400
    expect cast.admin.put("/sale", `{"company":"hikari","deals":["tin"]}`).status() == 400
    sell_hikari(cast.admin)
    expect cast.admin.get("/sale").body
      == `{"company":"hikari","deals":["lng"],"files":{"moving":0,"staying":0,"shared":0,"disputed":0}}`
  })
}

test "classes follow the tags, so a dispute ends when the owner lifts the secrecy" with scenarios {
  with_server(() => {
    cast = set_up()
    prices = upload_as(cast.sakura, "owners=sakura&confidential=true")
    contract = upload_as(cast.hikari, "owners=hikari&requires={prices}&requires={prices}")
    _ = upload_as(cast.hikari, "owners=hikari")
    sell_hikari(cast.admin)
    expect cast.admin.get("/sale").json_at("files")
      == `{"moving":1,"staying":1,"shared":0,"disputed":1}`
    expect cast.admin.get("/classification").int_at("items.size") == 3

    disputed = cast.admin.get("/classification?class=disputed")
    expect disputed.int_at("items.size") == 1 and disputed.text_at("items.0.id") == contract
    expect disputed.text_at("items.0.reason.requires_confidential") == prices
    expect disputed.text_at("items.0.explanation").contains(prices)
    expect cast.hikari.get("/files/{contract}/classification").body == disputed.json_at("items.0")
    expect cast.hikari.get("/files/{prices}/classification").status() == 404

    expect retag_as(cast.sakura, prices, tagged(["sakura"])).status() == 200
    expect cast.hikari.get("/files/{contract}/classification").text_at("class") == "moving"
    expect cast.hikari.get("/files/{prices}/classification").text_at("class") == "shared"
  })
}
