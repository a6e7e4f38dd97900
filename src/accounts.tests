import tasks
import server/scenarios { anonymous }
import ./scene { enroll, sell_hikari, set_up, signed_in, upload_as, with_server }

test "only an administrator adds people, and staff need a registered company" with scenarios {
  with_server(() => {
    cast = set_up()
    for client in [cast.hikari, cast.buyer] {
      expect enroll(client, "eve", "admin").status() == 403
      expect client.get("/people").status() == 403
    }

    expect enroll(cast.admin, "eve", "staff").status() == 400
    expect enroll(cast.admin, "eve", "buyer", "hikari").status() == 400
    expect enroll(cast.admin, "eve", "staff", "nowhere").text_at("error") == "unknown_company"
    expect enroll(cast.admin, "buyer", "buyer").status() == 409

    expect enroll(cast.admin, "eve", "admin").status() == 201
    people = signed_in("eve").get("/people")
    expect people.int_at("items.size") == 5
    expect people.text_at("items.1.company") == "hikari"
      and people.text_at("items.3.role") == "buyer"
  })
}

test "someone who is disabled loses their session and can't log in" with scenarios {
  with_server(() => {
    cast = set_up()
    id = cast.admin.get("/people").text_at("items.1.id")
    expect cast.sakura.delete("/people/{id}").status() == 403
    expect cast.admin.delete("/people/{id}").status() == 204
    expect cast.hikari.post("/logout", "").status() == 401
    expect anonymous().post("/login", `{"name":"hikari","password":"hikari password"}`).status()
      == 403
  })
}

test "people replace the password that the administrator chose" with scenarios {
  with_server(() => {
    change = `{"old_password":"buyer password","password":"known only to me"}`
    expect set_up().buyer.post("/password", change).status() == 200
    expect anonymous().post("/login", `{"name":"buyer","password":"buyer password"}`).status()
      == 401
    expect anonymous().post("/login", `{"name":"buyer","password":"known only to me"}`).status()
      == 200
  })
}

test "one administrator is always left" with scenarios {
  with_server(() => {
    first = signed_in("admin")
    ids = [first.get("/people").text_at("items.0.id"), enroll(first, "eve", "admin").text_at("id")]
    admins = [first, signed_in("eve")]
    expect first.delete("/people/{ids[0]}").status() == 409
    statuses = simulate(
      only: [],
      () => tasks.map_index(2, i => admins[i].delete("/people/{ids[1 - i]}").status()),
    )
    expect statuses.sorted() == [204, 401]
  })
}

test "logging out ends one session, and a disabled account keeps its name and its receipts"
    with scenarios {
  with_server(() => {
    cast = set_up()
    deed = upload_as(cast.hikari, "owners=hikari")
    sell_hikari(cast.admin)
    cast.take_delivery(cast.next_manifest())
    second_session = signed_in("buyer")
    expect cast.buyer.post("/logout", "").status() == 204
    expect cast.buyer.get("/manifests").status() == 401
    expect second_session.get("/manifests").status() == 200

    id = cast.admin.get("/people").text_at("items.3.id")
    expect cast.admin.delete("/people/{id}").status() == 204
    people = cast.admin.get("/people")
    expect people.text_at("items.3.name") == "buyer"
    expect List.filled_by(
      people.int_at("items.size"),
      at => people.json_at("items.{at}.is_disabled"),
    ) == ["false", "false", "false", "true"]
    expect enroll(cast.admin, "buyer", "buyer").status() == 409

    expect cast.admin.get("/manifests/1").text_at("files.0.receipt.confirmed_by") == id
    expect cast.remove_ready() == 1 and cast.admin.get("/files/{deed}").status() == 404
  })
}
