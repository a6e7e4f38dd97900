// Tests of the whole server: races, failures, and who may use which route.
import tasks
import server/access_test { Customer }
import server/request_search
import server/scenarios { Reply, TestClient, power_loss, start }
import ./samples { at_version, tagged }
import ./scene {
  add_confirmed_file, consent_as, enroll, named, receipts_for, remove_deals_as, retag_as,
  rewrite_as, sell_hikari, set_up, settle_as, short_set_up, signed_in, upload_as,
  wait_for_cut_off_writes, with_server,
}

test "an edit or a new dependent that races with a removal is never lost" with scenarios {
  with_server(() => {
    cast = set_up()
    (edited, needed) =
      (upload_as(cast.hikari, "owners=hikari"), upload_as(cast.hikari, "owners=hikari"))
    sell_hikari(cast.admin)
    cast.take_delivery(cast.next_manifest())
    replies = simulate(only: [], () => tasks.map_index(3, i => match i {
      0 => rewrite_as(cast.hikari, edited, 1, "new work")
      1 => cast.sakura.post(
        "/files?name=a&owners=sakura&confidential=false&requires={needed}",
        "",
        :text,
      )
      else => cast.admin.post("/removals", "")
    }))

    (after_edit, after_need) =
      (cast.admin.get("/files/{edited}/content"), cast.admin.get("/files/{needed}"))
    expect (replies[0].status(), after_edit.status()) is (200, 200) | (404, 404)
    expect after_edit.status() == 404 or after_edit.body == "new work"
    expect (replies[1].status(), after_need.status()) is (201, 200) | (400, 404)
    expect replies[2].int_at("removed")
      == [after_edit, after_need].count(reply => reply.status() == 404)
  })
}

// This has just two requests, so that the simulation can try many more orders.
test "a file that's edited as it's removed is kept, or else the edit is refused" with scenarios {
  with_server(() => {
    admin = short_set_up(["hikari"])
    (_, id) = add_confirmed_file(admin, "terms")
    renamed = `{"version":1,"name":"b","tags":{"owners":["hikari"],"deals":[],"requires":[],"confidential":false}}`
    replies = simulate(only: [], () => tasks.map_index(2, i => {
      if i == 0 { admin.put("/files/{id}", renamed) } else { admin.post("/removals", "") }
    }))

    expect (replies[0].status(), replies[1].int_at("removed")) is (200, 0) | (404, 1)
  })
}

test "two administrators who issue at once get one manifest" with scenarios {
  with_server(() => {
    cast = set_up()
    _ = upload_as(cast.hikari, "owners=hikari")
    sell_hikari(cast.admin)
    statuses =
      simulate(only: [], () => tasks.map_index(2, _ => cast.admin.post("/manifests", "").status()))
    expect statuses.sorted() == [201, 409]
  })
}

fn upload_once(client: TestClient) -> Reply {
  client.with_header("idempotency-key", "k")
    .post("/files?name=a&owners=hikari&confidential=false", "terms", :text)
}

test "whatever fails, an acknowledged upload is kept and a retry doesn't store it twice"
    with scenarios {
  set_time_limit(5m)
  with_server(() => {
    cast = set_up()
    first = simulate(() => upload_once(cast.hikari))
    if first.end is :status(201) {
      expect cast.hikari.get("/files/{first.text_at("id")}/content").body == "terms"
    }

    id = upload_once(cast.hikari).text_at("id")
    expect cast.hikari.get("/files/{id}/content").body == "terms"
    expect cast.hikari.get("/files").int_at("items.size") == 1
  })
}

test "whatever fails, a file is either whole or removed with its receipt" with scenarios {
  set_time_limit(5m)
  with_server(() => {
    cast = set_up()
    id = upload_as(cast.hikari, "owners=hikari", "terms")
    sell_hikari(cast.admin)
    receipts = receipts_for([(id, "terms")])
    simulate(() => {
      _ = cast.admin.post("/manifests", "")
      _ = cast.buyer.post("/manifests/1/receipts", receipts)
      _ = cast.admin.post("/removals", "")
    })

    wait_for_cut_off_writes()
    if cast.admin.get("/removals").int_at("items.size") == 1 {
      expect cast.buyer.get("/manifests").int_at("items.0.receipts") == 1
    } else {
      expect cast.hikari.get("/files/{id}/content").body == "terms"
      if cast.buyer.get("/manifests").int_at("items.size") == 0 { _ = cast.next_manifest() }
      expect cast.buyer.post("/manifests/1/receipts", receipts).status() == 200
      expect cast.remove_ready() == 1
    }

    expect cast.admin.post("/deals", named("tin")).status() == 201
    power_loss()
    start([])
    expect cast.admin.get("/files").int_at("items.size") == 0
    expect cast.buyer.get("/removals").text_at("items.0.id") == id
  })
}

fn with_sale(play: fn()) {
  with_server(() => {
    admin = short_set_up(["hikari"])
    expect admin.post("/deals", named("lng")).status() == 201
    sell_hikari(admin)
    play()
  })
}

// Everyone shares one store, so a "customer" here is a sister company, and a round of the handover.
fn set_up_customer(name: Str) -> Customer {
  admin = signed_in("admin")
  for register in ["/companies", "/deals"] {
    expect admin.post(register, named(name)).status() == 201
  }

  expect enroll(admin, name, "staff", name).status() == 201
  expect enroll(admin, "{name}-admin", "admin").status() == 201
  expect enroll(admin, "{name}-buyer", "buyer").status() == 201
  (staff, buyer) = (signed_in(name), signed_in("{name}-buyer"))

  form = upload_as(staff, "owners={name}&deals={name}")
  expect rewrite_as(staff, form, 1, "form").status() == 200
  annexes = List.filled_by(2, _ => upload_as(staff, "owners={name}"))
  expect retag_as(staff, form, tagged([name], ["lng"], annexes)).status() == 200
  contract = upload_as(admin, "owners=hikari&requires={form}", "terms")
  charter = upload_as(admin, "owners=hikari&deals=lng")

  // The test may have uploaded files of its own by now, so this confirms just the charter, the
  // contract and what that requires.
  manifest = "/manifests/{admin.post("/manifests", "").int_at("number")}"
  expect buyer.get("{manifest}/files/{form}").body == "form"
  received =
    receipts_for([(contract, "terms"), (form, "form"), (annexes[0], "text"), (annexes[1], "text")])
  expect buyer.post("{manifest}/receipts", received).status() == 200
  expect buyer.post("{manifest}/receipts", receipts_for([(charter, "text")])).status() == 200
  expect remove_deals_as(admin, ["lng"]).int_at("removed") == 1
  expect admin.post("/removals", "").int_at("removed") == 1

  margins = at_version(upload_as(staff, "owners={name}&deals=lng&confidential=true"))
  expect consent_as(staff, margins, at_version(annexes[0])).status() == 200
  expect settle_as(admin, margins, at_version(annexes[0])).status() == 201

  Customer {
    people: [admin, staff, buyer],
    refused: [
      (staff, "/* except /files/* /disputes /deals /companies /login /logout /password /healthz"),
      (staff, "POST /companies"),
      (buyer, "/* except /manifests/* /removals /login /logout /password /healthz"),
      (buyer, "POST /removals"),
      (admin, "POST /manifests/:number/receipts"),
      (admin, "/files/:id/consent"),
    ],
  }
}

test "each role is refused the routes that aren't its own" with scenarios {
  set_time_limit(5m)

  // The same manifest can't be issued twice, so manifests.tests checks who may issue one.
  access_test.run(with_sale, set_up_customer, [:shared("/*"), :untested("POST /manifests")])
}

test "no sequence of requests breaks a rule" (seed: request_search.Seed) with scenarios {
  set_time_limit(5m)
  request_search.run(with_sale, seed, set_up_customer)
}
