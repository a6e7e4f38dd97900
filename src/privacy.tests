// Plays each scene with a secret and without it, and compares all that an outsider is sent.
import server/scenarios { anonymous }
import server/two_worlds
import ./samples { tagged }
import ./scene { receipts_for, retag_as, sell_hikari, set_up, upload_as, with_server }

const secret_upload = "/files?name=plan.txt&owners=sakura&confidential=true"

test "nobody outside Sakura can tell that it has a confidential file" with scenarios {
  set_time_limit(5m)

  // Staff may require a file whose id they know, so such an upload is meant to tell that it exists.
  two_worlds.run(
    with_server,
    worlds => {
      cast = set_up()
      form = upload_as(cast.sakura, "owners=sakura")
      _ = upload_as(cast.hikari, "owners=hikari&requires={form}")
      secret = worlds
        .secretly(
          owner: cast.sakura,
          outsiders: [cast.hikari, cast.buyer, anonymous()],
          () => cast.sakura.post("{secret_upload}&deals=lng&requires={form}", "plan", :text),
        )
        .text_at("id")

      sell_hikari(cast.admin)
      cast.take_delivery(cast.next_manifest())
      expect cast.remove_ready() == 1
      _ = cast.hikari.put("/files/{secret}/content?version=1", "mine", :text)
      _ = cast.buyer.post("/manifests/1/receipts", receipts_for([(secret, "plan")]))
      _ = upload_as(cast.hikari, "owners=hikari")
      worlds.also_get(["/files?limit=1"])
    },
    except: ["POST /files"],
  )
}

test "staff can't tell which confidential file requires theirs" with scenarios {
  set_time_limit(5m)
  (keeper, other) = each(("sakura", "hikari"), ("hikari", "sakura"))
  two_worlds.run(with_server, worlds => {
    cast = set_up()
    (owner, outsider) = if keeper == "sakura" {
      (cast.sakura, cast.hikari)
    } else {
      (cast.hikari, cast.sakura)
    }

    annex = upload_as(outsider, "owners={other}")
    secrets = List.filled_by(2, _ => upload_as(owner, "owners={keeper}&confidential=true"))
    sell_hikari(cast.admin)
    tags = tagged([keeper], requires: [annex], confidential: true)
    _ = worlds.secretly_either(
      owner,
      [outsider],
      () => retag_as(owner, secrets[0], tags),
      () => retag_as(owner, secrets[1], tags),
    )

    expect outsider.get("/files/{annex}/classification").text_at("class") == "shared"
  })
}

test "a dispute tells nobody else what the confidential attachment holds" with scenarios {
  set_time_limit(5m)
  two_worlds.run(with_server, worlds => {
    cast = set_up()
    prices = upload_as(cast.sakura, "owners=sakura")
    _ = upload_as(cast.hikari, "owners=hikari&requires={prices}")
    sell_hikari(cast.admin)
    cast.take_delivery(cast.next_manifest())
    expect retag_as(cast.sakura, prices, tagged(["sakura"], confidential: true)).status() == 200
    _ = worlds.secretly(
      owner: cast.sakura,
      outsiders: [cast.hikari, cast.buyer],
      () => cast.sakura.put("/files/{prices}/content?version=2", "new prices", :text),
    )

    // The refusal of an outdated edit names the current version.
    _ = cast.hikari.put("/files/{prices}/content?version=2", "mine", :text)
    expect cast.next_manifest().int_at("withdrawn.size") == 2
  })
}
