import server/scenarios { kill, start }
import ./samples { at_version, tagged }
import ./scene {
  Cast, add_fuji, consent_as, enroll, refusal, retag_as, rewrite_as, sell_hikari, set_up, signed_in,
  upload_as, with_server,
}

fn listed_consents(cast: Cast) -> Text { cast.admin.get("/disputes").json_at("items.0.consents") }

test "a consent's refusals come in order" with scenarios {
  with_server(() => {
    cast = set_up()
    fuji = add_fuji(cast.admin)
    venture = upload_as(cast.hikari, "owners=hikari&owners=sakura&confidential=true")
    memo = upload_as(cast.hikari, "owners=hikari&requires={venture}")
    summary = upload_as(cast.sakura, "owners=sakura")
    plan = upload_as(cast.hikari, "owners=hikari&confidential=true")
    hidden = upload_as(fuji, "owners=fuji&confidential=true")

    // Each of these requests has every later fault too.
    unknown = at_version("unknown", 9)
    outsiders = [
      (cast.buyer, venture, 403),
      (cast.admin, venture, 403),
      (cast.admin, unknown.id, 403),
      (fuji, venture, 404),
      (fuji, unknown.id, 404),
      (cast.hikari, summary, 403),
    ]
    for (client, id, status) in outsiders {
      expect consent_as(client, at_version(id, 9), unknown).status() == status
      expect client.delete("/files/{id}/consent").status() == status
    }

    expect refusal(consent_as(cast.sakura, at_version(summary, 9), unknown)) == "409 no_sale"
    expect cast.sakura.delete("/files/{summary}/consent").status() == 204
    sell_hikari(cast.admin)
    expect refusal(consent_as(cast.sakura, at_version(summary, 9), unknown)) == "409 not_secret"
    expect refusal(consent_as(cast.hikari, at_version(plan, 9), unknown)) == "409 not_secret"

    missing = consent_as(cast.sakura, at_version(venture, 9), unknown)
    expect refusal(missing) == "400 bad_stand_in"
    for id in [memo, venture, hidden] {
      for version in [1, 9] {
        expect consent_as(cast.sakura, at_version(venture, version), at_version(id, version)).body
          == missing.body
      }
    }

    for (own, other) in [(9, 1), (1, 9)] {
      reply = consent_as(cast.sakura, at_version(venture, own), at_version(summary, other))
      expect refusal(reply) == "409 wrong_version"
    }

    expect cast.sakura.put("/files/{venture}/consent", `{"version":1}`).status() == 400
    expect listed_consents(cast) == "[]"
  })
}

test "a company has one consent, which any of its staff can replace or take back" with scenarios {
  with_server(() => {
    cast = set_up()
    sell_hikari(cast.admin)
    venture = upload_as(cast.hikari, "owners=sakura&owners=hikari&owners=sakura&confidential=true")
    summary = at_version(upload_as(cast.sakura, "owners=sakura"))
    expect consent_as(cast.sakura, at_version(venture), summary).body.replace(summary.id, "ID")
      == `{"company":"sakura","stand_in":{"id":"ID","version":1}}`

    colleague = enroll(cast.admin, "sora", "staff", "sakura").text_at("id")
    sakuras = consent_as(signed_in("sora"), at_version(venture), none).body
    expect sakuras == `{"company":"sakura","stand_in":null}`
    hikaris = consent_as(cast.hikari, at_version(venture), summary).body
    expect cast.admin.delete("/people/{colleague}").status() == 204
    kill()
    start([])
    expect listed_consents(cast) == "[{hikaris},{sakuras}]"

    expect cast.sakura.delete("/files/{venture}/consent").status() == 204
    expect listed_consents(cast) == "[{hikaris}]"
  })
}

test "a consent lapses once either file is edited, or the stand-in is removed" with scenarios {
  change = each("secret", "stand-in", "removal")
  with_server(() => {
    cast = set_up()
    sell_hikari(cast.admin)
    margins = upload_as(cast.sakura, "owners=sakura&deals=lng&confidential=true")
    summary = upload_as(cast.hikari, "owners=hikari")
    given = consent_as(cast.sakura, at_version(margins), at_version(summary))
    cast.take_delivery(cast.next_manifest())
    expect listed_consents(cast) == "[{given.body}]"

    match change {
      "secret" => expect rewrite_as(cast.sakura, margins, 1, "new").status() == 200
      "stand-in" => expect retag_as(cast.hikari, summary, tagged(["hikari"])).status() == 200
      else => expect cast.remove_ready() == 1
    }

    expect listed_consents(cast) == "[]"
  })
}
