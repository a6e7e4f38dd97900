// Looks at all that an outsider is sent. Most of these play a scene with a secret and without it.
import codec
import sha256
import server/scenarios { Reply, anonymous }
import server/two_worlds
import ./samples { at_version, tagged }
import ./scene {
  Cast, consent_as, receipts_for, retag_as, rewrite_as, sell_hikari, set_up, upload_as, with_server,
}

const secret_upload = "/files?name=plan.txt&owners=sakura&confidential=true"

test "nobody outside Sakura can tell that it has a confidential file" with scenarios {
  set_time_limit(5m)

  // Staff may require a file whose id they know, so such an upload is meant to tell that it exists.
  two_worlds.run(
    with_server,
    worlds => {
      cast = set_up()
      form = upload_as(cast.sakura, "owners=sakura")
      _ = upload_as(cast.hikari, "owners=hikari&requires={form}")
      secret = worlds
        .secretly(
          owner: cast.sakura,
          outsiders: [cast.hikari, cast.buyer, anonymous()],
          () => cast.sakura.post("{secret_upload}&deals=lng&requires={form}", "plan", :text),
        )
        .text_at("id")

      sell_hikari(cast.admin)
      cast.take_delivery(cast.next_manifest())
      expect cast.remove_ready() == 1
      _ = consent_as(cast.hikari, at_version(secret), none)
      _ = rewrite_as(cast.hikari, secret, 1, "mine")
      _ = cast.buyer.post("/manifests/1/receipts", receipts_for([(secret, "plan")]))
      _ = upload_as(cast.hikari, "owners=hikari")
      worlds.also_get(["/files?limit=1"])
    },
    except: ["POST /files"],
  )
}

test "staff can't tell which confidential file requires theirs" with scenarios {
  set_time_limit(5m)
  (keeper, other) = each(("sakura", "hikari"), ("hikari", "sakura"))
  two_worlds.run(with_server, worlds => {
    cast = set_up()
    (owner, outsider) = if keeper == "sakura" {
      (cast.sakura, cast.hikari)
    } else {
      (cast.hikari, cast.sakura)
    }

    annex = upload_as(outsider, "owners={other}")
    secrets = List.filled_by(2, _ => upload_as(owner, "owners={keeper}&confidential=true"))
    sell_hikari(cast.admin)
    tags = tagged([keeper], requires: [annex], confidential: true)
    _ = worlds.secretly_either(
      owner,
      [outsider],
      () => retag_as(owner, secrets[0], tags),
      () => retag_as(owner, secrets[1], tags),
    )

    expect outsider.get("/files/{annex}/classification").text_at("class") == "shared"
    _ = consent_as(outsider, at_version(secrets[0]), none)
  })
}

test "a dispute tells nobody else what the confidential attachment holds" with scenarios {
  set_time_limit(5m)
  two_worlds.run(with_server, worlds => {
    cast = set_up()
    prices = upload_as(cast.sakura, "owners=sakura")
    _ = upload_as(cast.hikari, "owners=hikari&requires={prices}")
    sell_hikari(cast.admin)
    cast.take_delivery(cast.next_manifest())
    expect retag_as(cast.sakura, prices, tagged(["sakura"], confidential: true)).status() == 200
    _ = worlds.secretly(
      owner: cast.sakura,
      outsiders: [cast.hikari, cast.buyer],
      () => rewrite_as(cast.sakura, prices, 2, "new prices"),
    )

    // The refusal of an outdated edit names the current version.
    _ = rewrite_as(cast.hikari, prices, 2, "mine")
    for client in [cast.hikari, cast.buyer] { _ = consent_as(client, at_version(prices, 2), none) }
    expect cast.next_manifest().int_at("withdrawn.size") == 2
  })
}

test "the owner of some disputes learns nothing of another company's" with scenarios {
  set_time_limit(5m)
  two_worlds.run(
    with_server,
    worlds => {
      cast = set_up()
      sell_hikari(cast.admin)
      ventures = List.filled_by(
        2,
        _ => upload_as(cast.hikari, "owners=hikari&owners=sakura&confidential=true"),
      )
      secret = worlds
        .secretly(
          owner: cast.sakura,
          outsiders: [cast.hikari, cast.buyer],
          () => cast.sakura.post("{secret_upload}&deals=lng", "plan", :text),
        )
        .text_at("id")

      for client in [cast.hikari, cast.buyer] {
        for named in [at_version(secret, 1), at_version(secret, 2)] {
          _ = consent_as(client, named, none)
          _ = consent_as(client, at_version(ventures[0]), named)
        }
      }

      worlds.also_get(["/disputes?limit=1", "/disputes?limit=2"])
    },
    except: ["POST /files"],
  )
}

type Step = upload | rewrite(u8) | retag(u8, Bool) | issue | confirm(u8) | remove
type Steps = List<Step> where it.size <= 10

// Every version that has been stored, as a file's id and its bytes, and the bytes whose hashes the
// buyer has sent.
type Contents { versions: List<(Text, Text)> = [], sent: Set<Text> = Set() }

fn Contents.chosen(self, choice: u8) -> (Text, Text) { @versions[Int(choice) % @versions.size] }

fn Contents.play(edit self, cast: Cast, step: Step) {
  fresh = "content {@versions.size}"
  match step {
    :upload => @versions.push((upload_as(cast.hikari, "owners=hikari", fresh), fresh))
    :rewrite(choice) => {
      (id, _) = @chosen(choice)
      file = cast.admin.get("/files/{id}")
      if file.status() == 404 { return }
      expect rewrite_as(cast.admin, id, file.int_at("version"), fresh).status() == 200
      @versions.push((id, fresh))
    }
    :retag(choice, confidential) => {
      (id, _) = @chosen(choice)
      if cast.admin.get("/files/{id}").status() == 404 { return }
      expect retag_as(cast.admin, id, tagged(["sakura"], ["lng"], [], confidential)).status() == 200
    }
    :issue => _ = cast.admin.post("/manifests", "")
    :confirm(choice) => {
      version = @chosen(choice)
      @sent.add(version.1)
      for number in manifest_numbers(cast) {
        _ = cast.buyer.post("/manifests/{number}/receipts", receipts_for([version]))
      }
    }
    :remove => _ = cast.remove_ready()
  }
}

fn manifest_numbers(cast: Cast) -> List<Text> {
  List.filled_by(cast.admin.get("/manifests").int_at("items.size"), at => "{at + 1}")
}

// What the buyer gets from every route that reads, and from a wrong guess at the file's hash.
fn buyers_replies(cast: Cast, number: Str, id: Str) -> List<Reply> {
  var replies: List<Reply> = [
    cast.buyer.post("/manifests/{number}/receipts", receipts_for([(id, "a guess")])),
  ]
  for (method, pattern) in scenarios.served_routes() {
    if method != "GET" { continue }
    path = pattern.replace(":number", number).replace(":id", id)
    replies.push(cast.buyer.get(path))
    if replies.last()?.contains("etag") == true {
      replies.push(cast.buyer.with_header("if-none-match", "*").get(path))
      replies.push(cast.buyer.with_header("if-match", `"a guess"`).get(path))
    }
  }

  replies
}

test "no body or header tells the buyer a hash that it hasn't sent" (steps: Steps) with scenarios {
  set_time_limit(5m)
  with_server(() => {
    cast = set_up()
    sell_hikari(cast.admin)
    var contents = Contents {}
    opening: List<Step> = [:upload, :upload, :issue]
    for step in opening + steps { contents.play(cast, step) }

    unsent = contents.versions
      .filter(((_, content)) => not contents.sent.has(content))
      .map(((_, content)) => sha256.sha256(content))
    for number in manifest_numbers(cast) {
      for id in Set.of(contents.versions.map(version => version.0)) {
        for reply in buyers_replies(cast, number, id) {
          for hash in unsent {
            expect not reply.contains(codec.hex(hash)) and not reply.contains(codec.base64(hash))
          }
        }
      }
    }
  })
}
