import codec
import sha256
import tasks
import server/scenarios { TestClient, kill, start }
import ./samples { tagged }
import ./scene { retag_as, rewrite_as, sell_hikari, set_up, upload_as, with_server }

test "a file keeps its bytes and its tags through a crash" with scenarios {
  with_server(() => {
    cast = set_up()
    annex = upload_as(cast.sakura, "owners=sakura", "")
    bytes: List<u8> = [0, 255, 13, 10]
    query =
      "name={"契約書.pdf".percent_encode()}&owners=hikari&owners=sakura&deals=lng&requires={annex}"
    id = cast.hikari.call_with_bytes("POST", "/files?{query}&confidential=true", bytes)
      .text_at("id")

    kill()
    start([])
    file = cast.sakura.get("/files/{id}")
    expect file.text_at("name") == "契約書.pdf"
      and file.int_at("version") == 1
      and file.int_at("size") == 4
    expect file.text_at("sha256") == codec.hex(sha256.sha256(bytes))
    expect file.json_at("tags")
      == "\{\"owners\":[\"hikari\",\"sakura\"],\"deals\":[\"lng\"],\"requires\":[\"{annex}\"],\"confidential\":true}"
    expect cast.sakura.get("/files/{id}/content").bytes() == bytes
    expect cast.sakura.get("/files/{annex}/content").bytes() == []
  })
}

test "an upload with a missing or misspelled tag is refused" with scenarios {
  with_server(() => {
    cast = set_up()
    refusals = [
      ("owners=hikari", 400),
      ("confidential=false", 400),
      ("confidential=&owners=hikari", 400),
      ("confidential=false&owners=hikari&owners=Sakura", 400),
      ("confidential=false&owners=hikari&deals=tin", 400),
      ("confidential=false&owners=hikari&deal=lng", 400),
      ("confidential=false&owners=hikari&requires=nothing", 400),
      ("confidential=false{"&owners=hikari".repeat(21)}", 400),
      ("confidential=false&owners=sakura", 403),
    ]

    for (query, status) in refusals {
      expect cast.hikari.post("/files?name=a&{query}", "text", :text).status() == status
    }

    expect cast.admin.get("/files").int_at("items.size") == 0
  })
}

test "a confidential file is for its owners' staff, and the buyer can't browse" with scenarios {
  with_server(() => {
    cast = set_up()
    secret = upload_as(cast.sakura, "owners=sakura&confidential=true")
    open = upload_as(cast.sakura, "owners=sakura")
    for ending in ["", "/content"] {
      expect cast.sakura.get("/files/{secret}{ending}").status() == 200
      expect cast.admin.get("/files/{secret}{ending}").status() == 200
      expect cast.hikari.get("/files/{secret}{ending}").status() == 404
      expect cast.hikari.get("/files/{open}{ending}").status() == 200
      expect cast.buyer.get("/files/{open}{ending}").status() == 403
    }

    expect cast.sakura.get("/files").int_at("items.size") == 2
    expect not cast.hikari.get("/files").contains(secret)
      and cast.hikari.get("/files").contains(open)
    expect cast.buyer.get("/files").status() == 403
  })
}

test "new content and new tags each make a version" with scenarios {
  with_server(() => {
    cast = set_up()
    id = upload_as(cast.hikari, "owners=hikari", "draft")
    expect rewrite_as(cast.hikari, id, 1, "final").int_at("version") == 2
    expect retag_as(cast.hikari, id, tagged(["hikari"], ["lng"])).int_at("version") == 3
    expect retag_as(cast.hikari, id, tagged(["hikari"], ["tin"])).status() == 400
    expect rewrite_as(cast.hikari, id, 2, "stale").status() == 409
    expect cast.hikari.get("/files/{id}/content").body == "final"
    expect cast.hikari.get("/files/{id}").json_at("tags.deals") == `["lng"]`
  })
}

test "of two edits to the same version, one wins" with scenarios {
  with_server(() => {
    cast = set_up()
    id = upload_as(cast.hikari, "owners=hikari")
    statuses = simulate(only: [], () => tasks.map_index(2, i => {
      rewrite_as(cast.hikari, id, 1, "edit {i}").status()
    }))

    expect statuses.sorted() == [200, 409]
    expect statuses.find(200) is some(winner)
      and cast.hikari.get("/files/{id}/content").body == "edit {winner}"
  })
}

test "staff can't take or publish another company's file" with scenarios {
  with_server(() => {
    cast = set_up()
    theirs = upload_as(cast.sakura, "owners=sakura")
    expect rewrite_as(cast.hikari, theirs, 1, "mine").status() == 403
    expect retag_as(cast.hikari, theirs, tagged(["hikari"])).status() == 403
    expect retag_as(cast.sakura, theirs, tagged(["hikari"])).status() == 403
    expect retag_as(cast.sakura, theirs, tagged(["sakura", "hikari"], confidential: true)).status()
      == 200

    for tags in [tagged(["hikari"], confidential: true), tagged(["sakura", "hikari"])] {
      expect retag_as(cast.hikari, theirs, tags).text_at("error") == "jointly_owned"
    }

    expect retag_as(cast.hikari, theirs, tagged(["hikari", "sakura"], ["lng"], confidential: true))
        .status()
      == 200
    expect retag_as(cast.admin, theirs, tagged(["hikari"])).status() == 200
  })
}

test "new content that's sent as confidential isn't stored as open" with scenarios {
  with_server(() => {
    cast = set_up()
    id = upload_as(cast.sakura, "owners=sakura&deals=lng", "blank form")
    path = "/files/{id}/content"
    expect cast.sakura.put("{path}?version=1&confidential=true", "prices", :text).status() == 400
    expect cast.hikari.get(path).body == "blank form"
  })
}

// Pairs of a query's item and what it shows in the file's description, if it's obeyed.
const requests: List<(Text, Text)> = [
  ("name=prices.txt", "prices.txt"),
  ("owners=hikari", "hikari"),
  ("deals=steel", "steel"),
  ("deal=steel", "steel"),
  ("requires=missing", "missing"),
  ("%72equires=missing", "missing"),
  ("confidential=true", "true"),
  ("Confidential=true", "true"),
  ("confidential", "true"),
]

test "a route that takes content does all that its query asks, or else nothing" with scenarios {
  with_server(() => {
    staff = set_up().sakura
    for (item, sign) in requests {
      id = upload_as(staff, "owners=sakura")
      routes: List<(Text, Text)> = [
        ("POST", "/files?name=a&owners=sakura&confidential=false"),
        ("PUT", "/files/{id}/content?version=1"),
      ]

      for (method, path) in routes {
        before = staff.get("/files").body
        reply = staff.call(method, "{path}&{item}", "prices", :text)
        if reply.status() == 400 {
          expect staff.get("/files").body == before
        } else {
          expect reply.status() is 200 | 201 and reply.body.contains(sign)
        }
      }
    }
  })
}

fn upload_named(client: TestClient, name: Str, tags: Str = "") -> scenarios.Reply {
  query = "name={name.percent_encode()}&owners=hikari&confidential=false{tags}"
  client.post("/files?{query}", "text", :text)
}

test "a name may be a path or a repeat, and names and tags can reach their limits" with scenarios {
  with_server(() => {
    cast = set_up()
    (path, longest) = ("../a/b", "契".repeat(255))
    twins = List.filled_by(2, _ => upload_named(cast.hikari, path))
    expect twins.all(reply => reply.status() == 201)
    (deal, attachment) = ("&deals=lng", "&requires={twins[0].text_at("id")}")
    expect upload_named(cast.hikari, longest, deal.repeat(20) + attachment.repeat(100)).status()
      == 201

    expect upload_named(cast.hikari, "契".repeat(256)).status() == 400
    expect upload_named(cast.hikari, "a", deal.repeat(21)).status() == 400
    expect upload_named(cast.hikari, "a", attachment.repeat(101)).status() == 400

    sell_hikari(cast.admin)
    manifest = cast.next_manifest()
    expect List.filled_by(manifest.int_at("files.size"), at => manifest.text_at("files.{at}.name"))
      == [path, path, longest]
  })
}
