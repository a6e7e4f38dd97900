// Downloads that overlap with a change to their file.
import tasks
import server/scenarios { TestClient, wait, write_bytes_until }
import ./samples { tagged }
import ./scene {
  add_confirmed_file, raw_request, retag_as, rewrite_as, sell_hikari, set_up, short_set_up,
  upload_as, with_server,
}
import ./tags { Tags }

// More than a connection can hold unread.
fn long_content() -> Text { "x".repeat(300_000) + "the end" }

// Whether a client gets the whole file, if it stops reading while `meanwhile` runs and for 2 s
// more.
fn gets_to_the_end(client: TestClient, path: Str, meanwhile: fn()) -> Bool {
  _ = write_bytes_until("download", raw_request(client, "GET", path), 0s, _ => true)
  wait(1s)
  meanwhile()
  wait(2s)

  received = write_bytes_until("download", "", 5s, _ => false).body
  scenarios.close("download")
  received.starts_with("HTTP/1.1 200") and received.ends_with(long_content())
}

test "the buyer's download is cut off when the file turns confidential" with scenarios {
  with_server(() => {
    cast = set_up()
    id = upload_as(cast.sakura, "owners=sakura&deals=lng", long_content())
    sell_hikari(cast.admin)
    _ = cast.next_manifest()
    secret = tagged(["sakura"], ["lng"], confidential: true)
    expect not gets_to_the_end(cast.buyer, "/manifests/1/files/{id}", () => {
      expect retag_as(cast.sakura, id, secret).status() == 200
    })
  })
}

test "the buyer's download is cut off even if the file is a secret only for a moment"
    with scenarios {
  with_server(() => {
    cast = set_up()
    id = upload_as(cast.sakura, "owners=sakura&deals=lng", long_content())
    sell_hikari(cast.admin)
    _ = cast.next_manifest()
    expect not gets_to_the_end(cast.buyer, "/manifests/1/files/{id}", () => {
      wait(300ms)  // to fall between two of the download's checks
      for confidential in [true, false] {
        expect retag_as(cast.sakura, id, tagged(["sakura"], ["lng"], [], confidential)).status()
          == 200
      }
    })
  })
}

test "after any retagging, just those who may have the file finish their downloads" with scenarios {
  cases: List<(Tags, Text)> = [
    (tagged(["sakura"], ["lng", "steel"]), "admin hikari sakura buyer"),
    (tagged(["sakura"], ["lng"], confidential: true), "admin sakura"),
    (tagged(["hikari", "sakura"], confidential: true), "admin hikari sakura"),
    (tagged(["hikari"], confidential: true), "admin hikari buyer"),
  ]

  (tags, allowed) = each(cases)
  with_server(() => {
    cast = set_up()
    sell_hikari(cast.admin)
    for client in [cast.admin, cast.hikari, cast.sakura, cast.buyer] {
      id = upload_as(cast.sakura, "owners=sakura&deals=lng", long_content())
      offer = "/manifests/{cast.next_manifest().int_at("number")}/files/{id}"
      path = if client.name == "buyer" { offer } else { "/files/{id}/content" }
      finishes = gets_to_the_end(client, path, () => {
        expect retag_as(cast.admin, id, tags).status() == 200
      })

      expect finishes == allowed.contains(client.name)
    }
  })
}

test "a download that races with new content gets one version or the other" with scenarios {
  with_server(() => {
    admin = short_set_up(["hikari"])
    id = upload_as(admin, "owners=hikari", "draft")
    replies = simulate(only: [], () => tasks.map_index(2, i => {
      if i == 0 { admin.get("/files/{id}/content") } else { rewrite_as(admin, id, 1, "final") }
    }))

    expect replies[0].body is "draft" | "final"
  })
}

test "a download that races with a change is answered as it would be before or after"
    with scenarios {
  set_time_limit(5m)
  change = each("content", "tags", "removal")
  with_server(() => {
    admin = short_set_up(["hikari", "sakura"])
    (buyer, id) = add_confirmed_file(admin, "draft")
    secret = `{"version":1,"name":"b","tags":{"owners":["sakura"],"deals":[],"requires":[],"confidential":true}}`
    readers = [(admin, "/files/{id}/content"), (buyer, "/manifests/1/files/{id}")]
    before = readers.map(((client, path)) => client.get(path).body)
    (during, changed) = simulate(
      only: [],
      () => tasks.all(
        () => tasks.map(readers, ((client, path)) => client.get(path).body),
        () => match change {
          "content" => rewrite_as(admin, id, 1, "final")
          "tags" => admin.put("/files/{id}", secret)
          else => admin.post("/removals", "")
        },
      ),
    )

    expect changed.status() == 200
    for at, (client, path) in readers {
      expect during[at] == before[at] or during[at] == client.get(path).body
    }
  })
}
