// Downloads that overlap with a change to their file.
import server/scenarios { TestClient, wait, write_bytes_until }
import ./samples { tagged }
import ./scene { retag_as, sell_hikari, set_up, upload_as, with_server }

// More than a connection can hold unread.
fn long_content() -> Text { "x".repeat(300_000) + "the end" }

// Whether a client gets the whole file, if it stops reading while `meanwhile` runs and for 2 s
// more.
fn gets_to_the_end(client: TestClient, path: Str, meanwhile: fn()) -> Bool {
  headers = client.headers.map(((name, value)) => "{name}: {value}\r\n").join("")
  request = "GET {path} HTTP/1.1\r\nhost: 127.0.0.1\r\nconnection: close\r\n{headers}\r\n"
  _ = write_bytes_until("download", request, 0s, _ => true)
  wait(1s)
  meanwhile()
  wait(2s)

  received = write_bytes_until("download", "", 5s, _ => false).body
  expect received.starts_with("HTTP/1.1 200")
  received.ends_with(long_content())
}

test "the buyer's download is cut off when the file turns confidential" with scenarios {
  with_server(() => {
    cast = set_up()
    id = upload_as(cast.sakura, "owners=sakura&deals=lng", long_content())
    sell_hikari(cast.admin)
    _ = cast.next_manifest()
    secret = tagged(["sakura"], ["lng"], confidential: true)
    expect not gets_to_the_end(cast.buyer, "/manifests/1/files/{id}", () => {
      expect retag_as(cast.sakura, id, secret).status() == 200
    })
  })
}
