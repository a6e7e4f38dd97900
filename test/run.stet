// Takes a large file through a whole handover on the built server, with real sockets and files and
// a kill in the middle. slow/full_store.py tries a store that's at its limits.
import codec
import exec
import io
import json
import sha256
import tasks
import web
import ./built_server { log_in, password, start }

data Received is json.Json { id: Text, sha256: Text }

fn main() {
  var server = start()
  admin = log_in("admin")
  _ = admin.post("/companies", :json(`{"name":"hikari"}`))
  _ = admin.post(
    "/people",
    :json(
      json.object().put("name", "buyer").put("password", password).put("role", "buyer").finish()
    ),
  )
  content = List.filled_by(12 << 20, at => u8(at % 251))
  upload = admin.post(
    "/files?name=scan.tif&owners=hikari&confidential=true",
    :bytes("image/tiff", content),
  )
  id = upload.json().at("id").text()
  _ = admin.request("/sale", web.Request {
    method: "PUT",
    body: :json(`{"company":"hikari","deals":[]}`),
  })

  _ = admin.post("/manifests", :empty)

  _ = exec.stop(server, :kill, 0s)
  server = start()
  if admin.post("/removals", :empty).json().at("removed").int() != 0 {
    panic("a file was removed with no receipt")
  }

  buyer = log_in("buyer")
  received = buyer.get("/manifests/1/files/{id}").body
  if received != content { panic("the download differs") }
  receipt = Received { id, sha256: codec.hex(sha256.sha256(received)) }
  _ = buyer.post("/manifests/1/receipts", :json(json.object().put("files", [receipt]).finish()))
  if admin.post("/removals", :empty).json().at("removed").int() != 1 {
    panic("the file wasn't removed")
  }

  // The removed bytes really leave the disk.
  for _ in 0..100 {
    if stored_bytes("data") < content.size { break }
    _ = tasks.sleep(100ms)
  }

  if stored_bytes("data") >= content.size { panic("the file is still on the disk") }
  if exec.stop(server, :term, 10s) is not :exited(0) { panic("the server didn't stop cleanly") }
}

fn stored_bytes(folder: Path) -> Int { io.walk(folder, _ => true).sum(entry => entry.stat.size) }
