// Takes a large file through a whole handover on the built server, with real sockets and files and
// a kill in the middle. slow/full_store.py tries a store that's at its limits.
import codec
import exec
import io
import json
import settings
import sha256
import tasks
import web

const password = "a long password"

data Received is json.Json { id: Text, sha256: Text }

// Starts the server, and waits until it says that it's ready.
fn start() -> exec.Child {
  program = settings.program("PROGRAM") else panic("PROGRAM isn't set")
  options = exec.Start {
    output: :pipe,
    error: :inherit,
    settings: [
      exec.EnvVar { name: "ADMIN_NAME", value: "admin" },
      exec.EnvVar { name: "ADMIN_PASSWORD", value: "a long password" },
    ],
    overrides: exec.any_environment(),
  }

  :started(server) = exec.start(program, options) else panic("the server didn't start")
  if Exec.stream(server, :output)?.next() is none { panic("the server didn't start") }
  server
}

fn log_in(name: Str) -> web.Client {
  url = settings.url("URL") else panic("URL isn't set")
  var api = web.Client { site: web.site(url) }
  login = json.object().put("name", name).put("password", password).finish()
  token = api.post("/login", :json(login)).json().at("token").text()
  api.auth = web.bearer_from_secret(copy token, url)
  api
}

fn main() {
  var server = start()
  admin = log_in("admin")
  _ = admin.post("/companies", :json(`{"name":"hikari"}`))
  _ = admin.post(
    "/people",
    :json(
      json.object().put("name", "buyer").put("password", password).put("role", "buyer").finish()
    ),
  )
  content = List.filled_by(12 << 20, at => u8(at % 251))
  upload = admin.post(
    "/files?name=scan.tif&owners=hikari&confidential=true",
    :bytes("image/tiff", content),
  )
  id = upload.json().at("id").text()
  _ = admin.request("/sale", web.Request {
    method: "PUT",
    body: :json(`{"company":"hikari","deals":[]}`),
  })

  _ = admin.post("/manifests", :empty)

  _ = exec.stop(server, :kill, 0s)
  server = start()
  if admin.post("/removals", :empty).json().at("removed").int() != 0 {
    panic("a file was removed with no receipt")
  }

  buyer = log_in("buyer")
  received = buyer.get("/manifests/1/files/{id}").body
  if received != content { panic("the download differs") }
  receipt = Received { id, sha256: codec.hex(sha256.sha256(received)) }
  _ = buyer.post("/manifests/1/receipts", :json(json.object().put("files", [receipt]).finish()))
  if admin.post("/removals", :empty).json().at("removed").int() != 1 {
    panic("the file wasn't removed")
  }

  // The removed bytes really leave the disk.
  for _ in 0..100 {
    if stored_bytes("data") < content.size { break }
    _ = tasks.sleep(100ms)
  }

  if stored_bytes("data") >= content.size { panic("the file is still on the disk") }
  if exec.stop(server, :term, 10s) is not :exited(0) { panic("the server didn't stop cleanly") }
}

fn stored_bytes(folder: Path) -> Int { io.walk(folder, _ => true).sum(entry => entry.stat.size) }
