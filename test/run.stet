// Takes a large file through a whole handover on the built server, with real sockets and files and
// a kill in the middle. slow/full_store.py tries a store that's at its limits.
import codec
import exec
import io
import sha256
import tasks
import ./built_server {
  Received, add_person, confirm, log_in, name_sale, register, start, stop, upload,
}

fn main() {
  var server = start()
  admin = log_in("admin")
  register(admin, "/companies", "hikari")
  _ = add_person(admin, "buyer", "buyer")
  content = List.filled_by(12 << 20, at => u8(at % 251))
  id = upload(admin, "/files?name=scan.tif&owners=hikari&confidential=true", content)
  name_sale(admin, "hikari")
  _ = admin.post("/manifests", :empty)

  _ = exec.stop(server, :kill, 0s)
  server = start()
  if admin.post("/removals", :empty).json().at("removed").int() != 0 {
    panic("a file was removed with no receipt")
  }

  buyer = log_in("buyer")
  received = buyer.get("/manifests/1/files/{id}").body
  if received != content { panic("the download differs") }
  confirm(buyer, 1, [Received { id, sha256: codec.hex(sha256.sha256(received)) }])
  if admin.post("/removals", :empty).json().at("removed").int() != 1 {
    panic("the file wasn't removed")
  }

  // The removed bytes really leave the disk.
  for _ in 0..100 {
    if stored_bytes("data") < content.size { break }
    _ = tasks.sleep(100ms)
  }

  if stored_bytes("data") >= content.size { panic("the file is still on the disk") }
  stop(server)
}

fn stored_bytes(folder: Path) -> Int { io.walk(folder, _ => true).sum(entry => entry.stat.size) }
