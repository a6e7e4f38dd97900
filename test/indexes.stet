// Times downloads from a store of 30,000 files, before and after they're put under indexes.
import json
import tasks
import web
import ./built_server { log_in, name_sale, put, register, start, stop, upload }
import /src/tags { Tags }

const open_file: Url = "/files?name=a&owners=hikari&confidential=false"

fn attach(admin: web.Client, id: Str, requires: [Text]) {
  tags = Tags { owners: ["hikari"], deals: [], requires: copy requires, confidential: false }
  put(
    admin,
    "/files/{id}",
    json.object().put("version", 1).put("name", "a").put("tags", tags).finish(),
  )
}

fn add_indexes(admin: web.Client, files: [Text]) -> List<Text> {
  files.chunks(100).map(listed => {
    index = upload(admin, open_file)
    attach(admin, index, listed)
    index
  })
}

// Returns the number of the last manifest.
fn offer_all(admin: web.Client) -> Int {
  loop {
    issued = admin.post("/manifests", :empty).json()
    if not issued.at("has_more").bool() { return issued.at("number").int() }
  }
}

// Other work on the machine may slow any download, but hardly the fastest of many.
fn fastest_download(admin: web.Client, ids: [Text]) -> Duration {
  times = ids.map(id => {
    began = Clock.monotonic()
    _ = admin.get("/manifests/1/files/{id}")
    Clock.monotonic() - began
  })

  times.min() else panic("there are files to time")
}

fn download_status(admin: web.Client, number: Int, id: Str) -> Int {
  :response(response) =
    admin.send("/manifests/{number}/files/{id}", web.Request {}) else panic("no reply")
  response.status
}

fn main() {
  server = start()
  admin = log_in("admin")
  for company in ["hikari", "sakura"] { register(admin, "/companies", company) }
  name_sale(admin, "hikari")

  files = tasks.map_index(30_000, max_tasks: 32, _ => upload(admin, open_file)).sorted()
  _ = offer_all(admin)
  alone = fastest_download(admin, files[..200])

  lower = add_indexes(admin, files)
  upper = add_indexes(admin, lower)
  top = add_indexes(admin, upper)
  last = offer_all(admin)
  indexed = fastest_download(admin, files[..200])
  if indexed > alone * 5 {
    panic("a download took {alone} alone, and {indexed} under the indexes")
  }

  attach(admin, files[0], [upload(admin, "/files?name=a&owners=sakura&confidential=true")])
  held = [(1, files[0]), (last, lower[0]), (last, upper[0]), (last, top[0])]
  if held.any(((number, id)) => download_status(admin, number, id) != 409) {
    panic("a file that requires a secret wasn't refused")
  }

  neighbors = [(1, files[1]), (last, lower[1]), (last, upper[1])]
  if neighbors.any(((number, id)) => download_status(admin, number, id) != 200) {
    panic("a held file's neighbor was refused")
  }

  stop(server)
}
