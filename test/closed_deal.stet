// Removes one deal's 2,500 files from a store that has as many in another, and times that route
// against POST /removals.
import tasks
import web
import ./built_server {
  Received, add_person, confirm, log_in, name_sale, register, start, stop, upload,
}

const deal_size = 2_500

fn fill_deal(admin: web.Client, deal: Str) -> List<Text> {
  register(admin, "/deals", deal)
  path: Url = "/files?name=a&owners=hikari&deals={deal}&confidential=false"
  tasks.map_index(deal_size, max_tasks: 32, _ => upload(admin, path)).sorted()
}

// This borrows the administrator's hashes, in place of downloading each file.
fn confirm_all(admin: web.Client, buyer: web.Client) {
  loop {
    issued = admin.post("/manifests", :empty).json()
    number = issued.at("number").int()
    files = admin.get("/manifests/{number}").json().at("files").items().map(file => {
      Received { id: file.at("id").text(), sha256: file.at("sha256").text() }
    })

    confirm(buyer, number, files)
    if not issued.at("has_more").bool() { return }
  }
}

fn ready_files(admin: web.Client) -> List<Text> {
  var ids = List<Text>(), from = ""
  loop {
    page = admin.get("/removals/pending?limit=1000&from={from}").json()
    for file in page.at("items").items() {
      if file.at("progress").text() == "ready" { ids.push(file.at("id").text()) }
    }

    from = page.at("next").opt_text() else return ids
  }
}

fn time_of(admin: web.Client, path: Url, body: web.Body) -> Duration {
  began = Clock.monotonic()
  _ = admin.post(path, body)
  Clock.monotonic() - began
}

// Nothing is confirmed yet, so each request surveys the whole store and removes nothing. Other work
// on the machine may slow any of them, but hardly the fastest of many.
fn compare_costs(admin: web.Client, closed: web.Body) {
  var plain = 1h, by_deal = 1h
  for _ in 0..30 {
    plain = min(plain, time_of(admin, "/removals", :empty))
    by_deal = min(by_deal, time_of(admin, "/removals/by-deal", closed))
  }

  if by_deal > plain * 3 {
    panic("a removal took {plain}, and one by deal took {by_deal}")
  }
}

fn main() {
  server = start()
  admin = log_in("admin")
  register(admin, "/companies", "hikari")
  _ = fill_deal(admin, "lng")
  steel = fill_deal(admin, "steel")
  name_sale(admin, "hikari", ["lng", "steel"])

  closed: web.Body = :json(`{"deals":["lng"]}`)
  compare_costs(admin, closed)
  confirm_all(admin, add_person(admin, "buyer", "buyer"))

  for (removed, has_more) in [(1_000, true), (1_000, true), (500, false), (0, false)] {
    reply = admin.post("/removals/by-deal", closed).json()
    if reply.at("removed").int() != removed or reply.at("has_more").bool() != has_more {
      panic("a batch should have removed {removed}, with has_more {has_more}")
    }
  }

  if ready_files(admin) != steel { panic("the files that are left aren't the other deal's") }
  stop(server)
}
