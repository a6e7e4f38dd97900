// Settles a secret that 30,000 files require, and kills the server later and later until that's
// been saved. The files' tags are long, so the change is over the store's usual limit of 64 MiB.
import exec
import json
import tasks
import web
import ./built_server { add_person, log_in, name_sale, put, register, start, stop, upload }

const file_count = 30_000

fn first_version(id: Str) -> Text { json.object().put("id", id).put("version", 1).finish() }

// Returns the body of the request that settles it.
fn set_up_dispute(admin: web.Client) -> Text {
  hikari = "𠮷".repeat(100)
  for company in [hikari, "sakura"] { register(admin, "/companies", company) }
  sora = add_person(admin, "sora", "staff", "sakura")
  name_sale(admin, hikari)

  policy = upload(admin, "/files?name=policy&owners=sakura&confidential=true")
  var path: Url = "/files?name=a&confidential=false&requires={policy}"
  for _ in 0..6 { path = "{path}&owners={hikari}" }
  _ = tasks.map_index(file_count, max_tasks: 32, _ => upload(admin, path))

  stand_in = first_version(upload(admin, "/files?name=redacted&owners=sakura&confidential=false"))
  put(sora, "/files/{policy}/consent", "\{\"version\":1,\"stand_in\":{stand_in}}")
  "\{\"secret\":{first_version(policy)},\"stand_in\":{stand_in}}"
}

fn count_at_version(admin: web.Client, version: Int) -> Int {
  var count = 0, from = ""
  loop {
    page = admin.get("/files?limit=1000&from={from}").json()
    count += page.at("items").items().list().count(file => file.at("version").int() == version)
    from = page.at("next").opt_text() else return count
  }
}

// Panics unless the store has all of the settlement, or none of it.
fn is_settled(admin: web.Client) -> Bool {
  classes = admin.get("/sale").json()
  disputes = admin.get("/disputes").json().at("items").items().map(it => it.at("needed_by").int())
  has_record = admin.get("/settlements").json().at("items").items().count() > 0
  is_whole = if has_record {
    classes.at("files").at("moving").int() == file_count
      and count_at_version(admin, 2) == file_count
      and admin.get("/settlements/1").json().at("files").items().count() == file_count
      and disputes.is_empty()
  } else {
    classes.at("files").at("disputed").int() == file_count and disputes == [file_count]
  }

  if not is_whole { panic("the store has only a part of the settlement") }
  has_record
}

fn main() {
  var server = start()
  admin = log_in("admin")
  body = set_up_dispute(admin)
  var delay = 250ms
  while not is_settled(admin) {
    if delay > 30s { panic("the settlement was never saved") }
    (_, sent) = tasks.all(
      () => {
        _ = tasks.sleep(delay)
        exec.stop(server, :kill, 0s)
      },
      () => admin.send("/settlements", web.Request { method: "POST", body: :json(body) }),
    )

    server = start()
    if sent is :response(response) and not (response.status == 201 and is_settled(admin)) {
      panic("the settlement got {response.status}, and wasn't saved")
    }

    delay = delay * 2
  }

  stop(server)
}
