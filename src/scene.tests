// Helpers for the tests that run the real server on a simulated network, disk and clock.
import codec
import json
import sha256
import server/scenarios { Reply, TestClient, anonymous, as_user }
import ./main
import ./samples { at_version }
import ./state { FileVersion }
import ./tags { Tags }

pub fn with_server(scene: fn()) { with_server_on([], scene) }

// The disk starts with these files.
pub fn with_server_on(files: [(Str, [u8])], scene: fn()) {
  settings = ["ADMIN_NAME=admin", "ADMIN_PASSWORD=admin password"]
  scenarios.run(main.main, settings: settings, files: files, scene)
}

pub fn signed_in(name: Str) -> TestClient {
  login = json.object().put("name", name).put("password", "{name} password").finish()
  as_user(name).with_login(anonymous().post("/login", login))
}

pub fn named(name: Str) -> Text { json.object().put("name", name).finish() }

pub fn enroll(admin: TestClient, name: Str, role: Str, company: Str? = none) -> Reply {
  var person = json.object().put("name", name).put("password", "{name} password").put("role", role)
  if company is some(employer) { person = person.put("company", employer) }
  admin.post("/people", person.finish())
}

// Adds someone's account, and returns them signed in.
pub fn add_person(admin: TestClient, name: Str, role: Str, company: Str? = none) -> TestClient {
  expect enroll(admin, name, role, company).status() == 201
  signed_in(name)
}

// Registers just these companies, and returns the administrator. A simulation can try many more
// orders after this than after `set_up`.
pub fn short_set_up(companies: [Str]) -> TestClient {
  admin = signed_in("admin")
  for company in companies {
    expect admin.post("/companies", named(company)).status() == 201
  }

  admin
}

// The people in most scenes. Hikari is the company that will be sold, and Sakura is its sister.
pub data Cast { admin: TestClient, hikari: TestClient, sakura: TestClient, buyer: TestClient }

pub fn set_up() -> Cast {
  admin = signed_in("admin")
  for company in ["hikari", "sakura"] {
    expect admin.post("/companies", named(company)).status() == 201
    expect enroll(admin, company, "staff", company).status() == 201
  }

  for deal in ["lng", "steel"] { expect admin.post("/deals", named(deal)).status() == 201 }
  expect enroll(admin, "buyer", "buyer").status() == 201
  Cast {
    admin,
    hikari: signed_in("hikari"),
    sakura: signed_in("sakura"),
    buyer: signed_in("buyer"),
  }
}

// Registers a second company that remains, and returns one of its staff.
pub fn add_fuji(admin: TestClient) -> TestClient {
  expect admin.post("/companies", named("fuji")).status() == 201
  add_person(admin, "fuji", "staff", "fuji")
}

pub fn refusal(reply: Reply) -> Text { "{reply.status()} {reply.text_at("error")}" }

// Uploads a file that isn't confidential unless `tags` says so, and returns its id.
pub fn upload_as(client: TestClient, tags: Str, content: Str = "text") -> Text {
  rest = if tags.contains("confidential=") { "" } else { "&confidential=false" }
  reply = client.post("/files?name=doc.txt&{tags}{rest}", content, :text)
  expect reply.status() == 201
  reply.text_at("id")
}

// Makes the file's next version, with these tags.
pub fn retag_as(client: TestClient, id: Str, tags: Tags) -> Reply {
  version = client.get("/files/{id}").int_at("version")
  client.put(
    "/files/{id}",
    json.object().put("version", version).put("name", "doc.txt").put("tags", tags).finish(),
  )
}

// Replaces the content of this version.
pub fn rewrite_as(client: TestClient, id: Str, version: Int, content: Str) -> Reply {
  client.put("/files/{id}/content?version={version}", content, :text)
}

pub fn sell_hikari(admin: TestClient, deals: List<Text> = ["lng"]) {
  terms = json.object().put("company", "hikari").put("deals", deals).finish()
  expect admin.put("/sale", terms).status() == 200
}

// After `short_set_up`, this leaves one file ready to be removed. Returns the buyer and its id.
pub fn add_confirmed_file(admin: TestClient, content: Str) -> (TestClient, Text) {
  id = upload_as(admin, "owners=hikari", content)
  sell_hikari(admin, [])
  expect admin.post("/manifests", "").status() == 201
  buyer = add_person(admin, "buyer", "buyer")
  expect buyer.post("/manifests/1/receipts", receipts_for([(id, content)])).status() == 200
  (buyer, id)
}

// Issues the next manifest, and returns it as the buyer reads it.
pub fn Cast.next_manifest(self) -> Reply {
  @buyer.get("/manifests/{@admin.post("/manifests", "").int_at("number")}")
}

pub fn offered(manifest: Reply) -> List<(Text, Int)> {
  List.filled_by(manifest.int_at("files.size"), at => {
    (manifest.text_at("files.{at}.id"), manifest.int_at("files.{at}.version"))
  })
}

// The rest of a manifest is checked to be empty.
pub fn expect_only(
  manifest: Reply,
  offers: List<(Text, Int)> = [],
  withdrawn: List<Text> = [],
  reverted: List<(Text, Int)> = [],
  has_more: Bool = false,
) {
  expect offered(manifest) == offers
  expect manifest.json_at("withdrawn") == json.encode(withdrawn)
  expect manifest.json_at("reverted")
    == json.encode(reverted.map(((id, version)) => at_version(id, version)))
  expect manifest.json_at("has_more") == "{has_more}"
}

// The body of a confirmation, for pairs of a file's id and its bytes.
pub fn receipts_for(files: [(Text, Text)]) -> Text {
  items = files.map(((id, content)) => {
    json.object().put("id", id).put("sha256", codec.hex(sha256.sha256(content))).finish()
  })

  "\{\"files\":[{items.join(",")}]}"
}

// As the buyer, downloads each file that a manifest offers, and confirms what arrived.
pub fn Cast.take_delivery(self, manifest: Reply) {
  number = manifest.int_at("number")
  files = List.filled_by(manifest.int_at("files.size"), i => {
    id = manifest.text_at("files.{i}.id")
    (id, @buyer.get("/manifests/{number}/files/{id}").body)
  })

  expect @buyer.post("/manifests/{number}/receipts", receipts_for(files)).status() == 200
}

// Every moving file has to be ready.
pub fn Cast.ready_ids(self) -> List<Text> {
  page = @admin.get("/removals/pending")
  List.filled_by(page.int_at("items.size"), at => {
    expect page.text_at("items.{at}.progress") == "ready"
    page.text_at("items.{at}.id")
  })
}

// Returns how many files were removed.
pub fn Cast.remove_ready(self) -> Int { @admin.post("/removals", "").int_at("removed") }

pub fn remove_deals_as(client: TestClient, deals: List<Text>) -> Reply {
  client.post("/removals/by-deal", json.object().put("deals", deals).finish())
}

pub fn consent_as(client: TestClient, secret: FileVersion, stand_in: FileVersion?) -> Reply {
  body = "\{\"version\":{secret.version},\"stand_in\":{json.encode(stand_in)}}"
  client.put("/files/{secret.id}/consent", body)
}

pub fn settle_as(client: TestClient, secret: FileVersion, stand_in: FileVersion?) -> Reply {
  body = "\{\"secret\":{json.encode(secret)},\"stand_in\":{json.encode(stand_in)}}"
  client.post("/settlements", body)
}

// A write whose connection was cut may still be on its way to a slow disk. Call this after a
// simulation, before reading what was saved.
pub fn wait_for_cut_off_writes() { scenarios.wait(1m) }

// A request with no body, for a test that sends the bytes itself.
pub fn raw_request(client: TestClient, method: Str, target: Str) -> Text {
  headers = client.headers.map(((name, value)) => "{name}: {value}\r\n").join("")
  "{method} {target} HTTP/1.1\r\nhost: 127.0.0.1\r\nconnection: close\r\n{headers}\r\n"
}
