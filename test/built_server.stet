// Helpers for the scripts that run the built server.
import exec
import json
import settings
import web

const password = "a long password"

// Starts the server, and waits until it says that it's ready.
pub fn start() -> exec.Child {
  program = settings.program("PROGRAM") else panic("PROGRAM isn't set")
  options = exec.Start {
    output: :pipe,
    error: :inherit,
    settings: [
      exec.EnvVar { name: "ADMIN_NAME", value: "admin" },
      exec.EnvVar { name: "ADMIN_PASSWORD", value: "a long password" },
    ],
    overrides: exec.any_environment(),
  }

  :started(server) = exec.start(program, options) else panic("the server didn't start")
  if Exec.stream(server, :output)?.next() is none { panic("the server didn't start") }
  server
}

pub fn stop(server: exec.Child) {
  if exec.stop(server, :term, 10s) is not :exited(0) { panic("the server didn't stop cleanly") }
}

pub fn log_in(name: Str) -> web.Client {
  url = settings.url("URL") else panic("URL isn't set")
  var api = web.Client { site: web.site(url) }
  login = json.object().put("name", name).put("password", password).finish()
  token = api.post("/login", :json(login)).json().at("token").text()
  api.auth = web.bearer_from_secret(copy token, url)
  api
}

pub fn put(client: web.Client, path: Url, body: Str) {
  _ = client.request(path, web.Request { method: "PUT", body: :json(body) })
}

// `path` is /companies or /deals.
pub fn register(admin: web.Client, path: Url, name: Str) {
  _ = admin.post(path, :json(json.object().put("name", name).finish()))
}

// Adds someone's account, and returns them logged in.
pub fn add_person(admin: web.Client, name: Str, role: Str, company: Str? = none) -> web.Client {
  var person = json.object().put("name", name).put("password", password).put("role", role)
  if company is some(employer) { person = person.put("company", employer) }
  _ = admin.post("/people", :json(person.finish()))
  log_in(name)
}

// `path` has the file's name and tags. Returns its id.
pub fn upload(client: web.Client, path: Url, content: [u8] = "text") -> Text {
  client.post(path, :bytes("application/octet-stream", content)).json().at("id").text()
}

pub fn name_sale(admin: web.Client, company: Str, deals: List<Text> = []) {
  put(admin, "/sale", json.object().put("company", company).put("deals", deals).finish())
}

pub data Received is json.Json { id: Text, sha256: Text }

pub fn confirm(buyer: web.Client, number: Int, files: List<Received>) {
  _ = buyer.post("/manifests/{number}/receipts", :json(json.object().put("files", files).finish()))
}
