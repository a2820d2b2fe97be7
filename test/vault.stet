// Steps that the scripts share. Each script starts in an empty folder, with the program's path in
// PROGRAM and its address in URL.
import exec
import json { Json }
import settings
import web

data Login is Json { name: Text, password: Text }
data Session is Json { token: Text }
pub data WithId is Json { id: Text }
data NewPaper { title: Text, proves: List<Text>, exposes: List<Text>, expires: Text? = none }
NewPaper is Json { writes_null = true }

const password = "a long password"

// Starts the server, and waits until it says that it's ready.
pub fn start(more_env: [exec.Variable] = []) -> exec.Child {
  program = settings.program("PROGRAM") else panic("PROGRAM isn't set")
  env: List<exec.Variable> = [
    exec.Variable { name: "ADMIN_NAME", value: "admin" },
    exec.Variable { name: "ADMIN_PASSWORD", value: password },
  ] + more_env

  options = exec.Start { env, output: :pipe, error: :inherit, overrides: exec.any_environment() }
  :started(server) = exec.start(program, options) else panic("the server didn't start")
  if Exec.stream(server, :output)?.next() is none { panic("the server didn't start") }
  server
}

pub fn log_in(name: Str) -> web.Client {
  url = settings.url("URL") else panic("URL isn't set")
  var api = web.Client { site: web.site(url) }
  token = api.post_json<Session>("/login", json.encode(Login { name, password })).token
  api.auth = web.bearer_from_secret(copy token, url)
  api
}

// Returns the new donor's id.
pub fn add_donor(admin: web.Client, name: Str) -> Text {
  new = json.object().put("name", name).put("password", password).put("role", "donor")
  admin.post_json<WithId>("/people", new.finish()).id
}

pub fn label(kind: Str, number: Int) -> Text { "{kind}_{number}_".pad_end(64, 'x') }

pub fn scan(size: Size) -> List<u8> { "%PDF-1.4".pad_end(size, 'x').into_bytes() }

pub fn add_paper(
  staff: web.Client,
  family: Str,
  facts: [Int],
  details: [Int],
  scan_size: Size,
) -> ignorable WithId {
  paper = NewPaper {
    title: "ک".repeat(200),
    proves: facts.map(fact => label("fact", fact)),
    exposes: details.map(detail => label("detail", detail)),
  }

  id = staff.post_json<WithId>("/families/{family}/papers", json.encode(paper)).id
  upload = web.Request { method: "PUT", body: :bytes("application/pdf", scan(scan_size)) }
  _ = staff.request("/families/{family}/papers/{id}/file", upload)
  WithId { id }
}

pub fn correct(staff: web.Client, family: Str, paper: Str, expires: Text?) {
  body = json.object().put("expires", expires).finish()
  correction = web.Request { method: "PUT", body: :json(body), timeout: 60s }
  _ = staff.request("/families/{family}/papers/{paper}/expires", correction)
}

pub fn requirements(donor: Str, fact_count: Size) -> json.Writer {
  required = List.filled_by(fact_count, fact => label("fact", fact))
  json.object().put("donor", donor).put("required", required)
}

// Proposes a set for the first facts, and records her consent. Returns its id.
pub fn add_share(staff: web.Client, family: Str, donor: Str, fact_count: Size) -> Text {
  ask = requirements(donor, fact_count).finish()
  id = staff.post_json<WithId>("/families/{family}/proposals", ask).id
  staff.post_json<WithId>("/proposals/{id}/consent", `{"statement":"thumbprint"}`).id
}

pub fn status_of(client: web.Client, method: Str, path: Url, body: Str? = none) -> Int {
  var request = web.Request { method }
  if body is some(text) { request.body = :json(text) }
  :response(reply) = client.send(path, request) else panic("the server didn't answer")
  Int(reply.status)
}

fn post_until_full(staff: web.Client, path: Url, body: Str) {
  for _ in 0..100_000 {
    status = status_of(staff, "POST", path, body)
    if status == 507 { return }
    if status != 201 { panic("a valid request got {status}") }
  }

  panic("memory never filled")
}

// Large proposals take most of the room quickly, and small rows take what's left.
pub fn fill_memory(staff: web.Client, donor: Str) {
  family = staff.post_json<WithId>("/families", `{"name":"Noor"}`).id
  for at in 0..16 {
    add_paper(staff, family, [at], List.filled_by(32, detail => 32 * at + detail), 100)
  }

  post_until_full(staff, "/families/{family}/proposals", requirements(donor, 16).finish())
  post_until_full(staff, "/families", json.object().put("name", "ک".repeat(200)).finish())
}
