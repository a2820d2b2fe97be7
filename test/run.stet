// Runs the built server at its limits: 64 papers with 32 details each, 32 required facts, 256
// private details and a scan of 16 MiB. Tests of behavior are in src/main.tests.
//
// This starts in an empty folder, with the program's path in PROGRAM and its address in URL.
import exec
import json { Json }
import random
import settings
import web

data Login is Json { name: Text, password: Text }
data Session is Json { token: Text }
data WithId is Json { id: Text }
data Proposal is Json { id: Text, papers: List<WithId> }
data NewPaper { title: Text, proves: List<Text>, exposes: List<Text>, expires: Text? = none }
NewPaper is Json { writes_null = true }

const password = "a long password"

// Starts the server, and waits until it says that it's ready.
fn start() -> exec.Child {
  program = settings.program("PROGRAM") else panic("PROGRAM isn't set")
  env: List<exec.Variable> = [
    exec.Variable { name: "ADMIN_NAME", value: "admin" },
    exec.Variable { name: "ADMIN_PASSWORD", value: password },
  ]

  options = exec.Start { env, output: :pipe, error: :inherit, overrides: exec.any_environment() }
  :started(server) = exec.start(program, options) else panic("the server didn't start")
  if Exec.stream(server, :output)?.next() is none { panic("the server didn't start") }
  server
}

fn log_in(name: Str) -> web.Client {
  url = settings.url("URL") else panic("URL isn't set")
  var api = web.Client { site: web.site(url) }
  token = api.post_json<Session>("/login", json.encode(Login { name, password })).token
  api.auth = web.bearer_from_secret(copy token, url)
  api
}

fn label(kind: Str, number: Int) -> Text { "{kind}_{number}_".pad_end(64, 'x') }

fn scan(size: Size) -> List<u8> { "%PDF-1.4".pad_end(size, 'x').into_bytes() }

fn add_paper(staff: web.Client, family: Str, facts: [Int], details: [Int], scan_size: Size) {
  paper = NewPaper {
    title: "ک".repeat(200),
    proves: facts.map(fact => label("fact", fact)),
    exposes: details.map(detail => label("detail", detail)),
  }

  id = staff.post_json<WithId>("/families/{family}/papers", json.encode(paper)).id
  upload = web.Request { method: "PUT", body: :bytes("application/pdf", scan(scan_size)) }
  _ = staff.request("/families/{family}/papers/{id}/file", upload)
}

fn requirements(donor: Str, fact_count: Size) -> json.Writer {
  required = List.filled_by(fact_count, fact => label("fact", fact))
  json.object().put("donor", donor).put("required", required)
}

// Only the first paper proves fact 0, so it has to be chosen. It has the largest scan.
fn add_largest_family(staff: web.Client) -> Text {
  family = staff.post_json<WithId>("/families", `{"name":"Bibi"}`).id
  var rng = random.new(1)
  add_paper(staff, family, [0], List.filled_by(32, detail => detail), 16 << 20)
  for at in 1..64 {
    facts = [1 + at % 31, 1 + rng.below(31), 1 + rng.below(31)]
    add_paper(staff, family, facts, List.filled_by(32, _ => rng.below(2_000)), 100)
  }

  for at in 0..256 {
    mark = label("secret", at)
    _ = staff.request("/families/{family}/private-details/{mark}", web.Request { method: "PUT" })
  }

  family
}

// The facts come in threes, each paper proves two of a three, and all papers tie. That defeats the
// search's bound, so it has to give up by itself, before the server's limit on CPU time.
fn check_hardest_search(staff: web.Client, donor: Str) {
  family = staff.post_json<WithId>("/families", `{"name":"Noor"}`).id
  for at in 0..64 {
    first = at / 3 % 10 * 3
    details = List.filled_by(32, detail => 32 * at + detail)
    add_paper(staff, family, [first + at % 3, first + (at + 1) % 3], details, 100)
  }

  // This waits as long as the server lets a request run. A development build needs over 10 s.
  ask = web.Request { method: "POST", body: :json(requirements(donor, 30).finish()), timeout: 30s }
  if not (staff.send("/families/{family}/proposals", ask) is :response(reply)
      and reply.status == 422
      and reply.body.contains("search_too_large")) {
    panic("the search didn't give up cleanly")
  }
}

fn main() {
  var server = start()
  staff = log_in("admin")
  new_donor = json.object().put("name", "relief").put("password", password).put("role", "donor")
  donor = staff.post_json<WithId>("/people", new_donor.finish()).id
  check_hardest_search(staff, donor)

  family = add_largest_family(staff)
  proposal =
    staff.post_json<Proposal>("/families/{family}/proposals", requirements(donor, 32).finish())
  _ = staff.post_json<WithId>("/proposals/{proposal.id}/consent", `{"statement":"thumbprint"}`)

  // The consent and the scan are really on the disk.
  _ = exec.stop(server, :kill, 0s)
  server = start()
  download = log_in("relief").get("/shares/{proposal.id}/papers/{proposal.papers[0].id}")
  if download.body != scan(16 << 20) { panic("the donor didn't get the scan") }

  if exec.stop(server, :term, 10s) is not :exited(0) { panic("the server didn't stop cleanly") }
}
