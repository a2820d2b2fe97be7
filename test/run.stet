// Runs the built server at its limits: 64 papers with 32 details each, 32 required facts, 256
// private details, 256 ratings, a list of 500 labels, and a PDF and a photo of 16 MiB. Tests of
// behavior are in src/scenes/.
import codec
import exec
import json { Json }
import random
import web
import ./vault { WithId, add_donor, add_paper, correct, label, log_in, requirements, scan, start }

data Proposal is Json { id: Text, papers: List<WithId> }

fn put_list(admin: web.Client, labels: Map<Text, Text>) {
  body = json.object().put("labels", labels).finish()
  _ = admin.request("/labels", web.Request { method: "PUT", body: :json(body) })
}

fn rate(staff: web.Client, family: Str, detail: Int, level: Str) {
  rating = web.Request { method: "PUT", body: :json(json.object().put("level", level).finish()) }
  _ = staff.request("/families/{family}/ratings/{label("detail", detail)}", rating)
}

// Only the first paper proves fact 0, so it has to be chosen. It has the largest scan.
fn add_largest_family(staff: web.Client) -> Text {
  family = staff.post_json<WithId>("/families", `{"name":"Bibi"}`).id
  var rng = random.new(1)
  add_paper(staff, family, [0], List.filled_by(32, detail => detail), 16 << 20)
  for at in 1..64 {
    facts = [1 + at % 31, 1 + rng.below(31), 1 + rng.below(31)]
    add_paper(staff, family, facts, List.filled_by(32, _ => rng.below(2_000)), 100)
  }

  for at in 0..256 {
    mark = label("secret", at)
    _ = staff.request("/families/{family}/private-details/{mark}", web.Request { method: "PUT" })
  }

  for at in 0..256 { rate(staff, family, at, "grave") }
  put_list(staff, Map.of_pairs(List.filled_by(500, at => (label("detail", 200 + at), "mild"))))
  family
}

// Each fact has one paper with just detail 0, which is grave, and one with ten serious details.
fn check_one_grave_detail(admin: web.Client, donor: Str) {
  var labels = Map<Text, Text>()
  for at in 0..32 { labels[label("fact", at)] = "mild" }
  for at in 0..=320 {
    labels[label("detail", at)] = if at == 0 { "grave" } else { "serious" }
  }

  put_list(admin, labels)

  family = admin.post_json<WithId>("/families", `{"name":"Zainab"}`).id
  var with_grave = List<WithId>(), without_grave = List<WithId>()
  for at in 0..32 {
    with_grave.push(add_paper(admin, family, [at], [0], 100))
    without_grave.push(
      add_paper(admin, family, [at], List.filled_by(10, i => 1 + 10 * at + i), 100)
    )
  }

  for best in [without_grave, with_grave] {
    started = Clock.monotonic()
    proposal =
      admin.post_json<Proposal>("/families/{family}/proposals", requirements(donor, 32).finish())
    if Clock.monotonic() - started >= 1s { panic("the search took a second") }
    if proposal.papers != best { panic("the wrong papers were proposed") }
    rate(admin, family, 0, "serious")
  }

  put_list(admin, Map())
}

// The facts come in threes, each paper proves two of a three, and all papers tie. That defeats the
// search's bound, so it has to give up by itself, before the server's limit on CPU time.
fn check_hardest_search(staff: web.Client, donor: Str) {
  family = staff.post_json<WithId>("/families", `{"name":"Noor"}`).id
  for at in 0..64 {
    first = at / 3 % 10 * 3
    details = List.filled_by(32, detail => 32 * at + detail)
    add_paper(staff, family, [first + at % 3, first + (at + 1) % 3], details, 100)
  }

  // This waits as long as the server lets a request run. A development build needs over 10 s.
  ask = web.Request { method: "POST", body: :json(requirements(donor, 30).finish()), timeout: 30s }
  if not (staff.send("/families/{family}/proposals", ask) is :response(reply)
      and reply.status == 422
      and reply.body.contains("search_too_large")) {
    panic("the search didn't give up cleanly")
  }
}

// Half of this JPEG is two million empty comments, and the other half is escaped data.
fn check_largest_photo(staff: web.Client) {
  family = staff.post_json<WithId>("/families", `{"name":"Amina"}`).id
  paper = `{"title":"bill","proves":["residence"],"exposes":[],"expires":null}`
  id = staff.post_json<WithId>("/families/{family}/papers", paper).id
  picture = "ffc0000b080008001001011100ffda0008010100003f00{"ff00".repeat(4 << 20)}ffd9"
  comments = "fffe0002".repeat((2 << 20) - 7)
  photo = codec.from_hex("ffd8{comments}{picture}") else panic("that's hex")
  file: Url = "/families/{family}/papers/{id}/file"
  _ = staff.request(file, web.Request { method: "PUT", body: :bytes("image/jpeg", photo) })
  if codec.hex(staff.get(file).body) != "ffd8{picture}" { panic("the photo wasn't cleaned") }
}

fn main() {
  var server = start()
  staff = log_in("admin")
  donor = add_donor(staff, "relief")
  check_hardest_search(staff, donor)
  check_largest_photo(staff)
  check_one_grave_detail(staff, donor)

  family = add_largest_family(staff)
  proposal =
    staff.post_json<Proposal>("/families/{family}/proposals", requirements(donor, 32).finish())
  _ = staff.post_json<WithId>("/proposals/{proposal.id}/consent", `{"statement":"thumbprint"}`)
  correct(staff, family, proposal.papers[0].id, "2001-01-01")
  if log_in("relief").get("/shares").body.contains(family) { panic("the share is still open") }
  correct(staff, family, proposal.papers[0].id, none)

  // The consent, the correction and the scan are really on the disk.
  _ = exec.stop(server, :kill, 0s)
  server = start()
  download = log_in("relief").get("/shares/{proposal.id}/papers/{proposal.papers[0].id}")
  if download.body != scan(16 << 20) { panic("the donor didn't get the scan") }

  if exec.stop(server, :term, 10s) is not :exited(0) { panic("the server didn't stop cleanly") }
}
