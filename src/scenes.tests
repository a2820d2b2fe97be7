// Steps that the tests of the whole server share. Those are in scenes/, with a file for each
// subject, and run the real server on a simulated network, disk and clock.
import json
import server/scenarios {
  Reply, TestClient, anonymous, as_user, kill, main_host, power_loss, start,
}
import ./main
import ./samples

pub fn with_server(scene: fn()) {
  scenarios.run(main.main, settings: ["ADMIN_NAME=admin", "ADMIN_PASSWORD=admin password"], scene)
}

pub data Person { id: Text, client: TestClient }

pub fn log_in(name: Str) -> TestClient {
  as_user(name)
    .with_login(anonymous().post("/login", "name={name}&password={name}+password", :form))
}

// Has the admin add someone, who then logs in.
pub fn add_person(name: Str, role: Str) -> Person {
  body = json.object().put("name", name).put("password", "{name} password").put("role", role)
  id = log_in("admin").post("/people", body.finish()).text_at("id")
  Person { id, client: log_in(name) }
}

// Returns the new family's path.
pub fn add_family(caseworker: TestClient, name: Str) -> Text {
  id = caseworker.post("/families", json.object().put("name", name).finish()).text_at("id")
  "/families/{id}"
}

pub fn handover(to: Person) -> Text { json.object().put("caseworker", to.id).finish() }

// What the file of the paper with this title holds.
pub fn scan_of(title: Str) -> Text { "%PDF-1.4 the scan of {title}" }

pub fn pdf_of(size: Size) -> List<u8> { "%PDF-1.4".pad_end(size, 'x').into_bytes() }

pub fn turned_photo() -> List<u8> {
  samples.jpeg_of([samples.exif_segment(samples.camera_exif(6))] + samples.jpeg_parts())
}

pub const card_json = `{"title":"card","proves":["identity"],"exposes":["her_cnic"],"expires":null}`

// Describes a paper and uploads its file. Returns its id.
pub fn add_paper(
  caseworker: TestClient,
  family: Str,
  title: Str,
  proves: [Text],
  exposes: [Text],
  expires: Text? = none,
) -> Text {
  body = json.object()
    .put("title", title)
    .put("proves", proves)
    .put("exposes", exposes)
    .put("expires", expires)
  id = caseworker.post("{family}/papers", body.finish()).text_at("id")
  expect caseworker.call_with_bytes("PUT", "{family}/papers/{id}/file", scan_of(title)).status()
    == 204
  id
}

// Describes a paper that proves `residence`, and returns its id and the path of its file.
pub fn describe_photo(caseworker: TestClient, family: Str) -> (Text, Text) {
  body = `{"title":"bill","proves":["residence"],"exposes":[],"expires":null}`
  id = caseworker.post("{family}/papers", body).text_at("id")
  (id, "{family}/papers/{id}/file")
}

// The days around a scene's first, in Pakistan.
pub const yesterday = "2027-02-28"
pub const today = "2027-03-01"
pub const tomorrow = "2027-03-02"

// A family, and whoever makes the requests about it. `family` is its path.
pub data Widow { caseworker: TestClient, name: Text, family: Text }

// She has no papers yet.
pub fn add_widow(caseworker: TestClient, name: Str = "Bibi") -> Widow {
  Widow { caseworker, name, family: add_family(caseworker, name) }
}

// The same widow, with somebody else making the requests.
pub fn Widow.through(self, caseworker: TestClient) -> Widow { Widow { ..self, caseworker } }

// `usual_list` has the labels of the last five, but for the bill's `address`.
pub table Sample   | proves: List<Text>                    | exposes: List<Text> {
  card             | ["identity"]                          | ["her_cnic"]
  passport         | ["identity"]                          | ["her_cnic", "photo"]
  certificate      | ["widowhood"]                         | ["husband_name"]
  registration     | ["identity", "widowhood", "children"] | ["her_cnic", "address", "child_names"]
  school_letter    | ["children"]                          | ["school_name"]
  pay_slip         | ["income"]                            | ["employer"]
  full_certificate | ["widowhood"]                         | ["husband_name", "husband_cnic", "cause_of_death"]
  council_letter   | ["widowhood", "residence"]            | ["husband_name", "her_name", "village", "council_name"]
  zakat_letter     | ["income"]                            | ["sect"]
  bank_statement   | ["income"]                            | ["husband_cnic", "home_address", "her_name", "village"]
  old_bill         | ["residence"]                         | ["address"]
}

// Adds a paper with its file, and returns its id. Its title is like "Bibi card".
pub fn Widow.add(self, paper: Sample, expires: Text? = none) -> Text {
  add_paper(@caseworker, @family, "{@name} {paper.name}", paper.proves, paper.exposes, expires)
}

pub data UsualPapers { card: Text, certificate: Text, registration: Text }

// Her identity and widowhood can then be proved by the card and the certificate, or by the
// registration, which exposes more. The card expires at the end of the scene's first day.
pub fn Widow.add_usual_papers(self) -> ignorable UsualPapers {
  UsualPapers {
    card: @add(:card, today),
    certificate: @add(:certificate),
    registration: @add(:registration),
  }
}

pub fn Widow.correct(self, paper_id: Str, expires: Text?) -> Reply {
  body = json.object().put("expires", expires).finish()
  @caseworker.put("{@family}/papers/{paper_id}/expires", body)
}

pub fn Widow.remove(self, paper_id: Str) -> Reply {
  @caseworker.delete("{@family}/papers/{paper_id}")
}

pub fn Widow.mark(self, label: Str) -> Reply {
  @caseworker.put("{@family}/private-details/{label}", "")
}

pub fn Widow.lift_mark(self, label: Str) -> Reply {
  @caseworker.delete("{@family}/private-details/{label}")
}

pub fn Widow.propose(self, donor: Person, required: [Text] = ["identity", "widowhood"]) -> Reply {
  body = json.object().put("donor", donor.id).put("required", required)
  @caseworker.post("{@family}/proposals", body.finish())
}

// Proposes a set, and returns its id.
pub fn Widow.proposal_of(
  self,
  donor: Person,
  required: [Text] = ["identity", "widowhood"],
) -> Text {
  @propose(donor, required).text_at("id")
}

pub fn paper_ids(reply: Reply, at: Str = "papers") -> List<Text> {
  List.filled_by(reply.int_at("{at}.size"), i => reply.text_at("{at}.{i}.id"))
}

// The papers of a new proposal for one fact.
pub fn Widow.best_for(self, donor: Person, fact: Text) -> List<Text> {
  paper_ids(@propose(donor, [fact]))
}

pub fn Widow.consent(self, proposal_id: Str, statement: Str = "read out, thumbprint") -> Reply {
  body = json.object().put("statement", statement).finish()
  @caseworker.post("/proposals/{proposal_id}/consent", body)
}

pub fn Widow.status(self, proposal_id: Str) -> Text {
  @caseworker.get("/proposals/{proposal_id}").text_at("status")
}

// Proposes a set and records her consent. Returns the id.
pub fn Widow.share(self, donor: Person, required: [Text] = ["identity", "widowhood"]) -> Text {
  @consent(@proposal_of(donor, required)).text_at("id")
}

// Records her refusal or her withdrawal.
pub fn Widow.say_no(self, proposal_id: Str) -> Reply {
  @caseworker.delete("/proposals/{proposal_id}/consent")
}

pub fn Person.download(self, share_id: Str, paper_id: Str) -> Reply {
  @client.get("/shares/{share_id}/papers/{paper_id}")
}

// Follows `next` to the end of a list, and returns `field` of each item, a page at a time.
pub fn read_pages(
  client: TestClient,
  path: Str,
  limit: Int,
  field: Str = "id",
) -> List<List<Text>> {
  name = path.cut_last('/').1 else panic("a path has a slash")
  var pages = List<List<Text>>(), from = ""
  loop {
    page = client.get("{path}?limit={limit}&from={from}")
    pages.push(List.filled_by(page.int_at("{name}.size"), i => page.text_at("{name}.{i}.{field}")))
    if page.json_at("next") == "null" { return pages }
    expect page.text_at("next") != from
    from = page.text_at("next")
  }
}

// The fund's list, in the order that it's read back.
pub const usual_list = `{"labels":{"cause_of_death":"grave","council_name":"mild",`
  + `"her_name":"mild","home_address":"serious","husband_cnic":"serious","husband_name":"mild",`
  + `"income":"mild","residence":"mild","sect":"grave","village":"mild","widowhood":"mild"}}`

pub const empty_list = `{"labels":{}}`

pub fn put_list(list: Str) { expect log_in("admin").put("/labels", list).status() == 204 }

pub fn rate(caseworker: TestClient, family: Str, label: Str, level: Str) -> Reply {
  caseworker.put("{family}/ratings/{label}", json.object().put("level", level).finish())
}

// Something else takes the rest of the disk, or gives it back.
pub fn leave_free(bytes: Int) {
  main_host().edit_disk(disk => { disk.free_bytes = bytes })
}

// What may happen to the server between two steps.
pub type Aftermath = quiet | killed | power_cut

pub fn Aftermath.happen(self) {
  match self {
    :quiet => return
    :killed => kill()
    :power_cut => power_loss()
  }

  start([])
}
