// Steps that the tests of the whole server share.
import json
import server/scenarios { TestClient, anonymous, as_user }

pub data Person { id: Text, client: TestClient }

pub fn log_in(name: Str) -> TestClient {
  as_user(name)
    .with_login(anonymous().post("/login", "name={name}&password={name}+password", :form))
}

// Has the admin add someone, who then logs in.
pub fn add_person(name: Str, role: Str) -> Person {
  body = json.object().put("name", name).put("password", "{name} password").put("role", role)
  id = log_in("admin").post("/people", body.finish()).text_at("id")
  Person { id, client: log_in(name) }
}

// Returns the new family's path.
pub fn add_family(caseworker: TestClient, name: Str) -> Text {
  id = caseworker.post("/families", json.object().put("name", name).finish()).text_at("id")
  "/families/{id}"
}

// What the file of the paper with this title holds.
pub fn scan_of(title: Str) -> Text { "%PDF-1.4 the scan of {title}" }

// Describes a paper and uploads its file. Returns its id.
pub fn add_paper(
  caseworker: TestClient,
  family: Str,
  title: Str,
  proves: [Text],
  exposes: [Text],
  expires: Text? = none,
) -> Text {
  body = json.object()
    .put("title", title)
    .put("proves", proves)
    .put("exposes", exposes)
    .put("expires", expires)
  id = caseworker.post("{family}/papers", body.finish()).text_at("id")
  expect caseworker.call_with_bytes("PUT", "{family}/papers/{id}/file", scan_of(title)).status()
    == 204
  id
}
