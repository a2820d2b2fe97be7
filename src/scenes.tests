// Steps that the tests of the whole server share.
import json
import server/scenarios { TestClient, anonymous, as_user }

pub data Person { id: Text, client: TestClient }

pub fn log_in(name: Str) -> TestClient {
  as_user(name)
    .with_login(anonymous().post("/login", "name={name}&password={name}+password", :form))
}

// Has the admin add someone, who then logs in.
pub fn add_person(name: Str, role: Str) -> Person {
  body = json.object().put("name", name).put("password", "{name} password").put("role", role)
  id = log_in("admin").post("/people", body.finish()).text_at("id")
  Person { id, client: log_in(name) }
}

// Returns the new family's path.
pub fn add_family(caseworker: TestClient, name: Str) -> Text {
  id = caseworker.post("/families", json.object().put("name", name).finish()).text_at("id")
  "/families/{id}"
}
