// These tests run the real server on a simulated network, disk and clock.
import server/scenarios { TestClient, anonymous, as_user, kill, start }

fn with_server(scenario: fn()) { scenarios.run(main, scenario) }

fn sign_up(name: Str) -> TestClient {
  as_user(name).with_login(anonymous().post("/join", "name={name}&password={name}+password", :form))
}

test "a family is added once for each idempotency key, even across a crash" with scenarios {
  with_server(() => {
    sana = sign_up("sana").with_header("idempotency-key", "k")
    id = sana.post("/families", `{"name":"Bibi"}`).text_at("id")
    kill()
    start([])
    expect sana.post("/families", `{"name":"Bibi"}`).text_at("id") == id
    expect anonymous().post("/families", `{"name":"Bibi"}`).status() == 401
  })
}
