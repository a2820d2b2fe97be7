// These tests run the real server on a simulated network, disk and clock.
import server/scenarios { anonymous, kill, start }
import ./scenes { add_person, log_in }

fn with_server(scene: fn()) {
  scenarios.run(main, settings: ["ADMIN_NAME=admin", "ADMIN_PASSWORD=admin password"], scene)
}

test "only an admin adds people, and only staff list them" with scenarios {
  with_server(() => {
    (sana, donor) = (add_person("sana", "caseworker").client, add_person("relief", "donor").client)
    new = `{"name":"eve","password":"a long password","role":"donor"}`
    expect anonymous().post("/people", new).status() == 401
    expect donor.post("/people", new).status() == 403
    expect sana.post("/people", new).status() == 403
    expect donor.get("/people").status() == 403

    people = sana.get("/people")
    expect people.int_at("people.size") == 3
    expect people.text_at("people.1.role") == "caseworker"
    expect people.text_at("people.2.role") == "donor"
  })
}

test "a disabled person is shut out at once" with scenarios {
  with_server(() => {
    (sana, donor) = (add_person("sana", "caseworker"), add_person("relief", "donor"))
    expect sana.client.delete("/people/{donor.id}").status() == 403
    expect log_in("admin").delete("/people/{sana.id}").status() == 204
    expect sana.client.get("/people").status() == 401
    expect anonymous().post("/login", "name=sana&password=sana+password", :form).status() == 403
  })
}

test "a person can replace the password that the admin gave them" with scenarios {
  with_server(() => {
    sana = add_person("sana", "caseworker").client
    change = `{"password":"sana password","new_password":"only mine now"}`
    expect sana.post("/password", change).status() == 200
    expect anonymous().post("/login", "name=sana&password=sana+password", :form).status() == 401
    expect anonymous().post("/login", "name=sana&password=only+mine+now", :form).status() == 200
  })
}

test "staff add a family once for each idempotency key, even across a crash" with scenarios {
  with_server(() => {
    sana = add_person("sana", "caseworker").client.with_header("idempotency-key", "k")
    id = sana.post("/families", `{"name":"Bibi"}`).text_at("id")
    kill()
    start([])
    expect sana.post("/families", `{"name":"Bibi"}`).text_at("id") == id
    expect anonymous().post("/families", `{"name":"Bibi"}`).status() == 401
    expect add_person("relief", "donor").client.post("/families", `{"name":"Bibi"}`).status() == 403
  })
}
