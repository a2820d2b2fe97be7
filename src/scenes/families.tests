// Adding a family, and handing it over.
import server/scenarios { anonymous, kill, start }
import ../scenes { add_family, add_person, add_widow, handover, log_in, with_server }

test "staff add a family once for each idempotency key, even across a crash" with scenarios {
  with_server(() => {
    sana = add_person("sana", "caseworker").client.with_header("idempotency-key", "k")
    id = sana.post("/families", `{"name":"Bibi"}`).text_at("id")
    kill()
    start([])
    expect sana.post("/families", `{"name":"Bibi"}`).text_at("id") == id
    expect anonymous().post("/families", `{"name":"Bibi"}`).status() == 401
    expect add_person("relief", "donor").client.post("/families", `{"name":"Bibi"}`).status() == 403
  })
}

test "a family is seen only by its caseworker and the admin" with scenarios {
  with_server(() => {
    (sana, omar) =
      (add_person("sana", "caseworker").client, add_person("omar", "caseworker").client)
    family = add_family(sana, "Bibi")
    _ = add_family(omar, "Noor")
    expect sana.get(family).text_at("name") == "Bibi"
    expect omar.get(family).status() == 404
    expect sana.get("/families").int_at("families.size") == 1

    admin = log_in("admin")
    first = admin.get("/families?limit=1")
    expect first.text_at("families.0.name") == "Bibi"
    expect admin.get("/families?from={first.text_at("next")}").text_at("families.0.name") == "Noor"
  })
}

test "a family that's handed over is closed to its former caseworker" with scenarios {
  with_server(() => {
    (sana, omar) = (add_person("sana", "caseworker"), add_person("omar", "caseworker"))
    donor = add_person("relief", "donor")
    repeating = sana.client.with_header("idempotency-key", "k")
    widow = add_widow(repeating).through(sana.client)
    family = widow.family
    (to_omar, to_sana) = (handover(omar), handover(sana))
    expect widow.mark("address").status() == 200

    expect omar.client.put("{family}/caseworker", to_omar).status() == 404
    expect sana.client.put("{family}/caseworker", handover(donor)).status() == 422
    expect sana.client.put("{family}/caseworker", to_omar).status() == 204
    expect sana.client.get(family).status() == 404
    expect not repeating.post("/families", `{"name":"Bibi"}`).contains("Bibi")
    expect omar.client.get("/families").text_at("families.0.name") == "Bibi"
    expect omar.client.get(family).json_at("private_details") == `["address"]`
    expect log_in("admin").put("{family}/caseworker", to_sana).status() == 204
  })
}
