// Adding and disabling people, and their passwords.
import tasks
import server/scenarios { anonymous, kill, set_disk_fault, start, wait }
import ../role { Role }
import ../scenes { add_person, add_widow, handover, log_in, with_server }

test "only an admin adds people, and only staff list them" with scenarios {
  with_server(() => {
    (sana, donor) = (add_person("sana", "caseworker").client, add_person("relief", "donor").client)
    new = `{"name":"eve","password":"a long password","role":"donor"}`
    expect anonymous().post("/people", new).status() == 401
    expect donor.post("/people", new).status() == 403
    expect sana.post("/people", new).status() == 403
    expect donor.get("/people").status() == 403

    people = sana.get("/people")
    expect people.int_at("people.size") == 3
    expect people.text_at("people.1.role") == "caseworker"
    expect people.text_at("people.2.role") == "donor"
  })
}

test "a disabled person is shut out at once" with scenarios {
  with_server(() => {
    (sana, donor) = (add_person("sana", "caseworker"), add_person("relief", "donor"))
    expect sana.client.delete("/people/{donor.id}").status() == 403
    expect log_in("admin").delete("/people/{sana.id}").status() == 204
    expect sana.client.get("/people").status() == 401
    expect anonymous().post("/login", "name=sana&password=sana+password", :form).status() == 403
  })
}

test "an admin can disable the first admin, and a restart doesn't undo it" with scenarios {
  with_server(() => {
    (first, second) = (log_in("admin"), add_person("zara", "admin"))
    path = "/people/{first.get("/people").text_at("people.0.id")}"
    expect second.client.put("{path}/password", `{"password":"a fresh password"}`).status() == 403
    expect second.client.delete(path).status() == 204
    expect first.get("/families").status() == 401

    kill()
    start([])
    expect anonymous().post("/login", "name=admin&password=admin+password", :form).status() == 403
    expect second.client.delete("/people/{second.id}").status() == 403
    expect second.client.get("/families").status() == 200
  })
}

test "an admin, and only an admin, can shut out anyone else" with scenarios {
  (callers_role, role) = (each(Role.all), each(Role.all))
  with_server(() => {
    (caller, person) = (add_person("zara", callers_role.name), add_person("omar", role.name))
    is_admin = callers_role is :admin
    expect caller.client.delete("/people/{caller.id}").status() == 403
    expect caller.client.delete("/people/nobody").status() == if is_admin { 404 } else { 403 }
    expect caller.client.delete("/people/{person.id}").status() == if is_admin { 204 } else { 403 }
    expect person.client.get("/shares").status() == if is_admin { 401 } else { 200 }
    expect caller.client.get("/shares").status() == 200
  })
}

test "however admins disable each other at once, one of them is left" with scenarios {
  count = each(2, 3)
  with_server(() => {
    admins = List.filled_by(count, at => add_person("admin_{at}", "admin"))
    first_id = admins[0].client.get("/people").text_at("people.0.id")
    expect admins[0].client.delete("/people/{first_id}").status() == 204

    // Each disables the next. With a slow disk, they're all signed in before any change is saved.
    set_disk_fault(each(scenarios.DiskFault.ok, :slow(1s)))
    statuses = simulate(only: [], () => tasks.map_index(count, at => {
      admins[at].client.delete("/people/{admins[(at + 1) % count].id}").status()
    }))

    expect statuses.sorted() == List.filled(count - 1, 204) + [401]
    expect admins.count(admin => admin.client.get("/families").status() == 200) == 1
  })
}

test "a person can replace the password that the admin gave them" with scenarios {
  with_server(() => {
    sana = add_person("sana", "caseworker").client
    change = `{"password":"sana password","new_password":"only mine now"}`
    expect sana.post("/password", change).status() == 200
    expect anonymous().post("/login", "name=sana&password=sana+password", :form).status() == 401
    expect anonymous().post("/login", "name=sana&password=only+mine+now", :form).status() == 200
  })
}

test "only an admin resets a forgotten password, which ends that person's sessions" with scenarios {
  with_server(() => {
    (sana, donor) = (add_person("sana", "caseworker").client, add_person("relief", "donor"))
    (path, reset) = ("/people/{donor.id}/password", `{"password":"a fresh password"}`)
    expect sana.put(path, reset).status() == 403
    expect log_in("admin").put(path, reset).status() == 204
    expect donor.client.get("/shares").status() == 401
    expect anonymous().post("/login", "name=relief&password=a+fresh+password", :form).status()
      == 200
  })
}

// Each step that takes her papers closer to somebody else.
type Grant = proposal | consent | handover

test "nothing is granted to someone who was disabled first, even just before" with scenarios {
  (grant, is_disabled_first) = (each(Grant.all), each(false, true))
  with_server(() => {
    (sana, admin) = (add_person("sana", "caseworker").client, log_in("admin"))
    (omar, donor) = (add_person("omar", "caseworker"), add_person("relief", "donor"))
    widow = add_widow(sana)
    widow.add_usual_papers()
    (id, person) = (widow.proposal_of(donor), if grant is :handover { omar } else { donor })

    // The second request arrives while the first is still being saved.
    set_disk_fault(:slow(2s))
    (disabled, granted) = tasks.all(
      () => {
        if not is_disabled_first { wait(1s) }
        admin.delete("/people/{person.id}")
      },
      () => {
        if is_disabled_first { wait(1s) }
        match grant {
          :proposal => widow.propose(donor)
          :consent => widow.consent(id)
          :handover => sana.put("{widow.family}/caseworker", handover(omar))
        }
      },
    )

    expect disabled.status() == 204
    expect if is_disabled_first { granted.status() == 422 } else { granted.status() < 300 }
  })
}
