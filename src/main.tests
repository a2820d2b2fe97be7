// These tests run the real server on a simulated network, disk and clock.
import json
import runtime
import tasks
import server/access_test { Customer }
import server/request_search
import server/scenarios {
  anonymous, becomes_true, checkpoint, count_files_containing, kill, power_loss, set_disk_fault,
  start, stored_rows, wait,
}
import server/two_worlds
import ./samples
import ./scenes {
  add_family, add_paper, add_person, add_widow, describe_photo, empty_list, leave_free, log_in,
  paper_ids, put_list, rate, read_pages, scan_of, today, tomorrow, usual_list, yesterday,
}

fn with_server(scene: fn()) {
  scenarios.run(main, settings: ["ADMIN_NAME=admin", "ADMIN_PASSWORD=admin password"], scene)
}

test "only an admin adds people, and only staff list them" with scenarios {
  with_server(() => {
    (sana, donor) = (add_person("sana", "caseworker").client, add_person("relief", "donor").client)
    new = `{"name":"eve","password":"a long password","role":"donor"}`
    expect anonymous().post("/people", new).status() == 401
    expect donor.post("/people", new).status() == 403
    expect sana.post("/people", new).status() == 403
    expect donor.get("/people").status() == 403

    people = sana.get("/people")
    expect people.int_at("people.size") == 3
    expect people.text_at("people.1.role") == "caseworker"
    expect people.text_at("people.2.role") == "donor"
  })
}

test "a disabled person is shut out at once" with scenarios {
  with_server(() => {
    (sana, donor) = (add_person("sana", "caseworker"), add_person("relief", "donor"))
    expect sana.client.delete("/people/{donor.id}").status() == 403
    expect log_in("admin").delete("/people/{sana.id}").status() == 204
    expect sana.client.get("/people").status() == 401
    expect anonymous().post("/login", "name=sana&password=sana+password", :form).status() == 403
  })
}

test "an admin can disable the first admin, and a restart doesn't undo it" with scenarios {
  with_server(() => {
    (first, second) = (log_in("admin"), add_person("zara", "admin"))
    path = "/people/{first.get("/people").text_at("people.0.id")}"
    expect second.client.put("{path}/password", `{"password":"a fresh password"}`).status() == 403
    expect second.client.delete(path).status() == 204
    expect first.get("/families").status() == 401

    kill()
    start([])
    expect anonymous().post("/login", "name=admin&password=admin+password", :form).status() == 403
    expect second.client.delete("/people/{second.id}").status() == 403
    expect second.client.get("/families").status() == 200
  })
}

test "an admin, and only an admin, can shut out anyone else" with scenarios {
  (callers_role, role) = (each(Role.all), each(Role.all))
  with_server(() => {
    (caller, person) = (add_person("zara", callers_role.name), add_person("omar", role.name))
    is_admin = callers_role is :admin
    expect caller.client.delete("/people/{caller.id}").status() == 403
    expect caller.client.delete("/people/nobody").status() == if is_admin { 404 } else { 403 }
    expect caller.client.delete("/people/{person.id}").status() == if is_admin { 204 } else { 403 }
    expect person.client.get("/shares").status() == if is_admin { 401 } else { 200 }
    expect caller.client.get("/shares").status() == 200
  })
}

test "however admins disable each other at once, one of them is left" with scenarios {
  count = each(2, 3)
  with_server(() => {
    admins = List.filled_by(count, at => add_person("admin_{at}", "admin"))
    first_id = admins[0].client.get("/people").text_at("people.0.id")
    expect admins[0].client.delete("/people/{first_id}").status() == 204

    // Each disables the next. With a slow disk, they're all signed in before any change is saved.
    set_disk_fault(each(scenarios.DiskFault.ok, :slow(1s)))
    statuses = simulate(only: [], () => tasks.map_index(count, at => {
      admins[at].client.delete("/people/{admins[(at + 1) % count].id}").status()
    }))

    expect statuses.sorted() == List.filled(count - 1, 204) + [401]
    expect admins.count(admin => admin.client.get("/families").status() == 200) == 1
  })
}

test "a person can replace the password that the admin gave them" with scenarios {
  with_server(() => {
    sana = add_person("sana", "caseworker").client
    change = `{"password":"sana password","new_password":"only mine now"}`
    expect sana.post("/password", change).status() == 200
    expect anonymous().post("/login", "name=sana&password=sana+password", :form).status() == 401
    expect anonymous().post("/login", "name=sana&password=only+mine+now", :form).status() == 200
  })
}

test "only an admin resets a forgotten password, which ends that person's sessions" with scenarios {
  with_server(() => {
    (sana, donor) = (add_person("sana", "caseworker").client, add_person("relief", "donor"))
    (path, reset) = ("/people/{donor.id}/password", `{"password":"a fresh password"}`)
    expect sana.put(path, reset).status() == 403
    expect log_in("admin").put(path, reset).status() == 204
    expect donor.client.get("/shares").status() == 401
    expect anonymous().post("/login", "name=relief&password=a+fresh+password", :form).status()
      == 200
  })
}

test "staff add a family once for each idempotency key, even across a crash" with scenarios {
  with_server(() => {
    sana = add_person("sana", "caseworker").client.with_header("idempotency-key", "k")
    id = sana.post("/families", `{"name":"Bibi"}`).text_at("id")
    kill()
    start([])
    expect sana.post("/families", `{"name":"Bibi"}`).text_at("id") == id
    expect anonymous().post("/families", `{"name":"Bibi"}`).status() == 401
    expect add_person("relief", "donor").client.post("/families", `{"name":"Bibi"}`).status() == 403
  })
}

test "a family is seen only by its caseworker and the admin" with scenarios {
  with_server(() => {
    (sana, omar) =
      (add_person("sana", "caseworker").client, add_person("omar", "caseworker").client)
    family = add_family(sana, "Bibi")
    _ = add_family(omar, "Noor")
    expect sana.get(family).text_at("name") == "Bibi"
    expect omar.get(family).status() == 404
    expect sana.get("/families").int_at("families.size") == 1

    admin = log_in("admin")
    first = admin.get("/families?limit=1")
    expect first.text_at("families.0.name") == "Bibi"
    expect admin.get("/families?from={first.text_at("next")}").text_at("families.0.name") == "Noor"
  })
}

fn handover(to: scenes.Person) -> Text { json.object().put("caseworker", to.id).finish() }

test "a family that's handed over is closed to its former caseworker" with scenarios {
  with_server(() => {
    (sana, omar) = (add_person("sana", "caseworker"), add_person("omar", "caseworker"))
    donor = add_person("relief", "donor")
    repeating = sana.client.with_header("idempotency-key", "k")
    family = add_family(repeating, "Bibi")
    (to_omar, to_sana) = (handover(omar), handover(sana))
    expect sana.client.put("{family}/private-details/address", "").status() == 200

    expect omar.client.put("{family}/caseworker", to_omar).status() == 404
    expect sana.client.put("{family}/caseworker", handover(donor)).status() == 422
    expect sana.client.put("{family}/caseworker", to_omar).status() == 204
    expect sana.client.get(family).status() == 404
    expect not repeating.post("/families", `{"name":"Bibi"}`).contains("Bibi")
    expect omar.client.get("/families").text_at("families.0.name") == "Bibi"
    expect omar.client.get(family).json_at("private_details") == `["address"]`
    expect log_in("admin").put("{family}/caseworker", to_sana).status() == 204
  })
}

test "a paper and its file outlast a power loss, until they're removed" with scenarios {
  with_server(() => {
    sana = add_person("sana", "caseworker").client
    family = add_family(sana, "Bibi")
    card = add_paper(sana, family, "card", ["identity"], ["her_cnic"], "2030-01-31")
    power_loss()
    start([])
    expect sana.get("{family}/papers").text_at("papers.0.expires") == "2030-01-31"
    file = sana.get("{family}/papers/{card}/file")
    expect file.body == scan_of("card") and file.header("content-type") == "application/pdf"

    expect sana.delete("{family}/papers/{card}").status() == 204
    expect sana.get("{family}/papers/{card}/file").status() == 404
    expect sana.get("{family}/papers").int_at("papers.size") == 0
  })
}

const card_json = `{"title":"card","proves":["identity"],"exposes":["her_cnic"],"expires":null}`

test "a paper's description has to be complete, and a family has at most 64" with scenarios {
  with_server(() => {
    sana = add_person("sana", "caseworker").client
    papers = "{add_family(sana, "Bibi")}/papers"
    slips = [
      (`,"expires":null`, ""),
      (`,"exposes":["her_cnic"]`, ""),
      (`["her_cnic"]`, "null"),
      ("exposes", "expose"),
      ("her_cnic", "CNIC"),
      (`["identity"]`, "[]"),
      ("null", `"2027-02-30"`),
    ]

    for (right, wrong) in slips {
      expect sana.post(papers, card_json.replace(right, wrong)).status() == 400
    }

    for _ in 0..64 { expect sana.post(papers, card_json).status() == 201 }
    expect sana.post(papers, card_json).text_at("error") == "too_many_papers"
  })
}

test "a name or a title of only white space is refused, as an empty one is" with scenarios {
  with_server(() => {
    sana = add_person("sana", "caseworker").client
    papers = "{add_family(sana, " Bibi ")}/papers"
    for blank in ["", "   ", "\t ", "\r\n", "\u{a0}\u{3000}", "\u{200c}"] {
      expect sana.post("/families", json.object().put("name", blank).finish()).status() == 400
      expect sana.post(papers, card_json.replace(`"card"`, json.quote(blank))).status() == 400
    }

    families = sana.get("/families")
    expect families.int_at("families.size") == 1 and families.text_at("families.0.name") == " Bibi "
    expect sana.get(papers).int_at("papers.size") == 0
  })
}

test "a paper gets one file, even when two are sent at once" with scenarios {
  with_server(() => {
    sana = add_person("sana", "caseworker").client
    papers = "{add_family(sana, "Bibi")}/papers"
    file = "{papers}/{sana.post(papers, card_json).text_at("id")}/file"
    expect sana.call_with_bytes("PUT", file, "<html>").status() == 415

    statuses = simulate(only: [], () => {
      tasks.map_index(2, i => sana.call_with_bytes("PUT", file, scan_of("{i}")).status())
    })

    expect statuses.sorted() == [204, 409]
    expect sana.get(file).body == scan_of(if statuses[0] == 204 { "0" } else { "1" })
  })
}

test "a photo reaches staff and donors the same way up, and without its camera's notes"
    with scenarios {
  with_server(() => {
    (sana, donor) = (add_person("sana", "caseworker").client, add_person("relief", "donor"))
    widow = add_widow(sana)
    widow.add_usual_papers()
    (photo, file) = describe_photo(sana, widow.family)
    parts = samples.jpeg_parts()
    taken = samples.jpeg_of(
      [samples.exif_segment(samples.camera_exif(6)), samples.xmp_segment()]
        + parts[..8]
        + [samples.segment(0xfe, samples.secret)]
        + parts[8..]
    ) + samples.thumbnail()
    expect sana.call_with_bytes("PUT", file, taken).status() == 204

    path = "/shares/{widow.share(donor, ["residence"])}/papers/{photo}"
    sent = donor.client.get(path)
    expect not sent.bytes().contains(samples.secret)
    expect sent.bytes() == samples.jpeg_of([samples.exif_segment(samples.bare_exif(6))] + parts)
    expect sent.header("content-type") == "image/jpeg" and sana.get(file).bytes() == sent.bytes()
    expect scenarios.count_writes_containing(samples.secret) == 0

    resuming =
      donor.client.with_header("if-range", sent.header("etag")).with_header("range", "bytes=100-")
    expect resuming.get(path).bytes() == sent.bytes()[100..]
  })
}

test "whatever was added to a picture, just the picture is stored" (photo: samples.Photo)
    with scenarios {
  with_server(() => {
    admin = log_in("admin")
    (_, file) = describe_photo(admin, add_family(admin, "Bibi"))
    (taken, stored) = photo.files()
    expect admin.call_with_bytes("PUT", file, taken).status() == 204
    expect admin.get(file).bytes() == stored
    expect scenarios.count_writes_containing(samples.secret) == 0
  })
}

test "a PNG and a WebP come back without their notes" with scenarios {
  with_server(() => {
    admin = log_in("admin")
    (family, exif, secret) = (add_family(admin, "Bibi"), samples.camera_exif(1), samples.secret)
    png_notes: List<List<u8>> = [
      samples.png_chunk("eXIf", exif),
      samples.png_chunk("tEXt", "Comment\0{secret}"),
      samples.png_chunk("iTXt", "Comment\0\0\0\0\0{secret}"),
    ]

    webp_notes: List<List<u8>> = [
      samples.webp_chunk("EXIF", exif),
      samples.webp_chunk("XMP ", secret),
    ]
    for (format, notes, media_type) in [
      (samples.Format.png, png_notes, "image/png"),
      (samples.Format.still_webp, webp_notes, "image/webp"),
    ] {
      (_, file) = describe_photo(admin, family)
      taken = format.file_of(format.parts() + notes)
      expect admin.call_with_bytes("PUT", file, taken).status() == 204
      expect admin.get(file).bytes() == format.file_of(format.parts())
      expect admin.get(file).header("content-type") == media_type
    }
  })
}

fn turned_photo() -> List<u8> {
  samples.jpeg_of([samples.exif_segment(samples.camera_exif(6))] + samples.jpeg_parts())
}

test "a broken picture is refused, and its paper still awaits a file" with scenarios {
  with_server(() => {
    (sana, omar) =
      (add_person("sana", "caseworker").client, add_person("omar", "caseworker").client)
    family = add_family(sana, "Bibi")
    (_, file) = describe_photo(sana, family)
    (keyed, half) = (sana.with_header("idempotency-key", "k"), turned_photo()[..190])
    expect omar.call_with_bytes("PUT", file, half).status() == 404
    refused = keyed.call_with_bytes("PUT", file, half)
    expect refused.status() == 422 and refused.text_at("error") == "bad_picture"
    expect sana.get("{family}/papers").json_at("papers.0.has_file") == "false"
    expect scenarios.count_writes_containing(samples.secret) == 0

    expect keyed.with_slow_body(5m)
        .with_timeout(10m)
        .call_with_bytes("PUT", file, turned_photo())
        .status()
      == 204
    expect sana.call_with_bytes("PUT", file, half).text_at("error") == "has_file"
  })
}

test "an upload is done once for its idempotency key" with scenarios {
  with_server(() => {
    sana = add_person("sana", "caseworker").client
    (family, keyed) = (add_family(sana, "Bibi"), sana.with_header("idempotency-key", "k"))
    ((id, file), (_, other_file)) = (describe_photo(sana, family), describe_photo(sana, family))
    statuses = simulate(only: [], () => {
      tasks.map_index(2, _ => keyed.call_with_bytes("PUT", file, turned_photo()).status())
    })

    expect statuses == [204, 204]
    for client in [sana, sana.with_header("idempotency-key", "another")] {
      expect client.call_with_bytes("PUT", file, turned_photo()).text_at("error") == "has_file"
    }

    expect keyed.call_with_bytes("PUT", file, scan_of("bill")).text_at("error") == "key_reused"
    expect keyed.call_with_bytes("PUT", other_file, turned_photo()).text_at("error") == "key_reused"
    expect sana.get(other_file).status() == 404

    expect sana.delete("{family}/papers/{id}").status() == 204
    expect keyed.call_with_bytes("PUT", file, turned_photo()).status() == 204
    expect becomes_true(1m, () => count_files_containing("ICC_PROFILE") == 0)
    expect sana.delete(family).status() == 204
    expect keyed.call_with_bytes("PUT", file, turned_photo()).text_at("error") == "already_done"
  })
}

test "whatever fails, an upload's repeat is confirmed just if its file is the one that's stored"
    with scenarios {
  set_time_limit(5m)
  has_rival = each(false, true)
  with_server(() => {
    admin = log_in("admin")
    (_, file) = describe_photo(admin, add_family(admin, "Bibi"))
    keyed = admin.with_header("idempotency-key", "k")
    _ = simulate(() => keyed.call_with_bytes("PUT", file, scan_of("first")))
    is_beaten = has_rival and admin.call_with_bytes("PUT", file, scan_of("rival")).status() == 204
    expect keyed.call_with_bytes("PUT", file, scan_of("first")).status()
      == if is_beaten { 409 } else { 204 }
    expect admin.get(file).body == scan_of(if is_beaten { "rival" } else { "first" })
  })
}

test "the least revealing set is proposed, from the papers that are valid that day" with scenarios {
  with_server(() => {
    (sana, donor) = (add_person("sana", "caseworker").client, add_person("relief", "donor"))
    widow = add_widow(sana)
    hers = widow.add_usual_papers()
    proposed = widow.propose(donor)
    expect proposed.status() == 201 and paper_ids(proposed) == [hers.card, hers.certificate]
    expect proposed.json_at("new_details") == `["her_cnic","husband_name"]`
    expect sana.get("/proposals/{proposed.text_at("id")}").body == proposed.body

    wait(10h)  // It's now just after midnight in Pakistan, and still the same day in UTC.
    expect paper_ids(widow.propose(donor)) == [hers.registration]
    expect paper_ids(sana.get("{widow.family}/proposals"), "proposals.0.papers")
      == [hers.registration]
  })
}

test "she is told every detail that a set exposes, and which of them are new" with scenarios {
  with_server(() => {
    (sana, donor) = (add_person("sana", "caseworker").client, add_person("relief", "donor"))
    widow = add_widow(sana)
    hers = widow.add_usual_papers()
    _ = add_paper(sana, widow.family, "slip", ["income"], ["employer", "her_cnic", "employer"])
    expect donor.download(widow.share(donor, ["identity"]), hers.card).status() == 200

    proposed = widow.propose(donor, ["identity", "widowhood", "income"])
    id = proposed.text_at("id")
    for shown in [proposed, sana.get("/proposals/{id}"), widow.consent(id)] {
      expect shown.json_at("exposes") == `["her_cnic","husband_name","employer"]`
      expect shown.json_at("new_details") == `["husband_name","employer"]`
    }
  })
}

test "facts that can't be proved are named, and nothing is proposed" with scenarios {
  with_server(() => {
    (sana, donor) = (add_person("sana", "caseworker").client, add_person("relief", "donor"))
    widow = add_widow(sana)
    widow.add_usual_papers()
    _ = add_paper(sana, widow.family, "slip", ["income"], [], "2027-02-28")
    expect sana.post("{widow.family}/papers", card_json.replace("identity", "no_file")).status()
      == 201

    refused = widow.propose(donor, ["identity", "income", "no_file", "income"])
    expect refused.status() == 422 and refused.text_at("error") == "unprovable"
    expect refused.json_at("gaps")
      == `[{"fact":"income","reason":"expired"},{"fact":"no_file","reason":"no_paper"}]`
    expect sana.get("{widow.family}/proposals").int_at("proposals.size") == 0
  })
}

test "a proposal is for an active donor, and needs a fact" with scenarios {
  with_server(() => {
    (sana, donor) = (add_person("sana", "caseworker"), add_person("relief", "donor"))
    widow = add_widow(sana.client)
    widow.add_usual_papers()
    expect widow.propose(donor, []).status() == 400
    expect widow.propose(sana).text_at("error") == "no_such_donor"
    expect log_in("admin").delete("/people/{donor.id}").status() == 204
    expect widow.propose(donor).text_at("error") == "no_such_donor"
  })
}

test "she can't consent for a donor who has been disabled, but can still say no" with scenarios {
  with_server(() => {
    (sana, donor) = (add_person("sana", "caseworker").client, add_person("relief", "donor"))
    widow = add_widow(sana)
    widow.add_usual_papers()
    (agreed, undecided) = (widow.share(donor), widow.proposal_of(donor))
    expect log_in("admin").delete("/people/{donor.id}").status() == 204

    refused = widow.consent(undecided)
    expect refused.status() == 422 and refused.text_at("error") == "no_such_donor"
    expect widow.status(undecided) == "awaiting_consent"
    expect widow.consent(agreed).text_at("error") == "consented"
    for id in [undecided, agreed] {
      expect widow.say_no(id).status() == 204
      expect widow.consent(id).text_at("error") == "withdrawn"
    }
  })
}

// Each step that takes her papers closer to somebody else.
type Grant = proposal | consent | handover

test "nothing is granted to someone who was disabled first, even just before" with scenarios {
  (grant, is_disabled_first) = (each(Grant.all), each(false, true))
  with_server(() => {
    (sana, admin) = (add_person("sana", "caseworker").client, log_in("admin"))
    (omar, donor) = (add_person("omar", "caseworker"), add_person("relief", "donor"))
    widow = add_widow(sana)
    widow.add_usual_papers()
    (id, person) = (widow.proposal_of(donor), if grant is :handover { omar } else { donor })

    // The second request arrives while the first is still being saved.
    set_disk_fault(:slow(2s))
    (disabled, granted) = tasks.all(
      () => {
        if not is_disabled_first { wait(1s) }
        admin.delete("/people/{person.id}")
      },
      () => {
        if is_disabled_first { wait(1s) }
        match grant {
          :proposal => widow.propose(donor)
          :consent => widow.consent(id)
          :handover => sana.put("{widow.family}/caseworker", handover(omar))
        }
      },
    )

    expect disabled.status() == 204
    expect if is_disabled_first { granted.status() == 422 } else { granted.status() < 300 }
  })
}

test "no paper that exposes a private detail is proposed" with scenarios {
  with_server(() => {
    (sana, donor) = (add_person("sana", "caseworker").client, add_person("relief", "donor"))
    widow = add_widow(sana)
    hers = widow.add_usual_papers()
    expect widow.mark("Husband_name").status() == 400
    expect widow.mark("husband_name").text_at("withheld_papers.0") == hers.certificate
    expect paper_ids(widow.propose(donor)) == [hers.registration]

    expect widow.mark("address").status() == 200
    expect widow.propose(donor).json_at("gaps") == `[{"fact":"widowhood","reason":"private"}]`

    expect widow.lift_mark("husband_name").status() == 204
    expect sana.get(widow.family).json_at("private_details") == `["address"]`
    expect paper_ids(widow.propose(donor)) == [hers.card, hers.certificate]
  })
}

test "a mark withholds a paper that proves the very thing" with scenarios {
  with_server(() => {
    (sana, donor) = (add_person("sana", "caseworker").client, add_person("relief", "donor"))
    widow = add_widow(sana)
    p = add_paper(sana, widow.family, "P", ["widowhood", "disability"], ["son_name"])
    q = add_paper(sana, widow.family, "Q", ["widowhood"], ["husband_name", "home_address"])
    first = widow.share(donor, ["widowhood"])
    expect paper_ids(sana.get("/proposals/{first}")) == [p]

    expect widow.mark("disability").json_at("withheld_papers") == json.encode([p])
    expect widow.status(first) == "lapsed" and donor.download(first, p).status() == 404
    expect paper_ids(widow.propose(donor, ["widowhood"])) == [q]
    refused = widow.propose(donor, ["disability"])
    expect refused.status() == 422
    expect refused.json_at("gaps") == `[{"fact":"disability","reason":"private"}]`

    expect widow.lift_mark("disability").status() == 204
    expect widow.status(first) == "lapsed"
    again = widow.propose(donor, ["widowhood"])
    expect paper_ids(again) == [p] and again.text_at("status") == "awaiting_consent"
    for field in ["exposes", "new_details"] { expect again.json_at(field) == `["son_name"]` }
  })
}

test "consent is recorded once, and a withdrawal is final" with scenarios {
  with_server(() => {
    (sana, donor) = (add_person("sana", "caseworker"), add_person("relief", "donor"))
    widow = add_widow(sana.client)
    widow.add_usual_papers()
    id = widow.proposal_of(donor)
    expect widow.status(id) == "awaiting_consent"
    expect widow.consent(id, " ").status() == 400
    expect widow.through(donor.client).consent(id).status() == 403
    expect widow.consent(id).text_at("consent.recorded_by") == sana.id
    expect widow.consent(id).text_at("error") == "consented"

    for _ in 0..2 { expect widow.say_no(id).status() == 204 }

    expect widow.status(id) == "withdrawn"
    expect widow.consent(id).text_at("error") == "withdrawn"
  })
}

test "a withdrawal closes every set that she had agreed to for that donor" with scenarios {
  with_server(() => {
    sana = add_person("sana", "caseworker").client
    (relief, trust) = (add_person("relief", "donor"), add_person("trust", "donor"))
    widow = add_widow(sana)
    hers = widow.add_usual_papers()
    (slip, letter) = (widow.add(:pay_slip), widow.add(:school_letter))
    a = widow.share(relief, ["widowhood"])
    b = widow.share(relief, ["widowhood", "income"])
    c = widow.share(relief, ["children"])
    d = widow.share(trust, ["widowhood"])
    e = widow.proposal_of(relief, ["income"])

    expect widow.say_no(b).status() == 204
    for (id, paper) in [(a, hers.certificate), (b, hers.certificate), (b, slip), (c, letter)] {
      expect relief.download(id, paper).status() == 404
      expect widow.status(id) == "withdrawn"
      expect sana.get("/proposals/{id}").json_at("withdrawal")
        == sana.get("/proposals/{b}").json_at("withdrawal")
    }

    expect relief.client.get("/shares").int_at("shares.size") == 0
    expect widow.status(d) == "consented" and widow.status(e) == "awaiting_consent"

    expect widow.consent(e).status() == 200
    for id in [b, a] { expect widow.say_no(id).status() == 204 }

    expect widow.status(e) == "consented"
      and relief.download(e, slip).body == scan_of("Bibi pay_slip")
  })
}

test "refusing a wider set closes just that, and a withdrawal from a lapsed set closes the others"
    with scenarios {
  with_server(() => {
    (sana, relief) = (add_person("sana", "caseworker").client, add_person("relief", "donor"))
    widow = add_widow(sana)
    widow.add_usual_papers()
    (_, letter) = (widow.add(:pay_slip), widow.add(:school_letter))
    a = widow.share(relief, ["widowhood"])
    b = widow.proposal_of(relief, ["widowhood", "income"])
    c = widow.share(relief, ["children"])

    expect widow.say_no(b).status() == 204
    expect [a, b, c].map(id => widow.status(id)) == ["consented", "withdrawn", "consented"]
    expect widow.remove(letter).status() == 204
    expect widow.status(c) == "lapsed"
    expect widow.say_no(c).status() == 204
    expect [a, b, c].all(id => widow.status(id) == "withdrawn")
  })
}

// An `undecided` set has a paper that she hasn't agreed to give, and a twin has none.
type History = undecided | twin | agreed | lapsed_twin | lapsed_agreed | refused | withdrawn

test "of all the sets in the vault, saying no changes just the ones that it should" with scenarios {
  chosen = each(History.all)
  with_server(() => {
    sana = add_person("sana", "caseworker").client
    donors = [add_person("relief", "donor"), add_person("trust", "donor")]
    widows = [add_widow(sana), add_widow(sana, "Noor")]
    for widow in widows { widow.add_usual_papers() }

    // Each history gets two sets for one family and donor, and one for another of each. The
    // withdrawn ones come first, or they would close the rest.
    var sets = List<(Text, History, Bool)>()
    for history in History.all.reversed() {
      for (family, donor) in [(0, 0), (0, 0), (0, 1), (1, 0)] {
        fact = match history {
          :undecided => "widowhood"
          :lapsed_twin | :lapsed_agreed => "identity"
          else => "children"
        }

        id = widows[family].proposal_of(donors[donor], [fact])
        if history is :agreed | :lapsed_agreed | :withdrawn { _ = widows[family].consent(id) }
        if history is :refused | :withdrawn { _ = widows[family].say_no(id) }
        sets.push((id, history, family == 0 and donor == 0))
      }
    }

    wait(10h)  // Her card expires.
    before = sets.map(set => sana.get("/proposals/{set.0}").body)
    target = sets.first_where(set => set.1 == chosen)?.0 else panic("every history has sets")
    expect widows[0].say_no(target).status() == 204
    record = sana.get("/proposals/{target}").json_at("withdrawal")
    for at, (id, history, is_same_pair) in sets {
      now = sana.get("/proposals/{id}")
      closes = if id == target {
        chosen is not :refused | :withdrawn
      } else {
        is_same_pair
          and history is :agreed
          and chosen is :twin | :agreed | :lapsed_twin | :lapsed_agreed
      }

      if closes {
        expect now.text_at("status") == "withdrawn" and now.json_at("withdrawal") == record
      } else {
        expect now.body == before[at]
      }
    }
  })
}

test "withdrawals and a consent that race are each done whole" with scenarios {
  with_server(() => {
    (sana, donor) = (add_person("sana", "caseworker").client, add_person("relief", "donor"))
    (widow, admin) = (add_widow(sana), log_in("admin"))
    widow.add_usual_papers()
    ids = [widow.share(donor), widow.share(donor), widow.proposal_of(donor)]
    statuses = simulate(only: [], () => tasks.map_index(3, i => match i {
      0 => widow.say_no(ids[0]).status()
      1 => widow.through(admin).say_no(ids[1]).status()
      else => widow.consent(ids[2]).status()
    }))

    records = ids.map(id => sana.get("/proposals/{id}").json_at("withdrawal"))
    expect statuses == [204, 204, 200] and records[0] != "null" and records[1] == records[0]
    expect records[2] == if widow.status(ids[2]) == "consented" { "null" } else { records[0] }
  })
}

test "she can't consent to a set that has gone stale" with scenarios {
  with_server(() => {
    (sana, donor) = (add_person("sana", "caseworker").client, add_person("relief", "donor"))
    widow = add_widow(sana)
    widow.add_usual_papers()
    (with_card, with_registration) =
      (widow.proposal_of(donor), widow.proposal_of(donor, ["children"]))

    expect widow.mark("address").status() == 200
    expect widow.lift_mark("address").status() == 204
    expect widow.consent(with_registration).text_at("error") == "lapsed"
    expect widow.status(with_card) == "awaiting_consent"
    expect widow.status(widow.share(donor, ["children"])) == "consented"

    wait(10h)
    expect widow.consent(with_card).text_at("error") == "lapsed"
  })
}

test "after her consent, that donor can download that set and nothing else" with scenarios {
  with_server(() => {
    (sana, donor) = (add_person("sana", "caseworker").client, add_person("relief", "donor"))
    (widow, other_donor) = (add_widow(sana), add_person("trust", "donor"))
    hers = widow.add_usual_papers()
    id = widow.proposal_of(donor)
    expect donor.download(id, hers.card).status() == 404
    expect donor.client.get("/shares").int_at("shares.size") == 0

    expect widow.consent(id).status() == 200
    expect paper_ids(donor.client.get("/shares"), "shares.0.papers")
      == [hers.card, hers.certificate]
    expect donor.download(id, hers.card).body == scan_of("Bibi card")
    expect donor.download(id, hers.certificate).body == scan_of("Bibi certificate")

    unknown = donor.download("nothing", "nothing")
    for refused in [donor.download(id, hers.registration), other_donor.download(id, hers.card)] {
      expect refused.status() == 404 and refused.body == unknown.body
    }

    expect other_donor.client.get("/shares").int_at("shares.size") == 0
    expect donor.client.get("{widow.family}/papers/{hers.registration}/file").status() == 403
  })
}

test "a donor isn't told names, titles, details or facts that they didn't ask about"
    with scenarios {
  with_server(() => {
    (sana, donor) = (add_person("sana", "caseworker").client, add_person("relief", "donor"))
    widow = add_widow(sana)
    hers = widow.add_usual_papers()
    id = widow.share(donor, ["children"])
    shares = donor.client.get("/shares")
    expect shares.json_at("shares.0.papers.0.proves") == `["children"]`
    for secret in ["Bibi", "registration", "widowhood", "address"] {
      expect not shares.contains(secret)
    }

    expect donor.download(id, hers.registration)
      .header("content-disposition")
      .contains("{hers.registration}.pdf")
  })
}

type Setback = withdrawal | private_mark | lifted_mark | removal | expiry

test "the whole set is closed once she withdraws, or one of its papers can't be shared"
    with scenarios {
  setback = each(Setback.all)
  with_server(() => {
    (sana, donor) = (add_person("sana", "caseworker").client, add_person("relief", "donor"))
    widow = add_widow(sana)
    hers = widow.add_usual_papers()
    id = widow.share(donor)
    expect donor.download(id, hers.card).status() == 200
    match setback {
      :withdrawal => expect widow.say_no(id).status() == 204
      :private_mark => expect widow.mark("her_cnic").status() == 200
      :lifted_mark => expect widow.mark("her_cnic").status() == 200
        and widow.lift_mark("her_cnic").status() == 204
      :removal => expect widow.remove(hers.card).status() == 204
      :expiry => wait(10h)
    }

    power_loss()
    start([])
    for paper in [hers.card, hers.certificate] { expect donor.download(id, paper).status() == 404 }

    expect donor.client.get("/shares").int_at("shares.size") == 0
  })
}

test "what a donor has downloaded is allowed for, for that donor and that family only"
    with scenarios {
  with_server(() => {
    (sana, donor) = (add_person("sana", "caseworker").client, add_person("relief", "donor"))
    (widow, neighbor) = (add_widow(sana), add_widow(sana, "Noor"))
    hers = widow.add_usual_papers()
    neighbors = neighbor.add_usual_papers()
    id = widow.share(donor, ["children"])
    expect paper_ids(widow.propose(donor)) == [hers.card, hers.certificate]

    expect donor.download(id, hers.registration).status() == 200
    again = widow.propose(donor)
    expect paper_ids(again) == [hers.registration] and again.json_at("new_details") == "[]"
    expect paper_ids(widow.propose(add_person("trust", "donor"))) == [hers.card, hers.certificate]
    expect paper_ids(neighbor.propose(donor)) == [neighbors.card, neighbors.certificate]

    // The donor can't unsee it.
    expect widow.say_no(id).status() == 204
    expect widow.remove(hers.registration).status() == 204
    expect widow.propose(donor).json_at("new_details") == `["husband_name"]`
    expect sana.get("{widow.family}/disclosures").text_at("disclosures.0.paper")
      == hers.registration
  })
}

test "a download that's answered without the paper doesn't count as seen" with scenarios {
  with_server(() => {
    (sana, donor) = (add_person("sana", "caseworker").client, add_person("relief", "donor"))
    widow = add_widow(sana)
    hers = widow.add_usual_papers()
    path = "/shares/{widow.share(donor, ["children"])}/papers/{hers.registration}"
    expect not donor.client.with_header("if-none-match", "*").get(path).contains("%PDF")

    proposed = widow.propose(donor)
    expect paper_ids(proposed) == [hers.card, hers.certificate]
    expect proposed.json_at("new_details") == `["her_cnic","husband_name"]`
  })
}

// Each is a request's headers. TAG stands for the scan's ETag, which the donor might have been
// told.
fn ways_to_ask() -> List<List<(Text, Text)>> {
  var ways: List<List<(Text, Text)>> = [[]]
  for name in ["if-match", "if-none-match", "if-range"] {
    for value in ["*", "TAG", `"another"`] { ways.push([(name, value)]) }
  }

  for name in ["if-modified-since", "if-unmodified-since", "if-range"] {
    for date in ["Sat, 01 Jan 2000 00:00:00 GMT", "Sat, 01 Jan 2050 00:00:00 GMT"] {
      ways.push([(name, date)])
    }
  }

  ways + ["bytes=0-4", "bytes=9999-"].flat_map(range => ways.map(way => way + [("range", range)]))
}

test "however a donor asks for a paper, it's recorded just if some of it is sent" with scenarios {
  with_server(() => {
    (sana, donor) = (add_person("sana", "caseworker").client, add_person("relief", "donor"))
    for headers in ways_to_ask() {
      widow = add_widow(sana)
      hers = widow.add_usual_papers()
      tag = sana.get("{widow.family}/papers/{hers.card}/file").header("etag")
      var client = donor.client
      for (name, value) in headers { client = client.with_header(name, value.replace("TAG", tag)) }

      path = "/shares/{widow.share(donor)}/papers/{hers.card}"
      was_sent = client.get(path).body.starts_with("%PDF")
      recorded = sana.get("{widow.family}/disclosures").int_at("disclosures.size")
      expect (headers, recorded) == (headers, if was_sent { 1 } else { 0 })

      // They can still have it, and can resume a download that broke off.
      expect donor.client.get(path).body == scan_of("Bibi card")
      resuming = donor.client.with_header("if-range", tag).with_header("range", "bytes=9-")
      expect resuming.get(path).body == "the scan of Bibi card"
    }
  })
}

test "whatever fails, a paper that's sent is recorded, and a withdrawal that's confirmed holds"
    with scenarios {
  set_time_limit(5m)
  with_server(() => {
    (sana, donor) = (add_person("sana", "caseworker").client, add_person("relief", "donor"))
    widow = add_widow(sana)
    hers = widow.add_usual_papers()
    id = widow.share(donor)
    replies = simulate(() => tasks.map_index(3, i => {
      if i < 2 { donor.download(id, hers.card) } else { widow.say_no(id) }
    }))

    if replies[..2].any(reply => reply.body.starts_with("%PDF")) {
      expect sana.get("{widow.family}/disclosures").int_at("disclosures.size") == 1
    }

    if replies[2].end is :status(204) { expect donor.download(id, hers.card).status() == 404 }
  })
}

test "a mark that races with a search leaves no open proposal that exposes it" with scenarios {
  with_server(() => {
    (sana, donor) = (add_person("sana", "caseworker").client, add_person("relief", "donor"))
    widow = add_widow(sana)
    hers = widow.add_usual_papers()
    replies = simulate(only: [], () => tasks.map_index(2, i => {
      if i == 0 { widow.propose(donor) } else { widow.mark("husband_name") }
    }))

    proposed = replies[0]
    expect replies[1].status() == 200
    if proposed.status() != 201 {
      expect proposed.text_at("error") == "changed"
    } else {
      expect proposed.text_at("status") == "awaiting_consent"  // It was safe when it was saved.
      is_exposed = paper_ids(proposed).has(hers.certificate)
      expect widow.status(proposed.text_at("id"))
        == if is_exposed { "lapsed" } else { "awaiting_consent" }
    }
  })
}

type Interruption = new_mark | removed_paper | new_scan | first_download | other_family

test "a search is refused if what it relied on changes before it's saved" with scenarios {
  interruption = each(Interruption.all)
  with_server(() => {
    (sana, donor) = (add_person("sana", "caseworker").client, add_person("relief", "donor"))
    (widow, neighbor) = (add_widow(sana), add_widow(sana, "Noor"))
    hers = widow.add_usual_papers()
    (share, papers) = (widow.share(donor, ["children"]), "{widow.family}/papers")
    letter =
      sana.post(papers, card_json.replace(`"identity"`, `"identity","widowhood"`)).text_at("id")

    // A read doesn't see a change until it's on the disk. So the search starts from the old
    // records, and its own change comes second.
    set_disk_fault(:slow(2s))
    (other, searched) = tasks.all(
      () => match interruption {
        :new_mark => widow.mark("husband_name")
        :removed_paper => sana.delete("{papers}/{hers.certificate}")
        :new_scan => sana.call_with_bytes("PUT", "{papers}/{letter}/file", scan_of("letter"))
        :first_download => donor.download(share, hers.registration)
        :other_family => neighbor.mark("husband_name")
      },
      () => {
        wait(if interruption is :new_scan { 5s } else { 1s })  // An upload syncs its file first.
        widow.propose(donor)
      },
    )

    set_disk_fault(:ok)
    expect other.status() == if interruption is :removed_paper | :new_scan { 204 } else { 200 }
    if interruption is :other_family {
      expect paper_ids(searched) == [hers.card, hers.certificate]
      return
    }

    expect searched.status() == 409 and searched.text_at("error") == "changed"
    expect sana.get("{widow.family}/proposals").int_at("proposals.size") == 1
    expect paper_ids(widow.propose(donor))
      == [if interruption is :new_scan { letter } else { hers.registration }]
  })
}

test "erasing a family closes its shares, and leaves other families alone" with scenarios {
  with_server(() => {
    (sana, donor) = (add_person("sana", "caseworker").client, add_person("relief", "donor"))
    (widow, neighbor) = (add_widow(sana), add_widow(sana, "Noor"))
    hers = widow.add_usual_papers()
    neighbors = neighbor.add_usual_papers()
    (id, neighbors_id) = (widow.share(donor), neighbor.share(donor))
    expect donor.download(id, hers.card).status() == 200

    expect sana.delete(widow.family).status() == 204
    for path in [widow.family, "/proposals/{id}"] { expect sana.get(path).status() == 404 }
    expect donor.download(id, hers.card).status() == 404
    expect donor.download(neighbors_id, neighbors.card).body == scan_of("Noor card")
  })
}

type Aftermath = quiet | killed | power_cut

fn Aftermath.happen(self) {
  match self {
    :quiet => return
    :killed => kill()
    :power_cut => power_loss()
  }

  start([])
}

test "a removed paper's scan leaves the data folder, and no other does" with scenarios {
  aftermath = each(Aftermath.all)
  with_server(() => {
    (sana, donor) = (add_person("sana", "caseworker").client, add_person("relief", "donor"))
    widow = add_widow(sana)
    hers = widow.add_usual_papers()
    expect donor.download(widow.share(donor), hers.card).status() == 200
    expect count_files_containing(scan_of("Bibi card")) == 1

    expect widow.remove(hers.card).status() == 204
    aftermath.happen()
    expect becomes_true(1m, () => count_files_containing(scan_of("Bibi card")) == 0)
    expect count_files_containing(scan_of("Bibi certificate")) == 1
  })
}

test "an erased family's scans leave the data folder at once, and its records within a day"
    with scenarios {
  aftermath = each(Aftermath.all)
  with_server(() => {
    (sana, donor) = (add_person("sana", "caseworker").client, add_person("relief", "donor"))
    (widow, since) = (add_widow(sana, "Noor"), checkpoint())
    hers = widow.add_usual_papers()
    erased = add_widow(sana, "Zainab")
    erased_papers = erased.add_usual_papers()
    _ = add_paper(sana, erased.family, "slip", ["her_income"], ["her_employer"])
    expect erased.mark("her_illness").status() == 200
    expect rate(sana, erased.family, "her_caste", "grave").status() == 204
    expect donor.download(erased.share(donor), erased_papers.card).status() == 200
    texts = ["Zainab", "her_income", "her_employer", "her_illness", "her_caste", "thumbprint"]
    for text in texts {
      expect count_files_containing(text) > 0 and not since.was_logged(text)
    }

    expect count_files_containing("%PDF") == 7

    expect sana.delete(erased.family).status() == 204
    aftermath.happen()
    expect becomes_true(1m, () => count_files_containing("%PDF") == 3)
    wait(24h)
    for text in texts { expect count_files_containing(text) == 0 }
    expect sana.get("{widow.family}/papers/{hers.card}/file").body == scan_of("Noor card")
  })
}

test "an admin who repeats a request isn't sent an erased family's records" with scenarios {
  with_server(() => {
    (sana, donor) = (add_person("sana", "caseworker").client, add_person("relief", "donor"))
    widow = add_widow(sana, "Zainab")
    widow.add_usual_papers()
    as_admin = widow.through(log_in("admin").with_header("idempotency-key", "k"))
    id = widow.proposal_of(donor)
    expect as_admin.consent(id).contains("Zainab certificate")

    expect sana.delete(widow.family).status() == 204
    expect not as_admin.consent(id).contains("Zainab certificate")
  })
}

type Writer = caseworker | former_caseworker | first_admin | second_admin

test "whoever wrote to a family, no repeat shows any of it once it's erased" with scenarios {
  (writer, is_erased_by_admin) = (each(Writer.all), each(false, true))
  with_server(() => {
    (sana, omar) = (add_person("sana", "caseworker"), add_person("omar", "caseworker"))
    (admin, donor) = (log_in("admin"), add_person("relief", "donor"))
    client = match writer {
      :caseworker | :former_caseworker => sana.client
      :first_admin => admin
      :second_admin => add_person("zara", "admin").client
    }

    new_family = `{"name":"Zainab"}`
    creator = client.with_header("idempotency-key", "new")
    family = "/families/{creator.post("/families", new_family).text_at("id")}"
    expect client.put("{family}/caseworker", handover(sana)).status() == 204
    card = add_paper(client, family, "Zainab card", ["identity"], ["her_cnic"])
    ask = json.object().put("donor", donor.id).put("required", ["identity"]).finish()
    id = client.post("{family}/proposals", ask).text_at("id")

    // These are the other writes whose replies have a body.
    writes: List<(Text, Text, Text)> = [
      ("POST", "{family}/papers", card_json),
      ("POST", "{family}/proposals", ask),
      ("POST", "/proposals/{id}/consent", `{"statement":"thumbprint"}`),
      ("PUT", "{family}/private-details/her_cnic", ""),
      ("PUT", "{family}/papers/{card}/expires", `{"expires":null}`),
    ]

    for (method, path, body) in writes {
      keyed = client.with_header("idempotency-key", path)
      first = keyed.call(method, path, body)
      expect first.status() < 300 and keyed.call(method, path, body).body == first.body
    }

    keeper = if writer is :former_caseworker { omar } else { sana }
    expect admin.put("{family}/caseworker", handover(keeper)).status() == 204
    eraser = if is_erased_by_admin { admin } else { keeper.client }
    expect eraser.delete(family).status() == 204

    expect creator.post("/families", new_family).text_at("error") == "already_done"
    for (method, path, body) in writes {
      // A proposal's search opens the family before its key is looked at.
      expect client.with_header("idempotency-key", path).call(method, path, body).text_at("error")
        == if path.ends_with("/proposals") { "not_found" } else { "already_done" }
    }
  })
}

test "a reply that was kept for an idempotency key is gone two days after an erasure"
    with scenarios {
  with_server(() => {
    sana = add_person("sana", "caseworker").client
    repeating = sana.with_header("idempotency-key", "k")
    expect sana.delete(add_family(repeating, "Zainab")).status() == 204
    expect repeating.post("/families", `{"name":"Zainab"}`).text_at("error") == "already_done"
    expect count_files_containing("Zainab") > 0
    wait(48h)
    expect count_files_containing("Zainab") == 0
  })
}

test "a file that's refused isn't kept" with scenarios {
  with_server(() => {
    sana = add_person("sana", "caseworker").client
    papers = "{add_family(sana, "Bibi")}/papers"
    paper = "{papers}/{sana.post(papers, card_json).text_at("id")}"

    // The paper is removed while its scan is still on the way.
    (uploaded, removed) = tasks.all(
      () => sana.with_slow_body(4s).call_with_bytes("PUT", "{paper}/file", scan_of("card")),
      () => {
        wait(2s)
        sana.delete(paper)
      },
    )

    expect removed.status() == 204 and uploaded.status() == 404
    expect becomes_true(1m, () => count_files_containing(scan_of("card")) == 0)
  })
}

test "a family has at most 2,000 proposals, and each is on one page, newest first" with scenarios {
  set_time_limit(5m)
  with_server(() => {
    (sana, donor) = (add_person("sana", "caseworker").client, add_person("relief", "donor"))
    (widow, neighbor) = (add_widow(sana), add_widow(sana, "Noor"))
    widow.add_usual_papers()
    neighbor.add_usual_papers()
    neighbors_id = neighbor.proposal_of(donor)
    ids = List.filled_by(2_000, _ => widow.proposal_of(donor))
    refused = widow.propose(donor)
    expect refused.status() == 409 and refused.text_at("error") == "too_many_proposals"

    pages = read_pages(sana, "{widow.family}/proposals", 200)
    expect pages.size == 10 and pages.join([]) == ids.reversed()
    expect sana.get("{widow.family}/proposals").int_at("proposals.size") == 50
    for limit in [0, 201] {
      expect sana.get("{widow.family}/proposals?limit={limit}").status() == 400
    }

    expect read_pages(sana, "{neighbor.family}/proposals", 200) == [[neighbors_id]]

    // The limit is the family's own, and doesn't stop her from deciding about those that she has.
    expect neighbor.propose(donor).status() == 201
    expect widow.consent(ids[0]).status() == 200
    expect widow.say_no(ids[0]).status() == 204
    expect sana.delete(widow.family).status() == 204
    expect stored_rows("proposals").size == 2
  })
}

test "a donor's pages have each open share once, whatever has closed around them" with scenarios {
  with_server(() => {
    (sana, donor) = (add_person("sana", "caseworker").client, add_person("relief", "donor"))
    (widow, other_donor) = (add_widow(sana), add_person("trust", "donor"))
    widow.add_usual_papers()

    // Each open share has closed ones on both sides. Those with her card lapse at midnight. One is
    // a neighbor's, so that it can be withdrawn alone.
    var open = List<Text>(), lapsing = List<Text>()
    for round in 0..6 {
      owner = if round == 4 { add_widow(sana, "Noor") } else { widow }
      if round == 4 { owner.add_usual_papers() }
      if round > 0 { open.insert(0, owner.proposal_of(donor, ["children"])) }

      for _ in 0..3 { lapsing.push(widow.proposal_of(donor, ["identity"])) }

      _ = widow.propose(donor, ["children"])
      _ = widow.share(other_donor, ["children"])
      expect widow.say_no(widow.share(donor, ["children"])).status() == 204
    }

    for id in open + lapsing { expect widow.consent(id).status() == 200 }
    expect read_pages(donor.client, "/shares", 200)[0].size == 23
    wait(10h)
    for limit in [1, 2, 5, 6] {
      expect read_pages(donor.client, "/shares", limit) == open.chunks(limit).map(ids => copy ids)
    }

    // A cursor still works after its own share has closed.
    next = donor.client.get("/shares?limit=2").text_at("next")
    expect widow.say_no(open[1]).status() == 204
    expect donor.client.get("/shares?limit=2&from={next}").text_at("shares.0.id") == open[2]

    expect widow.mark("address").status() == 200
    expect donor.client.get("/shares?limit=1").body == `{"shares":[],"next":null}`
  })
}

test "a family's pages of disclosures have each donor's first download of each paper"
    with scenarios {
  with_server(() => {
    sana = add_person("sana", "caseworker").client
    donors = [add_person("relief", "donor"), add_person("trust", "donor")]
    widows = ["Amina", "Bibi", "Noor"].map(name => add_widow(sana, name))
    papers = widows.map(widow => widow.add_usual_papers())
    for at, widow in widows {
      for donor in donors {
        id = widow.share(donor)
        for paper in [papers[at].certificate, papers[at].card, papers[at].certificate] {
          expect donor.download(id, paper).status() == 200
        }
      }
    }

    (path, card, certificate) =
      ("{widows[1].family}/disclosures", papers[1].card, papers[1].certificate)
    (relief, trust) = (donors[0].id, donors[1].id)
    expect read_pages(sana, path, 3, "donor") == [[relief, relief, trust], [trust]]
    expect read_pages(sana, path, 3, "paper") == [[card, certificate, card], [certificate]]
    expect read_pages(sana, path, 2, "details.0")
      == [["her_cnic", "husband_name"], ["her_cnic", "husband_name"]]

    // Another family's cursor gives this one's first page, and none of the other's rows.
    next = sana.get("{widows[0].family}/disclosures?limit=1").text_at("next")
    expect sana.get("{path}?from={next}").body == sana.get(path).body
  })
}

test "an admin replaces the fund's list whole, and staff read it" with scenarios {
  with_server(() => {
    (sana, donor) = (add_person("sana", "caseworker").client, add_person("relief", "donor").client)
    for client in [sana, donor] {
      for body in [usual_list, "nonsense"] { expect client.put("/labels", body).status() == 403 }
    }

    expect sana.get("/labels").body == empty_list
    put_list(usual_list)
    power_loss()
    start([])
    expect sana.get("/labels").body == usual_list and donor.get("/labels").status() == 403
    for list in [`{"labels":{"caste":"grave","village":"serious"}}`, empty_list] {
      put_list(list)
      expect sana.get("/labels").body == list
    }
  })
}

fn list_of(count: Size) -> Text {
  labels = List.filled_by(count, at => json.quote("{at}_".pad_end(64, 'x')) + `:"serious"`)
  `{"labels":{` + labels.sorted().join(",") + "}}"
}

test "a bad list is refused, and changes nothing" with scenarios {
  with_server(() => {
    admin = log_in("admin")
    put_list(list_of(500))
    bad_labels = [
      `{"village":"high"}`,
      `{"village":"Mild"}`,
      `{"village":null}`,
      `{"village":0}`,
      `{"sect":"grave","Village":"mild"}`,
      `{"":"mild"}`,
      `{"village":"mild","village":"mild"}`,
      `{"village":"mild","\u0076illage":"grave"}`,
      `[["village","mild"]]`,
      "[]",
      "null",
    ]

    for body in bad_labels.map(labels => `{"labels":` + labels + "}") + ["\{}", list_of(501)] {
      expect (body, admin.put("/labels", body).status()) == (body, 400)
    }

    expect admin.get("/labels").body == list_of(500)
  })
}

test "her ratings are kept until they're removed, and only her staff can change them"
    with scenarios {
  with_server(() => {
    (sana, omar) =
      (add_person("sana", "caseworker").client, add_person("omar", "caseworker").client)
    (family, donor) = (add_family(sana, "Bibi"), add_person("relief", "donor").client)
    expect sana.get(family).json_at("ratings") == "\{}"
    for (label, level) in [("village", "mild"), ("sect", "mild"), ("village", "grave")] {
      expect rate(sana, family, label, level).status() == 204
    }

    expect rate(log_in("admin"), family, "caste", "serious").status() == 204
    expect rate(sana, family, "Village", "mild").status() == 400
    expect rate(sana, family, "village", "high").status() == 400
    expect sana.put("{family}/ratings/village", "\{}").status() == 400
    for (outsider, status) in [(omar, 404), (donor, 403)] {
      expect rate(outsider, family, "village", "mild").status() == status
      expect outsider.delete("{family}/ratings/village").status() == status
    }

    power_loss()
    start([])
    expect sana.get(family).json_at("ratings")
      == `{"village":"grave","sect":"mild","caste":"serious"}`
    for _ in 0..2 {
      expect sana.delete("{family}/ratings/village").status() == 204
    }

    expect sana.get(family).json_at("ratings") == `{"sect":"mild","caste":"serious"}`
  })
}

test "past 256 ratings a new one is refused, and she can still change the others" with scenarios {
  with_server(() => {
    admin = log_in("admin")
    widow = add_widow(admin)
    family = widow.family
    for at in 0..256 {
      expect rate(admin, family, "detail_{at}", "mild").status() == 204
    }

    refused = rate(admin, family, "one_more", "grave")
    expect refused.status() == 409 and refused.text_at("error") == "too_many_details"
    expect rate(admin, family, "detail_0", "grave").status() == 204
    expect widow.mark("one_more").status() == 200
    expect admin.delete("{family}/ratings/detail_1").status() == 204
    expect rate(admin, family, "one_more", "grave").status() == 204
  })
}

fn unknown_labels(reply: scenarios.Reply) -> Text {
  expect reply.status() == 422 and reply.text_at("error") == "unknown_label"
  reply.json_at("labels")
}

test "a label that's neither listed nor hers is refused, after access and before any gaps"
    with scenarios {
  with_server(() => {
    (sana, omar) =
      (add_person("sana", "caseworker").client, add_person("omar", "caseworker").client)
    (widow, donor) = (add_widow(sana), add_person("relief", "donor"))
    put_list(usual_list)
    _ = widow.add(:council_letter)
    (papers, before) = ("{widow.family}/papers", sana.get(widow.family).body)
    for labels in [
      `"proves":["widow"],"exposes":["address","village"]`,
      `"proves":["widow","address","widow"],"exposes":["widow","address"]`,
    ] {
      paper = `{"title":"letter","expires":null,` + labels + "}"
      expect unknown_labels(sana.post(papers, paper)) == `["address","widow"]`
      expect omar.post(papers, paper).status() == 404
    }

    expect unknown_labels(widow.propose(donor, ["widow", "income"])) == `["widow"]`
    refused = widow.propose(donor, ["income"])
    expect refused.status() == 422 and refused.text_at("error") == "unprovable"
    expect refused.json_at("gaps") == `[{"fact":"income","reason":"no_paper"}]`
    expect unknown_labels(widow.mark("address")) == `["address"]`
    expect unknown_labels(rate(sana, widow.family, "address", "grave")) == `["address"]`

    outsider = widow.through(omar)
    expect outsider.mark("address").status() == 404
    expect outsider.propose(donor, ["widow"]).status() == 404
    expect rate(omar, widow.family, "address", "grave").status() == 404
    for kind in ["private-details", "ratings"] {
      expect sana.delete("{widow.family}/{kind}/address").status() == 204
    }

    expect sana.get(papers).int_at("papers.size") == 1 and sana.get(widow.family).body == before
    expect sana.get("{widow.family}/proposals").int_at("proposals.size") == 0
  })
}

type Source = fact_on_paper | detail_on_paper | her_mark | her_rating

test "an unlisted label is a family's own for just as long as the family has it" with scenarios {
  source = each(Source.all)
  with_server(() => {
    (admin, donor) = (log_in("admin"), add_person("relief", "donor"))
    (widow, neighbor) = (add_widow(admin), add_widow(admin, "Noor"))
    (papers, plain) =
      ("{widow.family}/papers", card_json.replace("identity", "income").replace("her_cnic", "sect"))
    path = match source {
      :fact_on_paper =>
        "{papers}/{admin.post(papers, plain.replace("income", "caste")).text_at("id")}"
      :detail_on_paper =>
        "{papers}/{admin.post(papers, plain.replace("sect", "caste")).text_at("id")}"
      :her_mark => "{widow.family}/private-details/caste"
      :her_rating => "{widow.family}/ratings/caste"
    }

    if source is :her_mark { expect widow.mark("caste").status() == 200 }
    if source is :her_rating {
      expect rate(admin, widow.family, "caste", "mild").status() == 204
    }

    expect admin.get(widow.family).json_at("unlisted") == "[]"
    put_list(usual_list)
    expect admin.get(widow.family).json_at("unlisted") == `["caste"]`
    expect widow.propose(donor, ["caste"]).text_at("error") == "unprovable"
    expect unknown_labels(neighbor.propose(donor, ["caste"])) == `["caste"]`

    second = admin.post(papers, plain.replace("sect", "caste")).text_at("id")
    expect admin.get(widow.family).json_at("unlisted") == `["caste"]`
    for removed in [path, "{papers}/{second}"] { expect admin.delete(removed).status() == 204 }
    expect admin.get(widow.family).json_at("unlisted") == "[]"
    expect unknown_labels(widow.mark("caste")) == `["caste"]`
  })
}

test "her own rating of a detail counts, whether it's higher or lower than the list's"
    with scenarios {
  with_server(() => {
    (sana, donor) = (add_person("sana", "caseworker").client, add_person("relief", "donor"))
    put_list(usual_list)
    (widow, neighbor) = (add_widow(sana), add_widow(sana, "Noor"))
    (certificate, letter) = (widow.add(:full_certificate), widow.add(:council_letter))
    (_, neighbors_letter) = (neighbor.add(:full_certificate), neighbor.add(:council_letter))

    expect rate(sana, widow.family, "village", "grave").status() == 204
    expect widow.best_for(donor, "widowhood") == [letter]
    expect rate(sana, widow.family, "husband_cnic", "mild").status() == 204
    expect widow.best_for(donor, "widowhood") == [certificate]
    expect sana.get(widow.family).json_at("ratings") == `{"village":"grave","husband_cnic":"mild"}`
    expect neighbor.best_for(donor, "widowhood") == [neighbors_letter]

    for _ in 0..2 {
      expect sana.delete("{widow.family}/ratings/village").status() == 204
    }

    expect widow.best_for(donor, "widowhood") == [letter]
  })
}

test "labels from before the list count as serious, and can still be marked" with scenarios {
  with_server(() => {
    (sana, donor) = (add_person("sana", "caseworker").client, add_person("relief", "donor"))
    (widow, neighbor) = (add_widow(sana), add_widow(sana, "Noor"))
    (letter, bill) = (widow.add(:council_letter), widow.add(:old_bill))
    _ = neighbor.add(:council_letter)
    expect widow.mark("caste").status() == 200

    put_list(usual_list)
    expect sana.get(widow.family).json_at("unlisted") == `["address","caste"]`
    share = widow.share(donor, ["residence"])
    expect paper_ids(sana.get("/proposals/{share}")) == [letter]
    marked = widow.mark("address")
    expect marked.status() == 200 and marked.json_at("withheld_papers") == json.encode([bill])
    expect unknown_labels(neighbor.mark("address")) == `["address"]`

    put_list(empty_list)
    expect sana.get(widow.family).json_at("private_details") == `["caste","address"]`
    expect sana.get(widow.family).json_at("unlisted") == "[]"
    expect neighbor.mark("address").status() == 200
    expect widow.lift_mark("address").status() == 204
    expect widow.status(share) == "consented"
  })
}

type Regrading = by_rating | by_unrating | by_list | overruled | other_label | same_level

test "a search is refused just if one of her details changes level before it's saved"
    with scenarios {
  regrading = each(Regrading.all)
  with_server(() => {
    (admin, donor) = (log_in("admin"), add_person("relief", "donor"))
    put_list(usual_list)
    widow = add_widow(admin)
    (_, letter) = (widow.add(:full_certificate), widow.add(:council_letter))
    expect rate(admin, widow.family, "village", "serious").status() == 204

    // The search starts from the old levels, since the other change isn't on the disk yet.
    set_disk_fault(:slow(2s))
    (other, searched) = tasks.all(
      () => match regrading {
        :by_rating => rate(admin, widow.family, "husband_cnic", "mild")
        :by_unrating => admin.delete("{widow.family}/ratings/village")
        :by_list => admin.put("/labels", empty_list)
        :overruled =>
          admin.put("/labels", usual_list.replace(`"village":"mild"`, `"village":"grave"`))
        :other_label => rate(admin, widow.family, "sect", "mild")
        :same_level => rate(admin, widow.family, "her_name", "mild")
      },
      () => {
        wait(1s)
        widow.propose(donor, ["widowhood"])
      },
    )

    expect other.status() == 204
    if regrading is :by_rating | :by_unrating | :by_list {
      expect searched.status() == 409 and searched.text_at("error") == "changed"
    } else {
      expect paper_ids(searched) == [letter]
    }
  })
}

test "the list changes which set is proposed, and outdates one that showed less harm"
    with scenarios {
  with_server(() => {
    (sana, donor) = (add_person("sana", "caseworker").client, add_person("relief", "donor"))
    widow = add_widow(sana)
    (certificate, letter) = (widow.add(:full_certificate), widow.add(:council_letter))
    first = widow.propose(donor, ["widowhood"])
    expect paper_ids(first) == [certificate]
    expect first.json_at("levels")
      == `{"husband_name":"serious","husband_cnic":"serious","cause_of_death":"serious"}`

    put_list(usual_list)
    kill()
    start([])
    second = widow.propose(donor, ["widowhood"])
    expect paper_ids(second) == [letter]
    expect second.json_at("levels")
      == `{"husband_name":"mild","her_name":"mild","village":"mild","council_name":"mild"}`

    refused = widow.consent(first.text_at("id"))
    expect refused.status() == 409 and refused.text_at("error") == "outdated"
    expect sana.get("/proposals/{first.text_at("id")}").body == first.body
  })
}

test "a grave detail is shown only if nothing else will do, and no rating weakens a mark"
    with scenarios {
  with_server(() => {
    (sana, donor) = (add_person("sana", "caseworker").client, add_person("relief", "donor"))
    put_list(usual_list)
    widow = add_widow(sana)
    (letter, statement) = (widow.add(:zakat_letter), widow.add(:bank_statement))
    first = widow.propose(donor, ["income"])
    expect paper_ids(first) == [statement]

    expect widow.mark("home_address").status() == 200
    second = widow.propose(donor, ["income"])
    expect paper_ids(second) == [letter] and second.json_at("levels") == `{"sect":"grave"}`

    expect rate(sana, widow.family, "home_address", "mild").status() == 204
    expect widow.status(first.text_at("id")) == "lapsed"
    expect widow.best_for(donor, "income") == [letter]
  })
}

test "a grave detail that the donor has seen costs nothing, and is still shown as grave"
    with scenarios {
  with_server(() => {
    (sana, relief) = (add_person("sana", "caseworker").client, add_person("relief", "donor"))
    put_list(usual_list)
    widow = add_widow(sana)
    certificate = widow.add(:full_certificate)
    expect relief.download(widow.share(relief, ["widowhood"]), certificate).status() == 200

    letter = widow.add(:council_letter)
    again = widow.propose(relief, ["widowhood"])
    expect paper_ids(again) == [certificate] and again.json_at("new_details") == "[]"
    expect again.text_at("levels.cause_of_death") == "grave"
    expect widow.best_for(add_person("trust", "donor"), "widowhood") == [letter]

    expect rate(sana, widow.family, "husband_name", "serious").status() == 204
    expect widow.consent(again.text_at("id")).text_at("error") == "outdated"
  })
}

test "a consent waits while a detail is graver than it was shown, and open sets stay open"
    with scenarios {
  with_server(() => {
    sana = add_person("sana", "caseworker").client
    (relief, trust) = (add_person("relief", "donor"), add_person("trust", "donor"))
    put_list(usual_list)
    widow = add_widow(sana)
    (_, letter) = (widow.add(:full_certificate), widow.add(:council_letter))
    (share, id) = (widow.share(relief, ["widowhood"]), widow.proposal_of(trust, ["widowhood"]))
    entries = relief.client.get("/shares").body
    for secret in ["level", "mild"] { expect not entries.contains(secret) }

    expect rate(sana, widow.family, "village", "serious").status() == 204
    refused = widow.consent(id)
    expect refused.status() == 409 and refused.text_at("error") == "outdated"
    expect widow.status(id) == "awaiting_consent"
    expect relief.download(share, letter).body == scan_of("Bibi council_letter")
    expect relief.client.get("/shares").body == entries

    expect rate(sana, widow.family, "village", "mild").status() == 204
    expect widow.consent(id).status() == 200
  })
}

test "every other refusal of a consent comes before `outdated`, and she can still say no"
    with scenarios {
  with_server(() => {
    (sana, donor) = (add_person("sana", "caseworker").client, add_person("relief", "donor"))
    widow = add_widow(sana)
    widow.add_usual_papers()
    (agreed, lapsing) = (widow.share(donor, ["identity"]), widow.proposal_of(donor, ["children"]))
    (refused, undecided) = (widow.proposal_of(donor), widow.proposal_of(donor))
    expect rate(sana, widow.family, "her_cnic", "grave").status() == 204
    expect widow.mark("address").status() == 200
    expect widow.say_no(refused).status() == 204
    expect [agreed, lapsing, refused, undecided].map(id => widow.consent(id).text_at("error"))
      == ["consented", "lapsed", "withdrawn", "outdated"]

    expect log_in("admin").delete("/people/{donor.id}").status() == 204
    expect widow.consent(undecided).text_at("error") == "no_such_donor"
  })
}

test "a consent that races with a higher level is recorded just if it comes first" with scenarios {
  (is_by_list, is_consent_first) = (each(false, true), each(false, true))
  with_server(() => {
    (admin, donor) = (log_in("admin"), add_person("relief", "donor"))
    widow = add_widow(admin)
    widow.add_usual_papers()
    id = widow.proposal_of(donor)

    // The second request arrives while the first is still being saved.
    set_disk_fault(:slow(2s))
    (raised, consented) = tasks.all(
      () => {
        if is_consent_first { wait(1s) }
        if is_by_list {
          admin.put("/labels", `{"labels":{"her_cnic":"grave"}}`)
        } else {
          rate(admin, widow.family, "her_cnic", "grave")
        }
      },
      () => {
        if not is_consent_first { wait(1s) }
        widow.consent(id)
      },
    )

    expect raised.status() == 204 and consented.status() == if is_consent_first { 200 } else { 409 }
    expect widow.status(id) == if is_consent_first { "consented" } else { "awaiting_consent" }
  })
}

test "a mistyped year is put right, and the paper keeps its place and its file" with scenarios {
  with_server(() => {
    (sana, relief) = (add_person("sana", "caseworker").client, add_person("relief", "donor"))
    widow = add_widow(sana)
    (card, certificate) = (widow.add(:card, "2021-05-01"), widow.add(:certificate))
    refused = widow.propose(relief, ["identity"])
    expect refused.status() == 422 and refused.text_at("error") == "unprovable"
    expect refused.text_at("gaps.0.reason") == "expired"

    before = sana.get("{widow.family}/papers")
    corrected = widow.correct(card, "2091-05-01")
    expect corrected.status() == 200 and corrected.json_at("has_file") == "true"
    expect corrected.body == before.json_at("papers.0").replace("2021-05-01", "2091-05-01")
    expect widow.best_for(relief, "identity") == [card]

    power_loss()
    start([])
    after = sana.get("{widow.family}/papers")
    expect paper_ids(after) == [card, certificate]
    expect after.body == before.body.replace("2021-05-01", "2091-05-01")
    expect sana.get("{widow.family}/papers/{card}/file").body == scan_of("Bibi card")
  })
}

test "an open set stays open through a correction, and its paper has still been seen"
    with scenarios {
  with_server(() => {
    (sana, relief) = (add_person("sana", "caseworker").client, add_person("relief", "donor"))
    widow = add_widow(sana)
    card = widow.add(:card, tomorrow)
    id = widow.share(relief, ["identity"])
    expect relief.download(id, card).status() == 200
    paths = ["/proposals/{id}", "{widow.family}/disclosures"]
    (records, shares) = (paths.map(path => sana.get(path).body), relief.client.get("/shares").body)

    for _ in 0..2 {
      corrected = widow.correct(card, none)
      expect corrected.status() == 200 and corrected.json_at("expires") == "null"
    }

    expect paths.map(path => sana.get(path).body) == records
    expect relief.client.get("/shares").body == shares
    expect relief.download(id, card).body == scan_of("Bibi card")
    again = widow.propose(relief, ["identity"])
    expect paper_ids(again) == [card] and again.json_at("new_details") == "[]"
  })
}

test "a date in the past lapses a set, and undoing the slip brings it back" with scenarios {
  with_server(() => {
    (sana, relief) = (add_person("sana", "caseworker").client, add_person("relief", "donor"))
    widow = add_widow(sana)
    (card, passport, certificate) =
      (widow.add(:card), widow.add(:passport), widow.add(:certificate))
    first = widow.share(relief)
    agreed = sana.get("/proposals/{first}")
    expect paper_ids(agreed) == [card, certificate]
    expect widow.correct(card, today).status() == 200 and widow.status(first) == "consented"

    expect widow.correct(card, yesterday).status() == 200 and widow.status(first) == "lapsed"
    expect relief.client.get("/shares").int_at("shares.size") == 0
    for paper in [card, certificate] { expect relief.download(first, paper).status() == 404 }
    proposed = widow.propose(relief)
    expect paper_ids(proposed) == [passport, certificate]

    expect widow.correct(card, tomorrow).status() == 200 and widow.status(first) == "consented"
    expect sana.get("/proposals/{first}").body == agreed.body
    expect read_pages(relief.client, "/shares", 200) == [[first]]
    expect relief.download(first, card).body == scan_of("Bibi card")
    expect relief.download(first, certificate).body == scan_of("Bibi certificate")
    second = proposed.text_at("id")
    expect widow.status(second) == "awaiting_consent"
    for id in [first, second] { expect relief.download(id, passport).status() == 404 }
  })
}

test "a proposal with two wrong dates is back once both are put right" with scenarios {
  with_server(() => {
    (sana, relief) = (add_person("sana", "caseworker").client, add_person("relief", "donor"))
    widow = add_widow(sana)
    (card, certificate) = (widow.add(:card), widow.add(:certificate))
    id = widow.proposal_of(relief)
    for paper in [card, certificate] { expect widow.correct(paper, yesterday).status() == 200 }
    expect widow.correct(card, none).status() == 200 and widow.status(id) == "lapsed"
    refused = widow.consent(id)
    expect refused.status() == 409 and refused.text_at("error") == "lapsed"

    expect widow.correct(certificate, none).status() == 200
    expect widow.status(id) == "awaiting_consent" and widow.consent(id).status() == 200
  })
}

test "a correction that's malformed, or isn't by her staff, changes nothing" with scenarios {
  with_server(() => {
    (sana, omar) =
      (add_person("sana", "caseworker").client, add_person("omar", "caseworker").client)
    (widow, relief) = (add_widow(sana), add_person("relief", "donor"))
    (papers, card) = ("{widow.family}/papers", widow.add(:card))
    body =
      `{"title":"certificate","proves":["widowhood"],"exposes":["husband_name"],"expires":null}`
    certificate = sana.post(papers, body).text_at("id")
    before = sana.get(papers).body

    for bad in [
      "\{}",
      `{"expires":"2027-02-30"}`,
      `{"expires":null,"title":"Card"}`,
      `{"expires":""}`,
    ] {
      expect (bad, sana.put("{papers}/{card}/expires", bad).status()) == (bad, 400)
    }

    for (outsider, status) in [(omar, 404), (relief.client, 403)] {
      expect widow.through(outsider).correct(card, yesterday).status() == status
    }

    neighbor = add_widow(sana, "Noor")
    neighbor.add_usual_papers()
    expect neighbor.correct(card, yesterday).status() == 404
    expect sana.get(papers).body == before

    corrected = widow.through(log_in("admin")).correct(certificate, tomorrow)
    expect corrected.status() == 200 and corrected.json_at("has_file") == "false"
    expect corrected.text_at("expires") == tomorrow
    expect sana.delete("{papers}/{certificate}").status() == 204
    expect widow.correct(certificate, tomorrow).status() == 404
  })
}

test "no correction revives a set that she had agreed to before she withdrew" with scenarios {
  (is_slip, is_from_same_set) = (each(false, true), each(false, true))
  with_server(() => {
    (sana, relief) = (add_person("sana", "caseworker").client, add_person("relief", "donor"))
    widow = add_widow(sana)
    (card, certificate) = (widow.add(:card, today), widow.add(:certificate))
    (both, other) = (widow.share(relief), widow.share(relief, ["widowhood"]))
    if is_slip { expect widow.correct(card, yesterday).status() == 200 } else { wait(10h) }
    withdrawn = if is_from_same_set { both } else { other }
    expect widow.say_no(withdrawn).status() == 204
    before = sana.get("/proposals/{both}")
    expect before.text_at("status") == if is_from_same_set { "withdrawn" } else { "lapsed" }

    expect widow.correct(card, none).status() == 200
    power_loss()
    start([])
    expect sana.get("/proposals/{both}").body == before.body
    expect widow.consent(both).text_at("error") == before.text_at("status")
    expect relief.client.get("/shares").int_at("shares.size") == 0
    for paper in [card, certificate] { expect relief.download(both, paper).status() == 404 }

    // A new consent opens just its own set, and that one outlasts a slip.
    again = widow.share(relief, ["identity"])
    for date in [yesterday, tomorrow] { expect widow.correct(card, date).status() == 200 }
    expect read_pages(relief.client, "/shares", 200) == [[again]]
    expect relief.download(both, certificate).status() == 404
  })
}

type Meanwhile =
  | refusal
  | withdrawal_from_other_donor
  | neighbors_withdrawal
  | withdrawal
  | withdrawal_and_new_consent
  | mark_on_card
  | lifted_mark_on_card
  | certificate_removed

test "a correction revives a set just if nothing else has closed it meanwhile" with scenarios {
  meanwhile = each(Meanwhile.all)
  with_server(() => {
    sana = add_person("sana", "caseworker").client
    (relief, trust) = (add_person("relief", "donor"), add_person("trust", "donor"))
    (widow, neighbor) = (add_widow(sana), add_widow(sana, "Noor"))
    hers = widow.add_usual_papers()
    neighbor.add_usual_papers()

    // Her latest withdrawal is what counts, whichever set it was from.
    oldest = widow.proposal_of(relief, ["children"])
    expect widow.say_no(widow.share(relief)).status() == 204
    (agreed, undecided) = (widow.share(relief), widow.proposal_of(relief))
    expect widow.correct(hers.card, yesterday).status() == 200

    reply = match meanwhile {
      :refusal => widow.say_no(oldest)
      :withdrawal_from_other_donor => widow.say_no(widow.share(trust))
      :neighbors_withdrawal => neighbor.say_no(neighbor.share(relief))
      :withdrawal | :withdrawal_and_new_consent => widow.say_no(widow.consent(oldest).text_at("id"))
      :mark_on_card | :lifted_mark_on_card => {
        expect widow.mark("her_cnic").status() == 200
        widow.lift_mark(if meanwhile is :mark_on_card { "other" } else { "her_cnic" })
      }
      :certificate_removed => widow.remove(hers.certificate)
    }

    expect reply.status() == 204
    if meanwhile is :withdrawal_and_new_consent { _ = widow.share(relief, ["children"]) }
    expect widow.correct(hers.card, none).status() == 200

    statuses = match meanwhile {
      :refusal | :withdrawal_from_other_donor | :neighbors_withdrawal =>
        ("consented", "awaiting_consent")
      :withdrawal | :withdrawal_and_new_consent => ("lapsed", "awaiting_consent")
      :mark_on_card | :lifted_mark_on_card | :certificate_removed => ("lapsed", "lapsed")
    }

    expect (widow.status(agreed), widow.status(undecided)) == statuses
    expect relief.download(agreed, hers.card).status()
      == if statuses.0 == "consented" { 200 } else { 404 }
  })
}

test "a withdrawal outlasts a correction even if the clock doesn't put it after her consent"
    with scenarios {
  // The store's clock stands still through a small step back, so with that the two times are equal.
  step = each(30s, 1h)
  with_server(() => {
    (sana, relief) = (add_person("sana", "caseworker").client, add_person("relief", "donor"))
    widow = add_widow(sana)
    hers = widow.add_usual_papers()
    wait(2h)
    (other, id) = (widow.share(relief, ["children"]), widow.share(relief))
    scenarios.move_clock(-step)
    expect widow.correct(hers.card, yesterday).status() == 200
    expect widow.say_no(other).status() == 204
    expect widow.correct(hers.card, none).status() == 200
    expect widow.status(id) == "lapsed" and relief.download(id, hers.card).status() == 404

    // A consent that has the same time as the withdrawal, and came after it, isn't ended by it.
    again = widow.share(relief)
    for date in [yesterday, tomorrow] { expect widow.correct(hers.card, date).status() == 200 }
    expect widow.status(again) == "consented"
  })
}

test "however corrections race with a withdrawal, the donor is left with nothing" with scenarios {
  with_server(() => {
    (sana, relief) = (add_person("sana", "caseworker").client, add_person("relief", "donor"))
    widow = add_widow(sana)
    hers = widow.add_usual_papers()
    as_admin = widow.through(log_in("admin"))
    (_, other) = (widow.share(relief), widow.share(relief, ["children"]))
    expect widow.correct(hers.card, yesterday).status() == 200
    statuses = simulate(only: [], () => tasks.map_index(3, i => match i {
      0 => widow.correct(hers.card, none).status()
      1 => as_admin.correct(hers.certificate, tomorrow).status()
      else => widow.say_no(other).status()
    }))

    papers = sana.get("{widow.family}/papers")
    expect statuses == [200, 200, 204] and relief.client.get("/shares").int_at("shares.size") == 0
    expect papers.json_at("papers.0.expires") == "null"
    expect papers.text_at("papers.1.expires") == tomorrow
  })
}

// A caseworker, a family that has been through every step, and its donor. The next three tests
// find each route by themselves.
fn set_up_customer(name: Str) -> Customer {
  (caseworker, donor) = (add_person(name, "caseworker"), add_person("{name}_donor", "donor"))
  (widow, spare) = (add_widow(caseworker.client, name), log_in(name))
  hers = widow.add_usual_papers()
  _ = add_paper(caseworker.client, widow.family, "{name} letter", ["{name}_fact"], [])
  _ = widow.propose(donor, ["children"])
  _ = widow.correct(hers.certificate, tomorrow)
  _ = widow.mark("{name}_secret")
  _ = rate(caseworker.client, widow.family, "{name}_worry", "grave")
  _ = caseworker.client.put("{widow.family}/caseworker", handover(caseworker))
  admin = log_in("admin")
  former = "/people/{add_person("{name}_former", "donor").id}"
  _ = admin.put("{former}/password", `{"password":"a fresh password"}`)
  _ = admin.delete(former)
  _ = admin.put("/labels", empty_list)

  // The access test only tries a consent as someone who takes no later step here. So the donor uses
  // a second session for these.
  returning = scenes.Person { ..donor, client: log_in("{name}_donor") }
  _ = returning.download(widow.share(donor, ["identity", "{name}_fact"]), hers.card)
  _ = returning.client.get("/shares")
  Customer {
    people: [caseworker.client, donor.client],
    staff: [admin],
    staff_only: ["POST /people", "DELETE /people/:id", "PUT /people/:id/password", "PUT /labels"],
    leavers: [(spare, spare.new_request("POST", "/logout", ""))],
    refused: [
      (donor.client, "/families/*"),
      (donor.client, "/proposals/*"),
      (donor.client, "/people/*"),
      (donor.client, "/labels"),
    ],
  }
}

test "each route keeps caseworkers' families apart" with scenarios {
  set_time_limit(5m)

  // Staff, donors and labels belong to the whole fund. So any caseworker may list them, hand their
  // own family to any colleague, and propose its papers for any donor.
  access_test.run(with_server, set_up_customer, [
    :shared_reply("GET /people"),
    :shared_reply("GET /labels"),
    :shared_input("PUT /families/:id/caseworker", "caseworker"),
    :shared_input("POST /families/:id/proposals", "donor"),
  ])
}

test "no sequence of requests breaks a rule or gets a 500" (seed: request_search.Seed)
    with scenarios {
  set_time_limit(5m)
  request_search.run(with_server, seed, set_up_customer)
}

test "until she consents, nobody else can tell that a set was proposed" with scenarios {
  set_time_limit(5m)
  two_worlds.run(with_server, worlds => {
    (sana, omar) =
      (add_person("sana", "caseworker").client, add_person("omar", "caseworker").client)
    (widow, donor) = (add_widow(sana), add_person("relief", "donor"))
    widow.add_usual_papers()
    _ = worlds.secretly(
      owner: sana,
      outsiders: [omar, donor.client, anonymous()],
      () => widow.propose(donor),
    )
  })
}

type Secret = mark | rating | other_paper | other_donors_download

test "a donor with a share can't tell what else the family has, hides or has shown" with scenarios {
  set_time_limit(5m)
  secret = each(Secret.all)
  two_worlds.run(with_server, worlds => {
    (sana, omar) =
      (add_person("sana", "caseworker").client, add_person("omar", "caseworker").client)
    (widow, donor, other_donor) =
      (add_widow(sana), add_person("relief", "donor"), add_person("trust", "donor"))
    hers = widow.add_usual_papers()
    (id, others_id) = (widow.share(donor), widow.share(other_donor, ["children"]))
    _ = worlds.secretly(owner: sana, outsiders: [donor.client, omar], () => match secret {
      :mark => widow.mark("address")
      :rating => rate(sana, widow.family, "her_cnic", "grave")
      :other_paper => sana.post("{widow.family}/papers", card_json)
      :other_donors_download => other_donor.download(others_id, hers.registration)
    })

    expect donor.download(id, hers.card).status() == 200
    expect donor.download(id, hers.registration).status() == 404

    // two_worlds can't make these up by itself.
    for (outsider, status) in [(donor.client, 403), (omar, 404)] {
      expect outsider.delete("{widow.family}/papers/{hers.registration}").status() == status
      expect outsider.delete("/people/{other_donor.id}").status() == 403
      expect widow.through(outsider).correct(hers.card, none).status() == status
    }

    worlds.also_get(["/shares?limit=1"])
  })
}

test "a donor isn't told that a date in their set was corrected" with scenarios {
  set_time_limit(5m)
  two_worlds.run(with_server, worlds => {
    (sana, donor) = (add_person("sana", "caseworker").client, add_person("relief", "donor"))
    widow = add_widow(sana)
    hers = widow.add_usual_papers()
    id = widow.share(donor)
    _ = worlds.secretly(
      owner: sana,
      outsiders: [donor.client],
      () => widow.correct(hers.card, none),
    )
    expect donor.download(id, hers.card).status() == 200
    expect donor.client.delete("/people/{donor.id}").status() == 403
    worlds.also_get(["/shares?limit=1"])
  })
}

type Closing = by_mark | by_removal | by_erasure

test "a donor can't tell a withdrawal from any other reason that a share has closed"
    with scenarios {
  set_time_limit(5m)
  closing = each(Closing.all)
  two_worlds.run(with_server, worlds => {
    (sana, donor) = (add_person("sana", "caseworker").client, add_person("relief", "donor"))
    (widow, neighbor) = (add_widow(sana), add_widow(sana, "Noor"))
    hers = widow.add_usual_papers()
    neighbor.add_usual_papers()
    (id, _) = (widow.share(donor), neighbor.share(donor))
    _ = worlds.secretly_either(
      owner: sana,
      outsiders: [donor.client],
      () => widow.say_no(id),
      () => match closing {
        :by_mark => widow.mark("her_cnic")
        :by_removal => widow.remove(hers.card)
        :by_erasure => sana.delete(widow.family)
      },
    )

    for paper in [hers.card, hers.certificate] { expect donor.download(id, paper).status() == 404 }

    expect donor.client.delete("/people/{donor.id}").status() == 403
    worlds.also_get(["/shares?limit=1"])
  })
}

type Shortage = memory | disk

test "when memory or the disk is full, nothing is added, and access can still be taken away"
    with scenarios {
  shortage = each(Shortage.all)
  with_server(() => {
    (sana, omar) = (add_person("sana", "caseworker"), add_person("omar", "caseworker"))
    (admin, donor) = (log_in("admin"), add_person("relief", "donor"))
    widow = add_widow(sana.client)
    hers = widow.add_usual_papers()
    (family, client) = (widow.family, sana.client)
    (agreed, undecided) = (widow.share(donor), widow.proposal_of(donor))
    letter = client.post("{family}/papers", card_json).text_at("id")
    expect donor.download(agreed, hers.certificate).status() == 200

    match shortage {
      :memory => runtime.simulate_memory_shortage(true)
      :disk => leave_free(0)
    }

    additions = [
      client.post("/families", `{"name":"Noor"}`),
      client.post("{family}/papers", card_json),
      client.call_with_bytes("PUT", "{family}/papers/{letter}/file", scan_of("letter")),
      widow.propose(donor),
      widow.consent(undecided),
      donor.download(agreed, hers.card),
      admin.put("/labels", usual_list),
      rate(client, family, "her_cnic", "grave"),
      client.delete("{family}/ratings/her_cnic"),
      widow.correct(hers.card, none),
    ]

    expect additions.map(reply => reply.status()) == List.filled(10, 507)

    // She can still say no, so what she has agreed to goes on.
    expect donor.download(agreed, hers.certificate).status() == 200
    expect log_in("sana").get(family).status() == 200
    expect widow.mark("her_cnic").status() == 200
    closings = [
      widow.say_no(undecided),
      widow.say_no(agreed),
      client.delete("{family}/papers/{hers.card}"),
      client.put("{family}/caseworker", handover(omar)),
      admin.delete("/people/{sana.id}"),
      omar.client.delete(family),
    ]

    expect closings.map(reply => reply.status()) == [204, 204, 204, 204, 204, 204]
  })
}

// She consents to her card, and the donor downloads it. Returns the ids of the set and the card.
fn show_card(widow: scenes.Widow, donor: scenes.Person) -> (Text, Text) {
  card = widow.add(:card)
  id = widow.share(donor, ["identity"])
  expect donor.download(id, card).status() == 200
  (id, card)
}

test "once the disk has filled, she can still say no" with scenarios {
  set_time_limit(5m)
  with_server(() => {
    (sana, relief) = (add_person("sana", "caseworker").client, add_person("relief", "donor"))
    (first, second) = (add_widow(sana), add_widow(sana, "Noor"))
    (first_id, first_card) = show_card(first, relief)
    (second_id, second_card) = show_card(second, relief)

    leave_free(0)
    new_family = json.object().put("name", "ک".repeat(200)).finish()
    var status = 201
    while status == 201 { status = sana.post("/families", new_family).status() }
    expect status == 507

    expect anonymous().post("/login", "name=sana&password=sana+password", :form).status() == 200
    expect first.say_no(first_id).status() == 204 and second.mark("her_cnic").status() == 200
    for aftermath in Aftermath.all {
      aftermath.happen()
      expect relief.download(first_id, first_card).status() == 404
      expect relief.download(second_id, second_card).status() == 404
    }

    leave_free(1 << 30)
    expect sana.post("/families", new_family).status() == 201
  })
}

test "while the disk has no room for her mark, a donor gets nothing" with scenarios {
  with_server(() => {
    (sana, relief) = (add_person("sana", "caseworker").client, add_person("relief", "donor"))
    widow = add_widow(sana)
    (id, card) = show_card(widow, relief)
    certificate = widow.add(:certificate)

    set_disk_fault(:full)
    expect relief.download(id, card).status() == 507
    expect widow.mark("her_cnic").status() == 507
    expect relief.download(id, card).status() == 507
    expect relief.download(id, certificate).status() == 404

    set_disk_fault(:ok)
    expect relief.download(id, card).body == scan_of("Bibi card")
    expect widow.mark("her_cnic").status() == 200
    expect relief.download(id, card).status() == 404
  })
}

// Any change to this family writes over 4 KB for each paper.
fn add_large_family(caseworker: scenarios.TestClient, papers: Size) -> Text {
  family = add_family(caseworker, "Noor")
  labels = List.filled_by(32, at => "{at}_".pad_end(64, 'x'))
  for _ in 0..papers { _ = add_paper(caseworker, family, "bill", labels, labels) }
  family
}

test "however the last room goes, a download starts only if her mark can then be saved"
    with scenarios {
  set_time_limit(5m)
  (free, aftermath) = (each(0, 300_000, 1_500_000), each(Aftermath.all))
  with_server(() => {
    (sana, relief) = (add_person("sana", "caseworker"), add_person("relief", "donor"))
    widow = add_widow(sana.client)
    (id, card) = show_card(widow, relief)
    large = add_large_family(sana.client, 8)

    leave_free(free)
    aftermath.happen()
    for at in 0..256 {
      downloaded = relief.download(id, card).status()
      marked = widow.mark("detail_{at}").status()
      expect [(200, 200), (507, 200), (507, 507)].has((downloaded, marked))
      if marked == 507 { break }
      _ = sana.client.put("{large}/caseworker", handover(sana))  // This may use her room too.
    }

    expect widow.mark("her_cnic").status() == 507
    expect relief.download(id, card).status() == 507
    expect relief.download(id, "another").status() == 404

    leave_free(1 << 30)
    expect relief.download(id, card).status() == 200
    expect sana.client.post("/families", `{"name":"Amina"}`).status() == 201
    expect widow.mark("her_cnic").status() == 200
  })
}

test "a large family's mark or removal is saved even if it's the first change to meet a full disk"
    with scenarios {
  set_time_limit(5m)
  is_mark = each(false, true)
  with_server(() => {
    sana = add_person("sana", "caseworker").client.with_header("idempotency-key", "k")
    family = add_large_family(log_in("sana"), 64)
    paper = sana.get("{family}/papers").text_at("papers.0.id")
    wait(1m)  // The store rewrites its journal meanwhile, and doesn't free any space later.
    leave_free(0)
    if is_mark {
      expect sana.put("{family}/private-details/her_cnic", "").status() == 200
    } else {
      expect sana.delete("{family}/papers/{paper}").status() == 204
    }
  })
}

test "refusing the twin of a set that she has agreed to is a withdrawal" with scenarios {
  with_server(() => {
    sana = add_person("sana", "caseworker").client
    (relief, trust) = (add_person("relief", "donor"), add_person("trust", "donor"))
    widow = add_widow(sana)
    (card, certificate) = (widow.add(:card), widow.add(:certificate))
    (a, b) = (widow.share(relief, ["identity"]), widow.proposal_of(relief, ["identity"]))
    (e, others) = (widow.share(relief, ["widowhood"]), widow.share(trust, ["identity"]))

    expect widow.say_no(b).status() == 204
    expect relief.download(a, card).status() == 404
    expect relief.download(e, certificate).status() == 404
    record = sana.get("/proposals/{b}").json_at("withdrawal")
    for id in [a, b, e] {
      expect widow.status(id) == "withdrawn"
      expect sana.get("/proposals/{id}").json_at("withdrawal") == record
    }

    expect trust.download(others, card).status() == 200
    again = widow.share(relief, ["identity"])
    expect widow.say_no(b).status() == 204 and relief.download(again, card).status() == 200
  })
}

test "a refusal counts as a withdrawal just if she has agreed to give all of its papers"
    with scenarios {
  with_server(() => {
    (sana, relief) = (add_person("sana", "caseworker").client, add_person("relief", "donor"))
    widow = add_widow(sana)
    _ = (widow.add(:card), widow.add(:certificate), widow.add(:school_letter))
    (a, e) = (widow.share(relief, ["identity"]), widow.share(relief, ["widowhood"]))
    wider = widow.proposal_of(relief, ["identity", "children"])
    expect widow.say_no(wider).status() == 204
    expect [a, e, wider].map(id => widow.status(id)) == ["consented", "consented", "withdrawn"]
    both = widow.proposal_of(relief, ["identity", "widowhood"])
    expect widow.say_no(both).status() == 204
    expect [a, e, both].all(id => widow.status(id) == "withdrawn")

    other = add_widow(sana)
    (_, certificate) = (other.add(:card), other.add(:certificate))
    lapsed = other.share(relief, ["identity"])
    expect other.mark("her_cnic").status() == 200
    expect other.lift_mark("her_cnic").status() == 204
    expect other.status(lapsed) == "lapsed"
    open = other.share(relief, ["widowhood"])
    expect other.say_no(other.proposal_of(relief, ["identity"])).status() == 204
    expect relief.download(open, certificate).status() == 200
  })
}

test "no correction revives a lapsed set whose twin she has refused" with scenarios {
  with_server(() => {
    (sana, relief) = (add_person("sana", "caseworker").client, add_person("relief", "donor"))
    widow = add_widow(sana)
    card = widow.add(:card)
    (a, b) = (widow.share(relief, ["identity"]), widow.proposal_of(relief, ["identity"]))
    expect widow.correct(card, yesterday).status() == 200 and widow.say_no(b).status() == 204
    expect widow.correct(card, none).status() == 200
    for aftermath in Aftermath.all {
      aftermath.happen()
      expect widow.status(a) == "lapsed" and relief.download(a, card).status() == 404
    }
  })
}

// What has become of a set that she agreed to. `overtaken` is past its date too, and she has
// withdrawn from another set since.
type Fate = open | past_its_date | marked | withdrawn | overtaken

test "after her \"no\" to a set, the donor can't have all of it, whatever dates are corrected"
    with scenarios {
  set_time_limit(5m)
  fate = each(Fate.all)
  (c, d, s) = ("identity", "widowhood", "children")
  subsets: List<List<Text>> = [[c], [d], [s], [c, d], [c, s], [d, s], [c, d, s]]
  with_server(() => {
    (admin, relief) = (log_in("admin"), add_person("relief", "donor"))
    for refused_facts in subsets {
      for second_facts in subsets {
        widow = add_widow(admin)
        (card, _, _) = (widow.add(:card), widow.add(:certificate), widow.add(:school_letter))
        (first, refused) = (widow.share(relief, [c, d]), widow.proposal_of(relief, refused_facts))
        match fate {
          :open => {}
          :past_its_date | :overtaken => expect widow.correct(card, yesterday).status() == 200
          :marked => {
            expect widow.mark("her_cnic").status() == 200
            expect widow.lift_mark("her_cnic").status() == 204
          }
          :withdrawn => expect widow.say_no(first).status() == 204
        }

        if fate is :overtaken {
          expect widow.say_no(widow.share(relief, [s])).status() == 204
        }

        if fate is :past_its_date | :overtaken and second_facts.has(c) { continue }
        second = widow.share(relief, second_facts)
        expect widow.say_no(refused).status() == 204 and widow.correct(card, none).status() == 200

        expect not paper_ids(admin.get("/proposals/{refused}")).all(paper => {
          [first, second].any(id => relief.download(id, paper).status() == 200)
        })

        // And she loses no consent to a refusal of something that she hadn't agreed to.
        still_counts = fate is :open | :past_its_date
        is_withdrawal =
          refused_facts.all(fact => second_facts.has(fact) or (still_counts and fact != s))
        expect widow.status(second) == if is_withdrawal { "withdrawn" } else { "consented" }
        expect (widow.status(first) == "consented") == (still_counts and not is_withdrawal)
      }
    }
  })
}

fn pdf_of(size: Size) -> List<u8> { "%PDF-1.4".pad_end(size, 'x').into_bytes() }

test "an upload that got 507 is stored when it's repeated after an erasure has made room"
    with scenarios {
  set_time_limit(5m)
  with_server(() => {
    sana = add_person("sana", "caseworker").client
    (family, other) = (add_family(sana, "Bibi"), add_family(sana, "Noor"))
    ((_, file), (_, others_file)) = (describe_photo(sana, family), describe_photo(sana, other))
    expect sana.call_with_bytes("PUT", others_file, pdf_of(12 << 20)).status() == 204

    leave_free(4 << 20)
    (keyed, scan) = (sana.with_header("idempotency-key", "k"), pdf_of(8 << 20))
    expect keyed.call_with_bytes("PUT", file, scan).status() == 507
    expect sana.delete(other).status() == 204
    expect keyed.call_with_bytes("PUT", file, scan_of("bill")).text_at("error") == "key_reused"
    expect keyed.call_with_bytes("PUT", file, scan).status() == 204
    expect sana.get("{family}/papers").json_at("papers.0.has_file") == "true"
    expect sana.get(file).bytes() == scan
  })
}

test "whatever fails, and whichever other family is lost, an upload's repeat stores its file"
    with scenarios {
  set_time_limit(5m)
  (is_erased, is_admin) = (each(false, true), each(false, true))
  with_server(() => {
    (sana, omar) = (add_person("sana", "caseworker").client, add_person("omar", "caseworker"))
    uploader = if is_admin { log_in("admin") } else { sana }
    (_, file) = describe_photo(sana, add_family(sana, "Bibi"))
    (other, keyed) = (add_family(uploader, "Noor"), uploader.with_header("idempotency-key", "k"))
    _ = simulate(() => keyed.call_with_bytes("PUT", file, scan_of("card")))

    had_file = sana.get(file).status() == 200
    lost = if is_erased {
      uploader.delete(other)
    } else {
      uploader.put("{other}/caseworker", handover(omar))
    }

    expect lost.status() == 204
    repeat = keyed.call_with_bytes("PUT", file, scan_of("card"))
    expect if had_file { repeat.text_at("error") == "already_done" } else { repeat.status() == 204 }
    expect sana.get(file).body == scan_of("card")
  })
}

type Sequel = nothing | uploaded | same_file_uploaded | removed | erased

test "a repeat tells a former caseworker only whether their own upload was done" with scenarios {
  (was_done, sequel) = (each(false, true), each(Sequel.all))
  with_server(() => {
    (sana, omar) = (add_person("sana", "caseworker").client, add_person("omar", "caseworker"))
    family = add_family(sana, "Bibi")
    ((paper, file), keyed) =
      (describe_photo(sana, family), sana.with_header("idempotency-key", "k"))
    scan = pdf_of(1 << 20)

    // There's room to begin the upload, but not for its file.
    if not was_done { leave_free(3 << 19) }
    expect keyed.call_with_bytes("PUT", file, scan).status() == if was_done { 204 } else { 507 }
    leave_free(1 << 30)
    expect sana.put("{family}/caseworker", handover(omar)).status() == 204
    match sequel {
      :nothing => {}
      :uploaded => _ = omar.client.call_with_bytes("PUT", file, scan_of("bill"))
      :same_file_uploaded => _ = omar.client.call_with_bytes("PUT", file, scan)
      :removed => expect omar.client.delete("{family}/papers/{paper}").status() == 204
      :erased => expect omar.client.delete(family).status() == 204
    }

    before = omar.client.get("{family}/papers").body
    expect keyed.call_with_bytes("PUT", file, scan).text_at("error")
      == if was_done { "already_done" } else { "not_found" }
    expect omar.client.get("{family}/papers").body == before
  })
}

test "a repeated upload leaves the last room to her, as a first one does" with scenarios {
  with_server(() => {
    admin = log_in("admin")
    (_, file) = describe_photo(admin, add_family(admin, "Bibi"))
    (keyed, scan) = (admin.with_header("idempotency-key", "k"), pdf_of(1 << 20))
    leave_free(3 << 19)
    expect keyed.call_with_bytes("PUT", file, scan).status() == 507
    leave_free(1 << 30)
    for (is_short, status) in [(true, 507), (false, 204), (true, 204)] {
      runtime.simulate_memory_shortage(is_short)
      expect keyed.call_with_bytes("PUT", file, scan).status() == status
    }
  })
}

test "an upload that's never finished is remembered for as long as its key, and then forgotten"
    with scenarios {
  with_server(() => {
    admin = log_in("admin")
    family = add_family(admin, "Bibi")
    leave_free(3 << 19)
    for (key, time, left) in [("a", 0h, 1), ("b", 25h, 2), ("c", 25h, 2)] {
      wait(time)
      (_, file) = describe_photo(admin, family)
      keyed = admin.with_header("idempotency-key", key)
      expect keyed.call_with_bytes("PUT", file, pdf_of(1 << 20)).status() == 507
      expect stored_rows("unfinished_uploads").size == left
    }
  })
}

test "a name, a title or a statement of only invisible characters is refused" with scenarios {
  with_server(() => {
    (sana, relief) = (add_person("sana", "caseworker").client, add_person("relief", "donor"))
    widow = add_widow(sana, "\u{200f}زینب")
    widow.add_usual_papers()
    (papers, id) = ("{widow.family}/papers", widow.proposal_of(relief, ["identity"]))
    for blank in [" \u{200f} ", "\u{200e}", "\u{61c}", "\u{202b}\u{202c}", "\u{ad}", "\0"] {
      expect sana.post("/families", json.object().put("name", blank).finish()).status() == 400
      expect sana.post(papers, card_json.replace(`"card"`, json.quote(blank))).status() == 400
      expect widow.consent(id, blank).status() == 400
    }

    expect sana.get("/families").int_at("families.size") == 1
    expect sana.get(papers).int_at("papers.size") == 3 and widow.status(id) == "awaiting_consent"

    expect sana.get(widow.family).text_at("name") == "\u{200f}زینب"
    expect sana.get(papers).text_at("papers.0.title") == "\u{200f}زینب card"
    said = "\u{200f} جی\0\u{ad} "
    expect widow.consent(id, said).text_at("consent.statement") == said
  })
}

test "a set whose paper is removed stays lapsed, even if the paper is added again" with scenarios {
  with_server(() => {
    (sana, relief) = (add_person("sana", "caseworker").client, add_person("relief", "donor"))
    widow = add_widow(sana)
    (card, certificate) = (widow.add(:card), widow.add(:certificate))
    id = widow.share(relief)
    expect widow.remove(card).status() == 204

    shown = sana.get("/proposals/{id}")
    expect shown.text_at("status") == "lapsed" and paper_ids(shown) == [card, certificate]
    expect shown.json_at("papers.0.title") == "null"
    expect shown.json_at("exposes") == `["her_cnic","husband_name"]`

    new_card = widow.add(:card)
    expect new_card != card and widow.status(id) == "lapsed"
    for paper in [new_card, certificate] { expect relief.download(id, paper).status() == 404 }
  })
}

test "her new address counts as seen, unless it has a new label" with scenarios {
  label: Text = each("home_address", "new_address")
  with_server(() => {
    (sana, relief) = (add_person("sana", "caseworker").client, add_person("relief", "donor"))
    widow = add_widow(sana)
    old_bill = add_paper(sana, widow.family, "old bill", ["residence"], ["home_address"])
    expect relief.download(widow.share(relief, ["residence"]), old_bill).status() == 200
    expect widow.remove(old_bill).status() == 204

    bill = add_paper(sana, widow.family, "new bill", ["residence"], [label])
    letter = add_paper(sana, widow.family, "letter", ["residence"], ["village"])
    expect rate(sana, widow.family, label, "grave").status() == 204
    proposed = widow.propose(relief, ["residence"])
    if label == "home_address" {
      expect paper_ids(proposed) == [bill] and proposed.json_at("new_details") == "[]"
    } else {
      expect paper_ids(proposed) == [letter] and proposed.json_at("new_details") == `["village"]`
    }
  })
}

test "rating a fact does nothing, and only a mark keeps it back" with scenarios {
  with_server(() => {
    (sana, relief) = (add_person("sana", "caseworker").client, add_person("relief", "donor"))
    widow = add_widow(sana)
    letter = add_paper(sana, widow.family, "letter", ["widowhood", "disability"], ["her_name"])
    other = add_paper(sana, widow.family, "other", ["widowhood"], ["her_name", "husband_name"])
    expect rate(sana, widow.family, "disability", "grave").status() == 204
    proposed = widow.propose(relief, ["widowhood"])
    expect paper_ids(proposed) == [letter]
    expect proposed.json_at("levels") == `{"her_name":"serious"}`

    expect widow.mark("disability").status() == 200
    expect widow.best_for(relief, "widowhood") == [other]
  })
}

test "refusing a set for one donor leaves her consent to it for another" with scenarios {
  with_server(() => {
    sana = add_person("sana", "caseworker").client
    (relief, trust) = (add_person("relief", "donor"), add_person("trust", "donor"))
    widow = add_widow(sana)
    card = widow.add(:card)
    (agreed, refused) = (widow.share(relief, ["identity"]), widow.proposal_of(trust, ["identity"]))
    expect widow.say_no(refused).status() == 204
    expect [agreed, refused].map(id => widow.status(id)) == ["consented", "withdrawn"]
    expect relief.download(agreed, card).status() == 200
  })
}

test "a set that has lost a paper doesn't make a refusal count as a withdrawal" with scenarios {
  with_server(() => {
    (sana, relief) = (add_person("sana", "caseworker").client, add_person("relief", "donor"))
    widow = add_widow(sana)
    (_, certificate, letter) =
      (widow.add(:card), widow.add(:certificate), widow.add(:school_letter))
    (a, e) = (widow.share(relief, ["identity", "widowhood"]), widow.share(relief, ["children"]))
    expect widow.remove(certificate).status() == 204

    refused = widow.proposal_of(relief, ["identity"])
    expect widow.say_no(refused).status() == 204
    expect [refused, a, e].map(id => widow.status(id)) == ["withdrawn", "lapsed", "consented"]
    expect relief.download(e, letter).status() == 200
  })
}

test "the length of a name, a title or a statement is counted in letters" with scenarios {
  with_server(() => {
    (sana, relief) = (add_person("sana", "caseworker").client, add_person("relief", "donor"))
    widow = add_widow(sana)
    _ = widow.add(:card)
    for (length, status) in [(201, 400), (200, 201)] {
      text = "ک".repeat(length)
      expect sana.post("/families", json.object().put("name", text).finish()).status() == status
      expect sana.post("{widow.family}/papers", card_json.replace("card", text)).status() == status
    }

    id = widow.proposal_of(relief, ["identity"])
    for (length, status) in [(2_001, 400), (2_000, 200)] {
      expect widow.consent(id, "ک".repeat(length)).status() == status
    }
  })
}

test "on a full disk a mark can be lifted, a scan read and accounts looked after" with scenarios {
  with_server(() => {
    (sana, relief) = (add_person("sana", "caseworker").client, add_person("relief", "donor"))
    (admin, widow) = (log_in("admin"), add_widow(sana))
    card = widow.add(:card)
    expect widow.mark("her_cnic").status() == 200

    leave_free(0)
    expect sana.post("/families", `{"name":"Noor"}`).status() == 507
    expect widow.lift_mark("her_cnic").status() == 204
    expect sana.get("{widow.family}/papers/{card}/file").status() == 200
    new_donor = `{"name":"trust","password":"a long password","role":"donor"}`
    expect admin.post("/people", new_donor).status() == 201
    reset = `{"password":"a fresh password"}`
    expect admin.put("/people/{relief.id}/password", reset).status() == 204
  })
}
