// What still works when memory or the disk is full.
import json
import runtime
import server/scenarios { anonymous, set_disk_fault, wait }
import ../scenes {
  Aftermath, Person, Widow, add_paper, add_person, add_widow, card_json, handover, leave_free,
  log_in, rate, scan_of, usual_list, with_server,
}

type Shortage = memory | disk

test "when memory or the disk is full, nothing is added, and access can still be taken away"
    with scenarios {
  shortage = each(Shortage.all)
  with_server(() => {
    (sana, omar) = (add_person("sana", "caseworker"), add_person("omar", "caseworker"))
    (admin, donor) = (log_in("admin"), add_person("relief", "donor"))
    widow = add_widow(sana.client)
    hers = widow.add_usual_papers()
    (family, client) = (widow.family, sana.client)
    (agreed, undecided) = (widow.share(donor), widow.proposal_of(donor))
    letter = client.post("{family}/papers", card_json).text_at("id")
    expect donor.download(agreed, hers.certificate).status() == 200

    match shortage {
      :memory => runtime.simulate_memory_shortage(true)
      :disk => leave_free(0)
    }

    additions = [
      client.post("/families", `{"name":"Noor"}`),
      client.post("{family}/papers", card_json),
      client.call_with_bytes("PUT", "{family}/papers/{letter}/file", scan_of("letter")),
      widow.propose(donor),
      widow.consent(undecided),
      donor.download(agreed, hers.card),
      admin.put("/labels", usual_list),
      rate(client, family, "her_cnic", "grave"),
      client.delete("{family}/ratings/her_cnic"),
      widow.correct(hers.card, none),
    ]

    expect additions.map(reply => reply.status()) == List.filled(10, 507)

    // She can still say no, so what she has agreed to goes on.
    expect donor.download(agreed, hers.certificate).status() == 200
    expect log_in("sana").get(family).status() == 200
    expect widow.mark("her_cnic").status() == 200
    closings = [
      widow.say_no(undecided),
      widow.say_no(agreed),
      client.delete("{family}/papers/{hers.card}"),
      client.put("{family}/caseworker", handover(omar)),
      admin.delete("/people/{sana.id}"),
      omar.client.delete(family),
    ]

    expect closings.map(reply => reply.status()) == [204, 204, 204, 204, 204, 204]
  })
}

test "on a full disk a mark can be lifted, a scan read and accounts looked after" with scenarios {
  with_server(() => {
    (sana, relief) = (add_person("sana", "caseworker").client, add_person("relief", "donor"))
    (admin, widow) = (log_in("admin"), add_widow(sana))
    card = widow.add(:card)
    expect widow.mark("her_cnic").status() == 200

    leave_free(0)
    expect sana.post("/families", `{"name":"Noor"}`).status() == 507
    expect widow.lift_mark("her_cnic").status() == 204
    expect sana.get("{widow.family}/papers/{card}/file").status() == 200
    new_donor = `{"name":"trust","password":"a long password","role":"donor"}`
    expect admin.post("/people", new_donor).status() == 201
    reset = `{"password":"a fresh password"}`
    expect admin.put("/people/{relief.id}/password", reset).status() == 204
  })
}

// She consents to her card, and the donor downloads it. Returns the ids of the set and the card.
fn show_card(widow: Widow, donor: Person) -> (Text, Text) {
  card = widow.add(:card)
  id = widow.share(donor, ["identity"])
  expect donor.download(id, card).status() == 200
  (id, card)
}

test "once the disk has filled, she can still say no" with scenarios {
  set_time_limit(5m)
  with_server(() => {
    (sana, relief) = (add_person("sana", "caseworker").client, add_person("relief", "donor"))
    (first, second) = (add_widow(sana), add_widow(sana, "Noor"))
    (first_id, first_card) = show_card(first, relief)
    (second_id, second_card) = show_card(second, relief)

    leave_free(0)
    new_family = json.object().put("name", "ک".repeat(200)).finish()
    var status = 201
    while status == 201 { status = sana.post("/families", new_family).status() }
    expect status == 507

    expect anonymous().post("/login", "name=sana&password=sana+password", :form).status() == 200
    expect first.say_no(first_id).status() == 204 and second.mark("her_cnic").status() == 200
    for aftermath in Aftermath.all {
      aftermath.happen()
      expect relief.download(first_id, first_card).status() == 404
      expect relief.download(second_id, second_card).status() == 404
    }

    leave_free(1 << 30)
    expect sana.post("/families", new_family).status() == 201
  })
}

test "while the disk has no room for her mark, a donor gets nothing" with scenarios {
  with_server(() => {
    (sana, relief) = (add_person("sana", "caseworker").client, add_person("relief", "donor"))
    widow = add_widow(sana)
    (id, card) = show_card(widow, relief)
    certificate = widow.add(:certificate)

    set_disk_fault(:full)
    expect relief.download(id, card).status() == 507
    expect widow.mark("her_cnic").status() == 507
    expect relief.download(id, card).status() == 507
    expect relief.download(id, certificate).status() == 404

    set_disk_fault(:ok)
    expect relief.download(id, card).body == scan_of("Bibi card")
    expect widow.mark("her_cnic").status() == 200
    expect relief.download(id, card).status() == 404
  })
}

// Any change to this family writes over 4 KB for each paper.
fn add_large_family(caseworker: scenarios.TestClient, papers: Size) -> Widow {
  widow = add_widow(caseworker, "Noor")
  labels = List.filled_by(32, at => "{at}_".pad_end(64, 'x'))
  for _ in 0..papers {
    _ = add_paper(caseworker, widow.family, "bill", labels, labels)
  }

  widow
}

test "however the last room goes, a download starts only if her mark can then be saved"
    with scenarios {
  set_time_limit(5m)
  (free, aftermath) = (each(0, 300_000, 1_500_000), each(Aftermath.all))
  with_server(() => {
    (sana, relief) = (add_person("sana", "caseworker"), add_person("relief", "donor"))
    widow = add_widow(sana.client)
    (id, card) = show_card(widow, relief)
    large = add_large_family(sana.client, 8)

    leave_free(free)
    aftermath.happen()
    for at in 0..256 {
      downloaded = relief.download(id, card).status()
      marked = widow.mark("detail_{at}").status()
      expect [(200, 200), (507, 200), (507, 507)].has((downloaded, marked))
      if marked == 507 { break }

      // This may use her room too.
      _ = sana.client.put("{large.family}/caseworker", handover(sana))
    }

    expect widow.mark("her_cnic").status() == 507
    expect relief.download(id, card).status() == 507
    expect relief.download(id, "another").status() == 404

    leave_free(1 << 30)
    expect relief.download(id, card).status() == 200
    expect sana.client.post("/families", `{"name":"Amina"}`).status() == 201
    expect widow.mark("her_cnic").status() == 200
  })
}

test "a large family's mark or removal is saved even if it's the first change to meet a full disk"
    with scenarios {
  set_time_limit(5m)
  is_mark = each(false, true)
  with_server(() => {
    sana = add_person("sana", "caseworker").client.with_header("idempotency-key", "k")
    widow = add_large_family(log_in("sana"), 64).through(sana)
    paper = sana.get("{widow.family}/papers").text_at("papers.0.id")
    wait(1m)  // The store rewrites its journal meanwhile, and doesn't free any space later.
    leave_free(0)
    if is_mark {
      expect widow.mark("her_cnic").status() == 200
    } else {
      expect widow.remove(paper).status() == 204
    }
  })
}
