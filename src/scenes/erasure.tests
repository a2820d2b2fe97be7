// What's left of a removed paper or an erased family.
import json
import server/scenarios { becomes_true, checkpoint, count_files_containing, wait }
import ../scenes {
  Aftermath, add_family, add_paper, add_person, add_widow, card_json, handover, log_in, rate,
  scan_of, with_server,
}

test "erasing a family closes its shares, and leaves other families alone" with scenarios {
  with_server(() => {
    (sana, donor) = (add_person("sana", "caseworker").client, add_person("relief", "donor"))
    (widow, neighbor) = (add_widow(sana), add_widow(sana, "Noor"))
    hers = widow.add_usual_papers()
    neighbors = neighbor.add_usual_papers()
    (id, neighbors_id) = (widow.share(donor), neighbor.share(donor))
    expect donor.download(id, hers.card).status() == 200

    expect sana.delete(widow.family).status() == 204
    for path in [widow.family, "/proposals/{id}"] { expect sana.get(path).status() == 404 }
    expect donor.download(id, hers.card).status() == 404
    expect donor.download(neighbors_id, neighbors.card).body == scan_of("Noor card")
  })
}

test "a removed paper's scan leaves the data folder, and no other does" with scenarios {
  aftermath = each(Aftermath.all)
  with_server(() => {
    (sana, donor) = (add_person("sana", "caseworker").client, add_person("relief", "donor"))
    widow = add_widow(sana)
    hers = widow.add_usual_papers()
    expect donor.download(widow.share(donor), hers.card).status() == 200
    expect count_files_containing(scan_of("Bibi card")) == 1

    expect widow.remove(hers.card).status() == 204
    aftermath.happen()
    expect becomes_true(1m, () => count_files_containing(scan_of("Bibi card")) == 0)
    expect count_files_containing(scan_of("Bibi certificate")) == 1
  })
}

test "an erased family's scans leave the data folder at once, and its records within a day"
    with scenarios {
  aftermath = each(Aftermath.all)
  with_server(() => {
    (sana, donor) = (add_person("sana", "caseworker").client, add_person("relief", "donor"))
    (widow, since) = (add_widow(sana, "Noor"), checkpoint())
    hers = widow.add_usual_papers()
    erased = add_widow(sana, "Zainab")
    erased_papers = erased.add_usual_papers()
    _ = add_paper(sana, erased.family, "slip", ["her_income"], ["her_employer"])
    expect erased.mark("her_illness").status() == 200
    expect rate(sana, erased.family, "her_caste", "grave").status() == 204
    expect donor.download(erased.share(donor), erased_papers.card).status() == 200
    texts = ["Zainab", "her_income", "her_employer", "her_illness", "her_caste", "thumbprint"]
    for text in texts {
      expect count_files_containing(text) > 0 and not since.was_logged(text)
    }

    expect count_files_containing("%PDF") == 7

    expect sana.delete(erased.family).status() == 204
    aftermath.happen()
    expect becomes_true(1m, () => count_files_containing("%PDF") == 3)
    wait(24h)
    for text in texts { expect count_files_containing(text) == 0 }
    expect sana.get("{widow.family}/papers/{hers.card}/file").body == scan_of("Noor card")
  })
}

test "an admin who repeats a request isn't sent an erased family's records" with scenarios {
  with_server(() => {
    (sana, donor) = (add_person("sana", "caseworker").client, add_person("relief", "donor"))
    widow = add_widow(sana, "Zainab")
    widow.add_usual_papers()
    as_admin = widow.through(log_in("admin").with_header("idempotency-key", "k"))
    id = widow.proposal_of(donor)
    expect as_admin.consent(id).contains("Zainab certificate")

    expect sana.delete(widow.family).status() == 204
    expect not as_admin.consent(id).contains("Zainab certificate")
  })
}

type Writer = caseworker | former_caseworker | first_admin | second_admin

test "whoever wrote to a family, no repeat shows any of it once it's erased" with scenarios {
  (writer, is_erased_by_admin) = (each(Writer.all), each(false, true))
  with_server(() => {
    (sana, omar) = (add_person("sana", "caseworker"), add_person("omar", "caseworker"))
    (admin, donor) = (log_in("admin"), add_person("relief", "donor"))
    client = match writer {
      :caseworker | :former_caseworker => sana.client
      :first_admin => admin
      :second_admin => add_person("zara", "admin").client
    }

    new_family = `{"name":"Zainab"}`
    creator = client.with_header("idempotency-key", "new")
    family = "/families/{creator.post("/families", new_family).text_at("id")}"
    expect client.put("{family}/caseworker", handover(sana)).status() == 204
    card = add_paper(client, family, "Zainab card", ["identity"], ["her_cnic"])
    ask = json.object().put("donor", donor.id).put("required", ["identity"]).finish()
    id = client.post("{family}/proposals", ask).text_at("id")

    // These are the other writes whose replies have a body.
    writes: List<(Text, Text, Text)> = [
      ("POST", "{family}/papers", card_json),
      ("POST", "{family}/proposals", ask),
      ("POST", "/proposals/{id}/consent", `{"statement":"thumbprint"}`),
      ("PUT", "{family}/private-details/her_cnic", ""),
      ("PUT", "{family}/papers/{card}/expires", `{"expires":null}`),
    ]

    for (method, path, body) in writes {
      keyed = client.with_header("idempotency-key", path)
      first = keyed.call(method, path, body)
      expect first.status() < 300 and keyed.call(method, path, body).body == first.body
    }

    keeper = if writer is :former_caseworker { omar } else { sana }
    expect admin.put("{family}/caseworker", handover(keeper)).status() == 204
    eraser = if is_erased_by_admin { admin } else { keeper.client }
    expect eraser.delete(family).status() == 204

    expect creator.post("/families", new_family).text_at("error") == "already_done"
    for (method, path, body) in writes {
      // A proposal's search opens the family before its key is looked at.
      expect client.with_header("idempotency-key", path).call(method, path, body).text_at("error")
        == if path.ends_with("/proposals") { "not_found" } else { "already_done" }
    }
  })
}

test "a reply that was kept for an idempotency key is gone two days after an erasure"
    with scenarios {
  with_server(() => {
    sana = add_person("sana", "caseworker").client
    repeating = sana.with_header("idempotency-key", "k")
    expect sana.delete(add_family(repeating, "Zainab")).status() == 204
    expect repeating.post("/families", `{"name":"Zainab"}`).text_at("error") == "already_done"
    expect count_files_containing("Zainab") > 0
    wait(48h)
    expect count_files_containing("Zainab") == 0
  })
}
