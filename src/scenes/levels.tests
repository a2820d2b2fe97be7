// Her ratings, and how levels bear on a proposal and on her consent.
import tasks
import server/scenarios { kill, power_loss, set_disk_fault, start, wait }
import ../scenes {
  add_family, add_person, add_widow, empty_list, log_in, paper_ids, put_list, rate, scan_of,
  usual_list, with_server,
}

test "her ratings are kept until they're removed, and only her staff can change them"
    with scenarios {
  with_server(() => {
    (sana, omar) =
      (add_person("sana", "caseworker").client, add_person("omar", "caseworker").client)
    (family, donor) = (add_family(sana, "Bibi"), add_person("relief", "donor").client)
    expect sana.get(family).json_at("ratings") == "\{}"
    for (label, level) in [("village", "mild"), ("sect", "mild"), ("village", "grave")] {
      expect rate(sana, family, label, level).status() == 204
    }

    expect rate(log_in("admin"), family, "caste", "serious").status() == 204
    expect rate(sana, family, "Village", "mild").status() == 400
    expect rate(sana, family, "village", "high").status() == 400
    expect sana.put("{family}/ratings/village", "\{}").status() == 400
    for (outsider, status) in [(omar, 404), (donor, 403)] {
      expect rate(outsider, family, "village", "mild").status() == status
      expect outsider.delete("{family}/ratings/village").status() == status
    }

    power_loss()
    start([])
    expect sana.get(family).json_at("ratings")
      == `{"village":"grave","sect":"mild","caste":"serious"}`
    for _ in 0..2 {
      expect sana.delete("{family}/ratings/village").status() == 204
    }

    expect sana.get(family).json_at("ratings") == `{"sect":"mild","caste":"serious"}`
  })
}

test "past 256 ratings a new one is refused, and she can still change the others" with scenarios {
  with_server(() => {
    admin = log_in("admin")
    widow = add_widow(admin)
    family = widow.family
    for at in 0..256 {
      expect rate(admin, family, "detail_{at}", "mild").status() == 204
    }

    refused = rate(admin, family, "one_more", "grave")
    expect refused.status() == 409 and refused.text_at("error") == "too_many_details"
    expect rate(admin, family, "detail_0", "grave").status() == 204
    expect widow.mark("one_more").status() == 200
    expect admin.delete("{family}/ratings/detail_1").status() == 204
    expect rate(admin, family, "one_more", "grave").status() == 204
  })
}

test "her own rating of a detail counts, whether it's higher or lower than the list's"
    with scenarios {
  with_server(() => {
    (sana, donor) = (add_person("sana", "caseworker").client, add_person("relief", "donor"))
    put_list(usual_list)
    (widow, neighbor) = (add_widow(sana), add_widow(sana, "Noor"))
    (certificate, letter) = (widow.add(:full_certificate), widow.add(:council_letter))
    (_, neighbors_letter) = (neighbor.add(:full_certificate), neighbor.add(:council_letter))

    expect rate(sana, widow.family, "village", "grave").status() == 204
    expect widow.best_for(donor, "widowhood") == [letter]
    expect rate(sana, widow.family, "husband_cnic", "mild").status() == 204
    expect widow.best_for(donor, "widowhood") == [certificate]
    expect sana.get(widow.family).json_at("ratings") == `{"village":"grave","husband_cnic":"mild"}`
    expect neighbor.best_for(donor, "widowhood") == [neighbors_letter]

    for _ in 0..2 {
      expect sana.delete("{widow.family}/ratings/village").status() == 204
    }

    expect widow.best_for(donor, "widowhood") == [letter]
  })
}

test "the list changes which set is proposed, and outdates one that showed less harm"
    with scenarios {
  with_server(() => {
    (sana, donor) = (add_person("sana", "caseworker").client, add_person("relief", "donor"))
    widow = add_widow(sana)
    (certificate, letter) = (widow.add(:full_certificate), widow.add(:council_letter))
    first = widow.propose(donor, ["widowhood"])
    expect paper_ids(first) == [certificate]
    expect first.json_at("levels")
      == `{"husband_name":"serious","husband_cnic":"serious","cause_of_death":"serious"}`

    put_list(usual_list)
    kill()
    start([])
    second = widow.propose(donor, ["widowhood"])
    expect paper_ids(second) == [letter]
    expect second.json_at("levels")
      == `{"husband_name":"mild","her_name":"mild","village":"mild","council_name":"mild"}`

    refused = widow.consent(first.text_at("id"))
    expect refused.status() == 409 and refused.text_at("error") == "outdated"
    expect sana.get("/proposals/{first.text_at("id")}").body == first.body
  })
}

test "a grave detail is shown only if nothing else will do, and no rating weakens a mark"
    with scenarios {
  with_server(() => {
    (sana, donor) = (add_person("sana", "caseworker").client, add_person("relief", "donor"))
    put_list(usual_list)
    widow = add_widow(sana)
    (letter, statement) = (widow.add(:zakat_letter), widow.add(:bank_statement))
    first = widow.propose(donor, ["income"])
    expect paper_ids(first) == [statement]

    expect widow.mark("home_address").status() == 200
    second = widow.propose(donor, ["income"])
    expect paper_ids(second) == [letter] and second.json_at("levels") == `{"sect":"grave"}`

    expect rate(sana, widow.family, "home_address", "mild").status() == 204
    expect widow.status(first.text_at("id")) == "lapsed"
    expect widow.best_for(donor, "income") == [letter]
  })
}

test "a grave detail that the donor has seen costs nothing, and is still shown as grave"
    with scenarios {
  with_server(() => {
    (sana, relief) = (add_person("sana", "caseworker").client, add_person("relief", "donor"))
    put_list(usual_list)
    widow = add_widow(sana)
    certificate = widow.add(:full_certificate)
    expect relief.download(widow.share(relief, ["widowhood"]), certificate).status() == 200

    letter = widow.add(:council_letter)
    again = widow.propose(relief, ["widowhood"])
    expect paper_ids(again) == [certificate] and again.json_at("new_details") == "[]"
    expect again.text_at("levels.cause_of_death") == "grave"
    expect widow.best_for(add_person("trust", "donor"), "widowhood") == [letter]

    expect rate(sana, widow.family, "husband_name", "serious").status() == 204
    expect widow.consent(again.text_at("id")).text_at("error") == "outdated"
  })
}

type Regrading = by_rating | by_unrating | by_list | overruled | other_label | same_level

test "a search is refused just if one of her details changes level before it's saved"
    with scenarios {
  regrading = each(Regrading.all)
  with_server(() => {
    (admin, donor) = (log_in("admin"), add_person("relief", "donor"))
    put_list(usual_list)
    widow = add_widow(admin)
    (_, letter) = (widow.add(:full_certificate), widow.add(:council_letter))
    expect rate(admin, widow.family, "village", "serious").status() == 204

    // The search starts from the old levels, since the other change isn't on the disk yet.
    set_disk_fault(:slow(2s))
    (other, searched) = tasks.all(
      () => match regrading {
        :by_rating => rate(admin, widow.family, "husband_cnic", "mild")
        :by_unrating => admin.delete("{widow.family}/ratings/village")
        :by_list => admin.put("/labels", empty_list)
        :overruled =>
          admin.put("/labels", usual_list.replace(`"village":"mild"`, `"village":"grave"`))
        :other_label => rate(admin, widow.family, "sect", "mild")
        :same_level => rate(admin, widow.family, "her_name", "mild")
      },
      () => {
        wait(1s)
        widow.propose(donor, ["widowhood"])
      },
    )

    expect other.status() == 204
    if regrading is :by_rating | :by_unrating | :by_list {
      expect searched.status() == 409 and searched.text_at("error") == "changed"
    } else {
      expect paper_ids(searched) == [letter]
    }
  })
}

test "a consent waits while a detail is graver than it was shown, and open sets stay open"
    with scenarios {
  with_server(() => {
    sana = add_person("sana", "caseworker").client
    (relief, trust) = (add_person("relief", "donor"), add_person("trust", "donor"))
    put_list(usual_list)
    widow = add_widow(sana)
    (_, letter) = (widow.add(:full_certificate), widow.add(:council_letter))
    (share, id) = (widow.share(relief, ["widowhood"]), widow.proposal_of(trust, ["widowhood"]))
    entries = relief.client.get("/shares").body
    for secret in ["level", "mild"] { expect not entries.contains(secret) }

    expect rate(sana, widow.family, "village", "serious").status() == 204
    refused = widow.consent(id)
    expect refused.status() == 409 and refused.text_at("error") == "outdated"
    expect widow.status(id) == "awaiting_consent"
    expect relief.download(share, letter).body == scan_of("Bibi council_letter")
    expect relief.client.get("/shares").body == entries

    expect rate(sana, widow.family, "village", "mild").status() == 204
    expect widow.consent(id).status() == 200
  })
}

test "every other error of a consent comes before `outdated`, and she can still say no"
    with scenarios {
  with_server(() => {
    (sana, donor) = (add_person("sana", "caseworker").client, add_person("relief", "donor"))
    widow = add_widow(sana)
    widow.add_usual_papers()
    (agreed, lapsing) = (widow.share(donor, ["identity"]), widow.proposal_of(donor, ["children"]))
    (refused, undecided) = (widow.proposal_of(donor), widow.proposal_of(donor))
    expect rate(sana, widow.family, "her_cnic", "grave").status() == 204
    expect widow.mark("address").status() == 200
    expect widow.say_no(refused).status() == 204
    expect [agreed, lapsing, refused, undecided].map(id => widow.consent(id).text_at("error"))
      == ["consented", "lapsed", "withdrawn", "outdated"]

    expect log_in("admin").delete("/people/{donor.id}").status() == 204
    expect widow.consent(undecided).text_at("error") == "no_such_donor"
  })
}

test "a consent that races with a higher level is recorded just if it comes first" with scenarios {
  (is_by_list, is_consent_first) = (each(false, true), each(false, true))
  with_server(() => {
    (admin, donor) = (log_in("admin"), add_person("relief", "donor"))
    widow = add_widow(admin)
    widow.add_usual_papers()
    id = widow.proposal_of(donor)

    // The second request arrives while the first is still being saved.
    set_disk_fault(:slow(2s))
    (raised, consented) = tasks.all(
      () => {
        if is_consent_first { wait(1s) }
        if is_by_list {
          admin.put("/labels", `{"labels":{"her_cnic":"grave"}}`)
        } else {
          rate(admin, widow.family, "her_cnic", "grave")
        }
      },
      () => {
        if not is_consent_first { wait(1s) }
        widow.consent(id)
      },
    )

    expect raised.status() == 204 and consented.status() == if is_consent_first { 200 } else { 409 }
    expect widow.status(id) == if is_consent_first { "consented" } else { "awaiting_consent" }
  })
}
