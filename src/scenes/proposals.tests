// Which set is proposed, and what a search does when the records change under it.
import tasks
import server/scenarios { set_disk_fault, stored_rows, wait }
import ../scenes {
  add_paper, add_person, add_widow, card_json, log_in, paper_ids, rate, read_pages, scan_of,
  with_server,
}

test "the least revealing set is proposed, from the papers that are valid that day" with scenarios {
  with_server(() => {
    (sana, donor) = (add_person("sana", "caseworker").client, add_person("relief", "donor"))
    widow = add_widow(sana)
    hers = widow.add_usual_papers()
    proposed = widow.propose(donor)
    expect proposed.status() == 201 and paper_ids(proposed) == [hers.card, hers.certificate]
    expect proposed.json_at("new_details") == `["her_cnic","husband_name"]`
    expect sana.get("/proposals/{proposed.text_at("id")}").body == proposed.body

    wait(10h)  // It's now just after midnight in Pakistan, and still the same day in UTC.
    expect paper_ids(widow.propose(donor)) == [hers.registration]
    expect paper_ids(sana.get("{widow.family}/proposals"), "proposals.0.papers")
      == [hers.registration]
  })
}

test "she is told every detail that a set exposes, and which of them are new" with scenarios {
  with_server(() => {
    (sana, donor) = (add_person("sana", "caseworker").client, add_person("relief", "donor"))
    widow = add_widow(sana)
    hers = widow.add_usual_papers()
    _ = add_paper(sana, widow.family, "slip", ["income"], ["employer", "her_cnic", "employer"])
    expect donor.download(widow.share(donor, ["identity"]), hers.card).status() == 200

    proposed = widow.propose(donor, ["identity", "widowhood", "income"])
    id = proposed.text_at("id")
    for shown in [proposed, sana.get("/proposals/{id}"), widow.consent(id)] {
      expect shown.json_at("exposes") == `["her_cnic","husband_name","employer"]`
      expect shown.json_at("new_details") == `["husband_name","employer"]`
    }
  })
}

test "facts that can't be proved are named, and nothing is proposed" with scenarios {
  with_server(() => {
    (sana, donor) = (add_person("sana", "caseworker").client, add_person("relief", "donor"))
    widow = add_widow(sana)
    widow.add_usual_papers()
    _ = add_paper(sana, widow.family, "slip", ["income"], [], "2027-02-28")
    expect sana.post("{widow.family}/papers", card_json.replace("identity", "no_file")).status()
      == 201

    refused = widow.propose(donor, ["identity", "income", "no_file", "income"])
    expect refused.status() == 422 and refused.text_at("error") == "unprovable"
    expect refused.json_at("gaps")
      == `[{"fact":"income","reason":"expired"},{"fact":"no_file","reason":"no_paper"}]`
    expect sana.get("{widow.family}/proposals").int_at("proposals.size") == 0
  })
}

test "a proposal is for an active donor, and needs a fact" with scenarios {
  with_server(() => {
    (sana, donor) = (add_person("sana", "caseworker"), add_person("relief", "donor"))
    widow = add_widow(sana.client)
    widow.add_usual_papers()
    expect widow.propose(donor, []).status() == 400
    expect widow.propose(sana).text_at("error") == "no_such_donor"
    expect log_in("admin").delete("/people/{donor.id}").status() == 204
    expect widow.propose(donor).text_at("error") == "no_such_donor"
  })
}

test "what a donor has downloaded is allowed for, for that donor and that family only"
    with scenarios {
  with_server(() => {
    (sana, donor) = (add_person("sana", "caseworker").client, add_person("relief", "donor"))
    (widow, neighbor) = (add_widow(sana), add_widow(sana, "Noor"))
    hers = widow.add_usual_papers()
    neighbors = neighbor.add_usual_papers()
    id = widow.share(donor, ["children"])
    expect paper_ids(widow.propose(donor)) == [hers.card, hers.certificate]

    expect donor.download(id, hers.registration).status() == 200
    again = widow.propose(donor)
    expect paper_ids(again) == [hers.registration] and again.json_at("new_details") == "[]"
    expect paper_ids(widow.propose(add_person("trust", "donor"))) == [hers.card, hers.certificate]
    expect paper_ids(neighbor.propose(donor)) == [neighbors.card, neighbors.certificate]

    // The donor can't unsee it.
    expect widow.say_no(id).status() == 204
    expect widow.remove(hers.registration).status() == 204
    expect widow.propose(donor).json_at("new_details") == `["husband_name"]`
    expect sana.get("{widow.family}/disclosures").text_at("disclosures.0.paper")
      == hers.registration
  })
}

test "her new address counts as seen, unless it has a new label" with scenarios {
  label: Text = each("home_address", "new_address")
  with_server(() => {
    (sana, relief) = (add_person("sana", "caseworker").client, add_person("relief", "donor"))
    widow = add_widow(sana)
    old_bill = add_paper(sana, widow.family, "old bill", ["residence"], ["home_address"])
    expect relief.download(widow.share(relief, ["residence"]), old_bill).status() == 200
    expect widow.remove(old_bill).status() == 204

    bill = add_paper(sana, widow.family, "new bill", ["residence"], [label])
    letter = add_paper(sana, widow.family, "letter", ["residence"], ["village"])
    expect rate(sana, widow.family, label, "grave").status() == 204
    proposed = widow.propose(relief, ["residence"])
    if label == "home_address" {
      expect paper_ids(proposed) == [bill] and proposed.json_at("new_details") == "[]"
    } else {
      expect paper_ids(proposed) == [letter] and proposed.json_at("new_details") == `["village"]`
    }
  })
}

type Interruption = new_mark | removed_paper | new_scan | first_download | other_family

test "a search is refused if what it relied on changes before it's saved" with scenarios {
  interruption = each(Interruption.all)
  with_server(() => {
    (sana, donor) = (add_person("sana", "caseworker").client, add_person("relief", "donor"))
    (widow, neighbor) = (add_widow(sana), add_widow(sana, "Noor"))
    hers = widow.add_usual_papers()
    (share, papers) = (widow.share(donor, ["children"]), "{widow.family}/papers")
    letter =
      sana.post(papers, card_json.replace(`"identity"`, `"identity","widowhood"`)).text_at("id")

    // A read doesn't see a change until it's on the disk. So the search starts from the old
    // records, and its own change comes second.
    set_disk_fault(:slow(2s))
    (other, searched) = tasks.all(
      () => match interruption {
        :new_mark => widow.mark("husband_name")
        :removed_paper => sana.delete("{papers}/{hers.certificate}")
        :new_scan => sana.call_with_bytes("PUT", "{papers}/{letter}/file", scan_of("letter"))
        :first_download => donor.download(share, hers.registration)
        :other_family => neighbor.mark("husband_name")
      },
      () => {
        wait(if interruption is :new_scan { 5s } else { 1s })  // An upload syncs its file first.
        widow.propose(donor)
      },
    )

    set_disk_fault(:ok)
    expect other.status() == if interruption is :removed_paper | :new_scan { 204 } else { 200 }
    if interruption is :other_family {
      expect paper_ids(searched) == [hers.card, hers.certificate]
      return
    }

    expect searched.status() == 409 and searched.text_at("error") == "changed"
    expect sana.get("{widow.family}/proposals").int_at("proposals.size") == 1
    expect paper_ids(widow.propose(donor))
      == [if interruption is :new_scan { letter } else { hers.registration }]
  })
}

test "a family has at most 2,000 proposals, and each is on one page, newest first" with scenarios {
  set_time_limit(5m)
  with_server(() => {
    (sana, donor) = (add_person("sana", "caseworker").client, add_person("relief", "donor"))
    (widow, neighbor) = (add_widow(sana), add_widow(sana, "Noor"))
    widow.add_usual_papers()
    neighbor.add_usual_papers()
    neighbors_id = neighbor.proposal_of(donor)
    ids = List.filled_by(2_000, _ => widow.proposal_of(donor))
    refused = widow.propose(donor)
    expect refused.status() == 409 and refused.text_at("error") == "too_many_proposals"

    pages = read_pages(sana, "{widow.family}/proposals", 200)
    expect pages.size == 10 and pages.join([]) == ids.reversed()
    expect sana.get("{widow.family}/proposals").int_at("proposals.size") == 50
    for limit in [0, 201] {
      expect sana.get("{widow.family}/proposals?limit={limit}").status() == 400
    }

    expect read_pages(sana, "{neighbor.family}/proposals", 200) == [[neighbors_id]]

    // The limit is the family's own, and doesn't stop her from deciding about those that she has.
    expect neighbor.propose(donor).status() == 201
    expect widow.consent(ids[0]).status() == 200
    expect widow.say_no(ids[0]).status() == 204
    expect sana.delete(widow.family).status() == 204
    expect stored_rows("proposals").size == 2
  })
}
