// Marking a detail as private.
import json
import tasks
import server/scenarios
import ../scenes { add_paper, add_person, add_widow, paper_ids, rate, with_server }

test "no paper that exposes a private detail is proposed" with scenarios {
  with_server(() => {
    (sana, donor) = (add_person("sana", "caseworker").client, add_person("relief", "donor"))
    widow = add_widow(sana)
    hers = widow.add_usual_papers()
    expect widow.mark("Husband_name").status() == 400
    expect widow.mark("husband_name").text_at("withheld_papers.0") == hers.certificate
    expect paper_ids(widow.propose(donor)) == [hers.registration]

    expect widow.mark("address").status() == 200
    expect widow.propose(donor).json_at("gaps") == `[{"fact":"widowhood","reason":"private"}]`

    expect widow.lift_mark("husband_name").status() == 204
    expect sana.get(widow.family).json_at("private_details") == `["address"]`
    expect paper_ids(widow.propose(donor)) == [hers.card, hers.certificate]
  })
}

test "a mark withholds a paper that proves the very thing" with scenarios {
  with_server(() => {
    (sana, donor) = (add_person("sana", "caseworker").client, add_person("relief", "donor"))
    widow = add_widow(sana)
    p = add_paper(sana, widow.family, "P", ["widowhood", "disability"], ["son_name"])
    q = add_paper(sana, widow.family, "Q", ["widowhood"], ["husband_name", "home_address"])
    first = widow.share(donor, ["widowhood"])
    expect paper_ids(sana.get("/proposals/{first}")) == [p]

    expect widow.mark("disability").json_at("withheld_papers") == json.encode([p])
    expect widow.status(first) == "lapsed" and donor.download(first, p).status() == 404
    expect paper_ids(widow.propose(donor, ["widowhood"])) == [q]
    refused = widow.propose(donor, ["disability"])
    expect refused.status() == 422
    expect refused.json_at("gaps") == `[{"fact":"disability","reason":"private"}]`

    expect widow.lift_mark("disability").status() == 204
    expect widow.status(first) == "lapsed"
    again = widow.propose(donor, ["widowhood"])
    expect paper_ids(again) == [p] and again.text_at("status") == "awaiting_consent"
    for field in ["exposes", "new_details"] { expect again.json_at(field) == `["son_name"]` }
  })
}

test "rating a fact does nothing, and only a mark keeps it back" with scenarios {
  with_server(() => {
    (sana, relief) = (add_person("sana", "caseworker").client, add_person("relief", "donor"))
    widow = add_widow(sana)
    letter = add_paper(sana, widow.family, "letter", ["widowhood", "disability"], ["her_name"])
    other = add_paper(sana, widow.family, "other", ["widowhood"], ["her_name", "husband_name"])
    expect rate(sana, widow.family, "disability", "grave").status() == 204
    proposed = widow.propose(relief, ["widowhood"])
    expect paper_ids(proposed) == [letter]
    expect proposed.json_at("levels") == `{"her_name":"serious"}`

    expect widow.mark("disability").status() == 200
    expect widow.best_for(relief, "widowhood") == [other]
  })
}

test "a mark that races with a search leaves no open proposal that exposes it" with scenarios {
  with_server(() => {
    (sana, donor) = (add_person("sana", "caseworker").client, add_person("relief", "donor"))
    widow = add_widow(sana)
    hers = widow.add_usual_papers()
    replies = simulate(only: [], () => tasks.map_index(2, i => {
      if i == 0 { widow.propose(donor) } else { widow.mark("husband_name") }
    }))

    proposed = replies[0]
    expect replies[1].status() == 200
    if proposed.status() != 201 {
      expect proposed.text_at("error") == "changed"
    } else {
      expect proposed.text_at("status") == "awaiting_consent"  // It was safe when it was saved.
      is_exposed = paper_ids(proposed).has(hers.certificate)
      expect widow.status(proposed.text_at("id"))
        == if is_exposed { "lapsed" } else { "awaiting_consent" }
    }
  })
}
