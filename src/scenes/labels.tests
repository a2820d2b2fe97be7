// The fund's list, and which labels a family may use.
import json
import server/scenarios { power_loss, start }
import ../scenes {
  add_person, add_widow, card_json, empty_list, log_in, paper_ids, put_list, rate, usual_list,
  with_server,
}

test "an admin replaces the fund's list whole, and staff read it" with scenarios {
  with_server(() => {
    (sana, donor) = (add_person("sana", "caseworker").client, add_person("relief", "donor").client)
    for client in [sana, donor] {
      for body in [usual_list, "nonsense"] { expect client.put("/labels", body).status() == 403 }
    }

    expect sana.get("/labels").body == empty_list
    put_list(usual_list)
    power_loss()
    start([])
    expect sana.get("/labels").body == usual_list and donor.get("/labels").status() == 403
    for list in [`{"labels":{"caste":"grave","village":"serious"}}`, empty_list] {
      put_list(list)
      expect sana.get("/labels").body == list
    }
  })
}

fn list_of(count: Size) -> Text {
  labels = List.filled_by(count, at => json.quote("{at}_".pad_end(64, 'x')) + `:"serious"`)
  `{"labels":{` + labels.sorted().join(",") + "}}"
}

test "a bad list is refused, and changes nothing" with scenarios {
  with_server(() => {
    admin = log_in("admin")
    put_list(list_of(500))
    bad_labels = [
      `{"village":"high"}`,
      `{"village":"Mild"}`,
      `{"village":null}`,
      `{"village":0}`,
      `{"sect":"grave","Village":"mild"}`,
      `{"":"mild"}`,
      `{"village":"mild","village":"mild"}`,
      `{"village":"mild","\u0076illage":"grave"}`,
      `[["village","mild"]]`,
      "[]",
      "null",
    ]

    for body in bad_labels.map(labels => `{"labels":` + labels + "}") + ["\{}", list_of(501)] {
      expect (body, admin.put("/labels", body).status()) == (body, 400)
    }

    expect admin.get("/labels").body == list_of(500)
  })
}

fn unknown_labels(reply: scenarios.Reply) -> Text {
  expect reply.status() == 422 and reply.text_at("error") == "unknown_label"
  reply.json_at("labels")
}

test "a label that's neither listed nor hers is refused, after access and before any gaps"
    with scenarios {
  with_server(() => {
    (sana, omar) =
      (add_person("sana", "caseworker").client, add_person("omar", "caseworker").client)
    (widow, donor) = (add_widow(sana), add_person("relief", "donor"))
    put_list(usual_list)
    _ = widow.add(:council_letter)
    (papers, before) = ("{widow.family}/papers", sana.get(widow.family).body)
    for labels in [
      `"proves":["widow"],"exposes":["address","village"]`,
      `"proves":["widow","address","widow"],"exposes":["widow","address"]`,
    ] {
      paper = `{"title":"letter","expires":null,` + labels + "}"
      expect unknown_labels(sana.post(papers, paper)) == `["address","widow"]`
      expect omar.post(papers, paper).status() == 404
    }

    expect unknown_labels(widow.propose(donor, ["widow", "income"])) == `["widow"]`
    refused = widow.propose(donor, ["income"])
    expect refused.status() == 422 and refused.text_at("error") == "unprovable"
    expect refused.json_at("gaps") == `[{"fact":"income","reason":"no_paper"}]`
    expect unknown_labels(widow.mark("address")) == `["address"]`
    expect unknown_labels(rate(sana, widow.family, "address", "grave")) == `["address"]`

    outsider = widow.through(omar)
    expect outsider.mark("address").status() == 404
    expect outsider.propose(donor, ["widow"]).status() == 404
    expect rate(omar, widow.family, "address", "grave").status() == 404
    for kind in ["private-details", "ratings"] {
      expect sana.delete("{widow.family}/{kind}/address").status() == 204
    }

    expect sana.get(papers).int_at("papers.size") == 1 and sana.get(widow.family).body == before
    expect sana.get("{widow.family}/proposals").int_at("proposals.size") == 0
  })
}

type Source = fact_on_paper | detail_on_paper | her_mark | her_rating

test "an unlisted label is a family's own for just as long as the family has it" with scenarios {
  source = each(Source.all)
  with_server(() => {
    (admin, donor) = (log_in("admin"), add_person("relief", "donor"))
    (widow, neighbor) = (add_widow(admin), add_widow(admin, "Noor"))
    (papers, plain) =
      ("{widow.family}/papers", card_json.replace("identity", "income").replace("her_cnic", "sect"))
    path = match source {
      :fact_on_paper =>
        "{papers}/{admin.post(papers, plain.replace("income", "caste")).text_at("id")}"
      :detail_on_paper =>
        "{papers}/{admin.post(papers, plain.replace("sect", "caste")).text_at("id")}"
      :her_mark => "{widow.family}/private-details/caste"
      :her_rating => "{widow.family}/ratings/caste"
    }

    if source is :her_mark { expect widow.mark("caste").status() == 200 }
    if source is :her_rating {
      expect rate(admin, widow.family, "caste", "mild").status() == 204
    }

    expect admin.get(widow.family).json_at("unlisted") == "[]"
    put_list(usual_list)
    expect admin.get(widow.family).json_at("unlisted") == `["caste"]`
    expect widow.propose(donor, ["caste"]).text_at("error") == "unprovable"
    expect unknown_labels(neighbor.propose(donor, ["caste"])) == `["caste"]`

    second = admin.post(papers, plain.replace("sect", "caste")).text_at("id")
    expect admin.get(widow.family).json_at("unlisted") == `["caste"]`
    for removed in [path, "{papers}/{second}"] { expect admin.delete(removed).status() == 204 }
    expect admin.get(widow.family).json_at("unlisted") == "[]"
    expect unknown_labels(widow.mark("caste")) == `["caste"]`
  })
}

test "labels from before the list count as serious, and can still be marked" with scenarios {
  with_server(() => {
    (sana, donor) = (add_person("sana", "caseworker").client, add_person("relief", "donor"))
    (widow, neighbor) = (add_widow(sana), add_widow(sana, "Noor"))
    (letter, bill) = (widow.add(:council_letter), widow.add(:old_bill))
    _ = neighbor.add(:council_letter)
    expect widow.mark("caste").status() == 200

    put_list(usual_list)
    expect sana.get(widow.family).json_at("unlisted") == `["address","caste"]`
    share = widow.share(donor, ["residence"])
    expect paper_ids(sana.get("/proposals/{share}")) == [letter]
    marked = widow.mark("address")
    expect marked.status() == 200 and marked.json_at("withheld_papers") == json.encode([bill])
    expect unknown_labels(neighbor.mark("address")) == `["address"]`

    put_list(empty_list)
    expect sana.get(widow.family).json_at("private_details") == `["caste","address"]`
    expect sana.get(widow.family).json_at("unlisted") == "[]"
    expect neighbor.mark("address").status() == 200
    expect widow.lift_mark("address").status() == 204
    expect widow.status(share) == "consented"
  })
}
