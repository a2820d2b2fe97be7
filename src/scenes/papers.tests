// Describing a paper, and the texts that a name, a title or a statement may have.
import json
import server/scenarios { power_loss, start }
import ../scenes { add_family, add_paper, add_person, add_widow, card_json, scan_of, with_server }

test "a paper and its file outlast a power loss, until they're removed" with scenarios {
  with_server(() => {
    sana = add_person("sana", "caseworker").client
    family = add_family(sana, "Bibi")
    card = add_paper(sana, family, "card", ["identity"], ["her_cnic"], "2030-01-31")
    power_loss()
    start([])
    expect sana.get("{family}/papers").text_at("papers.0.expires") == "2030-01-31"
    file = sana.get("{family}/papers/{card}/file")
    expect file.body == scan_of("card") and file.header("content-type") == "application/pdf"

    expect sana.delete("{family}/papers/{card}").status() == 204
    expect sana.get("{family}/papers/{card}/file").status() == 404
    expect sana.get("{family}/papers").int_at("papers.size") == 0
  })
}

test "a paper's description has to be complete, and a family has at most 64" with scenarios {
  with_server(() => {
    sana = add_person("sana", "caseworker").client
    papers = "{add_family(sana, "Bibi")}/papers"
    slips = [
      (`,"expires":null`, ""),
      (`,"exposes":["her_cnic"]`, ""),
      (`["her_cnic"]`, "null"),
      ("exposes", "expose"),
      ("her_cnic", "CNIC"),
      (`["identity"]`, "[]"),
      ("null", `"2027-02-30"`),
    ]

    for (right, wrong) in slips {
      expect sana.post(papers, card_json.replace(right, wrong)).status() == 400
    }

    for _ in 0..64 { expect sana.post(papers, card_json).status() == 201 }
    expect sana.post(papers, card_json).text_at("error") == "too_many_papers"
  })
}

test "a name or a title of only white space is refused, as an empty one is" with scenarios {
  with_server(() => {
    sana = add_person("sana", "caseworker").client
    papers = "{add_family(sana, " Bibi ")}/papers"
    for blank in ["", "   ", "\t ", "\r\n", "\u{a0}\u{3000}", "\u{200c}"] {
      expect sana.post("/families", json.object().put("name", blank).finish()).status() == 400
      expect sana.post(papers, card_json.replace(`"card"`, json.quote(blank))).status() == 400
    }

    families = sana.get("/families")
    expect families.int_at("families.size") == 1 and families.text_at("families.0.name") == " Bibi "
    expect sana.get(papers).int_at("papers.size") == 0
  })
}

test "a name, a title or a statement of only invisible characters is refused" with scenarios {
  with_server(() => {
    (sana, relief) = (add_person("sana", "caseworker").client, add_person("relief", "donor"))
    widow = add_widow(sana, "\u{200f}زینب")
    widow.add_usual_papers()
    (papers, id) = ("{widow.family}/papers", widow.proposal_of(relief, ["identity"]))
    for blank in [" \u{200f} ", "\u{200e}", "\u{61c}", "\u{202b}\u{202c}", "\u{ad}", "\0"] {
      expect sana.post("/families", json.object().put("name", blank).finish()).status() == 400
      expect sana.post(papers, card_json.replace(`"card"`, json.quote(blank))).status() == 400
      expect widow.consent(id, blank).status() == 400
    }

    expect sana.get("/families").int_at("families.size") == 1
    expect sana.get(papers).int_at("papers.size") == 3 and widow.status(id) == "awaiting_consent"

    expect sana.get(widow.family).text_at("name") == "\u{200f}زینب"
    expect sana.get(papers).text_at("papers.0.title") == "\u{200f}زینب card"
    said = "\u{200f} جی\0\u{ad} "
    expect widow.consent(id, said).text_at("consent.statement") == said
  })
}

test "the length of a name, a title or a statement is counted in letters" with scenarios {
  with_server(() => {
    (sana, relief) = (add_person("sana", "caseworker").client, add_person("relief", "donor"))
    widow = add_widow(sana)
    _ = widow.add(:card)
    for (length, status) in [(201, 400), (200, 201)] {
      text = "ک".repeat(length)
      expect sana.post("/families", json.object().put("name", text).finish()).status() == status
      expect sana.post("{widow.family}/papers", card_json.replace("card", text)).status() == status
    }

    id = widow.proposal_of(relief, ["identity"])
    for (length, status) in [(2_001, 400), (2_000, 200)] {
      expect widow.consent(id, "ک".repeat(length)).status() == status
    }
  })
}
