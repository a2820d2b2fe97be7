// Correcting a paper's expiry date. withdrawals.tests has the corrections that follow her "no".
import server/scenarios { power_loss, start }
import ../scenes {
  add_person, add_widow, log_in, paper_ids, read_pages, scan_of, today, tomorrow, with_server,
  yesterday,
}

test "a mistyped year is put right, and the paper keeps its place and its file" with scenarios {
  with_server(() => {
    (sana, relief) = (add_person("sana", "caseworker").client, add_person("relief", "donor"))
    widow = add_widow(sana)
    (card, certificate) = (widow.add(:card, "2021-05-01"), widow.add(:certificate))
    refused = widow.propose(relief, ["identity"])
    expect refused.status() == 422 and refused.text_at("error") == "unprovable"
    expect refused.text_at("gaps.0.reason") == "expired"

    before = sana.get("{widow.family}/papers")
    corrected = widow.correct(card, "2091-05-01")
    expect corrected.status() == 200 and corrected.json_at("has_file") == "true"
    expect corrected.body == before.json_at("papers.0").replace("2021-05-01", "2091-05-01")
    expect widow.best_for(relief, "identity") == [card]

    power_loss()
    start([])
    after = sana.get("{widow.family}/papers")
    expect paper_ids(after) == [card, certificate]
    expect after.body == before.body.replace("2021-05-01", "2091-05-01")
    expect sana.get("{widow.family}/papers/{card}/file").body == scan_of("Bibi card")
  })
}

test "an open set stays open through a correction, and its paper has still been seen"
    with scenarios {
  with_server(() => {
    (sana, relief) = (add_person("sana", "caseworker").client, add_person("relief", "donor"))
    widow = add_widow(sana)
    card = widow.add(:card, tomorrow)
    id = widow.share(relief, ["identity"])
    expect relief.download(id, card).status() == 200
    paths = ["/proposals/{id}", "{widow.family}/disclosures"]
    (records, shares) = (paths.map(path => sana.get(path).body), relief.client.get("/shares").body)

    for _ in 0..2 {
      corrected = widow.correct(card, none)
      expect corrected.status() == 200 and corrected.json_at("expires") == "null"
    }

    expect paths.map(path => sana.get(path).body) == records
    expect relief.client.get("/shares").body == shares
    expect relief.download(id, card).body == scan_of("Bibi card")
    again = widow.propose(relief, ["identity"])
    expect paper_ids(again) == [card] and again.json_at("new_details") == "[]"
  })
}

test "a date in the past lapses a set, and undoing the slip brings it back" with scenarios {
  with_server(() => {
    (sana, relief) = (add_person("sana", "caseworker").client, add_person("relief", "donor"))
    widow = add_widow(sana)
    (card, passport, certificate) =
      (widow.add(:card), widow.add(:passport), widow.add(:certificate))
    first = widow.share(relief)
    agreed = sana.get("/proposals/{first}")
    expect paper_ids(agreed) == [card, certificate]
    expect widow.correct(card, today).status() == 200 and widow.status(first) == "consented"

    expect widow.correct(card, yesterday).status() == 200 and widow.status(first) == "lapsed"
    expect relief.client.get("/shares").int_at("shares.size") == 0
    for paper in [card, certificate] { expect relief.download(first, paper).status() == 404 }
    proposed = widow.propose(relief)
    expect paper_ids(proposed) == [passport, certificate]

    expect widow.correct(card, tomorrow).status() == 200 and widow.status(first) == "consented"
    expect sana.get("/proposals/{first}").body == agreed.body
    expect read_pages(relief.client, "/shares", 200) == [[first]]
    expect relief.download(first, card).body == scan_of("Bibi card")
    expect relief.download(first, certificate).body == scan_of("Bibi certificate")
    second = proposed.text_at("id")
    expect widow.status(second) == "awaiting_consent"
    for id in [first, second] { expect relief.download(id, passport).status() == 404 }
  })
}

test "a proposal with two wrong dates is back once both are put right" with scenarios {
  with_server(() => {
    (sana, relief) = (add_person("sana", "caseworker").client, add_person("relief", "donor"))
    widow = add_widow(sana)
    (card, certificate) = (widow.add(:card), widow.add(:certificate))
    id = widow.proposal_of(relief)
    for paper in [card, certificate] { expect widow.correct(paper, yesterday).status() == 200 }
    expect widow.correct(card, none).status() == 200 and widow.status(id) == "lapsed"
    refused = widow.consent(id)
    expect refused.status() == 409 and refused.text_at("error") == "lapsed"

    expect widow.correct(certificate, none).status() == 200
    expect widow.status(id) == "awaiting_consent" and widow.consent(id).status() == 200
  })
}

test "a correction that's malformed, or isn't by her staff, changes nothing" with scenarios {
  with_server(() => {
    (sana, omar) =
      (add_person("sana", "caseworker").client, add_person("omar", "caseworker").client)
    (widow, relief) = (add_widow(sana), add_person("relief", "donor"))
    (papers, card) = ("{widow.family}/papers", widow.add(:card))
    body =
      `{"title":"certificate","proves":["widowhood"],"exposes":["husband_name"],"expires":null}`
    certificate = sana.post(papers, body).text_at("id")
    before = sana.get(papers).body

    for bad in [
      "\{}",
      `{"expires":"2027-02-30"}`,
      `{"expires":null,"title":"Card"}`,
      `{"expires":""}`,
    ] {
      expect (bad, sana.put("{papers}/{card}/expires", bad).status()) == (bad, 400)
    }

    for (outsider, status) in [(omar, 404), (relief.client, 403)] {
      expect widow.through(outsider).correct(card, yesterday).status() == status
    }

    neighbor = add_widow(sana, "Noor")
    neighbor.add_usual_papers()
    expect neighbor.correct(card, yesterday).status() == 404
    expect sana.get(papers).body == before

    corrected = widow.through(log_in("admin")).correct(certificate, tomorrow)
    expect corrected.status() == 200 and corrected.json_at("has_file") == "false"
    expect corrected.text_at("expires") == tomorrow
    expect sana.delete("{papers}/{certificate}").status() == 204
    expect widow.correct(certificate, tomorrow).status() == 404
  })
}

type Meanwhile =
  | refusal
  | withdrawal_from_other_donor
  | neighbors_withdrawal
  | withdrawal
  | withdrawal_and_new_consent
  | mark_on_card
  | lifted_mark_on_card
  | certificate_removed

test "a correction revives a set just if nothing else has closed it meanwhile" with scenarios {
  meanwhile = each(Meanwhile.all)
  with_server(() => {
    sana = add_person("sana", "caseworker").client
    (relief, trust) = (add_person("relief", "donor"), add_person("trust", "donor"))
    (widow, neighbor) = (add_widow(sana), add_widow(sana, "Noor"))
    hers = widow.add_usual_papers()
    neighbor.add_usual_papers()

    // Her latest withdrawal is what counts, whichever set it was from.
    oldest = widow.proposal_of(relief, ["children"])
    expect widow.say_no(widow.share(relief)).status() == 204
    (agreed, undecided) = (widow.share(relief), widow.proposal_of(relief))
    expect widow.correct(hers.card, yesterday).status() == 200

    reply = match meanwhile {
      :refusal => widow.say_no(oldest)
      :withdrawal_from_other_donor => widow.say_no(widow.share(trust))
      :neighbors_withdrawal => neighbor.say_no(neighbor.share(relief))
      :withdrawal | :withdrawal_and_new_consent => widow.say_no(widow.consent(oldest).text_at("id"))
      :mark_on_card | :lifted_mark_on_card => {
        expect widow.mark("her_cnic").status() == 200
        widow.lift_mark(if meanwhile is :mark_on_card { "other" } else { "her_cnic" })
      }
      :certificate_removed => widow.remove(hers.certificate)
    }

    expect reply.status() == 204
    if meanwhile is :withdrawal_and_new_consent { _ = widow.share(relief, ["children"]) }
    expect widow.correct(hers.card, none).status() == 200

    statuses = match meanwhile {
      :refusal | :withdrawal_from_other_donor | :neighbors_withdrawal =>
        ("consented", "awaiting_consent")
      :withdrawal | :withdrawal_and_new_consent => ("lapsed", "awaiting_consent")
      :mark_on_card | :lifted_mark_on_card | :certificate_removed => ("lapsed", "lapsed")
    }

    expect (widow.status(agreed), widow.status(undecided)) == statuses
    expect relief.download(agreed, hers.card).status()
      == if statuses.0 == "consented" { 200 } else { 404 }
  })
}
