// Recording her consent, and how a set lapses.
import server/scenarios { power_loss, start, wait }
import ../scenes { add_person, add_widow, log_in, paper_ids, with_server }

test "consent is recorded once, and a withdrawal is final" with scenarios {
  with_server(() => {
    (sana, donor) = (add_person("sana", "caseworker"), add_person("relief", "donor"))
    widow = add_widow(sana.client)
    widow.add_usual_papers()
    id = widow.proposal_of(donor)
    expect widow.status(id) == "awaiting_consent"
    expect widow.consent(id, " ").status() == 400
    expect widow.through(donor.client).consent(id).status() == 403
    expect widow.consent(id).text_at("consent.recorded_by") == sana.id
    expect widow.consent(id).text_at("error") == "consented"

    for _ in 0..2 { expect widow.say_no(id).status() == 204 }

    expect widow.status(id) == "withdrawn"
    expect widow.consent(id).text_at("error") == "withdrawn"
  })
}

test "she can't consent for a donor who has been disabled, but can still say no" with scenarios {
  with_server(() => {
    (sana, donor) = (add_person("sana", "caseworker").client, add_person("relief", "donor"))
    widow = add_widow(sana)
    widow.add_usual_papers()
    (agreed, undecided) = (widow.share(donor), widow.proposal_of(donor))
    expect log_in("admin").delete("/people/{donor.id}").status() == 204

    refused = widow.consent(undecided)
    expect refused.status() == 422 and refused.text_at("error") == "no_such_donor"
    expect widow.status(undecided) == "awaiting_consent"
    expect widow.consent(agreed).text_at("error") == "consented"
    for id in [undecided, agreed] {
      expect widow.say_no(id).status() == 204
      expect widow.consent(id).text_at("error") == "withdrawn"
    }
  })
}

test "she can't consent to a set that has gone stale" with scenarios {
  with_server(() => {
    (sana, donor) = (add_person("sana", "caseworker").client, add_person("relief", "donor"))
    widow = add_widow(sana)
    widow.add_usual_papers()
    (with_card, with_registration) =
      (widow.proposal_of(donor), widow.proposal_of(donor, ["children"]))

    expect widow.mark("address").status() == 200
    expect widow.lift_mark("address").status() == 204
    expect widow.consent(with_registration).text_at("error") == "lapsed"
    expect widow.status(with_card) == "awaiting_consent"
    expect widow.status(widow.share(donor, ["children"])) == "consented"

    wait(10h)
    expect widow.consent(with_card).text_at("error") == "lapsed"
  })
}

type Setback = withdrawal | private_mark | lifted_mark | removal | expiry

test "the whole set is closed once she withdraws, or one of its papers can't be shared"
    with scenarios {
  setback = each(Setback.all)
  with_server(() => {
    (sana, donor) = (add_person("sana", "caseworker").client, add_person("relief", "donor"))
    widow = add_widow(sana)
    hers = widow.add_usual_papers()
    id = widow.share(donor)
    expect donor.download(id, hers.card).status() == 200
    match setback {
      :withdrawal => expect widow.say_no(id).status() == 204
      :private_mark => expect widow.mark("her_cnic").status() == 200
      :lifted_mark => expect widow.mark("her_cnic").status() == 200
        and widow.lift_mark("her_cnic").status() == 204
      :removal => expect widow.remove(hers.card).status() == 204
      :expiry => wait(10h)
    }

    power_loss()
    start([])
    for paper in [hers.card, hers.certificate] { expect donor.download(id, paper).status() == 404 }

    expect donor.client.get("/shares").int_at("shares.size") == 0
  })
}

test "a set whose paper is removed stays lapsed, even if the paper is added again" with scenarios {
  with_server(() => {
    (sana, relief) = (add_person("sana", "caseworker").client, add_person("relief", "donor"))
    widow = add_widow(sana)
    (card, certificate) = (widow.add(:card), widow.add(:certificate))
    id = widow.share(relief)
    expect widow.remove(card).status() == 204

    shown = sana.get("/proposals/{id}")
    expect shown.text_at("status") == "lapsed" and paper_ids(shown) == [card, certificate]
    expect shown.json_at("papers.0.title") == "null"
    expect shown.json_at("exposes") == `["her_cnic","husband_name"]`

    new_card = widow.add(:card)
    expect new_card != card and widow.status(id) == "lapsed"
    for paper in [new_card, certificate] { expect relief.download(id, paper).status() == 404 }
  })
}
