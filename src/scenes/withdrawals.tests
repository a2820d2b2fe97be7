// Her refusals and withdrawals, and what they do to her other sets.
import tasks
import server/scenarios { power_loss, start, wait }
import ../scenes {
  Aftermath, add_person, add_widow, log_in, paper_ids, read_pages, scan_of, today, tomorrow,
  with_server, yesterday,
}

test "a withdrawal closes every set that she had agreed to for that donor" with scenarios {
  with_server(() => {
    sana = add_person("sana", "caseworker").client
    (relief, trust) = (add_person("relief", "donor"), add_person("trust", "donor"))
    widow = add_widow(sana)
    hers = widow.add_usual_papers()
    (slip, letter) = (widow.add(:pay_slip), widow.add(:school_letter))
    a = widow.share(relief, ["widowhood"])
    b = widow.share(relief, ["widowhood", "income"])
    c = widow.share(relief, ["children"])
    d = widow.share(trust, ["widowhood"])
    e = widow.proposal_of(relief, ["income"])

    expect widow.say_no(b).status() == 204
    for (id, paper) in [(a, hers.certificate), (b, hers.certificate), (b, slip), (c, letter)] {
      expect relief.download(id, paper).status() == 404
      expect widow.status(id) == "withdrawn"
      expect sana.get("/proposals/{id}").json_at("withdrawal")
        == sana.get("/proposals/{b}").json_at("withdrawal")
    }

    expect relief.client.get("/shares").int_at("shares.size") == 0
    expect widow.status(d) == "consented" and widow.status(e) == "awaiting_consent"

    expect widow.consent(e).status() == 200
    for id in [b, a] { expect widow.say_no(id).status() == 204 }

    expect widow.status(e) == "consented"
      and relief.download(e, slip).body == scan_of("Bibi pay_slip")
  })
}

test "refusing a wider set closes just that, and a withdrawal from a lapsed set closes the others"
    with scenarios {
  with_server(() => {
    (sana, relief) = (add_person("sana", "caseworker").client, add_person("relief", "donor"))
    widow = add_widow(sana)
    widow.add_usual_papers()
    (_, letter) = (widow.add(:pay_slip), widow.add(:school_letter))
    a = widow.share(relief, ["widowhood"])
    b = widow.proposal_of(relief, ["widowhood", "income"])
    c = widow.share(relief, ["children"])

    expect widow.say_no(b).status() == 204
    expect [a, b, c].map(id => widow.status(id)) == ["consented", "withdrawn", "consented"]
    expect widow.remove(letter).status() == 204
    expect widow.status(c) == "lapsed"
    expect widow.say_no(c).status() == 204
    expect [a, b, c].all(id => widow.status(id) == "withdrawn")
  })
}

test "refusing the twin of a set that she has agreed to is a withdrawal" with scenarios {
  with_server(() => {
    sana = add_person("sana", "caseworker").client
    (relief, trust) = (add_person("relief", "donor"), add_person("trust", "donor"))
    widow = add_widow(sana)
    (card, certificate) = (widow.add(:card), widow.add(:certificate))
    (a, b) = (widow.share(relief, ["identity"]), widow.proposal_of(relief, ["identity"]))
    (e, others) = (widow.share(relief, ["widowhood"]), widow.share(trust, ["identity"]))

    expect widow.say_no(b).status() == 204
    expect relief.download(a, card).status() == 404
    expect relief.download(e, certificate).status() == 404
    record = sana.get("/proposals/{b}").json_at("withdrawal")
    for id in [a, b, e] {
      expect widow.status(id) == "withdrawn"
      expect sana.get("/proposals/{id}").json_at("withdrawal") == record
    }

    expect trust.download(others, card).status() == 200
    again = widow.share(relief, ["identity"])
    expect widow.say_no(b).status() == 204 and relief.download(again, card).status() == 200
  })
}

test "a refusal counts as a withdrawal just if she has agreed to give all of its papers"
    with scenarios {
  with_server(() => {
    (sana, relief) = (add_person("sana", "caseworker").client, add_person("relief", "donor"))
    widow = add_widow(sana)
    _ = (widow.add(:card), widow.add(:certificate), widow.add(:school_letter))
    (a, e) = (widow.share(relief, ["identity"]), widow.share(relief, ["widowhood"]))
    wider = widow.proposal_of(relief, ["identity", "children"])
    expect widow.say_no(wider).status() == 204
    expect [a, e, wider].map(id => widow.status(id)) == ["consented", "consented", "withdrawn"]
    both = widow.proposal_of(relief, ["identity", "widowhood"])
    expect widow.say_no(both).status() == 204
    expect [a, e, both].all(id => widow.status(id) == "withdrawn")

    other = add_widow(sana)
    (_, certificate) = (other.add(:card), other.add(:certificate))
    lapsed = other.share(relief, ["identity"])
    expect other.mark("her_cnic").status() == 200
    expect other.lift_mark("her_cnic").status() == 204
    expect other.status(lapsed) == "lapsed"
    open = other.share(relief, ["widowhood"])
    expect other.say_no(other.proposal_of(relief, ["identity"])).status() == 204
    expect relief.download(open, certificate).status() == 200
  })
}

test "refusing a set for one donor leaves her consent to it for another" with scenarios {
  with_server(() => {
    sana = add_person("sana", "caseworker").client
    (relief, trust) = (add_person("relief", "donor"), add_person("trust", "donor"))
    widow = add_widow(sana)
    card = widow.add(:card)
    (agreed, refused) = (widow.share(relief, ["identity"]), widow.proposal_of(trust, ["identity"]))
    expect widow.say_no(refused).status() == 204
    expect [agreed, refused].map(id => widow.status(id)) == ["consented", "withdrawn"]
    expect relief.download(agreed, card).status() == 200
  })
}

test "a set that has lost a paper doesn't make a refusal count as a withdrawal" with scenarios {
  with_server(() => {
    (sana, relief) = (add_person("sana", "caseworker").client, add_person("relief", "donor"))
    widow = add_widow(sana)
    (_, certificate, letter) =
      (widow.add(:card), widow.add(:certificate), widow.add(:school_letter))
    (a, e) = (widow.share(relief, ["identity", "widowhood"]), widow.share(relief, ["children"]))
    expect widow.remove(certificate).status() == 204

    refused = widow.proposal_of(relief, ["identity"])
    expect widow.say_no(refused).status() == 204
    expect [refused, a, e].map(id => widow.status(id)) == ["withdrawn", "lapsed", "consented"]
    expect relief.download(e, letter).status() == 200
  })
}

// An `undecided` set has a paper that she hasn't agreed to give, and a twin has none.
type History = undecided | twin | agreed | lapsed_twin | lapsed_agreed | refused | withdrawn

test "of all the sets in the vault, saying no changes just the ones that it should" with scenarios {
  chosen = each(History.all)
  with_server(() => {
    sana = add_person("sana", "caseworker").client
    donors = [add_person("relief", "donor"), add_person("trust", "donor")]
    widows = [add_widow(sana), add_widow(sana, "Noor")]
    for widow in widows { widow.add_usual_papers() }

    // Each history gets two sets for one family and donor, and one for another of each. The
    // withdrawn ones come first, or they would close the rest.
    var sets = List<(Text, History, Bool)>()
    for history in History.all.reversed() {
      for (family, donor) in [(0, 0), (0, 0), (0, 1), (1, 0)] {
        fact = match history {
          :undecided => "widowhood"
          :lapsed_twin | :lapsed_agreed => "identity"
          else => "children"
        }

        id = widows[family].proposal_of(donors[donor], [fact])
        if history is :agreed | :lapsed_agreed | :withdrawn { _ = widows[family].consent(id) }
        if history is :refused | :withdrawn { _ = widows[family].say_no(id) }
        sets.push((id, history, family == 0 and donor == 0))
      }
    }

    wait(10h)  // Her card expires.
    before = sets.map(set => sana.get("/proposals/{set.0}").body)
    target = sets.first_where(set => set.1 == chosen)?.0 else panic("every history has sets")
    expect widows[0].say_no(target).status() == 204
    record = sana.get("/proposals/{target}").json_at("withdrawal")
    for at, (id, history, is_same_pair) in sets {
      now = sana.get("/proposals/{id}")
      closes = if id == target {
        chosen is not :refused | :withdrawn
      } else {
        is_same_pair
          and history is :agreed
          and chosen is :twin | :agreed | :lapsed_twin | :lapsed_agreed
      }

      if closes {
        expect now.text_at("status") == "withdrawn" and now.json_at("withdrawal") == record
      } else {
        expect now.body == before[at]
      }
    }
  })
}

test "withdrawals and a consent that race are each done whole" with scenarios {
  with_server(() => {
    (sana, donor) = (add_person("sana", "caseworker").client, add_person("relief", "donor"))
    (widow, admin) = (add_widow(sana), log_in("admin"))
    widow.add_usual_papers()
    ids = [widow.share(donor), widow.share(donor), widow.proposal_of(donor)]
    statuses = simulate(only: [], () => tasks.map_index(3, i => match i {
      0 => widow.say_no(ids[0]).status()
      1 => widow.through(admin).say_no(ids[1]).status()
      else => widow.consent(ids[2]).status()
    }))

    records = ids.map(id => sana.get("/proposals/{id}").json_at("withdrawal"))
    expect statuses == [204, 204, 200] and records[0] != "null" and records[1] == records[0]
    expect records[2] == if widow.status(ids[2]) == "consented" { "null" } else { records[0] }
  })
}

test "no correction revives a set that she had agreed to before she withdrew" with scenarios {
  (is_slip, is_from_same_set) = (each(false, true), each(false, true))
  with_server(() => {
    (sana, relief) = (add_person("sana", "caseworker").client, add_person("relief", "donor"))
    widow = add_widow(sana)
    (card, certificate) = (widow.add(:card, today), widow.add(:certificate))
    (both, other) = (widow.share(relief), widow.share(relief, ["widowhood"]))
    if is_slip { expect widow.correct(card, yesterday).status() == 200 } else { wait(10h) }
    withdrawn = if is_from_same_set { both } else { other }
    expect widow.say_no(withdrawn).status() == 204
    before = sana.get("/proposals/{both}")
    expect before.text_at("status") == if is_from_same_set { "withdrawn" } else { "lapsed" }

    expect widow.correct(card, none).status() == 200
    power_loss()
    start([])
    expect sana.get("/proposals/{both}").body == before.body
    expect widow.consent(both).text_at("error") == before.text_at("status")
    expect relief.client.get("/shares").int_at("shares.size") == 0
    for paper in [card, certificate] { expect relief.download(both, paper).status() == 404 }

    // A new consent opens just its own set, and that one outlasts a slip.
    again = widow.share(relief, ["identity"])
    for date in [yesterday, tomorrow] { expect widow.correct(card, date).status() == 200 }
    expect read_pages(relief.client, "/shares", 200) == [[again]]
    expect relief.download(both, certificate).status() == 404
  })
}

test "no correction revives a lapsed set whose twin she has refused" with scenarios {
  with_server(() => {
    (sana, relief) = (add_person("sana", "caseworker").client, add_person("relief", "donor"))
    widow = add_widow(sana)
    card = widow.add(:card)
    (a, b) = (widow.share(relief, ["identity"]), widow.proposal_of(relief, ["identity"]))
    expect widow.correct(card, yesterday).status() == 200 and widow.say_no(b).status() == 204
    expect widow.correct(card, none).status() == 200
    for aftermath in Aftermath.all {
      aftermath.happen()
      expect widow.status(a) == "lapsed" and relief.download(a, card).status() == 404
    }
  })
}

test "a withdrawal outlasts a correction even if the clock doesn't put it after her consent"
    with scenarios {
  // The store's clock stands still through a small step back, so with that the two times are equal.
  step = each(30s, 1h)
  with_server(() => {
    (sana, relief) = (add_person("sana", "caseworker").client, add_person("relief", "donor"))
    widow = add_widow(sana)
    hers = widow.add_usual_papers()
    wait(2h)
    (other, id) = (widow.share(relief, ["children"]), widow.share(relief))
    scenarios.move_clock(-step)
    expect widow.correct(hers.card, yesterday).status() == 200
    expect widow.say_no(other).status() == 204
    expect widow.correct(hers.card, none).status() == 200
    expect widow.status(id) == "lapsed" and relief.download(id, hers.card).status() == 404

    // A consent that has the same time as the withdrawal, and came after it, isn't ended by it.
    again = widow.share(relief)
    for date in [yesterday, tomorrow] { expect widow.correct(hers.card, date).status() == 200 }
    expect widow.status(again) == "consented"
  })
}

test "however corrections race with a withdrawal, the donor is left with nothing" with scenarios {
  with_server(() => {
    (sana, relief) = (add_person("sana", "caseworker").client, add_person("relief", "donor"))
    widow = add_widow(sana)
    hers = widow.add_usual_papers()
    as_admin = widow.through(log_in("admin"))
    (_, other) = (widow.share(relief), widow.share(relief, ["children"]))
    expect widow.correct(hers.card, yesterday).status() == 200
    statuses = simulate(only: [], () => tasks.map_index(3, i => match i {
      0 => widow.correct(hers.card, none).status()
      1 => as_admin.correct(hers.certificate, tomorrow).status()
      else => widow.say_no(other).status()
    }))

    papers = sana.get("{widow.family}/papers")
    expect statuses == [200, 200, 204] and relief.client.get("/shares").int_at("shares.size") == 0
    expect papers.json_at("papers.0.expires") == "null"
    expect papers.text_at("papers.1.expires") == tomorrow
  })
}

// What has become of a set that she agreed to. `overtaken` is past its date too, and she has
// withdrawn from another set since.
type Fate = open | past_its_date | marked | withdrawn | overtaken

test "after her \"no\" to a set, the donor can't have all of it, whatever dates are corrected"
    with scenarios {
  set_time_limit(5m)
  fate = each(Fate.all)
  (c, d, s) = ("identity", "widowhood", "children")
  subsets: List<List<Text>> = [[c], [d], [s], [c, d], [c, s], [d, s], [c, d, s]]
  with_server(() => {
    (admin, relief) = (log_in("admin"), add_person("relief", "donor"))
    for refused_facts in subsets {
      for second_facts in subsets {
        widow = add_widow(admin)
        (card, _, _) = (widow.add(:card), widow.add(:certificate), widow.add(:school_letter))
        (first, refused) = (widow.share(relief, [c, d]), widow.proposal_of(relief, refused_facts))
        match fate {
          :open => {}
          :past_its_date | :overtaken => expect widow.correct(card, yesterday).status() == 200
          :marked => {
            expect widow.mark("her_cnic").status() == 200
            expect widow.lift_mark("her_cnic").status() == 204
          }
          :withdrawn => expect widow.say_no(first).status() == 204
        }

        if fate is :overtaken {
          expect widow.say_no(widow.share(relief, [s])).status() == 204
        }

        if fate is :past_its_date | :overtaken and second_facts.has(c) { continue }
        second = widow.share(relief, second_facts)
        expect widow.say_no(refused).status() == 204 and widow.correct(card, none).status() == 200

        expect not paper_ids(admin.get("/proposals/{refused}")).all(paper => {
          [first, second].any(id => relief.download(id, paper).status() == 200)
        })

        // And she loses no consent to a refusal of something that she hadn't agreed to.
        still_counts = fate is :open | :past_its_date
        is_withdrawal =
          refused_facts.all(fact => second_facts.has(fact) or (still_counts and fact != s))
        expect widow.status(second) == if is_withdrawal { "withdrawn" } else { "consented" }
        expect (widow.status(first) == "consented") == (still_counts and not is_withdrawal)
      }
    }
  })
}
