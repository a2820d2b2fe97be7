// What a donor can list and download, and the record that's kept of it.
import tasks
import server/scenarios { wait }
import ../scenes { add_person, add_widow, paper_ids, read_pages, scan_of, with_server }

test "after her consent, that donor can download that set and nothing else" with scenarios {
  with_server(() => {
    (sana, donor) = (add_person("sana", "caseworker").client, add_person("relief", "donor"))
    (widow, other_donor) = (add_widow(sana), add_person("trust", "donor"))
    hers = widow.add_usual_papers()
    id = widow.proposal_of(donor)
    expect donor.download(id, hers.card).status() == 404
    expect donor.client.get("/shares").int_at("shares.size") == 0

    expect widow.consent(id).status() == 200
    expect paper_ids(donor.client.get("/shares"), "shares.0.papers")
      == [hers.card, hers.certificate]
    expect donor.download(id, hers.card).body == scan_of("Bibi card")
    expect donor.download(id, hers.certificate).body == scan_of("Bibi certificate")

    unknown = donor.download("nothing", "nothing")
    for refused in [donor.download(id, hers.registration), other_donor.download(id, hers.card)] {
      expect refused.status() == 404 and refused.body == unknown.body
    }

    expect other_donor.client.get("/shares").int_at("shares.size") == 0
    expect donor.client.get("{widow.family}/papers/{hers.registration}/file").status() == 403
  })
}

test "a donor isn't told names, titles, details or facts that they didn't ask about"
    with scenarios {
  with_server(() => {
    (sana, donor) = (add_person("sana", "caseworker").client, add_person("relief", "donor"))
    widow = add_widow(sana)
    hers = widow.add_usual_papers()
    id = widow.share(donor, ["children"])
    shares = donor.client.get("/shares")
    expect shares.json_at("shares.0.papers.0.proves") == `["children"]`
    for secret in ["Bibi", "registration", "widowhood", "address"] {
      expect not shares.contains(secret)
    }

    expect donor.download(id, hers.registration)
      .header("content-disposition")
      .contains("{hers.registration}.pdf")
  })
}

test "a download that's answered without the paper doesn't count as seen" with scenarios {
  with_server(() => {
    (sana, donor) = (add_person("sana", "caseworker").client, add_person("relief", "donor"))
    widow = add_widow(sana)
    hers = widow.add_usual_papers()
    path = "/shares/{widow.share(donor, ["children"])}/papers/{hers.registration}"
    expect not donor.client.with_header("if-none-match", "*").get(path).contains("%PDF")

    proposed = widow.propose(donor)
    expect paper_ids(proposed) == [hers.card, hers.certificate]
    expect proposed.json_at("new_details") == `["her_cnic","husband_name"]`
  })
}

// Each is a request's headers. TAG stands for the scan's ETag, which the donor might have been
// told.
fn ways_to_ask() -> List<List<(Text, Text)>> {
  var ways: List<List<(Text, Text)>> = [[]]
  for name in ["if-match", "if-none-match", "if-range"] {
    for value in ["*", "TAG", `"another"`] { ways.push([(name, value)]) }
  }

  for name in ["if-modified-since", "if-unmodified-since", "if-range"] {
    for date in ["Sat, 01 Jan 2000 00:00:00 GMT", "Sat, 01 Jan 2050 00:00:00 GMT"] {
      ways.push([(name, date)])
    }
  }

  ways + ["bytes=0-4", "bytes=9999-"].flat_map(range => ways.map(way => way + [("range", range)]))
}

test "however a donor asks for a paper, it's recorded just if some of it is sent" with scenarios {
  with_server(() => {
    (sana, donor) = (add_person("sana", "caseworker").client, add_person("relief", "donor"))
    for headers in ways_to_ask() {
      widow = add_widow(sana)
      hers = widow.add_usual_papers()
      tag = sana.get("{widow.family}/papers/{hers.card}/file").header("etag")
      var client = donor.client
      for (name, value) in headers { client = client.with_header(name, value.replace("TAG", tag)) }

      path = "/shares/{widow.share(donor)}/papers/{hers.card}"
      was_sent = client.get(path).body.starts_with("%PDF")
      recorded = sana.get("{widow.family}/disclosures").int_at("disclosures.size")
      expect (headers, recorded) == (headers, if was_sent { 1 } else { 0 })

      // They can still have it, and can resume a download that broke off.
      expect donor.client.get(path).body == scan_of("Bibi card")
      resuming = donor.client.with_header("if-range", tag).with_header("range", "bytes=9-")
      expect resuming.get(path).body == "the scan of Bibi card"
    }
  })
}

test "whatever fails, a paper that's sent is recorded, and a withdrawal that's confirmed holds"
    with scenarios {
  set_time_limit(5m)
  with_server(() => {
    (sana, donor) = (add_person("sana", "caseworker").client, add_person("relief", "donor"))
    widow = add_widow(sana)
    hers = widow.add_usual_papers()
    id = widow.share(donor)
    replies = simulate(() => tasks.map_index(3, i => {
      if i < 2 { donor.download(id, hers.card) } else { widow.say_no(id) }
    }))

    if replies[..2].any(reply => reply.body.starts_with("%PDF")) {
      expect sana.get("{widow.family}/disclosures").int_at("disclosures.size") == 1
    }

    if replies[2].end is :status(204) { expect donor.download(id, hers.card).status() == 404 }
  })
}

test "a donor's pages have each open share once, whatever has closed around them" with scenarios {
  with_server(() => {
    (sana, donor) = (add_person("sana", "caseworker").client, add_person("relief", "donor"))
    (widow, other_donor) = (add_widow(sana), add_person("trust", "donor"))
    widow.add_usual_papers()

    // Each open share has closed ones on both sides. Those with her card lapse at midnight. One is
    // a neighbor's, so that it can be withdrawn alone.
    var open = List<Text>(), lapsing = List<Text>()
    for round in 0..6 {
      owner = if round == 4 { add_widow(sana, "Noor") } else { widow }
      if round == 4 { owner.add_usual_papers() }
      if round > 0 { open.insert(0, owner.proposal_of(donor, ["children"])) }

      for _ in 0..3 { lapsing.push(widow.proposal_of(donor, ["identity"])) }

      _ = widow.propose(donor, ["children"])
      _ = widow.share(other_donor, ["children"])
      expect widow.say_no(widow.share(donor, ["children"])).status() == 204
    }

    for id in open + lapsing { expect widow.consent(id).status() == 200 }
    expect read_pages(donor.client, "/shares", 200)[0].size == 23
    wait(10h)
    for limit in [1, 2, 5, 6] {
      expect read_pages(donor.client, "/shares", limit) == open.chunks(limit).map(ids => copy ids)
    }

    // A cursor still works after its own share has closed.
    next = donor.client.get("/shares?limit=2").text_at("next")
    expect widow.say_no(open[1]).status() == 204
    expect donor.client.get("/shares?limit=2&from={next}").text_at("shares.0.id") == open[2]

    expect widow.mark("address").status() == 200
    expect donor.client.get("/shares?limit=1").body == `{"shares":[],"next":null}`
  })
}

test "a family's pages of disclosures have each donor's first download of each paper"
    with scenarios {
  with_server(() => {
    sana = add_person("sana", "caseworker").client
    donors = [add_person("relief", "donor"), add_person("trust", "donor")]
    widows = ["Amina", "Bibi", "Noor"].map(name => add_widow(sana, name))
    papers = widows.map(widow => widow.add_usual_papers())
    for at, widow in widows {
      for donor in donors {
        id = widow.share(donor)
        for paper in [papers[at].certificate, papers[at].card, papers[at].certificate] {
          expect donor.download(id, paper).status() == 200
        }
      }
    }

    (path, card, certificate) =
      ("{widows[1].family}/disclosures", papers[1].card, papers[1].certificate)
    (relief, trust) = (donors[0].id, donors[1].id)
    expect read_pages(sana, path, 3, "donor") == [[relief, relief, trust], [trust]]
    expect read_pages(sana, path, 3, "paper") == [[card, certificate, card], [certificate]]
    expect read_pages(sana, path, 2, "details.0")
      == [["her_cnic", "husband_name"], ["her_cnic", "husband_name"]]

    // Another family's cursor gives this one's first page, and none of the other's rows.
    next = sana.get("{widows[0].family}/disclosures?limit=1").text_at("next")
    expect sana.get("{path}?from={next}").body == sana.get(path).body
  })
}
