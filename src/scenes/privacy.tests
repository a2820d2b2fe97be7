// Each of these runs the server with a secret and without it, and compares what outsiders see.
import server/scenarios { anonymous }
import server/two_worlds
import ../scenes { add_person, add_widow, card_json, rate, with_server }

test "until she consents, nobody else can tell that a set was proposed" with scenarios {
  set_time_limit(5m)
  two_worlds.run(with_server, worlds => {
    (sana, omar) =
      (add_person("sana", "caseworker").client, add_person("omar", "caseworker").client)
    (widow, donor) = (add_widow(sana), add_person("relief", "donor"))
    widow.add_usual_papers()
    _ = worlds.secretly(
      owner: sana,
      outsiders: [omar, donor.client, anonymous()],
      () => widow.propose(donor),
    )
  })
}

type Secret = mark | rating | other_paper | other_donors_download

test "a donor with a share can't tell what else the family has, hides or has shown" with scenarios {
  set_time_limit(5m)
  secret = each(Secret.all)
  two_worlds.run(with_server, worlds => {
    (sana, omar) =
      (add_person("sana", "caseworker").client, add_person("omar", "caseworker").client)
    (widow, donor, other_donor) =
      (add_widow(sana), add_person("relief", "donor"), add_person("trust", "donor"))
    hers = widow.add_usual_papers()
    (id, others_id) = (widow.share(donor), widow.share(other_donor, ["children"]))
    _ = worlds.secretly(owner: sana, outsiders: [donor.client, omar], () => match secret {
      :mark => widow.mark("address")
      :rating => rate(sana, widow.family, "her_cnic", "grave")
      :other_paper => sana.post("{widow.family}/papers", card_json)
      :other_donors_download => other_donor.download(others_id, hers.registration)
    })

    expect donor.download(id, hers.card).status() == 200
    expect donor.download(id, hers.registration).status() == 404

    // two_worlds can't make these up by itself.
    for (outsider, status) in [(donor.client, 403), (omar, 404)] {
      expect outsider.delete("{widow.family}/papers/{hers.registration}").status() == status
      expect outsider.delete("/people/{other_donor.id}").status() == 403
      expect widow.through(outsider).correct(hers.card, none).status() == status
    }

    worlds.also_get(["/shares?limit=1"])
  })
}

test "a donor isn't told that a date in their set was corrected" with scenarios {
  set_time_limit(5m)
  two_worlds.run(with_server, worlds => {
    (sana, donor) = (add_person("sana", "caseworker").client, add_person("relief", "donor"))
    widow = add_widow(sana)
    hers = widow.add_usual_papers()
    id = widow.share(donor)
    _ = worlds.secretly(
      owner: sana,
      outsiders: [donor.client],
      () => widow.correct(hers.card, none),
    )
    expect donor.download(id, hers.card).status() == 200
    expect donor.client.delete("/people/{donor.id}").status() == 403
    worlds.also_get(["/shares?limit=1"])
  })
}

type Closing = by_mark | by_removal | by_erasure

test "a donor can't tell a withdrawal from any other reason that a share has closed"
    with scenarios {
  set_time_limit(5m)
  closing = each(Closing.all)
  two_worlds.run(with_server, worlds => {
    (sana, donor) = (add_person("sana", "caseworker").client, add_person("relief", "donor"))
    (widow, neighbor) = (add_widow(sana), add_widow(sana, "Noor"))
    hers = widow.add_usual_papers()
    neighbor.add_usual_papers()
    (id, _) = (widow.share(donor), neighbor.share(donor))
    _ = worlds.secretly_either(
      owner: sana,
      outsiders: [donor.client],
      () => widow.say_no(id),
      () => match closing {
        :by_mark => widow.mark("her_cnic")
        :by_removal => widow.remove(hers.card)
        :by_erasure => sana.delete(widow.family)
      },
    )

    for paper in [hers.card, hers.certificate] { expect donor.download(id, paper).status() == 404 }

    expect donor.client.delete("/people/{donor.id}").status() == 403
    worlds.also_get(["/shares?limit=1"])
  })
}
