// Tests that find each route by themselves. The tests of each subject are in scenes/.
import server/access_test { Customer }
import server/request_search
import server/scenarios
import ./scenes {
  Person, add_paper, add_person, add_widow, empty_list, handover, log_in, rate, tomorrow,
  with_server,
}

// A caseworker, a family that has been through every step, and its donor.
fn set_up_customer(name: Str) -> Customer {
  (caseworker, donor) = (add_person(name, "caseworker"), add_person("{name}_donor", "donor"))
  (widow, spare) = (add_widow(caseworker.client, name), log_in(name))
  hers = widow.add_usual_papers()
  _ = add_paper(caseworker.client, widow.family, "{name} letter", ["{name}_fact"], [])
  _ = widow.propose(donor, ["children"])
  _ = widow.correct(hers.certificate, tomorrow)
  _ = widow.mark("{name}_secret")
  _ = rate(caseworker.client, widow.family, "{name}_worry", "grave")
  _ = caseworker.client.put("{widow.family}/caseworker", handover(caseworker))
  admin = log_in("admin")
  former = "/people/{add_person("{name}_former", "donor").id}"
  _ = admin.put("{former}/password", `{"password":"a fresh password"}`)
  _ = admin.delete(former)
  _ = admin.put("/labels", empty_list)

  // The access test only tries a consent as someone who takes no later step here. So the donor uses
  // a second session for these.
  returning = Person { ..donor, client: log_in("{name}_donor") }
  _ = returning.download(widow.share(donor, ["identity", "{name}_fact"]), hers.card)
  _ = returning.client.get("/shares")
  Customer {
    people: [caseworker.client, donor.client],
    staff: [admin],
    staff_only: ["POST /people", "DELETE /people/:id", "PUT /people/:id/password", "PUT /labels"],
    leavers: [(spare, spare.new_request("POST", "/logout", ""))],
    refused: [
      (donor.client, "/families/*"),
      (donor.client, "/proposals/*"),
      (donor.client, "/people/*"),
      (donor.client, "/labels"),
    ],
  }
}

test "each route keeps caseworkers' families apart" with scenarios {
  set_time_limit(5m)

  // Staff, donors and labels belong to the whole fund. So any caseworker may list them, hand their
  // own family to any colleague, and propose its papers for any donor.
  access_test.run(with_server, set_up_customer, [
    :shared_reply("GET /people"),
    :shared_reply("GET /labels"),
    :shared_input("PUT /families/:id/caseworker", "caseworker"),
    :shared_input("POST /families/:id/proposals", "donor"),
  ])
}

test "no sequence of requests breaks a rule or gets a 500" (seed: request_search.Seed)
    with scenarios {
  set_time_limit(5m)
  request_search.run(with_server, seed, set_up_customer)
}
