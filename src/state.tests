// These tests break each rule in `State.rules` on purpose. The routes never do, so nothing else
// would notice if a rule were weakened or removed.
import server/attachments { fake_file }
import ./family { Scan }
import ./level { Level }
import ./paper { Details, Paper }
import ./proposal { Consent, Terms, Withdrawal }

// Returns whether the rules allow `user_id` to make this edit of `before`. "admin" is an admin.
fn is_allowed(user_id: Str, before: State, make_edit: fn(edit State)) -> Bool {
  role = if user_id == "admin" { Role.admin.rank } else { 0 }
  var after = copy before, tx = saved_state.fake_tx(user_id, Moment.epoch(), role)
  make_edit(edit after)
  saved_state.run_rules(before, after, edit tx)
  tx.broken_rule is none
}

fn new_family() -> Family { Family { name: "Bibi", caseworker: "sana" } }

test "a family's record is filed under that family" {
  expect is_allowed("sana", State {}, state => state.families.put("f", Private("f", new_family())))
  expect not is_allowed(
    "sana",
    State {},
    state => state.families.put("f", Private("g", new_family())),
  )
}

fn with_family() -> State {
  var state = State {}
  state.families.put("f", Private("f", new_family()))
  state
}

fn change_family(edit state: State, change: fn(edit Family)) {
  var family = copy opened(state.families.get("f") else panic("it's there"))
  change(edit family)
  state.families.put("f", Private("f", family))
}

test "only her caseworker changes a family's record" {
  for user in ["sana", "omar", ""] {
    expect is_allowed(
      user,
      with_family(),
      state => change_family(edit state, family => family.caseworker = "omar"),
    ) == (user == "sana")
    expect is_allowed(user, with_family(), state => state.families.remove("f")) == (user == "sana")
  }
}

fn card() -> Paper {
  Paper { id: "card", title: "Card", proves: ["identity"], exposes: ["cnic"], expires: none }
}

fn with_card() -> State {
  var state = with_family()
  change_family(edit state, family => family.papers = [card()])
  state
}

test "a paper can be removed, but never altered" {
  before = with_card()
  expect is_allowed(
    "sana",
    before,
    state => change_family(edit state, family => family.papers = []),
  )
  expect not is_allowed("sana", before, state => {
    change_family(edit state, family => family.papers = [Paper { ..card(), exposes: [] }])
  })

  expect not is_allowed("sana", before, state => {
    change_family(edit state, family => family.papers.push(Paper { ..card(), exposes: [] }))
  })
}

fn scan(contents: Str) -> Scan { Scan { file: fake_file(contents), media_type: "image/png" } }

test "a scan can be added, but never replaced" {
  var state = with_card()
  expect is_allowed(
    "sana",
    state,
    next => change_family(edit next, family => family.scans["card"] = scan("a")),
  )

  change_family(edit state, family => family.scans["card"] = scan("a"))
  expect not is_allowed(
    "sana",
    state,
    next => change_family(edit next, family => family.scans["card"] = scan("b")),
  )
  expect not is_allowed(
    "sana",
    state,
    next => change_family(edit next, family => family.scans.clear()),
  )
}

type Extra = other_date | title | details | order | file | handover

test "one paper's date is corrected by a change that does nothing else to her record" {
  var state = with_card()
  change_family(edit state, family => family.add_paper(Paper { ..card(), id: "deed" }))
  change_family(edit state, family => family.add_scan("card", scan("a")))
  (id, date) = (each("card", "deed"), Date.of(2031, 5, 1))
  expect may_change(state, family => family.correct_expiry(id, date))
  for extra in Extra.all {
    expect not may_change(state, family => {
      family.correct_expiry(id, date)
      match extra {
        :other_date => for edit paper in family.papers { paper.expires = date }
        :title => family.papers[0].title = "Another"
        :details => family.papers[1].exposes = []
        :order => family.papers.reverse()
        :file => family.scans["card"] = scan("b")
        :handover => family.caseworker = "omar"
      }
    })
  }
}

test "a mark is recorded on the papers that it withholds, for good" {
  var state = with_card()
  expect may_change(state, family => family.mark_private("cnic"))
  expect may_change(state, family => family.private_details.push("address"))
  expect not may_change(state, family => family.private_details.push("cnic"))

  change_family(edit state, family => family.mark_private("cnic"))
  expect may_change(state, family => family.lift_mark("cnic"))
  expect may_change(state, family => family.remove_paper("card"))
  expect not may_change(state, family => family.last_withheld_by.clear())
  expect not may_change(state, family => family.marks_made = 0)

  // A second mark needs a number of its own, or a set that was proposed in between would revive.
  change_family(edit state, family => family.lift_mark("cnic"))
  expect may_change(state, family => family.mark_private("cnic"))
  expect not may_change(state, family => family.private_details.push("cnic"))
}

test "a mark that an earlier release didn't record on a paper still ends its sets for good" {
  var state = with_card()
  change_family(edit state, family => family.private_details.push("identity"))
  expect not may_change(state, family => family.private_details = [])
  expect may_change(state, family => family.lift_mark("identity"))

  var family = copy opened(state.families.get("f") else panic("it's there"))
  today = date_in_pakistan(Moment.epoch())
  expect new_proposal().status(family, today) == :lapsed
  family.lift_mark("identity")
  expect new_proposal().status(family, today) == :lapsed

  // A set that's proposed afterward is open, even if the request to lift the mark is repeated.
  later = Proposal { terms: Terms { ..new_proposal().terms, marks_made: family.marks_made } }
  family.lift_mark("identity")
  expect later.status(family, today) == :awaiting_consent
}

test "a mark is lifted only by a change that does nothing else" {
  var state = with_card()
  change_family(edit state, family => family.mark_private("address"))
  expect may_change(state, family => family.lift_mark("address"))
  for loses_mark in [false, true] {
    expect may_change(state, family => {
      family.caseworker = "omar"
      if loses_mark { family.private_details = [] }
    }) == not loses_mark
  }
}

fn may_change(before: State, change: fn(edit Family)) -> Bool {
  is_allowed("sana", before, state => change_family(edit state, change))
}

fn new_proposal() -> Proposal {
  terms = Terms {
    donor: "relief",
    required: ["identity"],
    papers: ["card"],
    exposes: ["cnic"],
    new_details: ["cnic"],
    proposed_at: Moment.epoch(),
    marks_made: 0,
  }

  Proposal { terms }
}

fn save_proposal(edit state: State, proposal: Proposal) {
  state.proposals.put("p", Private("f", proposal))
}

test "only her caseworker adds or removes a family's proposals" {
  var proposed = with_family()
  save_proposal(edit proposed, new_proposal())
  for user in ["sana", "omar", "relief"] {
    expect is_allowed(user, with_family(), state => save_proposal(edit state, new_proposal()))
      == (user == "sana")
    expect is_allowed(user, proposed, state => state.proposals.remove("p")) == (user == "sana")
  }
}

test "consent follows a proposal, and neither is ever rewritten" {
  consent = Consent { statement: "thumbprint", recorded_by: "sana", recorded_at: Moment.epoch() }
  withdrawal = Withdrawal { recorded_by: "sana", recorded_at: Moment.epoch() }
  consented = Proposal { ..new_proposal(), consent }
  withdrawn = Proposal { ..consented, withdrawal }
  ended = Proposal { ..consented, stays_lapsed: true }
  widened = Proposal { ..consented, terms: Terms { ..consented.terms, papers: ["card", "deed"] } }
  changes: List<(Proposal?, Proposal, Bool)> = [
    (new_proposal(), consented, true),
    (consented, withdrawn, true),
    (none, consented, false),
    (consented, widened, false),
    (consented, new_proposal(), false),
    (withdrawn, consented, false),
    (consented, ended, true),
    (ended, Proposal { ..ended, withdrawal }, true),
    (ended, consented, false),
  ]

  for (was, now, is_fair) in changes {
    var before = with_family()
    if was is some(proposal) { save_proposal(edit before, proposal) }
    expect is_allowed("sana", before, state => save_proposal(edit state, now)) == is_fair
  }
}

fn disclose(edit state: State, details: Details) {
  disclosure = Disclosure { details, first_sent_at: Moment.epoch() }
  state.disclosures.put(("f", "relief", "card"), Private("f", disclosure))
}

test "only a donor's own download adds to what they've seen, and it stays" {
  var state = with_card()
  expect is_allowed("relief", state, next => disclose(edit next, ["cnic"]))
  expect not is_allowed("sana", state, next => disclose(edit next, ["cnic"]))

  disclose(edit state, ["cnic"])
  for user in ["relief", "sana"] {
    expect not is_allowed(user, state, next => disclose(edit next, []))
    expect not is_allowed(user, state, next => next.disclosures.clear())
  }
}

test "a download is recorded with the details on its paper" {
  records: List<Details> = [["cnic"], [], ["cnic", "address"]]
  for details in records {
    expect is_allowed("relief", with_card(), state => disclose(edit state, details))
      == (details == ["cnic"])
  }

  expect not is_allowed("relief", with_family(), state => disclose(edit state, ["cnic"]))
}

test "a family that's erased leaves no records behind" {
  var proposed = with_family(), disclosed = with_family()
  save_proposal(edit proposed, new_proposal())
  disclose(edit disclosed, ["cnic"])
  for before in [proposed, disclosed] {
    expect is_allowed("sana", before, state => state.erase_family("f"))
    expect not is_allowed("sana", before, state => state.families.remove("f"))
  }
}

test "only an admin changes the list, by a change that does nothing else" {
  expect is_allowed("admin", with_card(), state => state.labels.put("cnic", :grave))
  expect not is_allowed("sana", with_card(), state => state.labels.put("cnic", :grave))
  for changes_list in [false, true] {
    expect is_allowed("admin", with_card(), state => {
      if changes_list { state.labels.put("cnic", :grave) }
      change_family(edit state, family => family.remove_paper("card"))
    }) == not changes_list

    expect is_allowed("admin", with_card(), state => {
      if changes_list { state.labels.put("cnic", :grave) }
      save_proposal(edit state, new_proposal())
    }) == not changes_list
  }
}

test "a rating is changed only by a change that does nothing else" {
  expect may_change(with_card(), family => family.rate("cnic", :grave))
  for rates in [false, true] {
    expect may_change(with_card(), family => {
      if rates { family.rate("cnic", :grave) }
      family.mark_private("cnic")
    }) == not rates

    expect is_allowed("sana", with_card(), state => {
      if rates {
        change_family(edit state, family => family.rate("cnic", :grave))
      }

      save_proposal(edit state, new_proposal())
    }) == not rates
  }
}

test "she consents to no set that shows a detail as milder than it is" {
  consent = Consent { statement: "thumbprint", recorded_by: "sana", recorded_at: Moment.epoch() }
  withdrawal = Withdrawal { recorded_by: "sana", recorded_at: Moment.epoch() }

  // The levels that were stored, the list's, her own, and whether she may consent. A proposal from
  // before there were levels has none stored.
  cases: List<(List<Level>, Level?, Level?, Bool)> = [
    ([], none, none, true),
    ([], :serious, none, true),
    ([], :grave, none, false),
    ([:mild], none, none, false),
    ([:mild], :mild, none, true),
    ([:mild], :mild, :serious, false),
    ([:mild], :grave, :mild, true),
    ([:grave], :mild, none, true),
  ]

  for (levels, listed, rated, is_fair) in cases {
    var state = with_card()
    if listed is some(level) { state.labels.put("cnic", level) }
    if rated is some(level) {
      change_family(edit state, family => family.rate("cnic", level))
    }

    proposal = Proposal { terms: Terms { ..new_proposal().terms, levels } }
    consented = Proposal { ..proposal, consent }
    save_proposal(edit state, proposal)
    expect is_allowed("sana", state, next => save_proposal(edit next, consented)) == is_fair

    for was in [proposal, consented] {
      save_proposal(edit state, was)
      expect is_allowed("sana", state, next => save_proposal(edit next, Proposal {
        ..was,
        withdrawal,
      }))
    }
  }
}
