// The routes by which a caseworker turns a donor's requirements into a proposed set of papers,
// and records whether she agrees to it.
import error
import json { Json }
import time { Date }
import server/http { Created, Reply, Request, Response, Staff }
import server/private_rows { Private }
import server/saved_state { Tx }
import server/verbs { Verbs }
import ./access { Case }
import ./family { Family }
import ./level { Level }
import ./offer { Requirements }
import ./paging { PageWanted }
import ./paper { Detail, Facts, date_in_pakistan }
import ./proposal {
  Consent, NewStatement, Proposal, Status, Terms, Withdrawal, is_safe_but_for_dates, is_still_safe,
}
import ./role { Role }
import ./room
import ./selection { Gap }
import ./state { database, State }
import ./vocabulary

const max_proposals_per_family = 2_000

pub fn add_routes(edit router: http.Router<Text>) {
  router.write("POST /families/:id/proposals", propose)
  router.read("GET /families/:id/proposals", list)
  router.read("GET /proposals/:id", show)
  router.write("POST /proposals/:id/consent", record_consent)

  // A withdrawal may rewrite all of a family's proposals, which is 280 MB at their largest.
  router.with(http.Options { cpu: 30s, memory: 1 << 30 }, group => {
    group.write("DELETE /proposals/:id/consent", withdraw)
  })
}

// `title` is null once the paper has been removed.
data ProposedPaper { id: Text, title: Text? }

data ProposalView {
  id: Text,
  family: Text,
  donor: Text,
  required: Facts,
  papers: List<ProposedPaper>,
  exposes: List<Detail>,
  new_details: List<Detail>,
  levels: Map<Detail, Level>,
  proposed_at: Moment,
  status: Status,
  consent: Consent?,
  withdrawal: Withdrawal?,
}

ProposedPaper is Json { writes_null = true }
ProposalView is Json { writes_null = true }

fn view(case: Case, id: Str, proposal: Proposal, now: Moment) -> ProposalView {
  Terms { donor, required, papers, exposes, new_details, proposed_at, .. } = proposal.terms
  var levels = Map<Detail, Level>()
  for at, detail in exposes { levels[detail] = proposal.terms.level_at(at) }

  ProposalView {
    id,
    family: case.id(),
    donor,
    required,
    papers: papers.map(paper_id => ProposedPaper {
      id: paper_id,
      title: case.family.paper(paper_id)?.title,
    }),
    exposes,
    new_details,
    levels,
    proposed_at,
    status: proposal.status(case.family, date_in_pakistan(now)),
    consent: proposal.consent,
    withdrawal: proposal.withdrawal,
  }
}

data Unprovable is Json {
  error: Text = "unprovable",
  message: Text = "some required facts can't be proved",
  gaps: List<Gap>,
}

// The search runs before the change, so that it doesn't hold up other writers. The change then
// checks that nothing which the search relied on is different.
fn propose(caller: Staff<Text>, request: Request, id: Str, wanted: Requirements) -> Response {
  now = Clock.now()
  situation = database.read(
    request,
    state => offer.situation_for(state, access.open_case(state, caller, id), wanted, now),
  )
  search = request.compute(() => offer.search(situation))

  room.write_if_left(request, caller, (state, tx) => {
    case = access.open_to_change(state, tx, id)
    labels = vocabulary.labels_of(wanted.required)
    if vocabulary.refusal_of(state.labels, case.family, labels) is some(refusal) { return refusal }

    require_active_donor(tx, wanted.donor)
    match search.offer(state, case, wanted, tx.now) {
      :unprovable(gaps) => http.json(422, json.encode(Unprovable { gaps }))
      :proposed(terms) => {
        if state.proposals.count_by(it => it.family, id) >= max_proposals_per_family {
          fail error.conflict(
            "a family can have at most 2,000 proposals",
            code: "too_many_proposals",
          )
        }

        (proposal_id, proposal) = (tx.new_id(), Proposal { terms })
        state.proposals.insert(proposal_id, Private(id, proposal))
        Created(view(case, proposal_id, proposal, tx.now)).respond()
      }
    }
  })
}

fn require_active_donor(tx: Tx, id: Str) {
  if not (tx.members.get(id) is some(member)
      and member.role == Role.donor.rank
      and not member.disabled) {
    fail error.new(422, "no active donor has that id", code: "no_such_donor")
  }
}

data ProposalPage { proposals: List<ProposalView>, next: Text? }
ProposalPage is Json { writes_null = true }

fn list(caller: Staff<Text>, request: Request, id: Str, wanted: PageWanted) -> ProposalPage {
  now = Clock.now()
  database.read(request, state => {
    case = access.open_case(state, caller, id)
    rows = state.proposals.all_with_key(it => it.family, id).reversed()
    page = rows.page(
      wanted.from,
      wanted.limit,
      (proposal_id, row) => view(case, proposal_id, case.open(row), now),
    )
    ProposalPage { proposals: page.items, next: page.next }
  })
}

fn show(caller: Staff<Text>, request: Request, id: Str) -> ProposalView {
  now = Clock.now()
  database.read(request, state => {
    (case, proposal) = access.open_proposal(state, caller, id)
    view(case, id, proposal, now)
  })
}

data NewConsent is Json { statement: NewStatement }

fn record_consent(caller: Staff<Text>, request: Request, id: Str, new: NewConsent) -> Response {
  room.write_if_left(request, caller, (state, tx) => {
    (case, proposal) = access.open_proposal_to_change(state, tx, id)
    match proposal.status(case.family, date_in_pakistan(tx.now)) {
      :awaiting_consent => {}
      :consented => fail error.conflict("her consent is already recorded", code: "consented")
      :withdrawn => fail error.conflict("she has withdrawn from this proposal", code: "withdrawn")
      :lapsed => fail error.conflict("this proposal has lapsed, so make another", code: "lapsed")
    }

    require_active_donor(tx, proposal.terms.donor)
    if proposal.terms.are_outdated(state.labels, case.family) {
      fail error.conflict(
        "a detail is now graver than this proposal shows, so make another",
        code: "outdated",
      )
    }

    consent = Consent { statement: new.statement, recorded_by: tx.user_id, recorded_at: tx.now }
    consented = Proposal { ..proposal, consent }
    state.proposals.put(id, Private(case.id(), consented))
    http.json_of(200, view(case, id, consented, tx.now))
  })
}

// This also records a refusal, if she hasn't consented yet.
fn withdraw(caller: Staff<Text>, request: Request, id: Str) -> Response {
  room.write_to_the_last(request, caller, (state, tx) => {
    tx.allow_when_full()
    save_no(edit state, tx, id)
    http.empty(204)
  })
}

fn save_no(edit state: State, tx: Tx, id: Str) {
  claim state.honors_withdrawals_since(old state, tx.now)
  claim state.honors_refusals_since(old state, tx.now)
  claim if succeeds {
    access.open_proposal_to_change(old state, tx, id) returns (hers, _) and every other: Text {
      is_same_or_closed((old state).proposals.row(other), state.proposals.row(other), hers.id())
    }
  }

  (case, proposal) = access.open_proposal_to_change(state, tx, id)
  if proposal.withdrawal is not none { return }

  (today, donor) = (date_in_pakistan(tx.now), proposal.terms.donor)
  withdrawal = Withdrawal { recorded_by: tx.user_id, recorded_at: tx.now }
  refuses_agreed_papers =
    proposal.consent is none and has_agreed_to_all(state, case, proposal.terms, today)
  spec was = proposal
  closed = Proposal { ..proposal, withdrawal, refuses_agreed_papers }
  state.proposals.put(id, Private(case.id(), closed))
  if proposal.consent is not none or refuses_agreed_papers {
    spec between = state
    close_shares(edit state, case, donor, withdrawal, today)
    proof closing_honors_her_no(old state, between, state, case, id, donor, withdrawal, tx.now)
  } else {
    proof refusal_keeps_a_paper_back(old state, state, case, id, was, withdrawal, tx.now)
  }
}

// If the row has changed, it's that family's, hadn't been withdrawn, and has only been closed.
spec fn is_same_or_closed(
  before: Private<Proposal>?,
  after: Private<Proposal>?,
  family_id: Str,
) -> Bool {
  reader = private_rows.read_as(family_id)
  identical(after, before)
    or (before is some(old_row)
      and old_row.read(reader) is some(was)
      and after is some(new_row)
      and new_row.read(reader) is some(now)
      and was.withdrawal is none
      and identical(now.terms, was.terms)
      and identical(now.consent, was.consent)
      and (now.stays_lapsed or not was.stays_lapsed))
}

// `between` is the state once her "no" has been stored, and `after` follows `close_shares`.
proof fn closing_honors_her_no(
  before: State,
  between: State,
  after: State,
  case: Case,
  id: Str,
  donor: Str,
  withdrawal: Withdrawal,
  now: Moment,
) {
  require after.holds_family(case.id(), case.family)
  require between.proposals.differs_only_at(before.proposals, id)
  require between.proposals.row(id) is some(row)
    and row.read(private_rows.read_as(case.id())) is some(closed)
    and closed.terms.donor == donor
  require every other: Text {
    identical(
      after.proposals.row(other),
      once_closed(between, other, case, donor, withdrawal, date_in_pakistan(now)),
    )
  }

  claim after.honors_withdrawals_since(before, now) and after.honors_refusals_since(before, now)

  prove after.shares_nothing(case.id(), donor, now)
}

proof fn refusal_keeps_a_paper_back(
  before: State,
  after: State,
  case: Case,
  id: Str,
  was: Proposal,
  withdrawal: Withdrawal,
  now: Moment,
) {
  require after.holds_family(case.id(), case.family) and before.holds_proposal(id, case.id(), was)
  require was.consent is none and after.proposals.differs_only_at(before.proposals, id)
  require after.holds_proposal(id, case.id(), Proposal {
    ..was,
    withdrawal,
    refuses_agreed_papers: false,
  })

  require not every paper_id in was.terms.papers {
    any other: Text {
      gives(before, case, other, was.terms.donor, paper_id, date_in_pakistan(now))
    }
  }

  claim after.honors_withdrawals_since(before, now) and after.honors_refusals_since(before, now)
}

// If so, closing just this set would keep nothing back, as when a proposal was sent twice.
fn has_agreed_to_all(state: State, case: Case, terms: Terms, today: Date) -> Bool {
  claim result == every paper_id in terms.papers {
    any id: Text { gives(state, case, id, terms.donor, paper_id, today) }
  }

  withdrawn_at = last_withdrawals(state, case).get(terms.donor)
  var missing = copy terms.papers
  ids = state.proposals.all_with_key(it => it.family, case.id()).keys()
  for done, id in ids {
    invariant every paper_id: Text {
      missing.has(paper_id)
        == (terms.papers.has(paper_id) and every other in ids[..done] {
          not gives(state, case, other, terms.donor, paper_id, today)
        })
    }

    row = state.proposals.get(id) else panic("the index has only stored rows")
    agreed = case.open(row)
    if agreed.terms.donor != terms.donor or not agreed.has_standing_consent() { continue }
    if not missing.any(paper_id => agreed.terms.papers.has(paper_id)) { continue }

    // No correction revives a set that she agreed to before a withdrawal.
    counts = if withdrawn_at is some(moment) and agreed.was_agreed_before(moment) {
      agreed.status(case.family, today) is :consented
    } else {
      not agreed.terms.have_lapsed_for_good(case.family)
    }

    if counts {
      missing.retain(paper_id => not agreed.terms.papers.has(paper_id))
    }
  }

  missing.is_empty()
}

// This set of hers has the paper, and is open to that donor or held back only by an expiry date.
spec fn gives(state: State, case: Case, id: Text, donor: Str, paper_id: Text, today: Date) -> Bool {
  row = state.proposals.row(id) else return false
  row.read(private_rows.read_as(case.id())) is some(proposal)
    and proposal.terms.donor == donor
    and proposal.terms.papers.has(paper_id)
    and proposal.consent is not none
    and proposal.withdrawal is none
    and not proposal.stays_lapsed
    and (is_still_safe(proposal.terms, case.family, today)
      or (is_safe_but_for_dates(proposal.terms, case.family)
        and not state.is_overtaken(case.id(), proposal)))
}

// Her sets for one donor often have papers in common, so closing just one would keep nothing back.
fn close_shares(edit state: State, case: Case, donor: Str, withdrawal: Withdrawal, today: Date) {
  claim identical(state.families, old state.families)
  claim identical(state.disclosures, old state.disclosures)
  claim every id: Text {
    identical(state.proposals.row(id), once_closed(old state, id, case, donor, withdrawal, today))
  }

  claim state.has_only_earlier_consents(case.id(), donor, withdrawal.recorded_at)

  ids = state.proposals.all_with_key(it => it.family, case.id()).keys()
  for done, id in ids {
    invariant every other: Text {
      identical(
        state.proposals.row(other),
        if ids[..done].has(other) {
          once_closed(old state, other, case, donor, withdrawal, today)
        } else {
          (old state).proposals.row(other)
        },
      )
    }

    row = state.proposals.get(id) else panic("the index has only stored rows")
    proposal = case.open(row)
    if proposal.terms.donor != donor or not proposal.has_standing_consent() { continue }
    if proposal.status(case.family, today) is :consented {
      state.proposals.put(id, Private(case.id(), Proposal { ..proposal, withdrawal }))
    } else if not proposal.was_agreed_before(withdrawal.recorded_at) {
      // The clock has stood still or gone back, so `keep_lapsed_if_withdrawn` would miss this one.
      state.proposals.put(id, Private(case.id(), Proposal { ..proposal, stays_lapsed: true }))
    }
  }
}

// The row gets the withdrawal if it's one of her family's open sets for that donor. A lapsed one
// stays lapsed, and any other row stays as it is.
spec fn once_closed(
  state: State,
  id: Str,
  case: Case,
  donor: Str,
  withdrawal: Withdrawal,
  today: Date,
) -> Private<Proposal>? {
  row = try state.proposals.row(id)
  if row.read(private_rows.read_as(case.id())) is some(proposal)
      and proposal.terms.donor == donor
      and proposal.consent is some(consent)
      and proposal.withdrawal is none
      and not proposal.stays_lapsed {
    if is_still_safe(proposal.terms, case.family, today) {
      Private(case.id(), Proposal { ..proposal, withdrawal })
    } else if consent.recorded_at >= withdrawal.recorded_at {
      Private(case.id(), Proposal { ..proposal, stays_lapsed: true })
    } else {
      row
    }
  } else {
    row
  }
}

// A withdrawal leaves her lapsed sets as they are, so this has to go with each correction of a
// date. It goes by the recorded times, so it covers a withdrawal of any age. `case` has the paper
// as it was before the correction.
pub fn keep_lapsed_if_withdrawn(edit state: State, case: Case, paper_id: Str, today: Date) {
  claim identical(state.families, old state.families)
  claim identical(state.disclosures, old state.disclosures)
  claim identical(state.labels, old state.labels)
  claim every id: Text {
    identical(state.proposals.row(id), once_kept_lapsed(old state, id, case, paper_id, today))
  }

  if not (case.family.paper(paper_id) is some(paper) and paper.has_expired(today)) { return }
  withdrawn_at = last_withdrawals(state, case)
  ids = state.proposals.all_with_key(it => it.family, case.id()).keys()
  for done, id in ids {
    invariant every other: Text {
      identical(
        state.proposals.row(other),
        if ids[..done].has(other) {
          once_kept_lapsed(old state, other, case, paper_id, today)
        } else {
          (old state).proposals.row(other)
        },
      )
    }

    row = state.proposals.get(id) else panic("the index has only stored rows")
    proposal = case.open(row)
    if proposal.has_standing_consent()
        and proposal.terms.papers.has(paper_id)
        and withdrawn_at.get(proposal.terms.donor) is some(moment)
        and proposal.was_agreed_before(moment) {
      state.proposals.put(id, Private(case.id(), Proposal { ..proposal, stays_lapsed: true }))
    }
  }
}

spec fn once_kept_lapsed(
  state: State,
  id: Str,
  case: Case,
  paper_id: Str,
  today: Date,
) -> Private<Proposal>? {
  row = try state.proposals.row(id)
  if row.read(private_rows.read_as(case.id())) is some(proposal)
      and must_stay_lapsed(state, case, proposal, paper_id, today) {
    Private(case.id(), Proposal { ..proposal, stays_lapsed: true })
  } else {
    row
  }
}

// The paper's date is holding the set back, and so should a withdrawal.
spec fn must_stay_lapsed(
  state: State,
  case: Case,
  proposal: Proposal,
  paper_id: Str,
  today: Date,
) -> Bool {
  opaque
  case.family.paper(paper_id) is some(paper)
    and paper.has_expired(today)
    and proposal.terms.papers.has(paper_id)
    and proposal.withdrawal is none
    and state.is_overtaken(case.id(), proposal)
}

// Only an expired paper's date can have been holding a set back. `between` is the state once the
// corrected `family` has been stored, and `after` follows `keep_lapsed_if_withdrawn`.
pub proof fn correction_reopens_nothing(
  before: State,
  between: State,
  after: State,
  case: Case,
  family: Family,
  paper_id: Str,
  expires: Date?,
  today: Date,
) {
  require before.holds_family(case.id(), case.family) and after.holds_family(case.id(), family)
  require identical(between.proposals, before.proposals)
  require identical(family, Family { ..case.family, papers: family.papers })
  require family.has_correction_of(case.family, paper_id, expires)
  require every id: Text {
    identical(after.proposals.row(id), once_kept_lapsed(between, id, case, paper_id, today))
  }

  claim after.reopens_nothing_withdrawn(before, case.id(), today)
  claim after.records_no_refusal_since(before)

  prove every proposal: Proposal {
    if before.is_overtaken(case.id(), proposal) { between.is_overtaken(case.id(), proposal) }
  }

  prove every terms: Terms {
    if is_still_safe(terms, family, today) and not is_still_safe(terms, case.family, today) {
      terms.papers.has(paper_id)
        and case.family.paper(paper_id) is some(paper)
        and paper.has_expired(today)
    }
  }
}

// When she last withdrew, for each donor. A refusal counts only if it was of papers she'd agreed
// to.
fn last_withdrawals(state: State, case: Case) -> Map<Text, Moment> {
  claim every donor: Text {
    every id: Text {
      if state.withdrawn_at(id, case.id(), donor) is some(moment) {
        result.get(donor) is some(last) and moment <= last
      }
    }
  }

  claim every donor, last in result {
    any id: Text { state.withdrawn_at(id, case.id(), donor) == last }
  }

  var latest = Map<Text, Moment>()
  ids = state.proposals.all_with_key(it => it.family, case.id()).keys()
  for done, id in ids {
    invariant every donor: Text {
      every other in ids[..done] {
        if state.withdrawn_at(other, case.id(), donor) is some(moment) {
          latest.get(donor) is some(last) and moment <= last
        }
      }
    }

    invariant every donor, last in latest {
      any other: Text { state.withdrawn_at(other, case.id(), donor) == last }
    }

    row = state.proposals.get(id) else panic("the index has only stored rows")
    Proposal { terms, consent, withdrawal, refuses_agreed_papers, .. } = case.open(row)
    if (consent is not none or refuses_agreed_papers) and withdrawal is some(record) {
      latest[terms.donor] = max(latest.get(terms.donor) else record.recorded_at, record.recorded_at)
    }
  }

  latest
}
