// The routes by which a caseworker turns a donor's requirements into a proposed set of papers,
// and records whether she agrees to it.
import error
import json { Json }
import server/http { Created, Reply, Request, Response, Staff }
import server/private_rows { Private }
import server/verbs { Verbs }
import ./access { Case }
import ./cover { Items }
import ./paging { PageWanted }
import ./paper { Detail, Fact, Facts, date_in_pakistan }
import ./proposal { Consent, Proposal, Statement, Status, Terms, Withdrawal }
import ./role { Role }
import ./selection { Gap, Outcome, Situation }
import ./state { database, State }

const max_proposals_per_family = 2_000

pub fn add_routes(edit router: http.Router<Text>) {
  router.write("POST /families/:id/proposals", propose)
  router.read("GET /families/:id/proposals", list)
  router.read("GET /proposals/:id", show)
  router.write("POST /proposals/:id/consent", record_consent)
  router.write("DELETE /proposals/:id/consent", withdraw)
}

// `title` is null once the paper has been removed.
data ProposedPaper { id: Text, title: Text? }

data ProposalView {
  id: Text,
  family: Text,
  donor: Text,
  required: Facts,
  papers: List<ProposedPaper>,
  exposes: List<Detail>,
  new_details: List<Detail>,
  proposed_at: Moment,
  status: Status,
  consent: Consent?,
  withdrawal: Withdrawal?,
}

ProposedPaper is Json { writes_null = true }
ProposalView is Json { writes_null = true }

fn view(case: Case, id: Str, proposal: Proposal, now: Moment) -> ProposalView {
  Terms { donor, required, papers, exposes, new_details, proposed_at, .. } = proposal.terms
  ProposalView {
    id,
    family: case.id(),
    donor,
    required,
    papers: papers.map(paper_id => ProposedPaper {
      id: paper_id,
      title: case.family.paper(paper_id)?.title,
    }),
    exposes,
    new_details,
    proposed_at,
    status: proposal.status(case.family, date_in_pakistan(now)),
    consent: proposal.consent,
    withdrawal: proposal.withdrawal,
  }
}

data Requirements is Json { donor: Text, required: Facts }

data Unprovable is Json {
  error: Text = "unprovable",
  message: Text = "some required facts can't be proved",
  gaps: List<Gap>,
}

// The search runs before the change, so that it doesn't hold up other writers. The change then
// checks that nothing which the search relied on is different.
fn propose(caller: Staff<Text>, request: Request, id: Str, wanted: Requirements) -> Response {
  now = Clock.now()
  searched = database.read(
    request,
    state => situation_for(state, access.open_case(state, caller, id), wanted, now),
  )
  outcome = request.compute(() => search(searched))

  database.write(request, caller, (state, tx) => {
    case = access.open_to_change(state, tx, id)
    if not (tx.members.get(wanted.donor) is some(member)
        and member.role == Role.donor.rank
        and not member.disabled) {
      fail error.new(422, "no active donor has that id", code: "no_such_donor")
    }

    if situation_for(state, case, wanted, tx.now) != searched {
      fail error.conflict(
        "the family's records changed during the search, so ask again",
        code: "changed",
      )
    }

    match outcome {
      :unprovable(gaps) => http.json(422, json.encode(Unprovable { gaps }))
      :proposed(set) => {
        if state.proposals.count_by(it => it.family, id) >= max_proposals_per_family {
          fail error.conflict(
            "a family can have at most 2,000 proposals",
            code: "too_many_proposals",
          )
        }

        (proposal_id, proposal) =
          (tx.new_id(), Proposal { terms: terms_of(case, wanted, searched, set, tx.now) })
        state.proposals.insert(proposal_id, Private(id, proposal))
        Created(view(case, proposal_id, proposal, tx.now)).respond()
      }
    }
  })
}

// A paper counts only once its file has been uploaded.
fn situation_for(state: State, case: Case, wanted: Requirements, now: Moment) -> Situation {
  var seen_details = Set<Detail>(), seen_papers = List<Text>()
  for row in state.disclosures.all().under((case.id(), wanted.donor)) {
    (_, _, paper_id) = row.key()
    seen_papers.push(paper_id)
    seen_details.extend(case.open(row.value()).details)
  }

  Situation {
    papers: case.family.papers.filter(paper => case.family.scans.has(paper.id)),
    required: Set.of(wanted.required).keys(),
    private_details: case.family.private_details,
    seen_details: seen_details.keys(),
    seen_papers,
    today: date_in_pakistan(now),
  }
}

fn search(situation: Situation) -> Outcome {
  selection.choose(situation) catch _ {
    fail error.new(
      422,
      "there are too many sets to compare, so ask for fewer facts at once",
      code: "search_too_large",
    )
  }
}

fn terms_of(
  case: Case,
  wanted: Requirements,
  situation: Situation,
  set: Items,
  now: Moment,
) -> Terms {
  papers = selection.papers_in(situation.papers, set)
  exposes = Set.of(papers.flat_map(paper => paper.exposes)).keys()
  Terms {
    donor: wanted.donor,
    required: situation.required,
    papers: papers.map(paper => paper.id),
    exposes,
    new_details: exposes.filter(detail => not situation.seen_details.has(detail)),
    proposed_at: now,
    marks_made: case.family.marks_made,
  }
}

data ProposalPage { proposals: List<ProposalView>, next: Text? }
ProposalPage is Json { writes_null = true }

fn list(caller: Staff<Text>, request: Request, id: Str, wanted: PageWanted) -> ProposalPage {
  now = Clock.now()
  database.read(request, state => {
    case = access.open_case(state, caller, id)
    rows = state.proposals.all_with_key(it => it.family, id).reversed()
    page = rows.page(
      wanted.from,
      wanted.limit,
      (proposal_id, row) => view(case, proposal_id, case.open(row), now),
    )
    ProposalPage { proposals: page.items, next: page.next }
  })
}

fn show(caller: Staff<Text>, request: Request, id: Str) -> ProposalView {
  now = Clock.now()
  database.read(request, state => {
    (case, proposal) = access.open_proposal(state, caller, id)
    view(case, id, proposal, now)
  })
}

data NewConsent is Json { statement: Statement }

fn record_consent(caller: Staff<Text>, request: Request, id: Str, new: NewConsent) -> Response {
  database.write(request, caller, (state, tx) => {
    (case, proposal) = access.open_proposal_to_change(state, tx, id)
    match proposal.status(case.family, date_in_pakistan(tx.now)) {
      :awaiting_consent => {}
      :consented => fail error.conflict("her consent is already recorded", code: "consented")
      :withdrawn => fail error.conflict("she has withdrawn from this proposal", code: "withdrawn")
      :lapsed => fail error.conflict("this proposal has lapsed, so make another", code: "lapsed")
    }

    consent = Consent { statement: new.statement, recorded_by: tx.user_id, recorded_at: tx.now }
    consented = Proposal { ..proposal, consent }
    state.proposals.put(id, Private(case.id(), consented))
    http.json_of(200, view(case, id, consented, tx.now))
  })
}

// This also records a refusal, if she hasn't consented yet.
fn withdraw(caller: Staff<Text>, request: Request, id: Str) -> Response {
  database.write(request, caller, (state, tx) => {
    tx.allow_when_full()
    (case, proposal) = access.open_proposal_to_change(state, tx, id)
    if proposal.withdrawal is none {
      withdrawal = Withdrawal { recorded_by: tx.user_id, recorded_at: tx.now }
      state.proposals.put(id, Private(case.id(), Proposal { ..proposal, withdrawal }))
    }

    http.empty(204)
  })
}
