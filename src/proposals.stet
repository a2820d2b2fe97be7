// The routes by which a caseworker turns a donor's requirements into a proposed set of papers,
// and records whether she agrees to it.
import error
import json { Json }
import server/http { Created, Reply, Request, Response, Staff }
import server/private_rows { Private }
import server/saved_state { Tx }
import server/verbs { Verbs }
import ./access { Case }
import ./level { Level }
import ./offer { Requirements }
import ./paging { PageWanted }
import ./paper { Detail, Facts, date_in_pakistan }
import ./proposal { Consent, NewStatement, Proposal, Status, Terms, Withdrawal }
import ./role { Role }
import ./room
import ./selection { Gap }
import ./state { database }
import ./vocabulary
import ./withdrawals

const max_proposals_per_family = 2_000

pub fn add_routes(edit router: http.Router<Text>) {
  router.write("POST /families/:id/proposals", propose)
  router.read("GET /families/:id/proposals", list)
  router.read("GET /proposals/:id", show)
  router.write("POST /proposals/:id/consent", record_consent)

  // A withdrawal may rewrite all of a family's proposals, which is 280 MB at their largest.
  router.with(http.Options { cpu: 30s, memory: 1 << 30 }, group => {
    group.write("DELETE /proposals/:id/consent", withdraw)
  })
}

// `title` is null once the paper has been removed.
data ProposedPaper { id: Text, title: Text? }

data ProposalView {
  id: Text,
  family: Text,
  donor: Text,
  required: Facts,
  papers: List<ProposedPaper>,
  exposes: List<Detail>,
  new_details: List<Detail>,
  levels: Map<Detail, Level>,
  proposed_at: Moment,
  status: Status,
  consent: Consent?,
  withdrawal: Withdrawal?,
}

ProposedPaper is Json { writes_null = true }
ProposalView is Json { writes_null = true }

fn view(case: Case, id: Str, proposal: Proposal, now: Moment) -> ProposalView {
  Terms { donor, required, papers, exposes, new_details, proposed_at, .. } = proposal.terms
  var levels = Map<Detail, Level>()
  for at, detail in exposes { levels[detail] = proposal.terms.level_at(at) }

  ProposalView {
    id,
    family: case.id(),
    donor,
    required,
    papers: papers.map(paper_id => ProposedPaper {
      id: paper_id,
      title: case.family.paper(paper_id)?.title,
    }),
    exposes,
    new_details,
    levels,
    proposed_at,
    status: proposal.status(case.family, date_in_pakistan(now)),
    consent: proposal.consent,
    withdrawal: proposal.withdrawal,
  }
}

data Unprovable is Json {
  error: Text = "unprovable",
  message: Text = "some required facts can't be proved",
  gaps: List<Gap>,
}

// The search runs before the change, so that it doesn't hold up other writers. The change then
// checks that nothing which the search relied on is different.
fn propose(caller: Staff<Text>, request: Request, id: Str, wanted: Requirements) -> Response {
  now = Clock.now()
  situation = database.read(
    request,
    state => offer.situation_for(state, access.open_case(state, caller, id), wanted, now),
  )
  search = request.compute(() => offer.search(situation))

  room.write_if_left(request, caller, (state, tx) => {
    case = access.open_to_change(state, tx, id)
    labels = vocabulary.labels_of(wanted.required)
    if vocabulary.reply_if_unknown(state.labels, case.family, labels) is some(reply) {
      return reply
    }

    require_active_donor(tx, wanted.donor)
    match search.offer(state, case, wanted, tx.now) {
      :unprovable(gaps) => http.json(422, json.encode(Unprovable { gaps }))
      :proposed(terms) => {
        if state.proposals.count_by(it => it.family, id) >= max_proposals_per_family {
          fail error.conflict(
            "a family can have at most 2,000 proposals",
            code: "too_many_proposals",
          )
        }

        (proposal_id, proposal) = (tx.new_id(), Proposal { terms })
        state.proposals.insert(proposal_id, Private(id, proposal))
        Created(view(case, proposal_id, proposal, tx.now)).respond()
      }
    }
  })
}

fn require_active_donor(tx: Tx, id: Str) {
  if not (tx.members.get(id) is some(member)
      and member.role == Role.donor.rank
      and not member.disabled) {
    fail error.new(422, "no active donor has that id", code: "no_such_donor")
  }
}

data ProposalPage { proposals: List<ProposalView>, next: Text? }
ProposalPage is Json { writes_null = true }

fn list(caller: Staff<Text>, request: Request, id: Str, wanted: PageWanted) -> ProposalPage {
  now = Clock.now()
  database.read(request, state => {
    case = access.open_case(state, caller, id)
    rows = state.proposals.all_with_key(it => it.family, id).reversed()
    page = rows.page(
      wanted.from,
      wanted.limit,
      (proposal_id, row) => view(case, proposal_id, case.open(row), now),
    )
    ProposalPage { proposals: page.items, next: page.next }
  })
}

fn show(caller: Staff<Text>, request: Request, id: Str) -> ProposalView {
  now = Clock.now()
  database.read(request, state => {
    (case, proposal) = access.open_proposal(state, caller, id)
    view(case, id, proposal, now)
  })
}

data NewConsent is Json { statement: NewStatement }

fn record_consent(caller: Staff<Text>, request: Request, id: Str, new: NewConsent) -> Response {
  room.write_if_left(request, caller, (state, tx) => {
    (case, proposal) = access.open_proposal_to_change(state, tx, id)
    match proposal.status(case.family, date_in_pakistan(tx.now)) {
      :awaiting_consent => {}
      :consented => fail error.conflict("her consent is already recorded", code: "consented")
      :withdrawn => fail error.conflict("she has withdrawn from this proposal", code: "withdrawn")
      :lapsed => fail error.conflict("this proposal has lapsed, so make another", code: "lapsed")
    }

    require_active_donor(tx, proposal.terms.donor)
    if proposal.terms.are_outdated(state.labels, case.family) {
      fail error.conflict(
        "a detail is now graver than this proposal shows, so make another",
        code: "outdated",
      )
    }

    consent = Consent { statement: new.statement, recorded_by: tx.user_id, recorded_at: tx.now }
    consented = Proposal { ..proposal, consent }
    state.proposals.put(id, Private(case.id(), consented))
    http.json_of(200, view(case, id, consented, tx.now))
  })
}

// This also records a refusal, if she hasn't consented yet.
fn withdraw(caller: Staff<Text>, request: Request, id: Str) -> Response {
  room.write_to_the_last(request, caller, (state, tx) => {
    tx.allow_when_full()
    withdrawals.save_no(edit state, tx, id)
    http.empty(204)
  })
}
