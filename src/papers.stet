// The routes by which a caseworker keeps a family's papers. Those for their files are in
// scans.stet.
import error
import json { Json }
import time { Date }
import server/http { Created, Reply, Request, Response, Staff }
import server/private_rows { Private }
import server/saved_state { Tx }
import server/verbs { Verbs }
import ./access
import ./family { Family }
import ./paper { Detail, Details, Facts, NewTitle, Paper, date_in_pakistan, has_label }
import ./proposal { Proposal }
import ./room
import ./state { database, State }
import ./vocabulary
import ./withdrawals

pub fn add_routes(edit router: http.Router<Text>) {
  router.write("POST /families/:id/papers", describe)
  router.read("GET /families/:id/papers", list)
  router.write("DELETE /families/:id/papers/:paper_id", remove)

  // A correction may rewrite all of a family's proposals, as a withdrawal may.
  router.with(http.Options { cpu: 30s, memory: 1 << 30 }, group => {
    group.write("PUT /families/:id/papers/:paper_id/expires", correct_expiry)
  })
}

data PaperView {
  id: Text,
  title: Text,
  proves: Facts,
  exposes: Details,
  expires: Date?,
  has_file: Bool,
}

PaperView is Json { writes_null = true }

fn view(family: Family, paper: Paper) -> PaperView {
  Paper { id, title, proves, exposes, expires } = paper
  PaperView { id, title, proves, exposes, expires, has_file: family.scans.has(id) }
}

// No field may be left out, so that a slip can't make a paper look harmless or everlasting.
data NewPaper is Json { title: NewTitle, proves: Facts, exposes: Details, expires: Date?? }

fn describe(caller: Staff<Text>, request: Request, id: Str, new: NewPaper) -> Response {
  expires = error.check_field("expires", new.expires, "is needed, and may be null")
  room.write_if_left(request, caller, (state, tx) => {
    var family = access.open_to_change(state, tx, id).family
    labels = vocabulary.labels_of(new.proves) + new.exposes
    if vocabulary.reply_if_unknown(state.labels, family, labels) is some(reply) { return reply }

    paper = Paper {
      id: tx.new_id(),
      title: new.title,
      proves: new.proves,
      exposes: new.exposes,
      expires,
    }

    spec was = family
    prove every label: Detail {
      if has_label(paper, label) { labels.has(label) }
    }

    // allow(slow-guard): no proof knows that the id is new, and there are at most 64 to compare
    family.add_paper(paper)
    prove vocabulary.adds_only_known(state.labels, was, family)
    state.families.put(id, Private(id, family))
    Created(view(family, paper)).respond()
  })
}

data PaperList is Json { papers: List<PaperView> }

fn list(caller: Staff<Text>, request: Request, id: Str) -> PaperList {
  database.read(request, state => {
    family = access.open_case(state, caller, id).family
    PaperList { papers: family.papers.map(paper => view(family, paper)) }
  })
}

data Correction is Json { expires: Date?? }

fn correct_expiry(
  caller: Staff<Text>,
  request: Request,
  id: Str,
  paper_id: Str,
  correction: Correction,
) -> Response {
  expires = error.check_field("expires", correction.expires, "is needed, and may be null")
  room.write_if_left(request, caller, (state, tx) => {
    family = save_expiry(edit state, tx, id, paper_id, expires)
    http.json_of(200, view(family, family.paper(paper_id) else panic("it was just corrected")))
  })
}

// Returns her record as it is now.
fn save_expiry(edit state: State, tx: Tx, id: Str, paper_id: Str, expires: Date?) -> Family {
  claim state.families.differs_only_at(old state.families, id)
  claim identical(state.disclosures, old state.disclosures)
  claim every other: Text {
    identical(state.proposals.row(other), (old state).proposals.row(other))
      or ((old state).proposals.row(other) is some(row)
        and row.read(private_rows.read_as(id)) is some(was)
        and identical(
          state.proposals.row(other),
          Private(id, Proposal { ..was, stays_lapsed: true }),
        ))
  }

  claim if succeeds {
    access.open_to_change(old state, tx, id) returns case
      and state.holds_family(id, result)
      and result.has_correction_of(case.family, paper_id, expires)
  }

  claim if succeeds and (old state).is_valid() { state.is_valid() }

  claim withdrawals.records_no_refusal(old state, state)

  // The harm: a donor from whom she has withdrawn can have her papers again.
  claim if succeeds {
    withdrawals.reopens_nothing_withdrawn(old state, state, id, date_in_pakistan(tx.now))
  }

  case = access.open_to_change(state, tx, id)
  prove state.holds_family(case.id(), case.family)
  var family = case.family
  family.correct_expiry(paper_id, expires)

  today = date_in_pakistan(tx.now)
  state.families.put(id, Private(id, family))
  prove state.holds_family(case.id(), family)
  spec between = state
  withdrawals.keep_lapsed_if_withdrawn(edit state, case, paper_id, today)
  proof withdrawals.correction_reopens_nothing(
    old state,
    between,
    state,
    case,
    family,
    paper_id,
    expires,
    today,
  )
  family
}

fn remove(caller: Staff<Text>, request: Request, id: Str, paper_id: Str) -> Response {
  room.write_to_the_last(request, caller, (state, tx) => {
    var family = access.open_to_change(state, tx, id).family
    family.remove_paper(paper_id)
    state.families.put(id, Private(id, family))
    http.empty(204)
  })
}
