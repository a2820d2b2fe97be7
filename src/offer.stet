// Turns a family's stored records into the search's input, and the search's answer into the terms
// that she is asked to agree to.
part offer_proofs

import error
import json { Json }
import server/private_rows { Private }
import server/store { Table }
import ./access { Case }
import ./cover { Items }
import ./disclosure { Disclosure }
import ./family { Family }
import ./level { LabelList, Level }
import ./paper { Detail, Fact, Facts, Paper, date_in_pakistan }
import ./proposal { Terms, is_still_safe }
import ./selection { Gap, Outcome, Situation, is_best, is_provable }
import ./state { State }

pub data Requirements is Json { donor: Text, required: Facts }

// What's stored about one family and one donor, at some moment.
pub data Records {
  family_id: Text,
  family: Family,
  disclosures: Table<(Text, Text, Text), Private<Disclosure>>,
  labels: LabelList,
  donor: Text,
  now: Moment,
}

// Every real text passes the test of its size, but a proof's texts have no limit.
spec fn Records.has_sent(self, paper_id: Text) -> Bool {
  paper_id.size <= Size.max_items() and @disclosures.row((@family_id, @donor, paper_id)) is not none
}

spec fn Records.has_sent_with(self, paper_id: Text, detail: Detail) -> Bool {
  @has_sent(paper_id)
    and @disclosures.row((@family_id, @donor, paper_id)) is some(row)
    and row.read(private_rows.read_as(@family_id)) is some(sent)
    and sent.details.has(detail)
}

spec fn Records.has_shown(self, detail: Detail) -> Bool {
  any paper_id: Text { @has_sent_with(paper_id, detail) }
}

// The situation has every paper that has a file, the level of each of their details, all of her
// marks, today's date, and just what this donor has downloaded from this family.
spec fn Records.are_in(self, situation: Situation) -> Bool {
  situation.papers == @family.papers.filter(paper => @family.scans.has(paper.id))
    and (every paper in situation.papers {
      every detail in paper.exposes {
        situation.level_of(detail) == @family.level_of(@labels, detail)
      }
    })
    and situation.private_details == @family.private_details
    and situation.today == date_in_pakistan(@now)
    and (every paper_id: Text { situation.seen_papers.has(paper_id) == @has_sent(paper_id) })
    and (every detail: Detail { situation.seen_details.has(detail) == @has_shown(detail) })
}

spec fn records_of(state: State, case: Case, donor: Text, now: Moment) -> Records {
  Records {
    family_id: case.id(),
    family: case.family,
    disclosures: state.disclosures,
    labels: state.labels,
    donor,
    now,
  }
}

pub fn situation_for(state: State, case: Case, wanted: Requirements, now: Moment) -> Situation {
  claim records_of(state, case, wanted.donor, now).are_in(result)
  claim every fact: Fact { result.required.has(fact) == wanted.required.has(fact) }

  spec records = records_of(state, case, wanted.donor, now)
  var seen_details = Set<Detail>(), seen_papers = List<Text>()
  for row in state.disclosures.all().under((case.id(), wanted.donor)) {
    invariant every id: Text {
      seen_papers.has(id)
        == (records.has_sent(id)
          and _rest.rows_left().get((records.family_id, wanted.donor, id)) is none)
    }

    invariant every detail: Detail {
      seen_details.has(detail) == any id in seen_papers { records.has_sent_with(id, detail) }
    }

    (_, _, paper_id) = row.key()
    seen_papers.push(paper_id)
    seen_details.extend(case.open(row.value()).details)
  }

  papers = case.family.papers.filter(paper => case.family.scans.has(paper.id))
  Situation {
    papers,
    required: Set.of(wanted.required).keys(),
    private_details: case.family.private_details,
    levels: levels_of(state.labels, case.family, papers.flat_map(paper => paper.exposes)),
    seen_details: seen_details.keys(),
    seen_papers,
    today: date_in_pakistan(now),
  }
}

fn levels_of(list: LabelList, family: Family, details: [Detail]) -> Map<Detail, Level> {
  claim every detail in details { result.get(detail) == family.level_of(list, detail) }

  Map.of(details, detail => (copy detail, family.level_of(list, detail)))
}

// A finished search. It keeps its input, since the records may change before its answer is used.
pub type Search { situation: Situation, outcome: Outcome }
  claim if @outcome is :proposed(set) { is_best(@situation, set) }
  claim if @outcome is :unprovable(gaps) { not gaps.is_empty() and are_gaps_of(@situation, gaps) }

spec fn are_gaps_of(situation: Situation, gaps: [Gap]) -> Bool {
  (every gap in gaps { gap.reason == selection.reason_for(situation, gap.fact) })
    and every fact: Fact {
      gaps.any(gap => gap.fact == fact)
        == (situation.required.has(fact) and not is_provable(situation, fact))
    }
}

pub fn search(situation: Situation) -> Search {
  claim if succeeds { result.situation == situation }
  claim if situation.papers.size <= 18 { succeeds }

  outcome = selection.choose(situation) catch _ {
    fail error.new(
      422,
      "there are too many sets to compare, so ask for fewer facts at once",
      code: "search_too_large",
    )
  }

  Search { situation, outcome }
}

pub type Offer = proposed(Terms) | unprovable(List<Gap>)

// The terms have the best set for these records, in the sense of rules 1 to 3.
pub spec fn Records.call_for(self, terms: Terms) -> Bool {
  opaque
  any situation: Situation {
    any set: Items {
      @are_in(situation)
        and situation.required == terms.required
        and is_best(situation, set)
        and are_ids_of(terms.papers, situation.papers, set)
    }
  }
}

spec fn are_ids_of(ids: [Text], papers: [Paper], set: Items) -> Bool {
  every id: Text {
    ids.has(id) == any at in 0..papers.size { has_bit(set, at) and papers[at].id == id }
  }
}

spec fn Records.proves(self, paper_id: Text, fact: Fact) -> Bool {
  any paper in @family.papers { paper.id == paper_id and paper.proves.has(fact) }
}

spec fn Records.exposes(self, paper_id: Text, detail: Detail) -> Bool {
  any paper in @family.papers { paper.id == paper_id and paper.exposes.has(detail) }
}

// The harms, in terms of the papers that the donor would be sent, and not of the search. None of
// them is missing, expired, private or needless, and no fact goes unproved.
pub spec fn Records.allow(self, terms: Terms) -> Bool {
  opaque
  is_still_safe(terms, @family, date_in_pakistan(@now))
    and terms.marks_made == @family.marks_made
    and (every id in terms.papers { @family.scans.has(id) })
    and (every fact in terms.required {
      any id in terms.papers { @proves(id, fact) }
    })
    and every id in terms.papers {
      any fact in terms.required { @only_proof_is(id, terms, fact) }
    }
}

spec fn Records.only_proof_is(self, paper_id: Text, terms: Terms, fact: Fact) -> Bool {
  every other in terms.papers { other == paper_id or not @proves(other, fact) }
}

// She is told of every detail on those papers, and of just those. The same goes for the ones that
// are new to the donor.
pub spec fn Records.bear_out(self, terms: Terms) -> Bool {
  opaque
  every detail: Detail {
    terms.exposes.has(detail) == (any id in terms.papers { @exposes(id, detail) })
      and terms.new_details.has(detail) == (terms.exposes.has(detail) and not @has_shown(detail))
  }
}

// Each detail is shown with the level that it has.
pub spec fn Records.have_levels_of(self, terms: Terms) -> Bool {
  every at, detail in terms.exposes { terms.level_at(at) == @family.level_of(@labels, detail) }
}

// Fails with 409 unless the search was made on the records as they are now.
pub fn Search.offer(self, state: State, case: Case, wanted: Requirements, now: Moment) -> Offer {
  claim succeeds == (situation_for(state, case, wanted, now) == @situation)
  claim if succeeds and result is :proposed(terms) {
    records_of(state, case, wanted.donor, now).call_for(terms)
      and terms.donor == wanted.donor
      and every fact: Fact { terms.required.has(fact) == wanted.required.has(fact) }
  }

  claim if succeeds and result is :proposed(terms) and case.family.is_valid() {
    records_of(state, case, wanted.donor, now).allow(terms)
  }

  claim if succeeds and result is :proposed(terms) and case.family.is_valid() {
    records_of(state, case, wanted.donor, now).bear_out(terms)
  }

  claim if succeeds and result is :proposed(terms) {
    records_of(state, case, wanted.donor, now).have_levels_of(terms)
  }

  claim if succeeds and result is :unprovable(gaps) {
    not gaps.is_empty() and are_gaps_of(situation_for(state, case, wanted, now), gaps)
  }

  if situation_for(state, case, wanted, now) != @situation {
    fail error.conflict(
      "the family's records changed during the search, so ask again",
      code: "changed",
    )
  }

  match @outcome {
    :unprovable(gaps) => :unprovable(gaps)
    :proposed(set) => {
      terms = terms_of(case.family, wanted.donor, @situation, set, now)
      proof best_terms_do_no_harm(
        records_of(state, case, wanted.donor, now),
        @situation,
        set,
        terms,
      )
      :proposed(terms)
    }
  }
}

fn terms_of(family: Family, donor: Str, situation: Situation, set: Items, now: Moment) -> Terms {
  claim describe(result, situation, set)
  claim every at, detail in result.exposes { result.level_at(at) == situation.level_of(detail) }

  papers = selection.papers_in(situation.papers, set)
  exposes = Set.of(papers.flat_map(paper => paper.exposes)).keys()
  prove every at in 0..situation.papers.size {
    if has_bit(set, at) { papers.has(situation.papers[at]) }
  }

  prove every paper in papers {
    any at in 0..situation.papers.size { has_bit(set, at) and situation.papers[at] == paper }
  }

  prove every detail: Detail {
    exposes.has(detail) == any paper in papers { paper.exposes.has(detail) }
  }

  prove every detail: Detail {
    exposes.has(detail) == selection.exposes(situation.papers, set, detail)
  }

  Terms {
    donor,
    required: situation.required,
    papers: papers.map(paper => paper.id),
    exposes,
    new_details: exposes.filter(detail => not situation.seen_details.has(detail)),
    proposed_at: now,
    marks_made: family.marks_made,
    levels: exposes.map(detail => situation.level_of(detail)),
  }
}
