// Turns a family's stored records into the search's input, and the search's answer into the terms
// that she is asked to agree to.
import error
import json { Json }
import server/private_rows { Private }
import server/store { Table }
import ./access { Case }
import ./cover { Items }
import ./disclosure { Disclosure }
import ./family { Family }
import ./paper { Detail, Fact, Facts, Paper, date_in_pakistan }
import ./proposal { Terms }
import ./selection { Gap, Outcome, Situation, is_best, is_provable }
import ./state { State }

pub data Requirements is Json { donor: Text, required: Facts }

// What's stored about one family and one donor, at some moment.
pub spec data Records {
  family_id: Text,
  family: Family,
  disclosures: Table<(Text, Text, Text), Private<Disclosure>>,
  donor: Text,
  now: Moment,
}

spec fn Records.has_sent(self, paper_id: Text) -> Bool {
  @disclosures.row((@family_id, @donor, paper_id)) is not none
}

spec fn Records.has_sent_with(self, paper_id: Text, detail: Detail) -> Bool {
  @disclosures.row((@family_id, @donor, paper_id)) is some(row)
    and row.read(private_rows.read_as(@family_id)) is some(sent)
    and sent.details.has(detail)
}

spec fn Records.has_shown(self, detail: Detail) -> Bool {
  any paper_id: Text { @has_sent_with(paper_id, detail) }
}

// The situation has every paper that has a file, all of her marks, today's date, and just what this
// donor has downloaded from this family.
spec fn Records.are_in(self, situation: Situation) -> Bool {
  situation.papers == @family.papers.filter(paper => @family.scans.has(paper.id))
    and situation.private_details == @family.private_details
    and situation.today == date_in_pakistan(@now)
    and (every paper_id: Text { situation.seen_papers.has(paper_id) == @has_sent(paper_id) })
    and (every detail: Detail { situation.seen_details.has(detail) == @has_shown(detail) })
}

spec fn records_of(state: State, case: Case, donor: Text, now: Moment) -> Records {
  Records { family_id: case.id(), family: case.family, disclosures: state.disclosures, donor, now }
}

pub fn situation_for(state: State, case: Case, wanted: Requirements, now: Moment) -> Situation {
  claim records_of(state, case, wanted.donor, now).are_in(result)
  claim every fact: Fact { result.required.has(fact) == wanted.required.has(fact) }

  spec records = records_of(state, case, wanted.donor, now)
  var seen_details = Set<Detail>(), seen_papers = List<Text>()
  for row in state.disclosures.all().under((case.id(), wanted.donor)) {
    invariant every id: Text {
      seen_papers.has(id)
        == (records.has_sent(id)
          and _rest.rows_left().get((records.family_id, wanted.donor, id)) is none)
    }

    invariant every detail: Detail {
      seen_details.has(detail) == any id in seen_papers { records.has_sent_with(id, detail) }
    }

    (_, _, paper_id) = row.key()
    seen_papers.push(paper_id)
    seen_details.extend(case.open(row.value()).details)
  }

  Situation {
    papers: case.family.papers.filter(paper => case.family.scans.has(paper.id)),
    required: Set.of(wanted.required).keys(),
    private_details: case.family.private_details,
    seen_details: seen_details.keys(),
    seen_papers,
    today: date_in_pakistan(now),
  }
}

// A finished search. It keeps its input, since the records may change before its answer is used.
pub type Search { situation: Situation, outcome: Outcome }
  claim if @outcome is :proposed(set) { is_best(@situation, set) }
  claim if @outcome is :unprovable(gaps) { not gaps.is_empty() and are_gaps_of(@situation, gaps) }

spec fn are_gaps_of(situation: Situation, gaps: [Gap]) -> Bool {
  every fact: Fact {
    gaps.any(gap => gap.fact == fact)
      == (situation.required.has(fact) and not is_provable(situation, fact))
  }
}

pub fn search(situation: Situation) -> Search {
  claim if succeeds { result.situation == situation }
  claim if situation.papers.size <= 18 { succeeds }

  outcome = selection.choose(situation) catch _ {
    fail error.new(
      422,
      "there are too many sets to compare, so ask for fewer facts at once",
      code: "search_too_large",
    )
  }

  Search { situation, outcome }
}

pub type Offer = proposed(Terms) | unprovable(List<Gap>)

// The terms have the best set for these records, in the sense of rules 1 to 3.
pub spec fn Records.call_for(self, terms: Terms) -> Bool {
  any situation: Situation {
    any set: Items {
      @are_in(situation)
        and situation.required == terms.required
        and is_best(situation, set)
        and terms.papers == selection.papers_in(situation.papers, set).map(paper => paper.id)
    }
  }
}

// Fails with 409 unless the search was made on the records as they are now.
pub fn Search.offer(self, state: State, case: Case, wanted: Requirements, now: Moment) -> Offer {
  claim succeeds == (situation_for(state, case, wanted, now) == @situation)
  claim if succeeds and result is :proposed(terms) {
    records_of(state, case, wanted.donor, now).call_for(terms)
      and terms.donor == wanted.donor
      and every fact: Fact { terms.required.has(fact) == wanted.required.has(fact) }
  }

  claim if succeeds and result is :unprovable(gaps) {
    not gaps.is_empty() and are_gaps_of(situation_for(state, case, wanted, now), gaps)
  }

  if situation_for(state, case, wanted, now) != @situation {
    fail error.conflict(
      "the family's records changed during the search, so ask again",
      code: "changed",
    )
  }

  match @outcome {
    :unprovable(gaps) => :unprovable(gaps)
    :proposed(set) => :proposed(terms_of(case.family, wanted.donor, @situation, set, now))
  }
}

fn terms_of(family: Family, donor: Str, situation: Situation, set: Items, now: Moment) -> Terms {
  papers = selection.papers_in(situation.papers, set)
  exposes = Set.of(papers.flat_map(paper => paper.exposes)).keys()
  Terms {
    donor,
    required: situation.required,
    papers: papers.map(paper => paper.id),
    exposes,
    new_details: exposes.filter(detail => not situation.seen_details.has(detail)),
    proposed_at: now,
    marks_made: family.marks_made,
  }
}
