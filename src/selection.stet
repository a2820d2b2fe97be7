// Chooses the set of a family's papers that proves a donor's facts and reveals the least.
import json { Json }
import time { Date }
import ./cover { Charge, Items, Problem }
import ./paper { Detail, Fact, Paper, Papers, is_unexpired, keeps_private, max_papers }

// All that a choice depends on.
pub data Situation {
  papers: Papers,
  required: List<Fact>,
  private_details: List<Detail>,
  seen_details: List<Detail>,
  seen_papers: List<Text>,
  today: Date,
}

// A required fact that can't be proved, and why not.
pub data Gap is Json { fact: Fact, reason: Reason }
pub type Reason = no_paper | expired | private

// A set has a bit for each position in the situation's `papers`.
pub type Outcome = proposed(Items) | unprovable(List<Gap>)

// This takes a few seconds at most, and is enough to try every set of 18 papers.
const max_steps = 1 << 19

// A new detail outweighs all papers together, and a new paper outweighs all of the others.
const paper_price = 1
const new_paper_price = max_papers + 1
const new_detail_price = (max_papers + 1) * (max_papers + 1)

pub fn choose(situation: Situation) -> Outcome {
  claim if succeeds {
    (result is :proposed(_)) == every fact in situation.required { is_provable(situation, fact) }
  }

  claim if succeeds and result is :unprovable(gaps) {
    every fact: Fact {
      gaps.any(gap => gap.fact == fact)
        == (situation.required.has(fact) and not is_provable(situation, fact))
    }
  }

  claim if succeeds and result is :proposed(set) { is_acceptable(situation, set) }

  gaps = find_gaps(situation)
  if not gaps.is_empty() { return :unprovable(gaps) }

  allowed = usable_papers(situation)
  proof part_has_no_other_bit(allowed)
  problem = Problem {
    needs: needs_of(situation),
    charges: charges_of(situation, new_details(situation)),
  }

  :proposed(cover.cheapest(problem, allowed, max_steps))
}

pub spec fn is_usable(situation: Situation, paper: Paper) -> Bool {
  is_unexpired(paper, situation.today) and keeps_private(paper, situation.private_details)
}

pub spec fn is_provable(situation: Situation, fact: Fact) -> Bool {
  any paper in situation.papers { paper.proves.has(fact) and is_usable(situation, paper) }
}

pub spec fn proves(papers: [Paper], set: Items, fact: Fact) -> Bool {
  any at in 0..papers.size { has_bit(set, at) and papers[at].proves.has(fact) }
}

// The set proves every required fact, and has only papers that may be shared.
pub spec fn is_acceptable(situation: Situation, set: Items) -> Bool {
  (every at in 0..max_papers {
    if has_bit(set, at) {
      at < situation.papers.size and is_usable(situation, situation.papers[at])
    }
  }) and (every fact in situation.required { proves(situation.papers, set, fact) })
}

fn find_gaps(situation: Situation) -> List<Gap> {
  claim every fact: Fact {
    result.any(gap => gap.fact == fact)
      == (situation.required.has(fact) and not is_provable(situation, fact))
  }

  var gaps = List<Gap>()
  for fact in situation.required {
    if obstacle(situation, fact) is some(reason) { gaps.push(Gap { fact, reason }) }
  }

  gaps
}

// If one paper has expired and another is kept private, this says `expired`, since a renewal would
// prove the fact and cost her nothing.
fn obstacle(situation: Situation, fact: Fact) -> Reason? {
  claim (result is none) == is_provable(situation, fact)

  proofs = situation.papers.filter(paper => paper.proves.has(fact))
  discreet = proofs.filter(paper => not paper.exposes_any(situation.private_details))
  if proofs.is_empty() { return :no_paper }
  if discreet.is_empty() { return :private }
  if discreet.all(paper => paper.has_expired(situation.today)) { :expired } else { none }
}

fn usable_papers(situation: Situation) -> Items {
  claim every at in 0..max_papers {
    has_bit(result, at)
      == (at < situation.papers.size and is_usable(situation, situation.papers[at]))
  }

  papers_where(
    situation.papers,
    paper => paper.may_be_shared(situation.private_details, situation.today),
  )
}

fn needs_of(situation: Situation) -> List<Items> {
  claim every set: Items {
    cover.meets(result, set)
      == every fact in situation.required { proves(situation.papers, set, fact) }
  }

  situation.required.map(fact => papers_proving(situation.papers, fact))
}

fn papers_proving(papers: Papers, fact: Fact) -> Items {
  claim every set: Items { ((result & set) != 0) == proves(papers, set, fact) }

  found = papers_where(papers, paper => paper.proves.has(fact))
  proof overlap_is_a_shared_bit(found)
  found
}

// Lists each detail on the family's papers that the donor hasn't seen, once.
pub fn new_details(situation: Situation) -> List<Detail> {
  var details = List<Detail>()
  for detail in situation.papers.flat_map(paper => paper.exposes) {
    if not situation.seen_details.has(detail) { details.push_unique(detail) }
  }

  details
}

fn charges_of(situation: Situation, details: [Detail]) -> List<Charge> {
  for_details = details.map(detail => Charge {
    items: papers_where(situation.papers, paper => paper.exposes.has(detail)),
    price: new_detail_price,
  })

  for_papers = List.filled_by(situation.papers.size, at => Charge {
    items: u64(1) << at,
    price: if situation.seen_papers.has(situation.papers[at].id) {
      paper_price
    } else {
      paper_price + new_paper_price
    },
  })

  for_details + for_papers
}

fn papers_where(papers: Papers, test: pure fn(Paper) -> Bool) -> Items {
  claim every at in 0..max_papers {
    has_bit(result, at) == (at < papers.size and test(papers[at]))
  }

  var set: Items = 0
  for at, paper in papers {
    invariant every i in 0..max_papers { has_bit(set, i) == (i < at and test(papers[i])) }

    if test(paper) { set |= u64(1) << at }
  }

  set
}

pub fn papers_in(papers: Papers, set: Items) -> List<Paper> {
  claim result == range_list(0, papers.size).filter(at => has_bit(set, at)).map(at => papers[at])

  var found = List<Paper>()
  for at, paper in papers {
    if ((set >> at) & 1) == 1 { found.push(paper) }
  }

  found
}

proof fn overlap_is_a_shared_bit(a: Items) {
  claim every b: Items {
    ((a & b) != 0) == any at in 0..64 { has_bit(a, at) and has_bit(b, at) }
  }
}

proof fn part_has_no_other_bit(whole: Items) {
  claim every part: Items {
    cover.is_within(part, whole) == every at in 0..64 {
      if has_bit(part, at) { has_bit(whole, at) }
    }
  }
}
