// Chooses the set of a family's papers that proves a donor's facts and reveals the least.
part selection_proofs

import json { Json }
import time { Date }
import ./cover { Charge, Items, Price, Problem }
import ./level { Level }
import ./paper { Detail, Fact, Paper, Papers, is_unexpired, keeps_private, max_papers }

// All that a choice depends on. `levels` has every detail on the papers.
pub data Situation {
  papers: Papers,
  required: List<Fact>,
  private_details: List<Detail>,
  levels: Map<Detail, Level>,
  seen_details: List<Detail>,
  seen_papers: List<Text>,
  today: Date,
}

pub fn Situation.level_of(self, detail: Detail) -> Level { @levels.get(detail) else :serious }

// A required fact that can't be proved, and why not.
pub data Gap is Json { fact: Fact, reason: Reason }
pub type Reason = no_paper | expired | private

// A set has a bit for each position in the situation's `papers`.
pub type Outcome = proposed(Items) | unprovable(List<Gap>)

// This is enough to try every set of 18 papers. It doesn't bound the time, since a step costs more
// the more details there are. Using them all has taken from 0.2 s to a request's limit of 30 s.
const max_steps = 1 << 19

const max_details = 32 * max_papers

// Any paper costs 1, and one that's new costs more than all of those together. A new detail costs
// more than all papers, new or not, and all milder details.
const new_paper_price = max_papers + 1
const mild_price = (max_papers + 1) * new_paper_price
const serious_price = (max_details + 1) * mild_price
const grave_price = (max_details + 1) * serious_price

table new_detail_price(level: Level) -> Price {
  :mild    => mild_price
  :serious => serious_price
  :grave   => grave_price
}

pub fn choose(situation: Situation) -> Outcome {
  claim if succeeds {
    (result is :proposed(_)) == every fact in situation.required { is_provable(situation, fact) }
  }

  claim if succeeds and result is :unprovable(gaps) {
    every fact: Fact {
      gaps.any(gap => gap.fact == fact)
        == (situation.required.has(fact) and not is_provable(situation, fact))
    }
  }

  claim if succeeds and result is :unprovable(gaps) {
    every gap in gaps { gap.reason == reason_for(situation, gap.fact) }
  }

  claim if succeeds and result is :proposed(set) { is_best(situation, set) }
  claim if situation.papers.size <= 18 { succeeds }

  gaps = find_gaps(situation)
  if not gaps.is_empty() { return :unprovable(gaps) }

  allowed = usable_papers(situation)
  details = new_details(situation)
  problem = Problem { needs: needs_of(situation), charges: charges_of(situation, details) }
  best = cover.cheapest(problem, allowed, max_steps)
  prove every other: Items {
    if is_acceptable(situation, other) {
      weight(situation, details, best) <= weight(situation, details, other)
    }
  }

  proof lightest_has_none_to_spare(situation, details, best)
  :proposed(best)
}

// Rules 1 to 3: the set will do, has no paper to spare, and reveals no more than any that would do.
pub spec fn is_best(situation: Situation, set: Items) -> Bool {
  is_acceptable(situation, set)
    and has_none_to_spare(situation, set)
    and any details: List<Detail> {
      are_new_details(situation, details) and every other: Items {
        if is_acceptable(situation, other) { reveals_no_more(situation, details, set, other) }
      }
    }
}

// The list has each detail on the family's papers that the donor hasn't seen, once.
pub spec fn are_new_details(situation: Situation, details: [Detail]) -> Bool {
  (every detail in details { details.count_of(detail) == 1 }) and every detail: Detail {
    details.has(detail)
      == (not situation.seen_details.has(detail)
        and any paper in situation.papers { paper.exposes.has(detail) })
  }
}

pub spec fn is_usable(situation: Situation, paper: Paper) -> Bool {
  is_unexpired(paper, situation.today) and keeps_private(paper, situation.private_details)
}

pub spec fn is_provable(situation: Situation, fact: Fact) -> Bool {
  any paper in situation.papers { paper.proves.has(fact) and is_usable(situation, paper) }
}

// Why a fact can't be proved, given that it can't.
pub spec fn reason_for(situation: Situation, fact: Fact) -> Reason {
  if not any paper in situation.papers { paper.proves.has(fact) } { return :no_paper }
  renewal_would_do = any paper in situation.papers {
    paper.proves.has(fact) and keeps_private(paper, situation.private_details)
  }

  if renewal_would_do { :expired } else { :private }
}

pub spec fn proves(papers: [Paper], set: Items, fact: Fact) -> Bool {
  any at in 0..papers.size { has_bit(set, at) and papers[at].proves.has(fact) }
}

// The set proves every required fact, and has only papers that may be shared.
pub spec fn is_acceptable(situation: Situation, set: Items) -> Bool {
  (every at in 0..max_papers {
    if has_bit(set, at) {
      at < situation.papers.size and is_usable(situation, situation.papers[at])
    }
  }) and (every fact in situation.required { proves(situation.papers, set, fact) })
}

// Dropping any one paper loses the proof of some required fact.
pub spec fn has_none_to_spare(situation: Situation, set: Items) -> Bool {
  every at in 0..max_papers {
    if has_bit(set, at) {
      any fact in situation.required { not proves(situation.papers, without(set, at), fact) }
    }
  }
}

pub spec fn without(set: Items, at: Int) -> Items { set & ~(u64(1) <<% at) }

// Compares two sets by new details, the gravest first, then by new papers, and then by all papers.
// `details` lists those that are new to the donor.
pub spec fn reveals_no_more(situation: Situation, details: [Detail], a: Items, b: Items) -> Bool {
  papers = situation.papers
  if count_at(situation, details, :grave, a) != count_at(situation, details, :grave, b) {
    count_at(situation, details, :grave, a) < count_at(situation, details, :grave, b)
  } else if count_at(situation, details, :serious, a) != count_at(situation, details, :serious, b) {
    count_at(situation, details, :serious, a) < count_at(situation, details, :serious, b)
  } else if count_at(situation, details, :mild, a) != count_at(situation, details, :mild, b) {
    count_at(situation, details, :mild, a) < count_at(situation, details, :mild, b)
  } else if new_paper_count(situation, a) != new_paper_count(situation, b) {
    new_paper_count(situation, a) < new_paper_count(situation, b)
  } else {
    paper_count(papers, a) <= paper_count(papers, b)
  }
}

pub spec fn exposes(papers: [Paper], set: Items, detail: Detail) -> Bool {
  any at in 0..papers.size { has_bit(set, at) and papers[at].exposes.has(detail) }
}

// How many of the details have that level, and are exposed by the set.
pub spec fn count_at(situation: Situation, details: [Detail], level: Level, set: Items) -> Int {
  details.count(
    detail => situation.level_of(detail) == level and exposes(situation.papers, set, detail)
  )
}

pub spec fn new_paper_count(situation: Situation, set: Items) -> Int {
  range_list(0, situation.papers.size)
    .count(at => has_bit(set, at) and not situation.seen_papers.has(situation.papers[at].id))
}

pub spec fn paper_count(papers: [Paper], set: Items) -> Int {
  range_list(0, papers.size).count(at => has_bit(set, at))
}

fn find_gaps(situation: Situation) -> List<Gap> {
  claim every fact: Fact {
    result.any(gap => gap.fact == fact)
      == (situation.required.has(fact) and not is_provable(situation, fact))
  }

  claim every gap in result { gap.reason == reason_for(situation, gap.fact) }

  var gaps = List<Gap>()
  for fact in situation.required {
    if obstacle(situation, fact) is some(reason) { gaps.push(Gap { fact, reason }) }
  }

  gaps
}

// If one paper has expired and another is kept private, this says `expired`, since a renewal would
// prove the fact and cost her nothing.
fn obstacle(situation: Situation, fact: Fact) -> Reason? {
  claim (result is none) == is_provable(situation, fact)
  claim if result is some(reason) { reason == reason_for(situation, fact) }

  proofs = situation.papers.filter(paper => paper.proves.has(fact))
  discreet = proofs.filter(paper => not paper.is_withheld_by(situation.private_details))
  if proofs.is_empty() { return :no_paper }
  if discreet.is_empty() { return :private }
  if discreet.all(paper => paper.has_expired(situation.today)) { :expired } else { none }
}

fn usable_papers(situation: Situation) -> Items {
  claim every at in 0..max_papers {
    has_bit(result, at)
      == (at < situation.papers.size and is_usable(situation, situation.papers[at]))
  }

  papers_where(
    situation.papers,
    paper => paper.may_be_shared(situation.private_details, situation.today),
  )
}

fn needs_of(situation: Situation) -> List<Items> {
  claim every set: Items {
    cover.meets(result, set)
      == every fact in situation.required { proves(situation.papers, set, fact) }
  }

  situation.required.map(fact => papers_proving(situation.papers, fact))
}

fn papers_proving(papers: Papers, fact: Fact) -> Items {
  claim every set: Items { ((result & set) != 0) == proves(papers, set, fact) }

  papers_where(papers, paper => paper.proves.has(fact))
}

pub fn new_details(situation: Situation) -> List<Detail> {
  claim are_new_details(situation, result)
  claim result.size <= max_details

  var details = List<Detail>()
  for at, paper in situation.papers {
    invariant details.size <= 32 * at

    add_unseen(edit details, paper.exposes, situation.seen_details)
  }

  details
}

fn add_unseen(edit details: List<Detail>, more: [Detail], seen: [Detail]) {
  proved require every detail in details { details.count_of(detail) == 1 }
  claim every detail in details { details.count_of(detail) == 1 }
  claim every detail: Detail {
    details.has(detail)
      == ((old details).has(detail) or (more.has(detail) and not seen.has(detail)))
  }

  claim details.size <= (old details).size + more.size

  for detail in more {
    if not seen.has(detail) { details.push_unique(detail) }
  }
}

fn charges_of(situation: Situation, details: [Detail]) -> List<Charge> {
  claim every set: Items {
    cover.price_of(result, set) == weight(situation, details, set)
  }

  detail_charges(situation, details) + paper_charges(situation)
}

fn detail_charges(situation: Situation, details: [Detail]) -> List<Charge> {
  claim every set: Items {
    cover.price_of(result, set) == detail_weight(situation, details, set)
  }

  var charges = List<Charge>()
  for at, detail in details {
    invariant every set: Items {
      cover.price_of(charges, set) == detail_weight(situation, details[..at], set)
    }

    price = new_detail_price(situation.level_of(detail))
    charges.push(Charge { items: papers_exposing(situation.papers, detail), price })
  }

  charges
}

fn paper_charges(situation: Situation) -> List<Charge> {
  claim every set: Items {
    cover.price_of(result, set)
      == new_paper_price * new_paper_count(situation, set) + paper_count(situation.papers, set)
  }

  var charges = List<Charge>()
  for at, paper in situation.papers {
    invariant every set: Items {
      cover.price_of(charges, set)
        == new_paper_price * range_list(0, at)
            .count(i => has_bit(set, i) and not situation.seen_papers.has(situation.papers[i].id))
          + range_list(0, at).count(i => has_bit(set, i))
    }

    price = if situation.seen_papers.has(paper.id) { 1 } else { 1 + new_paper_price }
    charges.push(Charge { items: u64(1) << at, price })
  }

  charges
}

fn papers_exposing(papers: Papers, detail: Detail) -> Items {
  claim every set: Items { ((result & set) != 0) == exposes(papers, set, detail) }

  papers_where(papers, paper => paper.exposes.has(detail))
}

fn papers_where(papers: Papers, test: pure fn(Paper) -> Bool) -> Items {
  claim every at in 0..max_papers {
    has_bit(result, at) == (at < papers.size and test(papers[at]))
  }

  var set: Items = 0
  for at, paper in papers {
    if test(paper) { set |= u64(1) << at }
  }

  set
}

pub fn papers_in(papers: Papers, set: Items) -> List<Paper> {
  claim result == range_list(0, papers.size).filter(at => has_bit(set, at)).map(at => papers[at])

  var found = List<Paper>()
  for at, paper in papers {
    if ((set >> at) & 1) == 1 { found.push(paper) }
  }

  found
}
