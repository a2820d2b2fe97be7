// A set of papers that has been proposed for one donor, and her consent to it.
import json { Json }
import time { Date }
import ./family { Family }
import ./level { LabelList, Level }
import ./paper { Detail, Facts, Paper, has_visible_char, is_unexpired, keeps_private }

// What she is asked to agree to. `papers` has ids, `exposes` has every detail on those papers, and
// `new_details` has the ones that the donor hadn't seen. `marks_made` is the number of the
// family's latest mark at the time.
//
// `levels` has the level that each of `exposes` had, in the same order. A Map would store every
// label again, and one withdrawal may have to rewrite 2,000 of these.
pub data Terms {
  donor: Text,
  required: Facts,
  papers: List<Text>,
  exposes: List<Detail>,
  new_details: List<Detail>,
  proposed_at: Moment,
  marks_made: Int,
  levels: List<Level> = [],
}

// A proposal that was stored before there were levels has none, and shows `serious` throughout.
pub fn Terms.level_at(self, at: Int) -> Level { @levels.get(at) else :serious }

// Whether some detail is graver now than she is being told.
pub fn Terms.are_outdated(self, list: LabelList, family: Family) -> Bool {
  claim result
    == any at, detail in @exposes { family.level_of(list, detail).rank > @level_at(at).rank }

  for at, detail in @exposes {
    if family.level_of(list, detail).rank > @level_at(at).rank { return true }
  }

  false
}

pub fn Terms.papers_among(self, all: [Paper]) -> List<Paper> {
  claim every paper: Paper {
    result.has(paper) == (all.has(paper) and @papers.has(paper.id))
  }

  all.filter(paper => @papers.has(paper.id))
}

// How she gave her consent, in the caseworker's words.
pub type Statement = Text where not it.is_blank() and it.char_count() <= 2_000

// A Statement that's already stored may have only invisible characters.
pub type NewStatement = Statement where has_visible_char(it), "can't be blank"

pub data Consent is Json { statement: Statement, recorded_by: Text, recorded_at: Moment }

// A withdrawal is final. Sets that were closed by the same one have equal records.
pub data Withdrawal is Json { recorded_by: Text, recorded_at: Moment }

// `withdrawal` records her "no", whether or not she had consented. withdrawals.stet explains the
// two flags, and is the only module that sets them.
pub data Proposal {
  terms: Terms,
  consent: Consent? = none,
  withdrawal: Withdrawal? = none,
  stays_lapsed: Bool = false,
  refuses_agreed_papers: Bool = false,
}

// She has consented, and nothing has been recorded that ends that.
pub fn Proposal.has_standing_consent(self) -> Bool {
  @consent is not none and @withdrawal is none and not @stays_lapsed
}

// A proposal has lapsed if one of its papers can't be shared any more. The others are then held
// back too, since they would reveal something and no longer meet the donor's requirements.
pub type Status = awaiting_consent | consented | withdrawn | lapsed

// Every paper of the set is still in the vault, is unexpired, and has no label that's private,
// or that has been at any time since it was proposed.
pub spec fn is_still_safe(terms: Terms, family: Family, today: Date) -> Bool {
  every id in terms.papers {
    family.paper(id) is some(paper)
      and is_unexpired(paper, today)
      and keeps_private(paper, family.private_details)
      and family.last_mark_on(id) <= terms.marks_made
  }
}

// The same, but for its papers' dates, which can be corrected.
pub spec fn is_safe_but_for_dates(terms: Terms, family: Family) -> Bool {
  every id in terms.papers {
    family.paper(id) is some(paper)
      and keeps_private(paper, family.private_details)
      and family.last_mark_on(id) <= terms.marks_made
  }
}

pub fn Terms.have_lapsed_for_good(self, family: Family) -> Bool {
  claim result == not is_safe_but_for_dates(self, family)

  for id in @papers {
    paper = family.paper(id) else return true
    if paper.is_withheld_by(family.private_details) { return true }
    if family.last_mark_on(id) > @marks_made { return true }
  }

  false
}

pub fn Proposal.status(self, family: Family, today: Date) -> Status {
  claim (result is :consented)
    == (@consent is not none
      and @withdrawal is none
      and not @stays_lapsed
      and is_still_safe(@terms, family, today))
  claim (result is :withdrawn) == (@withdrawal is not none)
  claim (result is :lapsed)
    == (@withdrawal is none and (@stays_lapsed or not is_still_safe(@terms, family, today)))

  if @withdrawal is not none { return :withdrawn }
  if @stays_lapsed { return :lapsed }
  for id in @terms.papers {
    paper = family.paper(id) else return :lapsed
    if not paper.may_be_shared(family.private_details, today) { return :lapsed }
    if family.last_mark_on(id) > @terms.marks_made { return :lapsed }
  }

  if @consent is none { :awaiting_consent } else { :consented }
}

pub proof fn ratings_change_no_status(
  proposal: Proposal,
  family: Family,
  ratings: Map<Detail, Level>,
  today: Date,
) {
  claim proposal.status(Family { ..family, ratings }, today) == proposal.status(family, today)
}
