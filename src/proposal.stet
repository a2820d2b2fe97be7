// A set of papers that has been proposed for one donor, and her consent to it.
import json { Json }
import time { Date }
import ./family { Family }
import ./paper { Detail, Facts, is_unexpired, keeps_private }

// What she is asked to agree to. `papers` has ids, `exposes` has every detail on those papers, and
// `new_details` has the ones that the donor hadn't seen.
pub data Terms {
  donor: Text,
  required: Facts,
  papers: List<Text>,
  exposes: List<Detail>,
  new_details: List<Detail>,
  proposed_at: Moment,
}

// How she gave her consent, in the caseworker's words.
pub type Statement = Text where not it.is_blank() and it.char_count() <= 2_000

pub data Consent is Json { statement: Statement, recorded_by: Text, recorded_at: Moment }

// An ending is final. Only a new proposal, with a new consent, can share those papers again.
pub data Ending is Json { cause: Cause, recorded_by: Text, recorded_at: Moment }
pub type Cause = withdrawn | marked_private

pub data Proposal { terms: Terms, consent: Consent? = none, ending: Ending? = none }

// A proposal has lapsed if one of its papers can't be shared any more. The others are then held
// back too, since they would reveal something and no longer meet the donor's requirements.
pub type Status = awaiting_consent | consented | ended | lapsed

// Every paper of the set is still in the vault, is unexpired, and exposes nothing that's private.
pub spec fn is_still_safe(terms: Terms, family: Family, today: Date) -> Bool {
  every id in terms.papers {
    family.paper(id) is some(paper)
      and is_unexpired(paper, today)
      and keeps_private(paper, family.private_details)
  }
}

pub fn Proposal.status(self, family: Family, today: Date) -> Status {
  claim (result is :consented)
    == (@consent is not none and @ending is none and is_still_safe(@terms, family, today))

  if @ending is not none { return :ended }
  if not @terms.papers.all(
    id => family.paper(id) is some(paper) and paper.may_be_shared(family.private_details, today)
  ) {
    return :lapsed
  }

  if @consent is none { :awaiting_consent } else { :consented }
}
