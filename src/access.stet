// Who may open a family's records. Handlers look inside rows only through these functions.
import error
import time { Date }
import server/http { SignedIn, Staff }
import server/private_rows { Private, Reader }
import server/saved_state { Tx }
import ./family { Family, Scan }
import ./paper { Fact, Paper, date_in_pakistan, is_unexpired, keeps_private }
import ./proposal { Proposal, Terms, is_still_safe }
import ./role { Role }
import ./state { State }

// A family's records, opened for someone who may work on them.
pub check Case { pub readonly family: Family, reader: Reader }

pub fn Case.id(self) -> Str { @reader.owner }

pub fn Case.open<T>(self, row: Private<T>) -> read T {
  row.read(@reader) else panic("the row was looked up by this family's id")
}

pub fn is_admin(caller: Staff<Text>) -> Bool { caller.role >= Role.admin.rank }

// This is the stored record of that family, and the user is its caseworker or an admin.
spec fn is_open_to(state: State, user_id: Str, role: Int, id: Str, case: Case) -> Bool {
  case.reader.owner == id
    and state.holds_family(id, case.family)
    and (case.family.caseworker == user_id or role >= Role.admin.rank)
}

// Another caseworker's family gets 404, as if it didn't exist.
fn open_as(state: State, user_id: Str, role: Int, id: Str) -> Case {
  claim if succeeds { is_open_to(state, user_id, role, id, result) }

  reader = private_rows.read_as(id)
  stored = error.found(state.families.get(id))
  family = error.found(stored.read(reader))
  if family.caseworker != user_id and role < Role.admin.rank { fail error.not_found() }
  Case { family, reader }
}

pub fn open_case(state: State, caller: Staff<Text>, id: Str) -> Case {
  claim if succeeds { is_open_to(state, caller.id, caller.role, id, result) }

  open_as(state, caller.id, caller.role, id)
}

// Use this in a change, since `State.rules` asks about the user that the change is made for.
pub fn open_to_change(state: State, tx: Tx, id: Str) -> Case {
  claim if succeeds { is_open_to(state, tx.user_id, tx.role, id, result) }
  claim if succeeds and state.is_valid() { result.family.is_valid() }

  open_as(state, tx.user_id, tx.role, id)
}

pub fn open_proposal(state: State, caller: Staff<Text>, id: Str) -> (Case, Proposal) {
  row = error.found(state.proposals.get(id))
  case = open_case(state, caller, row.owner)
  (case, case.open(row))
}

pub fn open_proposal_to_change(state: State, tx: Tx, id: Str) -> (Case, Proposal) {
  row = error.found(state.proposals.get(id))
  case = open_to_change(state, tx, row.owner)
  (case, case.open(row))
}

// A set of papers that a donor may have now. The rest of the family's record stays in this module.
pub check Share { pub readonly family_id: Text, proposal: Proposal, family: Family }

pub fn Share.required(self) -> [Fact] { @proposal.terms.required }

pub spec fn Share.terms(self) -> Terms { @proposal.terms }

pub spec fn Share.record(self) -> Family { @family }

pub fn Share.papers(self) -> List<Paper> { @proposal.terms.papers_among(@family.papers) }

// She has agreed to show this set to this donor, and hasn't changed her mind.
spec fn is_agreed(state: State, donor: Str, id: Str, share: Share) -> Bool {
  state.holds_proposal(id, share.family_id, share.proposal)
    and state.holds_family(share.family_id, share.family)
    and share.proposal.terms.donor == donor
    and share.proposal.consent is not none
    and share.proposal.withdrawal is none
    and not share.proposal.stays_lapsed
}

pub fn open_share(state: State, caller: SignedIn<Text>, id: Str, today: Date) -> Share? {
  claim if result is some(share) {
    is_agreed(state, caller.id, id, share)
      and is_still_safe(share.proposal.terms, share.family, today)
  }

  open_share_as(state, caller.id, id, today)
}

// She has agreed to the stored proposal for this donor, and all of its papers may still be shared.
pub spec fn is_shared(state: State, donor: Str, id: Str, today: Date) -> Bool {
  row = state.proposals.row(id) else return false
  reader = private_rows.read_as(row.owner)
  row.read(reader) is some(proposal)
    and state.families.row(row.owner) is some(family_row)
    and family_row.read(reader) is some(family)
    and proposal.terms.donor == donor
    and proposal.consent is not none
    and proposal.withdrawal is none
    and not proposal.stays_lapsed
    and is_still_safe(proposal.terms, family, today)
}

fn open_share_as(state: State, donor: Str, id: Str, today: Date) -> Share? {
  claim (result is not none) == is_shared(state, donor, id, today)
  claim if result is some(share) {
    is_agreed(state, donor, id, share) and is_still_safe(share.proposal.terms, share.family, today)
  }

  row = try state.proposals.get(id)
  reader = private_rows.read_as(row.owner)
  proposal = try row.read(reader)
  if proposal.terms.donor != donor { return none }

  family_row = try state.families.get(row.owner)
  family = try family_row.read(reader)
  if proposal.status(family, today) is not :consented { return none }
  Share { family_id: row.owner, proposal, family }
}

// A paper that may be sent to the donor who asked for it.
pub check Release { pub readonly share: Share, pub readonly paper: Paper, pub readonly scan: Scan }

// Every failure is the same 404, so a donor can't tell what else the vault holds.
pub fn release(state: State, tx: Tx, id: Str, paper_id: Str) -> Release {
  claim succeeds
    == (open_share_as(state, tx.user_id, id, date_in_pakistan(tx.now)) is some(share)
      and share.proposal.terms.papers.has(paper_id))
  claim if succeeds {
    is_agreed(state, tx.user_id, id, result.share)
      and is_still_safe(result.share.proposal.terms, result.share.family, date_in_pakistan(tx.now))
      and result.share.proposal.terms.papers.has(paper_id)
  }

  claim if succeeds {
    result.share.family.paper(paper_id) == result.paper
      and result.share.family.scans.get(paper_id) == result.scan
  }

  // The harm, whatever the proposal says.
  claim if succeeds {
    is_unexpired(result.paper, date_in_pakistan(tx.now))
      and keeps_private(result.paper, result.share.family.private_details)
  }

  share = error.found(open_share_as(state, tx.user_id, id, date_in_pakistan(tx.now)))
  if not share.proposal.terms.papers.has(paper_id) { fail error.not_found() }
  paper = share.family.paper(paper_id) else panic("a share has all of its papers")
  scan = share.family.scans.get(paper_id) else panic("only a paper with a scan is proposed")
  Release { share, paper, scan }
}
