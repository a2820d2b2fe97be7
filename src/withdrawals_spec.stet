// The terms in which her "no" is claimed. They call none of the code in withdrawals.stet, so that
// one slip can't change both.
part of withdrawals

// Wherever she has just withdrawn a consent, that donor can't open any set of her family's.
pub spec fn honors_withdrawals(before: State, after: State, now: Moment) -> Bool {
  opaque
  every id: Text {
    if before.proposals.row(id) is some(was)
        and proposal_in(was).withdrawal is none
        and after.proposals.row(id) is some(row)
        and proposal_in(row).withdrawal is not none
        and (proposal_in(was).consent is not none or proposal_in(row).refuses_agreed_papers) {
      shares_nothing(after, row.owner, proposal_in(row).terms.donor, now)
    }
  }
}

// Wherever her "no" to a set has just been recorded, that donor can't download all of its papers.
pub spec fn honors_refusals(before: State, after: State, now: Moment) -> Bool {
  opaque
  every id: Text {
    if before.proposals.row(id) is some(was)
        and proposal_in(was).withdrawal is none
        and after.proposals.row(id) is some(row)
        and proposal_in(row).withdrawal is not none {
      shares_nothing(after, row.owner, proposal_in(row).terms.donor, now)
        or any paper_id in proposal_in(row).terms.papers {
          keeps_back(after, row.owner, proposal_in(row).terms.donor, paper_id, now)
        }
    }
  }
}

// No set has been refused or withdrawn from, so the two rules above ask nothing.
pub spec fn records_no_refusal(before: State, after: State) -> Bool {
  every id: Text {
    if before.proposals.row(id) is some(was) and after.proposals.row(id) is some(row) {
      proposal_in(row).withdrawal == proposal_in(was).withdrawal
    }
  }
}

spec fn keeps_back(state: State, family_id: Str, donor: Str, paper_id: Text, now: Moment) -> Bool {
  opaque
  every id: Text {
    if state.proposals.row(id) is some(row)
        and row.owner == family_id
        and proposal_in(row).terms.papers.has(paper_id) {
      not access.is_shared(state, donor, id, date_in_pakistan(now))
    }
  }
}

spec fn shares_nothing(state: State, family_id: Str, donor: Str, now: Moment) -> Bool {
  opaque
  every id: Text {
    if state.proposals.row(id) is some(row) and row.owner == family_id {
      not access.is_shared(state, donor, id, date_in_pakistan(now))
    }
  }
}

// After a withdrawal at `now`, this makes `is_overtaken` true of each consent that still stands.
spec fn has_only_earlier_consents(state: State, family_id: Str, donor: Str, now: Moment) -> Bool {
  opaque
  every id: Text {
    if state.proposals.row(id) is some(row)
        and row.owner == family_id
        and proposal_in(row).terms.donor == donor
        and proposal_in(row).consent is some(consent) {
      consent.recorded_at < now
        or proposal_in(row).withdrawal is not none
        or proposal_in(row).stays_lapsed
    }
  }
}

// When she withdrew by this set, if it's her family's and is for that donor.
spec fn withdrawn_at(state: State, id: Text, family_id: Str, donor: Str) -> Moment? {
  row = try state.proposals.row(id)
  proposal = try row.read(private_rows.read_as(family_id))
  if proposal.terms.donor != donor { return none }
  if proposal.consent is none and not proposal.refuses_agreed_papers { return none }
  proposal.withdrawal?.recorded_at
}

// Since she agreed to this proposal, she has withdrawn a consent from its donor.
spec fn is_overtaken(state: State, family_id: Str, proposal: Proposal) -> Bool {
  opaque
  any id: Text {
    withdrawn_at(state, id, family_id, proposal.terms.donor) is some(moment)
      and proposal.consent is some(consent)
      and consent.recorded_at < moment
  }
}

// Each of her sets that a withdrawal had overtaken is open only if it already was.
pub spec fn reopens_nothing_withdrawn(
  before: State,
  after: State,
  family_id: Str,
  today: Date,
) -> Bool {
  opaque
  every id: Text {
    if before.proposals.row(id) is some(row)
        and row.owner == family_id
        and is_overtaken(before, family_id, proposal_in(row))
        and access.is_shared(after, proposal_in(row).terms.donor, id, today) {
      access.is_shared(before, proposal_in(row).terms.donor, id, today)
    }
  }
}

// If the row has changed, it's that family's, hadn't been withdrawn, and has only been closed.
spec fn is_same_or_closed(
  before: Private<Proposal>?,
  after: Private<Proposal>?,
  family_id: Str,
) -> Bool {
  reader = private_rows.read_as(family_id)
  identical(after, before)
    or (before is some(old_row)
      and old_row.read(reader) is some(was)
      and after is some(new_row)
      and new_row.read(reader) is some(now)
      and was.withdrawal is none
      and identical(now.terms, was.terms)
      and identical(now.consent, was.consent)
      and (now.stays_lapsed or not was.stays_lapsed))
}

// This set of hers has the paper, and is open to that donor or held back only by an expiry date.
spec fn gives(state: State, case: Case, id: Text, donor: Str, paper_id: Text, today: Date) -> Bool {
  row = state.proposals.row(id) else return false
  row.read(private_rows.read_as(case.id())) is some(proposal)
    and proposal.terms.donor == donor
    and proposal.terms.papers.has(paper_id)
    and proposal.consent is not none
    and proposal.withdrawal is none
    and not proposal.stays_lapsed
    and (is_still_safe(proposal.terms, case.family, today)
      or (is_safe_but_for_dates(proposal.terms, case.family)
        and not is_overtaken(state, case.id(), proposal)))
}

// The row gets the withdrawal if it's one of her family's open sets for that donor. A lapsed one
// stays lapsed, and any other row stays as it is.
spec fn once_closed(
  state: State,
  id: Str,
  case: Case,
  donor: Str,
  withdrawal: Withdrawal,
  today: Date,
) -> Private<Proposal>? {
  row = try state.proposals.row(id)
  if row.read(private_rows.read_as(case.id())) is some(proposal)
      and proposal.terms.donor == donor
      and proposal.consent is some(consent)
      and proposal.withdrawal is none
      and not proposal.stays_lapsed {
    if is_still_safe(proposal.terms, case.family, today) {
      Private(case.id(), Proposal { ..proposal, withdrawal })
    } else if consent.recorded_at >= withdrawal.recorded_at {
      Private(case.id(), Proposal { ..proposal, stays_lapsed: true })
    } else {
      row
    }
  } else {
    row
  }
}

spec fn once_kept_lapsed(
  state: State,
  id: Str,
  case: Case,
  paper_id: Str,
  today: Date,
) -> Private<Proposal>? {
  row = try state.proposals.row(id)
  if row.read(private_rows.read_as(case.id())) is some(proposal)
      and must_stay_lapsed(state, case, proposal, paper_id, today) {
    Private(case.id(), Proposal { ..proposal, stays_lapsed: true })
  } else {
    row
  }
}

// The paper's date is holding the set back, and so should a withdrawal.
spec fn must_stay_lapsed(
  state: State,
  case: Case,
  proposal: Proposal,
  paper_id: Str,
  today: Date,
) -> Bool {
  opaque
  case.family.paper(paper_id) is some(paper)
    and paper.has_expired(today)
    and proposal.terms.papers.has(paper_id)
    and proposal.withdrawal is none
    and is_overtaken(state, case.id(), proposal)
}

spec fn once_rewritten(
  state: State,
  id: Str,
  case: Case,
  rewrite: pure fn(Proposal) -> Proposal?,
) -> Private<Proposal>? {
  row = try state.proposals.row(id)
  if row.read(private_rows.read_as(case.id())) is some(proposal)
      and proposal.consent is not none
      and proposal.withdrawal is none
      and not proposal.stays_lapsed
      and rewrite(proposal) is some(rewritten) {
    Private(case.id(), rewritten)
  } else {
    row
  }
}
