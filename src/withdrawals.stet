// Her "no" to a set, and what it does to her other sets for that donor.
part withdrawals_spec, withdrawals_proofs

import time { Date }
import server/private_rows { Private }
import server/saved_state { Tx }
import ./access { Case }
import ./family { Family }
import ./paper { date_in_pakistan }
import ./proposal { Proposal, Terms, Withdrawal, is_safe_but_for_dates, is_still_safe }
import ./state { State, proposal_in }

pub fn save_no(edit state: State, tx: Tx, id: Str) {
  claim honors_withdrawals(old state, state, tx.now)
  claim honors_refusals(old state, state, tx.now)
  claim if succeeds {
    access.open_proposal_to_change(old state, tx, id) returns (hers, _) and every other: Text {
      is_same_or_closed((old state).proposals.row(other), state.proposals.row(other), hers.id())
    }
  }

  (case, proposal) = access.open_proposal_to_change(state, tx, id)
  if proposal.withdrawal is not none { return }

  (today, donor) = (date_in_pakistan(tx.now), proposal.terms.donor)
  withdrawal = Withdrawal { recorded_by: tx.user_id, recorded_at: tx.now }
  refuses_agreed_papers =
    proposal.consent is none and has_agreed_to_all(state, case, proposal.terms, today)
  spec was = proposal
  closed = Proposal { ..proposal, withdrawal, refuses_agreed_papers }
  state.proposals.put(id, Private(case.id(), closed))
  if proposal.consent is not none or refuses_agreed_papers {
    spec between = state
    close_shares(edit state, case, donor, withdrawal, today)
    proof closing_honors_her_no(old state, between, state, case, id, donor, withdrawal, tx.now)
  } else {
    proof refusal_keeps_a_paper_back(old state, state, case, id, was, withdrawal, tx.now)
  }
}

// If so, closing just this set would keep nothing back, as when a proposal was sent twice.
fn has_agreed_to_all(state: State, case: Case, terms: Terms, today: Date) -> Bool {
  claim result == every paper_id in terms.papers {
    any id: Text { gives(state, case, id, terms.donor, paper_id, today) }
  }

  withdrawn_at = last_withdrawals(state, case).get(terms.donor)
  var missing = copy terms.papers
  ids = state.proposals.all_with_key(it => it.family, case.id()).keys()
  for done, id in ids {
    invariant every paper_id: Text {
      missing.has(paper_id)
        == (terms.papers.has(paper_id) and every other in ids[..done] {
          not gives(state, case, other, terms.donor, paper_id, today)
        })
    }

    row = state.proposals.get(id) else panic("the index has only stored rows")
    agreed = case.open(row)
    if agreed.terms.donor != terms.donor or not agreed.has_standing_consent() { continue }
    if not missing.any(paper_id => agreed.terms.papers.has(paper_id)) { continue }

    // No correction revives a set that she agreed to before a withdrawal.
    counts = if withdrawn_at is some(moment) and agreed.was_agreed_before(moment) {
      agreed.status(case.family, today) is :consented
    } else {
      not agreed.terms.have_lapsed_for_good(case.family)
    }

    if counts {
      missing.retain(paper_id => not agreed.terms.papers.has(paper_id))
    }
  }

  missing.is_empty()
}

// Her sets for one donor often have papers in common, so closing just one would keep nothing back.
fn close_shares(edit state: State, case: Case, donor: Str, withdrawal: Withdrawal, today: Date) {
  claim identical(state.families, old state.families)
  claim identical(state.disclosures, old state.disclosures)
  claim every id: Text {
    identical(state.proposals.row(id), once_closed(old state, id, case, donor, withdrawal, today))
  }

  claim has_only_earlier_consents(state, case.id(), donor, withdrawal.recorded_at)

  ids = state.proposals.all_with_key(it => it.family, case.id()).keys()
  for done, id in ids {
    invariant every other: Text {
      identical(
        state.proposals.row(other),
        if ids[..done].has(other) {
          once_closed(old state, other, case, donor, withdrawal, today)
        } else {
          (old state).proposals.row(other)
        },
      )
    }

    row = state.proposals.get(id) else panic("the index has only stored rows")
    proposal = case.open(row)
    if proposal.terms.donor != donor or not proposal.has_standing_consent() { continue }
    if proposal.status(case.family, today) is :consented {
      state.proposals.put(id, Private(case.id(), Proposal { ..proposal, withdrawal }))
    } else if not proposal.was_agreed_before(withdrawal.recorded_at) {
      // The clock has stood still or gone back, so `keep_lapsed_if_withdrawn` would miss this one.
      state.proposals.put(id, Private(case.id(), Proposal { ..proposal, stays_lapsed: true }))
    }
  }
}

// A withdrawal leaves her lapsed sets as they are, so this has to go with each correction of a
// date. It goes by the recorded times, so it covers a withdrawal of any age. `case` has the paper
// as it was before the correction.
pub fn keep_lapsed_if_withdrawn(edit state: State, case: Case, paper_id: Str, today: Date) {
  claim identical(state.families, old state.families)
  claim identical(state.disclosures, old state.disclosures)
  claim identical(state.labels, old state.labels)
  claim every id: Text {
    identical(state.proposals.row(id), once_kept_lapsed(old state, id, case, paper_id, today))
  }

  if not (case.family.paper(paper_id) is some(paper) and paper.has_expired(today)) { return }
  withdrawn_at = last_withdrawals(state, case)
  ids = state.proposals.all_with_key(it => it.family, case.id()).keys()
  for done, id in ids {
    invariant every other: Text {
      identical(
        state.proposals.row(other),
        if ids[..done].has(other) {
          once_kept_lapsed(old state, other, case, paper_id, today)
        } else {
          (old state).proposals.row(other)
        },
      )
    }

    row = state.proposals.get(id) else panic("the index has only stored rows")
    proposal = case.open(row)
    if proposal.has_standing_consent()
        and proposal.terms.papers.has(paper_id)
        and withdrawn_at.get(proposal.terms.donor) is some(moment)
        and proposal.was_agreed_before(moment) {
      state.proposals.put(id, Private(case.id(), Proposal { ..proposal, stays_lapsed: true }))
    }
  }
}

// When she last withdrew, for each donor. A refusal counts only if it was of papers she'd agreed
// to.
fn last_withdrawals(state: State, case: Case) -> Map<Text, Moment> {
  claim every donor: Text {
    every id: Text {
      if withdrawn_at(state, id, case.id(), donor) is some(moment) {
        result.get(donor) is some(last) and moment <= last
      }
    }
  }

  claim every donor, last in result {
    any id: Text { withdrawn_at(state, id, case.id(), donor) == last }
  }

  var latest = Map<Text, Moment>()
  ids = state.proposals.all_with_key(it => it.family, case.id()).keys()
  for done, id in ids {
    invariant every donor: Text {
      every other in ids[..done] {
        if withdrawn_at(state, other, case.id(), donor) is some(moment) {
          latest.get(donor) is some(last) and moment <= last
        }
      }
    }

    invariant every donor, last in latest {
      any other: Text { withdrawn_at(state, other, case.id(), donor) == last }
    }

    row = state.proposals.get(id) else panic("the index has only stored rows")
    Proposal { terms, consent, withdrawal, refuses_agreed_papers, .. } = case.open(row)
    if (consent is not none or refuses_agreed_papers) and withdrawal is some(record) {
      latest[terms.donor] = max(latest.get(terms.donor) else record.recorded_at, record.recorded_at)
    }
  }

  latest
}
