// Her "no" to a set, and what it does to her other sets for that donor.
//
// A "no" that `counts_as_withdrawal` overtakes every consent that she has given that donor, since
// her sets often have papers in common, and closing just one would keep nothing back. Any other is
// a plain refusal, which closes only its own set.
//
// An open set gets the withdrawal's record at once. A lapsed set is left as it is, and `overtakes`
// tells from the recorded times that it was overtaken. Those are all that we have for a withdrawal
// that an earlier release stored.
//
// But a download can't go by the times, since it would have to read all of her sets, and some old
// withdrawals left sets open. So the answer is stored as `stays_lapsed` whenever the times wouldn't
// be enough: when a correction might reopen the set, and when the clock has stood still or gone
// back between her consent and her withdrawal.
part withdrawals_spec, withdrawals_proofs

import time { Date }
import server/private_rows { Private }
import server/saved_state { Tx }
import ./access { Case }
import ./family { Family }
import ./paper { date_in_pakistan }
import ./proposal { Proposal, Terms, Withdrawal, is_safe_but_for_dates, is_still_safe }
import ./state { State, proposal_in }

// She had consented to this set, or had agreed to all of its papers through others, as when a
// proposal was sent twice. The second is stored with her "no", since those sets change afterward.
fn counts_as_withdrawal(proposal: Proposal) -> Bool {
  proposal.withdrawal is not none
    and (proposal.consent is not none or proposal.refuses_agreed_papers)
}

// Whether the recorded times put a withdrawal from this set's donor after her consent to it.
fn overtakes(withdrawn_at: Moment?, proposal: Proposal) -> Bool {
  withdrawn_at is some(moment)
    and proposal.consent is some(consent)
    and consent.recorded_at < moment
}

// Records her "no" to the set with this id. A repeat changes nothing.
pub fn save_no(edit state: State, tx: Tx, id: Str) {
  claim honors_withdrawals(old state, state, tx.now)
  claim honors_refusals(old state, state, tx.now)
  claim if succeeds {
    access.open_proposal_to_change(old state, tx, id) returns (hers, _) and every other: Text {
      is_same_or_closed((old state).proposals.row(other), state.proposals.row(other), hers.id())
    }
  }

  (case, proposal) = access.open_proposal_to_change(state, tx, id)
  if proposal.withdrawal is not none { return }

  (today, donor) = (date_in_pakistan(tx.now), proposal.terms.donor)
  withdrawal = Withdrawal { recorded_by: tx.user_id, recorded_at: tx.now }
  refuses_agreed_papers =
    proposal.consent is none and has_agreed_to_all(state, case, proposal.terms, today)
  spec was = proposal
  closed = Proposal { ..proposal, withdrawal, refuses_agreed_papers }
  is_withdrawal = counts_as_withdrawal(closed)
  state.proposals.put(id, Private(case.id(), closed))
  if is_withdrawal {
    spec between = state
    close_shares(edit state, case, donor, withdrawal, today)
    proof closing_honors_her_no(old state, between, state, case, id, donor, withdrawal, tx.now)
  } else {
    proof refusal_keeps_a_paper_back(old state, state, case, id, was, withdrawal, tx.now)
  }
}

// Ends each consent that she has given this donor.
fn close_shares(edit state: State, case: Case, donor: Str, withdrawal: Withdrawal, today: Date) {
  claim identical(state.families, old state.families)
  claim identical(state.disclosures, old state.disclosures)
  claim every id: Text {
    identical(state.proposals.row(id), once_closed(old state, id, case, donor, withdrawal, today))
  }

  claim has_only_earlier_consents(state, case.id(), donor, withdrawal.recorded_at)

  rewrite_standing_consents(edit state, case, proposal => {
    if proposal.terms.donor != donor { return none }
    if proposal.status(case.family, today) is :consented {
      return Proposal { ..proposal, withdrawal }
    }

    if overtakes(withdrawal.recorded_at, proposal) { none } else { kept_lapsed(proposal) }
  })
}

// This has to go with each correction of a date. `case` has the paper as it was before that.
pub fn keep_lapsed_if_withdrawn(edit state: State, case: Case, paper_id: Str, today: Date) {
  claim identical(state.families, old state.families)
  claim identical(state.disclosures, old state.disclosures)
  claim identical(state.labels, old state.labels)
  claim every id: Text {
    identical(state.proposals.row(id), once_kept_lapsed(old state, id, case, paper_id, today))
  }

  if not (case.family.paper(paper_id) is some(paper) and paper.has_expired(today)) { return }
  latest = last_withdrawals(state, case)
  rewrite_standing_consents(edit state, case, proposal => {
    if not proposal.terms.papers.has(paper_id) { return none }
    if overtakes(latest.get(proposal.terms.donor), proposal) { kept_lapsed(proposal) } else { none }
  })
}

fn kept_lapsed(proposal: Proposal) -> Proposal { Proposal { ..proposal, stays_lapsed: true } }

// Whether each of these papers is in a set that's open to the donor, or that a correction could
// open.
fn has_agreed_to_all(state: State, case: Case, terms: Terms, today: Date) -> Bool {
  claim result == every paper_id in terms.papers {
    any id: Text { gives(state, case, id, terms.donor, paper_id, today) }
  }

  last_withdrawal = last_withdrawals(state, case).get(terms.donor)
  var missing = copy terms.papers
  ids = state.proposals.all_with_key(it => it.family, case.id()).keys()
  for done, id in ids {
    invariant every paper_id: Text {
      missing.has(paper_id)
        == (terms.papers.has(paper_id) and every other in ids[..done] {
          not gives(state, case, other, terms.donor, paper_id, today)
        })
    }

    row = state.proposals.get(id) else panic("the index has only stored rows")
    agreed = case.open(row)
    if agreed.terms.donor != terms.donor or not agreed.has_standing_consent() { continue }
    if not missing.any(paper_id => agreed.terms.papers.has(paper_id)) { continue }

    can_open = if overtakes(last_withdrawal, agreed) {
      agreed.status(case.family, today) is :consented
    } else {
      not agreed.terms.have_lapsed_for_good(case.family)
    }

    if can_open {
      missing.retain(paper_id => not agreed.terms.papers.has(paper_id))
    }
  }

  missing.is_empty()
}

// When she last withdrew from each donor.
fn last_withdrawals(state: State, case: Case) -> Map<Text, Moment> {
  claim every donor: Text {
    every id: Text {
      if withdrawn_at(state, id, case.id(), donor) is some(moment) {
        result.get(donor) is some(last) and moment <= last
      }
    }
  }

  claim every donor, last in result {
    any id: Text { withdrawn_at(state, id, case.id(), donor) == last }
  }

  var latest = Map<Text, Moment>()
  ids = state.proposals.all_with_key(it => it.family, case.id()).keys()
  for done, id in ids {
    invariant every donor: Text {
      every other in ids[..done] {
        if withdrawn_at(state, other, case.id(), donor) is some(moment) {
          latest.get(donor) is some(last) and moment <= last
        }
      }
    }

    invariant every donor, last in latest {
      any other: Text { withdrawn_at(state, other, case.id(), donor) == last }
    }

    row = state.proposals.get(id) else panic("the index has only stored rows")
    proposal = case.open(row)
    if counts_as_withdrawal(proposal) and proposal.withdrawal is some(record) {
      donor = proposal.terms.donor
      latest[donor] = max(latest.get(donor) else record.recorded_at, record.recorded_at)
    }
  }

  latest
}

// Offers `rewrite` each of her sets whose consent still stands, and stores any that it returns.
fn rewrite_standing_consents(
  edit state: State,
  case: Case,
  rewrite: pure fn(Proposal) -> Proposal?,
) {
  claim identical(state, State { ..old state, proposals: state.proposals })
  claim every id: Text {
    identical(state.proposals.row(id), once_rewritten(old state, id, case, rewrite))
  }

  ids = state.proposals.all_with_key(it => it.family, case.id()).keys()
  for done, id in ids {
    invariant every other: Text {
      identical(
        state.proposals.row(other),
        if ids[..done].has(other) {
          once_rewritten(old state, other, case, rewrite)
        } else {
          (old state).proposals.row(other)
        },
      )
    }

    row = state.proposals.get(id) else panic("the index has only stored rows")
    proposal = case.open(row)
    if not proposal.has_standing_consent() { continue }
    rewritten = rewrite(proposal) else continue
    state.proposals.put(id, Private(case.id(), rewritten))
  }
}
