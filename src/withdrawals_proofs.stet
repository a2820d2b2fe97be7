// These carry what's proved of each row over to the rules about what a donor can download.
part of withdrawals

// `between` is the state once her "no" has been stored, and `after` follows `close_shares`.
proof fn closing_honors_her_no(
  before: State,
  between: State,
  after: State,
  case: Case,
  id: Str,
  donor: Str,
  withdrawal: Withdrawal,
  now: Moment,
) {
  require after.holds_family(case.id(), case.family)
  require between.proposals.differs_only_at(before.proposals, id)
  require between.proposals.row(id) is some(row)
    and row.read(private_rows.read_as(case.id())) is some(closed)
    and closed.terms.donor == donor
  require every other: Text {
    identical(
      after.proposals.row(other),
      once_closed(between, other, case, donor, withdrawal, date_in_pakistan(now)),
    )
  }

  claim honors_withdrawals(before, after, now) and honors_refusals(before, after, now)

  prove shares_nothing(after, case.id(), donor, now)
}

proof fn refusal_keeps_a_paper_back(
  before: State,
  after: State,
  case: Case,
  id: Str,
  was: Proposal,
  withdrawal: Withdrawal,
  now: Moment,
) {
  require after.holds_family(case.id(), case.family) and before.holds_proposal(id, case.id(), was)
  require was.consent is none and after.proposals.differs_only_at(before.proposals, id)
  require after.holds_proposal(id, case.id(), Proposal {
    ..was,
    withdrawal,
    refuses_agreed_papers: false,
  })

  require not every paper_id in was.terms.papers {
    any other: Text {
      gives(before, case, other, was.terms.donor, paper_id, date_in_pakistan(now))
    }
  }

  claim honors_withdrawals(before, after, now) and honors_refusals(before, after, now)
}

// Only an expired paper's date can have been holding a set back. `between` is the state once the
// corrected `family` has been stored, and `after` follows `keep_lapsed_if_withdrawn`.
pub proof fn correction_reopens_nothing(
  before: State,
  between: State,
  after: State,
  case: Case,
  family: Family,
  paper_id: Str,
  expires: Date?,
  today: Date,
) {
  require before.holds_family(case.id(), case.family) and after.holds_family(case.id(), family)
  require identical(between.proposals, before.proposals)
  require identical(family, Family { ..case.family, papers: family.papers })
  require family.has_correction_of(case.family, paper_id, expires)
  require every id: Text {
    identical(after.proposals.row(id), once_kept_lapsed(between, id, case, paper_id, today))
  }

  claim reopens_nothing_withdrawn(before, after, case.id(), today)
  claim records_no_refusal(before, after)

  prove every proposal: Proposal {
    if is_overtaken(before, case.id(), proposal) { is_overtaken(between, case.id(), proposal) }
  }

  prove every terms: Terms {
    if is_still_safe(terms, family, today) and not is_still_safe(terms, case.family, today) {
      terms.papers.has(paper_id)
        and case.family.paper(paper_id) is some(paper)
        and paper.has_expired(today)
    }
  }
}
