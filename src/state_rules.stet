// The rules that every change to the stored data follows.
part of state

pub State is saved_state.Stored {
  keeps_members = true
  keeps_files = true

  // This runs after every change, whichever route made it. If a rule is broken, nothing is saved.
  // Each check is inline, so that its `proved require` is proved for every route.
  fn rules(before: State, after: State, edit tx: Tx) {
    // A new table won't compile until it's listed here.
    State {
      families: _,
      proposals: _,
      disclosures: _,
      labels: _,
      unfinished_uploads: _,
      downloads: _,
    } = after

    check_families_are_filed_by_id(before, after, edit tx)
    check_only_her_staff_change_records(before, after, edit tx)
    check_papers_are_not_altered(before, after, edit tx)
    check_marks_are_recorded(before, after, edit tx)
    check_marks_are_lifted_alone(before, after, edit tx)
    check_proposals_are_not_rewritten(before, after, edit tx)
    check_consent_is_not_outdated(before, after, edit tx)
    check_only_downloads_add_disclosures(before, after, edit tx)
    check_disclosures_have_all_details(before, after, edit tx)
    check_erasure_leaves_nothing(before, after, edit tx)
    check_list_is_changed_alone_by_admin(before, after, edit tx)
    check_ratings_are_changed_alone(before, after, edit tx)

    // The rest is only proved, and never runs.
    if not tx.skips_proof {
      proved require if before.is_valid() { after.is_valid() }
      proved require if before.is_valid() { after.justifies_proposals_since(before, tx.now) }
      proved require withdrawals.honors_withdrawals(before, after, tx.now)
      proved require withdrawals.honors_refusals(before, after, tx.now)
      proved require if before.is_valid() { after.lifts_marks_harmlessly_since(before) }
      proved require after.adds_only_known_labels_to(before)
    }
  }
}

// This opens any row, so it stays private to the rules.
fn opened<T>(row: Private<T>) -> read T {
  row.read(private_rows.read_as(row.owner)) else panic("a row's owner can read it")
}

// Whether `test` passes for the old and new records of each family that was edited. One that was
// added or erased isn't tested.
fn all_edited_families(before: State, after: State, test: pure fn(Family, Family) -> Bool) -> Bool {
  after.families.all_changes(before.families, (_, was, now) => match (was, now) {
    (some(old_row), some(new_row)) => test(opened(old_row), opened(new_row))
    else => true
  })
}

inline fn check_families_are_filed_by_id(before: State, after: State, edit tx: Tx) {
  holds =
    after.families.all_changes(before.families, (id, _, row) => row is none or row?.owner == id)
  kept = tx.keeps_rule("a family's record is filed under that family", holds)
  proved require kept
}

inline fn check_only_her_staff_change_records(before: State, after: State, edit tx: Tx) {
  holds = after.families.all_old_rows(before.families, row => works_with(before, tx, row.owner))
    and after.proposals.all_old_rows(before.proposals, row => works_with(before, tx, row.owner))
    and after.proposals.all_new_values(
      before.proposals,
      row => row.owner,
      id => works_with(before, tx, id),
    )
  kept = tx.keeps_rule("only her caseworker or an admin changes a family's records", holds)
  proved require kept
}

fn works_with(state: State, tx: Tx, family_id: Str) -> Bool {
  row = state.families.get(family_id) else return false
  tx.role >= Role.admin.rank or opened(row).caseworker == tx.user_id
}

inline fn check_papers_are_not_altered(before: State, after: State, edit tx: Tx) {
  holds = all_edited_families(before, after, (was, now) => {
    keeps_papers(was, now) or corrects_one_date(was, now)
  })

  kept = tx.keeps_rule("a paper and its scan are never altered, but for one date by itself", holds)
  proved require kept
}

fn keeps_papers(was: Family, now: Family) -> Bool {
  claim result == now.alters_no_paper_of(was)

  now.papers.all(paper => was.papers.has(paper) or was.paper(paper.id) is none)
    and was.scans.all((id, scan) => now.paper(id) is none or now.scans.get(id) == scan)
}

fn corrects_one_date(was: Family, now: Family) -> Bool {
  claim result == now.alters_only_a_date_of(was)

  if now.papers.size != was.papers.size or now != Family { ..was, papers: now.papers } {
    return false
  }

  var is_corrected = false
  for at, paper in now.papers {
    invariant is_corrected == any earlier in 0..at { now.papers[earlier] != was.papers[earlier] }

    if paper == was.papers[at] { continue }
    if is_corrected or paper != Paper { ..was.papers[at], expires: paper.expires } { return false }
    is_corrected = true
  }

  true
}

inline fn check_marks_are_recorded(before: State, after: State, edit tx: Tx) {
  holds = all_edited_families(before, after, (was, now) => marks.are_recorded(was, now))
  kept = tx.keeps_rule("a mark is recorded on the papers that it withholds, for good", holds)
  proved require kept
}

inline fn check_marks_are_lifted_alone(before: State, after: State, edit tx: Tx) {
  holds = all_edited_families(before, after, (was, now) => marks.are_not_lost(was, now))
  kept = tx.keeps_rule("a mark is lifted only by a change that does nothing else", holds)
  proved require kept
}

// A proposal starts without her consent, and stays with its family.
inline fn check_proposals_are_not_rewritten(before: State, after: State, edit tx: Tx) {
  holds = after.proposals.all_changes(before.proposals, (_, was, now) => match (was, now) {
    (none, some(row)) => opened(row).consent is none
    (some(old_row), some(new_row)) =>
      old_row.owner == new_row.owner and undoes_nothing(opened(old_row), opened(new_row))
    (_, none) => true
  })

  kept = tx.keeps_rule("consent follows a proposal, and neither is ever rewritten", holds)
  proved require kept
}

// Its terms and her consent are as they were, and a set that was closed stays closed.
fn undoes_nothing(was: Proposal, now: Proposal) -> Bool {
  was.withdrawal is none
    and now.terms == was.terms
    and (was.consent is none or now.consent == was.consent)
    and (now.stays_lapsed or not was.stays_lapsed)
}

inline fn check_consent_is_not_outdated(before: State, after: State, edit tx: Tx) {
  holds = after.proposals.all_changes(before.proposals, (_, was, now) => {
    row = now else return true
    if opened(row).consent is none
        or (was is some(old_row) and opened(old_row).consent is not none) {
      return true
    }

    family_row = after.families.get(row.owner) else return false
    not opened(row).terms.are_outdated(after.labels, opened(family_row))
  })

  kept = tx.keeps_rule("she consents to no set that shows a detail as milder than it is", holds)
  proved require kept
}

// None is edited, and one is removed only along with its family.
inline fn check_only_downloads_add_disclosures(before: State, after: State, edit tx: Tx) {
  holds = after.disclosures.all_changes(before.disclosures, ((family_id, donor, _), was, now) => {
    if now is some(row) {
      was is none and row.owner == family_id and donor == tx.user_id
    } else {
      not after.families.has(family_id)
    }
  })

  kept = tx.keeps_rule("only a donor's own download adds to what they've seen, and it stays", holds)
  proved require kept
}

inline fn check_disclosures_have_all_details(before: State, after: State, edit tx: Tx) {
  holds = after.disclosures.all_changes(before.disclosures, ((family_id, _, paper_id), _, now) => {
    row = now else return true
    family_row = after.families.get(family_id) else return false
    opened(family_row).paper(paper_id)?.exposes == opened(row).details
  })

  kept = tx.keeps_rule("a download is recorded with the details on its paper", holds)
  proved require kept
}

inline fn check_erasure_leaves_nothing(before: State, after: State, edit tx: Tx) {
  holds = after.families.all_changes(before.families, (id, _, now) => {
    now is not none
      or (after.proposals.count_by(it => it.family, id) == 0
        and after.disclosures.count_under(id) == 0)
  })

  kept = tx.keeps_rule("a family that's erased leaves no records behind", holds)
  proved require kept
}

inline fn check_list_is_changed_alone_by_admin(before: State, after: State, edit tx: Tx) {
  holds = after.labels.all_changes(before.labels, (_, _, _) => false)
    or (tx.role >= Role.admin.rank
      and after.families.all_changes(before.families, (_, _, _) => false)
      and changes_no_proposal(before, after)
      and after.disclosures.all_changes(before.disclosures, (_, _, _) => false))
  kept = tx.keeps_rule("only an admin changes the list, by a change that does nothing else", holds)
  proved require kept
}

inline fn check_ratings_are_changed_alone(before: State, after: State, edit tx: Tx) {
  holds = all_edited_families(before, after, (was, now) => {
    was.ratings == now.ratings
      or (now == Family { ..was, ratings: now.ratings } and changes_no_proposal(before, after))
  })

  kept = tx.keeps_rule("a rating is changed only by a change that does nothing else", holds)
  proved require kept
}

fn changes_no_proposal(before: State, after: State) -> Bool {
  after.proposals.all_changes(before.proposals, (_, _, _) => false)
}

spec fn State.justifies_proposals_since(self, before: State, now: Moment) -> Bool {
  every id: Text {
    if before.proposals.row(id) is none and @proposals.row(id) is some(row) { @justifies(row, now) }
  }
}

// The proposal is the right one for what's stored about its family and its donor.
spec fn State.justifies(self, row: Private<Proposal>, now: Moment) -> Bool {
  family_row = @families.row(row.owner) else return false
  terms = opened(row).terms
  records = Records {
    family_id: row.owner,
    family: opened(family_row),
    disclosures: @disclosures,
    labels: @labels,
    donor: terms.donor,
    now,
  }

  records.call_for(terms)
    and records.allow(terms)
    and records.bear_out(terms)
    and records.have_levels_of(terms)
}

// Wherever a mark has just been lifted, no proposal has changed and none of hers has lapsed. So
// each set that was open, to a donor or to her consent, still is.
spec fn State.lifts_marks_harmlessly_since(self, before: State) -> Bool {
  every id: Text {
    if before.families.row(id) is some(was)
        and @families.row(id) is some(row)
        and any detail in opened(was).private_details {
          not opened(row).private_details.has(detail)
        } {
      opened(row).lapses_no_set_of(opened(was)) and identical(@proposals, before.proposals)
    }
  }
}

spec fn State.adds_only_known_labels_to(self, before: State) -> Bool {
  every id: Text {
    if before.families.row(id) is some(was) and @families.row(id) is some(row) {
      vocabulary.adds_only_known(before.labels, opened(was), opened(row))
    }
  }
}
