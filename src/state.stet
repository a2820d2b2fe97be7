// The stored data, and the rules that every change to it follows.
import time { Date }
import server/private_rows { Private }
import server/saved_state { Tx }
import server/store { InMemory, Table }
import ./access
import ./disclosure { Disclosure }
import ./family { Family }
import ./level { LabelList }
import ./marks
import ./offer { Records }
import ./paper { Paper, date_in_pakistan }
import ./proposal { Proposal }
import ./role { Role }
import ./vocabulary
import ./withdrawals

// The owner of each `Private` row is the id of the family that it's about, so a row can only be
// opened through access.stet.
pub type State {
  pub families: Table<Text, Private<Family>, InMemory, FamilyIndexes> = Table(),
  pub proposals: Table<Text, Private<Proposal>, InMemory, ProposalIndexes> = Table(),
  // The key is the ids of the family, the donor and the paper.
  pub disclosures: Table<(Text, Text, Text), Private<Disclosure>> = Table(),
  pub labels: LabelList = Table(),
  // When each upload with an idempotency key was begun, until its file is saved. The key is the ids
  // of the uploader and the paper. A row outlasts its family, or a repeat would show the erasure.
  pub unfinished_uploads: Table<(Text, Text), Moment> = Table(),
  // This gives every download something to save, so none starts while the store can't save.
  pub downloads: Int = 0,
}

pub State is store.Tables

pub const database = saved_state.Database<State>.new()

pub data FamilyIndexes { caseworker: store.Index<Text> }

pub FamilyIndexes is store.Indexes<Text, Private<Family>> {
  fn add_keys(edit self, _id: Text, row: Private<Family>) {
    @caseworker.add(row.read_for_index(@caseworker).caseworker)
  }
}

pub data ProposalIndexes { family: store.Index<Text>, consented_for: store.Index<Text> }

pub ProposalIndexes is store.Indexes<Text, Private<Proposal>> {
  fn add_keys(edit self, _id: Text, row: Private<Proposal>) {
    @family.add(row.owner)
    proposal = row.read_for_index(@consented_for)
    if proposal.consent is not none and proposal.withdrawal is none {
      @consented_for.add(proposal.terms.donor)
    }
  }
}

// Whether this is the record that's stored for the family.
pub spec fn State.holds_family(self, id: Str, family: Family) -> Bool {
  @families.row(id) is some(row)
    and row.read(private_rows.read_as(id)) is some(stored)
    and identical(stored, family)
}

// Whether this is the proposal that's stored under `id`, and it's about that family.
pub spec fn State.holds_proposal(self, id: Str, family_id: Str, proposal: Proposal) -> Bool {
  @proposals.row(id) is some(row)
    and row.read(private_rows.read_as(family_id)) is some(stored)
    and identical(stored, proposal)
}

// Lets a claim in another module look inside a row, which code there can't do.
pub spec fn proposal_in(row: Private<Proposal>) -> Proposal { opened(row) }

pub spec fn State.is_valid(self) -> Bool {
  every id: Text {
    if @families.row(id) is some(row) { opened(row).is_valid() }
  }
}

pub proof fn new_state_is_valid() { claim State {}.is_valid() }

spec fn State.justifies_proposals_since(self, before: State, now: Moment) -> Bool {
  every id: Text {
    if before.proposals.row(id) is none and @proposals.row(id) is some(row) { @justifies(row, now) }
  }
}

// The proposal is the right one for what's stored about its family and its donor.
spec fn State.justifies(self, row: Private<Proposal>, now: Moment) -> Bool {
  family_row = @families.row(row.owner) else return false
  terms = opened(row).terms
  records = Records {
    family_id: row.owner,
    family: opened(family_row),
    disclosures: @disclosures,
    labels: @labels,
    donor: terms.donor,
    now,
  }

  records.call_for(terms)
    and records.allow(terms)
    and records.bear_out(terms)
    and records.have_levels_of(terms)
}

pub proof fn list_opens_and_closes_no_share(
  state: State,
  labels: LabelList,
  donor: Str,
  id: Str,
  today: Date,
) {
  claim access.is_shared(State { ..state, labels }, donor, id, today)
    == access.is_shared(state, donor, id, today)
}

// Wherever a mark has just been lifted, no proposal has changed and none of hers has lapsed. So
// each set that was open, to a donor or to her consent, still is.
spec fn State.lifts_marks_harmlessly_since(self, before: State) -> Bool {
  every id: Text {
    if before.families.row(id) is some(was)
        and @families.row(id) is some(row)
        and any detail in opened(was).private_details {
          not opened(row).private_details.has(detail)
        } {
      opened(row).lapses_no_set_of(opened(was)) and identical(@proposals, before.proposals)
    }
  }
}

spec fn State.adds_only_known_labels_to(self, before: State) -> Bool {
  every id: Text {
    if before.families.row(id) is some(was) and @families.row(id) is some(row) {
      vocabulary.adds_only_known(before.labels, opened(was), opened(row))
    }
  }
}

pub fn State.erase_family(edit self, id: Str) {
  // A new table has to be listed here.
  State {
    families: _,
    proposals: _,
    disclosures: _,
    labels: _,
    unfinished_uploads: _,
    downloads: _,
  } = self

  @families.remove(id)
  proposal_ids = @proposals.all_with_key(it => it.family, id).keys()
  for done, proposal_id in proposal_ids {
    invariant every other: Text {
      if @proposals.row(other) is some(row) and row.owner == id { proposal_ids[done..].has(other) }
    }

    @proposals.remove(proposal_id)
  }

  _ = @disclosures.remove_range(:under(id))
}

pub State is saved_state.Stored {
  keeps_members = true
  keeps_files = true

  // This runs after every change, whichever route made it. If a rule is broken, nothing is saved.
  fn rules(before: State, after: State, edit tx: Tx) {
    // A new table won't compile until it's listed here.
    State { families, proposals, disclosures, labels, unfinished_uploads: _, downloads: _ } = after

    is_filed =
      families.all_changes(before.families, (id, _, row) => row is none or row?.owner == id)
    kept_is_filed = tx.keeps_rule("a family's record is filed under that family", is_filed)
    proved require kept_is_filed

    by_own_staff = families.all_old_rows(before.families, row => works_with(before, tx, row.owner))
      and proposals.all_old_rows(before.proposals, row => works_with(before, tx, row.owner))
      and proposals.all_new_values(
        before.proposals,
        row => row.owner,
        id => works_with(before, tx, id),
      )
    kept_by_own_staff =
      tx.keeps_rule("only her caseworker or an admin changes a family's records", by_own_staff)
    proved require kept_by_own_staff

    papers_fixed = families.all_changes(before.families, (_, was, now) => match (was, now) {
      (some(old_row), some(new_row)) => keeps_papers(opened(old_row), opened(new_row))
        or corrects_one_date(opened(old_row), opened(new_row))
      else => true
    })

    kept_papers_fixed = tx.keeps_rule(
      "a paper and its scan are never altered, but for one date by itself",
      papers_fixed,
    )
    proved require kept_papers_fixed

    marks_kept = families.all_changes(before.families, (_, was, now) => match (was, now) {
      (some(old_row), some(new_row)) => marks.are_recorded(opened(old_row), opened(new_row))
      else => true
    })

    kept_marks =
      tx.keeps_rule("a mark is recorded on the papers that it withholds, for good", marks_kept)
    proved require kept_marks

    lifted_alone = families.all_changes(before.families, (_, was, now) => match (was, now) {
      (some(old_row), some(new_row)) => marks.are_not_lost(opened(old_row), opened(new_row))
      else => true
    })

    kept_lifted_alone =
      tx.keeps_rule("a mark is lifted only by a change that does nothing else", lifted_alone)
    proved require kept_lifted_alone

    in_order = proposals.all_changes(before.proposals, (_, was, now) => match (was, now) {
      (none, some(row)) => opened(row).consent is none
      (some(old_row), some(new_row)) =>
        old_row.owner == new_row.owner and moves_on(opened(old_row), opened(new_row))
      (_, none) => true
    })

    kept_in_order =
      tx.keeps_rule("consent follows a proposal, and neither is ever rewritten", in_order)
    proved require kept_in_order

    informed = proposals.all_changes(before.proposals, (_, was, now) => {
      row = now else return true
      if opened(row).consent is none
          or (was is some(old_row) and opened(old_row).consent is not none) {
        return true
      }

      family_row = families.get(row.owner) else return false
      not opened(row).terms.are_outdated(labels, opened(family_row))
    })

    kept_informed =
      tx.keeps_rule("she consents to no set that shows a detail as milder than it is", informed)
    proved require kept_informed

    true_record = disclosures.all_changes(before.disclosures, ((family_id, donor, _), was, now) => {
      if now is some(row) {
        was is none and row.owner == family_id and donor == tx.user_id
      } else {
        not families.has(family_id)
      }
    })

    kept_true_record = tx.keeps_rule(
      "only a donor's own download adds to what they've seen, and it stays",
      true_record,
    )
    proved require kept_true_record

    in_full = disclosures.all_changes(before.disclosures, ((family_id, _, paper_id), _, now) => {
      row = now else return true
      family_row = families.get(family_id) else return false
      opened(family_row).paper(paper_id)?.exposes == opened(row).details
    })

    kept_in_full = tx.keeps_rule("a download is recorded with the details on its paper", in_full)
    proved require kept_in_full

    nothing_left = families.all_changes(before.families, (id, _, now) => {
      now is not none
        or (proposals.count_by(it => it.family, id) == 0 and disclosures.count_under(id) == 0)
    })

    kept_nothing_left =
      tx.keeps_rule("a family that's erased leaves no records behind", nothing_left)
    proved require kept_nothing_left

    list_alone = labels.all_changes(before.labels, (_, _, _) => false)
      or (tx.role >= Role.admin.rank
        and families.all_changes(before.families, (_, _, _) => false)
        and proposals.all_changes(before.proposals, (_, _, _) => false)
        and disclosures.all_changes(before.disclosures, (_, _, _) => false))
    kept_list_alone = tx.keeps_rule(
      "only an admin changes the list, by a change that does nothing else",
      list_alone,
    )
    proved require kept_list_alone

    rated_alone = families.all_changes(before.families, (_, was, now) => match (was, now) {
      (some(old_row), some(new_row)) => opened(old_row).ratings == opened(new_row).ratings
        or (opened(new_row) == Family { ..opened(old_row), ratings: opened(new_row).ratings }
          and proposals.all_changes(before.proposals, (_, _, _) => false))
      else => true
    })

    kept_rated_alone =
      tx.keeps_rule("a rating is changed only by a change that does nothing else", rated_alone)
    proved require kept_rated_alone

    // The rest is only proved, and never runs.
    if not tx.skips_proof {
      proved require if before.is_valid() { after.is_valid() }
      proved require if before.is_valid() { after.justifies_proposals_since(before, tx.now) }
      proved require withdrawals.honors_withdrawals(before, after, tx.now)
      proved require withdrawals.honors_refusals(before, after, tx.now)
      proved require if before.is_valid() { after.lifts_marks_harmlessly_since(before) }
      proved require after.adds_only_known_labels_to(before)
    }
  }
}

// These helpers open any row, so they stay private to the rules.
fn opened<T>(row: Private<T>) -> read T {
  row.read(private_rows.read_as(row.owner)) else panic("a row's owner can read it")
}

fn works_with(state: State, tx: Tx, family_id: Str) -> Bool {
  row = state.families.get(family_id) else return false
  tx.role >= Role.admin.rank or opened(row).caseworker == tx.user_id
}

fn keeps_papers(was: Family, now: Family) -> Bool {
  claim result == now.alters_no_paper_of(was)

  now.papers.all(paper => was.papers.has(paper) or was.paper(paper.id) is none)
    and was.scans.all((id, scan) => now.paper(id) is none or now.scans.get(id) == scan)
}

fn corrects_one_date(was: Family, now: Family) -> Bool {
  claim result == now.alters_only_a_date_of(was)

  if now.papers.size != was.papers.size or now != Family { ..was, papers: now.papers } {
    return false
  }

  var is_corrected = false
  for at, paper in now.papers {
    invariant is_corrected == any earlier in 0..at { now.papers[earlier] != was.papers[earlier] }

    if paper == was.papers[at] { continue }
    if is_corrected or paper != Paper { ..was.papers[at], expires: paper.expires } { return false }
    is_corrected = true
  }

  true
}

fn moves_on(was: Proposal, now: Proposal) -> Bool {
  was.withdrawal is none
    and now.terms == was.terms
    and (was.consent is none or now.consent == was.consent)
    and (now.stays_lapsed or not was.stays_lapsed)
}
