// The stored data. state_rules.stet has the rules that every change to it follows.
part state_rules

import time { Date }
import server/private_rows { Private }
import server/saved_state { Tx }
import server/store { InMemory, Table }
import ./access
import ./disclosure { Disclosure }
import ./family { Family }
import ./level { LabelList }
import ./marks
import ./offer { Records }
import ./paper { Paper, date_in_pakistan }
import ./proposal { Proposal }
import ./role { Role }
import ./vocabulary
import ./withdrawals

// The owner of each `Private` row is the id of the family that it's about, so a row can only be
// opened through access.stet.
pub type State {
  pub families: Table<Text, Private<Family>, InMemory, FamilyIndexes> = Table(),
  pub proposals: Table<Text, Private<Proposal>, InMemory, ProposalIndexes> = Table(),
  // The key is the ids of the family, the donor and the paper.
  pub disclosures: Table<(Text, Text, Text), Private<Disclosure>> = Table(),
  pub labels: LabelList = Table(),
  // When each upload with an idempotency key was begun, until its file is saved. The key is the ids
  // of the uploader and the paper. A row outlasts its family, or a repeat would show the erasure.
  pub unfinished_uploads: Table<(Text, Text), Moment> = Table(),
  // This gives every download something to save, so none starts while the store can't save.
  pub downloads: Int = 0,
}

pub State is store.Tables

pub const database = saved_state.Database<State>.new()

pub data FamilyIndexes { caseworker: store.Index<Text> }

pub FamilyIndexes is store.Indexes<Text, Private<Family>> {
  fn add_keys(edit self, _id: Text, row: Private<Family>) {
    @caseworker.add(row.read_for_index(@caseworker).caseworker)
  }
}

pub data ProposalIndexes { family: store.Index<Text>, consented_for: store.Index<Text> }

pub ProposalIndexes is store.Indexes<Text, Private<Proposal>> {
  fn add_keys(edit self, _id: Text, row: Private<Proposal>) {
    @family.add(row.owner)
    proposal = row.read_for_index(@consented_for)
    if proposal.consent is not none and proposal.withdrawal is none {
      @consented_for.add(proposal.terms.donor)
    }
  }
}

// Whether this is the record that's stored for the family.
pub spec fn State.holds_family(self, id: Str, family: Family) -> Bool {
  @families.row(id) is some(row)
    and row.read(private_rows.read_as(id)) is some(stored)
    and identical(stored, family)
}

// Whether this is the proposal that's stored under `id`, and it's about that family.
pub spec fn State.holds_proposal(self, id: Str, family_id: Str, proposal: Proposal) -> Bool {
  @proposals.row(id) is some(row)
    and row.read(private_rows.read_as(family_id)) is some(stored)
    and identical(stored, proposal)
}

// Lets a claim in another module look inside a row, which code there can't do.
pub spec fn proposal_in(row: Private<Proposal>) -> Proposal { opened(row) }

pub spec fn State.is_valid(self) -> Bool {
  every id: Text {
    if @families.row(id) is some(row) { opened(row).is_valid() }
  }
}

pub proof fn new_state_is_valid() { claim State {}.is_valid() }

pub proof fn list_opens_and_closes_no_share(
  state: State,
  labels: LabelList,
  donor: Str,
  id: Str,
  today: Date,
) {
  claim access.is_shared(State { ..state, labels }, donor, id, today)
    == access.is_shared(state, donor, id, today)
}

pub fn State.erase_family(edit self, id: Str) {
  // A new table has to be listed here.
  State {
    families: _,
    proposals: _,
    disclosures: _,
    labels: _,
    unfinished_uploads: _,
    downloads: _,
  } = self

  @families.remove(id)
  proposal_ids = @proposals.all_with_key(it => it.family, id).keys()
  for done, proposal_id in proposal_ids {
    invariant every other: Text {
      if @proposals.row(other) is some(row) and row.owner == id { proposal_ids[done..].has(other) }
    }

    @proposals.remove(proposal_id)
  }

  _ = @disclosures.remove_range(:under(id))
}
