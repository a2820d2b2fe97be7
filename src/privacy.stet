// Proves that a denial of access, and a donor's list, give nothing away. Nothing calls this code.
import error
import time { Date }
import server/http { SignedIn, Staff }
import server/private_rows { Private }
import server/saved_state { Tx }
import ./access
import ./family { Family }
import ./shares
import ./state { State }

// Each way in which a route opens a family's records.
pub type Opening =
  | read_family(caller: Staff<Text>, id: Text)
  | change_family(id: Text)
  | read_proposal(caller: Staff<Text>, id: Text)
  | change_proposal(id: Text)
  | download(id: Text, paper_id: Text)

fn open(state: State, tx: Tx, opening: Opening) {
  match opening {
    :read_family(caller, id) => _ = access.open_case(state, caller, id)
    :change_family(id) => _ = access.open_to_change(state, tx, id)
    :read_proposal(caller, id) => _ = access.open_proposal(state, caller, id)
    :change_proposal(id) => _ = access.open_proposal_to_change(state, tx, id)
    :download(id, paper_id) => _ = access.release(state, tx, id, paper_id)
  }
}

// Whatever is stored, someone who is denied gets the plain 404 that a made-up id would get.
pub fn denial_tells_nothing(state: State, tx: Tx, opening: Opening) -> ProofOnly<Bool>
    fails nothing {
  claim result

  open(state, tx, opening) catch denial { return proof_only(identical(denial, error.not_found())) }

  proof_only(true)
}

// A share that stays open looks the same whatever else the family's record has but its papers,
// such as her name, her marks and her ratings.
pub fn hidden_record_changes_no_entry(
  edit state: State,
  caller: SignedIn<Text>,
  id: Str,
  today: Date,
  family_id: Str,
  stored: Family,
  other: Family,
) -> ProofOnly<Bool> fails nothing {
  claim result

  state.families.put(family_id, Private(family_id, stored))
  before = shares.entry_for(state, caller, id, today) else return proof_only(true)
  first = access.open_share(state, caller, id, today) else return proof_only(false)
  prove if first.family_id == family_id { identical(first.record().papers, stored.papers) }
  state.families.put(family_id, Private(family_id, Family { ..other, papers: stored.papers }))
  after = shares.entry_for(state, caller, id, today) else return proof_only(true)
  second = access.open_share(state, caller, id, today) else return proof_only(false)

  // `first` and `second` are what the two entries were made from.
  prove first.family_id == second.family_id
  prove if first.family_id == family_id { identical(second.record().papers, stored.papers) }
  proof_only(before == after)
}
