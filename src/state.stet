// The stored data, and the rules that every change to it follows.
import server/private_rows { Private }
import server/saved_state { Tx }
import server/store
import ./family { Family }

// The owner of each `Private` row is the id of the family that it's about, so a row can only be
// opened through access.stet.
pub type State { pub families: store.Table<Text, Private<Family>> = store.Table() }
pub State is store.Tables

pub const database = saved_state.Database<State>.new()

pub State is saved_state.Stored {
  keeps_members = true

  // This runs after every change, whichever route made it. If a rule is broken, nothing is saved.
  fn rules(before: State, after: State, edit tx: Tx) {
    State { families } = after  // A new table won't compile until it's listed here.

    is_filed =
      families.all_changes(before.families, (id, _, row) => row is none or row?.owner == id)
    tx.guard_rule("a family's record is filed under that family", is_filed)
  }
}
