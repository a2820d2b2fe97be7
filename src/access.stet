// Who may open a family's records. Handlers look inside rows only through these functions.
import error
import server/http { Staff }
import server/private_rows { Private, Reader }
import ./family { Family }
import ./proposal { Proposal }
import ./role { Role }
import ./state { State }

// A family's records, opened for someone who may work on them.
pub check Case { pub readonly family: Family, reader: Reader }

pub fn Case.id(self) -> Str { @reader.owner }

pub fn Case.open<T>(self, row: Private<T>) -> read T {
  row.read(@reader) else panic("the row was looked up by this family's id")
}

pub fn is_admin(caller: Staff<Text>) -> Bool { caller.role >= Role.admin.rank }

// Another caseworker's family gets 404, as if it didn't exist.
pub fn open_case(state: State, caller: Staff<Text>, id: Str) -> Case {
  claim if succeeds { result.reader.owner == id and state.holds(id, result.family) }
  claim if succeeds {
    result.family.caseworker == caller.id or caller.role >= Role.admin.rank
  }

  reader = private_rows.read_as(id)
  stored = error.found(state.families.get(id))
  family = error.found(stored.read(reader))
  if family.caseworker != caller.id and not is_admin(caller) { fail error.not_found() }
  Case { family, reader }
}

pub fn open_proposal(state: State, caller: Staff<Text>, id: Str) -> (Case, Proposal) {
  row = error.found(state.proposals.get(id))
  case = open_case(state, caller, row.owner)
  (case, case.open(row))
}
