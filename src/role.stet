// The kinds of people who sign in.
import json { Json }

// `rank` is the role that server/members stores. A higher rank may do all that a lower one may,
// except that only a donor can be sent papers.
pub table Role | rank: Int {
  donor        | 0
  caseworker   | 1
  admin        | 2
}

pub Role is Json

pub fn Role.of_rank(rank: Int) -> Role {
  Role.all.first_where(role => role.rank == rank) else panic("every stored rank is a Role's")
}
