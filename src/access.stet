// Who may do what.
import json { Json }
import server/verbs

// Each role may do all that the ones before it may. Someone who has only signed up is an applicant.
pub table Role | rank: Int {
  applicant    | 0
  member       | 1
  helper       | 2
  manager      | 3
}

pub Role is Json

pub fn Role.of_rank(rank: Int) -> Role {
  Role.all.first_where(role => role.rank == rank) else panic("accounts only get a Role's rank")
}

pub type Member = verbs.HasRole<Text, 1>
pub type Helper = verbs.HasRole<Text, 2>
pub type Manager = verbs.HasRole<Text, 3>
