// Who may do what. A handler's first parameter is one of these callers.
import error
import json { Json }
import server/http
import server/saved_state { Tx }
import server/verbs

// A role includes the rights of those with a lower rank. The ranks are saved with the accounts.
pub table Role | rank: Int {
  laboratory   | 0
  geologist    | 1
  senior       | 2
  admin        | 3
}

pub Role is Json

pub type Geologist = verbs.HasRole<Text, 1>
pub type Senior = verbs.HasRole<Text, 2>
pub type Admin = http.Staff<Text>

pub fn Role.of_rank(rank: Int) -> Role {
  Role.all.first_where(role => role.rank == rank) else panic("every account is given a Role")
}

// The proofs of `State.rules` can't see a handler's caller, so a change begins by testing its role.
pub fn require_role(tx: Tx, least: Role) {
  if tx.role < least.rank { fail error.forbidden() }
}

// The one right that higher roles don't include. A geologist knows which samples are controls, so
// may not report their grades.
pub check Laboratory { pub caller: http.SignedIn<Text> }

pub Laboratory is verbs.Caller<Text> {
  checks = ["laboratory"]
  fn admit(take by: http.SignedIn<Text>, _given: (), edit _tx: verbs.NoDatabase) -> Laboratory {
    if by.role != Role.laboratory.rank { fail error.forbidden("Only a laboratory may do this.") }
    Laboratory { caller: by }
  }
}
