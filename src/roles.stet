// Who may do what. A handler takes one of these callers as its first parameter.
import json { Json }
import server/http { Request, SignedIn }
import server/verbs
import ./parameters

// The levels are saved with the accounts, so they can't be renumbered.
const reader_level = 1
const contributor_level = 2
const curator_level = 3

// Each role includes those with a lower level. Someone who has just joined has no access until an
// admin gives them a role.
pub table Role | level: Int {
  no_access    | 0
  reader       | reader_level
  contributor  | contributor_level
  curator      | curator_level
  admin        | 4
}

pub Role is Json

// Someone whose role is at least `least`. Every route of the library takes one, so this is also
// where their query parameters are checked, after the role and before the handler's inputs.
pub check HasRole<least> { pub caller: SignedIn<Text> }

pub HasRole<least> is verbs.Caller<Text> {
  checks = []
  role = least

  fn enter(_by: SignedIn<Text>, request: Request) { parameters.check(request) }

  fn admit(take by: SignedIn<Text>, _given: (), edit _tx: verbs.NoDatabase) -> HasRole<least> {
    HasRole { caller: by }
  }
}

pub fn HasRole.of(take caller: SignedIn<Text>) -> HasRole<least> {
  require caller.role >= least

  HasRole { caller }
}

pub type Reader = HasRole<reader_level>
pub type Contributor = HasRole<contributor_level>
pub type Curator = HasRole<curator_level>

pub fn Role.of_level(level: Int) -> Role {
  Role.all.first_where(role => role.level == level) else panic("only a Role's level is saved")
}
