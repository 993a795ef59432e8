// Who may do what. A handler takes one of these callers as its first parameter.
import json { Json }
import server/http { SignedIn }

// The levels are saved with the accounts, so they can't be renumbered.
const reader_level = 1
const contributor_level = 2
const curator_level = 3

// Each role includes those with a lower level. Someone who has just joined has no access until an
// admin gives them a role.
pub table Role | level: Int {
  no_access    | 0
  reader       | reader_level
  contributor  | contributor_level
  curator      | curator_level
  admin        | 4
}

pub Role is Json

// Someone whose role is at least `least`. Only the kinds of route in routes.stet can supply one.
pub check HasRole<least> { pub caller: SignedIn<Text> }

pub fn HasRole.of(take caller: SignedIn<Text>) -> HasRole<least> {
  require caller.role >= least

  HasRole { caller }
}

pub type Reader = HasRole<reader_level>
pub type Contributor = HasRole<contributor_level>
pub type Curator = HasRole<curator_level>

pub fn Role.of_level(level: Int) -> Role {
  Role.all.first_where(role => role.level == level) else panic("only a Role's level is saved")
}
