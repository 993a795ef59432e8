// Who may do what. A handler takes one of these callers as its first parameter.
import json { Json }
import server/verbs

// The levels are saved with the accounts, so they can't be renumbered.
const reader_level = 1
const contributor_level = 2
const curator_level = 3

// Each role includes those with a lower level. Someone who has just joined has no access until an
// admin gives them a role.
pub table Role | level: Int {
  no_access    | 0
  reader       | reader_level
  contributor  | contributor_level
  curator      | curator_level
  admin        | 4
}

pub Role is Json

pub type Reader = verbs.HasRole<Text, reader_level>
pub type Contributor = verbs.HasRole<Text, contributor_level>
pub type Curator = verbs.HasRole<Text, curator_level>

pub fn Role.of_level(level: Int) -> Role {
  Role.all.first_where(role => role.level == level) else panic("only a Role's level is saved")
}
