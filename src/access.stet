// Who may do what.
import json { Json }
import server/http
import server/verbs

// A member's account holds the level. Each role may do all that the staff below it may.
pub table Role | level: Int {
  candidate    | 0
  proctor      | 1
  examiner     | 2
  author       | 3
  admin        | 4
}

pub Role is Json

// A route's caller, who has at least that role.
pub type Proctor = verbs.HasRole<Text, 1>
pub type Examiner = verbs.HasRole<Text, 2>
pub type Author = verbs.HasRole<Text, 3>
pub type Admin = http.Staff<Text>
