// Who may do what.
import error
import json { Json }
import server/http
import server/saved_state { Tx }
import server/verbs
import ./sitting { Sitting }
import ./state { State }

// A member's account holds the level. Each role may do all that the staff below it may.
pub table Role | level: Int {
  candidate    | 0
  proctor      | 1
  examiner     | 2
  author       | 3
  admin        | 4
}

pub Role is Json

// A route's caller, who has at least that role.
pub type Proctor = verbs.HasRole<Text, 1>
pub type Examiner = verbs.HasRole<Text, 2>
pub type Author = verbs.HasRole<Text, 3>
pub type Admin = http.Staff<Text>

// Staff can see the right answers or the clocks' controls, so they can't sit an exam.
pub fn check_may_sit(level: Int) {
  if level != Role.candidate.level {
    fail error.forbidden("staff can't sit an exam", code: "is_staff")
  }
}

// A sitting whose clocks the caller may see. Another candidate's gets 404, as if it didn't exist.
pub fn visible_sitting(state: State, caller: http.SignedIn<Text>, id: Str) -> Sitting {
  sitting = error.found(state.sittings.get(id))
  if sitting.candidate != caller.id and caller.role < Role.proctor.level { fail error.not_found() }
  sitting
}

// A sitting whose result the caller may see, once it's released. Anyone else gets 404.
pub fn sitting_for_result(state: State, caller: http.SignedIn<Text>, id: Str) -> Sitting {
  sitting = error.found(state.sittings.get(id))
  if sitting.candidate != caller.id and not is_examiner(caller.role) { fail error.not_found() }
  sitting
}

// A sitting that the caller may sit.
pub fn own_sitting(state: State, caller: http.SignedIn<Text>, id: Str) -> Sitting {
  sitting_to_sit(state, caller.id, caller.role, id)
}

// The same inside a change, where the rules go by `tx` and not by the handler's caller.
pub fn own_sitting_to_change(state: State, tx: Tx, id: Str) -> Sitting {
  sitting_to_sit(state, tx.user_id, tx.role, id)
}

fn sitting_to_sit(state: State, member_id: Str, level: Int, id: Str) -> Sitting {
  claim if succeeds { result.candidate == member_id }

  check_may_sit(level)
  sitting = error.found(state.sittings.get(id))
  if sitting.candidate != member_id { fail error.not_found() }
  sitting
}

// A sitting that this change's user may run. Someone who was booked before they joined the staff
// can't run their own.
pub fn proctored_sitting(state: State, tx: Tx, id: Str) -> Sitting {
  sitting = error.found(state.sittings.get(id))
  if not is_proctor_of(tx, sitting) { fail error.forbidden("you can't proctor this sitting") }
  sitting
}

// The route's caller says this too, but the rules go by `tx`.
pub fn check_is_examiner(tx: Tx) {
  if not is_examiner(tx.role) { fail error.forbidden("only an examiner can do that") }
}

pub fn is_examiner(level: Int) -> Bool {
  claim result == (level > Role.proctor.level)

  level >= Role.examiner.level
}

pub fn is_admin(level: Int) -> Bool { level >= Role.admin.level }

pub fn is_proctor_of(tx: Tx, sitting: Sitting) -> Bool {
  // The rules and the routes both call this, so only this claim would notice a mistake in it.
  claim if result {
    tx.role > Role.candidate.level and tx.user_id != sitting.candidate
  }

  tx.role >= Role.proctor.level and tx.user_id != sitting.candidate
}
