// Who may do what. Every member of staff may read everything, so these are all about changes.
// Call them inside the change, so that a right can't be taken away between the check and the save.
import error
import ./state { State }

pub fn require_producer(state: State, member_id: Str) {
  if not state.rights_of(member_id).is_producer {
    fail error.forbidden("only a producer may do that", code: "not_a_producer")
  }
}
