// Who may do what. Every member of staff may read everything, so these are all about changes.
// Call them inside the change, so that a right can't be taken away between the check and the save.
import error
import ./names { Tag }
import ./state { State }

pub fn require_producer(state: State, member_id: Str) {
  if not state.rights_of(member_id).is_producer {
    fail error.forbidden("only a producer may do that", code: "not_a_producer")
  }
}

// Producers and writers both add records, and set the values that aren't translated.
pub fn require_editor(state: State, member_id: Str) {
  rights = state.rights_of(member_id)
  if not (rights.is_producer or rights.is_writer) {
    fail error.forbidden("only a producer or a writer may do that", code: "not_an_editor")
  }
}

pub fn require_translator(state: State, member_id: Str, locale: Tag) {
  if not state.rights_of(member_id).translates.has(locale) {
    fail error.forbidden("you don't translate into that locale", code: "not_your_locale")
  }
}
