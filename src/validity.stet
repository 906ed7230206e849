// What's true of the saved data at all times. `State.rules` has every route prove that it keeps
// this true, so nothing here runs.
import ./content { Content, RecordKey, Value }
import ./names { Name, Tag }
import ./state { State }

pub spec fn is_valid(state: State) -> Bool {
  named_locales_exist(state) and records_have_types(state)
}

pub proof fn new_state_is_valid() { claim is_valid(State {}) }

spec fn named_locales_exist(state: State) -> Bool {
  every tag: Tag { state.locales.row(tag) is not none or is_unused(state, tag) }
}

pub spec fn is_unused(state: State, tag: Tag) -> Bool {
  in_no_chain = every other: Tag {
    if state.locales.row(other) is some(locale) { not locale.fallbacks.has(tag) }
  }

  in_no_market = every name: Name { state.markets.row(name)?.locale != tag }
  in_no_type = every name: Name { state.types.row(name)?.source_locale != tag }
  in_no_rights = every id: Text {
    if state.staff.row(id) is some(rights) { not rights.translates.has(tag) }
  }

  in_no_chain and in_no_market and in_no_type and in_no_rights
}

spec fn records_have_types(state: State) -> Bool {
  every key: RecordKey {
    if state.records.row(key) is not none { state.types.row(key.0) is not none }
  }
}
