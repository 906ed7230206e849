// These tests break each rule in `State.rules` on purpose. The routes never do, so nothing else
// would notice if a rule were weakened or removed.

// Pat is a producer, and Wes is a writer.
fn studio() -> State {
  var state = State {}
  state.staff.put("pat", Rights { is_producer: true })
  state.staff.put("wes", Rights { is_writer: true })
  state.locales.put("en", Locale { fallbacks: [] })
  state
}

// Returns those whom the rules would let make this edit.
fn allowed_to(make_edit: fn(edit State)) -> List<Str> {
  before = studio()
  var after = copy before
  make_edit(edit after)
  ["pat", "wes", "stranger", ""].filter(user_id => {
    var tx = saved_state.fake_tx(user_id, Moment.epoch())
    saved_state.run_rules(before, after, edit tx)
    tx.broken_rule is none
  })
}

test "only a producer changes what people may do" {
  expect allowed_to(state => state.staff.put("wes", Rights { is_producer: true })) == ["pat"]
  expect allowed_to(state => state.staff.put("stranger", Rights { is_writer: true })) == ["pat"]
  expect allowed_to(state => state.staff.remove("wes")) == ["pat"]
}

test "only a producer changes the definitions" {
  expect allowed_to(state => state.locales.put("fr", Locale { fallbacks: ["en"] })) == ["pat"]
  expect allowed_to(state => state.types.put("npc", ContentType {
    source_locale: "en",
    fields: [],
  })) == ["pat"]

  expect allowed_to(state => state.locales.remove("en")) == ["pat"]
  expect allowed_to(state => state.markets.put("us", Market { locale: "en", country: "US" }))
    == ["pat"]
}

test "a producer can't give up their own right" {
  expect allowed_to(state => state.staff.put("pat", Rights { is_writer: true })).is_empty()
  expect allowed_to(state => state.staff.remove("pat")).is_empty()
}
