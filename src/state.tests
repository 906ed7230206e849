// These tests break each rule in `State.rules` on purpose. The routes never do, so nothing else
// would notice if a rule were weakened or removed.
import ./drafts
import ./passage { Ancestor, Passage }
import ./schema { Field }

const sword_name: Place = ("item", "name", "sword")

// Pat is a producer, Wes is a writer, and Tia translates into French. There's one item.
fn studio() -> State {
  var state = State {}
  state.staff.put("pat", Rights { is_producer: true })
  state.staff.put("wes", Rights { is_writer: true })
  state.locales.put("en", Locale { fallbacks: [] })
  state.staff.put("tia", Rights { translates: ["fr"] })
  state.types.put("item", ContentType {
    source_locale: "en",
    fields: [Field { name: "name", kind: :text, varies_by: :language }],
  })

  state.records.put(("item", "sword"), Record {})
  set_name(edit state, "Sword", ["fr"])
  state
}

fn set_name(edit state: State, source: Str, translated: [Tag], revision: Int = 1) {
  var name = Passage("en")
  name.write_source(source, revision)
  for at, locale in translated {
    name.translate(
      locale,
      "translated",
      Ancestor { locale: "en", revision },
      revision + at + 1,
    ) catch _ {
      panic("the sample was refused")
    }
  }

  state.contents.put(sword_name, Frozen.of(Content.translatable(name)))
}

fn allowed_to(make_edit: fn(edit State)) -> List<Text> { allowed_in(studio(), make_edit) }

// Returns those whom the rules would let make this edit.
fn allowed_in(before: State, make_edit: fn(edit State)) -> List<Text> {
  var after = copy before
  make_edit(edit after)
  people: List<Text> = ["pat", "wes", "tia", "stranger", ""]
  people.filter(user_id => {
    var tx = saved_state.fake_tx(user_id, Moment.epoch())
    saved_state.run_rules(before, after, edit tx)
    tx.broken_rule is none
  })
}

test "only a producer changes what people may do" {
  expect allowed_to(state => state.staff.put("wes", Rights { is_producer: true })) == ["pat"]
  expect allowed_to(state => state.staff.put("stranger", Rights { is_writer: true })) == ["pat"]
  expect allowed_to(state => state.staff.remove("wes")) == ["pat"]
}

test "only a producer changes the definitions" {
  expect allowed_to(state => state.locales.put("fr", Locale { fallbacks: ["en"] })) == ["pat"]
  expect allowed_to(state => state.types.put("npc", ContentType {
    source_locale: "en",
    fields: [],
  })) == ["pat"]

  expect allowed_to(state => state.locales.remove("en")) == ["pat"]
  expect allowed_to(state => state.markets.put("us", Market { locale: "en", country: "US" }))
    == ["pat"]
}

test "a producer can't give up their own right" {
  expect allowed_to(state => state.staff.put("pat", Rights { is_writer: true })).is_empty()
  expect allowed_to(state => state.staff.remove("pat")).is_empty()
}

test "producers and writers add records, and only producers delete them" {
  expect allowed_to(state => state.records.put(("item", "axe"), Record {})) == ["pat", "wes"]
  expect allowed_to(state => {
    state.records.remove(("item", "sword"))
    state.contents.remove(sword_name)
  }) == ["pat"]
}

test "people edit only the content that they have the right to" {
  expect allowed_to(state => set_name(edit state, "Blade", ["fr"])) == ["wes"]
  expect allowed_to(state => set_name(edit state, "Sword", [])) == ["tia"]
  expect allowed_to(state => set_name(edit state, "Sword", ["fr", "de"])).is_empty()
  expect allowed_to(state => state.contents.remove(sword_name)).is_empty()

  power = Frozen.of(Content.fixed(:integer(7)))
  expect allowed_to(state => state.contents.put(("item", "power", "sword"), power))
    == ["pat", "wes"]
}

test "with drafts, only a producer changes what's published" {
  sword: RecordKey = ("item", "sword")
  var current = studio()
  expect current.types.update("item", item => item.has_drafts = true)
  item = current.type_of(sword) else panic("the sword exists")
  var edited = copy current
  drafts.prepare_edit(edit edited, sword, item)

  expect allowed_in(current, state => set_name(edit state, "Blade", ["fr"])).is_empty()
  expect allowed_in(edited, state => set_name(edit state, "Blade", ["fr"])) == ["wes"]
  expect allowed_in(edited, state => state.set_aside.remove(sword_name)) == ["pat"]
  expect allowed_in(current, state => state.records.put(("item", "axe"), Record {})) == ["pat"]

  stage = each(Stage.edited, Stage.unpublished)
  expect allowed_in(current, state => state.records.put(sword, Record { stage })) == ["pat"]

  set_name(edit edited, "Blade", ["fr"])
  expect allowed_in(edited, state => state.records.put(sword, Record {})) == ["pat"]
}

test "a discard may bring back the revisions of other people's texts, but not their words" {
  sword: RecordKey = ("item", "sword")
  var edited = studio()
  expect edited.types.update("item", item => item.has_drafts = true)
  item = edited.type_of(sword) else panic("the sword exists")
  drafts.prepare_edit(edit edited, sword, item)

  set_name(edit edited, "Blade", ["fr"])
  expect allowed_in(edited, state => drafts.restore(edit state, sword, item)) == ["wes"]
  set_name(edit edited, "Sword", [])
  expect allowed_in(edited, state => drafts.restore(edit state, sword, item)) == ["tia"]
  set_name(edit edited, "Blade", [])
  expect allowed_in(edited, state => drafts.restore(edit state, sword, item)).is_empty()

  set_name(edit edited, "Sword", ["fr"], revision: 5)
  expect allowed_in(edited, state => drafts.restore(edit state, sword, item)) == ["pat", "wes"]

  // It has to be a whole discard, and of the revisions that are published.
  expect allowed_in(edited, state => set_name(edit state, "Sword", ["fr"])).is_empty()
  expect allowed_in(edited, state => {
    drafts.restore(edit state, sword, item)
    set_name(edit state, "Sword", ["fr"], revision: 9)
  }).is_empty()
}
