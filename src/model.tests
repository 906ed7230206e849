// Compares the server with a plain model, over random edits. The model is written from the spec
// and NOTES.md, and calls none of the server's code. It marks translations stale as each edit is
// made, where the server works that out from their revisions.
import json { Json, Tree }
import random { Rng }
import server/scenarios { TestClient, anonymous, kill, start }
import ./studio {
  add_locales_and_markets, add_record, hire, log_in, set_fields, set_in_country, translation,
  with_server,
}

const ids = ["a", "b", "c"]
const tags = ["en", "fr", "fr-CA", "de"]
const text_fields = ["title", "body", "note"]
const markets = [("us", "en", "US"), ("france", "fr", "FR"), ("quebec", "fr-CA", "CA")]

data Rule is Json {
  name: Text,
  kind: Text = "text",
  varies_by: Text = "language",
  is_required: Bool = false,
  may_fall_back: Bool = true,
  may_serve_stale: Bool = false,
  group: Text? = none,
}

data Line { text: Text, from: Text = "", is_stale: Bool = false }

// As a game client reads it.
data Served is Json {
  id: Text,
  fields: Map<Text, Tree> = Map(),
  locales: Map<Text, Text> = Map(),
  stale: List<Text> = [],
}

data Model {
  rules: List<Rule> = [],
  chains: Map<Text, List<Text>> = Map(),
  lines: Map<(Text, Text, Text), Line> = Map(),  // by record, field and locale
  links: Map<(Text, Text), List<Text>> = Map(),  // by record and country, or "" for the default
}

fn Model.line(self, id: Str, field: Str, tag: Str) -> Line? { @lines.get((id, field, tag)) }

fn Model.replace_line(edit self, id: Str, field: Str, tag: Str, line: Line?) {
  if @line(id, field, tag) == line { return }
  if line is some(new) {
    @lines[(id, field, tag)] = new
  } else {
    _ = @lines.swap_remove((id, field, tag))
  }

  var changed: List<Text> = [tag]
  for _ in tags {
    for other in tags {
      if edit @lines.get((id, field, other)) is some(child)
          and changed.has(child.from)
          and other != tag {
        child.is_stale = true
        changed.push(other)
      }
    }
  }
}

fn Model.may_translate(self, id: Str, field: Str, tag: Str, from: Str) -> Bool {
  if from == tag { return false }
  parent = @line(id, field, from) else return false
  not parent.is_stale and (from == "en" or @may_translate(id, field, tag, parent.from))
}

fn Model.usable(self, id: Str, rule: Rule, tag: Str, own: Str) -> Bool {
  line = @line(id, rule.name, tag) else return false
  @line(id, rule.name, "en") is not none
    and (tag == own or rule.may_fall_back)
    and (rule.may_serve_stale or not line.is_stale)
}

fn Model.locale_of(self, id: Str, rule: Rule, own: Str) -> Text? {
  together = @rules.filter(other => {
    (other == rule or (rule.group is not none and other.group == rule.group))
      and @line(id, other.name, "en") is not none
  })

  for is_last_resort in [false, true] {
    for tag in [Text(own)] + @chains[own] {
      lacking = together.filter(other => not @usable(id, other, tag, own))
      if lacking.is_empty()
          or (is_last_resort
            and lacking != together
            and lacking.all(other => not other.is_required)) {
        return if @usable(id, rule, tag, own) { tag } else { none }
      }
    }
  }

  none
}

fn Model.links_of(self, id: Str, rule: Rule, country: Str) -> List<Text>? {
  @links.get((id, country)) else if rule.may_fall_back { @links.get((id, "")) } else { none }
}

fn Model.available(self, own: Str, country: Str) -> List<Text> {
  var left = ids.map(id => Text(id))
  for _ in ids {
    left = left.filter(id => @rules.all(rule => {
      if not rule.is_required { return true }
      if rule.kind == "text" { return @locale_of(id, rule, own) is not none }
      @links_of(id, rule, country) is some(others) and others.all(other => left.has(other))
    }))
  }

  left
}

fn references(others: [Text]) -> Tree { :list(others.map(id => Tree.text("thing/{id}"))) }

fn Model.served(self, own: Str, country: Str) -> List<Served> {
  available = @available(own, country)
  available.map(id => {
    var served = Served { id }
    for rule in @rules {
      if rule.kind == "text" {
        tag = @locale_of(id, rule, own) else continue
        line = @line(id, rule.name, tag) else panic("a usable line exists")
        served.fields[rule.name] = :text(line.text)
        served.locales[rule.name] = tag
        if line.is_stale { served.stale.push(rule.name) }
      } else if @links_of(id, rule, country) is some(others) {
        served.fields[rule.name] = references(others.filter(other => available.has(other)))
      }
    }

    served
  })
}

// Makes each random edit to both the server and the model. Ada has every right.
type Trial { ada: TestClient, rng: Rng, model: Model = Model {} }

fn Trial.one_in(edit self, chances: Int) -> Bool { @rng.below(chances) == 0 }

fn Trial.pick(edit self, choices: [Str]) -> Text { choices[@rng.below(choices.size)] }

fn Trial.define_type(edit self) {
  @model.rules.clear()
  for name in text_fields {
    @model.rules.push(Rule {
      name,
      is_required: @one_in(2),
      may_fall_back: not @one_in(5),
      may_serve_stale: @one_in(4),
      group: if @one_in(3) { none } else { "card" },
    })
  }

  @model.rules.push(Rule {
    name: "links",
    kind: "references",
    varies_by: "country",
    is_required: @one_in(2),
    may_fall_back: not @one_in(5),
  })

  sent = json.object().put("source_locale", "en").put("fields", @model.rules).finish()
  expect @ada.put("/types/thing", sent).status() is 200 | 201
}

fn Trial.define_chain(edit self, tag: Str) {
  var fallbacks = List<Text>()
  for other in tags {
    if other != tag and not @one_in(4) { fallbacks.push(other) }
  }

  @rng.shuffle(edit fallbacks)
  expect @ada.put("/locales/{tag}", json.object().put("fallbacks", fallbacks).finish()).status()
    == 200
  @model.chains[tag] = fallbacks
}

fn Trial.write(edit self, id: Str, field: Str) {
  text = "{id} {field} {@rng.below(2)}"
  expect set_fields(@ada, "thing/{id}", json.object().put(field, text).finish()).status() == 204
  @model.replace_line(id, field, "en", Line { text })
}

fn Trial.translate(edit self, id: Str, field: Str, tag: Str, from: Str) {
  text = "{id} {field} {tag} {@rng.below(2)}"
  revision = if @model.line(id, field, from) is none {
    0
  } else {
    studio.revision_of(@ada, "thing/{id}", field, from)
  }

  reply =
    set_fields(@ada, "thing/{id}/translations/{tag}", translation(field, text, from, revision))
  is_allowed = @model.may_translate(id, field, tag, from)
  expect reply.status() == if is_allowed { 204 } else { 409 }
  if is_allowed { @model.replace_line(id, field, tag, Line { text, from }) }
}

fn Trial.clear(edit self, id: Str, field: Str, tag: Str) {
  path = if tag == "en" { "thing/{id}" } else { "thing/{id}/translations/{tag}" }
  expect set_fields(@ada, path, "\{\"{field}\":null}").status() == 204
  @model.replace_line(id, field, tag, none)
}

fn Trial.link(edit self, id: Str, country: Str) {
  var others = List<Text>()
  for other in ids {
    if @one_in(3) { others.push(other) }
  }

  if @one_in(8) { others.push("missing") }

  sent = "\{\"links\":{references(others).json()}}"
  reply = if country == "" {
    set_fields(@ada, "thing/{id}", sent)
  } else {
    set_in_country(@ada, "thing/{id}", country, sent)
  }

  expect reply.status() == 204
  @model.links[(id, country)] = others
}

// Starts from records that are mostly translated, since random edits alone would seldom get there.
fn Trial.fill(edit self) {
  @define_type()
  for tag in tags { @define_chain(tag) }
  for id in ids {
    expect add_record(@ada, "thing/{id}", "\{}").status() == 201
    @link(id, "")
    for field in text_fields {
      @write(id, field)
      for at in 1..tags.size { @translate(id, field, tags[at], from: tags[@rng.below(at)]) }
    }
  }
}

fn Trial.step(edit self) {
  (id, field) = (@pick(ids), @pick(text_fields))
  match @rng.below(12) {
    0 | 1 => @define_type()
    2 => @define_chain(@pick(tags))
    3 | 4 => @write(id, field)
    5 => @clear(id, field, @pick(tags))
    6 => @link(id, @pick(["", "US", "FR", "CA"]))
    else => @translate(id, field, @pick(tags[1..]), from: @pick(tags))
  }
}

fn Trial.compare(self) {
  for (market, tag, country) in markets {
    expected = @model.served(tag, country)
    expect anonymous().get("/content/{market}/thing").json_at("records") == json.encode(expected)

    report = @ada.get("/markets/{market}/readiness?only_withheld=true")
    withheld = ids.filter(id => not expected.any(served => served.id == id))
    expect report.int_at("total.withheld") == withheld.size
    for at, id in withheld {
      expect report.text_at("gaps.{at}.record") == "thing/{id}"
      expect report.json_at("gaps.{at}.issues").contains(`"withholds_record":true`)
    }
  }
}

test "the server agrees with a plain model" (seed: u32) with scenarios {
  set_time_limit(120s)
  with_server(() => {
    pat = log_in("pat")
    add_locales_and_markets(pat)
    ada = hire(pat, "ada", `{"is_producer":true,"is_writer":true,"translates":["fr","fr-CA","de"]}`)
    var trial = Trial { ada, rng: random.new(seed) }
    trial.fill()
    for _ in 0..30 {
      trial.step()
      trial.compare()
    }

    kill()
    start([])
    trial.compare()
  })
}
