// Compares the server with a plain model, over random edits. The model is written from the spec
// and NOTES.md, and calls none of the server's code. It marks translations stale as each edit is
// made, where the server works that out from their revisions. It keeps published copies in a second
// model, and finds a publish's losses by comparing what each market gets before and after.
import json { Json, Tree }
import random { Rng }
import server/scenarios { TestClient, anonymous, kill, start }
import ./studio {
  add_locales_and_markets, add_record, hire, log_in, set_fields, set_in_country, with_server,
}

const type_names = ["item", "quest"]
const keys = ["item/a", "item/b", "quest/a", "quest/b"]
const tags = ["en", "fr", "fr-CA", "de"]
const countries = ["US", "FR", "CA"]
const market_names = ["us", "france", "quebec", "germany"]

// Each field's name, its kind and what it varies by.
const shapes = [
  ("title", "text", "language"),
  ("body", "text", "language"),
  ("note", "text", "language"),
  ("hint", "text", "language"),
  ("links", "references", "country"),
  ("price", "integer", "country"),
  ("parts", "references", "nothing"),
]

data Rule is Json {
  name: Text,
  kind: Text,
  varies_by: Text,
  is_required: Bool,
  may_fall_back: Bool,
  may_serve_stale: Bool,
  group: Text?,
}

data Definition is Json { source_locale: Text, fields: List<Rule>, has_drafts: Bool }
data Market is Json { locale: Text, country: Text }
data Line { text: Text, from: Text = "", is_stale: Bool = false }

// As a game client reads it.
data Served is Json {
  id: Text,
  fields: Map<Text, Tree> = Map(),
  locales: Map<Text, Text> = Map(),
  stale: List<Text> = [],
}

// A value, and its locale, its country, "default" or "fixed".
data Found { value: Tree, origin: Text, is_stale: Bool = false }

data Model {
  types: Map<Text, Definition> = Map(),
  chains: Map<Text, List<Text>> = Map(),
  markets: Map<Text, Market> = Map(),
  records: Set<Text> = Set(),
  lines: Map<(Text, Text, Text), Line> = Map(),   // by record, field and locale
  values: Map<(Text, Text, Text), Tree> = Map(),  // by record, field and country, or "" for all
}

fn type_in(key: Str) -> Str { key.cut('/').0 }

fn id_in(key: Str) -> Str { key.cut('/').1 else panic("a key has an id") }

fn references_in(value: Tree) -> List<Text> {
  :list(items) = value else return []
  items.map(item => Text(item.as_text() else panic("a reference is a text")))
}

fn references_to(others: [Text]) -> Tree { :list(others.map(key => Tree.text(key))) }

fn Model.rules(self, key: Str) -> List<Rule> { @types[type_in(key)].fields }

fn Model.source(self, key: Str) -> Text { @types[type_in(key)].source_locale }

fn Model.line(self, key: Str, field: Str, tag: Str) -> Line? { @lines.get((key, field, tag)) }

fn Model.is_written(self, key: Str, field: Str) -> Bool {
  @line(key, field, @source(key)) is not none
}

fn Model.replace_line(edit self, key: Str, field: Str, tag: Str, line: Line?) {
  if @line(key, field, tag) == line { return }
  if line is some(new) {
    @lines[(key, field, tag)] = new
  } else {
    _ = @lines.swap_remove((key, field, tag))
  }

  var changed: List<Text> = [tag]
  for _ in tags {
    for other in tags {
      if edit @lines.get((key, field, other)) is some(child)
          and changed.has(child.from)
          and other != tag {
        child.is_stale = true
        changed.push(other)
      }
    }
  }
}

fn Model.set_value(edit self, key: Str, rule: Rule, country: Str, value: Tree) {
  if rule.varies_by == "language" {
    @replace_line(key, rule.name, @source(key), value.as_text().map(text => Line { text }))
  } else if value is :null {
    _ = @values.swap_remove((key, rule.name, country))
  } else {
    @values[(key, rule.name, country)] = value
  }
}

// These two ask `is_meant` about each record's key and field that holds something.
fn Model.has_content(self, is_meant: fn(Str, Str) -> Bool) -> Bool {
  (@lines.keys() + @values.keys()).any(((key, field, _)) => is_meant(key, field))
}

fn Model.forget_content(edit self, is_meant: fn(Str, Str) -> Bool) {
  @lines.retain(((key, field, _), _) => not is_meant(key, field))
  @values.retain(((key, field, _), _) => not is_meant(key, field))
}

// Everything that one record holds.
fn Model.part(self, key: Str) -> Model {
  var part = Model { lines: @lines, values: @values }
  part.forget_content((other, _) => other != key)
  if @records.has(key) { part.records.add(key) }
  part
}

fn Model.remove(edit self, key: Str) {
  _ = @records.swap_remove(key)
  @forget_content((other, _) => other == key)
}

fn Model.copy_record(edit self, from: Model, key: Str) {
  @remove(key)
  part = from.part(key)
  @records.add_all(part.records)
  for place, line in part.lines { @lines[place] = line }
  for place, value in part.values { @values[place] = value }
}

// The same definitions, with another model's records.
fn Model.with_records_of(self, other: Model) -> Model {
  Model { ..self, records: other.records, lines: other.lines, values: other.values }
}

fn Model.has_drafts(self, key: Str) -> Bool { @types[type_in(key)].has_drafts }

fn Model.may_translate(self, key: Str, field: Str, tag: Str, from: Str) -> Bool {
  if from == tag { return false }
  parent = @line(key, field, from) else return false
  not parent.is_stale and (from == @source(key) or @may_translate(key, field, tag, parent.from))
}

fn Model.may_define(self, type_name: Str, new: Definition) -> Bool {
  current = @types.get(type_name) else return true
  current.fields.all(rule => {
    if not @has_content((key, field) => type_in(key) == type_name and field == rule.name) {
      return true
    }

    kept = new.fields.first_where(other => other.name == rule.name) else return false
    (kept.kind, kept.varies_by) == (rule.kind, rule.varies_by)
      and (rule.varies_by != "language" or new.source_locale == current.source_locale)
  })
}

fn Model.usable(self, key: Str, rule: Rule, tag: Str, own: Str) -> Bool {
  line = @line(key, rule.name, tag) else return false
  @is_written(key, rule.name)
    and (tag == own or rule.may_fall_back)
    and (rule.may_serve_stale or not line.is_stale)
}

fn Model.locale_of(self, key: Str, rule: Rule, own: Str) -> Text? {
  together = @rules(key).filter(other => {
    (other == rule or (rule.group is not none and other.group == rule.group))
      and @is_written(key, other.name)
  })

  for is_last_resort in [false, true] {
    for tag in [Text(own)] + @chains[own] {
      lacking = together.filter(other => not @usable(key, other, tag, own))
      if lacking.is_empty()
          or (is_last_resort
            and lacking != together
            and lacking.all(other => not other.is_required)) {
        return if @usable(key, rule, tag, own) { tag } else { none }
      }
    }
  }

  none
}

fn Model.find(self, key: Str, rule: Rule, market: Market) -> Found? {
  if rule.varies_by == "language" {
    tag = try @locale_of(key, rule, market.locale)
    line = @line(key, rule.name, tag) else panic("a usable line exists")
    return Found { value: :text(line.text), origin: tag, is_stale: line.is_stale }
  }

  if @values.get((key, rule.name, market.country)) is some(value) {
    return Found { value, origin: market.country }
  }

  if not rule.may_fall_back { return none }
  origin = if rule.varies_by == "country" { "default" } else { "fixed" }
  Found { value: try @values.get((key, rule.name, "")), origin }
}

fn Model.available(self, market: Market) -> List<Text> {
  var left = @records.keys().sorted()
  for _ in keys {
    left = left.filter(key => @rules(key).all(rule => {
      not rule.is_required
        or (@find(key, rule, market) is some(found)
          and references_in(found.value).all(other => left.has(other)))
    }))
  }

  left
}

fn Model.served(self, key: Str, market: Market, available: [Text]) -> Served {
  var served = Served { id: id_in(key) }
  for rule in @rules(key) {
    found = @find(key, rule, market) else continue
    served.fields[rule.name] = if rule.kind == "references" {
      references_to(references_in(found.value).filter(other => available.has(other)))
    } else {
      found.value
    }

    if rule.varies_by == "language" { served.locales[rule.name] = found.origin }
    if found.is_stale { served.stale.push(rule.name) }
  }

  served
}

data Issue is Json {
  field: Text,
  cause: Text,
  withholds_record: Bool,
  served_from: Text? = none,
  references: List<Text>? = none,
}

data Gap is Json { record: Text, status: Text, issues: List<Issue> }
data Counts is Json { complete: Int, partial: Int, withheld: Int }

// Why the market doesn't get a fresh value of its own. An optional field that isn't in use is fine.
fn Model.cause(self, key: Str, rule: Rule, market: Market) -> Text? {
  if @find(key, rule, market) is some(found)
      and not found.is_stale
      and [market.locale, market.country, "fixed"].has(found.origin) {
    return none
  }

  if @is_written(key, rule.name) {
    own = @line(key, rule.name, market.locale) else return "untranslated"
    return if own.is_stale { "stale" } else { "held_by_group" }
  }

  has_values = @values.keys().any(((other, field, _)) => other == key and field == rule.name)
  if not rule.is_required and not has_values { return none }
  if rule.varies_by == "country" { "no_country_value" } else { "empty" }
}

fn Model.gap(self, key: Str, market: Market, available: [Text]) -> Gap {
  var issues = List<Issue>()
  for rule in @rules(key) {
    found = @find(key, rule, market)
    if @cause(key, rule, market) is some(cause) {
      withholds_record = rule.is_required and found is none
      issues.push(Issue { field: rule.name, cause, withholds_record, served_from: found?.origin })
    }

    lost = references_in(found?.value else continue).filter(other => not available.has(other))
    if not lost.is_empty() {
      issues.push(Issue {
        field: rule.name,
        cause: "unavailable_reference",
        withholds_record: rule.is_required,
        references: lost,
      })
    }
  }

  status = if issues.is_empty() { "complete" } else { "partial" }
  Gap { record: key, status: if available.has(key) { status } else { "withheld" }, issues }
}

fn count(gaps: [Gap]) -> Counts {
  Counts {
    complete: gaps.count(gap => gap.status == "complete"),
    partial: gaps.count(gap => gap.status == "partial"),
    withheld: gaps.count(gap => gap.status == "withheld"),
  }
}

data Job is Json { source: Line, translation: Line? }
data Work is Json { record: Text, fields: Map<Text, Job> = Map() }

fn Model.work(self, tag: Str) -> List<Work> {
  @records.keys().sorted().filter_map(key => {
    var work = Work { record: key }
    for rule in @rules(key) {
      source = @line(key, rule.name, @source(key)) else continue
      translation = @line(key, rule.name, tag)
      if translation?.is_stale != false { work.fields[rule.name] = Job { source, translation } }
    }

    if work.fields.is_empty() { none } else { some(work) }
  })
}

// Someone who may discard drafts, with some of the rights to their texts.
data Editor { client: TestClient, is_writer: Bool, translates: List<Text> }

// Makes each random edit to both the server and the model. Ada has every right.
type Trial {
  ada: TestClient,
  editors: List<Editor>,
  rng: Rng,
  model: Model = Model {},   // the definitions and the drafts
  copies: Model = Model {},  // the published copies, and nothing else
  pending: Set<Text> = Set(),
  versions: Map<Text, List<Int>> = Map(),  // all that each key has shown, with the current one last
  edited: Set<Text> = Set(),               // keys that have changed since they showed a version
}

fn Trial.public(self) -> Model { @model.with_records_of(@copies) }

fn Trial.one_in(edit self, chances: Int) -> Bool { @rng.below(chances) == 0 }

fn Trial.pick(edit self, choices: [Str]) -> Text { choices[@rng.below(choices.size)] }

// About half of a record's fields, in any order.
fn Trial.pick_rules(edit self, key: Str) -> List<Rule> {
  var picked = List<Rule>()
  for rule in @model.rules(key) {
    if @one_in(2) { picked.push(rule) }
  }

  @rng.shuffle(edit picked)
  picked
}

// Now and then this drops a field, reshapes one or changes the source locale.
fn Trial.define_type(edit self, type_name: Str) {
  var fields = List<Rule>()
  for shape in shapes {
    if @one_in(40) { continue }
    (_, kind, varies_by) = if @one_in(30) { shapes[@rng.below(shapes.size)] } else { shape }
    is_text = varies_by == "language"
    fields.push(Rule {
      name: shape.0,
      kind,
      varies_by,
      is_required: @one_in(3),
      may_fall_back: varies_by == "nothing" or not @one_in(5),
      may_serve_stale: is_text and @one_in(4),
      group: if is_text and not @one_in(4) { @pick(["card", "card", "tip"]) } else { none },
    })
  }

  var new = Definition { source_locale: @pick(tags), fields, has_drafts: not @one_in(3) }
  if not @one_in(8) and @model.types.get(type_name) is some(current) {
    new.source_locale = current.source_locale
  }

  var sent = json.object().put("source_locale", new.source_locale).put("fields", new.fields)
  if @one_in(4) {
    new.has_drafts = @model.types.get(type_name)?.has_drafts else false
  } else {
    sent = sent.put("has_drafts", new.has_drafts)
  }

  reply = @ada.put("/types/{type_name}", sent.finish())
  if not (@model.may_define(type_name, new) and @public().may_define(type_name, new)) {
    expect studio.refusal(reply) == "409 has_content"
  } else if not new.has_drafts and @pending.any(key => type_in(key) == type_name) {
    expect studio.refusal(reply) == "409 has_pending"
  } else {
    expect reply.status() == if @model.types.has(type_name) { 200 } else { 201 }
    expect reply.body == json.encode(new)
    @model.types[type_name] = new
  }
}

fn Trial.delete_field(edit self, type_name: Str, name: Str) {
  exists = @model.types[type_name].fields.any(rule => rule.name == name)
  expect @ada.delete("/types/{type_name}/fields/{name}").status() == if exists { 204 } else { 404 }
  @model.types[type_name].fields.retain(rule => rule.name != name)
  @model.forget_content((key, field) => type_in(key) == type_name and field == name)
  @copies.forget_content((key, field) => type_in(key) == type_name and field == name)
}

fn Trial.define_chain(edit self, tag: Str) {
  var fallbacks = List<Text>()
  for other in tags {
    if other != tag and not @one_in(4) { fallbacks.push(other) }
  }

  @rng.shuffle(edit fallbacks)
  expect @ada.put("/locales/{tag}", json.object().put("fallbacks", fallbacks).finish()).status()
    == 200
  @model.chains[tag] = fallbacks
}

fn Trial.define_market(edit self, name: Str) {
  market = Market { locale: @pick(tags), country: @pick(countries) }
  expect @ada.put("/markets/{name}", json.encode(market)).status() == 200
  @model.markets[name] = market
}

fn Trial.draw_value(edit self, key: Str, rule: Rule) -> Tree {
  if @one_in(8) { return :null }
  if rule.kind == "text" { return :text("{key} {rule.name} {@rng.below(2)}") }
  if rule.kind == "integer" { return :number(json.Number.from_int(@rng.below(1_000))) }

  var others = List<Text>()
  for other in keys {
    if @one_in(5) { others.push(other) }
  }

  if @one_in(10) { others.push("item/missing") }
  references_to(others)
}

// Gives these fields new values in the model, and returns them for one request to send.
fn Trial.draw_values(edit self, key: Str, rules: [Rule], country: Str = "") -> Text {
  var sent = Map<Text, Tree>()
  for rule in rules {
    value: Tree = if country != "" and @one_in(3) { :null } else { @draw_value(key, rule) }
    @model.set_value(key, rule, country, value)
    sent[rule.name] = value
  }

  json.encode(sent)
}

fn Trial.write(edit self, key: Str, rules: [Rule]) {
  sent = @draw_values(key, rules)
  expect set_fields(@ada, key, sent).status() == 204
}

fn Trial.write_in(edit self, key: Str, rules: [Rule], country: Str) {
  sent = @draw_values(key, rules.filter(rule => rule.varies_by == "country"), country)
  expect set_in_country(@ada, key, country, sent).status() == 204
}

data Translation is Json { text: Text, from: Text, from_revision: Int }

// Translates or clears each field in one request, which saves all of them or none.
fn Trial.translate(edit self, key: Str, rules: [Rule], tag: Str, originals: [Str]) {
  var sent = Map<Text, Translation?>(), status = 204
  for rule in rules.filter(it => it.varies_by == "language") {
    sent[rule.name] = none
    from = @pick(originals)
    may_translate = @model.may_translate(key, rule.name, tag, from)
    if @one_in(8) or (not may_translate and @one_in(2)) { continue }

    var from_revision = 0
    if @model.line(key, rule.name, from) is not none and not @one_in(20) {
      from_revision = studio.revision_of(@ada, key, rule.name, from)
    }

    if not may_translate or from_revision == 0 { status = 409 }
    text = "{key} {rule.name} {tag} {@rng.below(2)}"
    sent[rule.name] = Translation { text, from, from_revision }
  }

  if tag == @model.source(key) and not sent.is_empty() { status = 403 }
  expect set_fields(@ada, "{key}/translations/{tag}", json.encode(sent)).status() == status
  if status != 204 { return }

  for field, saved in sent {
    @model.replace_line(key, field, tag, saved.map(it => Line { text: it.text, from: it.from }))
  }
}

fn Trial.create(edit self, key: Str, rules: [Rule]) {
  sent = @draw_values(key, rules)
  expect add_record(@ada, key, sent).status() == 201
  @model.records.add(key)
}

fn Trial.delete(edit self, key: Str) {
  expect @ada.delete("/records/{key}").status() == 204
  @model.remove(key)
  @copies.remove(key)
  _ = @pending.swap_remove(key)
}

// Call this after each edit, with what the record held before it.
fn Trial.note_edit(edit self, key: Str, was: Model) {
  if @model.part(key) == was { return }

  @edited.add(key)
  if @model.has_drafts(key) { @pending.add(key) } else { @copies.copy_record(@model, key) }
}

data Draft is Json { record: Text, version: Int }
data Order is Json { publish: List<Draft> = [], withdraw: List<Text> = [], allow_losses: Bool }
data Loss is Json { market: Text, record: Text }

fn Trial.is_current(self, draft: Draft) -> Bool {
  @versions.get(draft.record)?.last() == draft.version
}

// Now and then this names a record that's missing or has no drafts, or an earlier version.
fn Trial.draw_order(edit self) -> Order {
  var order = Order { allow_losses: @one_in(4) }
  for key in keys {
    is_fit = @model.records.has(key) and @model.has_drafts(key)
    if not @one_in(if is_fit { 2 } else { 12 }) { continue }

    shown: List<Int> = @versions.get(key) else [0]
    at = if @one_in(8) { @rng.below(shown.size) } else { shown.size - 1 }
    if @one_in(4) {
      order.withdraw.push(key)
    } else {
      order.publish.push(Draft { record: key, version: shown[at] })
    }
  }

  order
}

fn Trial.refusal_of(self, order: Order) -> Text? {
  named = order.publish.map(draft => draft.record) + order.withdraw
  if named.is_empty() { return "400 bad_count" }
  if not named.all(key => @model.records.has(key)) { return "404 not_found" }
  if not named.all(key => @model.has_drafts(key)) { return "409 no_drafts" }
  if not order.publish.all(draft => @is_current(draft)) { return "409 draft_changed" }
  none
}

fn Trial.publish(edit self, order: Order) {
  reply = @ada.post("/publish", json.encode(order))
  if @refusal_of(order) is some(refusal) {
    expect studio.refusal(reply) == refusal
    return
  }

  var copies = copy @copies, losses = List<Loss>()
  for draft in order.publish { copies.copy_record(@model, draft.record) }
  for key in order.withdraw { copies.remove(key) }
  for name in @model.markets.keys().sorted() {
    kept = @model.with_records_of(copies).available(@model.markets[name]) + order.withdraw
    for key in @public().available(@model.markets[name]) {
      if not kept.has(key) { losses.push(Loss { market: name, record: key }) }
    }
  }

  if not losses.is_empty() and not order.allow_losses {
    expect studio.refusal(reply) == "409 would_withhold"
    expect reply.int_at("loss_count") == losses.size
    expect reply.json_at("losses") == json.encode(losses)
    return
  }

  expect reply.status() == 204
  @copies = copies
  for draft in order.publish { _ = @pending.swap_remove(draft.record) }
  @pending.extend(order.withdraw)
}

// The locales in which a discard would change words of this field that the editor couldn't edit.
fn Trial.others_words(self, key: Str, rule: Rule, editor: Editor) -> List<Text> {
  tags.map(tag => Text(tag)).filter(tag => {
    may_edit = if tag == @model.source(key) { editor.is_writer } else { editor.translates.has(tag) }
    not may_edit
      and @model.line(key, rule.name, tag)?.text != @copies.line(key, rule.name, tag)?.text
  })
}

// This prefers a pending record, and now and then names an earlier version.
fn Trial.discard(edit self, any_key: Str) {
  pending = @pending.keys()
  key = if pending.is_empty() or @one_in(4) {
    Text(any_key)
  } else {
    pending[@rng.below(pending.size)]
  }

  shown: List<Int> = @versions.get(key) else [0]
  version = shown[if @one_in(8) { @rng.below(shown.size) } else { shown.size - 1 }]
  editor = @editors[@rng.below(@editors.size)]
  reply = studio.send_discard(editor.client, key, version)
  in_the_way = @model.rules(key).filter(rule => not @others_words(key, rule, editor).is_empty())
  if not @model.has_drafts(key) {
    expect studio.refusal(reply) == "409 no_drafts"
  } else if not @is_current(Draft { record: key, version }) {
    expect studio.refusal(reply) == "409 draft_changed"
  } else if not @copies.records.has(key) {
    expect studio.refusal(reply) == "409 not_published"
  } else if in_the_way.first() is some(first) {
    locales = Set.of(in_the_way.flat_map(rule => @others_words(key, rule, editor))).keys().sorted()
    expect reply.status() == 403 and reply.text_at("field") == first.name
    expect reply.json_at("locales") == json.encode(locales)
  } else {
    expect reply.status() == 204
    @model.copy_record(@copies, key)
    if @pending.has(key) { @edited.add(key) }
    _ = @pending.swap_remove(key)
  }
}

// Starts from records that are mostly translated, since random edits alone would seldom get there.
fn Trial.fill(edit self) {
  for type_name in type_names { @define_type(type_name) }
  for tag in tags { @define_chain(tag) }
  for name in market_names { @define_market(name) }
  for key in keys {
    (rules, source) = (@model.rules(key), @model.source(key))
    @create(key, rules)
    for country in countries { @write_in(key, rules, country) }

    order = tags.sorted_by(tag => tag != source)
    for at in 1..order.size { @translate(key, rules, order[at], originals: order[..at]) }
    @note_edit(key, was: Model {})
  }

  @compare_versions()
  for key in @pending.keys() {
    draft = Draft { record: key, version: @versions[key][0] }
    if not @one_in(8) { @publish(Order { publish: [draft], allow_losses: false }) }
  }
}

fn Trial.step(edit self) {
  key = @pick(keys)
  rules = @pick_rules(key)
  was = @model.part(key)
  if not @model.records.has(key) {
    @create(key, rules)
    return @note_edit(key, was)
  }

  match @rng.below(32) {
    0..=2 => return @define_type(type_in(key))
    3 => return @delete_field(type_in(key), shapes[@rng.below(shapes.size)].0)
    4 => return @define_chain(@pick(tags))
    5 => return @define_market(@pick(market_names))
    6 => return @delete(key)
    7..=9 => @write(key, rules)
    10..=12 => @write_in(key, rules, @pick(countries))
    13..=19 => @translate(key, rules, @pick(tags), originals: tags)
    20..=23 => return @discard(key)
    else => return @publish(@draw_order())
  }

  @note_edit(key, was)
}

// Follows `next` to the last page, and returns the items that all of them have under `name`.
fn read_pages<T: Json + Owned>(client: TestClient, path: Str, name: Str) -> List<T> {
  var items = List<T>(), page = client.get(path)
  loop {
    items.append(json.decode<List<T>>(page.json_at(name)))
    if not page.body.contains(`"next":`) { return items }
    page = client.get("{path}&after={page.text_at("next")}")
  }
}

fn compare_content(model: Model, client: TestClient, path: Str, market: Market, limit: Int) {
  available = model.available(market)
  for type_name in type_names {
    expect read_pages<Served>(client, "{path}/{type_name}?limit={limit}", "records")
      == available
        .filter(key => type_in(key) == type_name)
        .map(key => model.served(key, market, available))
  }

  for key in keys {
    reply = client.get("{path}/{key}")
    if available.has(key) {
      expect reply.body == json.encode(model.served(key, market, available))
    } else {
      expect reply.status() == 404
    }
  }
}

fn compare_report(model: Model, client: TestClient, path: Str, market: Market) {
  available = model.available(market)
  gaps = model.records.keys().sorted().map(key => model.gap(key, market, available))
  withheld = gaps.filter(gap => gap.status == "withheld")
  expect withheld == gaps.filter(gap => gap.issues.any(issue => issue.withholds_record))

  expect read_pages<Gap>(client, path, "gaps") == gaps.filter(gap => gap.status != "complete")
  expect read_pages<Gap>(client, "{path}&only_withheld=true", "gaps") == withheld

  report = client.get(path)
  expect report.json_at("is_ready") == "{withheld.is_empty()}"
  expect report.json_at("total") == json.encode(count(gaps))
  for type_name in type_names {
    expect report.json_at("types.{type_name}")
      == json.encode(count(gaps.filter(gap => type_in(gap.record) == type_name)))
  }
}

// A version stays the same until the draft changes, and is then one that the key has never shown.
fn Trial.compare_versions(edit self) {
  for key in @model.records.keys().filter(it => @model.has_drafts(it)) {
    version = studio.version_of(@ada, key)
    if @edited.has(key) {
      expect not @versions.get_or_insert(key, []).has(version)
      @versions[key].push(version)
      _ = @edited.swap_remove(key)
    }

    expect @is_current(Draft { record: key, version })
  }
}

data Pending is Json { record: Text, version: Int, is_published: Bool }

fn Trial.compare(edit self) {
  limit = 1 + @rng.below(keys.size)
  for name, market in @model.markets {
    compare_content(@public(), anonymous(), "/content/{name}", market, limit)
    compare_content(@model, @ada, "/preview/{name}", market, limit)

    report = "/markets/{name}/readiness?limit={limit}"
    compare_report(@public(), @ada, report, market)
    compare_report(@model, @ada, "{report}&drafts=true", market)
  }

  @compare_versions()
  expect read_pages<Pending>(@ada, "/drafts?limit={limit}", "records")
    == @pending.keys().sorted().map(key => Pending {
      record: key,
      version: studio.version_of(@ada, key),
      is_published: @copies.records.has(key),
    })

  for tag in tags {
    expect read_pages<Work>(@ada, "/locales/{tag}/work?limit={limit}", "records")
      == @model.work(tag)
  }
}

test "the server agrees with a plain model" (seed: u32) with scenarios {
  set_time_limit(120s)
  with_server(() => {
    pat = log_in("pat")
    add_locales_and_markets(pat)
    every_right = `{"is_producer":true,"is_writer":true,"translates":["en","fr","fr-CA","de"]}`
    ada = hire(pat, "ada", every_right)
    wes = hire(pat, "wes", `{"is_writer":true,"translates":["fr"]}`)
    editors: List<Editor> = [
      Editor { client: ada, is_writer: true, translates: tags.map(tag => Text(tag)) },
      Editor { client: wes, is_writer: true, translates: ["fr"] },
      Editor { client: pat, is_writer: false, translates: [] },
    ]

    var trial = Trial { ada, editors, rng: random.new(seed) }
    trial.fill()
    for _ in 0..48 {
      trial.step()
      trial.compare()
    }

    kill()
    start([])
    trial.compare()
  })
}
