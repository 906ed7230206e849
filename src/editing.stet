// Edits to the fields of a record. Each one checks the editor's rights, and is made inside a
// change, so a request's fields are all saved or none are.
import error
import json { Json, Tree }
import ./access
import ./authorship
import ./content { Content, Place, RecordKey, Regional, place_of, record_at, wording_in }
import ./drafts
import ./names { Country, Name, Tag }
import ./passage { Ancestor, Passage, Refusal }
import ./publication
import ./rights { Rights }
import ./schema { ContentType, Field }
import ./staleness
import ./state { State }
import ./validity
import ./values

const max_record_bytes = 10_000_000

// The field that's being edited, with what it holds now, and who edits it at which revision.
data Target {
  field: Field,
  source_locale: Tag,
  stored: Content?,
  rights: read Rights,
  revision: Int,
}

spec fn Target.can_hold(self, held: Content?) -> Bool {
  if held is some(it) { validity.fits(it, @field, @source_locale) } else { true }
}

// What every kind of edit keeps: the content's shape, other people's text, and staleness.
spec fn Target.may_become(self, updated: Content?) -> Bool {
  not @can_hold(@stored)
    or (@can_hold(updated)
      and authorship.may_change(@rights, @stored, updated)
      and staleness.is_tracked_in(@stored, updated))
}

// Sets source text, values that don't vary, and the defaults of regional fields.
pub fn set_fields(edit state: State, editor: Str, key: RecordKey, sent: Map<Text, Tree>) {
  access.require_editor(state, editor)
  edit_fields(edit state, editor, key, sent, (target, tree) => target.with_value(tree))
}

fn Target.with_value(self, sent: Tree) -> Content? {
  require @rights.is_producer or @rights.is_writer
  claim if succeeds { @may_become(result) }

  // The source text is what was sent. In a saved type, only text varies by language.
  claim if succeeds
      and @can_hold(@stored)
      and @field.varies_by is :language
      and @field.kind is :text {
    match wording_in(result, @source_locale) {
      some(saved) => sent is :text(text) and saved.text == text
      none => sent is :null
    }
  }

  value = values.read_value(@field.kind, sent)
  match @field.varies_by {
    :nothing => value.map(it => Content.fixed(it))
    :country => :regional(Regional { ..@regional(), default: value })
    :language => {
      if not @rights.is_writer {
        fail error.forbidden("only a writer may edit source text", code: "not_a_writer")
      }

      var passage = @passage()
      if value is some(:text(text)) {
        passage.write_source(text, @revision)
      } else {
        passage.remove(@source_locale)
      }

      :translatable(passage)
    }
  }
}

pub fn set_country_values(
  edit state: State,
  editor: Str,
  key: RecordKey,
  country: Country,
  sent: Map<Text, Tree>,
) {
  access.require_editor(state, editor)
  edit_fields(edit state, editor, key, sent, (target, tree) => target.with_value_in(country, tree))
}

fn Target.with_value_in(self, country: Country, sent: Tree) -> Content {
  require @rights.is_producer or @rights.is_writer
  claim if succeeds { @may_become(result) }

  if @field.varies_by is not :country {
    fail error.bad_request("doesn't vary by country", code: "not_regional")
  }

  var regional = @regional()
  match values.read_value(@field.kind, sent) {
    some(value) => regional.by_country[country] = value
    none => _ = regional.by_country.swap_remove(country)
  }

  :regional(regional)
}

// `from` is the locale that the translator worked from, if that isn't the source. They have to say
// which revision they read, or a translation of text that changed meanwhile would count as fresh.
pub data Translation is Json { text: Text, from: Tag? = none, from_revision: Int }

// A none removes the field's translation.
pub fn set_translations(
  edit state: State,
  translator: Str,
  key: RecordKey,
  locale: Tag,
  sent: Map<Text, Translation?>,
) {
  access.require_translator(state, translator, locale)
  edit_fields(edit state, translator, key, sent, (target, translation) => {
    target.with_translation(locale, translation)
  })
}

fn Target.with_translation(self, locale: Tag, sent: Translation?) -> Content {
  require @rights.translates.has(locale)
  claim if succeeds { @may_become(result) }

  // It descends from the very text that the translator says they read.
  claim if succeeds {
    match wording_in(result, locale) {
      some(saved) => sent is some(translation)
        and saved.text == translation.text
        and not saved.text.bytes.has(0)
        and saved.lineage.last() is some(parent)
        and parent.locale == (translation.from else @source_locale)
        and parent.revision == translation.from_revision
      none => sent is none
    }
  }

  if @field.varies_by is not :language {
    fail error.bad_request("doesn't vary by language", code: "not_translatable")
  }

  if locale == @source_locale { fail explain(:source_locale) }

  var passage = @passage()
  if sent is some(Translation { text, from, from_revision }) {
    original = Ancestor { locale: from else @source_locale, revision: from_revision }
    checked_text = values.read_text(text)
    passage.translate(locale, checked_text, original, @revision) catch e { fail explain(e) }
  } else {
    passage.remove(locale)
  }

  :translatable(passage)
}

fn explain(refusal: Refusal) -> error.Error {
  match refusal {
    :source_locale =>
      error.forbidden("that's the source text, which isn't a translation", code: "source_locale")
    :no_original => error.conflict("there's no text to translate from", code: "no_original")
    :original_changed =>
      error.conflict("the text that you translated has changed", code: "original_changed")
    :original_stale =>
      error.conflict("the text that you translated is stale", code: "original_stale")
    :circular =>
      error.conflict("the text that you translated descends from this one", code: "circular")
  }
}

// Replaces each field that's named in `sent` with what `edited` returns for it.
fn edit_fields<T>(
  edit state: State,
  editor: Str,
  key: RecordKey,
  sent: Map<Text, T>,
  edited: fn(Target, T) -> Content? fails error.Error,
) {
  claim if succeeds and validity.is_valid(old state) {
    validity.is_valid(state)
      and authorship.is_fair_edit((old state).rights_of(editor), old state, state)
      and staleness.is_tracked(old state, state)
      and publication.is_edit_of(key, old state, state)
  }

  claim every other: RecordKey {
    (state.records.row(other) is none) == ((old state).records.row(other) is none)
  }

  content_type = state.type_of(key) else fail error.not_found()
  rights = state.rights_of(editor)
  state.last_revision += 1
  for name, input in sent {
    // No field is edited twice.
    invariant every place: Place {
      if _rest.has(place.1) {
        identical(state.contents.row(place), (old state).contents.row(place))
      }
    }

    invariant if validity.is_valid(old state) {
      validity.is_valid(state)
        and authorship.is_fair_edit(rights, old state, state)
        and staleness.is_tracked(old state, state)
        and publication.is_edit_of(key, old state, state)
    }

    field = content_type.field(name) else fail error.with_field(
      error.bad_request("there's no such field", code: "unknown_field"),
      name,
    )

    place = place_of(key, field.name)
    target = Target {
      field,
      source_locale: content_type.source_locale,
      stored: state.contents.get(place).map(it => it.value),
      rights,
      revision: state.last_revision,
    }

    prove identical(target.stored, (old state).held_at(place))
    prove if validity.is_valid(old state) { target.can_hold(target.stored) }
    updated = edited(target, input) catch e { fail error.with_field(e, name) }
    prove target.may_become(updated)
    kept = if updated is some(content) and not content.is_empty() { updated } else { none }
    if kept == target.stored { continue }

    drafts.prepare_edit(edit state, key, content_type)
    if kept is some(content) {
      state.contents.put(place, Frozen.of(content))
    } else {
      state.contents.remove(place)
    }

    prove target.may_become(state.held_at(place))
  }

  if weight_of(state, key, content_type) > max_record_bytes {
    fail error.conflict("a record can hold at most {max_record_bytes} bytes", code: "over_quota")
  }
}

fn weight_of(state: State, key: RecordKey, content_type: ContentType) -> Int {
  content_type.fields.sum(field => state.content_of(key, field.name)?.weight() else 0)
}

fn Target.regional(self) -> Regional {
  match @stored {
    none => Regional {}
    some(:regional(regional)) => regional
    else => panic("a field's content has to fit its definition")
  }
}

fn Target.passage(self) -> Passage {
  match @stored {
    none => Passage(@source_locale)
    some(:translatable(passage)) => passage
    else => panic("a field's content has to fit its definition")
  }
}

// Other records may still refer to it. They're then treated as referring to a withheld one.
pub fn remove_record(edit state: State, key: RecordKey) {
  claim if succeeds { state.records.row(key) is none }
  claim every place: Place {
    identical(state.contents.row(place), (old state).contents.row(place))
      or (record_at(place) == key and state.contents.row(place) is none)
  }

  content_type = state.type_of(key) else fail error.not_found()
  for field in content_type.fields {
    place = place_of(key, field.name)
    state.contents.remove(place)
    state.set_aside.remove(place)
  }

  state.records.remove(key)
}
