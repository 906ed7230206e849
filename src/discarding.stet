// Discarding a draft, which makes it the same as its record's published copy again.
import error
import ./access
import ./content { RecordKey }
import ./drafts
import ./schema { ContentType }
import ./state { Rights, State }

pub fn discard(edit state: State, editor: Str, key: RecordKey, version: Int) {
  access.require_editor(state, editor)
  record = error.found(state.records.get(key))
  content_type = state.types.get(key.0) else panic("a type that has records can't be deleted")
  if not content_type.has_drafts {
    fail error.conflict("its type has no drafts", code: "no_drafts")
  }

  if record.version != version {
    fail error.conflict("that isn't its current version", code: "draft_changed")
  }

  match record.stage {
    :unpublished => fail error.conflict("it has no published copy", code: "not_published")
    :published => {}
    :edited => {
      check_words(state, state.rights_of(editor), key, content_type)
      drafts.restore(edit state, key, content_type)
    }
  }
}

// A discard is no way to change words that its caller couldn't edit.
fn check_words(state: State, rights: Rights, key: RecordKey, content_type: ContentType) {
  for field in content_type.fields {
    place = (key.0, field.name, key.1)
    (draft, published) = (state.contents.get(place), state.set_aside.get(place))
    locale = rights.barred_locale(draft, published) else continue
    refusal = if locale == content_type.source_locale {
      error.forbidden("only a writer may discard a change to source text", code: "not_a_writer")
    } else {
      error.forbidden("only its translator may discard a translation", code: "not_your_locale")
    }

    fail error.with_field(refusal, field.name)
  }
}
