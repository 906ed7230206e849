// Who may change which content. Only claims use this.
import ./content { Content, Place, record_at, wording_in }
import ./names { Tag }
import ./publication
import ./rights { Rights }
import ./state { State }

// Nobody finds their text changed by someone else. Only a writer touches the source text, and only
// a locale's translators touch its text, unless a producer deletes the record or the field. A
// discard may give someone else's text its published revision, if the words are the same.
pub spec fn spares_others_text(rights: Rights, before: State, after: State) -> Bool {
  every place: Place {
    every tag: Tag {
      wording_in(after.held_at(place), tag) == wording_in(before.held_at(place), tag)
        or (rights.is_producer and not has_place(after, place))
        or may_write(rights, after, place, tag)
        or ((rights.is_producer or rights.is_writer)
          and publication.is_restored(before, after, place)
          and has_same_words(before.held_at(place), after.held_at(place), tag))
    }
  }
}

pub spec fn may_write(rights: Rights, state: State, place: Place, tag: Tag) -> Bool {
  if state.types.row(place.0)?.source_locale == tag {
    rights.is_writer
  } else {
    rights.translates.has(tag)
  }
}

pub spec fn has_same_words(one: Content?, other: Content?, tag: Tag) -> Bool {
  wording_in(one, tag)?.text == wording_in(other, tag)?.text
}

pub spec fn has_place(state: State, place: Place) -> Bool {
  state.records.row(record_at(place)) is not none
    and state.types.row(place.0) is some(content_type)
    and any field in content_type.fields { field.name == place.1 }
}

pub spec fn is_fair_edit(rights: Rights, before: State, after: State) -> Bool {
  every place: Place {
    identical(before.contents.row(place), after.contents.row(place))
      or may_change(rights, before.held_at(place), after.held_at(place))
  }
}

pub spec fn may_change(rights: Rights, was: Content?, now: Content?) -> Bool {
  covers(rights, was, now) and covers(rights, now, was)
}

// Whether these rights cover each part of `one` that `other` doesn't have.
pub spec fn covers(rights: Rights, one: Content?, other: Content?) -> Bool {
  match one {
    none => true
    some(:fixed(_) | :regional(_)) => rights.is_producer or rights.is_writer
    some(:translatable(passage)) => every tag, wording in passage.wordings {
      wording_in(other, tag) == wording
        or if tag == passage.source_locale { rights.is_writer } else { rights.translates.has(tag) }
    }
  }
}

pub spec fn covers_words(rights: Rights, one: Content?, other: Content?) -> Bool {
  every tag: Tag {
    not has_others_words(rights, one, other, tag) and not has_others_words(rights, other, one, tag)
  }
}

// Whether `one` has words in this locale that `other` doesn't, and these rights don't cover them.
pub spec fn has_others_words(rights: Rights, one: Content?, other: Content?, tag: Tag) -> Bool {
  one is some(:translatable(passage))
    and passage.wordings.has(tag)
    and not has_same_words(one, other, tag)
    and not if tag == passage.source_locale { rights.is_writer } else { rights.translates.has(tag) }
}
