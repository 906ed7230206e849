// What a change may do to which translations are stale. Only claims use this.
import ./content { Content, Place, wording_in }
import ./names { Tag }
import ./publication
import ./state { State }

// A translation of words that the writer has since replaced never passes for fresh. A discard
// replaces the translations too, with those that were published beside the words it brings back.
pub proof fn source_edits_are_noticed(before: State, after: State) {
  require is_tracked_or_restored(before, after)
  claim every place: Place {
    if after.held_at(place) is some(:translatable(passage))
        and not publication.is_restored(before, after, place)
        and passage.wordings.get(passage.source_locale)?.text
          != wording_in(before.held_at(place), passage.source_locale)?.text {
      every tag, _ in passage.wordings { passage.is_stale(tag) == (tag != passage.source_locale) }
    }
  }
}

pub spec fn is_tracked(before: State, after: State) -> Bool {
  every place: Place {
    identical(before.contents.row(place), after.contents.row(place))
      or is_tracked_in(before.held_at(place), after.held_at(place))
  }
}

// A discard is the one exception, since its texts are just as stale as the published ones.
pub spec fn is_tracked_or_restored(before: State, after: State) -> Bool {
  is_tracked(before, after) or every place: Place {
    identical(before.contents.row(place), after.contents.row(place))
      or publication.is_restored(before, after, place)
  }
}

// A text that was just saved is fresh, and is the only one of its field that changed. Any other is
// stale exactly if it already was, or if one that it descends from was replaced or removed.
pub spec fn is_tracked_in(was: Content?, now: Content?) -> Bool {
  some(:translatable(passage)) = now else return true
  every tag, wording in passage.wordings {
    if is_changed(was, now, tag) {
      not passage.is_stale(tag)
        and every other: Tag { other == tag or not is_changed(was, now, other) }
    } else {
      was_stale = was is some(:translatable(earlier)) and earlier.is_stale(tag)
      passage.is_stale(tag)
        == (was_stale or any ancestor in wording.lineage { is_changed(was, now, ancestor.locale) })
    }
  }
}

spec fn is_changed(was: Content?, now: Content?, tag: Tag) -> Bool {
  wording_in(was, tag) != wording_in(now, tag)
}
