// What each of the studio's people may do, and which changes to content that covers.
import ./authorship
import ./content { Content, thawed }
import ./names { Tag }

// Nobody has a right that isn't listed here.
pub data Rights { is_producer: Bool = false, is_writer: Bool = false, translates: List<Tag> = [] }

// Whether these rights cover each part of `one` that `other` doesn't have.
pub fn Rights.covers_difference(self, one: Frozen<Content>?, other: Frozen<Content>?) -> Bool {
  claim result == authorship.covers(self, thawed(one), thawed(other))

  match one {
    none => true
    some(:fixed(_) | :regional(_)) => @is_producer or @is_writer
    some(:translatable(passage)) => passage.wordings.all((locale, wording) => {
      is_kept = other is some(:translatable(kept)) and kept.wordings.get(locale) == wording
      is_kept or @may_write_in(locale, passage.source_locale)
    })
  }
}

// Whether they cover each text whose words differ between the two, whatever its revisions are.
pub fn Rights.covers_words(self, one: Frozen<Content>?, other: Frozen<Content>?) -> Bool {
  claim result == authorship.covers_words(self, thawed(one), thawed(other))

  @others_words(one, other).is_empty()
}

fn Rights.may_write_in(self, locale: Tag, source_locale: Tag) -> Bool {
  if locale == source_locale { @is_writer } else { @translates.has(locale) }
}

// Returns the locales in which the two have different words, and these rights can't edit them.
// Those of `one` come first, in the order that it stores them. A locale may be listed twice.
pub fn Rights.others_words(self, one: Frozen<Content>?, other: Frozen<Content>?) -> List<Tag> {
  @others_words_in(one, other) + @others_words_in(other, one)
}

// Looks only at the locales that `one` has.
fn Rights.others_words_in(self, one: Frozen<Content>?, other: Frozen<Content>?) -> List<Tag> {
  claim every tag: Tag {
    result.has(tag) == authorship.has_others_words(self, thawed(one), thawed(other), tag)
  }

  some(:translatable(passage)) = one else return []
  var locales = List<Tag>()
  for locale, wording in passage.wordings {
    is_kept = other is some(:translatable(kept))
      and kept.wordings.get(locale) is some(same)
      and same.text == wording.text
    if not is_kept and not @may_write_in(locale, passage.source_locale) { locales.push(locale) }
  }

  locales
}
