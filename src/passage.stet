// One translatable field of one record: its source text, its translations, and which are stale.
//
// Staleness isn't stored, so no edit can forget to mark it. Each translation remembers the
// revision of every text that it descends from, and is stale once any of those has been replaced.
import server/store
import ./names { Tag }

// One locale's text, as it was at one revision.
pub data Ancestor { locale: Tag, revision: Int }

// `lineage` starts with the source text, and ends with the text that the translator worked from.
// The source text's own is empty.
pub data Wording { text: Text, revision: Int, lineage: List<Ancestor> = [] }

pub type Passage {
  pub readonly source_locale: Tag,
  pub readonly wordings: Map<Tag, Wording> = Map(),
  pub readonly last_revision: Int = 0,
}
  // No revision is used twice, so a text that was replaced can't look current again.
  claim every _, wording in @wordings { wording.revision <= @last_revision }
  claim every _, wording in @wordings {
    every ancestor in wording.lineage { ancestor.revision <= @last_revision }
  }

  // Every translation descends from the source text.
  claim every locale, wording in @wordings {
    if locale == @source_locale {
      wording.lineage.size == 0
    } else {
      wording.lineage.size > 0 and wording.lineage[0].locale == @source_locale
    }
  }

pub Passage is store.Row

pub fn Passage.new(source_locale: Tag) -> Passage { Passage { source_locale } }

pub fn Passage.has_source(self) -> Bool { @wordings.has(@source_locale) }

// Whether a text is in this locale, or says that it was translated from it.
pub fn Passage.names(self, locale: Tag) -> Bool {
  @wordings.any((tag, wording) => {
    tag == locale or (wording.lineage.last() is some(original) and original.locale == locale)
  })
}

fn Passage.is_current(self, ancestor: Ancestor) -> Bool {
  @wordings.get(ancestor.locale) is some(wording) and wording.revision == ancestor.revision
}

pub fn Passage.is_stale(self, locale: Tag) -> Bool {
  @wordings.get(locale) is some(wording)
    and not wording.lineage.all(ancestor => @is_current(ancestor))
}

spec fn Passage.descends_from(self, locale: Tag, ancestor_locale: Tag) -> Bool {
  @wordings.get(locale) is some(wording)
    and any ancestor in wording.lineage { ancestor.locale == ancestor_locale }
}

// Whether an edit of one locale's text left every other text as it was, made stale all that
// descend from it, and made no other fresh or stale.
spec fn is_edit_of(edited: Tag, before: Passage, after: Passage) -> Bool {
  every locale: Tag {
    if locale != edited {
      after.wordings.get(locale) == before.wordings.get(locale)
        and after.is_stale(locale)
          == (before.is_stale(locale) or before.descends_from(locale, edited))
    }
  }
}

// Saving the same text again changes nothing.
pub fn Passage.write_source(edit self, text: Str, revision: Int) {
  require revision > @last_revision
  claim @wordings.get(@source_locale) is some(source) and source.text == text
  claim if (old @wordings).get(@source_locale) is some(source) and source.text == text {
    identical(self, old self)
  } else {
    is_edit_of(@source_locale, old self, self)
      and every locale, _ in @wordings { @is_stale(locale) == (locale != @source_locale) }
  }

  if @wordings.get(@source_locale) is some(source) and source.text == text { return }
  @last_revision = revision
  @wordings[@source_locale] = Wording { text, revision }
}

pub type Refusal = source_locale | no_original | original_changed | original_stale | circular

// `original` is the text that the translator read. Saving the same translation of the same
// original again changes nothing.
pub fn Passage.translate(edit self, locale: Tag, text: Str, original: Ancestor, revision: Int) {
  require revision > @last_revision
  claim if fails { identical(self, old self) }
  claim succeeds
    == (locale != @source_locale
      and locale != original.locale
      and (old self).is_current(original)
      and not (old self).is_stale(original.locale)
      and not (old self).descends_from(original.locale, locale))
  claim if succeeds {
    @wordings.get(locale) is some(saved)
      and @wordings.get(original.locale) is some(parent)
      and saved.text == text
      and saved.lineage == parent.lineage + [original]
      and not @is_stale(locale)
  }

  claim identical(self, old self) or is_edit_of(locale, old self, self)
  claim if succeeds and (old @wordings).get(locale) is some(earlier) and earlier.text != text {
    is_edit_of(locale, old self, self)
  }

  if locale == @source_locale { fail Refusal.source_locale }
  parent = @wordings.get(original.locale) else fail Refusal.no_original
  lineage = parent.lineage + [original]
  if lineage.any(ancestor => ancestor.locale == locale) { fail Refusal.circular }
  if parent.revision != original.revision { fail Refusal.original_changed }
  if @is_stale(original.locale) { fail Refusal.original_stale }

  if @wordings.get(locale) is some(saved) and saved.text == text and saved.lineage == lineage {
    return
  }

  @last_revision = revision
  @wordings[locale] = Wording { text, revision, lineage }
}

// Removes a translation or the source text. What descends from it is kept, but is stale.
pub fn Passage.remove(edit self, locale: Tag) {
  claim not @wordings.has(locale)
  claim is_edit_of(locale, old self, self)

  _ = @wordings.swap_remove(locale)
}
