fn Passage.write(edit self, text: Str) { @write_source(text, @last_revision + 1) }

fn Passage.current(self, locale: Tag) -> Ancestor {
  Ancestor { locale, revision: @wordings.get(locale)?.revision else 0 }
}

fn Passage.translate_from(edit self, from: Tag, locale: Tag, text: Str) {
  @translate(locale, text, @current(from), @last_revision + 1)
}

fn Passage.stale_locales(self) -> List<Tag> {
  @wordings.keys().filter(tag => @is_stale(tag)).sorted()
}

// Japanese is the source of English and Korean, English of French, and French of Italian.
fn sword() -> Passage {
  var passage = Passage("ja")
  passage.write("剣")
  for (from, locale, text) in [
    ("ja", "en", "Sword"),
    ("ja", "ko", "검"),
    ("en", "fr", "Épée"),
    ("fr", "it", "Spada"),
  ] {
    passage.translate_from(from, locale, text) catch _ { panic("the sample was refused") }
  }

  passage
}

test "changing the source makes every translation stale, even if it's changed back" {
  var passage = sword()
  passage.write("剣")
  expect passage.stale_locales().is_empty()
  passage.write("刀")
  expect passage.stale_locales() == ["en", "fr", "it", "ko"]
  passage.write("剣")
  expect passage.stale_locales() == ["en", "fr", "it", "ko"]
}

test "changing a translation makes only its descendants stale" {
  var passage = sword()
  passage.translate_from("ja", "en", "Sword")
  expect passage.stale_locales().is_empty()
  passage.translate_from("ja", "en", "Blade")
  expect passage.stale_locales() == ["fr", "it"]
}

test "confirming a stale translation leaves its descendants to their own translators" {
  var passage = sword()
  passage.write("刀")
  passage.translate_from("ja", "en", "Sword")
  expect passage.stale_locales() == ["fr", "it", "ko"]
}

test "removing a text keeps its descendants, as stale" {
  var passage = sword()
  passage.remove("en")
  expect passage.stale_locales() == ["fr", "it"]
  passage.translate_from("ja", "en", "Sword")
  expect passage.stale_locales() == ["fr", "it"]
}

test "a translation is refused unless it's of a text that's up to date" {
  var passage = sword()
  expect passage.translate_from("en", "ja", "ソード") fails :source_locale
  expect passage.translate_from("es", "pt", "Espada") fails :no_original
  expect passage.translate_from("it", "en", "Spade") fails :circular
  expect passage.translate_from("en", "en", "Spade") fails :circular

  seen = passage.current("ja")
  passage.write("刀")
  expect passage.translate("de", "Schwert", seen, 99) fails :original_changed
  expect passage.translate_from("fr", "de", "Schwert") fails :original_stale
}
