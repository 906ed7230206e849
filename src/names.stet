// How things are named. Each name has one spelling, so that two can be compared as text.
import error

// The name of a market, a content type, a field, a group or a record.
pub type Name = Text where is_name(it), "must be 1 to 64 of a-z, 0-9, _ and -"

// A locale's tag: a language, and then perhaps a script and a region.
pub type Tag = Text where is_tag(it), "must be a tag such as fr, fr-CA, es-419 or zh-Hant-TW"

pub type Country = Text where is_country(it), "must be two capital letters, such as CA"

// Reads a new name from a path, where a plain 404 wouldn't say what's wrong with it.
pub fn read_name(text: Str) -> Name {
  Name.of(text)
    else fail error.bad_request("a name is 1 to 64 of a-z, 0-9, _ and -", code: "bad_name")
}

pub fn is_name(text: Str) -> Bool {
  1 <= text.size <= 64 and text.bytes.all(c => c is 'a'..='z' | '0'..='9' | '_' | '-')
}

// This builds no list of the parts, since proofs then can't follow a table that's keyed by tags.
pub fn is_tag(text: Str) -> Bool {
  (language, rest) = text.cut('-')
  if not is_language(language) { return false }

  (second, third) = (rest else return true).cut('-')
  match third {
    none => is_script(second) or is_region(second)
    some(region) => is_script(second) and is_region(region)
  }
}

pub fn is_country(text: Str) -> Bool { text.size == 2 and text.bytes.all(c => c is 'A'..='Z') }

fn is_language(text: Str) -> Bool { 2 <= text.size <= 3 and text.bytes.all(c => c is 'a'..='z') }

fn is_script(text: Str) -> Bool {
  text.size == 4 and text.bytes[0] is 'A'..='Z' and text.bytes[1..].all(c => c is 'a'..='z')
}

fn is_region(text: Str) -> Bool {
  is_country(text) or (text.size == 3 and text.bytes.all(c => c.is_digit()))
}

expect ["sword", "starter_pack-2", "7", "a".repeat(64)].all(text => is_name(text))
expect not ["", "Sword", "item/sword", "é", "a".repeat(65)].any(text => is_name(text))
expect ["fr", "fil", "fr-CA", "es-419", "zh-Hant", "zh-Hant-TW"].all(text => is_tag(text))
expect not ["", "FR", "fr-ca", "fr_CA", "fr-", "zh-TW-Hant", "fr-éé"].any(text => is_tag(text))
expect is_country("CA") and not ["", "ca", "CAN", "É"].any(text => is_country(text))

test "a tag is a language, then perhaps a script, then perhaps a region" {
  endings = ["", "-", "-fr", "-Hant", "-CA", "-419"]
  ending = "{each(endings)}{each(endings)}{each(endings)}"
  start = each("", "f", "fr", "Hant", "CA")
  is_well_ended = ["", "-Hant", "-CA", "-419", "-Hant-CA", "-Hant-419"].has(ending)
  expect is_tag(start + ending) == (start == "fr" and is_well_ended)
}
