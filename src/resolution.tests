import ./passage { Ancestor, Passage }

const quebec = Audience { locale: "fr-CA", fallbacks: ["fr", "en"], country: "CA" }

const plain = Field { name: "text", kind: :text, varies_by: :language }
const barred = Field { ..plain, may_fall_back: false }
const grouped = Field { ..plain, group: "card" }
const optional = Field { ..grouped, is_required: false }

// English source text and its translations, each of which is just its locale's tag.
fn translated(field: Field, fresh: [Tag], stale: [Tag] = []) -> Slot {
  var passage = Passage("en")
  for (source, locales) in [("earlier", stale), ("en", fresh)] {
    revision = passage.last_revision + 1
    passage.write_source(source, revision)
    for locale in locales {
      passage.translate(
        locale,
        locale,
        Ancestor { locale: "en", revision },
        passage.last_revision + 1,
      ) catch _ {
        panic("the sample was refused")
      }
    }
  }

  Slot { field, content: Frozen.of(Content.translatable(passage)) }
}

fn shown(slots: [Slot], audience: Audience = quebec) -> Text {
  resolve(slots, audience)
    .map(resolved => match resolved {
      some(Resolved { value: :text(text), is_stale, .. }) => if is_stale {
        "stale {text}"
      } else {
        text
      }
      else => "-"
    })
    .join(", ")
}

test "a field takes the first fresh text in the chain" {
  expect shown([translated(plain, ["fr", "fr-CA"])]) == "fr-CA"
  expect shown([translated(plain, ["de", "fr"], stale: ["fr-CA"])]) == "fr"
  expect shown([translated(plain, [], stale: ["fr", "fr-CA"])]) == "en"
  expect shown([translated(plain, [])], Audience { ..quebec, fallbacks: ["fr"] }) == "-"
}

test "a field that may serve stale text keeps it" {
  lenient = Field { ..plain, may_serve_stale: true }
  expect shown([translated(lenient, ["fr"], stale: ["fr-CA"])]) == "stale fr-CA"
}

test "a barred field takes only the market's own locale" {
  expect shown([translated(barred, ["fr-CA"]), translated(barred, ["fr"])]) == "fr-CA, -"
  expect shown([translated(barred, ["fr"], stale: ["fr-CA"])]) == "-"
}

test "a group falls back together, and leaves other fields alone" {
  both: [Tag] = ["fr", "fr-CA"]
  expect shown([translated(grouped, both), translated(grouped, ["fr"]), translated(plain, both)])
    == "fr, fr, fr-CA"
  expect shown([translated(grouped, both), translated(optional, [], stale: both)]) == "en, en"
  expect shown([translated(grouped, both), Slot { field: optional, content: none }]) == "fr-CA, -"
  expect shown([translated(grouped, both), translated(Field { ..plain, group: "other" }, [])])
    == "fr-CA, en"
}

test "if no locale has a whole group, only optional fields may be left out" {
  french = Audience { ..quebec, fallbacks: ["fr"] }
  expect shown([translated(grouped, ["fr"]), translated(optional, ["fr-CA"])], french) == "fr, -"
  expect shown([translated(grouped, ["fr"]), translated(grouped, ["fr-CA"])], french) == "-, -"
  expect shown([translated(optional, ["fr"]), translated(optional, [])], french) == "fr, -"
}

test "a group isn't a way to borrow a barred field" {
  terms = Field { ..grouped, may_fall_back: false }
  expect shown([translated(grouped, ["fr"]), translated(terms, ["fr", "fr-CA"])]) == "-, -"
  expect shown([
    translated(grouped, ["fr"]),
    translated(Field { ..terms, is_required: false }, ["fr"]),
  ]) == "fr, -"
}

test "a regional field takes its country's value, or else the default if it may" {
  regional = Regional {
    default: :text("default"),
    by_country: Map.of_pairs([(Country("FR"), Value.text("FR"))]),
  }

  slots = [true, false].map(may_fall_back => Slot {
    field: Field { name: "art", kind: :text, varies_by: :country, may_fall_back },
    content: Frozen.of(Content.regional(regional)),
  })

  expect shown(slots, Audience { ..quebec, country: "FR" }) == "FR, FR"
  expect shown(slots) == "default, -"
}
