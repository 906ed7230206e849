fn read_back(kind: Kind, text: Str) -> Text? {
  sent = Tree.read_json(text) else panic("the sample isn't JSON")
  value = read_value(kind, sent) catch _ { return none }
  value.map(it => to_json(it).json()) else "null"
}

test "a value of the field's kind is written as it was read" {
  (kind, text) = each(
    (Kind.text, `" Épée \"+1\" "`),
    (Kind.text, "\"{"a".repeat(20_000)}\""),
    (Kind.integer, "-9007199254740991"),
    (Kind.boolean, "false"),
    (Kind.references, `["item/b","quest/a","item/b"]`),
    (Kind.references, "[]"),
    (Kind.integer, "null"),
  )

  expect read_back(kind, text) == text
}

test "any other value is refused" {
  (kind, text) = each(
    (Kind.text, "5"),
    (Kind.text, `" \u3000"`),
    (Kind.text, "\"{"a".repeat(20_001)}\""),
    (Kind.integer, `"5"`),
    (Kind.integer, "4.99"),
    (Kind.integer, "9007199254740992"),
    (Kind.boolean, "0"),
    (Kind.references, `"item/a"`),
    (Kind.references, `["sword"]`),
    (Kind.references, "[1]"),
    (Kind.references, "[{`"a/b",`.repeat(1_000)}\"a/b\"]"),
  )

  expect read_back(kind, text) is none
}

// Each character that Unicode says is a space, a control or not to be drawn.
fn invisible_chars() -> List<Char> {
  var chars = List<Char>()
  for property in ["White_Space", "Cc", "Default_Ignorable_Code_Point"] {
    bounds = unicode.property_ranges(property) else panic("that's a property")
    for range in bounds.chunks(2) {
      for code in range[0]..=range[1] { chars.push(Char.of(u32(code)) else panic("it's a Char")) }
    }
  }

  chars
}

// Source text, translations and all other text are read by `read_text`.
test "a text is accepted, just as it was sent, exactly if some can be seen and none is NUL" {
  // Games draw their buttons with private characters, such as the last of these.
  visible = each("a", "-", "剣", "\u{645}", "\u{1f5e1}", "\u{e000}")
  for char in invisible_chars() {
    expect read_text("{char}") fails _
    expect read_text("{char} \u{200b}{char}") fails _
    text = "{char}{visible}{char}"
    if Int(char) == 0 { expect read_text(text) fails _ } else { expect read_text(text) == text }
  }
}
