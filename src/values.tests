fn read_back(kind: Kind, text: Str) -> Text? {
  sent = Tree.read_json(text) else panic("the sample isn't JSON")
  value = read_value(kind, sent) catch _ { return none }
  value.map(it => to_json(it).json()) else "null"
}

test "a value of the field's kind is written as it was read" {
  (kind, text) = each(
    (Kind.text, `" Épée \"+1\" "`),
    (Kind.text, "\"{"a".repeat(20_000)}\""),
    (Kind.integer, "-9007199254740991"),
    (Kind.boolean, "false"),
    (Kind.references, `["item/b","quest/a","item/b"]`),
    (Kind.references, "[]"),
    (Kind.integer, "null"),
  )

  expect read_back(kind, text) == text
}

test "any other value is refused" {
  (kind, text) = each(
    (Kind.text, "5"),
    (Kind.text, `" \u3000"`),
    (Kind.text, "\"{"a".repeat(20_001)}\""),
    (Kind.integer, `"5"`),
    (Kind.integer, "4.99"),
    (Kind.integer, "9007199254740992"),
    (Kind.boolean, "0"),
    (Kind.references, `"item/a"`),
    (Kind.references, `["sword"]`),
    (Kind.references, "[1]"),
    (Kind.references, "[{`"a/b",`.repeat(1_000)}\"a/b\"]"),
  )

  expect read_back(kind, text) is none
}
