// Reads a field's value from a request's JSON, and writes it for a response.
import error
import json { Tree }
import unicode
import ./content { RecordKey, Value }
import ./schema { Kind }
import ./validity

const max_text_bytes = 20_000
const max_references = 1_000

// Game clients may read numbers as doubles, which would round anything larger.
const max_integer = (1 << 53) - 1

fn bad_value(take reason: error.Sentence) -> error.Error {
  error.bad_request(reason, code: "bad_value")
}

// Returns none for a null, which clears the field.
pub fn read_value(kind: Kind, sent: Tree) -> Value? {
  claim if succeeds { (result is none) == (sent is :null) }
  claim if succeeds and result is some(value) { validity.kind_of(value) == kind }
  claim if succeeds and result is some(:text(text)) { not text.bytes.has(0) }

  if sent is :null { return none }

  match kind {
    :text => :text(read_text(sent.as_text() else fail bad_value("must be a string")))
    :integer => {
      number = sent.as_int() else fail bad_value("must be an integer")
      if not (-max_integer <= number <= max_integer) {
        fail bad_value("must be within ±{max_integer}")
      }

      :integer(number)
    }
    :boolean => :boolean(sent.as_bool() else fail bad_value("must be true or false"))
    :references => :references(read_references(sent))
  }
}

// A blank text is refused, since it would count as translated and show the player nothing. So is
// one with a NUL, where a game client may take its text to end.
pub fn read_text(text: Str) -> Text {
  if text.chars.all(is_invisible) { fail bad_value("can't be blank, but null clears it") }
  if text.bytes.has(0) { fail bad_value("can't contain U+0000") }
  if text.size > max_text_bytes { fail bad_value("can have at most {max_text_bytes} bytes") }
  text
}

fn is_invisible(char: Char) -> Bool {
  char.is_space() or unicode.category(char) is :control or unicode.is_default_ignorable(char)
}

fn read_references(sent: Tree) -> List<RecordKey> {
  :list(items) = sent else fail bad_value("must be a list such as [\"item/sword\"]")
  if items.size > max_references {
    fail bad_value("can have at most {max_references} references")
  }

  var keys = List<RecordKey>()
  for item in items {
    text = item.as_text() else fail bad_value("must be a list of strings")
    keys.push(content.parse_key(text) else fail bad_value("a reference looks like item/sword"))
  }

  keys
}

pub spec fn is_json_of(tree: Tree, value: Value) -> Bool {
  match value {
    :text(text) => tree is :text(written) and written == text
    :integer(number) => tree is :number(written) and written.source == signed_decimal(number)
    :boolean(flag) => tree is :bool(written) and written == flag
    :references(keys) => tree is :list(items)
      and items.size == keys.size
      and every at, key in keys {
        items[at] is :text(written) and written.bytes == key.0.bytes + ['/'] + key.1.bytes
      }
  }
}

pub fn to_json(value: Value) -> Tree {
  claim is_json_of(result, value)

  match value {
    :text(text) => :text(text)
    :integer(number) => :number(json.Number.from_int(number))
    :boolean(flag) => :bool(flag)
    :references(keys) => :list(keys.map(key => Tree.text(content.key_text(key))))
  }
}
