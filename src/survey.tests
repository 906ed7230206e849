import tasks
import ./content { Content, Regional, Value }
import ./names { Name }
import ./schema { ContentType, Field }
import ./state { Record }

const quest_count = 300
const references_each = 1_000

fn quest(number: Int) -> RecordKey { ("quest", Name("{number}")) }

// What each quest requires: all the same quest, all of those before it, every quest, or records
// that don't exist and that nothing else names.
type Shape = one | earlier | circle | missing

fn Shape.references(self, number: Int) -> List<RecordKey> {
  List.filled_by(references_each, at => match self {
    :one => quest(0)
    :earlier => quest(at % max(number, 1))
    :circle => quest(at % quest_count)
    :missing => quest((number + 1) * references_each + at)
  })
}

// The first quest lacks its required field unless `is_first_complete`.
fn quests_of(shape: Shape, is_regional: Bool, is_first_complete: Bool) -> State {
  var state = State {}
  state.types.put("quest", ContentType {
    source_locale: "en",
    fields: [
      Field {
        name: "needs",
        kind: :references,
        varies_by: if is_regional { :country } else { :nothing },
      },
    ],
  })

  for number in 0..quest_count {
    state.records.put(quest(number), Record {})
    if number == 0 and not is_first_complete { continue }

    needs = Value.references(shape.references(number))
    held: Content = if is_regional { :regional(Regional { default: needs }) } else { :fixed(needs) }
    state.contents.put(("quest", "needs", quest(number).1), Frozen.of(held))
  }

  state
}

// A request has far less memory than the store, so it can't hold a copy of what's stored.
test "finding what's available takes a few bytes for a reference, however they're arranged" {
  set_time_limit(120s)
  (shape, is_first_complete) = (each(Shape.all), each(true, false))
  state = quests_of(shape, is_regional: each(false, true), is_first_complete)
  audience = Audience { locale: "en", fallbacks: [], country: "US" }
  wanted = if each(true, false) { state.records.all().keys() } else { [quest(quest_count - 1)] }

  limits = tasks.Limits { memory: quest_count * (1_000 + 16 * references_each) }
  available = tasks.isolated(limits, () => find_available(state, audience, wanted))
  expect wanted.all(key => available.has(key) == (is_first_complete and shape is not :missing))
}
