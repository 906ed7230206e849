// The stored records as one market sees them. Nothing here is cached, so an edit counts at once.
import error
import ./content { Edition, RecordKey, place_of }
import ./due
import ./names { Name }
import ./resolution { Audience, Resolved, Slot }
import ./state { State }

pub fn audience_of(state: State, market_name: Name, edition: Edition) -> Audience {
  claim succeeds == (state.markets.row(market_name) is not none)
  claim if succeeds {
    state.markets.row(market_name) is some(saved)
      and result.locale == saved.locale
      and result.country == saved.country
      and state.locales.row(saved.locale) is some(chain)
      and result.fallbacks == chain.fallbacks
      and result.edition == edition
  }

  market = error.found(state.markets.get(market_name))
  locale = state.locales.get(market.locale) else panic("a market's locale can't be deleted")
  Audience { locale: market.locale, fallbacks: locale.fallbacks, country: market.country, edition }
}

// A record's fields, and beside each the value that one market would get.
pub data Reading { slots: List<Slot>, resolved: List<Resolved?> } where resolved.size == slots.size

pub spec fn Reading.is_of(self, state: State, audience: Audience, key: RecordKey) -> Bool {
  slots = due.slots_of(state, audience.edition, key)
  identical(@slots[..], slots)
    and every i in 0..slots.size { @resolved[i] == due.resolved(slots, slots[i], audience) }
}

// Returns none if there's no such record, in the audience's edition.
pub fn read_record(state: State, audience: Audience, key: RecordKey) -> Reading? {
  claim (result is not none) == due.exists(state, audience.edition, key)
  claim if result is some(reading) { reading.is_of(state, audience, key) }

  slots = try read_slots(state, audience.edition, key)
  Reading { resolved: resolution.resolve(slots, audience), slots }
}

pub fn read_slots(state: State, edition: Edition, key: RecordKey) -> List<Slot>? {
  claim (result is not none) == due.exists(state, edition, key)
  claim if result is some(slots) { identical(slots[..], due.slots_of(state, edition, key)) }

  record = try state.records.get(key)
  rows = match (edition, record.stage) {
    (:drafts, _) | (:public, :published) => state.contents
    (:public, :edited) => state.set_aside
    (:public, :unpublished) => return none
  }

  content_type = try state.types.get(key.0)
  content_type.fields.map(field => Slot { field, content: rows.get(place_of(key, field.name)) })
}

// What one record needs in one market. It's complete if it exists and has every required field.
pub data Needs { is_complete: Bool, requires: List<RecordKey> }

pub fn needs_in(slots: [Slot], resolved: [Resolved?]) -> Needs {
  require resolved.size == slots.size
  claim result.is_complete
    == every i in 0..slots.size { not slots[i].field.is_required or resolved[i] is not none }

  claim every other: RecordKey {
    result.requires.has(other) == any i in 0..slots.size {
      slots[i].field.is_required and references_in(resolved[i]).has(other)
    }
  }

  var needs = Needs { is_complete: true, requires: [] }
  for at, slot in slots {
    if not slot.field.is_required { continue }
    if resolved[at] is none { needs.is_complete = false }
    needs.requires.extend(references_in(resolved[at]))
  }

  needs
}

pub fn references_in(resolved: Resolved?) -> [RecordKey] {
  claim every other: RecordKey {
    result.has(other) == (resolved?.value is some(:references(listed)) and listed.has(other))
  }

  if resolved is some(Resolved { value: :references(keys), .. }) { keys } else { [] }
}

pub spec fn are_needs_of(needs: Needs, state: State, audience: Audience, key: RecordKey) -> Bool {
  slots = due.slots_of(state, audience.edition, key)
  needs.is_complete
      == (due.exists(state, audience.edition, key) and due.is_complete(slots, audience))
    and every other: RecordKey {
      needs.requires.has(other)
        == (due.exists(state, audience.edition, key) and due.requires(slots, audience, other))
    }
}

pub fn needs_of(state: State, audience: Audience, key: RecordKey) -> Needs {
  claim are_needs_of(result, state, audience, key)

  reading = read_record(state, audience, key) else return Needs { is_complete: false, requires: [] }
  needs_in(reading.slots, reading.resolved)
}
