// Steps toward the claims in delivery.stet.
part of delivery

// A slot's value without its optional references to records that aren't in `available_extras`.
spec fn trimmed(reading: Reading, at: Int, available_extras: Set<RecordKey>) -> Resolved? {
  (slot, resolved) = (try reading.slots.get(at), try reading.resolved.get(at))
  if slot.field.is_required { return resolved }
  due.keeping(resolved, other => available_extras.has(other))
}

spec fn is_trimmed_right(
  reading: Reading,
  available_extras: Set<RecordKey>,
  state: State,
  audience: Audience,
  key: RecordKey,
) -> Bool {
  every at, slot in reading.slots {
    trimmed(reading, at, available_extras)
      == due.delivered(state, audience, due.slots_of(state, audience.edition, key), slot)
  }
}

// It's enough to have asked about the records that the optional fields refer to.
proof fn trimming_is_right(
  reading: Reading,
  available_extras: Set<RecordKey>,
  state: State,
  audience: Audience,
  key: RecordKey,
) {
  require reading.is_of(state, audience, key)
  require every at, slot in reading.slots {
    slot.field.is_required or every other: RecordKey {
      if due.refers_to(reading.resolved[at], other) {
        available_extras.has(other) == due.is_available(state, audience, other)
      }
    }
  }

  claim is_trimmed_right(reading, available_extras, state, audience, key)

  prove every at, slot in reading.slots {
    if not slot.field.is_required
        and reading.resolved[at] is some(Resolved { value: :references(keys), .. }) {
      keys.filter(other => available_extras.has(other))
        == keys.filter(other => due.is_available(state, audience, other))
    }
  }
}

spec fn has_distinct_names(slots: [Slot]) -> Bool {
  every i in 0..slots.size {
    every j in 0..i { slots[i].field.name != slots[j].field.name }
  }
}
