// Steps toward the claims in losses.stet.
part of losses

spec fn Numbering.is_sound(self) -> Bool {
  every key, number in @numbers { number < @keys.size and @keys[number] == key }
}

spec fn Numbering.leads_to(self, links: Links, required: [RecordKey], state: State) -> Bool {
  match links {
    none => any key in required { state.records.row(key) is none }
    some(found) => found.size == required.size
      and every at, key in required { @numbers.get(key) == found[at] }
  }
}

spec fn are_links_of(
  links: Links,
  all: Numbering,
  state: State,
  audience: Audience,
  key: RecordKey,
) -> Bool {
  slots = due.slots_of(state, audience.edition, key)
  match links {
    none => not due.exists(state, audience.edition, key)
      or not due.is_complete(slots, audience)
      or any other: RecordKey {
        due.requires(slots, audience, other) and state.records.row(other) is none
      }
    some(found) => due.exists(state, audience.edition, key)
      and due.is_complete(slots, audience)
      and (every number in found.value {
        number < all.keys.size and due.requires(slots, audience, all.keys[number])
      })
      and every other: RecordKey {
        if due.requires(slots, audience, other) {
          all.numbers.get(other) is some(number)
            and number < all.keys.size
            and all.keys[number] == other
            and found.value.has(number)
        }
      }
  }
}

// Whether the links at this position say what every record needs, for this audience.
spec fn describes(
  links: [List<Links>],
  market: Int,
  all: Numbering,
  state: State,
  audience: Audience,
) -> Bool {
  links.size == all.keys.size and every number, by_market in links {
    0 <= market < by_market.size
      and are_links_of(by_market[market], all, state, audience, all.keys[number])
  }
}

spec fn has_link(links: [List<Links>], market: Int, dependent: Int, required: Int) -> Bool {
  0 <= dependent < links.size
    and 0 <= market < links[dependent].size
    and links[dependent][market] is some(others)
    and any other in others.value { other == required }
}

proof fn the_rest_are_available(
  is_withheld: [Bool],
  links: [List<Links>],
  market: Size,
  all: Numbering,
  state: State,
  audience: Audience,
) {
  require describes(links, market, all, state, audience), is_withheld.size == links.size
  require every number in 0..links.size {
    is_withheld[number]
      or (links[number][market] is some(others)
        and every other in others.value { not is_withheld[other] })
  }

  claim every number, key in all.keys {
    is_withheld[number] or due.is_available(state, audience, key)
  }

  spec served = keys_except(all, is_withheld)
  prove every number, key in all.keys { is_withheld[number] or served.has(key) }
  prove due.can_all_be_served(state, audience, served)
}

// Only the lemma above calls this. It can't use `Set.of`, which isn't known to return.
fn keys_except(all: Numbering, is_withheld: [Bool]) -> Set<RecordKey> {
  require is_withheld.size == all.keys.size
  claim every number, key in all.keys { is_withheld[number] or result.has(key) }
  claim every key in result {
    any number, other in all.keys { other == key and not is_withheld[number] }
  }

  var keys = Set<RecordKey>()
  for number, key in all.keys {
    // So the set never fills up.
    invariant keys.size <= number

    if not is_withheld[number] { keys.add(key) }
  }

  keys
}

spec fn needs_no_more(before: State, after: State, audience: Audience, key: RecordKey) -> Bool {
  (was, now) =
    (due.slots_of(before, audience.edition, key), due.slots_of(after, audience.edition, key))
  if due.exists(before, audience.edition, key) and due.is_complete(was, audience) {
    due.exists(after, audience.edition, key)
      and due.is_complete(now, audience)
      and every other: RecordKey {
        if due.requires(now, audience, other) { due.requires(was, audience, other) }
      }
  } else {
    true
  }
}

proof fn nothing_is_lost(before: State, after: State, audience: Audience) {
  require every key: RecordKey { needs_no_more(before, after, audience, key) }
  claim every key: RecordKey {
    if due.is_available(before, audience, key) { due.is_available(after, audience, key) }
  }
}

proof fn others_are_unchanged(named: Set<RecordKey>, before: State, after: State) {
  require differ_only_in(named, before, after)
  claim every key: RecordKey {
    named.has(key)
      or (due.exists(after, :published, key) == due.exists(before, :published, key)
        and identical(due.slots_of(after, :published, key), due.slots_of(before, :published, key)))
  }
}

// Whether each record outside `exposed` is neither named, nor may require one that's inside.
spec fn covers_dependents(exposed: Set<RecordKey>, named: Set<RecordKey>, state: State) -> Bool {
  every key: RecordKey {
    if state.records.row(key) is not none and not exposed.has(key) {
      not named.has(key) and every other: RecordKey {
        if state.records.row(other) is not none and exposure.may_require(state, key, other) {
          not exposed.has(other)
        }
      }
    }
  }
}

proof fn only_exposed_are_lost(
  exposed: Set<RecordKey>,
  named: Set<RecordKey>,
  before: State,
  after: State,
) {
  require differ_only_in(named, before, after), covers_dependents(exposed, named, before)
  claim every market: Name {
    every key: RecordKey { exposed.has(key) or not is_loss(before, after, market, key) }
  }

  prove every audience: Audience {
    every records: Set<RecordKey> {
      if audience.edition is :published and due.can_all_be_served(before, audience, records) {
        every key in records { exposed.has(key) or due.is_available(after, audience, key) }
      }
    }
  } by {
    if audience.edition is :published and due.can_all_be_served(before, audience, records) {
      the_rest_stay_available(records, exposed, named, before, after, audience)
    }
  }
}

proof fn the_rest_stay_available(
  served: Set<RecordKey>,
  exposed: Set<RecordKey>,
  named: Set<RecordKey>,
  before: State,
  after: State,
  audience: Audience,
) {
  require differ_only_in(named, before, after), covers_dependents(exposed, named, before)
  require audience.edition is :published, due.can_all_be_served(before, audience, served)
  claim every key in served { exposed.has(key) or due.is_available(after, audience, key) }

  spec spared = without(served, exposed)
  prove due.can_all_be_served(before, audience, spared)
  prove due.can_all_be_served(after, audience, spared)
}

// Only the lemma above calls this. It can't use `Set.difference`, which isn't known to return.
fn without(all: Set<RecordKey>, left_out: Set<RecordKey>) -> Set<RecordKey> {
  claim every key: RecordKey { result.has(key) == (all.has(key) and not left_out.has(key)) }

  var kept = Set<RecordKey>()
  for done in 0..all.size {
    // So the set never fills up.
    invariant kept.size <= done

    key = all.key_at(done)
    if not left_out.has(key) { kept.add(key) }
  }

  kept
}
