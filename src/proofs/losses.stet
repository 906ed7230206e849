// Steps toward the claims in losses.stet.
part of losses

spec fn needs_no_more(before: State, after: State, audience: Audience, key: RecordKey) -> Bool {
  (was, now) =
    (due.slots_of(before, audience.edition, key), due.slots_of(after, audience.edition, key))
  if due.exists(before, audience.edition, key) and due.is_complete(was, audience) {
    due.exists(after, audience.edition, key)
      and due.is_complete(now, audience)
      and every other: RecordKey {
        if due.requires(now, audience, other) { due.requires(was, audience, other) }
      }
  } else {
    true
  }
}

proof fn nothing_is_lost(before: State, after: State, audience: Audience) {
  require every key: RecordKey { needs_no_more(before, after, audience, key) }
  claim every key: RecordKey {
    if due.is_available(before, audience, key) { due.is_available(after, audience, key) }
  }
}

proof fn others_are_unchanged(named: Set<RecordKey>, before: State, after: State) {
  require differ_only_in(named, before, after)
  claim survey.reads_the_same(before, after, :public, named)
}

proof fn losses_are_read(
  to_read: Set<RecordKey>,
  named: Set<RecordKey>,
  before: State,
  after: State,
) {
  require differ_only_in(named, before, after)
  claim if exposure.has_the_exposed(to_read, named, before, after) {
    every market: Name {
      every key: RecordKey { to_read.has(key) or not is_loss(before, after, market, key) }
    }
  }

  prove every exposed: Set<RecordKey> {
    if covers_dependents(exposed, named, before)
        and every key in exposed { to_read.has(key) or not publication.has_copy(after, key) } {
      every market: Name {
        every key: RecordKey { to_read.has(key) or not is_loss(before, after, market, key) }
      }
    }
  } by {
    only_exposed_are_lost(exposed, named, before, after)
  }
}

proof fn only_exposed_are_lost(
  exposed: Set<RecordKey>,
  named: Set<RecordKey>,
  before: State,
  after: State,
) {
  require differ_only_in(named, before, after), covers_dependents(exposed, named, before)
  claim every market: Name {
    every key: RecordKey { exposed.has(key) or not is_loss(before, after, market, key) }
  }

  prove every audience: Audience {
    every records: Set<RecordKey> {
      if audience.edition is :public and due.can_all_be_served(before, audience, records) {
        every key in records { exposed.has(key) or due.is_available(after, audience, key) }
      }
    }
  } by {
    if audience.edition is :public and due.can_all_be_served(before, audience, records) {
      the_rest_stay_available(records, exposed, named, before, after, audience)
    }
  }
}

proof fn the_rest_stay_available(
  served: Set<RecordKey>,
  exposed: Set<RecordKey>,
  named: Set<RecordKey>,
  before: State,
  after: State,
  audience: Audience,
) {
  require differ_only_in(named, before, after), covers_dependents(exposed, named, before)
  require audience.edition is :public, due.can_all_be_served(before, audience, served)
  claim every key in served { exposed.has(key) or due.is_available(after, audience, key) }

  spec spared = without(served, exposed)
  prove due.can_all_be_served(before, audience, spared)
  prove due.can_all_be_served(after, audience, spared)
}

// Only the lemma above calls this. It can't use `Set.difference`, which isn't known to return.
fn without(all: Set<RecordKey>, left_out: Set<RecordKey>) -> Set<RecordKey> {
  claim every key: RecordKey { result.has(key) == (all.has(key) and not left_out.has(key)) }

  var kept = Set<RecordKey>()
  for done in 0..all.size {
    // So the set never fills up.
    invariant kept.size <= done

    key = all.key_at(done)
    if not left_out.has(key) { kept.add(key) }
  }

  kept
}
