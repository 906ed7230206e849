// Finds what markets would lose by a publish.
//
// Other writers wait for this, and asking catalog.stet about each market would read every record
// twice for each. So this reads only the records that could matter, reads each once for all
// markets, and follows references by number.
part proofs/losses

import ./catalog
import ./content { RecordKey }
import ./due
import ./exposure
import ./names { Name }
import ./publication
import ./resolution { Audience }
import ./state { State }
import ./validity

const max_listed = 100

pub data Loss { market: Name, record: RecordKey }

// `listed` has the first few, by market, type and id.
pub data Losses { count: Size = 0, listed: List<Loss> = [] }

pub spec fn is_loss(before: State, after: State, market: Name, key: RecordKey) -> Bool {
  due.gets(before, market, key)
    and not due.gets(after, market, key)
    and publication.has_copy(after, key)
}

pub spec fn differ_only_in(named: Set<RecordKey>, before: State, after: State) -> Bool {
  publication.keeps_definitions(before, after) and every key: RecordKey {
    (after.records.row(key) is none) == (before.records.row(key) is none)
      and (named.has(key) or publication.keeps_copy(before, after, key))
  }
}

// The records that the search reads. One's number is its position in `keys`.
data Numbering { keys: List<RecordKey>, numbers: Map<RecordKey, Size> }
  where keys.size < 1 << 32  // as many as a Map or a Set can hold

// The numbers of the records that one requires in one market, or none if the market can't have it
// whatever the others are.
type Links = Frozen<List<Size>>?

pub fn find(before: State, after: State, named: Set<RecordKey>) -> Losses {
  proved require differ_only_in(named, before, after)
  claim if succeeds {
    result.listed.size == min(result.count, max_listed)
      and every loss in result.listed { is_loss(before, after, loss.market, loss.record) }
  }

  // No loss is missed, unless the list is full.
  claim if succeeds and validity.is_valid(before) and result.count <= max_listed {
    every market: Name {
      every key: RecordKey {
        if is_loss(before, after, market, key) { result.listed.has(Loss { market, record: key }) }
      }
    }
  }

  // Most publishes end here, having read only the records that they name.
  markets = markets_at_risk(before, after, named)
  if markets.is_empty() { return Losses {} }

  audiences = markets.map(market => catalog.audience_of(before, market, :published))
  all = number_records(before, records_to_read(before, after, named))
  var links = all.keys.map(key => links_by_market(before, audiences, all, key))
  was_withheld = withheld_by_market(links, audiences, proof_only(all), proof_only(before))
  relink(edit links, proof_only(before), after, audiences, all, named)
  is_withheld = withheld_by_market(links, audiences, proof_only(all), proof_only(after))

  is_published = all.keys.map(key => after.is_published(key))
  var losses = Losses {}
  for at, market in markets {
    invariant if losses.count <= max_listed {
      every earlier in markets[..at] {
        every key in all.keys {
          if is_loss(before, after, earlier, key) {
            losses.listed.has(Loss { market: earlier, record: key })
          }
        }
      }
    }

    is_lost = List.filled_by(all.keys.size, number => {
      is_published[number] and is_withheld[at][number] and not was_withheld[at][number]
    })

    losses.add(market, all.keys, is_lost)
  }

  losses
}

fn Losses.add(edit self, market: Name, keys: [RecordKey], is_lost: [Bool]) {
  require is_lost.size == keys.size
  proved require @listed.size == min(@count, max_listed)
  claim @listed.size == min(@count, max_listed)
  claim @count >= old @count and every loss in old @listed { @listed.has(loss) }
  claim if @count <= max_listed {
    every at, key in keys { not is_lost[at] or @listed.has(Loss { market, record: key }) }
  }

  claim every loss in @listed {
    (old @listed).has(loss)
      or (loss.market == market and any at, key in keys { key == loss.record and is_lost[at] })
  }

  for at, key in keys {
    if not is_lost[at] { continue }
    @count += 1
    if @listed.size < max_listed { @listed.push(Loss { market, record: key }) }
  }
}

fn markets_at_risk(before: State, after: State, named: Set<RecordKey>) -> List<Name> {
  proved require differ_only_in(named, before, after)
  claim if succeeds {
    every market: Name {
      result.has(market) or every key: RecordKey { not is_loss(before, after, market, key) }
    }
  }

  markets = before.markets.all().keys()
  var at_risk = List<Name>()
  for done, market in markets {
    invariant every earlier in markets[..done] {
      at_risk.has(earlier) or every key: RecordKey { not is_loss(before, after, earlier, key) }
    }

    if is_at_risk(before, after, named, market) { at_risk.push(market) }
  }

  at_risk
}

// A market can only lose something if a record that had its fields there no longer has them, or
// requires a record that it didn't.
fn is_at_risk(before: State, after: State, named: Set<RecordKey>, market: Name) -> Bool {
  proved require differ_only_in(named, before, after)
  claim if succeeds and not result {
    every key: RecordKey { not is_loss(before, after, market, key) }
  }

  audience = catalog.audience_of(before, market, :published)
  for key in named {
    invariant every other in named {
      _rest.has(other) or needs_no_more(before, after, audience, other)
    }

    was = catalog.needs_of(before, audience, key)
    if not was.is_complete { continue }

    (now, required) = (catalog.needs_of(after, audience, key), Set.of(was.requires))
    if not now.is_complete or now.requires.any(other => not required.has(other)) { return true }
  }

  proof nothing_is_lost(before, after, audience)
  false
}

// Returns the records that a market might lose, and all that decide whether it gets those.
fn records_to_read(before: State, after: State, named: Set<RecordKey>) -> Set<RecordKey> {
  proved require differ_only_in(named, before, after)
  claim if validity.is_valid(before) {
    every market: Name {
      every key: RecordKey { result.has(key) or not is_loss(before, after, market, key) }
    }
  }

  requirements = exposure.requirements(before, after, named)
  exposed = requirements.reversed().reached_from(named.keys())
  prove if validity.is_valid(before) {
    every market: Name {
      every key: RecordKey { exposed.has(key) or not is_loss(before, after, market, key) }
    }
  } by {
    only_exposed_are_lost(exposed, named, before, after)
  }

  requirements.reached_from(exposed.keys().filter(key => after.is_published(key)))
}

fn number_records(state: State, chosen: Set<RecordKey>) -> Numbering {
  claim result.is_sound()
  claim every key in chosen { state.records.row(key) is none or result.keys.has(key) }

  keys = state.records.all().keys().filter(key => chosen.has(key))
  var all = Numbering { keys, numbers: Map() }
  for number, key in all.keys { all.numbers[key] = number }
  all
}

// Returns a record's links in each of these markets.
fn links_by_market(
  state: State,
  audiences: [Audience],
  all: Numbering,
  key: RecordKey,
) -> List<Links> {
  proved require all.is_sound(), every audience in audiences { audience.edition is :published }
  claim result.size == audiences.size
  claim every at, audience in audiences { are_links_of(result[at], all, state, audience, key) }

  slots = catalog.read_slots(state, :published, key) else return List.filled(audiences.size, none)

  // Most records require the same others everywhere, so their markets share one list.
  var by_market = List<Links>(), required = List<RecordKey>(), links: Links = Frozen.of([])
  for done, audience in audiences {
    invariant by_market.size == done and all.leads_to(links, required, state)
    invariant every at, earlier in by_market {
      are_links_of(earlier, all, state, audiences[at], key)
    }

    needs = catalog.needs_in(slots, resolution.resolve(slots, audience))
    prove catalog.are_needs_of(needs, state, audience, key)
    if needs.requires != required {
      required = needs.requires
      links = all.links_to(required, state)
    }

    by_market.push(if needs.is_complete { links } else { none })
  }

  by_market
}

// Returns none if one of these records doesn't exist.
fn Numbering.links_to(self, required: [RecordKey], state: State) -> Links {
  claim @leads_to(result, required, state)

  var found = List<Size>()
  for key in required {
    number = @numbers.get(key) else {
      if state.records.has(key) { panic("whatever a numbered record requires is numbered too") }
      return none
    }

    found.push(number)
  }

  Frozen.of(found)
}

// Brings the links up to date with a publish of the `named` records.
fn relink(
  edit links: List<List<Links>>,
  before: ProofOnly<State>,
  after: State,
  audiences: [Audience],
  all: Numbering,
  named: Set<RecordKey>,
) {
  proved require differ_only_in(named, before, after), all.is_sound()
  proved require every at, audience in audiences {
    audience.edition is :published and describes(links, at, all, before, audience)
  }

  proved require links.size == all.keys.size
  claim every at, audience in audiences { describes(links, at, all, after, audience) }

  proof others_are_unchanged(named, before, after)
  for number, key in all.keys {
    invariant every i in 0..links.size {
      every at, audience in audiences {
        at < links[i].size
          and if i < number {
            are_links_of(links[i][at], all, after, audience, all.keys[i])
          } else {
            are_links_of(links[i][at], all, before, audience, all.keys[i])
          }
      }
    }

    if named.has(key) { links[number] = links_by_market(after, audiences, all, key) }
  }
}

fn withheld_by_market(
  links: [List<Links>],
  audiences: [Audience],
  all: ProofOnly<Numbering>,
  state: ProofOnly<State>,
) -> List<List<Bool>> {
  proved require every at, audience in audiences { describes(links, at, all, state, audience) }
  claim result.size == audiences.size
  claim every at, is_withheld in result {
    is_withheld.size == all.keys.size and every number, key in all.keys {
      is_withheld[number] == not due.is_available(state, audiences[at], key)
    }
  }

  var by_market = List<List<Bool>>()
  for at, audience in audiences {
    by_market.push(withheld_in(links, at, all, state, proof_only(audience)))
  }

  by_market
}

// Returns whether each record is withheld from the market that has this position.
fn withheld_in(
  links: [List<Links>],
  market: Size,
  all: ProofOnly<Numbering>,
  state: ProofOnly<State>,
  audience: ProofOnly<Audience>,
) -> List<Bool> {
  proved require describes(links, market, all, state, audience)
  claim result.size == links.size
  claim every number, key in all.keys {
    result[number] == not due.is_available(state, audience, key)
  }

  var is_withheld = List.filled(links.size, false), pending = List<Size>()
  dependents = dependents_in(links, market)
  for number, by_market in links {
    invariant every i in pending { i < links.size }

    if by_market[market] is none {
      is_withheld[number] = true
      pending.push(number)
    }
  }

  while pending.pop() is some(lost) {
    invariant every i in pending { i < links.size and is_withheld[i] }
    invariant every i in 0..links.size {
      if is_withheld[i] {
        not due.is_available(state, audience, all.keys[i])
      } else {
        links[i][market] is not none
      }
    }

    invariant every i in 0..links.size {
      if is_withheld[i] and not pending.has(i) {
        every other in dependents[i] { is_withheld[other] }
      }
    }

    for at, dependent in dependents[lost] {
      invariant every i in 0..links.size {
        if is_withheld[i] {
          not due.is_available(state, audience, all.keys[i])
        } else {
          links[i][market] is not none
        }
      }

      invariant every i in 0..links.size {
        if i != lost and is_withheld[i] and not pending.has(i) {
          every other in dependents[i] { is_withheld[other] }
        }
      }

      invariant every other in dependents[lost][..at] { is_withheld[other] }

      if not is_withheld[dependent] {
        is_withheld[dependent] = true
        pending.push(dependent)
      }
    }
  }

  proof the_rest_are_available(is_withheld, links, market, all, state, audience)
  is_withheld
}

// Returns, for each record, those that require it.
fn dependents_in(links: [List<Links>], market: Size) -> List<List<Size>> {
  claim result.size == links.size
  claim every required, listed in result {
    every dependent: Size {
      listed.has(dependent) == has_link(links, market, dependent, required)
    }
  }

  var dependents = List.filled(links.size, List<Size>())
  for number, by_market in links {
    others = by_market[market] else continue
    for done, other in others.value {
      invariant every required, listed in dependents {
        every dependent: Size {
          listed.has(dependent)
            == ((dependent < number and has_link(links, market, dependent, required))
              or (dependent == number and others.value[..done].has(required)))
        }
      }

      dependents[other].push(number)
    }
  }

  dependents
}
