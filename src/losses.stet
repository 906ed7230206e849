// Finds what markets would lose by a publish.
//
// Other writers wait for this, and asking catalog.stet about each market would read every record
// twice for each. So this reads a record once for all markets, and follows references by number.
import ./catalog
import ./content { RecordKey }
import ./names { Name }
import ./resolution { Audience }
import ./state { State }

const max_listed = 100

pub data Loss { market: Name, record: RecordKey }

// `listed` has the first few, by market, type and id.
pub data Losses { count: Int = 0, listed: List<Loss> = [] }

// The numbers of the records that one requires in one market, or none if the market can't have it
// whatever the others are.
type Links = Frozen<List<Size>>?

// The two states differ only in the published copies of the `named` records.
pub fn find(before: State, after: State, named: [RecordKey]) -> Losses {
  var markets = List<Name>(), audiences = List<Audience>()
  for market in before.markets.all().keys() {
    audience = catalog.audience_of(before, market, :published)
    if named.any(key => needs_more(before, after, audience, key)) {
      markets.push(market)
      audiences.push(audience)
    }
  }

  // Most publishes end here, having read only the records that they name.
  if markets.is_empty() { return Losses {} }

  keys = before.records.all().keys()
  numbers = number_each(keys)
  var links = keys.map(key => links_by_market(before, audiences, numbers, key))
  was_withheld = List.filled_by(markets.size, at => find_withheld(links, at))
  for key in named {
    links[numbers[key]] = links_by_market(after, audiences, numbers, key)
  }

  is_published = keys.map(key => after.is_published(key))
  var losses = Losses {}
  for at, market in markets {
    is_withheld = find_withheld(links, at)
    for number, key in keys {
      if is_published[number] and is_withheld[number] and not was_withheld[at][number] {
        losses.count += 1
        if losses.listed.size < max_listed { losses.listed.push(Loss { market, record: key }) }
      }
    }
  }

  losses
}

// A market can only lose something if a record that had its fields there no longer has them, or
// requires a record that it didn't.
fn needs_more(before: State, after: State, audience: Audience, key: RecordKey) -> Bool {
  (was, now) = (catalog.needs_of(before, audience, key), catalog.needs_of(after, audience, key))
  required = Set.of(was.requires)
  was.is_complete and not (now.is_complete and now.requires.all(other => required.has(other)))
}

fn number_each(keys: [RecordKey]) -> Map<RecordKey, Size> {
  var numbers = Map<RecordKey, Size>()
  for number, key in keys { numbers[key] = number }
  numbers
}

fn links_by_market(
  state: State,
  audiences: [Audience],
  numbers: Map<RecordKey, Size>,
  key: RecordKey,
) -> List<Links> {
  slots = catalog.read_slots(state, :published, key) else return List.filled(audiences.size, none)

  // Most records require the same others everywhere, so their markets share one list.
  var by_market = List<Links>(), required = List<RecordKey>(), links: Links = Frozen.of([])
  for audience in audiences {
    needs = catalog.needs_in(slots, resolution.resolve(slots, audience))
    if needs.requires != required {
      required = needs.requires
      links = links_to(numbers, required)
    }

    by_market.push(if needs.is_complete { links } else { none })
  }

  by_market
}

fn links_to(numbers: Map<RecordKey, Size>, keys: [RecordKey]) -> Links {
  var found = List<Size>()
  for key in keys { found.push(try numbers.get(key)) }
  Frozen.of(found)
}

// Returns whether each record is withheld from the market that has this position.
fn find_withheld(links: [List<Links>], market: Size) -> List<Bool> {
  var is_withheld = List.filled(links.size, false), pending = List<Size>()
  var dependents = List.filled(links.size, List<Size>())
  for number, by_market in links {
    if by_market[market] is some(required) {
      for other in required.value { dependents[other].push(number) }
    } else {
      is_withheld[number] = true
      pending.push(number)
    }
  }

  while pending.pop() is some(lost) {
    for dependent in dependents[lost] {
      if not is_withheld[dependent] {
        is_withheld[dependent] = true
        pending.push(dependent)
      }
    }
  }

  is_withheld
}
