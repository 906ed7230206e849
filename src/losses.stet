// Finds what markets would lose by a publish.
//
// Other writers wait for this, so it narrows the search to the markets at risk, and to the records
// that are exposed. It surveys those as they are, and as they would be, and compares the two.
part proofs/losses

import ./catalog
import ./content { RecordKey }
import ./due
import ./exposure { covers_dependents }
import ./names { Name }
import ./publication
import ./resolution { Audience }
import ./state { State }
import ./survey { Survey }
import ./validity

const max_listed = 100

pub data Loss { market: Name, record: RecordKey }

// `listed` has the first few, by market, type and id.
pub data Losses { count: Size = 0, listed: List<Loss> = [] }

pub spec fn is_loss(before: State, after: State, market: Name, key: RecordKey) -> Bool {
  due.gets(before, market, key)
    and not due.gets(after, market, key)
    and publication.has_copy(after, key)
}

pub spec fn differ_only_in(named: Set<RecordKey>, before: State, after: State) -> Bool {
  publication.keeps_definitions(before, after) and every key: RecordKey {
    (after.records.row(key) is none) == (before.records.row(key) is none)
      and (named.has(key) or publication.keeps_copy(before, after, key))
  }
}

pub fn find(before: State, after: State, named: Set<RecordKey>) -> Losses {
  proved require differ_only_in(named, before, after)
  claim if succeeds {
    result.listed.size == min(result.count, max_listed)
      and every loss in result.listed { is_loss(before, after, loss.market, loss.record) }
  }

  // No loss is missed, unless the list is full.
  claim if succeeds and validity.published_content_fits(before) and result.count <= max_listed {
    every market: Name {
      every key: RecordKey {
        if is_loss(before, after, market, key) { result.listed.has(Loss { market, record: key }) }
      }
    }
  }

  // Most publishes end here, having read only the records that they name.
  markets = markets_at_risk(before, after, named)
  if markets.is_empty() { return Losses {} }

  audiences = markets.map(market => catalog.audience_of(before, market, :public))
  to_read = exposure.records_to_read(before, after, named)
  proof losses_are_read(to_read, named, before, after)
  var survey = Survey(before, :public, audiences, to_read)
  keys = survey.records.keys()
  was_withheld = survey.withheld(proof_only(before))

  proof others_are_unchanged(named, before, after)
  survey.update(proof_only(before), after, named)
  is_withheld = survey.withheld(proof_only(after))

  is_published = keys.map(key => after.has_published_copy(key))
  var losses = Losses {}
  for position, market in markets {
    invariant if losses.count <= max_listed {
      every earlier in markets[..position] {
        every key in keys {
          if is_loss(before, after, earlier, key) {
            losses.listed.has(Loss { market: earlier, record: key })
          }
        }
      }
    }

    is_lost = List.filled_by(keys.size, number => {
      is_published[number] and is_withheld[position][number] and not was_withheld[position][number]
    })

    prove every number, key in keys { is_lost[number] == is_loss(before, after, market, key) }
    losses.add(market, keys, is_lost)
  }

  losses
}

fn Losses.add(edit self, market: Name, keys: [RecordKey], is_lost: [Bool]) {
  require is_lost.size == keys.size
  proved require @listed.size == min(@count, max_listed)
  claim @listed.size == min(@count, max_listed)
  claim @count >= old @count and every loss in old @listed { @listed.has(loss) }
  claim if @count <= max_listed {
    every at, key in keys { not is_lost[at] or @listed.has(Loss { market, record: key }) }
  }

  claim every loss in @listed {
    (old @listed).has(loss)
      or (loss.market == market and any at, key in keys { key == loss.record and is_lost[at] })
  }

  for at, key in keys {
    if not is_lost[at] { continue }
    @count += 1
    if @listed.size < max_listed { @listed.push(Loss { market, record: key }) }
  }
}

fn markets_at_risk(before: State, after: State, named: Set<RecordKey>) -> List<Name> {
  proved require differ_only_in(named, before, after)
  claim if succeeds {
    every market: Name {
      result.has(market) or every key: RecordKey { not is_loss(before, after, market, key) }
    }
  }

  markets = before.markets.all().keys()
  var at_risk = List<Name>()
  for done, market in markets {
    invariant every earlier in markets[..done] {
      at_risk.has(earlier) or every key: RecordKey { not is_loss(before, after, earlier, key) }
    }

    if is_at_risk(before, after, named, market) { at_risk.push(market) }
  }

  at_risk
}

// A market can only lose something if a record that had its fields there no longer has them, or
// requires a record that it didn't.
fn is_at_risk(before: State, after: State, named: Set<RecordKey>, market: Name) -> Bool {
  proved require differ_only_in(named, before, after)
  claim if succeeds and not result {
    every key: RecordKey { not is_loss(before, after, market, key) }
  }

  audience = catalog.audience_of(before, market, :public)
  for key in named {
    invariant every other in named {
      _rest.has(other) or needs_no_more(before, after, audience, other)
    }

    was = catalog.needs_of(before, audience, key)
    if not was.is_complete { continue }

    (now, required) = (catalog.needs_of(after, audience, key), Set.of(was.requires))
    if not now.is_complete or now.requires.any(other => not required.has(other)) { return true }
  }

  proof nothing_is_lost(before, after, audience)
  false
}
