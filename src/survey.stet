// Reads some records and all that they require, to find which are withheld from each market.
//
// A read surveys one market. A publish surveys all that it puts at risk, and other writers wait for
// that, so each record is read once however many markets there are. Each market has a graph of its
// own, since what a record lacks or requires may differ between them.
part proofs/survey

import ./availability { Graph, Links, Number, Numbering, is_numbered }
import ./catalog
import ./content { Edition, RecordKey }
import ./due
import ./resolution { Audience }
import ./state { State }

// The memory limit of a request that makes a survey, which takes up to 16 bytes for each required
// reference. This is enough for as many as a request has time to follow.
pub const request_memory = 2 << 30

// Returns those that the market may have, among `wanted` and all that they require.
pub fn find_available(state: State, audience: Audience, wanted: [RecordKey]) -> Set<RecordKey> {
  // Whatever a served record requires is served too.
  claim due.can_all_be_served(state, audience, result)

  // A wanted record is served if it could be, along with any choice of others.
  claim every records: Set<RecordKey> {
    if due.can_all_be_served(state, audience, records) {
      every key in wanted { not records.has(key) or result.has(key) }
    }
  }

  // The same, for one record at a time.
  claim every key in result { due.is_available(state, audience, key) }
  claim every key in wanted { result.has(key) == due.is_available(state, audience, key) }

  survey = Survey(state, audience.edition, [audience], Set.of(wanted))
  is_withheld = survey.withheld_from(0, proof_only(state))
  proof requirements_are_numbered(survey.graphs[0], survey.records, state, audience)
  availability.those_with(survey.records, is_withheld, mark: false)
}

pub type Survey {
  pub readonly edition: Edition,
  pub readonly audiences: List<Audience>,
  pub readonly records: Numbering,  // the wanted ones, and then the others as they're met
  graphs: List<Graph>,              // one for each audience, of the records that have been read
  read_count: Size = 0,
  no_links: Links,  // shared by the many records that require nothing
}

// Whether it says just what each of its records needs in this state.
pub spec fn Survey.describes(self, state: State) -> Bool {
  @is_true_of(state) and @read_count == @records.size
}

// Whether every record of the earlier numbering has kept its number.
pub spec fn extends(later: Numbering, earlier: Numbering) -> Bool {
  later.size >= earlier.size
    and every number in 0..earlier.size { later.key_at(number) == earlier.key_at(number) }
}

pub fn Survey.new(
  state: State,
  edition: Edition,
  take audiences: List<Audience>,
  take wanted: Numbering,
) -> Survey {
  proved require every audience in audiences { audience.edition == edition }
  claim result.describes(state) and extends(result.records, old wanted)
  claim result.edition == edition and result.audiences == old audiences

  graphs = List.filled(audiences.size, Graph())
  var survey = Survey { edition, audiences, records: wanted, graphs, no_links: Frozen.of([]) }
  survey.read_the_rest(state)
  survey
}

// Makes a survey of one state into a survey of another, by reading again only what has `changed`.
pub fn Survey.update(edit self, before: ProofOnly<State>, after: State, changed: Set<RecordKey>) {
  proved require @describes(before), reads_the_same(before, after, @edition, changed)
  claim @describes(after) and extends(@records, old @records)
  claim @audiences == old @audiences

  for number in 0..@read_count {
    invariant extends(@records, old @records) and @is_whole()
    invariant every i in 0..number { @has_read(after, i) }
    invariant every i in number..@read_count { @has_read(before, i) }

    key = @records.key_at(number)
    if changed.has(key) {
      by_audience = @read_links(after, key)
      set_links(edit @graphs, number, by_audience)
    }
  }

  @read_the_rest(after)
}

pub spec fn reads_the_same(
  before: State,
  after: State,
  edition: Edition,
  changed: Set<RecordKey>,
) -> Bool {
  every key: RecordKey {
    (after.records.row(key) is none) == (before.records.row(key) is none)
      and (changed.has(key)
        or (due.exists(after, edition, key) == due.exists(before, edition, key)
          and identical(due.slots_of(after, edition, key), due.slots_of(before, edition, key))))
  }
}

// Returns, for each audience, whether each record is withheld from it.
pub fn Survey.withheld(self, state: ProofOnly<State>) -> List<List<Bool>> {
  proved require @describes(state)
  claim result.size == @audiences.size
  claim every position, is_withheld in result {
    is_withheld.size == @records.size and every number in 0..@records.size {
      is_withheld[number]
        == not due.is_available(state, @audiences[position], @records.key_at(number))
    }
  }

  List.filled_by(@audiences.size, position => @withheld_from(position, state))
}

fn Survey.withheld_from(self, position: Size, state: ProofOnly<State>) -> List<Bool> {
  proved require position < @audiences.size, @describes(state)
  claim result.size == @records.size and every number in 0..@records.size {
    result[number] == not due.is_available(state, @audiences[position], @records.key_at(number))
  }

  graph = @graphs[position]
  is_withheld = availability.find_withheld(graph)
  proof the_rest_are_available(is_withheld, graph, @records, state, @audiences[position])
  proof the_withheld_are_unavailable(is_withheld, graph, @records, state, @audiences[position])
  is_withheld
}

// Reading a record may number more, so this goes on until it has caught up.
fn Survey.read_the_rest(edit self, state: State) {
  proved require @is_true_of(state)
  claim @describes(state) and extends(@records, old @records)

  while @read_count < @records.size {
    invariant @is_true_of(state) and extends(@records, old @records)

    key = @records.key_at(@read_count)
    by_audience = @read_links(state, key)
    set_links(edit @graphs, @read_count, by_audience)
    @read_count += 1
  }
}

// Gives one record its links in each graph. It's either there already, or the next to be added.
fn set_links(edit graphs: List<Graph>, number: Size, take by_graph: List<Links>) {
  proved require by_graph.size == graphs.size, every graph in graphs { number <= graph.size }
  claim graphs.size == old graphs.size
    and every at, graph in graphs { is_set(graph, (old graphs)[at], number, (old by_graph)[at]) }

  for at, links in take by_graph {
    if number < graphs[at].size { graphs[at][number] = links } else { graphs[at].push(links) }
  }
}

// Returns a record's links for each audience, and numbers the records that they lead to.
fn Survey.read_links(edit self, state: State, key: RecordKey) -> List<Links> {
  proved require @is_whole()
  claim extends(@records, old @records) and result.size == @audiences.size
  claim every at, audience in @audiences {
    are_links_of(result[at], @records, state, audience, key)
  }

  slots = catalog.read_slots(state, @edition, key) else return List.filled(@audiences.size, none)

  // Most records require the same others everywhere, so their markets share one list.
  var by_audience = List<Links>(), required = List<RecordKey>(), links = @no_links
  for done in 0..@audiences.size {
    invariant by_audience.size == done and extends(@records, old @records)
    invariant leads_to(links, required, @records, state)
    invariant every at, earlier in by_audience {
      are_links_of(earlier, @records, state, @audiences[at], key)
    }

    audience = @audiences[done]
    needs = catalog.needs_in(slots, resolution.resolve(slots, audience))
    prove catalog.are_needs_of(needs, state, audience, key)
    if not needs.is_complete {
      by_audience.push(none)
      continue
    }

    if required != needs.requires {
      links = links_to(edit @records, state, needs.requires)
      required = needs.requires
    }

    by_audience.push(links)
  }

  by_audience
}

// Returns none if one of these records doesn't exist. It then numbers none of them, since nothing
// limits how many missing records there are, and the others needn't be read.
fn links_to(edit records: Numbering, state: State, required: [RecordKey]) -> Links {
  claim extends(records, old records) and leads_to(result, required, records, state)

  if required.any(key => not records.has(key) and not state.records.has(key)) { return none }

  var numbers = List<Number>()
  numbers.reserve(required.size)
  for key in required { numbers.push(number_of(edit records, key)) }

  Frozen.of(numbers)
}

fn number_of(edit records: Numbering, key: RecordKey) -> Number {
  claim extends(records, old records) and is_numbered(records, result, key)

  if records.position(key) is some(number) { return Number(number) }
  records.add(key)
  Number(records.size - 1)
}
