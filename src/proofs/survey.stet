// Steps toward the claims in survey.stet.
part of survey

// Whether what it has read so far is so.
spec fn Survey.is_true_of(self, state: State) -> Bool {
  @is_whole() and every number in 0..@read_count { @has_read(state, number) }
}

spec fn Survey.is_whole(self) -> Bool {
  @graphs.size == @audiences.size
    and @read_count <= @records.size
    and @no_links?.size == 0
    and (every audience in @audiences { audience.edition == @edition })
    and every graph in @graphs { graph.size == @read_count }
}

spec fn Survey.has_read(self, state: State, number: Int) -> Bool {
  0 <= number < @records.size and every at, graph in @graphs {
    at < @audiences.size
      and number < graph.size
      and are_links_of(graph[number], @records, state, @audiences[at], @records.key_at(number))
  }
}

spec fn is_set(graph: Graph, earlier: Graph, number: Int, links: Links) -> Bool {
  graph.size == max(earlier.size, number + 1) and every at, found in graph {
    if at == number {
      identical(found, links)
    } else {
      at < earlier.size and identical(found, earlier[at])
    }
  }
}

spec fn leads_to(links: Links, required: [RecordKey], records: Numbering, state: State) -> Bool {
  match links {
    none => any key in required { state.records.row(key) is none }
    some(found) => found.size == required.size
      and every at, key in required { is_numbered(records, found[at], key) }
  }
}

spec fn are_links_of(
  links: Links,
  records: Numbering,
  state: State,
  audience: Audience,
  key: RecordKey,
) -> Bool {
  slots = due.slots_of(state, audience.edition, key)
  match links {
    none => not due.exists(state, audience.edition, key)
      or not due.is_complete(slots, audience)
      or any other: RecordKey {
        due.requires(slots, audience, other) and state.records.row(other) is none
      }
    some(found) => due.exists(state, audience.edition, key)
      and due.is_complete(slots, audience)
      and (every number in found.value {
        number < records.size and due.requires(slots, audience, records.key_at(number))
      })
      and every other: RecordKey {
        if due.requires(slots, audience, other) {
          any number in found.value { is_numbered(records, number, other) }
        }
      }
  }
}

spec fn is_graph_of(graph: Graph, records: Numbering, state: State, audience: Audience) -> Bool {
  graph.size == records.size and every number, links in graph {
    are_links_of(links, records, state, audience, records.key_at(number))
  }
}

proof fn requirements_are_numbered(
  graph: Graph,
  records: Numbering,
  state: State,
  audience: Audience,
) {
  require is_graph_of(graph, records, state, audience)
  claim every key in records {
    every other: RecordKey {
      if due.is_available(state, audience, key)
          and due.requires(due.slots_of(state, audience.edition, key), audience, other) {
        records.has(other) and due.is_available(state, audience, other)
      }
    }
  }
}

proof fn the_rest_are_available(
  is_withheld: [Bool],
  graph: Graph,
  records: Numbering,
  state: State,
  audience: Audience,
) {
  require is_graph_of(graph, records, state, audience)
  require availability.withholds_enough(is_withheld, graph)
  claim every number in 0..records.size {
    is_withheld[number] or due.is_available(state, audience, records.key_at(number))
  }

  spec served = availability.those_with(records, is_withheld, mark: false)

  prove due.can_all_be_served(state, audience, served)
}

proof fn the_withheld_are_unavailable(
  is_withheld: [Bool],
  graph: Graph,
  records: Numbering,
  state: State,
  audience: Audience,
) {
  require is_graph_of(graph, records, state, audience), is_withheld.size == graph.size
  require every marks: List<Bool> {
    if availability.withholds_enough(marks, graph) { availability.is_within(is_withheld, marks) }
  }

  claim every number in 0..records.size {
    not (is_withheld[number] and due.is_available(state, audience, records.key_at(number)))
  }

  spec is_unavailable = records.keys().map(key => not due.is_available(state, audience, key))
  prove availability.withholds_enough(is_unavailable, graph)
}
