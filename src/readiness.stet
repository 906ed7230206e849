// A market's readiness report. It asks the same code that serves game clients, so the two agree.
import json { Json }
import server/http { Request, SignedIn }
import server/verbs { Verbs }
import ./access
import ./catalog
import ./content { Edition, RecordKey }
import ./names { Name }
import ./paging { PageSize, read_after }
import ./resolution { Audience, Resolved, Slot }
import ./schema { Field }
import ./state { database, long_read_cpu, State }
import ./survey

// A page of gaps ends early once it names this many fields and references.
const max_page_names = 20_000

pub fn add_routes(edit router: http.Router<Text>) {
  // This reads every record, so it has to be allowed to finish on a busy server.
  router.with(
    http.Options { cpu: long_read_cpu, slow: :finish, memory: catalog.request_memory },
    group => group.read("GET /markets/:market/readiness", show),
  )
}

// A partial record is served, but with something borrowed, stale or left out.
type Status = complete | partial | withheld

data Counts is Json { complete: Int = 0, partial: Int = 0, withheld: Int = 0 }

fn Counts.add(edit self, status: Status) {
  match status {
    :complete => @complete += 1
    :partial => @partial += 1
    :withheld => @withheld += 1
  }
}

// Why a field doesn't have a fresh value of the market's own.
type Cause = empty | untranslated | stale | held_by_group | no_country_value | unavailable_reference

data Issue is Json {
  field: Text,
  cause: Cause,
  withholds_record: Bool,
  served_from: Text? = none,  // a locale or "default", if a value was found anyway
  references: List<Text>? = none,
}

data Gap is Json { record: Text, status: Status, issues: List<Issue> }

// The counts are of every record, and `gaps` is one page of those that aren't complete.
data Report is Json {
  is_ready: Bool = true,
  total: Counts = Counts {},
  types: Map<Text, Counts> = Map(),
  gaps: List<Gap> = [],
  next: Text? = none,
}

data Wanted is http.Query {
  after: Text? = none,
  limit: PageSize = 100,
  only_withheld: Bool = false,
  drafts: Bool = false,  // Reports as if every draft were published.
}

fn show(caller: SignedIn<Text>, request: Request, market: Name, wanted: Wanted) -> Report {
  database.read(request, state => {
    access.require_producer(state, caller.id)
    edition: Edition = if wanted.drafts { :drafts } else { :public }
    report_on(state, catalog.audience_of(state, market, edition), wanted)
  })
}

fn report_on(state: State, audience: Audience, wanted: Wanted) -> Report {
  after = read_after(wanted.after, content.parse_key)
  var report = Report {}, page_names = 0
  for type_name in state.types.all().keys() { report.types[type_name] = Counts {} }

  keys = state.records.all().keys().filter(key => wanted.drafts or state.has_published_copy(key))
  available = survey.find_available(state, audience, keys)
  for key in keys {
    issues = issues_in(state, audience, key, available)
    status: Status = if not available.has(key) {
      :withheld
    } else if issues.is_empty() {
      :complete
    } else {
      :partial
    }

    report.total.add(status)
    report.types[key.0].add(status)

    is_listed = status is :withheld or (status is :partial and not wanted.only_withheld)
    if not is_listed or (after is some(last) and key <= last) { continue }

    if report.gaps.size < wanted.limit and page_names < max_page_names {
      page_names += issues.sum(issue => 1 + (issue.references?.size else 0))
      report.gaps.push(Gap { record: content.key_text(key), status, issues })
    } else if report.next is none {
      report.next = report.gaps.last()?.record
    }
  }

  report.is_ready = report.total.withheld == 0
  report
}

fn issues_in(
  state: State,
  audience: Audience,
  key: RecordKey,
  available: Set<RecordKey>,
) -> List<Issue> {
  reading = catalog.read_record(state, audience, key) else panic("a listed record exists")
  var issues = List<Issue>()
  for at, slot in reading.slots {
    resolved = reading.resolved[at]
    Field { name, is_required, .. } = slot.field
    if shortfall(slot, resolved, audience) is some(cause) {
      issues.push(Issue {
        field: name,
        cause,
        withholds_record: is_required and resolved is none,
        served_from: served_from(resolved),
      })
    }

    lost = catalog.references_in(resolved).filter(other => not available.has(other))
    if not lost.is_empty() {
      issues.push(Issue {
        field: name,
        cause: :unavailable_reference,
        withholds_record: is_required,
        references: lost.map(content.key_text),
      })
    }
  }

  issues
}

// Returns none if the market has its own fresh value, or if an optional field isn't in use.
fn shortfall(slot: Slot, resolved: Resolved?, audience: Audience) -> Cause? {
  match slot.content {
    some(:fixed(_)) => none
    some(:regional(_)) => if resolved?.origin == :country { none } else { :no_country_value }
    some(:translatable(passage)) if passage.has_source() => {
      if not passage.wordings.has(audience.locale) { return :untranslated }
      if passage.is_stale(audience.locale) { return :stale }
      if resolved?.origin == :locale(audience.locale) { none } else { :held_by_group }
    }
    some(:translatable(_)) | none => {
      if not slot.field.is_required { return none }
      if slot.field.varies_by is :country { :no_country_value } else { :empty }
    }
  }
}

fn served_from(resolved: Resolved?) -> Text? {
  match try resolved?.origin {
    :locale(tag) => tag
    :default => "default"
    :fixed | :country => none
  }
}
