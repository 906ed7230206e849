// A market's readiness report. It asks the same code that serves game clients, so the two agree.
import json { Json }
import server/http { Request, SignedIn }
import server/verbs { Verbs }
import ./access
import ./catalog
import ./content { Edition, RecordKey }
import ./long_read
import ./names { Name }
import ./paging { PageSize, Paging, read_after }
import ./resolution { Audience, Resolved, Slot }
import ./schema { Field }
import ./state { database, State }
import ./survey

// A page of gaps ends early once it names this many fields and references.
const max_page_names = 20_000

pub fn add_routes(edit router: http.Router<Text>) {
  router.with(long_read.report, group => group.read("GET /markets/:market/readiness", show))
}

// A partial record is served, but with something borrowed, stale or left out.
type Status = complete | partial | withheld

data Counts is Json { complete: Int = 0, partial: Int = 0, withheld: Int = 0 }

fn Counts.add(edit self, status: Status) {
  match status {
    :complete => @complete += 1
    :partial => @partial += 1
    :withheld => @withheld += 1
  }
}

// Why a field doesn't have a fresh value of the market's own.
type Cause = empty | untranslated | stale | held_by_group | no_country_value | unavailable_reference

data Issue is Json {
  field: Text,
  cause: Cause,
  withholds_record: Bool,
  served_from: Text? = none,  // a locale or "default", if a value was found anyway
  references: List<Text>? = none,
}

data Gap is Json { record: Text, status: Status, issues: List<Issue> }

// The counts are of every record, and `gaps` is one page of those that aren't complete.
data Report is Json {
  is_ready: Bool,
  total: Counts,
  types: Map<Text, Counts>,
  gaps: List<Gap>,
  next: Text?,
}

data Wanted is http.Query {
  only_withheld: Bool = false,
  drafts: Bool = false,  // Reports as if every draft were published.
}

fn Wanted.lists(self, status: Status) -> Bool {
  match status {
    :complete => false
    :partial => not @only_withheld
    :withheld => true
  }
}

fn show(
  caller: SignedIn<Text>,
  request: Request,
  market: Name,
  paging: Paging,
  wanted: Wanted,
) -> Report {
  database.read(request, state => {
    access.require_producer(state, caller.id)
    edition: Edition = if wanted.drafts { :drafts } else { :public }
    report_on(state, catalog.audience_of(state, market, edition), paging, wanted)
  })
}

// The tally and the page are fed in one pass, since every record's issues would take too much
// memory to keep, and too long to find twice.
fn report_on(state: State, audience: Audience, paging: Paging, wanted: Wanted) -> Report {
  var page = GapPage(paging), tally = Tally(state.types.all().keys())
  keys = state.records.all().keys().filter(key => wanted.drafts or state.has_published_copy(key))
  available = survey.find_available(state, audience, keys)
  for key in keys {
    issues = issues_in(state, audience, key, available)
    status = status_of(available.has(key), issues)
    tally.add(key, status)
    if wanted.lists(status) { page.offer(key, status, issues) }
  }

  Tally { total, types } = take tally
  Report { is_ready: total.withheld == 0, total, types, gaps: page.gaps, next: page.next }
}

fn status_of(is_available: Bool, issues: [Issue]) -> Status {
  if not is_available { :withheld } else if issues.is_empty() { :complete } else { :partial }
}

type Tally { total: Counts = Counts {}, types: Map<Text, Counts> }

fn Tally.new(type_names: [Name]) -> Tally {
  Tally { types: Map.of(type_names, name => (Text(name), Counts {})) }
}

fn Tally.add(edit self, key: RecordKey, status: Status) {
  @total.add(status)
  @types[key.0].add(status)
}

// One page of the gaps that it's offered, which have to come in order.
type GapPage {
  after: RecordKey?,
  limit: PageSize,
  gaps: List<Gap> = [],
  name_count: Int = 0,
  next: Text? = none,
}

fn GapPage.new(paging: Paging) -> GapPage {
  GapPage { after: read_after(paging.after, content.parse_key), limit: paging.limit }
}

fn GapPage.offer(edit self, key: RecordKey, status: Status, take issues: List<Issue>) {
  if @after is some(last) and key <= last { return }

  if @gaps.size < @limit and @name_count < max_page_names {
    @name_count += issues.sum(issue => 1 + (issue.references?.size else 0))
    @gaps.push(Gap { record: content.key_text(key), status, issues })
  } else if @next is none {
    @next = @gaps.last()?.record
  }
}

fn issues_in(
  state: State,
  audience: Audience,
  key: RecordKey,
  available: Set<RecordKey>,
) -> List<Issue> {
  reading = catalog.read_record(state, audience, key) else panic("a listed record exists")
  var issues = List<Issue>()
  for at, slot in reading.slots {
    resolved = reading.resolved[at]
    Field { name, is_required, .. } = slot.field
    if shortfall(slot, resolved, audience) is some(cause) {
      issues.push(Issue {
        field: name,
        cause,
        withholds_record: is_required and resolved is none,
        served_from: served_from(resolved),
      })
    }

    lost = catalog.references_in(resolved).filter(other => not available.has(other))
    if not lost.is_empty() {
      issues.push(Issue {
        field: name,
        cause: :unavailable_reference,
        withholds_record: is_required,
        references: lost.map(content.key_text),
      })
    }
  }

  issues
}

// Returns none if the market has its own fresh value, or if an optional field isn't in use.
fn shortfall(slot: Slot, resolved: Resolved?, audience: Audience) -> Cause? {
  match slot.content {
    some(:fixed(_)) => none
    some(:regional(_)) => if resolved?.origin == :country { none } else { :no_country_value }
    some(:translatable(passage)) if passage.has_source() => {
      if not passage.wordings.has(audience.locale) { return :untranslated }
      if passage.is_stale(audience.locale) { return :stale }
      if resolved?.origin == :locale(audience.locale) { none } else { :held_by_group }
    }
    some(:translatable(_)) | none => {
      if not slot.field.is_required { return none }
      if slot.field.varies_by is :country { :no_country_value } else { :empty }
    }
  }
}

fn served_from(resolved: Resolved?) -> Text? {
  match try resolved?.origin {
    :locale(tag) => tag
    :default => "default"
    :fixed | :country => none
  }
}
