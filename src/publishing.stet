// The route by which producers publish drafts and withdraw records, all in one change.
import error
import json { Json }
import server/http { Request, Response, SignedIn }
import server/verbs { Verbs }
import ./access
import ./content { RecordKey, place_of }
import ./drafts
import ./due
import ./losses { Losses }
import ./names { Name }
import ./publication
import ./state { database, State }
import ./survey
import ./validity

const max_named_records = 1_000

pub fn add_routes(edit router: http.Router<Text>) {
  // Looking for losses may read every record.
  router.with(
    http.Options { cpu: 25s, memory: survey.request_memory },
    group => group.write("POST /publish", publish),
  )
}

data Draft is Json { record: Text, version: Int }

data Order is Json {
  publish: List<Draft> = [],
  withdraw: List<Text> = [],
  allow_losses: Bool = false,
}

type Action = publish(version: Int) | withdraw
type Plan = Map<RecordKey, Action>

fn publish(caller: SignedIn<Text>, request: Request, order: Order) -> Response {
  database.write(request, caller, (state, tx) => {
    access.require_producer(state, tx.user_id)
    carry_out(edit state, order.to_plan(), order.allow_losses) catch Losses(found) {
      return would_withhold(found)
    }

    http.empty(204)
  })
}

fn Order.to_plan(self) -> Plan {
  claim if succeeds {
    result.size == @publish.size + @withdraw.size
      and (every draft in @publish { asks(result, draft.record, :publish(draft.version)) })
      and every record in @withdraw { asks(result, record, :withdraw) }
  }

  if not (1 <= @publish.size + @withdraw.size <= max_named_records) {
    fail error.bad_request("name 1 to {max_named_records} records", code: "bad_count")
  }

  var plan = Plan()
  for draft in @publish { add_action(edit plan, draft.record, :publish(draft.version)) }
  for record in @withdraw { add_action(edit plan, record, :withdraw) }
  plan
}

spec fn asks(plan: Plan, record: Str, action: Action) -> Bool {
  content.parse_key(record) is some(key) and plan.get(key) == action
}

fn add_action(edit plan: Plan, record: Str, action: Action) {
  claim if succeeds {
    plan.size == old plan.size + 1 and asks(plan, record, action)
  }

  claim every key, earlier in old plan { plan.get(key) == earlier }

  key = content.parse_key(record)
    else fail error.bad_request("a record's name looks like item/sword", code: "bad_name")
  if plan.has(key) {
    fail about(key, error.bad_request("is named twice", code: "repeated_record"))
  }

  plan[key] = action
}

spec fn is_acceptable(plan: Plan, state: State) -> Bool {
  every key, action in plan {
    state.records.row(key) is some(record)
      and publication.has_drafts(state, key)
      and (action is :withdraw or action == :publish(record.version))
  }
}

// Whether the published copies are now just as the plan asks, and every draft is as it was.
spec fn is_carried_out(plan: Plan, before: State, after: State) -> Bool {
  identical(after, State { ..before, records: after.records, set_aside: after.set_aside })
    and every key: RecordKey {
      after.records.row(key)?.version == before.records.row(key)?.version and match plan.get(key) {
        none => publication.keeps_copy(before, after, key)
        some(:withdraw) => not publication.has_copy(after, key)
        some(:publish(_)) => publication.has_copy(after, key) and every field: Name {
          place = place_of(key, field)
          identical(publication.copy_at(after, place), before.contents.row(place))
        }
      }
    }
}

// Each refusal is tried on every record before the next one is.
fn check_records(state: State, plan: Plan) {
  claim succeeds == is_acceptable(plan, state)

  for key, _ in plan {
    if not state.records.has(key) { fail about(key, error.not_found()) }
  }

  for key, _ in plan {
    drafts.require_drafts(state, key) catch refusal { fail about(key, refusal) }
  }

  for key, action in plan {
    :publish(version) = action else continue
    drafts.require_version(state, key, version) catch refusal { fail about(key, refusal) }
  }
}

fn about(key: RecordKey, take refusal: error.Error) -> error.Error {
  error.with_field(refusal, content.key_text(key))
}

fn carry_out(edit state: State, plan: Plan, allow_losses: Bool) {
  claim if fails { identical(state, old state) }
  claim if succeeds {
    is_acceptable(plan, old state) and is_carried_out(plan, old state, state)
  }

  claim if validity.is_valid(old state) { validity.is_valid(state) }

  // Unless that's allowed, no market loses a record that wasn't withdrawn.
  claim if succeeds and not allow_losses and validity.published_content_fits(old state) {
    every market: Name {
      every key: RecordKey {
        if due.gets(old state, market, key) {
          due.gets(state, market, key) or plan.get(key) == :withdraw
        }
      }
    }
  }

  check_records(state, plan)
  var after = copy state
  apply(edit after, plan)
  if not allow_losses {
    found = losses.find(state, after, Set.of(plan.keys()))
    if found.count > 0 { fail found }
  }

  state = after
}

fn apply(edit state: State, plan: Plan) {
  proved require is_acceptable(plan, state)
  claim is_carried_out(plan, old state, state)
  claim if validity.is_valid(old state) { validity.is_valid(state) }

  for key, action in plan {
    drafts.set_stage(edit state, key, if action is :withdraw { :unpublished } else { :published })
  }
}

data LossView is Json { market: Text, record: Text }
data Refusal is Json { error: Text, message: Text, loss_count: Int, losses: List<LossView> }

fn would_withhold(found: Losses) -> Response {
  http.json(409, json.encode(Refusal {
    error: "would_withhold",
    message: "markets would lose records, so this needs allow_losses",
    loss_count: found.count,
    losses: found.listed.map(loss => LossView {
      market: loss.market,
      record: content.key_text(loss.record),
    }),
  }))
}
