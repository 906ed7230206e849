import tasks
import server/scenarios { Reply, anonymous }
import ./content { Content, Regional, place_of }
import ./passage { Ancestor, Passage }
import ./schema { ContentType, Field, VariesBy }
import ./state { Locale, Market, Record }
import ./studio {
  Studio, add_record, draft_of, publish_current, quest_type, refusal, send_publish, set_fields,
  set_in_country, translate_field, type_with, with_drafts, with_published_sword, with_studio_of,
}

// Each loss that a refusal lists, as in "us item/sword".
fn losses_in(reply: Reply) -> List<Text> {
  expect refusal(reply) == "409 would_withhold"
  studio.listed(reply, "losses", ["market", "record"])
}

test "a loss is found however indirect it is, but only where the record was served" with scenarios {
  with_published_sword((Studio { pat, wes, .. }) => {
    for (key, fields) in [
      ("quest/a", `{"title":"A","needs":["quest/b"]}`),
      ("quest/b", `{"title":"B","needs":["quest/a","item/sword"]}`),
      ("quest/never", `{"title":"Never","needs":["item/sword","item/none"]}`),
      ("quest/walk", `{"title":"Walk","needs":[],"bonus":["item/sword"]}`),
    ] {
      expect add_record(wes, key, fields).status() == 201
    }

    // Germany has no fallback, so it never had any of them.
    expect losses_in(send_publish(pat, [], ["item/sword"])) == [
      "france quest/a", "france quest/b", "quebec quest/a", "quebec quest/b", "us quest/a",
      "us quest/b",
    ]
    expect anonymous().get("/content/us/quest").int_at("records.size") == 3

    expect pat.post("/publish", `{"withdraw":["item/sword"],"allow_losses":true}`).status() == 204
    expect anonymous().get("/content/us/quest").int_at("records.size") == 1
  })
}

test "falling back to another language isn't a loss" with scenarios {
  with_published_sword((Studio { pat, wes, tia }) => {
    for field in ["name", "blurb"] {
      expect translate_field(tia, "item/sword", field, "fr", "Épée").status() == 204
    }

    expect publish_current(pat, ["item/sword"]).status() == 204
    expect set_fields(wes, "item/sword", `{"name":"Saber"}`).status() == 204
    expect publish_current(pat, ["item/sword"]).status() == 204
    expect anonymous().get("/content/france/item/sword").text_at("fields.name") == "Saber"
  })
}

test "a record can come to require another, in one country, if both go out together"
    with scenarios {
  with_published_sword((Studio { pat, wes, .. }) => {
    regional = quest_type.replace(`"needs",`, `"needs","varies_by":"country",`)
    expect pat.put("/types/quest", with_drafts(regional)).status() == 200
    expect add_record(wes, "quest/duel", `{"title":"Duel","needs":["item/sword"]}`).status() == 201
    expect publish_current(pat, ["quest/duel"]).status() == 204

    expect add_record(wes, "item/axe", `{"name":"Axe","power":1}`).status() == 201
    expect set_in_country(wes, "quest/duel", "CA", `{"needs":["item/axe"]}`).status() == 204
    expect losses_in(publish_current(pat, ["quest/duel"])) == ["quebec quest/duel"]
    expect publish_current(pat, ["quest/duel", "item/axe"]).status() == 204
    expect losses_in(send_publish(pat, [], ["item/sword"]))
      == ["france quest/duel", "us quest/duel"]
    expect send_publish(pat, [], ["item/sword", "quest/duel"]).status() == 204
  })
}

test "a circle is lost only in the country where it depends on what's withdrawn" with scenarios {
  quest = with_drafts(type_with([`{"name":"needs","kind":"references","varies_by":"country"}`]))
  with_studio_of(:two, [("quest", quest)], (Studio { pat, wes, .. }) => {
    quests = [
      ("quest/a", `{"needs":["quest/b","quest/c"]}`),
      ("quest/b", `{"needs":["quest/d"]}`),
      ("quest/c", `{"needs":["quest/d"]}`),
      ("quest/d", `{"needs":["quest/a"]}`),
      ("quest/e", `{"needs":[]}`),
    ]

    for (key, fields) in quests { expect add_record(wes, key, fields).status() == 201 }
    expect publish_current(pat, quests.map(((key, _)) => key)).status() == 204
    expect set_in_country(wes, "quest/d", "FR", `{"needs":["quest/e"]}`).status() == 204

    refused = send_publish(pat, [draft_of(pat, "quest/d")], withdraw: ["quest/e"])
    expect refused.int_at("loss_count") == 4
    expect losses_in(refused)
      == ["france quest/a", "france quest/b", "france quest/c", "france quest/d"]

    expect send_publish(pat, [], withdraw: ["quest/e"]).status() == 204
    again = publish_current(pat, ["quest/d"])
    expect again.status() == 409 and again.body == refused.body
    expect publish_current(pat, ["quest/d", "quest/e"]).status() == 204

    last = send_publish(pat, [], withdraw: ["quest/a"])
    expect last.int_at("loss_count") == 3
    expect losses_in(last) == ["usa quest/b", "usa quest/c", "usa quest/d"]
  })
}

test "a refusal counts every loss, and lists the first 100" with scenarios {
  with_published_sword((Studio { pat, wes, .. }) => {
    for number in 10..50 {
      expect add_record(wes, "quest/{number}", `{"title":"Duel","needs":["item/sword"]}`).status()
        == 201
    }

    reply = send_publish(pat, [], ["item/sword"])
    losses = losses_in(reply)
    expect reply.int_at("loss_count") == 120 and losses.size == 100
    expect losses.is_sorted() and losses[99] == "us quest/29"
  })
}

// The rest of this file calls `find` on data that it makes itself.

const market_count = 1_000
const bystander_count = 2_000

fn define(edit state: State, type_name: Name, text_count: Int, needs: Field) {
  texts = List.filled_by(text_count, at => {
    Field { name: Name("text-{at}"), kind: :text, varies_by: :language }
  })

  content_type = ContentType { source_locale: "en", fields: texts + [needs], has_drafts: true }
  state.types.put(type_name, content_type)
}

// Publishes a record that has all of its texts, and refers to `others`.
fn put_record(edit state: State, key: RecordKey, others: [RecordKey]) {
  var passage = Passage("en")
  passage.write_source("Text", 1)
  text = Frozen.of(Content.translatable(passage))

  state.records.put(key, Record {})
  for field in (state.types.get(key.0) else panic("its type was defined")).fields {
    state.contents.put(place_of(key, field.name), match field.varies_by {
      :language => text
      :country => Frozen.of(Content.regional(Regional { default: :references(others) }))
      :nothing => Frozen.of(Content.fixed(:references(others)))
    })
  }
}

const first: RecordKey = ("quest", "first")
const second: RecordKey = ("quest", "second")
const common: RecordKey = ("quest", "common")

test "a loss is found in an earlier build's data, where a `from` names a deleted locale" {
  var before = State {}
  before.locales.put("en", Locale { fallbacks: [] })
  before.locales.put("fr", Locale { fallbacks: ["en"] })
  before.markets.put("france", Market { locale: "fr", country: "FR" })
  define(edit before, "quest", 1, Field { name: "needs", kind: :references })
  put_record(edit before, first, [])
  put_record(edit before, second, [first])

  var passage = Passage("en")
  passage.write_source("Text", 1)
  passage.translate("de", "Text", Ancestor { locale: "en", revision: 1 }, 2)
  passage.translate("fr", "Texte", Ancestor { locale: "de", revision: 2 }, 3)
  passage.remove("de")
  before.contents.put(("quest", "text-0", "second"), Frozen.of(Content.translatable(passage)))

  var after = copy before
  after.records.put(first, Record { stage: :unpublished })
  expect find(before, after, Set.of([first])).listed == [Loss { market: "france", record: second }]
}

// How the items stand to the quests. None of them requires the first quest or the second.
type Bystanders = apart | in_a_chain | with_optional_reference | sharing_a_need

// The second quest needs the first, which needs a common one.
fn large_studio(bystanders: Bystanders, varies_by: VariesBy) -> State {
  var state = State {}
  state.locales.put("en", Locale { fallbacks: [] })
  for number in 0..market_count {
    state.markets.put(Name("{number}"), Market { locale: "en", country: "US" })
  }

  needs = Field { name: "needs", kind: :references, varies_by }
  define(edit state, "quest", 1, needs)
  define(edit state, "item", 99, Field {
    ..needs,
    is_required: bystanders is not :with_optional_reference,
  })

  items: List<RecordKey> = List.filled_by(bystander_count, number => ("item", Name("{number}")))
  for at, item in items {
    put_record(edit state, item, match bystanders {
      :apart => []
      :in_a_chain => items[..at].last_items(1)
      :with_optional_reference => [first]
      :sharing_a_need => [common]
    })
  }

  put_record(edit state, common, [])
  put_record(edit state, first, [common])
  put_record(edit state, second, [first])
  state
}

// Each way that a publish of the first quest can put a market at risk.
table Risk      | losses_per_market: Int {
  withdrawn     | 1
  incomplete    | 2
  needs_missing | 2
  needs_an_item | 0
}

// Resolving every item for every market would take hundreds of times as long as this allows.
test "the search for losses spends no time on the texts of records that can't matter" {
  set_time_limit(120s)
  before = large_studio(each(Bystanders.all), each(VariesBy.nothing, VariesBy.country))
  for risk in Risk.all {
    var after = copy before
    match risk {
      :withdrawn => after.records.put(first, Record { stage: :unpublished })
      :incomplete => after.contents.remove(("quest", "text-0", "first"))
      :needs_missing => put_record(edit after, first, [("item", "missing")])
      :needs_an_item => put_record(edit after, first, [("item", "1")])
    }

    limits = tasks.Limits { cpu: :total(5s) }
    found = tasks.isolated(limits, () => find(before, after, Set.of([first])))
    expect found.count == risk.losses_per_market * market_count
  }
}
