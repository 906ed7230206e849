import server/scenarios { Reply, anonymous, kill, start }
import ./content { Content, Edition }
import ./discarding
import ./editing
import ./resolution { Audience }
import ./schema { ContentType, Field }
import ./state { Record, Rights }
import ./studio {
  Studio, add_record, draft_of, fetch, pending, publish_current, refusal, send_publish, set_fields,
  translate_field, with_drafts, with_published_sword, with_studio_of,
}

test "publishing puts out the whole draft, and withdrawing keeps it" with scenarios {
  with_published_sword((Studio { pat, wes, tia }) => {
    expect set_fields(wes, "item/sword", `{"name":"Saber","blurb":null}`).status() == 204
    expect translate_field(tia, "item/sword", "name", "fr", "Sabre").status() == 204
    for key in ["item/axe", "item/club"] {
      expect add_record(wes, key, `{"name":"New","power":1}`).status() == 201
    }

    sword = draft_of(pat, "item/sword")
    expect publish_current(pat, ["item/sword", "item/axe"]).status() == 204
    expect fetch("france/item/sword").json_at("fields") == `{"name":"Sabre","power":7}`
    expect fetch("us/item/axe").status() == 200 and fetch("us/item/club").status() == 404

    expect set_fields(wes, "item/axe", `{"power":2}`).status() == 204
    expect send_publish(pat, [sword], withdraw: ["item/axe", "item/club"]).status() == 204
    expect fetch("us/item").int_at("records.size") == 1
    expect publish_current(pat, ["item/axe"]).status() == 204
    expect fetch("us/item/axe").int_at("fields.power") == 2
  })
}

test "a publish gets the first refusal that any of its records earns" with scenarios {
  with_published_sword((Studio { pat, wes, tia }) => {
    expect add_record(wes, "quest/live", "\{}").status() == 201
    expect add_record(wes, "item/axe", `{"name":"Axe","power":1}`).status() == 201
    (axe, seen) = (draft_of(pat, "item/axe"), draft_of(pat, "item/sword"))
    expect set_fields(wes, "item/sword", `{"name":"TODO"}`).status() == 204

    expect refusal(send_publish(each(wes, tia), [axe])) == "403 not_a_producer"
    expect refusal(send_publish(pat, [axe, axe])) == "400 repeated_record"
    expect refusal(send_publish(pat, [axe, seen], ["item/none", "sword"])) == "400 bad_name"
    expect send_publish(pat, [axe, seen], ["quest/live", "pet/cat"]).status() == 404
    expect refusal(send_publish(pat, [axe, seen], ["quest/live"])) == "409 no_drafts"

    changed = send_publish(pat, [axe, seen])
    expect refusal(changed) == "409 draft_changed" and changed.text_at("field") == "item/sword"
    expect pat.post("/publish", `{"publish":[{"record":"item/axe"}]}`).status() == 400

    missing = List.filled_by(1_000, number => "item/{number}")
    expect send_publish(pat, [], missing).status() == 404
    expect refusal(send_publish(pat, [axe], missing)) == "400 bad_count"
    expect pat.get("/drafts").int_at("records.size") == 2
  })
}

// The rest of this file takes one offer through its life, on one server.

const offer_type = `
  {"source_locale":"en","has_drafts":true,"fields":[
    {"name":"terms","kind":"text","varies_by":"language","may_fall_back":false}
  ]}
  `

const quest_type = `{"source_locale":"en","fields":[{"name":"needs","kind":"references"}]}`

const spring = "offer/spring"
const summer = "offer/summer"
const hunt = "quest/hunt"

fn served_in(market: Str) -> List<Text> {
  keys: List<Text> = [spring, summer, hunt]
  keys.filter(key => {
    status = fetch("{market}/{key}").status()
    expect status is 200 | 404
    status == 200
  })
}

fn write_first_draft(team: Studio) {
  expect add_record(team.wes, spring, `{"terms":"Ends Mondey"}`).status() == 201
  expect add_record(team.wes, hunt, `{"needs":["offer/spring"]}`).status() == 201
  expect served_in("usa").is_empty() and served_in("france").is_empty()

  report = team.pat.get("/markets/usa/readiness")
  expect report.json_at("total") == `{"complete":0,"partial":0,"withheld":1}`
  expect report.text_at("gaps.0.record") == hunt
  expect report.text_at("gaps.0.issues.0.cause") == "unavailable_reference"
  expect pending(team.wes) == ["offer/spring false"]
  expect team.wes.get("/preview/usa/{hunt}").status() == 200
  expect anonymous().get("/preview/usa/{hunt}").status() == 401
  expect team.wes.get("/preview/france/{spring}").status() == 404
}

fn translate_and_publish(team: Studio) {
  untranslated = draft_of(team.pat, spring)
  expect translate_field(team.tia, spring, "terms", "fr", "Finit lundi").status() == 204
  expect publish_current(team.wes, [spring]).status() == 403
  expect refusal(send_publish(team.pat, [untranslated])) == "409 draft_changed"
  expect publish_current(team.pat, [spring]).status() == 204
  expect served_in("usa") == [spring, hunt] and served_in("france") == [spring, hunt]
  expect pending(team.wes).is_empty()
  expect set_fields(team.wes, spring, `{"terms":"Ends Mondey"}`).status() == 204
  expect pending(team.wes).is_empty()
}

fn fix_typo(team: Studio) {
  etags = ["usa", "france"].map(market => Text(fetch("{market}/{spring}").header("etag")))
  expect set_fields(team.wes, spring, `{"terms":"Ends Monday"}`).status() == 204
  (usa, france) = (fetch("usa/{spring}"), fetch("france/{spring}"))
  expect usa.text_at("fields.terms") == "Ends Mondey" and usa.header("etag") == etags[0]
  expect france.text_at("fields.terms") == "Finit lundi" and france.header("etag") == etags[1]
  expect france.json_at("stale") == "[]"

  expect team.tia.get("/locales/fr/work").json_at("records.0.fields.terms.translation.is_stale")
    == "true"
  expect team.pat.get("/markets/france/readiness").int_at("total.complete") == 2
  expect team.pat.get("/markets/france/readiness?drafts=true").int_at("total.withheld") == 2
  expect refusal(team.pat.put("/types/offer", offer_type.replace("true", "false")))
    == "409 has_pending"
}

fn publish_fix(team: Studio) {
  refused = publish_current(team.pat, [spring])
  expect refusal(refused) == "409 would_withhold" and refused.int_at("loss_count") == 2
  expect refused.json_at("losses")
    == `[{"market":"france","record":"offer/spring"},{"market":"france","record":"quest/hunt"}]`
  expect fetch("usa/{spring}").text_at("fields.terms") == "Ends Mondey"
  expect served_in("france") == [spring, hunt] and pending(team.wes) == ["offer/spring true"]

  expect translate_field(team.tia, spring, "terms", "fr", "Finit lundi").status() == 204
  expect publish_current(team.pat, [spring]).status() == 204
  expect fetch("usa/{spring}").text_at("fields.terms") == "Ends Monday"
  expect served_in("france") == [spring, hunt]
}

fn replace_with_summer(team: Studio) {
  expect add_record(team.wes, summer, `{"terms":"Ends in June"}`).status() == 201
  order = Order {
    publish: [Draft { record: summer, version: studio.version_of(team.pat, summer) }],
    withdraw: [spring],
  }

  refused = team.pat.post("/publish", json.encode(order))
  expect refusal(refused) == "409 would_withhold"
  expect refused.json_at("losses")
    == `[{"market":"france","record":"quest/hunt"},{"market":"usa","record":"quest/hunt"}]`
  expect pending(team.wes) == ["offer/summer false"]

  expect team.pat.post("/publish", json.encode(Order { ..order, allow_losses: true })).status()
    == 204
  expect served_in("usa") == [summer] and served_in("france").is_empty()
  expect pending(team.wes) == ["offer/spring false"]
  draft = team.wes.get("/records/{spring}")
  expect draft.text_at("fields.terms.locales.en.text") == "Ends Monday"
  expect draft.text_at("fields.terms.locales.fr.text") == "Finit lundi"
}

fn send_bad_orders(team: Studio) {
  current = draft_of(team.pat, spring)
  expect team.pat.post("/publish", "\{}").status() == 400
  expect send_publish(team.pat, [current], [spring]).status() == 400
  expect send_publish(team.pat, [], ["offer/none"]).status() == 404
  expect refusal(send_publish(team.pat, [], [hunt])) == "409 no_drafts"
  expect send_publish(team.pat, [], [spring]).status() == 204

  wrong = studio.Draft { record: summer, version: studio.version_of(team.pat, summer) + 1 }
  expect refusal(send_publish(team.pat, [current, wrong])) == "409 draft_changed"
  expect pending(team.wes) == ["offer/spring false"]
}

fn clear_drafts(team: Studio) {
  expect publish_current(team.pat, [spring]).status() == 204
  expect set_fields(team.tia, "{spring}/translations/fr", `{"terms":null}`).status() == 204
  kill()
  start([])
  expect fetch("france/{spring}").text_at("fields.terms") == "Finit lundi"
  expect pending(team.wes) == ["offer/spring true"]

  for key in [spring, summer] {
    expect set_fields(team.wes, key, `{"terms":null}`).status() == 204
  }

  expect refusal(team.pat.put("/types/offer", offer_type.replace("terms", "rules")))
    == "409 has_content"
}

fn switch_and_delete(team: Studio) {
  expect team.pat.put("/types/quest", with_drafts(quest_type)).status() == 200
  expect served_in("usa").has(hunt) and served_in("france").has(hunt)
  expect pending(team.wes) == ["offer/spring true", "offer/summer true"]
  expect team.pat.put("/types/quest", studio.without_drafts(quest_type)).status() == 200

  last_version = studio.version_of(team.pat, summer)
  expect team.pat.delete("/records/{summer}").status() == 204
  expect served_in("usa") == [spring, hunt]
  expect add_record(team.wes, summer, `{"terms":"Ends in June"}`).status() == 201
  expect pending(team.wes) == ["offer/spring true", "offer/summer false"]
  for version in 0..=last_version {
    expect refusal(send_publish(team.pat, [studio.Draft { record: summer, version }]))
      == "409 draft_changed"
  }
}

test "an offer is drafted, published, corrected and replaced" with scenarios {
  with_studio_of(:two, [("offer", offer_type), ("quest", quest_type)], team => {
    write_first_draft(team)
    translate_and_publish(team)
    fix_typo(team)
    publish_fix(team)
    replace_with_summer(team)
    send_bad_orders(team)
    clear_drafts(team)
    switch_and_delete(team)
  })
}

// No request can save such a text, so this works on the data itself.
test "a text with a NUL that an earlier build saved is published, served and brought back" {
  key: RecordKey = ("item", "axe")
  name = Field { name: "name", kind: :text }
  var state = State {}
  state.staff.put("pat", Rights { is_producer: true })
  state.types.put("item", ContentType { source_locale: "en", fields: [name], has_drafts: true })
  state.records.put(key, Record { stage: :unpublished })
  state.contents.put(("item", "name", "axe"), Frozen.of(Content.fixed(:text("\u{0}Axe"))))

  carry_out(edit state, Map.of_pairs([(key, Action.publish(0))]), allow_losses: false)
  editing.set_fields(edit state, "pat", key, Map.of_pairs([("name", json.Tree.text("Axe"))]))
  discarding.discard(edit state, "pat", key, state.last_version)

  audience = Audience { locale: "en", fallbacks: [], country: "US", edition: each(Edition.all) }
  reading = catalog.read_record(state, audience, key) else panic("it's published")
  expect reading.resolved[0]?.value == :text("\u{0}Axe")
}
