import json
import server/scenarios { Reply, TestClient, anonymous, kill, start }
import ./studio {
  Studio, add_record, discard_current, fetch, hire, listed, publish_current, refusal, revision_of,
  send_discard, set_fields, translate_field, version_of, with_published_sword, set_in_country,
  text_field, type_with, with_drafts, with_studio_of,
}

const sword = "item/sword"
const spring = "offer/spring"

test "a discard brings back what was changed or cleared, and drops what was added" with scenarios {
  with_published_sword((Studio { pat, wes, .. }) => {
    expect set_fields(wes, sword, `{"blurb":null}`).status() == 204
    expect publish_current(pat, [sword]).status() == 204
    (published, first) = (wes.get("/records/{sword}").json_at("fields"), version_of(wes, sword))

    expect set_fields(wes, sword, `{"name":"Saber","blurb":"New.","power":null}`).status() == 204
    edited = version_of(wes, sword)
    expect add_record(wes, "item/axe", `{"name":"Axe"}`).status() == 201
    expect send_discard(wes, sword, edited).status() == 204
    expect wes.get("/records/{sword}").json_at("fields") == published
    expect version_of(wes, sword) > edited > first
    expect wes.get("/drafts").int_at("records.size") == 1
    expect wes.get("/records/item/axe").contains("Axe")
  })
}

test "a discard gets the first refusal that it earns" with scenarios {
  with_published_sword((Studio { pat, wes, tia }) => {
    expect add_record(wes, "quest/live", "\{}").status() == 201
    expect set_fields(wes, sword, `{"name":"Saber"}`).status() == 204
    expect refusal(send_discard(tia, "item/none", -1)) == "403 not_an_editor"
    expect send_discard(pat, each("item/none", "pet/cat"), -1).status() == 404
    expect refusal(send_discard(pat, "quest/live", -1)) == "409 no_drafts"
    expect refusal(send_discard(pat, sword, -1)) == "409 draft_changed"

    expect studio.send_publish(pat, [], withdraw: [sword]).status() == 204
    expect refusal(send_discard(pat, sword, -1)) == "409 draft_changed"
    expect refusal(discard_current(pat, sword)) == "409 not_published"
    expect wes.get("/records/{sword}").contains("Saber")
    expect anonymous().get("/content/us/{sword}").status() == 404
  })
}

test "only a writer may discard a change to source text" with scenarios {
  with_published_sword((Studio { pat, wes, .. }) => {
    expect set_fields(wes, sword, each(`{"blurb":"Blunt."}`, `{"blurb":null}`)).status() == 204
    expect set_fields(pat, sword, `{"power":8}`).status() == 204
    draft = wes.get("/records/{sword}").body

    refused = discard_current(pat, sword)
    expect refusal(refused) == "403 not_a_writer" and refused.text_at("field") == "blurb"
    expect wes.get("/records/{sword}").body == draft
    expect discard_current(wes, sword).status() == 204
  })
}

test "only its locale's translator may discard a change to a translation" with scenarios {
  with_published_sword((Studio { pat, wes, tia }) => {
    expect translate_field(tia, sword, "name", "fr", "Épée").status() == 204
    expect publish_current(pat, [sword]).status() == 204
    published = wes.get("/records/{sword}").json_at("fields")
    translated = match each(0..3) {
      0 => translate_field(tia, sword, "name", "fr", "Sabre")
      1 => translate_field(tia, sword, "blurb", "fr", "Acérée.")
      else => set_fields(tia, "{sword}/translations/fr", `{"name":null}`)
    }

    expect translated.status() == 204
    draft = wes.get("/records/{sword}").body
    for outsider in [pat, wes, hire(pat, "dirk", `{"is_writer":true,"translates":["de"]}`)] {
      expect refusal(discard_current(outsider, sword)) == "403 not_your_locale"
    }

    expect wes.get("/records/{sword}").body == draft
    fay = hire(pat, "fay", `{"is_producer":true,"translates":["fr"]}`)
    expect discard_current(fay, sword).status() == 204
    expect wes.get("/records/{sword}").json_at("fields") == published
  })
}

test "text that was typed back or only confirmed takes no further right" with scenarios {
  with_published_sword((Studio { pat, wes, tia }) => {
    expect translate_field(tia, sword, "name", "fr", "Épée").status() == 204
    expect translate_field(tia, sword, "name", "fr-CA", "Lame", from: "fr").status() == 204
    expect publish_current(pat, [sword]).status() == 204
    published = wes.get("/records/{sword}").json_at("fields")

    expect set_fields(wes, sword, `{"name":"Saber"}`).status() == 204
    expect set_fields(wes, sword, `{"name":"Sword"}`).status() == 204
    expect translate_field(tia, sword, "name", "fr", "Épée").status() == 204
    expect discard_current(each(pat, wes), sword).status() == 204
    expect wes.get("/records/{sword}").json_at("fields") == published
  })
}

test "a discarded revision is never used again" with scenarios {
  with_published_sword((Studio { wes, tia, .. }) => {
    expect set_fields(wes, sword, `{"name":"Saber"}`).status() == 204
    sent = studio.translation("name", "Sabre", "en", revision_of(tia, sword, "name", "en"))
    expect discard_current(wes, sword).status() == 204
    expect set_fields(wes, sword, `{"name":"Club"}`).status() == 204
    expect refusal(set_fields(tia, "{sword}/translations/fr", sent)) == "409 original_changed"
  })
}

// What stands in the way of this person's discard, which has to change nothing.
fn obstacle_for(person: TestClient) -> Text {
  draft = person.get("/records/{spring}").body
  reply = discard_current(person, spring)
  expect person.get("/records/{spring}").body == draft
  "{refusal(reply)} {reply.text_at("field")} {reply.json_at("locales")}"
}

test "a refused discard lists each locale whose words are in the way" with scenarios {
  titled_offer = with_drafts(type_with([text_field("terms"), text_field("title")]))
  with_studio_of(:thirty, [("offer", titled_offer)], (Studio { pat, wes, tia }) => {
    expect pat.put("/staff/{studio.id_of(tia)}", `{"translates":["de","es","fr"]}`).status() == 200
    expect add_record(wes, spring, `{"terms":"Ends Monday","title":"Spring"}`).status() == 201
    expect translate_field(tia, spring, "terms", "fr", "Finit lundi").status() == 204
    expect translate_field(tia, spring, "terms", "es", "Acaba el lunes").status() == 204
    expect publish_current(pat, [spring]).status() == 204
    published = wes.get("/records/{spring}").json_at("fields")

    expect set_fields(wes, spring, `{"terms":"Ends Friday"}`).status() == 204
    expect translate_field(tia, spring, "terms", "fr", "Finit vendredi").status() == 204
    expect translate_field(tia, spring, "terms", "es", "Acaba el lunes").status() == 204
    expect translate_field(tia, spring, "title", "de", "Frühling").status() == 204
    expect obstacle_for(wes) == `403 not_your_locale terms ["de","fr"]`
    expect obstacle_for(pat) == `403 not_a_writer terms ["de","en","fr"]`
    expect obstacle_for(hire(pat, "fay", `{"is_writer":true,"translates":["fr"]}`))
      == `403 not_your_locale title ["de"]`

    outsider = discard_current(tia, spring)
    expect refusal(outsider) == "403 not_an_editor" and not outsider.body.contains("locales")

    expect set_fields(tia, "{spring}/translations/es", `{"terms":null}`).status() == 204
    dirk = hire(pat, "dirk", `{"is_writer":true,"translates":["de","fr"]}`)
    expect obstacle_for(dirk) == `403 not_your_locale terms ["es"]`

    rights = `{"is_writer":true,"translates":["de","es","fr"]}`
    expect pat.put("/staff/{studio.id_of(dirk)}", rights).status() == 200
    expect discard_current(dirk, spring).status() == 204
    expect wes.get("/records/{spring}").json_at("fields") == published
  })
}

// The rest of this file discards one offer's drafts, on one server.

const offer_type = `
  {"source_locale":"en","fields":[
    {"name":"terms","kind":"text","varies_by":"language","may_fall_back":false},
    {"name":"price","kind":"integer","varies_by":"country"}
  ]}
  `

const quest_type = `{"source_locale":"en","fields":[]}`

const summer = "offer/summer"

fn etags() -> List<Text> {
  ["france", "usa"].map(market => Text(fetch("{market}/{spring}").header("etag")))
}

fn terms_of(team: Studio, key: Str, locale: Str) -> Text {
  draft = team.wes.get("/records/{key}")
  is_stale = draft.json_at("fields.terms.locales.{locale}.is_stale") == "true"
  draft.text_at("fields.terms.locales.{locale}.text") + if is_stale { " (stale)" } else { "" }
}

fn set_terms(team: Studio, terms: Str) {
  expect set_fields(team.wes, spring, json.object().put("terms", terms).finish()).status() == 204
}

fn publish_spring(team: Studio) {
  expect add_record(team.wes, "quest/hunt", "\{}").status() == 201
  expect add_record(team.wes, spring, `{"terms":"Ends Monday","price":499}`).status() == 201
  expect translate_field(team.tia, spring, "terms", "fr", "Finit lundi").status() == 204
  expect publish_current(team.pat, [spring]).status() == 204
}

fn discard_friday(team: Studio) {
  (monday, first_etags) = (revision_of(team.wes, spring, "terms", "en"), etags())
  set_terms(team, "Ends Friday")
  (friday, draft) =
    (revision_of(team.wes, spring, "terms", "en"), studio.draft_of(team.wes, spring))
  expect team.tia.get("/locales/fr/work").json_at("records.0.fields.terms.translation.is_stale")
    == "true"

  expect discard_current(team.wes, spring).status() == 204
  expect terms_of(team, spring, "en") == "Ends Monday"
  expect revision_of(team.wes, spring, "terms", "en") == monday
  expect terms_of(team, spring, "fr") == "Finit lundi"
  expect version_of(team.wes, spring) > draft.version
  expect listed(team.wes.get("/drafts"), "records", ["record"]).is_empty()
    and listed(team.wes.get("/locales/fr/work"), "records", ["record"]).is_empty()
  expect fetch("france/{spring}").status() == 200 and fetch("usa/{spring}").status() == 200
  expect etags() == first_etags

  late = studio.translation("terms", "Finit vendredi", "en", friday)
  expect refusal(set_fields(team.tia, "{spring}/translations/fr", late)) == "409 original_changed"
  expect refusal(studio.send_publish(team.pat, [draft])) == "409 draft_changed"
}

fn discard_prices(team: Studio) {
  expect set_fields(team.pat, spring, `{"price":599}`).status() == 204
  between = version_of(team.pat, spring)
  expect set_in_country(team.pat, spring, "FR", `{"price":399}`).status() == 204
  expect refusal(send_discard(team.pat, spring, between)) == "409 draft_changed"
  expect team.pat.get("/records/{spring}").json_at("fields.price")
    == `{"default":599,"countries":{"FR":399}}`

  expect discard_current(team.pat, spring).status() == 204
  draft = team.pat.get("/records/{spring}")
  expect draft.json_at("fields.price") == `{"default":499,"countries":{}}`
  expect discard_current(team.pat, spring).status() == 204
  expect team.pat.get("/records/{spring}").body == draft.body
}

fn discard_to_a_stale_copy(team: Studio) {
  set_terms(team, "Ends Sunday")
  order =
    json.object().put("publish", [studio.draft_of(team.pat, spring)]).put("allow_losses", true)
  expect team.pat.post("/publish", order.finish()).status() == 204
  expect set_fields(team.wes, spring, `{"terms":null}`).status() == 204

  expect discard_current(team.wes, spring).status() == 204
  expect terms_of(team, spring, "en") == "Ends Sunday"
  expect terms_of(team, spring, "fr") == "Finit lundi (stale)"
  expect listed(team.wes.get("/locales/fr/work"), "records", ["record"]) == [spring]
    and fetch("france/{spring}").status() == 404
}

fn send_bad_discards(team: Studio) {
  expect send_discard(anonymous(), spring, version_of(team.wes, spring)).status() == 401
  expect discard_current(team.tia, spring).status() == 403
  expect team.wes.post("/records/{spring}/discard", "\{}").status() == 400
  expect send_discard(team.wes, "offer/none", 1).status() == 404
  expect refusal(send_discard(team.wes, "quest/hunt", 1)) == "409 no_drafts"

  expect add_record(team.wes, summer, `{"terms":"Ends in June"}`).status() == 201
  expect refusal(discard_current(team.wes, summer)) == "409 not_published"
  expect terms_of(team, summer, "en") == "Ends in June"
}

fn discard_and_restart(team: Studio) {
  set_terms(team, "Ends soon")
  expect discard_current(team.wes, spring).status() == 204
  version = version_of(team.wes, spring)
  kill()
  start([])
  expect terms_of(team, spring, "en") == "Ends Sunday" and version_of(team.wes, spring) == version
  expect listed(team.wes.get("/drafts"), "records", ["record"]) == [summer]

  set_terms(team, "Ends Tuesday")
  expect listed(team.wes.get("/drafts"), "records", ["record"]) == [spring, summer]
  expect fetch("usa/{spring}").text_at("fields.terms") == "Ends Sunday"
}

fn define_again(team: Studio) {
  expect team.pat.put("/types/offer", offer_type).status() == 200
  expect team.pat.get("/types/offer").json_at("has_drafts") == "true"
  expect listed(team.wes.get("/drafts"), "records", ["record"]) == [spring, summer]
  expect refusal(team.pat.put("/types/offer", studio.without_drafts(offer_type)))
    == "409 has_pending"

  for (name, status) in [("quest", 200), ("event", 201)] {
    expect team.pat.put("/types/{name}", quest_type).status() == status
    expect team.pat.get("/types/{name}").json_at("has_drafts") == "false"
  }
}

test "an offer's drafts are discarded, and its type keeps having them" with scenarios {
  with_studio_of(:two, [("offer", with_drafts(offer_type)), ("quest", quest_type)], team => {
    publish_spring(team)
    discard_friday(team)
    discard_prices(team)
    discard_to_a_stale_copy(team)
    send_bad_discards(team)
    discard_and_restart(team)
    define_again(team)
  })
}
