import json
import server/scenarios { TestClient, anonymous, kill, start }
import ./studio {
  Studio, add_offer, add_record, discard_current, draft_of, fetch, hire, listed, pending,
  publish_current, refusal, revision_of, send_discard, send_publish, set_fields, set_in_country,
  spring, spring_etags, summer, text_field, translate_field, translation, type_with, version_of,
  with_drafts, with_published_offer, with_published_sword, with_studio_of,
}

const sword = "item/sword"

test "a discard brings back what was changed or cleared, and drops what was added" with scenarios {
  with_published_sword((Studio { pat, wes, .. }) => {
    expect set_fields(wes, sword, `{"blurb":null}`).status() == 204
    expect publish_current(pat, [sword]).status() == 204
    (published, first) = (wes.get("/records/{sword}").json_at("fields"), version_of(wes, sword))

    expect set_fields(wes, sword, `{"name":"Saber","blurb":"New.","power":null}`).status() == 204
    edited = version_of(wes, sword)
    expect add_record(wes, "item/axe", `{"name":"Axe"}`).status() == 201
    expect send_discard(wes, sword, edited).status() == 204
    expect wes.get("/records/{sword}").json_at("fields") == published
    expect version_of(wes, sword) > edited > first
    expect wes.get("/drafts").int_at("records.size") == 1
    expect wes.get("/records/item/axe").contains("Axe")
  })
}

// The terms in the spring offer's draft.
fn terms_in(reader: TestClient, locale: Str) -> Text {
  draft = reader.get("/records/{spring}")
  is_stale = draft.json_at("fields.terms.locales.{locale}.is_stale") == "true"
  draft.text_at("fields.terms.locales.{locale}.text") + if is_stale { " (stale)" } else { "" }
}

fn french_work(reader: TestClient) -> List<Text> {
  listed(reader.get("/locales/fr/work"), "records", ["record"])
}

test "discarding source text makes its translations fresh again" with scenarios {
  with_published_offer((Studio { pat, wes, tia }) => {
    (monday, etags) = (revision_of(wes, spring, "terms", "en"), spring_etags())
    expect set_fields(wes, spring, `{"terms":"Ends Friday"}`).status() == 204
    (friday, draft) = (revision_of(wes, spring, "terms", "en"), draft_of(wes, spring))
    expect terms_in(wes, "fr") == "Finit lundi (stale)" and french_work(tia) == [spring]

    expect discard_current(wes, spring).status() == 204
    expect terms_in(wes, "en") == "Ends Monday" and terms_in(wes, "fr") == "Finit lundi"
    expect revision_of(wes, spring, "terms", "en") == monday
    expect version_of(wes, spring) > draft.version
    expect pending(wes).is_empty() and french_work(tia).is_empty()
    expect fetch("france/{spring}").status() == 200 and fetch("usa/{spring}").status() == 200
    expect spring_etags() == etags

    late = translation("terms", "Finit vendredi", "en", friday)
    expect refusal(set_fields(tia, "{spring}/translations/fr", late)) == "409 original_changed"
    expect refusal(send_publish(pat, [draft])) == "409 draft_changed"
  })
}

test "a translation that was published stale is still stale after a discard" with scenarios {
  with_published_offer((Studio { pat, wes, tia }) => {
    expect set_fields(wes, spring, `{"terms":"Ends Sunday"}`).status() == 204
    order = json.object().put("publish", [draft_of(pat, spring)]).put("allow_losses", true)
    expect pat.post("/publish", order.finish()).status() == 204
    expect set_fields(wes, spring, `{"terms":null}`).status() == 204

    expect discard_current(wes, spring).status() == 204
    expect terms_in(wes, "en") == "Ends Sunday" and terms_in(wes, "fr") == "Finit lundi (stale)"
    expect french_work(tia) == [spring] and fetch("france/{spring}").status() == 404
  })
}

test "a discard brings back regional values, and a second one changes nothing" with scenarios {
  with_published_offer((Studio { pat, .. }) => {
    expect set_fields(pat, spring, `{"price":599}`).status() == 204
    between = version_of(pat, spring)
    expect set_in_country(pat, spring, "CA", `{"price":399}`).status() == 204
    expect refusal(send_discard(pat, spring, between)) == "409 draft_changed"
    expect pat.get("/records/{spring}").json_at("fields.price")
      == `{"default":599,"countries":{"US":499,"FR":499,"CA":399}}`

    expect discard_current(pat, spring).status() == 204
    draft = pat.get("/records/{spring}")
    expect draft.json_at("fields.price") == `{"default":499,"countries":{"US":499,"FR":499}}`
    expect discard_current(pat, spring).status() == 204
    expect pat.get("/records/{spring}").body == draft.body
  })
}

test "a discard outlasts a restart, and the next edit starts a new draft" with scenarios {
  with_published_offer((Studio { wes, .. }) => {
    add_offer(wes, summer, "Ends in June")
    expect set_fields(wes, spring, `{"terms":"Ends soon"}`).status() == 204
    expect discard_current(wes, spring).status() == 204
    version = version_of(wes, spring)
    kill()
    start([])
    expect terms_in(wes, "en") == "Ends Monday" and version_of(wes, spring) == version
    expect pending(wes) == ["offer/summer false"]

    expect set_fields(wes, spring, `{"terms":"Ends Tuesday"}`).status() == 204
    expect pending(wes) == ["offer/spring true", "offer/summer false"]
    expect fetch("usa/{spring}").text_at("fields.terms") == "Ends Monday"
  })
}

test "a discard gets the first refusal that it earns" with scenarios {
  with_published_sword((Studio { pat, wes, tia }) => {
    expect add_record(wes, "quest/live", "\{}").status() == 201
    expect set_fields(wes, sword, `{"name":"Saber"}`).status() == 204
    expect send_discard(anonymous(), sword, version_of(wes, sword)).status() == 401
    expect wes.post("/records/{sword}/discard", "\{}").status() == 400
    expect refusal(discard_current(tia, sword)) == "403 not_an_editor"
    expect refusal(send_discard(tia, "item/none", -1)) == "403 not_an_editor"
    expect send_discard(pat, each("item/none", "pet/cat"), -1).status() == 404
    expect refusal(send_discard(pat, "quest/live", -1)) == "409 no_drafts"
    expect refusal(send_discard(pat, sword, -1)) == "409 draft_changed"

    expect send_publish(pat, [], withdraw: [sword]).status() == 204
    expect refusal(send_discard(pat, sword, -1)) == "409 draft_changed"
    expect refusal(discard_current(pat, sword)) == "409 not_published"
    expect wes.get("/records/{sword}").contains("Saber")
    expect fetch("us/{sword}").status() == 404
  })
}

test "a draft that was never published can't be discarded" with scenarios {
  studio.with_unpublished_offer((Studio { wes, .. }) => {
    expect refusal(discard_current(wes, spring)) == "409 not_published"
    expect terms_in(wes, "en") == "Ends Monday"
  })
}

test "only a writer may discard a change to source text" with scenarios {
  with_published_sword((Studio { pat, wes, .. }) => {
    expect set_fields(wes, sword, each(`{"blurb":"Blunt."}`, `{"blurb":null}`)).status() == 204
    expect set_fields(pat, sword, `{"power":8}`).status() == 204
    draft = wes.get("/records/{sword}").body

    refused = discard_current(pat, sword)
    expect refusal(refused) == "403 not_a_writer" and refused.text_at("field") == "blurb"
    expect wes.get("/records/{sword}").body == draft
    expect discard_current(wes, sword).status() == 204
  })
}

test "only its locale's translator may discard a change to a translation" with scenarios {
  with_published_sword((Studio { pat, wes, tia }) => {
    expect translate_field(tia, sword, "name", "fr", "Épée").status() == 204
    expect publish_current(pat, [sword]).status() == 204
    published = wes.get("/records/{sword}").json_at("fields")
    translated = match each(0..3) {
      0 => translate_field(tia, sword, "name", "fr", "Sabre")
      1 => translate_field(tia, sword, "blurb", "fr", "Acérée.")
      else => set_fields(tia, "{sword}/translations/fr", `{"name":null}`)
    }

    expect translated.status() == 204
    draft = wes.get("/records/{sword}").body
    for outsider in [pat, wes, hire(pat, "dirk", `{"is_writer":true,"translates":["de"]}`)] {
      expect refusal(discard_current(outsider, sword)) == "403 not_your_locale"
    }

    expect wes.get("/records/{sword}").body == draft
    fay = hire(pat, "fay", `{"is_producer":true,"translates":["fr"]}`)
    expect discard_current(fay, sword).status() == 204
    expect wes.get("/records/{sword}").json_at("fields") == published
  })
}

test "text that was typed back or only confirmed takes no further right" with scenarios {
  with_published_sword((Studio { pat, wes, tia }) => {
    expect translate_field(tia, sword, "name", "fr", "Épée").status() == 204
    expect translate_field(tia, sword, "name", "fr-CA", "Lame", from: "fr").status() == 204
    expect publish_current(pat, [sword]).status() == 204
    published = wes.get("/records/{sword}").json_at("fields")

    expect set_fields(wes, sword, `{"name":"Saber"}`).status() == 204
    expect set_fields(wes, sword, `{"name":"Sword"}`).status() == 204
    expect translate_field(tia, sword, "name", "fr", "Épée").status() == 204
    expect discard_current(each(pat, wes), sword).status() == 204
    expect wes.get("/records/{sword}").json_at("fields") == published
  })
}

test "a discarded revision is never used again" with scenarios {
  with_published_sword((Studio { wes, tia, .. }) => {
    expect set_fields(wes, sword, `{"name":"Saber"}`).status() == 204
    sent = translation("name", "Sabre", "en", revision_of(tia, sword, "name", "en"))
    expect discard_current(wes, sword).status() == 204
    expect set_fields(wes, sword, `{"name":"Club"}`).status() == 204
    expect refusal(set_fields(tia, "{sword}/translations/fr", sent)) == "409 original_changed"
  })
}

// What stands in the way of this person's discard, which has to change nothing.
fn obstacle_for(person: TestClient) -> Text {
  draft = person.get("/records/{spring}").body
  reply = discard_current(person, spring)
  expect person.get("/records/{spring}").body == draft
  "{refusal(reply)} {reply.text_at("field")} {reply.json_at("locales")}"
}

test "a refused discard lists each locale whose words are in the way" with scenarios {
  titled_offer = with_drafts(type_with([text_field("terms"), text_field("title")]))
  with_studio_of(:thirty, [("offer", titled_offer)], (Studio { pat, wes, tia }) => {
    expect pat.put("/staff/{studio.id_of(tia)}", `{"translates":["de","es","fr"]}`).status() == 200
    expect add_record(wes, spring, `{"terms":"Ends Monday","title":"Spring"}`).status() == 201
    expect translate_field(tia, spring, "terms", "fr", "Finit lundi").status() == 204
    expect translate_field(tia, spring, "terms", "es", "Acaba el lunes").status() == 204
    expect publish_current(pat, [spring]).status() == 204
    published = wes.get("/records/{spring}").json_at("fields")

    expect set_fields(wes, spring, `{"terms":"Ends Friday"}`).status() == 204
    expect translate_field(tia, spring, "terms", "fr", "Finit vendredi").status() == 204
    expect translate_field(tia, spring, "terms", "es", "Acaba el lunes").status() == 204
    expect translate_field(tia, spring, "title", "de", "Frühling").status() == 204
    expect obstacle_for(wes) == `403 not_your_locale terms ["de","fr"]`
    expect obstacle_for(pat) == `403 not_a_writer terms ["de","en","fr"]`
    expect obstacle_for(hire(pat, "fay", `{"is_writer":true,"translates":["fr"]}`))
      == `403 not_your_locale title ["de"]`

    outsider = discard_current(tia, spring)
    expect refusal(outsider) == "403 not_an_editor" and not outsider.body.contains("locales")

    expect set_fields(tia, "{spring}/translations/es", `{"terms":null}`).status() == 204
    dirk = hire(pat, "dirk", `{"is_writer":true,"translates":["de","fr"]}`)
    expect obstacle_for(dirk) == `403 not_your_locale terms ["es"]`

    rights = `{"is_writer":true,"translates":["de","es","fr"]}`
    expect pat.put("/staff/{studio.id_of(dirk)}", rights).status() == 200
    expect discard_current(dirk, spring).status() == 204
    expect wes.get("/records/{spring}").json_at("fields") == published
  })
}

// The writer and the translator have both reworded a published offer.
fn with_reworded_terms(scene: fn(Studio)) {
  with_studio_of(:two, [("offer", with_drafts(type_with([text_field("terms")])))], team => {
    expect add_record(team.wes, spring, `{"terms":"Ends Monday"}`).status() == 201
    expect translate_field(team.tia, spring, "terms", "fr", "Finit lundi").status() == 204
    expect publish_current(team.pat, [spring]).status() == 204
    expect set_fields(team.wes, spring, `{"terms":"Ends Friday"}`).status() == 204
    expect translate_field(team.tia, spring, "terms", "fr", "Finit vendredi").status() == 204
    scene(team)
  })
}

test "a refused discard's code is for the first text in its way, as they're stored" with scenarios {
  with_reworded_terms((Studio { pat, wes, .. }) => {
    expect obstacle_for(pat) == `403 not_a_writer terms ["en","fr"]`
    expect set_fields(wes, spring, `{"terms":null}`).status() == 204
    expect obstacle_for(pat) == `403 not_your_locale terms ["en","fr"]`
    expect set_fields(wes, spring, `{"terms":"Ends Sunday"}`).status() == 204
    expect obstacle_for(pat) == `403 not_your_locale terms ["en","fr"]`
  })
}

test "a discard's idempotency key outlasts a refusal, and then works only once" with scenarios {
  with_reworded_terms((Studio { pat, wes, .. }) => {
    expect set_fields(wes, spring, `{"terms":null}`).status() == 204
    (keyed, version) = (wes.with_header("idempotency-key", "undo-1"), version_of(wes, spring))
    refused = send_discard(keyed, spring, version)
    expect refusal(refused) == "403 not_your_locale" and refused.json_at("locales") == `["fr"]`

    rights = `{"is_writer":true,"translates":["fr"]}`
    expect pat.put("/staff/{studio.id_of(wes)}", rights).status() == 200
    expect send_discard(keyed, spring, version).status() == 204

    expect set_fields(wes, spring, `{"terms":"Ends Sunday"}`).status() == 204
    expect send_discard(keyed, spring, version).status() == 204
    expect wes.get("/preview/usa/{spring}").text_at("fields.terms") == "Ends Sunday"
    expect fetch("usa/{spring}").text_at("fields.terms") == "Ends Monday"
  })
}
