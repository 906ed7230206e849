import server/scenarios { anonymous }
import ./studio {
  Studio, add_record, discard_current, hire, publish_current, refusal, revision_of, send_discard,
  set_fields, translate_field, version_of, with_published_sword,
}

const sword = "item/sword"

test "a discard brings back what was changed or cleared, and drops what was added" with scenarios {
  with_published_sword((Studio { pat, wes, .. }) => {
    expect set_fields(wes, sword, `{"blurb":null}`).status() == 204
    expect publish_current(pat, [sword]).status() == 204
    (published, first) = (wes.get("/records/{sword}").json_at("fields"), version_of(wes, sword))

    expect set_fields(wes, sword, `{"name":"Saber","blurb":"New.","power":null}`).status() == 204
    edited = version_of(wes, sword)
    expect add_record(wes, "item/axe", `{"name":"Axe"}`).status() == 201
    expect send_discard(wes, sword, edited).status() == 204
    expect wes.get("/records/{sword}").json_at("fields") == published
    expect version_of(wes, sword) > edited > first
    expect wes.get("/drafts").int_at("records.size") == 1
    expect wes.get("/records/item/axe").contains("Axe")
  })
}

test "a discard gets the first refusal that it earns" with scenarios {
  with_published_sword((Studio { pat, wes, tia }) => {
    expect add_record(wes, "quest/live", "\{}").status() == 201
    expect set_fields(wes, sword, `{"name":"Saber"}`).status() == 204
    expect refusal(send_discard(tia, "item/none", -1)) == "403 not_an_editor"
    expect send_discard(pat, each("item/none", "pet/cat"), -1).status() == 404
    expect refusal(send_discard(pat, "quest/live", -1)) == "409 no_drafts"
    expect refusal(send_discard(pat, sword, -1)) == "409 draft_changed"

    expect studio.send_publish(pat, [], withdraw: [sword]).status() == 204
    expect refusal(send_discard(pat, sword, -1)) == "409 draft_changed"
    expect refusal(discard_current(pat, sword)) == "409 not_published"
    expect wes.get("/records/{sword}").contains("Saber")
    expect anonymous().get("/content/us/{sword}").status() == 404
  })
}

test "only a writer may discard a change to source text" with scenarios {
  with_published_sword((Studio { pat, wes, .. }) => {
    expect set_fields(wes, sword, each(`{"blurb":"Blunt."}`, `{"blurb":null}`)).status() == 204
    expect set_fields(pat, sword, `{"power":8}`).status() == 204
    draft = wes.get("/records/{sword}").body

    refused = discard_current(pat, sword)
    expect refusal(refused) == "403 not_a_writer" and refused.text_at("field") == "blurb"
    expect wes.get("/records/{sword}").body == draft
    expect discard_current(wes, sword).status() == 204
  })
}

test "only its locale's translator may discard a change to a translation" with scenarios {
  with_published_sword((Studio { pat, wes, tia }) => {
    expect translate_field(tia, sword, "name", "fr", "Épée").status() == 204
    expect publish_current(pat, [sword]).status() == 204
    published = wes.get("/records/{sword}").json_at("fields")
    translated = match each(0..3) {
      0 => translate_field(tia, sword, "name", "fr", "Sabre")
      1 => translate_field(tia, sword, "blurb", "fr", "Acérée.")
      else => set_fields(tia, "{sword}/translations/fr", `{"name":null}`)
    }

    expect translated.status() == 204
    draft = wes.get("/records/{sword}").body
    for outsider in [pat, wes, hire(pat, "dirk", `{"is_writer":true,"translates":["de"]}`)] {
      expect refusal(discard_current(outsider, sword)) == "403 not_your_locale"
    }

    expect wes.get("/records/{sword}").body == draft
    fay = hire(pat, "fay", `{"is_producer":true,"translates":["fr"]}`)
    expect discard_current(fay, sword).status() == 204
    expect wes.get("/records/{sword}").json_at("fields") == published
  })
}

test "text that was typed back or only confirmed takes no further right" with scenarios {
  with_published_sword((Studio { pat, wes, tia }) => {
    expect translate_field(tia, sword, "name", "fr", "Épée").status() == 204
    expect translate_field(tia, sword, "name", "fr-CA", "Lame", from: "fr").status() == 204
    expect publish_current(pat, [sword]).status() == 204
    published = wes.get("/records/{sword}").json_at("fields")

    expect set_fields(wes, sword, `{"name":"Saber"}`).status() == 204
    expect set_fields(wes, sword, `{"name":"Sword"}`).status() == 204
    expect translate_field(tia, sword, "name", "fr", "Épée").status() == 204
    expect discard_current(each(pat, wes), sword).status() == 204
    expect wes.get("/records/{sword}").json_at("fields") == published
  })
}

test "a discarded revision is never used again" with scenarios {
  with_published_sword((Studio { wes, tia, .. }) => {
    expect set_fields(wes, sword, `{"name":"Saber"}`).status() == 204
    sent = studio.translation("name", "Sabre", "en", revision_of(tia, sword, "name", "en"))
    expect discard_current(wes, sword).status() == 204
    expect set_fields(wes, sword, `{"name":"Club"}`).status() == 204
    expect refusal(set_fields(tia, "{sword}/translations/fr", sent)) == "409 original_changed"
  })
}
