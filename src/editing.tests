import server/scenarios { Reply, TestClient, anonymous }
import ./studio {
  Studio, add_record, add_sword, hire, id_of, refusal, revision_of, set_in_country, translate_field,
  translation, with_studio,
}

const french = "item/sword/translations/fr"

fn is_stale(reader: TestClient, locale: Str) -> Bool {
  reader.get("/records/item/sword").json_at("fields.name.locales.{locale}.is_stale") == "true"
}

test "editing the source makes a translation of a translation stale" with scenarios {
  with_studio((Studio { wes, tia, .. }) => {
    add_sword(wes)
    expect studio.set_fields(tia, french, `{"name":{"text":"Épée","from_revision":1}}`).status()
      == 204
    expect translate_field(tia, "item/sword", "name", "fr-CA", "Lame", from: "fr").status() == 204
    expect tia.get("/records/item/sword").json_at("fields.name.locales.fr-CA")
      == `{"text":"Lame","revision":3,"from":"fr","is_stale":false}`
    expect refusal(translate_field(tia, "item/sword", "name", "fr", "Fer", from: "fr-CA"))
      == "409 circular"

    expect studio.set_fields(wes, "item/sword", `{"name":"Sword","blurb":"Blunt."}`).status() == 204
    expect not is_stale(tia, "fr") and not is_stale(tia, "fr-CA")
    expect studio.set_fields(wes, "item/sword", `{"name":"Saber"}`).status() == 204
    expect is_stale(tia, "fr") and is_stale(tia, "fr-CA")

    expect refusal(translate_field(tia, "item/sword", "name", "fr-CA", "Sabre", from: "fr"))
      == "409 original_stale"
    expect translate_field(tia, "item/sword", "name", "fr", "Sabre").status() == 204
    expect not is_stale(tia, "fr") and is_stale(tia, "fr-CA")
  })
}

test "translators work only in their own locales, and never on the source" with scenarios {
  with_studio((Studio { pat, wes, tia }) => {
    add_sword(wes)
    for (person, locale) in [(tia, "de"), (tia, "en"), (wes, "fr"), (pat, "fr")] {
      expect refusal(translate_field(person, "item/sword", "name", locale, "x"))
        == "403 not_your_locale"
    }

    eve = hire(pat, "eve", `{"translates":["en"]}`)
    expect refusal(translate_field(eve, "item/sword", "name", "en", "x")) == "403 source_locale"
    expect refusal(studio.set_fields(eve, "item/sword/translations/en", `{"name":null}`))
      == "403 source_locale"
    expect refusal(studio.set_fields(tia, french, translation("power", "7", "en", 1)))
      == "400 not_translatable"

    expect pat.put("/staff/{id_of(tia)}", `{"translates":["fr-CA"]}`).status() == 200
    expect refusal(translate_field(tia, "item/sword", "name", "fr", "x")) == "403 not_your_locale"
  })
}

test "a record that's made again doesn't accept a translation of the old one" with scenarios {
  with_studio((Studio { pat, wes, tia }) => {
    add_sword(wes)
    sent = translation("name", "Épée", "en", revision_of(tia, "item/sword", "name", "en"))
    expect pat.delete("/records/item/sword").status() == 204
    expect studio.add_record(wes, "item/sword", `{"name":"Spoon"}`).status() == 201
    expect refusal(studio.set_fields(tia, french, sent)) == "409 original_changed"
  })
}

const labeled_item = `
  {"source_locale":"en","fields":[
    {"name":"name","kind":"text","varies_by":"language"},
    {"name":"icon","kind":"text","is_required":false},
    {"name":"legal","kind":"text","varies_by":"country","is_required":false}
  ]}
  `

const axe = "item/axe"

fn with_axe(scene: fn(Studio)) {
  studio.with_studio_of(:thirty, [("item", labeled_item)], team => {
    expect add_record(team.wes, axe, `{"name":"Axe"}`).status() == 201
    scene(team)
  })
}

fn bad_field(reply: Reply) -> Text {
  expect reply.status() == 400 and reply.text_at("error") == "bad_value"
  reply.text_at("field")
}

test "a text with a NUL is refused, but line breaks and tabs are allowed" with scenarios {
  with_axe((Studio { wes, tia, .. }) => {
    expect bad_field(add_record(wes, "item/bow", `{"name":"\u0000Bow"}`)) == "name"
    expect bad_field(translate_field(tia, axe, "name", "fr", "Ha\u{0}che")) == "name"
    expect bad_field(set_in_country(wes, axe, "FR", `{"legal":"18+\u0000"}`)) == "legal"
    expect bad_field(studio.set_fields(wes, axe, `{"name":"Hatchet","icon":"a\u0000.png"}`))
      == "icon"
    expect anonymous().get("/content/fr/{axe}").json_at("fields") == `{"name":"Axe"}`
    expect wes.get("/records/item/bow").status() == 404

    expect studio.set_fields(wes, axe, `{"name":"Axe\n\tof war"}`).status() == 204
    expect anonymous().get("/content/fr/{axe}").text_at("fields.name") == "Axe\n\tof war"
  })
}

// Each way of sending a text.
type Way = new_source | new_plain | new_default | source | plain | default | regional | translation

fn Way.send(self, team: Studio, text: Str) -> Reply {
  field = match self {
    :new_source | :source | :translation => "name"
    :new_plain | :plain => "icon"
    :new_default | :default | :regional => "legal"
  }

  fields = json.object().put(field, text).finish()
  match self {
    :new_source | :new_plain | :new_default => add_record(team.wes, "item/bow", fields)
    :source | :plain | :default => studio.set_fields(team.wes, axe, fields)
    :regional => set_in_country(team.wes, axe, "FR", fields)
    :translation => translate_field(team.tia, axe, field, "fr", text)
  }
}

test "no way of sending a text saves one with a NUL, wherever that is" with scenarios {
  way = each(Way.all)
  with_axe(team => {
    before = team.wes.get("/records/{axe}").body
    for (start, end) in [("", "Épée"), ("Ép", "ée"), ("Épée", ""), ("a\n".repeat(9_999), "")] {
      _ = bad_field(way.send(team, "{start}\u{0}{end}"))
    }

    expect team.wes.get("/records/{axe}").body == before
    expect team.wes.get("/records/item").json_at("ids") == `["axe"]`
    expect way.send(team, "Épée").status() is 201 | 204
  })
}
