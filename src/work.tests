import server/scenarios
import ./studio { Studio, add_record, add_sword, set_fields, translate_field, with_studio }

test "a locale's work is what's untranslated or stale" with scenarios {
  with_studio((Studio { wes, tia, .. }) => {
    add_sword(wes)
    expect add_record(wes, "quest/walk", `{"title":"Walk"}`).status() == 201
    expect tia.get("/locales/en/work").int_at("records.size") == 0
    expect tia.get("/locales/es/work").status() == 404

    first = tia.get("/locales/fr/work?limit=1")
    expect first.text_at("records.0.fields.blurb.source.text") == "Sharp."
    expect tia.get("/locales/fr/work?after={first.text_at("next")}").text_at("records.0.record")
      == "quest/walk"

    for field in ["name", "blurb"] {
      expect translate_field(tia, "item/sword", field, "fr", "Épée").status() == 204
    }

    expect set_fields(wes, "quest/walk", `{"title":null}`).status() == 204
    expect tia.get("/locales/fr/work").int_at("records.size") == 0

    expect set_fields(wes, "item/sword", `{"name":"Saber"}`).status() == 204
    expect tia.get("/locales/fr/work").json_at("records.0.fields")
      == `{"name":{"source":{"text":"Saber","revision":6,"is_stale":false},`
        + `"translation":{"text":"Épée","revision":3,"from":"en","is_stale":true}}}`
  })
}
