import server/scenarios
import ./studio {
  Studio, add_record, add_sword, listed, refusal, set_fields, set_in_country, translate_field,
  type_with, with_studio, with_studio_of,
}

test "a report follows a record from untranslated to complete to stale" with scenarios {
  with_studio((Studio { pat, wes, tia }) => {
    add_sword(wes)
    expect translate_field(tia, "item/sword", "name", "fr", "Épée").status() == 204
    report = pat.get("/markets/france/readiness")
    expect report.json_at("is_ready") == "true" and report.int_at("types.item.partial") == 1
    expect report.json_at("gaps.0.issues.0")
      == `{"field":"name","cause":"held_by_group","withholds_record":false,"served_from":"en"}`
    expect report.text_at("gaps.0.issues.1.cause") == "untranslated"

    expect translate_field(tia, "item/sword", "blurb", "fr", "Acérée.").status() == 204
    done = pat.get("/markets/france/readiness")
    expect done.json_at("total") == `{"complete":1,"partial":0,"withheld":0}`
    expect done.int_at("gaps.size") == 0

    expect set_fields(wes, "item/sword", `{"name":"Saber"}`).status() == 204
    expect pat.get("/markets/france/readiness").text_at("gaps.0.issues.0.cause") == "stale"
    expect refusal(wes.get("/markets/france/readiness")) == "403 not_a_producer"
    expect pat.get("/markets/mars/readiness").status() == 404
  })
}

test "a report says why each record is withheld" with scenarios {
  with_studio((Studio { pat, wes, .. }) => {
    expect add_record(wes, "offer/gems", `{"is_featured":true}`).status() == 201
    expect add_record(wes, "quest/shop", `{"title":"Shop","needs":["offer/gems","item/lost"]}`)
        .status()
      == 201
    report = pat.get("/markets/us/readiness")
    expect report.json_at("is_ready") == "false" and report.int_at("total.withheld") == 2
    expect report.json_at("gaps.0.issues")
      == `[{"field":"terms","cause":"empty","withholds_record":true},`
        + `{"field":"price","cause":"no_country_value","withholds_record":true},`
        + `{"field":"is_featured","cause":"no_country_value","withholds_record":false,"served_from":"default"}]`
    expect report.json_at("gaps.1.issues")
      == `[{"field":"needs","cause":"unavailable_reference","withholds_record":true,`
        + `"references":["offer/gems","item/lost"]}]`

    expect set_fields(wes, "offer/gems", `{"terms":"No refunds"}`).status() == 204
    expect set_in_country(pat, "offer/gems", "US", `{"price":399}`).status() == 204
    expect pat.get("/markets/us/readiness?only_withheld=true").json_at("gaps.0.issues.0.references")
      == `["item/lost"]`
  })
}

test "gaps come in pages, and each page has the whole market's counts" with scenarios {
  with_studio((Studio { pat, wes, .. }) => {
    for key in ["item/a", "item/b", "quest/a"] {
      expect add_record(wes, key, "\{}").status() == 201
    }

    expect pat.get("/markets/us/readiness?limit=2").text_at("next") == "item/b"

    last = pat.get("/markets/us/readiness?limit=1&after=item/b")
    expect last.text_at("gaps.0.record") == "quest/a" and not last.body.contains("next")
    expect last.int_at("total.withheld") == 3
    expect pat.get("/markets/us/readiness?after=b").status() == 400
    expect pat.get("/markets/us/readiness?drafts=maybe&limit=0").text_at("field") == "limit"
  })
}

test "a page of gaps that name many references ends early" with scenarios {
  quest = type_with([`{"name":"needs","kind":"references"}`])
  with_studio_of(:two, [("quest", quest)], (Studio { pat, wes, .. }) => {
    fields = json.object().put("needs", List.filled_by(1_000, id => "item/{id}")).finish()
    quests = List.filled_by(25, at => "quest/{10 + at}")
    for key in quests { expect add_record(wes, key, fields).status() == 201 }

    first = pat.get("/markets/usa/readiness")
    expect listed(first, "gaps", ["record"]) == quests[..20] and first.text_at("next") == "quest/29"
    last = pat.get("/markets/usa/readiness?after=quest/29")
    expect listed(last, "gaps", ["record"]) == quests[20..] and not last.body.contains("next")
    expect first.int_at("total.withheld") == 25 and last.int_at("total.withheld") == 25
  })
}
