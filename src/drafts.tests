import server/scenarios { anonymous, kill, start }
import ./studio {
  Studio, add_record, fetch, hunt, item_type, pending, quest_type, refusal, served_in, set_fields,
  spring, spring_etags, translate_field, version_of, with_drafts, with_published_offer,
  with_published_sword, with_unpublished_offer, without_drafts,
}

const sword = "item/sword"

test "clients and the report see only what's published" with scenarios {
  with_published_sword((Studio { pat, wes, tia }) => {
    before = fetch("france/item")
    expect before.text_at("records.0.fields.name") == "Sword"

    expect set_fields(wes, sword, `{"name":"Saber","blurb":null}`).status() == 204
    expect set_fields(pat, sword, `{"power":null}`).status() == 204
    expect translate_field(tia, sword, "name", "fr", "Sabre").status() == 204
    expect add_record(wes, "item/axe", `{"name":"TODO","power":1}`).status() == 201
    expect add_record(wes, "quest/chop", `{"title":"Chop","needs":["item/axe"]}`).status() == 201

    after = fetch("france/item")
    expect after.body == before.body and after.header("etag") == before.header("etag")
    expect fetch("us/quest/chop").status() == 404
    expect pat.get("/markets/us/readiness").json_at("total")
      == `{"complete":1,"partial":0,"withheld":1}`
    expect wes.get("/records/{sword}").text_at("fields.name.locales.en.text") == "Saber"
  })
}

test "what requires an unpublished record is withheld, except in a preview" with scenarios {
  with_unpublished_offer((Studio { pat, wes, .. }) => {
    expect served_in("usa").is_empty() and served_in("france").is_empty()
    expect pending(wes) == ["offer/spring false"]

    report = pat.get("/markets/usa/readiness")
    expect report.json_at("total") == `{"complete":0,"partial":0,"withheld":1}`
    expect report.text_at("gaps.0.record") == hunt
    expect report.text_at("gaps.0.issues.0.cause") == "unavailable_reference"

    expect wes.get("/preview/usa/{hunt}").status() == 200
    expect wes.get("/preview/france/{spring}").status() == 404
  })
}

test "editing source text makes only the draft's translations stale" with scenarios {
  with_published_offer((Studio { pat, wes, tia }) => {
    etags = spring_etags()
    expect set_fields(wes, spring, `{"terms":"Ends Friday"}`).status() == 204
    expect spring_etags() == etags
    expect fetch("usa/{spring}").text_at("fields.terms") == "Ends Monday"
    french = fetch("france/{spring}")
    expect french.text_at("fields.terms") == "Finit lundi" and french.json_at("stale") == "[]"

    work = tia.get("/locales/fr/work")
    expect work.json_at("records.0.fields.terms.translation.is_stale") == "true"
    expect pat.get("/markets/france/readiness").int_at("total.complete") == 2
    expect pat.get("/markets/france/readiness?drafts=true").int_at("total.withheld") == 2
  })
}

test "a draft and its published copy both outlast a restart" with scenarios {
  with_published_offer((Studio { wes, tia, .. }) => {
    expect set_fields(tia, "{spring}/translations/fr", `{"terms":null}`).status() == 204
    kill()
    start([])
    expect fetch("france/{spring}").text_at("fields.terms") == "Finit lundi"
    expect pending(wes) == ["offer/spring true"]
  })
}

test "only an edit that changes a draft gives it a new version" with scenarios {
  with_published_sword((Studio { pat, wes, tia }) => {
    first = version_of(wes, sword)
    expect set_fields(wes, sword, `{"name":"Sword","power":7}`).status() == 204
    expect set_fields(tia, "{sword}/translations/fr", `{"name":null}`).status() == 204
    expect set_fields(wes, sword, `{"name":"Saber","power":"high"}`).status() == 400
    expect pat.delete("/types/item/fields/blurb").status() == 204
    expect version_of(wes, sword) == first

    var versions: List<Int> = [first]
    for power in [8, 7] {
      expect set_fields(wes, sword, "\{\"power\":{power}}").status() == 204
      versions.push(version_of(wes, sword))
    }

    for _ in 0..2 {
      expect pat.delete("/records/{sword}").status() == 204
      expect add_record(wes, sword, "\{}").status() == 201
      versions.push(version_of(wes, sword))
    }

    expect Set.of(versions).size == 5
  })
}

test "drafts can be turned off until one is pending, and edits meanwhile count" with scenarios {
  with_published_sword((Studio { pat, wes, .. }) => {
    first = version_of(wes, sword)
    expect pat.put("/types/item", without_drafts(item_type)).json_at("has_drafts") == "false"
    expect set_fields(wes, sword, `{"power":8}`).status() == 204
    expect not wes.get("/records/{sword}").body.contains("version")

    expect pat.put("/types/item", with_drafts(item_type)).json_at("has_drafts") == "true"
    expect version_of(wes, sword) != first
    expect set_fields(wes, sword, `{"power":9}`).status() == 204
    expect refusal(pat.put("/types/item", without_drafts(item_type))) == "409 has_pending"
    expect fetch("us/{sword}").int_at("fields.power") == 8
  })
}

test "one type's drafts are turned on and off whatever another has pending" with scenarios {
  with_published_offer((Studio { pat, wes, .. }) => {
    expect set_fields(wes, spring, `{"terms":null}`).status() == 204
    expect pat.put("/types/quest", with_drafts(quest_type)).status() == 200
    expect served_in("usa") == [spring, hunt] and served_in("france") == [spring, hunt]
    expect pending(wes) == ["offer/spring true"]
    expect pat.put("/types/quest", without_drafts(quest_type)).status() == 200
  })
}

test "a definition that leaves out has_drafts keeps the type's setting" with scenarios {
  with_published_sword((Studio { pat, wes, .. }) => {
    expect pat.put("/types/item", item_type).json_at("has_drafts") == "true"
    expect set_fields(wes, sword, `{"power":8}`).status() == 204
    expect pat.put("/types/item", item_type).json_at("has_drafts") == "true"
    expect pat.get("/types/item").json_at("has_drafts") == "true"
    expect fetch("us/{sword}").int_at("fields.power") == 7 and pending(wes) == ["item/sword true"]

    for (name, status) in [("quest", 200), ("event", 201)] {
      expect pat.put("/types/{name}", quest_type).status() == status
      expect pat.get("/types/{name}").json_at("has_drafts") == "false"
    }

    // A null is no way to leave it out, though it is for a field's group.
    expect pat.put("/types/item", with_drafts(item_type).replace("true", "null")).status() == 400
    expect pat.put("/types/item", item_type.replace(`"card"`, "null")).status() == 200

    expect pat.delete("/records/{sword}").status() == 204
    expect pat.delete("/types/item").status() == 204
    expect pat.put("/types/item", item_type).json_at("has_drafts") == "false"
  })
}

test "a definition counts what's published, and deletions act on both copies" with scenarios {
  with_published_sword((Studio { pat, wes, .. }) => {
    definition = with_drafts(item_type)
    expect set_fields(wes, sword, `{"blurb":null}`).status() == 204
    expect refusal(pat.put("/types/item", definition.replace("blurb", "lore"))) == "409 has_content"

    expect pat.delete("/types/item/fields/blurb").status() == 204
    expect pat.put("/types/item", definition).status() == 200
    expect fetch("us/{sword}").json_at("fields") == `{"name":"Sword","power":7}`

    expect pat.delete("/records/{sword}").status() == 204
    expect fetch("us/{sword}").status() == 404
    expect pat.put("/types/item", `{"source_locale":"de","fields":[]}`).status() == 200
  })
}

test "staff can list the pending records, by type and then id" with scenarios {
  with_published_sword((Studio { pat, wes, tia }) => {
    expect tia.get("/drafts").body == `{"records":[]}`
    expect pat.put("/types/item-set", with_drafts(item_type)).status() == 201
    for key in ["item-set/a", "item/torch", "quest/live"] {
      expect add_record(wes, key, "\{}").status() == 201
    }

    expect set_fields(wes, sword, `{"power":8}`).status() == 204
    first = tia.get("/drafts?limit=2")
    expect first.json_at("records.0")
      == `{"record":"item/sword","version":` + "{version_of(wes, sword)}" + `,"is_published":true}`
    expect first.text_at("records.1.record") == "item/torch"
    expect first.json_at("records.1.is_published") == "false"

    last = tia.get("/drafts?limit=1&after={first.text_at("next")}")
    expect last.text_at("records.0.record") == "item-set/a" and not last.body.contains("next")
    expect anonymous().get("/drafts").status() == 401
  })
}

test "staff can preview a market as if every draft were published" with scenarios {
  with_published_sword((Studio { pat, wes, tia }) => {
    expect set_fields(wes, sword, `{"power":null}`).status() == 204
    expect add_record(wes, "item/axe", `{"name":"Axe","power":1}`).status() == 201
    expect add_record(wes, "quest/chop", `{"title":"Chop","needs":["item/axe"]}`).status() == 201

    expect tia.get("/preview/us/quest/chop").text_at("fields.title") == "Chop"
    expect tia.get("/preview/us/{sword}").status() == 404
    expect tia.get("/preview/us/item").body
      == `{"records":[` + tia.get("/preview/us/item/axe").body + "]}"
    expect pat.get("/markets/us/readiness?drafts=true").json_at("total")
      == `{"complete":2,"partial":0,"withheld":1}`

    expect anonymous().get("/preview/us/item").status() == 401
    expect anonymous().get("/preview/us/item/axe").status() == 401
    expect fetch("us/item/axe?drafts=true").status() == 404
    expect tia.get("/content/us/item/axe").status() == 404
    expect refusal(wes.get("/markets/us/readiness?drafts=true")) == "403 not_a_producer"
  })
}
