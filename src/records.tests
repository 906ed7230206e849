import server/scenarios { anonymous }
import ./studio { Studio, add_sword, add_record, refusal, set_fields, set_in_country, with_studio }

test "a record is created, edited, listed and deleted" with scenarios {
  with_studio((Studio { pat, wes, tia }) => {
    add_sword(wes)
    expect refusal(add_record(wes, "item/sword", "\{}")) == "409 taken"
    expect add_record(pat, "item/axe", `{"power":9}`).status() == 201
    expect add_record(wes, "pet/cat", "\{}").status() == 404

    expect set_fields(wes, "item/sword", `{"name":"Blade","blurb":null}`).status() == 204
    expect tia.get("/records/item/sword").json_at("fields")
      == `{"name":{"locales":{"en":{"text":"Blade","revision":3,"is_stale":false}}},"power":{"value":7}}`
    expect anonymous().get("/records/item/sword").status() == 401

    first = tia.get("/records/item?limit=1")
    expect first.json_at("ids") == `["axe"]`
    expect tia.get("/records/item?after={first.text_at("next")}").body == `{"ids":["sword"]}`

    expect pat.delete("/records/item/sword").status() == 204
    expect set_fields(wes, "item/sword", `{"power":1}`).status() == 404
    expect add_record(wes, "item/sword", "\{}").status() == 201
    expect wes.get("/records/item/sword").json_at("fields") == "\{}"
  })
}

test "an edit that's refused saves none of its fields" with scenarios {
  with_studio((Studio { pat, wes, tia }) => {
    add_sword(wes)
    before = wes.get("/records/item/sword").body
    expect refusal(set_fields(wes, "item/sword", `{"name":"Blade","weight":1}`))
      == "400 unknown_field"
    expect set_fields(wes, "item/sword", `{"name":"Blade","power":"high"}`).text_at("field")
      == "power"
    expect refusal(set_fields(pat, "item/sword", `{"power":8,"name":"Blade"}`))
      == "403 not_a_writer"
    expect refusal(set_fields(pat, "item/sword", `{"name":null}`)) == "403 not_a_writer"
    expect refusal(set_fields(tia, "item/sword", `{"power":8}`)) == "403 not_an_editor"
    expect refusal(wes.delete("/records/item/sword")) == "403 not_a_producer"
    expect wes.get("/records/item/sword").body == before

    expect refusal(add_record(wes, "item/axe", `{"name":""}`)) == "400 bad_value"
    expect wes.get("/records/item/axe").status() == 404
  })
}

test "a regional field has a default, and a value for each country" with scenarios {
  with_studio((Studio { pat, wes, tia }) => {
    expect add_record(wes, "offer/gems", `{"is_featured":false}`).status() == 201
    expect set_in_country(pat, "offer/gems", "FR", `{"price":499,"is_featured":true}`).status()
      == 204
    expect set_in_country(wes, "offer/gems", "CA", `{"price":699}`).status() == 204
    expect set_in_country(pat, "offer/gems", "FR", `{"price":null}`).status() == 204
    expect set_fields(pat, "offer/gems", `{"price":399}`).status() == 204
    expect pat.get("/records/offer/gems").json_at("fields")
      == `{"price":{"default":399,"countries":{"CA":699}},`
        + `"is_featured":{"default":false,"countries":{"FR":true}}}`

    expect refusal(set_in_country(wes, "offer/gems", "FR", `{"terms":"Non"}`)) == "400 not_regional"
    expect refusal(set_in_country(tia, "offer/gems", "FR", `{"price":1}`)) == "403 not_an_editor"
    expect set_in_country(pat, "offer/gems", "fr", `{"price":1}`).status() == 404
  })
}
