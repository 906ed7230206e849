import server/scenarios
import ./studio {
  Studio, add_sword, set_fields, with_studio, add_locales_and_markets, add_types, item_type, log_in,
  refusal, text_field, type_with, with_server, with_studio_of,
}

test "a producer defines, replaces and deletes content types" with scenarios {
  with_server(() => {
    pat = log_in("pat")
    expect refusal(pat.put("/types/item", item_type)) == "400 unknown_locale"
    add_locales_and_markets(pat)
    add_types(pat)
    expect pat.get("/types").json_at("types") == `["item","offer","quest"]`
    expect pat.get("/types/item").json_at("fields.2")
      == `{"name":"power","kind":"integer","varies_by":"nothing","is_required":true,`
        + `"may_fall_back":true,"may_serve_stale":false}`

    expect pat.put("/types/item", item_type.replace(`"en"`, `"de"`)).status() == 200
    expect pat.delete("/markets/germany").status() == 204
    expect refusal(pat.delete("/locales/de")) == "409 in_use"
    expect pat.delete("/types/item").status() == 204
    expect pat.get("/types/item").status() == 404
  })
}

test "a field with options that make no sense is refused" with scenarios {
  with_server(() => {
    pat = log_in("pat")
    add_locales_and_markets(pat)
    for fields in [
      `{"name":"a","kind":"text"},{"name":"a","kind":"integer"}`,
      `{"name":"a","kind":"integer","varies_by":"language"}`,
      `{"name":"a","kind":"text","varies_by":"country","group":"card"}`,
      `{"name":"a","kind":"text","may_serve_stale":true}`,
      `{"name":"a","kind":"text","may_fall_back":false}`,
    ] {
      reply = pat.put("/types/item", type_with([fields]))
      expect refusal(reply) == "400 bad_field" and reply.text_at("field") == "fields[0]"
    }

    // A misspelled option mustn't quietly leave a field open to fallback.
    misspelled = `{"name":"a","kind":"text","varies_by":"language","may_fallback":false}`
    expect pat.put("/types/item", type_with([misspelled])).status() == 400
  })
}

test "a new definition can't drop content or change its meaning" with scenarios {
  with_studio((Studio { pat, wes, .. }) => {
    add_sword(wes)
    for changed in [
      item_type.replace(`"power"`, `"might"`),
      item_type.replace(`"integer"`, `"boolean"`),
      item_type.replace(`"integer"`, `"integer","varies_by":"country"`),
      item_type.replace(`"en"`, `"de"`),
    ] {
      expect refusal(pat.put("/types/item", changed)) == "409 has_content"
    }

    expect refusal(pat.delete("/types/item")) == "409 in_use"
    expect pat.put("/types/item", item_type.replace(`"card"`, `"tooltip"`)).status() == 200
    expect set_fields(wes, "item/sword", `{"blurb":null}`).status() == 204
    expect pat.put("/types/item", item_type.replace(`"blurb"`, `"lore"`)).status() == 200
  })
}

test "deleting a field deletes its content, and no other field's" with scenarios {
  with_studio((Studio { pat, wes, .. }) => {
    add_sword(wes)
    expect pat.delete("/types/item/fields/name").status() == 204
    expect pat.delete("/types/item/fields/name").status() == 404
    expect pat.put("/types/item", item_type).status() == 200

    sword = wes.get("/records/item/sword")
    expect not sword.contains("Sword") and sword.contains("Sharp.")
  })
}

test "there can be 1,000 types of 100 fields" with scenarios {
  with_studio_of(:two, [], (Studio { pat, .. }) => {
    fields = List.filled_by(101, at => text_field("text-{at}"))
    expect pat.put("/types/wide", type_with(fields)).status() == 400

    add_types(pat, List.filled_by(1_000, number => ("type-{number}", type_with([]))))
    expect refusal(pat.put("/types/more", type_with([]))) == "409 over_quota"
    expect pat.put("/types/type-0", type_with([])).status() == 200
    expect pat.put("/types/type-0", type_with(fields[..100])).status() == 200
  })
}
