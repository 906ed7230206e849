import server/scenarios
import ./studio { add_locales_and_markets, add_types, item_type, log_in, refusal, with_server }

fn type_with(fields: Str) -> Text { `{"source_locale":"en","fields":[` + fields + "]}" }

test "a producer defines, replaces and deletes content types" with scenarios {
  with_server(() => {
    pat = log_in("pat")
    expect refusal(pat.put("/types/item", item_type)) == "400 unknown_locale"
    add_locales_and_markets(pat)
    add_types(pat)
    expect pat.get("/types").json_at("types") == `["item","offer","quest"]`
    expect pat.get("/types/item").json_at("fields.2")
      == `{"name":"power","kind":"integer","varies_by":"nothing","is_required":true,`
        + `"may_fall_back":true,"may_serve_stale":false}`

    expect pat.put("/types/item", item_type.replace(`"en"`, `"de"`)).status() == 200
    expect pat.delete("/markets/germany").status() == 204
    expect refusal(pat.delete("/locales/de")) == "409 in_use"
    expect pat.delete("/types/item").status() == 204
    expect pat.get("/types/item").status() == 404
  })
}

test "a field with options that make no sense is refused" with scenarios {
  with_server(() => {
    pat = log_in("pat")
    add_locales_and_markets(pat)
    for fields in [
      `{"name":"a","kind":"text"},{"name":"a","kind":"integer"}`,
      `{"name":"a","kind":"integer","varies_by":"language"}`,
      `{"name":"a","kind":"text","varies_by":"country","group":"card"}`,
      `{"name":"a","kind":"text","may_serve_stale":true}`,
      `{"name":"a","kind":"text","may_fall_back":false}`,
    ] {
      reply = pat.put("/types/item", type_with(fields))
      expect refusal(reply) == "400 bad_field" and reply.text_at("field") == "fields[0]"
    }

    // A misspelled option mustn't quietly leave a field open to fallback.
    misspelled = `{"name":"a","kind":"text","varies_by":"language","may_fallback":false}`
    expect pat.put("/types/item", type_with(misspelled)).status() == 400
  })
}
