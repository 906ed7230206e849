import server/scenarios { anonymous }
import ./studio {
  Studio, add_locales_and_markets, add_sword, hire, id_of, item_type, log_in, refusal, set_fields,
  translate_field, with_drafts, with_server, with_studio, with_studio_of,
}

test "a producer defines locales and their chains" with scenarios {
  with_server(() => {
    pat = log_in("pat")
    expect pat.put("/locales/pt-PT", `{"fallbacks":[]}`).status() == 201
    expect pat.put("/locales/pt-BR", `{"fallbacks":["pt-PT"]}`).status() == 201
    expect pat.put("/locales/pt-PT", `{"fallbacks":["pt-BR"]}`).status() == 200
    expect pat.get("/locales").json_at("locales")
      == `[{"tag":"pt-BR","fallbacks":["pt-PT"]},{"tag":"pt-PT","fallbacks":["pt-BR"]}]`

    expect refusal(pat.put("/locales/pt-br", `{"fallbacks":[]}`)) == "400 bad_tag"
    expect refusal(pat.put("/locales/es", `{"fallbacks":["en"]}`)) == "400 unknown_locale"
    expect refusal(pat.put("/locales/es", `{"fallbacks":["es"]}`)) == "400 repeated_locale"
    expect refusal(pat.put("/locales/es", `{"fallbacks":["pt-PT","pt-PT"]}`))
      == "400 repeated_locale"
  })
}

test "a market is a known locale in a country, and anyone can list them" with scenarios {
  with_server(() => {
    pat = log_in("pat")
    add_locales_and_markets(pat)
    expect refusal(pat.put("/markets/spain", `{"locale":"es","country":"ES"}`))
      == "400 unknown_locale"
    expect refusal(pat.put("/markets/Ohio", `{"locale":"en","country":"US"}`)) == "400 bad_name"
    expect pat.put("/markets/ohio", `{"locale":"en","country":"us"}`).text_at("field") == "country"
    expect pat.put("/markets/france", `{"locale":"en","country":"FR"}`).status() == 200

    listed = anonymous().get("/markets")
    expect listed.int_at("markets.size") == 4
    expect listed.json_at("markets.0") == `{"name":"france","locale":"en","country":"FR"}`
  })
}

test "there can be 1,000 markets" with scenarios {
  with_studio_of(:two, [], (Studio { pat, .. }) => {
    usa = `{"locale":"en","country":"US"}`
    for number in 0..998 {
      expect pat.put("/markets/market-{number}", usa).status() == 201
    }

    expect refusal(pat.put("/markets/more", usa)) == "409 over_quota"
    expect pat.put("/markets/usa", usa).status() == 200
  })
}

test "a locale can't be deleted while a market or a chain uses it" with scenarios {
  with_server(() => {
    pat = log_in("pat")
    add_locales_and_markets(pat)
    expect refusal(pat.delete("/locales/de")) == "409 in_use"
    for market in ["germany", "france"] { expect pat.delete("/markets/{market}").status() == 204 }
    expect refusal(pat.delete("/locales/fr")) == "409 in_use"
    expect pat.delete("/locales/de").status() == 204
    expect pat.delete("/locales/de").status() == 404
    expect pat.delete("/markets/germany").status() == 404
  })
}

test "a locale can't be deleted until its translations are" with scenarios {
  with_studio((Studio { pat, wes, tia }) => {
    add_sword(wes)
    expect translate_field(tia, "item/sword", "name", "fr-CA", "Lame").status() == 204
    expect pat.delete("/markets/quebec").status() == 204
    expect pat.delete("/staff/{id_of(tia)}").status() == 204
    expect refusal(pat.delete("/locales/fr-CA")) == "409 in_use"

    cam = hire(pat, "cam", `{"translates":["fr-CA"]}`)
    expect set_fields(cam, "item/sword/translations/fr-CA", `{"name":null}`).status() == 204
    expect pat.delete("/staff/{id_of(cam)}").status() == 204
    expect pat.delete("/locales/fr-CA").status() == 204
  })
}

test "a locale can't be deleted while a translation says that it came from there" with scenarios {
  with_studio((Studio { pat, wes, tia }) => {
    add_sword(wes)
    expect translate_field(tia, "item/sword", "name", "fr-CA", "Lame").status() == 204
    expect translate_field(tia, "item/sword", "name", "fr", "Épée", from: "fr-CA").status() == 204
    expect set_fields(tia, "item/sword/translations/fr-CA", `{"name":null}`).status() == 204
    expect pat.delete("/markets/quebec").status() == 204
    expect pat.put("/staff/{id_of(tia)}", `{"translates":["fr"]}`).status() == 200
    expect refusal(pat.delete("/locales/fr-CA")) == "409 in_use"

    expect translate_field(tia, "item/sword", "name", "fr", "Épée").status() == 204
    expect pat.delete("/locales/fr-CA").status() == 204
  })
}

test "a locale can't be deleted while a published copy has its text" with scenarios {
  with_studio((Studio { pat, wes, tia }) => {
    add_sword(wes)
    expect translate_field(tia, "item/sword", "name", "fr-CA", "Lame").status() == 204
    expect pat.put("/types/item", with_drafts(item_type)).status() == 200
    expect set_fields(tia, "item/sword/translations/fr-CA", `{"name":null}`).status() == 204
    expect pat.delete("/markets/quebec").status() == 204
    expect pat.delete("/staff/{id_of(tia)}").status() == 204
    expect refusal(pat.delete("/locales/fr-CA")) == "409 in_use"

    expect pat.delete("/records/item/sword").status() == 204
    expect pat.delete("/locales/fr-CA").status() == 204
  })
}
