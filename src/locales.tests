import server/scenarios { anonymous }
import ./studio { add_locales_and_markets, log_in, refusal, with_server }

test "a producer defines locales and their chains" with scenarios {
  with_server(() => {
    pat = log_in("pat")
    expect pat.put("/locales/pt-PT", `{"fallbacks":[]}`).status() == 201
    expect pat.put("/locales/pt-BR", `{"fallbacks":["pt-PT"]}`).status() == 201
    expect pat.put("/locales/pt-PT", `{"fallbacks":["pt-BR"]}`).status() == 200
    expect pat.get("/locales").json_at("locales")
      == `[{"tag":"pt-BR","fallbacks":["pt-PT"]},{"tag":"pt-PT","fallbacks":["pt-BR"]}]`

    expect refusal(pat.put("/locales/pt-br", `{"fallbacks":[]}`)) == "400 bad_tag"
    expect refusal(pat.put("/locales/es", `{"fallbacks":["en"]}`)) == "400 unknown_locale"
    expect refusal(pat.put("/locales/es", `{"fallbacks":["es"]}`)) == "400 repeated_locale"
    expect refusal(pat.put("/locales/es", `{"fallbacks":["pt-PT","pt-PT"]}`))
      == "400 repeated_locale"
  })
}

test "a market is a known locale in a country, and anyone can list them" with scenarios {
  with_server(() => {
    pat = log_in("pat")
    add_locales_and_markets(pat)
    expect refusal(pat.put("/markets/spain", `{"locale":"es","country":"ES"}`))
      == "400 unknown_locale"
    expect refusal(pat.put("/markets/Ohio", `{"locale":"en","country":"US"}`)) == "400 bad_name"
    expect pat.put("/markets/ohio", `{"locale":"en","country":"us"}`).text_at("field") == "country"
    expect pat.put("/markets/france", `{"locale":"en","country":"FR"}`).status() == 200

    listed = anonymous().get("/markets")
    expect listed.int_at("markets.size") == 4
    expect listed.json_at("markets.0") == `{"name":"france","locale":"en","country":"FR"}`
  })
}

test "a locale can't be deleted while a market or a chain uses it" with scenarios {
  with_server(() => {
    pat = log_in("pat")
    add_locales_and_markets(pat)
    expect refusal(pat.delete("/locales/de")) == "409 in_use"
    for market in ["germany", "france"] { expect pat.delete("/markets/{market}").status() == 204 }
    expect refusal(pat.delete("/locales/fr")) == "409 in_use"
    expect pat.delete("/locales/de").status() == 204
    expect pat.delete("/locales/de").status() == 404
    expect pat.delete("/markets/germany").status() == 404
  })
}
