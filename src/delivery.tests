import server/scenarios { anonymous }
import server/two_worlds
import ./studio {
  Studio, add_record, add_sword, fetch, listed, set_fields, set_in_country, text_field,
  translate_field, type_with, with_server, with_studio, with_studio_of,
}

test "a group falls back while any of it is missing or stale" with scenarios {
  with_studio((Studio { wes, tia, .. }) => {
    add_sword(wes)
    expect translate_field(tia, "item/sword", "name", "fr", "Épée").status() == 204
    expect fetch("quebec/item/sword").body
      == `{"id":"sword","fields":{"name":"Sword","blurb":"Sharp.","power":7},`
        + `"locales":{"name":"en","blurb":"en"},"stale":[]}`

    expect translate_field(tia, "item/sword", "blurb", "fr", "Acérée.").status() == 204
    expect fetch("quebec/item/sword").json_at("fields")
      == `{"name":"Épée","blurb":"Acérée.","power":7}`

    expect set_fields(wes, "item/sword", `{"blurb":"Blunt."}`).status() == 204
    expect fetch("quebec/item/sword").json_at("fields")
      == `{"name":"Sword","blurb":"Blunt.","power":7}`
  })
}

test "an offer is withheld until the market has its own terms and price" with scenarios {
  with_studio((Studio { pat, wes, tia }) => {
    expect add_record(wes, "offer/gems", `{"terms":"No refunds","price":399,"is_featured":true}`)
        .status()
      == 201
    expect translate_field(tia, "offer/gems", "terms", "fr", "Ferme").status() == 204
    expect fetch("france/offer/gems").status() == 404
    expect fetch("france/offer/gems").body == fetch("france/offer/unknown").body

    for country in ["FR", "CA"] {
      expect set_in_country(pat, "offer/gems", country, `{"price":499}`).status() == 204
    }

    expect fetch("france/offer/gems").json_at("fields")
      == `{"terms":"Ferme","price":499,"is_featured":true}`
    expect fetch("quebec/offer/gems").status() == 404

    expect set_fields(wes, "offer/gems", `{"terms":"Refunds for 14 days"}`).status() == 204
    expect fetch("france/offer/gems").status() == 404
  })
}

test "an offer isn't released with terms that nobody can see" with scenarios {
  with_studio((Studio { pat, wes, tia }) => {
    expect add_record(wes, "offer/gems", `{"terms":"No refunds"}`).status() == 201
    expect set_in_country(pat, "offer/gems", "FR", `{"price":499}`).status() == 204

    // An empty file from some editors has just this byte order mark.
    expect translate_field(tia, "offer/gems", "terms", "fr", "\u{feff}").status() == 400
    expect fetch("france/offer/gems").status() == 404
  })
}

test "a record goes with what it requires, and only loses an optional reference" with scenarios {
  with_studio((Studio { pat, wes, .. }) => {
    add_sword(wes)
    expect add_record(wes, "quest/duel", `{"title":"Duel","needs":["item/sword"]}`).status() == 201
    expect add_record(wes, "quest/final", `{"title":"Final","needs":["quest/duel"]}`).status()
      == 201
    expect add_record(
      wes,
      "quest/walk",
      `{"title":"Walk","needs":[],"bonus":["quest/final","quest/walk"]}`,
    ).status() == 201
    expect fetch("us/quest").int_at("records.size") == 3
    expect fetch("us/quest/walk").json_at("fields.bonus") == `["quest/final","quest/walk"]`

    expect pat.delete("/records/item/sword").status() == 204
    expect fetch("us/quest/final").status() == 404
    expect fetch("us/quest").int_at("records.size") == 1
    expect fetch("us/quest/walk").json_at("fields.bonus") == `["quest/walk"]`
  })
}

test "stale text is marked where it's allowed, but isn't served without its source" with scenarios {
  with_studio((Studio { wes, tia, .. }) => {
    expect add_record(wes, "quest/walk", `{"title":"Walk","needs":[]}`).status() == 201
    expect translate_field(tia, "quest/walk", "title", "fr", "Marche").status() == 204
    expect set_fields(wes, "quest/walk", `{"title":"Stroll"}`).status() == 204
    walk = fetch("france/quest/walk")
    expect walk.text_at("fields.title") == "Marche" and walk.json_at("stale") == `["title"]`

    expect set_fields(wes, "quest/walk", `{"title":null}`).status() == 204
    expect fetch("france/quest/walk").status() == 404
  })
}

test "pages are full however many records are withheld, and never name one" with scenarios {
  with_studio((Studio { wes, .. }) => {
    for number in 10..40 {
      fields = if number is 11 | 30 | 31 | 38 {
        `{"name":"Axe","power":1}`
      } else {
        `{"name":"Axe"}`
      }

      expect add_record(wes, "item/{number}", fields).status() == 201
    }

    first = fetch("us/item?limit=2")
    expect first.text_at("records.0.id") == "11" and first.text_at("next") == "30"
    second = fetch("us/item?limit=2&after=30")
    expect second.text_at("records.1.id") == "38" and not second.body.contains("next")
    expect fetch("germany/item").body == `{"records":[]}`
    expect fetch("mars/item").status() == 404 and fetch("us/pet").status() == 404
  })
}

test "a page of large records ends early" with scenarios {
  texts = List.filled_by(50, at => "text-{at}")
  book = type_with(texts.map(name => text_field(name)))
  with_studio_of(:two, [("book", book)], (Studio { wes, .. }) => {
    fields = json.encode(Map.of(texts, name => (name, "a".repeat(20_000))))
    for id in ["a", "b", "c", "d", "e", "f"] {
      expect add_record(wes, "book/{id}", fields).status() == 201
    }

    first = fetch("france/book")
    expect listed(first, "records", ["id"]) == ["a", "b", "c", "d"] and first.text_at("next") == "d"
    last = fetch("france/book?after=d")
    expect listed(last, "records", ["id"]) == ["e", "f"] and not last.body.contains("next")
  })
}

test "a client's copy is confirmed by its etag until the record changes" with scenarios {
  with_studio((Studio { wes, .. }) => {
    add_sword(wes)
    client = anonymous().with_header("if-none-match", fetch("us/item").header("etag"))
    expect client.get("/content/us/item").status() == 304
    expect set_fields(wes, "item/sword", `{"power":8}`).status() == 204
    expect client.get("/content/us/item").status() == 200
  })
}

test "the public can't tell that a withheld record exists" with scenarios {
  set_time_limit(120s)
  two_worlds.run(with_server, worlds => {
    // Every route is tried with the scene's words, so the studio is as small as it can be.
    pat = studio.log_in("pat")
    quest = `{"source_locale":"en","fields":[{"name":"needs","kind":"references"},`
      + `{"name":"bonus","kind":"references","is_required":false}]}`
    expect pat.put("/locales/en", `{"fallbacks":[]}`).status() == 201
    expect pat.put("/markets/us", `{"locale":"en","country":"US"}`).status() == 201
    expect pat.put("/types/quest", quest).status() == 201
    expect add_record(pat, "quest/a", `{"needs":[],"bonus":["quest/finale"]}`).status() == 201

    _ = worlds.secretly(
      owner: pat,
      outsiders: [anonymous()],
      () => add_record(pat, "quest/finale", `{"needs":["quest/missing"]}`),
    )

    worlds.also_get([
      "/content/us/quest/finale", "/content/us/quest/a", "/content/us/quest?limit=1",
      "/content/us/quest?limit=2", "/content/us/quest?limit=1&after=a",
      "/content/us/quest?after=finale",
    ])
  })
}

test "the public can't tell that a draft was edited or discarded, or that an unpublished one exists"
    with scenarios {
  set_time_limit(120s)
  ends_in_discard = each(false, true)
  two_worlds.run(with_server, worlds => {
    pat = studio.log_in("pat")
    quest = `{"source_locale":"en","has_drafts":true,`
      + `"fields":[{"name":"bonus","kind":"references","is_required":false}]}`
    expect pat.put("/locales/en", `{"fallbacks":[]}`).status() == 201
    expect pat.put("/markets/us", `{"locale":"en","country":"US"}`).status() == 201
    expect pat.put("/types/quest", quest).status() == 201
    expect add_record(pat, "quest/a", `{"bonus":["quest/finale"]}`).status() == 201
    expect studio.publish_current(pat, ["quest/a"]).status() == 204

    _ = worlds.secretly(owner: pat, outsiders: [anonymous()], () => {
      expect set_fields(pat, "quest/a", `{"bonus":["quest/a"]}`).status() == 204
      if ends_in_discard {
        expect studio.discard_current(pat, "quest/a").status() == 204
      }

      add_record(pat, "quest/finale", "\{}")
    })

    worlds.also_get([
      "/content/us/quest/finale", "/content/us/quest/a", "/content/us/quest?limit=1",
    ])
  })
}
