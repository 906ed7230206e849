// Two people's requests at the same time, where one takes away what the other relies on.
import tasks
import server/scenarios { Reply, anonymous }
import ./studio {
  Studio, add_record, add_sword, draft_of, item_type, publish_current, revision_of, send_publish,
  send_discard, set_fields, translation, with_published_sword, with_studio,
}

// Returns both replies. Either request may be sent first.
fn race_for_replies(
  one: concurrent fn() -> Reply,
  other: concurrent fn() -> Reply,
) -> (Reply, Reply) {
  at = each(0, 1)
  replies = simulate(only: [], () => tasks.map_index(2, i => if i == at { one() } else { other() }))
  (replies[at], replies[1 - at])
}

// The same, for just their statuses.
fn race(one: concurrent fn() -> Reply, other: concurrent fn() -> Reply) -> (Int, Int) {
  (first, second) = race_for_replies(one, other)
  (first.status(), second.status())
}

test "a translation that races a source edit is refused or stale" with scenarios {
  with_studio((Studio { wes, tia, .. }) => {
    expect add_record(wes, "item/axe", `{"name":"Axe","power":1}`).status() == 201
    sent = translation("name", "Hache", "en", revision_of(tia, "item/axe", "name", "en"))
    (written, translated) = race_for_replies(
      () => set_fields(wes, "item/axe", `{"name":"Club"}`),
      () => set_fields(tia, "item/axe/translations/fr", sent),
    )

    expect written.status() == 204
    axe = wes.get("/records/item/axe")
    if translated.status() == 204 {
      expect axe.contains("Hache") and axe.json_at("fields.name.locales.fr.is_stale") == "true"
    } else {
      expect not axe.contains("Hache") and studio.refusal(translated) == "409 original_changed"
    }

    expect anonymous().get("/content/france/item/axe").text_at("fields.name") == "Club"
  })
}

test "an edit that races its record's deletion leaves nothing behind" with scenarios {
  with_studio((Studio { pat, wes, .. }) => {
    add_sword(wes)
    expect race(
      () => pat.delete("/records/item/sword"),
      () => set_fields(wes, "item/sword", `{"name":"Saber"}`),
    ) is (204, 204 | 404)

    expect add_record(wes, "item/sword", "\{}").status() == 201
    expect wes.get("/records/item/sword").json_at("fields") == "\{}"
  })
}

test "a locale isn't deleted from under a new market" with scenarios {
  with_studio((Studio { pat, .. }) => {
    expect pat.put("/locales/es", `{"fallbacks":[]}`).status() == 201
    (deleted, added) = race(
      () => pat.delete("/locales/es"),
      () => pat.put("/markets/spain", `{"locale":"es","country":"ES"}`),
    )

    served = anonymous().get("/content/spain/item").status()
    expect (deleted, added, served) is (204, 400, 404) | (409, 201, 200)
  })
}

test "an edit that races a publish never goes out unseen" with scenarios {
  with_published_sword((Studio { pat, wes, .. }) => {
    expect set_fields(wes, "item/sword", `{"name":"Saber"}`).status() == 204
    seen = draft_of(pat, "item/sword")
    (written, published) =
      race(() => set_fields(wes, "item/sword", `{"name":"TODO"}`), () => send_publish(pat, [seen]))

    name = anonymous().get("/content/us/item/sword").text_at("fields.name")
    expect (written, published, name[..]) is (204, 204, "Saber") | (204, 409, "Sword")
    expect wes.get("/drafts").text_at("records.0.record") == "item/sword"
  })
}

test "two publishes that are each harmless can't cause a loss between them" with scenarios {
  with_published_sword((Studio { pat, wes, .. }) => {
    expect pat.put("/types/quest", studio.with_drafts(studio.quest_type)).status() == 200
    expect add_record(wes, "quest/duel", `{"title":"Duel","needs":[]}`).status() == 201
    expect publish_current(pat, ["quest/duel"]).status() == 204
    expect set_fields(wes, "quest/duel", `{"needs":["item/sword"]}`).status() == 204

    duel = draft_of(pat, "quest/duel")
    expect race(() => send_publish(pat, [duel]), () => send_publish(pat, [], ["item/sword"])) is (
      204,
      409,
    ) | (409, 204)
    expect anonymous().get("/content/us/quest/duel").status() == 200
  })
}

test "drafts aren't turned off from under an edit" with scenarios {
  with_published_sword((Studio { pat, wes, .. }) => {
    (defined, written) = race(
      () => pat.put("/types/item", studio.without_drafts(item_type)),
      () => set_fields(wes, "item/sword", `{"power":8}`),
    )

    power = anonymous().get("/content/us/item/sword").int_at("fields.power")
    expect (defined, written, power) is (200, 204, 8) | (409, 204, 7)
  })
}

test "an edit that races a discard is never thrown away unseen" with scenarios {
  with_published_sword((Studio { pat, wes, .. }) => {
    expect set_fields(wes, "item/sword", `{"name":"Saber"}`).status() == 204
    seen = studio.version_of(wes, "item/sword")
    (written, discarded) = race(
      () => set_fields(pat, "item/sword", `{"power":8}`),
      () => send_discard(wes, "item/sword", seen),
    )

    draft = wes.get("/preview/us/item/sword")
    name = draft.text_at("fields.name")
    expect (written, discarded, name[..]) is (204, 204, "Sword") | (204, 409, "Saber")
    expect draft.int_at("fields.power") == 8
    expect anonymous().get("/content/us/item/sword").int_at("fields.power") == 7
  })
}

test "a draft isn't both published and discarded" with scenarios {
  with_published_sword((Studio { pat, wes, .. }) => {
    expect set_fields(wes, "item/sword", `{"name":"Saber"}`).status() == 204
    seen = draft_of(pat, "item/sword")
    (published, discarded) =
      race(() => send_publish(pat, [seen]), () => send_discard(wes, seen.record, seen.version))

    // A discard that comes second finds nothing pending.
    served = anonymous().get("/content/us/item/sword")
    name = served.text_at("fields.name")
    expect (published, discarded, name[..]) is (204, 204, "Saber") | (409, 204, "Sword")
    expect wes.get("/preview/us/item/sword").body == served.body
    expect wes.get("/drafts").int_at("records.size") == 0
  })
}
