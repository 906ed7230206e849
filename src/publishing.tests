import server/scenarios
import ./catalog
import ./content { Content, Edition }
import ./discarding
import ./editing
import ./resolution { Audience }
import ./rights { Rights }
import ./schema { ContentType, Field }
import ./state { Record }
import ./studio {
  Studio, add_offer, add_record, draft_of, fetch, hunt, pending, publish_current, refusal,
  send_publish, served_in, set_fields, spring, summer, translate_field, version_of,
  with_published_offer, with_published_sword, with_unpublished_offer,
}

test "publishing puts out the whole draft, and withdrawing keeps it" with scenarios {
  with_published_sword((Studio { pat, wes, tia }) => {
    expect set_fields(wes, "item/sword", `{"name":"Saber","blurb":null}`).status() == 204
    expect translate_field(tia, "item/sword", "name", "fr", "Sabre").status() == 204
    for key in ["item/axe", "item/club"] {
      expect add_record(wes, key, `{"name":"New","power":1}`).status() == 201
    }

    sword = draft_of(pat, "item/sword")
    expect publish_current(pat, ["item/sword", "item/axe"]).status() == 204
    expect fetch("france/item/sword").json_at("fields") == `{"name":"Sabre","power":7}`
    expect fetch("us/item/axe").status() == 200 and fetch("us/item/club").status() == 404

    expect set_fields(wes, "item/axe", `{"power":2}`).status() == 204
    expect send_publish(pat, [sword], withdraw: ["item/axe", "item/club"]).status() == 204
    expect fetch("us/item").int_at("records.size") == 1
    expect send_publish(pat, [], withdraw: ["item/axe"]).status() == 204
    expect publish_current(pat, ["item/axe"]).status() == 204
    expect fetch("us/item/axe").int_at("fields.power") == 2
  })
}

test "a publish gets the first refusal that any of its records earns" with scenarios {
  with_published_sword((Studio { pat, wes, tia }) => {
    expect add_record(wes, "quest/live", "\{}").status() == 201
    expect add_record(wes, "item/axe", `{"name":"Axe","power":1}`).status() == 201
    (axe, seen) = (draft_of(pat, "item/axe"), draft_of(pat, "item/sword"))
    expect set_fields(wes, "item/sword", `{"name":"TODO"}`).status() == 204

    expect refusal(send_publish(each(wes, tia), [axe])) == "403 not_a_producer"
    expect refusal(pat.post("/publish", "\{}")) == "400 bad_count"
    expect refusal(send_publish(pat, [axe, axe])) == "400 repeated_record"
    expect refusal(send_publish(pat, [axe], ["item/axe"])) == "400 repeated_record"
    expect refusal(send_publish(pat, [axe, seen], ["item/none", "sword"])) == "400 bad_name"
    expect send_publish(pat, [axe, seen], ["quest/live", "pet/cat"]).status() == 404
    expect send_publish(pat, [], ["item/none"]).status() == 404
    expect refusal(send_publish(pat, [axe, seen], ["quest/live"])) == "409 no_drafts"

    changed = send_publish(pat, [axe, seen])
    expect refusal(changed) == "409 draft_changed" and changed.text_at("field") == "item/sword"
    ahead = studio.Draft { ..seen, version: version_of(pat, "item/sword") + 1 }
    expect refusal(send_publish(pat, [axe, ahead])) == "409 draft_changed"
    expect pat.post("/publish", `{"publish":[{"record":"item/axe"}]}`).status() == 400

    missing = List.filled_by(1_000, number => "item/{number}")
    expect send_publish(pat, [], missing).status() == 404
    expect refusal(send_publish(pat, [axe], missing)) == "400 bad_count"
    expect pending(pat) == ["item/axe false", "item/sword true"]
  })
}

test "a first publish also brings out what requires the record" with scenarios {
  with_unpublished_offer((Studio { pat, wes, tia }) => {
    untranslated = draft_of(pat, spring)
    expect translate_field(tia, spring, "terms", "fr", "Finit lundi").status() == 204
    expect refusal(send_publish(pat, [untranslated])) == "409 draft_changed"

    expect publish_current(pat, [spring]).status() == 204
    expect served_in("usa") == [spring, hunt] and served_in("france") == [spring, hunt]
    expect pending(wes).is_empty()
    expect set_fields(wes, spring, `{"terms":"Ends Monday"}`).status() == 204
    expect pending(wes).is_empty()
  })
}

test "new terms that can't fall back aren't published until they're translated" with scenarios {
  with_published_offer((Studio { pat, wes, tia }) => {
    expect set_fields(wes, spring, `{"terms":"Ends on Monday"}`).status() == 204
    refused = publish_current(pat, [spring])
    expect refusal(refused) == "409 would_withhold" and refused.int_at("loss_count") == 2
    expect refused.json_at("losses")
      == `[{"market":"france","record":"offer/spring"},{"market":"france","record":"quest/hunt"}]`
    expect fetch("usa/{spring}").text_at("fields.terms") == "Ends Monday"
    expect served_in("france") == [spring, hunt] and pending(wes) == ["offer/spring true"]

    expect translate_field(tia, spring, "terms", "fr", "Finit lundi").status() == 204
    expect publish_current(pat, [spring]).status() == 204
    expect fetch("usa/{spring}").text_at("fields.terms") == "Ends on Monday"
    expect served_in("france") == [spring, hunt]
  })
}

test "replacing an offer that a quest needs takes allow_losses" with scenarios {
  with_published_offer((Studio { pat, wes, .. }) => {
    add_offer(wes, summer, "Ends in June")
    order = Order {
      publish: [Draft { record: summer, version: version_of(pat, summer) }],
      withdraw: [spring],
    }

    refused = pat.post("/publish", json.encode(order))
    expect refusal(refused) == "409 would_withhold"
    expect refused.json_at("losses")
      == `[{"market":"france","record":"quest/hunt"},{"market":"usa","record":"quest/hunt"}]`
    expect pending(wes) == ["offer/summer false"]

    expect pat.post("/publish", json.encode(Order { ..order, allow_losses: true })).status() == 204
    expect served_in("usa") == [summer] and served_in("france").is_empty()
    expect pending(wes) == ["offer/spring false"]
    draft = wes.get("/records/{spring}")
    expect draft.text_at("fields.terms.locales.en.text") == "Ends Monday"
    expect draft.text_at("fields.terms.locales.fr.text") == "Finit lundi"

    expect publish_current(pat, [spring]).status() == 204
    expect served_in("france") == [spring, hunt]
  })
}

test "a record that's made again isn't published by any version of the old one" with scenarios {
  with_published_offer((Studio { pat, wes, .. }) => {
    expect set_fields(wes, spring, `{"terms":null}`).status() == 204
    last_version = version_of(pat, spring)
    expect pat.delete("/records/{spring}").status() == 204
    expect served_in("usa").is_empty()

    expect add_record(wes, spring, `{"terms":"Ends Monday"}`).status() == 201
    expect pending(wes) == ["offer/spring false"]
    for version in 0..=last_version {
      expect refusal(send_publish(pat, [studio.Draft { record: spring, version }]))
        == "409 draft_changed"
    }
  })
}

// No request can save such a text, so this works on the data itself.
test "a text with a NUL that an earlier build saved is published, served and brought back" {
  key: RecordKey = ("item", "axe")
  name = Field { name: "name", kind: :text }
  var state = State {}
  state.staff.put("pat", Rights { is_producer: true })
  state.types.put("item", ContentType { source_locale: "en", fields: [name], has_drafts: true })
  state.records.put(key, Record { stage: :unpublished })
  state.contents.put(("item", "name", "axe"), Frozen.of(Content.fixed(:text("\u{0}Axe"))))

  carry_out(edit state, Map.of_pairs([(key, Action.publish(0))]), allow_losses: false)
  editing.set_fields(edit state, "pat", key, Map.of_pairs([("name", json.Tree.text("Axe"))]))
  discarding.discard(edit state, "pat", key, state.last_version)

  audience = Audience { locale: "en", fallbacks: [], country: "US", edition: each(Edition.all) }
  reading = catalog.read_record(state, audience, key) else panic("it's published")
  expect reading.resolved[0]?.value == :text("\u{0}Axe")
}
