import server/scenarios { Reply, anonymous }
import ./studio {
  Studio, add_record, draft_of, publish_current, refusal, send_publish, set_fields, translate_field,
  with_published_sword,
}

fn fetch(path: Str) -> Reply { anonymous().get("/content/{path}") }

test "publishing puts out the whole draft, and withdrawing keeps it" with scenarios {
  with_published_sword((Studio { pat, wes, tia }) => {
    expect set_fields(wes, "item/sword", `{"name":"Saber","blurb":null}`).status() == 204
    expect translate_field(tia, "item/sword", "name", "fr", "Sabre").status() == 204
    for key in ["item/axe", "item/club"] {
      expect add_record(wes, key, `{"name":"New","power":1}`).status() == 201
    }

    sword = draft_of(pat, "item/sword")
    expect publish_current(pat, ["item/sword", "item/axe"]).status() == 204
    expect fetch("france/item/sword").json_at("fields") == `{"name":"Sabre","power":7}`
    expect fetch("us/item/axe").status() == 200 and fetch("us/item/club").status() == 404

    expect set_fields(wes, "item/axe", `{"power":2}`).status() == 204
    expect send_publish(pat, [sword], withdraw: ["item/axe", "item/club"]).status() == 204
    expect fetch("us/item").int_at("records.size") == 1
    expect publish_current(pat, ["item/axe"]).status() == 204
    expect fetch("us/item/axe").int_at("fields.power") == 2
  })
}

test "a publish gets the first refusal that any of its records earns" with scenarios {
  with_published_sword((Studio { pat, wes, tia }) => {
    expect add_record(wes, "quest/live", "\{}").status() == 201
    expect add_record(wes, "item/axe", `{"name":"Axe","power":1}`).status() == 201
    (axe, seen) = (draft_of(pat, "item/axe"), draft_of(pat, "item/sword"))
    expect set_fields(wes, "item/sword", `{"name":"TODO"}`).status() == 204

    expect refusal(send_publish(each(wes, tia), [axe])) == "403 not_a_producer"
    expect refusal(send_publish(pat, [axe, axe])) == "400 repeated_record"
    expect refusal(send_publish(pat, [axe, seen], ["item/none", "sword"])) == "400 bad_name"
    expect send_publish(pat, [axe, seen], ["quest/live", "pet/cat"]).status() == 404
    expect refusal(send_publish(pat, [axe, seen], ["quest/live"])) == "409 no_drafts"

    changed = send_publish(pat, [axe, seen])
    expect refusal(changed) == "409 draft_changed" and changed.text_at("field") == "item/sword"
    expect pat.post("/publish", `{"publish":[{"record":"item/axe"}]}`).status() == 400

    missing = List.filled_by(1_000, number => "item/{number}")
    expect send_publish(pat, [], missing).status() == 404
    expect refusal(send_publish(pat, [axe], missing)) == "400 bad_count"
    expect pat.get("/drafts").int_at("records.size") == 2
  })
}
