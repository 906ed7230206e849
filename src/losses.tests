import server/scenarios { Reply, anonymous }
import ./studio {
  Studio, add_record, publish_current, quest_type, refusal, send_publish, set_fields,
  set_in_country, translate_field, with_drafts, with_published_sword,
}

// Each loss that a refusal lists, as in "us item/sword".
fn listed(reply: Reply) -> List<Text> {
  expect refusal(reply) == "409 would_withhold"
  List.filled_by(reply.int_at("losses.size"), at => {
    "{reply.text_at("losses.{at}.market")} {reply.text_at("losses.{at}.record")}"
  })
}

test "a loss is found however indirect it is, but only where the record was served" with scenarios {
  with_published_sword((Studio { pat, wes, .. }) => {
    for (key, fields) in [
      ("quest/a", `{"title":"A","needs":["quest/b"]}`),
      ("quest/b", `{"title":"B","needs":["quest/a","item/sword"]}`),
      ("quest/never", `{"title":"Never","needs":["item/sword","item/none"]}`),
      ("quest/walk", `{"title":"Walk","needs":[],"bonus":["item/sword"]}`),
    ] {
      expect add_record(wes, key, fields).status() == 201
    }

    // Germany has no fallback, so it never had any of them.
    expect listed(send_publish(pat, [], ["item/sword"])) == [
      "france quest/a", "france quest/b", "quebec quest/a", "quebec quest/b", "us quest/a",
      "us quest/b",
    ]
    expect anonymous().get("/content/us/quest").int_at("records.size") == 3

    expect pat.post("/publish", `{"withdraw":["item/sword"],"allow_losses":true}`).status() == 204
    expect anonymous().get("/content/us/quest").int_at("records.size") == 1
  })
}

test "falling back to another language isn't a loss" with scenarios {
  with_published_sword((Studio { pat, wes, tia }) => {
    for field in ["name", "blurb"] {
      expect translate_field(tia, "item/sword", field, "fr", "Épée").status() == 204
    }

    expect publish_current(pat, ["item/sword"]).status() == 204
    expect set_fields(wes, "item/sword", `{"name":"Saber"}`).status() == 204
    expect publish_current(pat, ["item/sword"]).status() == 204
    expect anonymous().get("/content/france/item/sword").text_at("fields.name") == "Saber"
  })
}

test "a record can come to require another, in one country, if both go out together"
    with scenarios {
  with_published_sword((Studio { pat, wes, .. }) => {
    regional = quest_type.replace(`"needs",`, `"needs","varies_by":"country",`)
    expect pat.put("/types/quest", with_drafts(regional)).status() == 200
    expect add_record(wes, "quest/duel", `{"title":"Duel","needs":["item/sword"]}`).status() == 201
    expect publish_current(pat, ["quest/duel"]).status() == 204

    expect add_record(wes, "item/axe", `{"name":"Axe","power":1}`).status() == 201
    expect set_in_country(wes, "quest/duel", "CA", `{"needs":["item/axe"]}`).status() == 204
    expect listed(publish_current(pat, ["quest/duel"])) == ["quebec quest/duel"]
    expect publish_current(pat, ["quest/duel", "item/axe"]).status() == 204
    expect listed(send_publish(pat, [], ["item/sword"])) == ["france quest/duel", "us quest/duel"]
    expect send_publish(pat, [], ["item/sword", "quest/duel"]).status() == 204
  })
}

test "a refusal counts every loss, and lists the first 100" with scenarios {
  with_published_sword((Studio { pat, wes, .. }) => {
    for number in 10..50 {
      expect add_record(wes, "quest/{number}", `{"title":"Duel","needs":["item/sword"]}`).status()
        == 201
    }

    reply = send_publish(pat, [], ["item/sword"])
    losses = listed(reply)
    expect reply.int_at("loss_count") == 120 and losses.size == 100
    expect losses.is_sorted() and losses[99] == "us quest/29"
  })
}
