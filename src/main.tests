// These tests run the real server on a simulated network, disk and clock.
import json
import tasks
import server/access_test { Customer }
import server/request_search
import server/scenarios { Reply, TestClient, anonymous, kill, start }
import ./studio {
  Studio, add_record, add_sword, hire, id_of, log_in, set_fields, set_in_country, translate_field,
  with_server, with_studio,
}

test "the operator's producer can log in, and is added only once" with scenarios {
  with_server(() => {
    me = log_in("pat").get("/me")
    expect me.json_at("rights") == `{"is_producer":true,"is_writer":false,"translates":[]}`

    kill()
    start([])
    pat = log_in("pat")
    expect pat.get("/me").body == me.body
    expect pat.post("/logout", "").status() == 204
    expect pat.get("/me").status() == 401
    expect anonymous().post("/login", "name=pat&password=wrong+password", :form).status() == 401
  })
}

test "a restart doesn't undo the operator's producer being demoted or removed" with scenarios {
  with_server(() => {
    pat_id = id_of(log_in("pat"))
    quinn = hire(log_in("pat"), "quinn", `{"is_producer":true}`)
    expect quinn.put("/staff/{pat_id}", "\{}").status() == 200
    kill()
    start([])
    expect log_in("pat").get("/staff").status() == 403

    expect quinn.delete("/staff/{pat_id}").status() == 204
    kill()
    start([])
    expect quinn.get("/staff").int_at("staff.size") == 1
  })
}

fn add_axe(wes: TestClient, number: Int) -> Reply {
  add_record(
    wes.with_header("idempotency-key", "key-{number}"),
    "item/axe-{number}",
    `{"name":"Axe","power":1}`,
  )
}

// This runs many times, with a crash, a power loss, a full disk or a failed sync at each write.
test "whatever fails, an acknowledged edit is kept and none is half saved" with scenarios {
  set_time_limit(5m)
  with_studio((Studio { wes, tia, .. }) => {
    add_sword(wes)
    for field in ["name", "blurb"] {
      expect translate_field(tia, "item/sword", field, "fr", "Épée").status() == 204
    }

    replies = simulate(() => tasks.map_index(3, i => {
      if i == 2 {
        set_fields(wes, "item/sword", `{"name":"Saber","power":8}`)
      } else {
        add_axe(wes, i)
      }
    }))

    sword = anonymous().get("/content/france/item/sword").json_at("fields")
    is_edited = sword == `{"name":"Saber","blurb":"Sharp.","power":8}`
    expect is_edited
      or (replies[2].end is not :status(204)
        and sword == `{"name":"Épée","blurb":"Épée","power":7}`)

    for i in 0..2 {
      if replies[i].end is :status(201) {
        expect anonymous().get("/content/us/item/axe-{i}").status() == 200
      }

      // A client that got no reply can't tell if its record was saved, so it tries again.
      expect add_axe(wes, i).status() == 201
    }

    expect anonymous().get("/content/us/item").int_at("records.size") == 3
  })
}

test "translators who save the same field at once lose nothing" with scenarios {
  with_studio((Studio { pat, wes, tia }) => {
    add_sword(wes)
    jobs = [(tia, "fr"), (tia, "fr-CA"), (hire(pat, "dirk", `{"translates":["de"]}`), "de")]
    statuses = simulate(only: [], () => tasks.map_index(3, i => {
      translate_field(jobs[i].0, "item/sword", "name", jobs[i].1, "in {jobs[i].1}").status()
    }))

    expect statuses == [204, 204, 204]
    sword = wes.get("/records/item/sword")
    for (_, tag) in jobs {
      expect sword.text_at("fields.name.locales.{tag}.text") == "in {tag}"
    }
  })
}

// The next two tests send every route by themselves, and this gives them something to work on. A
// server has one studio, so their "customers" are just teams who share everything.
fn with_definitions(scene: fn()) {
  with_server(() => {
    pat = log_in("pat")
    studio.add_locales_and_markets(pat)
    studio.add_types(pat)
    scene()
  })
}

fn set_up_team(name: Str) -> Customer {
  pat = log_in("pat")
  producer = hire(pat, "{name}-producer", `{"is_producer":true}`)
  writer = hire(producer, "{name}-writer", `{"is_writer":true}`)
  translator = hire(producer, "{name}-translator", `{"translates":["fr","fr-CA"]}`)

  (item, offer) = ("item/{name}", "offer/{name}")
  expect add_record(writer, item, `{"name":"Sword","power":7}`).status() == 201
  expect add_record(writer, offer, `{"terms":"No refunds"}`).status() == 201
  expect set_fields(writer, item, `{"blurb":"Sharp."}`).status() == 204
  expect set_in_country(producer, offer, "US", `{"price":399}`).status() == 204
  expect translate_field(translator, item, "name", "fr", "Épée").status() == 204
  expect translate_field(translator, item, "name", "fr-CA", "Lame", from: "fr").status() == 204

  expect set_in_country(producer, offer, "FR", `{"price":499,"is_featured":true}`).status() == 204
  expect translator.get("/content/france/{item}").status() == 200
  live_quest = studio.without_drafts(studio.quest_type)
  expect producer.put("/types/{name}-quest", live_quest).status() == 201
  expect producer.put("/types/{name}-offer", studio.offer_type).status() == 201
  expect producer.put("/types/{name}-item", studio.with_drafts(studio.item_type)).status() == 201
  expect producer.delete("/types/{name}-item/fields/blurb").status() == 204

  tool = "{name}-item/pick"
  expect add_record(writer, tool, `{"name":"Pick","power":1}`).status() == 201
  withdrawal = json.object().put("withdraw", [tool]).put("allow_losses", true).finish()
  expect producer.post("/publish", withdrawal).status() == 204
  expect studio.publish_current(producer, [tool]).status() == 204
  expect set_fields(writer, tool, `{"power":3}`).status() == 204
  expect studio.discard_current(writer, tool).status() == 204
  expect set_fields(writer, tool, `{"power":2}`).status() == 204

  own = "/login /logout /me/password"
  Customer {
    people: [producer, writer, translator],
    refused: [
      (
        translator,
        "POST PUT PATCH DELETE /* except {own} /records/:type_name/:id/translations/:locale",
      ),
      (writer, "POST PUT PATCH DELETE /* except {own} /records/*"),
      (writer, "DELETE /records/*"),
    ],
  }
}

test "each route refuses strangers, and staff who lack its right" with scenarios {
  set_time_limit(5m)
  access_test.run(with_definitions, set_up_team, [
    :shared("/*"),
    :shared_reply("GET /content/*"),
    :shared_reply("GET /markets"),
  ])
}

// This fails if a generated request breaks a rule of the store, causes a panic or gets a 500.
test "no sequence of requests breaks a rule" (seed: request_search.Seed) with scenarios {
  set_time_limit(5m)
  request_search.run(with_definitions, seed, set_up_team)
}
