// Each kind of change, with a crash, a power loss, a full disk or a failed sync at each write.
import server/scenarios { Reply, TestClient, anonymous, power_loss, start }
import ./studio {
  Draft, Studio, add_record, add_sword, id_of, revision_of, set_fields, set_in_country,
  translate_field, draft_of, item_type, publish_current, with_drafts, with_studio,
}

type Change =
  | translate
  | set_country_values
  | define_locale
  | define_market
  | define_type
  | delete_record
  | delete_field
  | delete_type
  | delete_market
  | delete_locale
  | add_person
  | set_rights
  | remove_person
  | turn_drafts_on
  | edit_published
  | publish_and_withdraw
  | delete_both_copies
  | discard

// What a change has to know, which it can't ask for while the server is failing.
data Scene { studio: Studio, tia_id: Text, revision: Int, drafts: List<Draft> }

fn set_up(studio: Studio) -> Scene {
  Studio { pat, wes, tia } = studio
  add_sword(wes)
  expect translate_field(tia, "item/sword", "name", "fr", "Épée").status() == 204
  expect translate_field(tia, "item/sword", "name", "fr-CA", "Lame", from: "fr").status() == 204
  expect add_record(wes, "item/axe", `{"name":"Axe","power":1}`).status() == 201
  expect add_record(wes, "offer/gems", `{"terms":"No refunds"}`).status() == 201
  expect pat.put("/locales/es", `{"fallbacks":[]}`).status() == 201

  // Of the tools, which have drafts, the pick is published, the saw is edited and the awl is new.
  expect pat.put("/types/tool", with_drafts(item_type)).status() == 201
  for key in ["tool/pick", "tool/saw", "tool/awl"] {
    expect add_record(wes, key, `{"name":"Tool","power":1}`).status() == 201
  }

  expect publish_current(pat, ["tool/pick", "tool/saw"]).status() == 204
  expect set_fields(wes, "tool/saw", `{"name":"Saw","power":2}`).status() == 204
  Scene {
    studio,
    tia_id: id_of(tia),
    revision: revision_of(tia, "item/sword", "name", "en"),
    drafts: [draft_of(pat, "tool/saw"), draft_of(pat, "tool/awl")],
  }
}

// It has the same key each time, so it's safe to send again.
fn Scene.send(self, change: Change) -> Reply {
  pat = @studio.pat.with_header("idempotency-key", "the-change")
  wes = @studio.wes.with_header("idempotency-key", "the-change")
  tia = @studio.tia.with_header("idempotency-key", "the-change")
  match change {
    :translate => {
      text = "\{\"text\":\"Sabre\",\"from_revision\":{@revision}}"
      set_fields(tia, "item/sword/translations/fr", "\{\"name\":{text},\"blurb\":{text}}")
    }
    :set_country_values => set_in_country(pat, "offer/gems", "US", `{"price":3,"is_featured":true}`)
    :define_locale => pat.put("/locales/de", `{"fallbacks":["en"]}`)
    :define_market => pat.put("/markets/us", `{"locale":"es","country":"MX"}`)
    :define_type => pat.put("/types/item", item_type.replace("card", "label"))
    :delete_record => pat.delete("/records/item/sword")
    :delete_field => pat.delete("/types/item/fields/name")
    :delete_type => pat.delete("/types/quest")
    :delete_market => pat.delete("/markets/us")
    :delete_locale => pat.delete("/locales/es")
    :add_person => studio.add_person(pat, "dirk", `{"translates":["de"]}`)
    :set_rights => pat.put("/staff/{@tia_id}", `{"is_writer":true,"translates":["de"]}`)
    :remove_person => pat.delete("/staff/{@tia_id}")
    :turn_drafts_on => pat.put("/types/item", with_drafts(item_type))
    :edit_published => set_fields(pat, "tool/pick", `{"power":3}`)
    :publish_and_withdraw => studio.send_publish(pat, @drafts, withdraw: ["tool/pick"])
    :delete_both_copies => pat.delete("/records/tool/saw")
    :discard => studio.send_discard(wes, @drafts[0].record, @drafts[0].version)
  }
}

fn Scene.everything(self) -> List<Text> {
  paths = [
    "/locales", "/markets", "/types", "/types/item", "/records/item/sword", "/records/item/axe",
    "/records/offer/gems", "/content/quebec/item", "/content/us/offer", "/content/us/tool",
    "/preview/us/tool", "/drafts", "/records/tool/saw",
  ]

  // People's ids differ from one server to the next.
  staff = @studio.pat.get("/staff")
  people = List.filled_by(staff.int_at("staff.size"), at => {
    staff.text_at("staff.{at}.name") + staff.json_at("staff.{at}.rights")
  })

  paths.map(path => @studio.pat.get(path).body) + people.sorted()
}

fn is_acknowledged(reply: Reply) -> Bool { reply.end is :status(200..=299) }

test "whatever fails, each kind of change is saved whole, or else isn't acknowledged"
    with scenarios {
  set_time_limit(5m)
  change = each(Change.all)

  // A server on which nothing fails shows what the change should do.
  var before = List<Text>(), after = List<Text>(), status = 0
  with_studio(people => {
    scene = set_up(people)
    before = scene.everything()
    reply = scene.send(change)
    status = reply.status()
    after = scene.everything()
    expect is_acknowledged(reply) and after != before
  })

  with_studio(people => {
    scene = set_up(people)
    reply = simulate(() => scene.send(change))
    found = scene.everything()
    expect found == after or (found == before and not is_acknowledged(reply))

    // The reply to a request that has a password isn't kept, so a repeat only says that it's done.
    repeat = scene.send(change)
    if change is :add_person and found == after {
      expect studio.refusal(repeat) == "409 already_done"
    } else {
      expect repeat.status() == status
    }

    power_loss()
    start([])
    expect scene.everything() == after
  })
}
