import tasks
import server/scenarios { anonymous }
import ./studio { add_locales_and_markets, add_person, hire, id_of, log_in, refusal, with_server }

test "a producer adds people, changes their rights and removes them" with scenarios {
  with_server(() => {
    pat = log_in("pat")
    add_locales_and_markets(pat)
    tia = hire(pat, "tia", `{"translates":["fr","fr"]}`)
    expect tia.get("/me").json_at("rights.translates") == `["fr"]`
    expect refusal(add_person(pat, "tia", `{}`)) == "409 taken"
    expect refusal(add_person(pat, "sam", `{"translates":["es"]}`)) == "400 unknown_locale"
    expect pat.get("/staff").int_at("staff.size") == 2

    path = "/staff/{id_of(tia)}"
    expect pat.put(path, `{"translates":["de"]}`).status() == 200
    expect tia.get("/me").json_at("rights.translates") == `["de"]`
    expect pat.delete("/markets/germany").status() == 204
    expect refusal(pat.delete("/locales/de")) == "409 in_use"

    expect pat.delete(path).status() == 204
    expect tia.get("/me").status() == 401
    expect pat.put(path, `{}`).status() == 404
  })
}

test "nobody else manages people or definitions" with scenarios {
  with_server(() => {
    wes = hire(log_in("pat"), "wes", `{"is_writer":true}`)
    for reply in [
      wes.get("/staff"),
      add_person(wes, "sam", `{}`),
      wes.put("/staff/{id_of(wes)}", `{"is_producer":true}`),
      wes.put("/locales/en", `{"fallbacks":[]}`),
      wes.delete("/markets/us"),
    ] {
      expect refusal(reply) == "403 not_a_producer"
    }
  })
}

test "a producer is left, even if two demote each other at once" with scenarios {
  with_server(() => {
    pat = log_in("pat")
    producers = [pat, hire(pat, "quinn", `{"is_producer":true}`)]
    paths = producers.map(producer => "/staff/{id_of(producer)}")
    expect refusal(pat.put(paths[0], `{}`)) == "409 own_right"
    expect refusal(pat.delete(paths[0])) == "409 own_right"

    statuses = simulate(
      only: [],
      () => tasks.map_index(2, i => producers[i].put(paths[1 - i], `{}`).status()),
    )
    expect statuses.sorted() == [200, 403]
  })
}

test "a new password replaces the one that the producer chose" with scenarios {
  with_server(() => {
    wes = hire(log_in("pat"), "wes", `{"is_writer":true}`)
    changed =
      wes.post("/me/password", `{"old_password":"wes password","new_password":"only wes knows"}`)
    expect wes.get("/me").status() == 401
    expect anonymous().with_login(changed).get("/me").text_at("name") == "wes"
    expect anonymous().post("/login", "name=wes&password=wes+password", :form).status() == 401
  })
}
