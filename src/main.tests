// These tests run the real server on a simulated network, disk and clock.
import server/scenarios { anonymous, kill, start }
import ./studio { log_in, with_server }

test "the operator's producer can log in, and is added only once" with scenarios {
  with_server(() => {
    me = log_in("pat").get("/me")
    expect me.json_at("rights") == `{"is_producer":true,"is_writer":false,"translates":[]}`

    kill()
    start([])
    pat = log_in("pat")
    expect pat.get("/me").body == me.body
    expect pat.post("/logout", "").status() == 204
    expect pat.get("/me").status() == 401
    expect anonymous().post("/login", "name=pat&password=wrong+password", :form).status() == 401
  })
}
