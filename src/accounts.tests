import server/scenarios { anonymous, kill, move_clock, start }
import ./port_file { example_rules }
import ./scenes { joined, licensed, logged_in, with_port, with_server }

with scenarios

test "the first admin comes from the settings, and someone who joins has no role" {
  with_server(() => {
    expect logged_in("admin").get("/me").text_at("role") == "admin"
    expect joined("ann").get("/me").text_at("role") == "unassigned"
  })
}

test "a token works after a crash, and until its owner logs out" {
  with_server(() => {
    expect anonymous().get("/me").status() == 401
    ann = joined("ann")
    kill()
    start([])
    expect ann.get("/me").text_at("name") == "ann"
    expect ann.post("/logout", "").status() == 204
    expect ann.get("/me").status() == 401
  })
}

test "a new password ends the old tokens" {
  with_server(() => {
    ann = joined("ann")
    expect ann.put("/me/password", `{"old_password":"a guess","password":"quite another"}`).status()
      == 403
    changed = ann.put("/me/password", `{"old_password":"ann password","password":"quite another"}`)
    expect ann.get("/me").status() == 401
    expect anonymous().with_login(changed).get("/me").status() == 200
  })
}

test "a token lasts for 30 days, and then its owner signs in again" {
  with_port(example_rules(), (_, _) => {
    _ = licensed("pia", "first")
    pia = logged_in("pia")
    move_clock(24h * 29)
    expect pia.get("/me").status() == 200
    move_clock(24h + 1m)
    expect pia.get("/me").status() == 401
    expect logged_in("pia").get("/me").status() == 200
  })
}
