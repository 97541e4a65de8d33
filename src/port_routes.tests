import server/scenarios { kill, run_command, start, write_file }
import ./port_file { example_rules, stricter_rules, ten_hour_rules, twelve_hour_rules }
import ./scenes {
  appointed, deep_ship, id_of, joined, licensed, line_seen_by, logged_in, mark_leave, requested,
  restart_with, send_assign, set_license, set_role, take_step, with_port, with_server, write_rules,
}

with scenarios

test "the port's rules come from its file, each time the server starts" {
  with_server(() => {
    agent = appointed("ann", "agent")
    expect agent.get("/rules").int_at("rest.minutes_after_job") == 120
    expect joined("stranger").get("/rules").status() == 403

    kill()
    write_file("stricter.json", stricter_rules().contents())
    start(["PORT_RULES=stricter.json"])
    expect agent.get("/rules").int_at("rest.minutes_after_job") == 480
  })
}

test "the service starts only with a notice of 0 to 1,440 whole minutes, and shows it" {
  with_server(() => {
    agent = appointed("ann", "agent")
    expect agent.get("/rules").int_at("notice_minutes") == 0
    kill()
    for notice in ["-1", "1441", "1.5", `"60"`, "null"] {
      write_rules(twelve_hour_rules().with_notice(notice))
      ended = run_command("")
      expect ended.exit_code == 2 and ended.stderr.contains("notice_minutes")
    }

    for notice in [1_440, 0] {
      restart_with(twelve_hour_rules().with_notice("{notice}"))
      expect agent.get("/rules").int_at("notice_minutes") == notice
    }
  })
}

test "pilots join at the back, and keep their places through leave or a new license" {
  with_server(() => {
    dispatcher = appointed("dee", "dispatcher")
    (zed, amy) = (licensed("zed", "junior"), licensed("amy", "senior"))
    mark_leave(dispatcher, zed, true)
    set_license(zed, "senior")
    _ = licensed("max", "junior")
    expect line_seen_by(amy) == "zed amy max"
    expect amy.get("/pilots").json_at("pilots.0.on_leave") == "true"
    expect amy.get("/pilots").text_at("pilots.0.license") == "senior"
  })
}

test "the line shows who is busy, and the id in it doesn't open another pilot's job" {
  with_port(ten_hour_rules(), (agent, dispatcher) => {
    (_, amy) = (licensed("zed", "junior"), licensed("amy", "senior"))
    id = send_assign(dispatcher, requested(agent)).text_at("id")
    line = amy.get("/pilots")
    expect not line.json_at("pilots.0").contains(`"job"`) and line.text_at("pilots.1.job") == id
    expect not line.contains("Tern") and amy.get("/jobs/{id}").status() == 404
  })
}

test "someone is in the line only while their role is pilot" {
  with_server(() => {
    (zed, amy) = (licensed("zed", "junior"), licensed("amy", "senior"))
    set_role(zed, "unassigned")
    expect line_seen_by(amy) == "amy"
    set_license(logged_in("zed"), "junior")
    expect line_seen_by(amy) == "zed amy"
  })
}

test "a pilot needs a license of one of the port's classes" {
  with_server(() => {
    (admin, zed) = (logged_in("admin"), joined("zed"))
    role = "/people/{id_of(zed)}/role"
    expect admin.put(role, `{"role":"pilot","license":"master"}`).text_at("error")
      == "unknown_license"
    expect admin.put(role, `{"role":"pilot"}`).status() == 400
    expect line_seen_by(admin) == ""
  })
}

test "a renamed class covers no ship until its pilots are given it, and they keep their places" {
  with_port(example_rules(), (ann, dee) => {
    (pia, _) = (licensed("pia", "first"), licensed("jo", "third"))
    job = requested(ann, deep_ship)
    restart_with(example_rules().with_class_renamed("first", "First"))
    refused = send_assign(dee, job)
    expect refused.status() == 409 and refused.text_at("error") == "nobody_qualifies"
    for i in 0..2 {
      expect refused.json_at("pilots.{i}.reasons") == `["not_licensed"]`
    }

    set_license(pia, "First")
    expect line_seen_by(dee) == "pia jo"
    take_step(dee, job, "assign")
  })
}

test "only a pilot can be put on leave" {
  with_port(example_rules(), (ann, dee) => {
    expect dee.put("/pilots/{id_of(ann)}/leave", `{"on_leave":true}`).status() == 404
  })
}
