// A pilot who reports boarding late, and says when it was.
import server/scenarios { TestClient, kill, start }
import ./scenes {
  appointed, board_at, dispatched, licensed, line_seen_by, minute_of, moment, requested, set_clock,
  twelve_hour_rules, with_rules,
}

with scenarios

// The scene is given an agent, a dispatcher and Pia, who is the only pilot so far.
fn with_pia(scene: fn(TestClient, TestClient, TestClient)) {
  with_rules(twelve_hour_rules, () => {
    scene(appointed("ann", "agent"), appointed("dee", "dispatcher"), licensed("pia", "senior"))
  })
}

test "a pilot whose job was canceled before they reported can record their time, and has to rest" {
  with_pia((agent, dispatcher, pia) => {
    _ = licensed("jo", "senior")
    set_clock("09:00")
    job = dispatched(agent, dispatcher, 480)
    set_clock("17:00")
    expect agent.post("{job}/cancel", "").status() == 200
    expect line_seen_by(pia) == "pia jo"

    set_clock("17:05")
    expect pia.post("{job}/board", "").text_at("error") == "not_assigned"
    reply = board_at(pia, job, moment("09:30"))
    expect reply.status() == 200 and reply.text_at("status") == "canceled"
    for (field, at) in [
      ("boarded_at", "09:30"),
      ("boarding_reported_at", "17:05"),
      ("canceled_at", "17:00"),
    ] {
      expect minute_of(reply, field) == moment(at)
    }

    expect line_seen_by(pia) == "jo pia"
    kill()
    start([])
    expect line_seen_by(pia) == "jo pia" and pia.get(job).body == reply.body
    expect pia.get("/pilots").text_at("pilots.1.job") == reply.text_at("id")

    set_clock("17:30")
    expect pia.post("{job}/finish", "").status() == 200
    expect minute_of(pia.get("/pilots"), "pilots.1.resting_until") == moment("19:30")
  })
}

test "reporting both steps at the end of a job counts all of it" {
  with_pia((agent, dispatcher, pia) => {
    set_clock("08:50")
    job = dispatched(agent, dispatcher, 600)
    set_clock("19:00")
    expect board_at(pia, job, moment("09:00")).text_at("status") == "underway"
    expect board_at(pia, job, moment("08:55")).text_at("error") == "not_assigned"
    expect pia.post("{job}/finish", "").status() == 200

    set_clock("21:01")
    refused = dispatcher.post("{requested(agent, 100, 600)}/assign", "")
    expect refused.status() == 409 and refused.json_at("pilots.0.reasons") == `["needs_rest"]`
    expect minute_of(refused, "pilots.0.rested_at") == moment("07:00", days_later: 1)
  })
}
