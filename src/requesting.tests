// An agent's request for a movement, and the limits on it.
import server/scenarios { kill, move_clock, start }
import ./port_file { example_rules, ten_hour_rules }
import ./scenes {
  JobForm, appointed, id_of, requested, send_request, take_step, with_port, with_server,
}

with scenarios

test "an agent's request is an open job, which other agents can't see" {
  with_port(ten_hour_rules(), (ann, dispatcher) => {
    bob = appointed("bob", "agent")
    job = requested(ann)
    for viewer in [ann, dispatcher] {
      expect viewer.get(job).text_at("status") == "open"
      expect viewer.get(job).text_at("agent.name") == "ann"
      expect viewer.get(job).json_at("ship.draft_m") == "7.25"
    }

    expect bob.get(job).status() == 404
    expect bob.get("/jobs").int_at("items.size") == 0
    expect bob.get("/jobs?person={id_of(ann)}").int_at("items.size") == 0
    expect send_request(dispatcher).status() == 403
  })
}

test "a movement needs a real ship and a real length of time" {
  with_server(() => {
    ann = appointed("ann", "agent")
    for form in [JobForm { length_m: 0 }, JobForm { minutes: 0 }, JobForm { ship: " " }] {
      expect send_request(ann, form).status() == 400
    }
  })
}

test "a ship's or a place's name may have 100 characters, however many bytes they take" {
  with_port(example_rules(), (ann, _) => {
    for (size, status) in [(100, 201), (101, 400)] {
      name = "ø".repeat(size)
      for form in [JobForm { ship: name }, JobForm { from: name }, JobForm { to: name }] {
        expect send_request(ann, form).status() == status
      }
    }
  })
}

test "a movement starts in the years 2000 to 2099, in UTC" {
  with_server(() => {
    ann = appointed("ann", "agent")
    for starts_at in [
      "9999-12-31T23:59:59-05:00", "2099-12-31T23:59:59-05:00", "2100-01-01T00:00:00Z",
      "2000-01-01T00:30:00+01:00", "1999-12-31T23:59:59.999999Z", "0000-01-01T00:00:00+05:00",
    ] {
      refused = ann.post("/jobs", (JobForm {}).body_starting_at(starts_at))
      expect refused.status() == 400 and refused.text_at("field") == "starts_at"
    }

    expect ann.get("/jobs").int_at("items.size") == 0
    for starts_at in [
      "2000-01-01T00:00:00Z", "1999-12-31T23:30:00-01:00", "2099-12-31T23:59:59Z",
      "2099-12-31T23:59:59.999999Z",
    ] {
      expect ann.post("/jobs", (JobForm {}).body_starting_at(starts_at)).status() == 201
    }
  })
}

test "an agent who keeps requesting and canceling is stopped for the day, and nobody else is" {
  set_time_limit(120s)
  with_server(() => {
    (ann, bob) = (appointed("ann", "agent"), appointed("bob", "agent"))
    for _ in 0..2_000 { take_step(ann, requested(ann), "cancel") }

    expect send_request(ann).status() == 409
    expect send_request(bob).status() == 201

    // It's just after 09:00 UTC.
    kill()
    start([])
    move_clock(14h)
    expect send_request(ann).status() == 409
    move_clock(1h)
    expect send_request(ann).status() == 201
  })
}
