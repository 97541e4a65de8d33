// The rest rules, as dispatchers and pilots meet them. rest.tests checks their arithmetic.
import server/scenarios { move_clock }
import ./port_file { example_rules, ten_hour_rules }
import ./scenes {
  JobForm, deep_ship, licensed, logged_in, mark_leave, minute_of, moment, requested, send_assign,
  set_clock, set_license, set_role, take_step, with_port, work,
}

with scenarios

test "a ship waits for a pilot's rest, whatever the dispatcher or the admin tries" {
  with_port(ten_hour_rules(), (agent, dispatcher) => {
    jo = licensed("jo", "junior")
    work(agent, dispatcher, jo, 60)
    move_clock(119m)

    mark_leave(dispatcher, jo, true)
    mark_leave(dispatcher, jo, false)
    set_role(jo, "unassigned")
    set_license(logged_in("jo"), "senior")
    job = requested(agent)
    refused = dispatcher.post("{job}/assign", `{"override":true}`)
    expect refused.json_at("pilots.0.reasons") == `["needs_rest"]`
    expect minute_of(refused, "pilots.0.rested_at") == moment("12:00")
    expect logged_in("jo").get("/pilots").text_at("pilots.0.resting_until")
      == refused.text_at("pilots.0.rested_at")

    move_clock(1m)
    take_step(dispatcher, job, "assign")
  })
}

test "a day's work limit counts the job that's being assigned" {
  with_port(ten_hour_rules(), (agent, dispatcher) => {
    work(agent, dispatcher, licensed("jo", "junior"), 480)
    move_clock(2h)
    expect send_assign(dispatcher, requested(agent, JobForm { minutes: 121 }))
        .json_at("pilots.0.reasons")
      == `["needs_rest"]`
    take_step(dispatcher, requested(agent, JobForm { minutes: 119 }), "assign")
  })
}

test "a refusal says when the pilot will be rested for that very job" {
  with_port(ten_hour_rules(), (agent, dispatcher) => {
    jo = licensed("jo", "junior")
    work(agent, dispatcher, jo, 480)
    expect minute_of(jo.get("/pilots"), "pilots.0.resting_until") == moment("19:00")

    // Jo worked from 9:00 to 17:00, and may work ten hours in any day.
    (short, long) = (requested(agent), requested(agent, JobForm { minutes: 240 }))
    for (job, rested_at) in [
      (copy short, moment("19:00")),
      (copy long, moment("07:00", days_later: 1)),
    ] {
      expect minute_of(send_assign(dispatcher, job), "pilots.0.rested_at") == rested_at
    }

    endless = send_assign(dispatcher, requested(agent, JobForm { minutes: 601 }))
    expect endless.json_at("pilots.0.reasons") == `["needs_rest"]`
    expect not endless.contains("rested_at")

    move_clock(14h - 1m)
    expect not jo.get("/pilots").contains("resting_until")
    expect send_assign(dispatcher, long).status() == 409
    move_clock(1m)
    take_step(dispatcher, long, "assign")
  })
}

test "the line shows a pilot as resting only until they could take the shortest job" {
  with_port(ten_hour_rules(), (agent, dispatcher) => {
    jo = licensed("jo", "junior")
    work(agent, dispatcher, jo, 598)
    expect minute_of(jo.get("/pilots"), "pilots.0.resting_until") == moment("20:58")
  })
}

test "a pilot can finish after the clock is set back, and isn't rested any sooner" {
  with_port(ten_hour_rules(), (agent, dispatcher) => {
    jo = licensed("jo", "junior")
    job = requested(agent)
    take_step(dispatcher, job, "assign")
    boarded_at = jo.post("{job}/board", "").text_at("boarded_at")
    move_clock(-3h)
    expect jo.post("{job}/finish", "").text_at("finished_at") == boarded_at
    move_clock(4h)
    expect send_assign(dispatcher, requested(agent)).status() == 409
  })
}

test "a pilot who works every few hours for over a month can go on reporting" {
  with_port(ten_hour_rules(), (_, _) => {
    _ = licensed("jo", "junior")
    for _ in 0..5 {
      // They sign in each week, since a token doesn't last for so long.
      (agent, dispatcher, jo) = (logged_in("ann"), logged_in("dee"), logged_in("jo"))
      for _ in 0..21 {
        work(agent, dispatcher, jo, 60)
        move_clock(7h)
      }
    }

    expect logged_in("jo").get("/jobs?status=finished&limit=200").int_at("items.size") == 105
  })
}

test "time aboard counts as work even while the pilot has no role" {
  with_port(example_rules(), (ann, dee) => {
    (pia, _) = (licensed("pia", "first"), licensed("jo", "third"))
    job = requested(ann, deep_ship)
    take_step(dee, job, "assign")
    take_step(pia, job, "board")
    set_clock("10:00")
    set_role(pia, "unassigned")
    set_clock("19:00")
    returning = logged_in("pia")
    set_license(returning, "first")
    take_step(returning, job, "finish")

    set_clock("21:01")
    refused = send_assign(dee, requested(ann, deep_ship))
    expect refused.status() == 409 and refused.text_at("error") == "nobody_qualifies"
    expect refused.text_at("pilots.1.name") == "pia"
    expect refused.json_at("pilots.1.reasons") == `["needs_rest"]`
    expect minute_of(refused, "pilots.1.rested_at") == moment("07:00", days_later: 1)
  })
}
