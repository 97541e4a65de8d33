import tasks
import server/scenarios { TestClient, kill, move_clock, start }
import ./port_file { stricter_rules, ten_hour_rules }
import ./scenes {
  JobForm, appointed, id_of, licensed, line_seen_by, logged_in, long_ship, mark_leave, minute_of,
  moment, requested, restart_with, send_assign, send_request, set_license, set_role, take_step,
  with_port, with_server,
}

with scenarios

test "an agent's request is an open job, which other agents can't see" {
  with_port(ten_hour_rules(), (ann, dispatcher) => {
    bob = appointed("bob", "agent")
    job = requested(ann)
    for viewer in [ann, dispatcher] {
      expect viewer.get(job).text_at("status") == "open"
      expect viewer.get(job).text_at("agent.name") == "ann"
      expect viewer.get(job).json_at("ship.draft_m") == "7.25"
    }

    expect bob.get(job).status() == 404
    expect bob.get("/jobs").int_at("items.size") == 0
    expect bob.get("/jobs?person={id_of(ann)}").int_at("items.size") == 0
    expect send_request(dispatcher).status() == 403
  })
}

test "jobs are listed newest first, a page at a time" {
  with_port(ten_hour_rules(), (ann, dispatcher) => {
    bob = appointed("bob", "agent")
    for i, agent in [ann, bob, ann] { _ = requested(agent, JobForm { minutes: i + 1 }) }

    first = dispatcher.get("/jobs?status=open&limit=2")
    expect first.int_at("items.0.expected_minutes") == 3 and first.int_at("items.size") == 2
    second = dispatcher.get("/jobs?status=open&limit=2&from={first.text_at("next")}")
    expect second.int_at("items.0.expected_minutes") == 1 and not second.contains("next")
    expect dispatcher.get("/jobs?person={id_of(bob)}").int_at("items.size") == 1
  })
}

test "a movement needs a real ship and a real length of time" {
  with_server(() => {
    ann = appointed("ann", "agent")
    for form in [JobForm { length_m: 0 }, JobForm { minutes: 0 }, JobForm { ship: " " }] {
      expect send_request(ann, form).status() == 400
    }
  })
}

test "a movement starts in the years 2000 to 2099, in UTC" {
  with_server(() => {
    ann = appointed("ann", "agent")
    for starts_at in [
      "9999-12-31T23:59:59-05:00", "2099-12-31T23:59:59-05:00", "2100-01-01T00:00:00Z",
      "2000-01-01T00:30:00+01:00", "1999-12-31T23:59:59.999999Z", "0000-01-01T00:00:00+05:00",
    ] {
      refused = ann.post("/jobs", (JobForm {}).body_starting_at(starts_at))
      expect refused.status() == 400 and refused.text_at("field") == "starts_at"
    }

    expect ann.get("/jobs").int_at("items.size") == 0
    for starts_at in [
      "2000-01-01T00:00:00Z", "1999-12-31T23:30:00-01:00", "2099-12-31T23:59:59Z",
      "2099-12-31T23:59:59.999999Z",
    ] {
      expect ann.post("/jobs", (JobForm {}).body_starting_at(starts_at)).status() == 201
    }
  })
}

test "an agent who keeps requesting and canceling is stopped for the day, and nobody else is" {
  set_time_limit(120s)
  with_server(() => {
    (ann, bob) = (appointed("ann", "agent"), appointed("bob", "agent"))
    for _ in 0..2_000 { take_step(ann, requested(ann), "cancel") }

    expect send_request(ann).status() == 409
    expect send_request(bob).status() == 201

    // It's just after 09:00 UTC.
    kill()
    start([])
    move_clock(14h)
    expect send_request(ann).status() == 409
    move_clock(1h)
    expect send_request(ann).status() == 201
  })
}

test "a pilot who is passed over stays at the front, and the one who is taken goes to the back" {
  with_port(ten_hour_rules(), (agent, dispatcher) => {
    (jo, sam, _) = (licensed("jo", "junior"), licensed("sam", "senior"), licensed("sue", "senior"))
    job = requested(agent, long_ship)
    expect send_assign(dispatcher, job).text_at("pilot.name") == "sam"
    expect line_seen_by(dispatcher) == "jo sue sam"
    expect send_assign(dispatcher, job).text_at("error") == "not_open"

    expect sam.get("/jobs?status=assigned").int_at("items.size") == 1
    expect jo.get(job).status() == 404
  })
}

test "if nobody qualifies, the job stays open and the reply says why" {
  with_port(ten_hour_rules(), (agent, dispatcher) => {
    job = requested(agent, long_ship)
    expect send_assign(dispatcher, job).text_at("message") == "there are no pilots in the line"

    (jo, _) = (licensed("jo", "junior"), licensed("sam", "senior"))
    expect send_assign(dispatcher, requested(agent, JobForm { minutes: 601 }))
      .text_at("message")
      .contains("is longer than")

    mark_leave(dispatcher, jo, true)
    take_step(dispatcher, requested(agent), "assign")
    refused = send_assign(dispatcher, job)
    expect refused.status() == 409 and refused.text_at("error") == "nobody_qualifies"
    expect refused.json_at("pilots.0.reasons") == `["on_leave","not_licensed"]`
    expect refused.json_at("pilots.1.reasons") == `["busy"]`
    expect agent.get(job).text_at("status") == "open" and line_seen_by(dispatcher) == "jo sam"
  })
}

test "dispatchers who assign at the same time don't share a pilot or a job" {
  with_port(ten_hour_rules(), (agent, dispatcher) => {
    _ = (licensed("jo", "junior"), licensed("sam", "senior"))
    paths = List.filled_by(3, _ => requested(agent))
    replies =
      simulate(only: [], () => tasks.map_index(6, i => send_assign(dispatcher, paths[i / 2])))
    assigned = replies.filter(reply => reply.status() == 200)
    expect assigned.map(reply => reply.text_at("pilot.name")).sorted() == ["jo", "sam"]
    expect assigned[0].text_at("id") != assigned[1].text_at("id")
    expect replies.count(reply => reply.status() == 409) == 4
  })
}

// This is short, so that the simulation can try more orders than in the test above.
test "when two jobs race for the last pilot, one of them stays open" {
  with_port(ten_hour_rules(), (agent, dispatcher) => {
    _ = licensed("jo", "junior")
    paths = List.filled_by(2, _ => requested(agent))
    statuses =
      simulate(only: [], () => tasks.map(paths, job => send_assign(dispatcher, job).status()))
    expect statuses.sorted() == [200, 409]
    expect agent.get("/jobs?status=open").int_at("items.size") == 1
  })
}

// Has the pilot, who must be next, work a job of this length.
fn work(agent: TestClient, dispatcher: TestClient, pilot: TestClient, minutes: Int) {
  job = requested(agent, JobForm { minutes })
  take_step(dispatcher, job, "assign")
  take_step(pilot, job, "board")
  move_clock(1m * minutes)
  take_step(pilot, job, "finish")
}

test "only the job's pilot reports boarding and then finishing, once each" {
  with_port(ten_hour_rules(), (agent, dispatcher) => {
    (jo, sam) = (licensed("jo", "junior"), licensed("sam", "senior"))
    job = requested(agent)
    take_step(dispatcher, job, "assign")
    expect jo.post("{job}/finish", "").text_at("error") == "not_aboard"
    for (step, status) in [("board", "underway"), ("finish", "finished")] {
      expect sam.post("{job}/{step}", "").status() == 404
      expect dispatcher.post("{job}/{step}", "").status() == 403
      expect jo.post("{job}/{step}", "").text_at("status") == status
      expect jo.post("{job}/{step}", "").status() == 409
    }
  })
}

test "a pilot who works every few hours for over a month can go on reporting" {
  with_port(ten_hour_rules(), (_, _) => {
    _ = licensed("jo", "junior")
    for _ in 0..5 {
      // They sign in each week, since a token doesn't last for so long.
      (agent, dispatcher, jo) = (logged_in("ann"), logged_in("dee"), logged_in("jo"))
      for _ in 0..21 {
        work(agent, dispatcher, jo, 60)
        move_clock(7h)
      }
    }

    expect logged_in("jo").get("/jobs?status=finished&limit=200").int_at("items.size") == 105
  })
}

test "a list has just the jobs with the status and the person that were asked for" {
  with_port(ten_hour_rules(), (agent, dispatcher) => {
    jo = licensed("jo", "junior")
    _ = (licensed("kit", "junior"), licensed("lou", "junior"))

    // Each job is told apart by its minutes. Jo has 1 and 4, Kit has 2, and Lou has 3.
    work(agent, dispatcher, jo, 1)
    move_clock(2h)
    paths = [2, 3, 4, 5].map(minutes => requested(agent, JobForm { minutes }))
    for job in paths[..3] { take_step(dispatcher, job, "assign") }
    take_step(agent, paths[1], "cancel")
    take_step(jo, paths[2], "board")

    lists: List<(TestClient, Text, List<Int>)> = [
      (copy dispatcher, "", [5, 4, 3, 2, 1]),
      (copy dispatcher, "status=open", [5]),
      (copy dispatcher, "status=assigned", [2]),
      (copy dispatcher, "status=underway", [4]),
      (copy dispatcher, "status=finished", [1]),
      (copy dispatcher, "status=canceled", [3]),
      (copy dispatcher, "person={id_of(jo)}", [4, 1]),
      (copy dispatcher, "person={id_of(jo)}&status=finished", [1]),
      (agent, "status=canceled", [3]),
      (copy jo, "", [4, 1]),
      (jo, "status=open", []),
    ]

    for (viewer, query, expected) in lists {
      page = viewer.get("/jobs?{query}")
      count = page.int_at("items.size")
      expect List.filled_by(count, i => page.int_at("items.{i}.expected_minutes")) == expected
    }
  })
}

test "an agent can list the jobs that one pilot did for them, and a pilot those for one agent" {
  with_port(ten_hour_rules(), (ann, dispatcher) => {
    (bob, jo, _) = (appointed("bob", "agent"), licensed("jo", "junior"), licensed("kit", "junior"))

    // Jo does Ann's job of 1 minute and then Bob's of 3. Kit has Ann's of 2.
    work(ann, dispatcher, jo, 1)
    move_clock(2h)
    for job in [requested(ann, JobForm { minutes: 2 }), requested(bob, JobForm { minutes: 3 })] {
      take_step(dispatcher, job, "assign")
    }

    for page in [ann.get("/jobs?person={id_of(jo)}"), jo.get("/jobs?person={id_of(ann)}")] {
      expect page.int_at("items.size") == 1 and page.int_at("items.0.expected_minutes") == 1
    }
  })
}

test "a ship waits for a pilot's rest, whatever the dispatcher or the admin tries" {
  with_port(ten_hour_rules(), (agent, dispatcher) => {
    jo = licensed("jo", "junior")
    work(agent, dispatcher, jo, 60)
    move_clock(119m)

    mark_leave(dispatcher, jo, true)
    mark_leave(dispatcher, jo, false)
    set_role(jo, "unassigned")
    set_license(logged_in("jo"), "senior")
    job = requested(agent)
    refused = dispatcher.post("{job}/assign", `{"override":true}`)
    expect refused.json_at("pilots.0.reasons") == `["needs_rest"]`
    expect minute_of(refused, "pilots.0.rested_at") == moment("12:00")
    expect logged_in("jo").get("/pilots").text_at("pilots.0.resting_until")
      == refused.text_at("pilots.0.rested_at")

    move_clock(1m)
    take_step(dispatcher, job, "assign")
  })
}

test "a day's work limit counts the job that's being assigned" {
  with_port(ten_hour_rules(), (agent, dispatcher) => {
    work(agent, dispatcher, licensed("jo", "junior"), 480)
    move_clock(2h)
    expect send_assign(dispatcher, requested(agent, JobForm { minutes: 121 }))
        .json_at("pilots.0.reasons")
      == `["needs_rest"]`
    take_step(dispatcher, requested(agent, JobForm { minutes: 119 }), "assign")
  })
}

test "a refusal says when the pilot will be rested for that very job" {
  with_port(ten_hour_rules(), (agent, dispatcher) => {
    jo = licensed("jo", "junior")
    work(agent, dispatcher, jo, 480)
    expect minute_of(jo.get("/pilots"), "pilots.0.resting_until") == moment("19:00")

    // Jo worked from 9:00 to 17:00, and may work ten hours in any day.
    (short, long) = (requested(agent), requested(agent, JobForm { minutes: 240 }))
    for (job, rested_at) in [
      (copy short, moment("19:00")),
      (copy long, moment("07:00", days_later: 1)),
    ] {
      expect minute_of(send_assign(dispatcher, job), "pilots.0.rested_at") == rested_at
    }

    endless = send_assign(dispatcher, requested(agent, JobForm { minutes: 601 }))
    expect endless.json_at("pilots.0.reasons") == `["needs_rest"]`
    expect not endless.contains("rested_at")

    move_clock(14h - 1m)
    expect not jo.get("/pilots").contains("resting_until")
    expect send_assign(dispatcher, long).status() == 409
    move_clock(1m)
    take_step(dispatcher, long, "assign")
  })
}

test "the line shows a pilot as resting only until they could take the shortest job" {
  with_port(ten_hour_rules(), (agent, dispatcher) => {
    jo = licensed("jo", "junior")
    work(agent, dispatcher, jo, 598)
    expect minute_of(jo.get("/pilots"), "pilots.0.resting_until") == moment("20:58")
  })
}

test "a pilot can't board once their license or the rules have changed against it" {
  with_port(ten_hour_rules(), (agent, dispatcher) => {
    sam = licensed("sam", "senior")
    work(agent, dispatcher, sam, 60)
    move_clock(2h)
    job = requested(agent, long_ship)
    take_step(dispatcher, job, "assign")

    set_license(sam, "junior")
    expect sam.post("{job}/board", "").text_at("error") == "not_licensed"
    set_license(sam, "senior")

    kill()
    restart_with(stricter_rules())
    expect sam.post("{job}/board", "").text_at("error") == "needs_rest"
  })
}

test "a pilot can finish after the clock is set back, and isn't rested any sooner" {
  with_port(ten_hour_rules(), (agent, dispatcher) => {
    jo = licensed("jo", "junior")
    job = requested(agent)
    take_step(dispatcher, job, "assign")
    boarded_at = jo.post("{job}/board", "").text_at("boarded_at")
    move_clock(-3h)
    expect jo.post("{job}/finish", "").text_at("finished_at") == boarded_at
    move_clock(4h)
    expect send_assign(dispatcher, requested(agent)).status() == 409
  })
}

test "turns that are given back keep their old order, whichever is canceled first" {
  with_port(ten_hour_rules(), (agent, dispatcher) => {
    pilots = ["jo", "kit", "lou", "max"].map(name => licensed(name, "junior"))
    paths = List.filled_by(3, _ => requested(agent))
    for job in paths { take_step(dispatcher, job, "assign") }
    expect line_seen_by(dispatcher) == "max jo kit lou"

    first = each(0, 2)
    expect agent.post("{paths[first]}/cancel", "").text_at("canceled_by.name") == "ann"
    expect dispatcher.post("{paths[2 - first]}/cancel", "").text_at("status") == "canceled"
    expect line_seen_by(dispatcher) == "jo lou max kit"
    expect pilots[0].post("{paths[0]}/board", "").status() == 409
    expect send_assign(dispatcher, requested(agent)).text_at("pilot.name") == "jo"
    expect agent.post("{paths[0]}/cancel", "").text_at("error") == "already_over"
  })
}

test "after boarding, a cancellation leaves the turn spent, and rest starts once the pilot is off" {
  with_port(ten_hour_rules(), (agent, dispatcher) => {
    (sam, _) = (licensed("sam", "senior"), licensed("jo", "junior"))
    (job, next) = (requested(agent, long_ship), requested(agent, long_ship))
    take_step(dispatcher, job, "assign")
    take_step(sam, job, "board")
    take_step(dispatcher, job, "cancel")
    expect line_seen_by(dispatcher) == "jo sam"

    move_clock(3h)
    expect send_assign(dispatcher, next).json_at("pilots.1.reasons") == `["busy"]`
    expect sam.post("{job}/finish", "").text_at("status") == "canceled"
    expect send_assign(dispatcher, next).json_at("pilots.1.reasons") == `["needs_rest"]`
  })
}

test "the history shows what was asked for, and who took each step and when" {
  with_port(ten_hour_rules(), (agent, dispatcher) => {
    jo = licensed("jo", "junior")
    job = requested(agent, JobForm { starts_at: moment("10:00") })
    for (person, step) in [
      (copy dispatcher, "assign"),
      (copy jo, "board"),
      (dispatcher, "cancel"),
      (jo, "finish"),
    ] {
      move_clock(5m)
      take_step(person, job, step)
    }

    kill()
    start([])
    for (shown, prefix) in [(agent.get(job), ""), (agent.get("/jobs"), "items.0.")] {
      expect shown.json_at("{prefix}ship")
        == `{"name":"Tern","length_m":100.00,"draft_m":7.25,"gross_tonnage":9000}`
      for (field, text) in [
        ("from", "sea"),
        ("to", "berth 4"),
        ("agent.name", "ann"),
        ("pilot.name", "jo"),
        ("canceled_by.name", "dee"),
      ] {
        expect shown.text_at("{prefix}{field}") == text
      }

      for (field, time) in [
        ("starts_at", "10:00"),
        ("requested_at", "09:00"),
        ("assigned_at", "09:05"),
        ("boarded_at", "09:10"),
        ("canceled_at", "09:15"),
        ("finished_at", "09:20"),
      ] {
        expect minute_of(shown, "{prefix}{field}") == moment(time)
      }
    }
  })
}

test "when boarding races with a cancellation, the turn is spent only if the pilot boarded" {
  with_port(ten_hour_rules(), (agent, dispatcher) => {
    (jo, _) = (licensed("jo", "junior"), licensed("sam", "senior"))
    job = requested(agent)
    take_step(dispatcher, job, "assign")
    (boarding, canceling) = simulate(
      only: [],
      () => tasks.all(() => jo.post("{job}/board", ""), () => agent.post("{job}/cancel", "")),
    )
    expect canceling.status() == 200
    expect (boarding.status(), line_seen_by(dispatcher)[..]) is (200, "sam jo") | (409, "jo sam")
  })
}
