// The forecast, as each role is shown it.
import json { Json }
import tasks
import server/scenarios { TestClient, anonymous, stored_rows }
import ./port_file { rules_with_an_hours_notice, twelve_hour_rules }
import ./scenes {
  JobForm, appointed, id_of, joined, licensed, line_seen_by, logged_in, mark_leave, minute_of,
  moment, requested, send_assign, set_clock, set_license, set_role, take_step, time_of, with_port,
}

with scenarios

// A time such as "09:30", or "09:30+1" for the next day.
fn clock(at: Moment) -> Text {
  minutes = (at - moment("00:00")) / 1m
  days = if minutes < 1_440 { "" } else { "+{minutes / 1_440}" }
  "{(minutes / 60 % 24).zero_pad(2)}:{(minutes % 60).zero_pad(2)}{days}"
}

data Shown is Json { jobs: List<EntryView> }

// A line for each job, with every field that it has but its id and its start.
fn summary(viewer: TestClient, query: Str = "") -> List<Text> {
  json.decode<Shown>(viewer.get("/forecast{query}").body).jobs.map(job => {
    var line = "{job.ship.name} due {clock(job.due_at)}"
    if job.pilots is some(pilots) {
      reasons = pilots.map(pilot => {
        rested_at = pilot.rested_at.map(at => " {clock(at)}") else ""
        "{pilot.name} {pilot.reasons.map(reason => reason.name).join("+")}{rested_at}"
      })

      line.add(" ({reasons.join(", ")})")
    }

    if job.pilot is some(pilot) { line.add(" {pilot.name}") }
    for time in [job.call_at, job.boards_at, job.finishes_at] {
      if time is some(at) { line.add(" {clock(at)}") }
    }

    if job.late_minutes is some(minutes) { line.add(" late {minutes}") }
    line
  })
}

test "the forecast says who is called when, and taking those steps gives the same pilots" {
  with_port(rules_with_an_hours_notice(), (ann, dee) => {
    (pia, jo) = (licensed("pia", "senior"), licensed("jo", "junior"))
    b = requested(ann, JobForm { ship: "B", starts_at: moment("14:00"), minutes: 120 })
    a = requested(ann, JobForm { ship: "A", starts_at: moment("11:00"), minutes: 120 })
    c = requested(ann, JobForm { ship: "C", starts_at: moment("15:00") })
    stored = (stored_rows("jobs"), stored_rows("pilots"))
    expect summary(dee) == [
      "A due 10:00 pia 10:00 11:00 13:00 late 0",
      "B due 13:00 jo 13:00 14:00 16:00 late 0",
      "C due 14:00 (pia needs_rest 15:00, jo busy) pia 15:00 16:00 17:00 late 60",
    ]

    reply = dee.get("/forecast")
    expect minute_of(reply, "as_of") == moment("09:00")
    expect time_of(reply, "as_of").micros() % 1_000 == 0
    expect time_of(reply, "until") - time_of(reply, "as_of") == 24h
    for field in ["id", "ship", "starts_at"] {
      expect reply.json_at("jobs.0.{field}") == dee.get(a).json_at(field)
    }

    expect reply.text_at("jobs.0.pilot.id") == id_of(pia)
    expect dee.get("/jobs?status=open").int_at("items.size") == 3 and line_seen_by(dee) == "pia jo"
    expect (stored_rows("jobs"), stored_rows("pilots")) == stored

    set_clock("10:00")
    expect send_assign(dee, a).text_at("pilot.name") == "pia"
    set_clock("11:00")
    take_step(pia, a, "board")
    set_clock("13:00")
    take_step(pia, a, "finish")
    expect send_assign(dee, b).text_at("pilot.name") == "jo"
    set_clock("14:00")
    take_step(jo, b, "board")
    expect dee.get("/forecast").json_at("jobs.0.pilots") == send_assign(dee, c).json_at("pilots")
    set_clock("14:59")
    expect send_assign(dee, c).status() == 409
    set_clock("15:00")
    expect send_assign(dee, c).text_at("pilot.name") == "pia"
  })
}

test "a job that waits holds up no other, and a shorter look shows less" {
  with_port(rules_with_an_hours_notice(), (ann, dee) => {
    (pia, _) = (licensed("pia", "senior"), licensed("jo", "junior"))
    _ = requested(ann, JobForm {
      ship: "A",
      length_m: 200,
      starts_at: moment("11:00"),
      minutes: 240,
    })

    _ = requested(ann, JobForm {
      ship: "B",
      length_m: 200,
      starts_at: moment("12:00"),
      minutes: 120,
    })

    _ = requested(ann, JobForm { ship: "C", starts_at: moment("13:00") })
    a = "A due 10:00 pia 10:00 11:00 15:00 late 0"
    b = "B due 11:00 (jo not_licensed, pia busy)"
    c = "C due 12:00 jo 12:00 13:00 14:00 late 0"
    expect summary(dee) == [a, "{b} pia 17:00 18:00 20:00 late 360", c]
    expect summary(dee, "?hours=2") == [a, b]
    expect summary(dee, "?hours=3") == [a, b, c]

    mark_leave(dee, pia, true)
    nobody = "(pia on_leave, jo not_licensed)"
    expect summary(dee) == ["A due 10:00 {nobody}", "B due 11:00 {nobody}", c]
  })
}

test "a short job can go ahead of a long one, and make it later" {
  with_port(rules_with_an_hours_notice(), (ann, dee) => {
    pia = licensed("pia", "senior")
    first = requested(ann, JobForm { ship: "first", starts_at: moment("09:00"), minutes: 600 })
    take_step(dee, first, "assign")
    take_step(pia, first, "board")
    set_clock("12:00")
    _ = requested(ann, JobForm { ship: "A", starts_at: moment("22:00"), minutes: 480 })
    expect summary(dee, "?hours=72")[0].ends_with("pia 07:00+1 08:00+1 16:00+1 late 600")

    _ = requested(ann, JobForm { ship: "B", starts_at: moment("23:00") })
    expect summary(dee) == [
      "A due 21:00 (pia needs_rest 07:00+1) pia 08:00+1 09:00+1 17:00+1 late 660",
      "B due 22:00 pia 22:00 23:00 00:00+1 late 0",
    ]
  })
}

test "a pilot aboard a canceled job finishes after the least length, or now if that's past" {
  rules = rules_with_an_hours_notice().with_least_length(120)
  with_port(rules, (ann, dee) => {
    pia = licensed("pia", "senior")
    first = requested(ann, JobForm { ship: "first", starts_at: moment("09:00"), minutes: 30 })
    take_step(dee, first, "assign")
    take_step(pia, first, "board")
    set_clock("09:30")
    take_step(ann, first, "cancel")
    _ = requested(ann, JobForm { ship: "A", starts_at: moment("12:00"), minutes: 30 })
    expect summary(dee) == ["A due 11:00 (pia busy) pia 13:00 14:00 16:00 late 120"]

    set_clock("11:30")
    expect summary(dee) == ["A due 11:30 (pia needs_rest 13:30) pia 13:30 14:30 16:30 late 150"]
  })
}

test "a pilot who would be refused boarding stays busy" {
  with_port(rules_with_an_hours_notice(), (ann, dee) => {
    (pia, _) = (licensed("pia", "senior"), licensed("jo", "junior"))
    a = requested(ann, JobForm {
      ship: "A",
      length_m: 200,
      starts_at: moment("12:00"),
      minutes: 120,
    })

    take_step(dee, a, "assign")
    _ = requested(ann, JobForm { ship: "B", length_m: 200, starts_at: moment("18:00") })
    expect summary(dee) == ["B due 17:00 pia 17:00 18:00 19:00 late 0"]

    set_license(pia, "junior")
    for ship in ["C", "D"] {
      _ = requested(ann, JobForm { ship, starts_at: moment("18:00") })
    }

    expect summary(dee) == [
      "B due 17:00 (jo not_licensed, pia busy+not_licensed)",
      "C due 17:00 jo 17:00 18:00 19:00 late 0",
      "D due 17:00 (pia busy, jo busy) jo 21:00 22:00 23:00 late 240",
    ]

    take_step(ann, a, "cancel")
    expect summary(dee)[1..]
      == ["C due 17:00 pia 17:00 18:00 19:00 late 0", "D due 17:00 jo 17:00 18:00 19:00 late 0"]
  })
}

test "an overdue job is due now, and one that's too long is never called" {
  with_port(rules_with_an_hours_notice(), (ann, dee) => {
    _ = (licensed("pia", "senior"), licensed("jo", "junior"))
    _ = requested(ann, JobForm { ship: "A", starts_at: moment("08:00") })
    _ = requested(ann, JobForm { ship: "B", starts_at: moment("07:00"), minutes: 721 })
    expect summary(dee) == [
      "B due 09:00 (pia needs_rest, jo needs_rest)",
      "A due 09:00 pia 09:00 10:00 11:00 late 120",
    ]
  })
}

test "jobs that start together are tried in the order requested, even if the clock was set back" {
  with_port(rules_with_an_hours_notice(), (ann, dee) => {
    _ = licensed("pia", "senior")
    _ = requested(ann, JobForm { ship: "A", starts_at: moment("12:00") })
    set_clock("08:00")
    _ = requested(ann, JobForm { ship: "B", starts_at: moment("12:00") })
    expect summary(dee).map(line => line[..1]) == ["A", "B"]
  })
}

fn fields_of(viewer: TestClient, query: Str = "") -> Text {
  json.decode<Map<Text, json.RawJson>>(viewer.get("/forecast{query}").body).keys().join(" ")
}

test "an agent is shown their own jobs without pilots, and a pilot only their next call" {
  with_port(rules_with_an_hours_notice(), (ann, dee) => {
    (pia, jo) = (licensed("pia", "senior"), licensed("jo", "junior"))
    bo = appointed("bo", "agent")
    _ = requested(ann, JobForm { ship: "B", starts_at: moment("14:00"), minutes: 120 })
    _ = requested(ann, JobForm { ship: "A", starts_at: moment("11:00"), minutes: 120 })
    _ = requested(bo, JobForm { ship: "C", starts_at: moment("15:00") })
    expect summary(bo) == ["C due 14:00 15:00 16:00 17:00 late 60"]
    expect summary(logged_in("admin")) == summary(dee)
    for viewer in [bo, dee] { expect fields_of(viewer) == "as_of until jobs" }

    expect fields_of(jo, "?hours=2") == "as_of until"
    for (pilot, time) in [(pia, "10:00"), (jo, "13:00")] {
      expect fields_of(pilot) == "as_of until next_call_at"
      expect time_of(pilot.get("/forecast"), "next_call_at") == moment(time)
    }

    expect joined("stranger").get("/forecast").status() == 403
    expect anonymous().get("/forecast").status() == 401
  })
}

test "a pilot's next call is their earliest, which may not be for the first job listed" {
  with_port(rules_with_an_hours_notice(), (ann, dee) => {
    pia = licensed("pia", "senior")
    first = requested(ann, JobForm { ship: "first", starts_at: moment("09:00"), minutes: 600 })
    take_step(dee, first, "assign")
    take_step(pia, first, "board")
    expect fields_of(pia) == "as_of until"
    _ = requested(ann, JobForm { ship: "A", starts_at: moment("22:00"), minutes: 480 })
    _ = requested(ann, JobForm { ship: "B", starts_at: moment("23:00") })
    expect time_of(pia.get("/forecast"), "next_call_at") == moment("22:00")
  })
}

test "a forecast looks 1 to 72 whole hours ahead" {
  with_port(rules_with_an_hours_notice(), (_, dee) => {
    _ = licensed("pia", "senior")
    for hours in ["0", "73", "1.5", "-1", "", "day"] {
      expect dee.get("/forecast?hours={hours}").status() == 400
    }

    for hours in [1, 72] {
      reply = dee.get("/forecast?hours={hours}")
      expect time_of(reply, "until") - time_of(reply, "as_of") == 1h * hours
      expect reply.json_at("jobs") == "[]"
    }
  })
}

test "with no notice, a job is due, called and boarded at its start" {
  with_port(twelve_hour_rules(), (ann, dee) => {
    pia = licensed("pia", "senior")
    _ = requested(ann, JobForm { ship: "A", starts_at: moment("11:00") })
    expect summary(dee) == ["A due 11:00 pia 11:00 11:00 12:00 late 0"]

    set_role(pia, "unassigned")
    expect summary(dee) == ["A due 11:00 ()"]
  })
}

test "a forecast reserves nobody, and sees an assignment at the same time whole or not at all" {
  with_port(rules_with_an_hours_notice(), (ann, dee) => {
    _ = (licensed("pia", "senior"), licensed("jo", "junior"))
    _ = requested(ann, JobForm { ship: "A", starts_at: moment("11:00") })
    b = requested(ann, JobForm { ship: "B", starts_at: moment("12:00") })
    (seen, assigned) =
      simulate(only: [], () => tasks.all(() => summary(dee), () => send_assign(dee, b)))
    expect assigned.text_at("pilot.name") == "pia"
    expect seen == ["A due 10:00 jo 10:00 11:00 12:00 late 0"]
      or seen
        == ["A due 10:00 pia 10:00 11:00 12:00 late 0", "B due 11:00 jo 11:00 12:00 13:00 late 0"]
  })
}
