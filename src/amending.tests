// Amending a job's start time and draft.
import json
import tasks
import server/scenarios { Reply, TestClient, anonymous, kill, start, stored_rows }
import ./port_file { rules_with_an_hours_notice }
import ./scenes {
  JobForm, appointed, id_of, joined, licensed, line_seen_by, logged_in, minute_of, moment, move_to,
  requested, send_assign, set_clock, set_license, take_step, time_of, with_port,
}

with scenarios

// A junior may take a draft of 7.5, and a senior any ship.
const ship_a = JobForm { ship: "A", draft_m: 6, starts_at: moment("11:00") }

fn set_draft(person: TestClient, job: Str, draft_m: F64) -> Reply {
  person.post("{job}/amend", json.object().put("draft_m", draft_m).finish())
}

fn both(starts: Str, draft_m: F64) -> Text {
  json.object().put("starts_at", "{moment(starts)}").put("draft_m", draft_m).finish()
}

// A line such as "A jo 10:00" for each job in the forecast.
fn calls(dispatcher: TestClient) -> List<Text> {
  reply = dispatcher.get("/forecast")
  List.filled_by(reply.int_at("jobs.size"), i => {
    (ship, pilot) = (reply.text_at("jobs.{i}.ship.name"), reply.text_at("jobs.{i}.pilot.name"))
    "{ship} {pilot} {reply.text_at("jobs.{i}.call_at")[11..16]}"
  })
}

fn expect_refused(status: u16, code: Str, send: fn() -> Reply) {
  stored = (stored_rows("jobs"), stored_rows("pilots"))
  reply = send()
  expect reply.status() == status and reply.text_at("error") == code
  expect (stored_rows("jobs"), stored_rows("pilots")) == stored
}

test "a new start is recorded on the same job, and the forecast goes by it" {
  with_port(rules_with_an_hours_notice(), (ann, dee) => {
    _ = (licensed("jo", "junior"), licensed("pia", "senior"))
    a = requested(ann, ship_a)
    first = ann.get(a)
    expect not first.contains("amendments") and calls(dee) == ["A jo 10:00"]

    set_clock("09:10")
    reply = move_to(ann, a, moment("14:00"))
    expect reply.status() == 200 and reply.body == ann.get(a).body
    expect reply.text_at("status") == "open" and time_of(reply, "starts_at") == moment("14:00")
    for field in ["id", "requested_at", "ship"] {
      expect reply.json_at(field) == first.json_at(field)
    }

    expect reply.int_at("amendments.size") == 1
    expect reply.text_at("amendments.0.by.id") == id_of(ann)
    expect reply.text_at("amendments.0.by.name") == "ann"
    expect minute_of(reply, "amendments.0.at") == moment("09:10")
    expect time_of(reply, "amendments.0.old_starts_at") == moment("11:00")
    expect reply.json_at("amendments.0.old_draft_m") == "6.00"
    expect calls(dee) == ["A jo 13:00"]
  })
}

test "an open job is assigned by its new draft" {
  with_port(rules_with_an_hours_notice(), (ann, dee) => {
    _ = (licensed("jo", "junior"), licensed("pia", "senior"))
    a = requested(ann, ship_a)
    reply = ann.post("{a}/amend", each(`{"draft_m":9}`, `{"starts_at":null,"draft_m":9}`))
    expect reply.json_at("ship.draft_m") == "9.00"
      and time_of(reply, "starts_at") == moment("11:00")
    expect calls(dee) == ["A pia 10:00"]
    expect send_assign(dee, a).text_at("pilot.name") == "pia"
    expect line_seen_by(dee) == "jo pia"
  })
}

test "an assigned job keeps its pilot, who sees the change and can still get their turn back" {
  with_port(rules_with_an_hours_notice(), (ann, dee) => {
    (jo, _) = (licensed("jo", "junior"), licensed("pia", "senior"))
    a = requested(ann, ship_a)
    assigned_at = send_assign(dee, a).text_at("assigned_at")
    set_clock("09:10")
    expect dee.post("{a}/amend", both("15:00", 5.5)).status() == 200
    expect line_seen_by(dee) == "pia jo"
    for viewer in [jo, copy ann] {
      for (shown, prefix) in [(viewer.get(a), ""), (viewer.get("/jobs"), "items.0.")] {
        expect shown.text_at("{prefix}status") == "assigned"
        expect shown.text_at("{prefix}pilot.name") == "jo"
        expect shown.text_at("{prefix}assigned_at") == assigned_at
        expect time_of(shown, "{prefix}starts_at") == moment("15:00")
        expect shown.json_at("{prefix}ship.draft_m") == "5.50"
        expect shown.text_at("{prefix}amendments.0.by.name") == "dee"
      }
    }

    expect ann.post("{a}/cancel", "").int_at("amendments.size") == 1
    expect line_seen_by(dee) == "jo pia"
  })
}

test "a job that's moved keeps its place in the order requested" {
  with_port(rules_with_an_hours_notice(), (ann, dee) => {
    _ = (licensed("jo", "junior"), licensed("pia", "senior"))
    a = requested(ann, ship_a)
    _ = requested(ann, JobForm { ..ship_a, ship: "B", starts_at: moment("12:00") })
    expect move_to(ann, a, moment("12:00")).status() == 200
    expect calls(dee) == ["A jo 11:00", "B pia 11:00"]

    reply = move_to(ann, a, moment("12:30"))
    expect calls(dee) == ["B jo 11:00", "A pia 11:30"]
    expect time_of(reply, "amendments.0.old_starts_at") == moment("11:00")
    expect time_of(reply, "amendments.1.old_starts_at") == moment("12:00")
  })
}

test "a bad body or the wrong caller is refused, and changes nothing" {
  with_port(rules_with_an_hours_notice(), (ann, dee) => {
    (jo, _) = (licensed("jo", "junior"), licensed("pia", "senior"))
    a = requested(ann, ship_a)
    if each(false, true) { take_step(dee, a, "assign") }
    first = ann.get(a).body
    for body in [
      "",
      `{}`,
      `{"starts_at": null}`,
      `{"starts_at": null, "draft_m": null}`,
      `{"draft_m": -1}`,
      `{"draft_m": 0}`,
      `{"draft_m": 5.001}`,
      `{"starts_at": "noon"}`,
      `{"starts_at": "1999-12-31T23:59:59Z"}`,
      `{"draft_m": 5, "starts_at": "2100-01-01T00:00:00Z"}`,
      `{"draft_m": 5, "expected_minutes": 30}`,
      `{"draft_m": 5, "expected_minutes": null}`,
    ] {
      expect ann.post("{a}/amend", body).status() == 400
    }

    expect set_draft(appointed("bob", "agent"), a, 5).status() == 404
    expect set_draft(ann, "/jobs/missing", 5).status() == 404
    for person in [jo, logged_in("admin"), joined("stranger")] {
      expect set_draft(person, a, 5).status() == 403
    }

    expect set_draft(anonymous(), a, 5).status() == 401
    expect ann.get(a).body == first
  })
}

test "it's too late once a job is underway, finished or canceled, even for the values that it has" {
  with_port(rules_with_an_hours_notice(), (ann, dee) => {
    (jo, _) = (licensed("jo", "junior"), licensed("pia", "senior"))
    a = requested(ann, ship_a)
    starts_at = moment(each("11:00", "14:00"))
    take_step(dee, a, "assign")
    for step in ["board", "finish"] {
      take_step(jo, a, step)
      expect_refused(409, "too_late", () => move_to(ann, a, starts_at))
    }

    b = requested(ann, JobForm { ..ship_a, ship: "B" })
    take_step(ann, b, "cancel")
    expect_refused(409, "too_late", () => move_to(ann, b, starts_at))
  })
}

test "a job may have 50 amendments, and sending the values that it has doesn't count" {
  with_port(rules_with_an_hours_notice(), (ann, dee) => {
    _ = (licensed("jo", "junior"), licensed("pia", "senior"))
    a = requested(ann, ship_a)
    same = ann.post("{a}/amend", both("11:00", 6))
    expect same.status() == 200 and not same.contains("amendments")
    expect ann.post("{a}/amend", `{"starts_at":"2027-03-02T12:00:00+01:00"}`).body == same.body

    for minutes in 1..=50 {
      expect move_to(ann, a, moment("11:00") + 1m * minutes).status() == 200
    }

    expect_refused(409, "too_many_amendments", () => move_to(ann, a, moment("11:51")))
    expect move_to(ann, a, moment("11:50")).status() == 200

    kill()
    start([])
    reply = ann.get(a)
    expect time_of(reply, "starts_at") == moment("11:50") and reply.int_at("amendments.size") == 50
    expect time_of(reply, "amendments.0.old_starts_at") == moment("11:00")
    take_step(dee, a, "assign")
  })
}

test "sending back the start that a job shows adds no entry, however exact it was" {
  with_port(rules_with_an_hours_notice(), (ann, _) => {
    _ = (licensed("jo", "junior"), licensed("pia", "senior"))
    a = requested(ann, ship_a)
    shown =
      ann.post("{a}/amend", `{"starts_at":"2027-03-02T12:00:00.123456Z"}`).text_at("starts_at")
    again = ann.post("{a}/amend", json.object().put("starts_at", shown).finish())
    expect again.int_at("amendments.size") == 1
  })
}

test "an assigned ship can't be made too deep for its pilot" {
  with_port(rules_with_an_hours_notice(), (ann, dee) => {
    (jo, _) = (licensed("jo", "junior"), licensed("pia", "senior"))
    a = requested(ann, ship_a)
    expect send_assign(dee, a).text_at("pilot.name") == "jo"
    for person in [copy ann, dee] {
      expect_refused(409, "not_licensed", () => person.post("{a}/amend", both("15:00", 7.51)))
    }

    expect set_draft(ann, a, 7.51).text_at("message")
      == "the pilot's license wouldn't cover the ship, so cancel the job and request it again"
    expect set_draft(ann, a, 7.5).status() == 200
    take_step(jo, a, "board")
  })
}

test "a ship that its pilot's license no longer covers can be moved or lightened, but not deepened" {
  with_port(rules_with_an_hours_notice(), (ann, dee) => {
    (_, pia) = (licensed("jo", "junior"), licensed("pia", "senior"))
    a = requested(ann, ship_a)
    expect set_draft(ann, a, 9).status() == 200
    expect send_assign(dee, a).text_at("pilot.name") == "pia"
    set_license(pia, "junior")

    expect ann.post("{a}/amend", both("15:00", 9)).status() == 200
    expect set_draft(ann, a, 8).status() == 200
    expect_refused(409, "not_licensed", () => set_draft(ann, a, 8.5))
    expect_refused(409, "not_licensed", () => pia.post("{a}/board", ""))
    expect set_draft(ann, a, 7).status() == 200
    take_step(pia, a, "board")
  })
}

test "when a deeper draft races with an assignment, the ship fits whoever gets it" {
  with_port(rules_with_an_hours_notice(), (ann, dee) => {
    _ = (licensed("jo", "junior"), licensed("pia", "senior"))
    a = requested(ann, ship_a)
    (amended, assigned) =
      simulate(only: [], () => tasks.all(() => set_draft(ann, a, 9), () => send_assign(dee, a)))
    (pilot, draft) = (assigned.text_at("pilot.name"), ann.get(a).json_at("ship.draft_m"))
    expect (amended.status(), pilot[..], draft[..]) is (200, "pia", "9.00") | (409, "jo", "6.00")
  })
}

test "when two people amend at once, both changes are kept, and so is what was requested" {
  with_port(rules_with_an_hours_notice(), (ann, dee) => {
    _ = (licensed("jo", "junior"), licensed("pia", "senior"))
    a = requested(ann, ship_a)
    _ = simulate(
      only: [],
      () => tasks.all(() => set_draft(ann, a, 7), () => move_to(dee, a, moment("12:00"))),
    )
    job = ann.get(a)
    expect job.json_at("ship.draft_m") == "7.00" and time_of(job, "starts_at") == moment("12:00")
    expect job.int_at("amendments.size") == 2 and job.json_at("amendments.0.old_draft_m") == "6.00"
    expect time_of(job, "amendments.0.old_starts_at") == moment("11:00")
  })
}

test "whatever fails, an amendment is saved with its entry, and a retry doesn't undo a later one" {
  with_port(rules_with_an_hours_notice(), (ann, dee) => {
    _ = (licensed("jo", "junior"), licensed("pia", "senior"))
    a = requested(ann, ship_a)
    once = ann.with_header("idempotency-key", "deeper")
    reply = simulate(() => set_draft(once, a, 7))
    job = ann.get(a)
    expect job.json_at("ship.draft_m") == if job.contains("amendments") { "7.00" } else { "6.00" }
    expect job.contains("amendments") or reply.end is not :status(200)

    expect set_draft(once, a, 7).status() == 200
    later = set_draft(dee, a, 5)
    expect later.int_at("amendments.size") == 2
    expect set_draft(once, a, 7).status() == 200 and ann.get(a).body == later.body
  })
}
