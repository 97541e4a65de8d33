// A pilot's reports of boarding, whether they're made at once or late, and of finishing.
import json
import tasks
import server/scenarios { Reply, TestClient, kill, move_clock, start }
import ./port_file { example_rules, stricter_rules, ten_hour_rules, twelve_hour_rules }
import ./scenes {
  JobForm, board_at, deep_ship, dispatched, licensed, line_seen_by, long_ship, minute_of, moment,
  requested, restart_with, send_assign, set_clock, set_license, take_step, time_of, with_port, work,
}

with scenarios

test "only the job's pilot reports boarding and then finishing, once each" {
  with_port(ten_hour_rules(), (agent, dispatcher) => {
    (jo, sam) = (licensed("jo", "junior"), licensed("sam", "senior"))
    job = requested(agent)
    take_step(dispatcher, job, "assign")
    expect jo.post("{job}/finish", "").text_at("error") == "not_aboard"
    for (step, status) in [("board", "underway"), ("finish", "finished")] {
      expect sam.post("{job}/{step}", "").status() == 404
      expect dispatcher.post("{job}/{step}", "").status() == 403
      expect jo.post("{job}/{step}", "").text_at("status") == status
      expect jo.post("{job}/{step}", "").status() == 409
    }
  })
}

test "a report of finishing can't be backdated" {
  with_port(example_rules(), (ann, dee) => {
    (pia, _) = (licensed("pia", "first"), licensed("jo", "third"))
    job = requested(ann, deep_ship)
    take_step(dee, job, "assign")
    take_step(pia, job, "board")
    set_clock("12:00")
    reply = pia.post("{job}/finish", json.object().put("at", "{moment("10:00")}").finish())
    expect reply.status() == 200 and minute_of(reply, "finished_at") == moment("12:00")
    line = dee.get("/pilots")
    expect line.text_at("pilots.1.name") == "pia"
    expect minute_of(line, "pilots.1.resting_until") == moment("14:00")
  })
}

test "a pilot can't board once their license or the rules have changed against it" {
  with_port(ten_hour_rules(), (agent, dispatcher) => {
    sam = licensed("sam", "senior")
    work(agent, dispatcher, sam, 60)
    move_clock(2h)
    job = requested(agent, long_ship)
    take_step(dispatcher, job, "assign")

    set_license(sam, "junior")
    expect sam.post("{job}/board", "").text_at("error") == "not_licensed"
    set_license(sam, "senior")

    kill()
    restart_with(stricter_rules())
    expect sam.post("{job}/board", "").text_at("error") == "needs_rest"
  })
}

test "a pilot whose job was canceled before they reported can record their time, and has to rest" {
  with_port(twelve_hour_rules(), (agent, dispatcher) => {
    pia = licensed("pia", "senior")
    _ = licensed("jo", "senior")
    job = dispatched(agent, dispatcher, 480)
    set_clock("17:00")
    take_step(agent, job, "cancel")
    expect line_seen_by(pia) == "pia jo"

    set_clock("17:05")
    expect pia.post("{job}/board", "").text_at("error") == "not_assigned"
    reply = board_at(pia, job, moment("09:30"))
    expect reply.status() == 200 and reply.text_at("status") == "canceled"
    for (field, at) in [
      ("boarded_at", "09:30"),
      ("boarding_reported_at", "17:05"),
      ("canceled_at", "17:00"),
    ] {
      expect minute_of(reply, field) == moment(at)
    }

    expect line_seen_by(pia) == "jo pia"
    kill()
    start([])
    expect line_seen_by(pia) == "jo pia" and pia.get(job).body == reply.body
    expect pia.get("/pilots").text_at("pilots.1.job") == reply.text_at("id")

    set_clock("17:30")
    take_step(pia, job, "finish")
    expect minute_of(pia.get("/pilots"), "pilots.1.resting_until") == moment("19:30")
  })
}

test "reporting both steps at the end of a job counts all of it" {
  with_port(twelve_hour_rules(), begins: "08:50", (agent, dispatcher) => {
    pia = licensed("pia", "senior")
    job = dispatched(agent, dispatcher, 600)
    set_clock("19:00")
    expect board_at(pia, job, moment("09:00")).text_at("status") == "underway"
    expect board_at(pia, job, moment("08:55")).text_at("error") == "not_assigned"
    take_step(pia, job, "finish")

    set_clock("21:01")
    refused = send_assign(dispatcher, requested(agent, JobForm { minutes: 600 }))
    expect refused.status() == 409 and refused.json_at("pilots.0.reasons") == `["needs_rest"]`
    expect minute_of(refused, "pilots.0.rested_at") == moment("07:00", days_later: 1)
  })
}

// Has the pilot make a report that's refused, which mustn't change the job or the line.
fn refusal_of(pilot: TestClient, job: Str, at: Moment) -> Text {
  before = (pilot.get(job).body, pilot.get("/pilots").body)
  reply = board_at(pilot, job, at)
  expect (pilot.get(job).body, pilot.get("/pilots").body) == before
  "{reply.status()} {reply.text_at("error")}"
}

test "only the job's pilot reports late, and only a time at which they had the job" {
  with_port(twelve_hour_rules(), (agent, dispatcher) => {
    pia = licensed("pia", "senior")
    jo = licensed("jo", "senior")
    job = dispatched(agent, dispatcher, 480)
    set_clock("12:00")
    for at in ["08:59", "12:01"] { expect refusal_of(pia, job, moment(at)) == "422 bad_time" }
    twice = `{"at":"2027-03-02T10:00:00Z","at":null}`
    for body in [`{"at":"noon"}`, `{"at":""}`, `{"at":930}`, `{"at":`, twice] {
      expect pia.post("{job}/board", body).status() == 400
    }

    expect board_at(jo, job, moment("10:00")).status() == 404
    expect board_at(dispatcher, job, moment("10:00")).status() == 403

    set_clock("12:05")
    canceled = agent.post("{job}/cancel", "")
    (first, last) = (time_of(canceled, "assigned_at"), time_of(canceled, "canceled_at"))
    set_clock("12:30")
    for at in [moment("12:10"), first - 1us, last + 1us] {
      expect refusal_of(pia, job, at) == "422 bad_time"
    }

    expect line_seen_by(pia) == "pia jo" and not pia.get("/pilots").contains(`"job"`)
    expect board_at(pia, job, each(first, last)).status() == 200
    expect refusal_of(pia, job, moment("10:00")) == "409 not_assigned"
  })
}

test "a report that gives no time is of boarding now" {
  with_port(twelve_hour_rules(), (agent, dispatcher) => {
    pia = licensed("pia", "senior")
    job = dispatched(agent, dispatcher, 60)
    set_clock("12:00")
    reply = pia.post("{job}/board", each("", `{}`, `{"at":null}`))
    expect minute_of(reply, "boarded_at") == moment("12:00")
    expect not reply.contains("boarding_reported_at")
    expect refusal_of(pia, job, moment("11:00")) == "409 not_assigned"
  })
}

test "a report with a misplaced time is refused, so the pilot can still report their hours" {
  with_port(example_rules(), (ann, dee) => {
    (pia, _) = (licensed("pia", "first"), licensed("jo", "third"))
    job = requested(ann, deep_ship)
    assigned = send_assign(dee, job)
    set_clock("19:00")
    at = moment("09:05")
    for (query, body) in [
      ("", json.object().put("boarded_at", "{at}").finish()),
      ("", json.object().put("at", "{at}").put("note", "fog").finish()),
      ("?at={at}", ""),
    ] {
      expect pia.post("{job}/board{query}", body).status() == 400
      expect dee.get(job).body == assigned.body
    }

    expect board_at(pia, job, at).status() == 200
    take_step(pia, job, "finish")
    set_clock("21:01")
    refused = send_assign(dee, requested(ann, deep_ship))
    expect refused.status() == 409 and refused.text_at("error") == "nobody_qualifies"
    expect refused.text_at("pilots.1.name") == "pia"
    expect refused.json_at("pilots.1.reasons") == `["needs_rest"]`
    expect minute_of(refused, "pilots.1.rested_at") == moment("07:00", days_later: 1)
  })
}

type FieldName = at | capitals | as_in_replies | other(Text)

fn FieldName.spelled(self) -> Text {
  match self {
    :at => "at"
    :capitals => "AT"
    :as_in_replies => "boarded_at"
    :other(name) => name
  }
}

// A field of a report's body, or a parameter of its query. Its value is a time or a null.
data Field { name: FieldName, minutes_after_ten: u8? }

fn Field.time(self) -> Moment? { moment("10:00") + 1m * Int(try @minutes_after_ten) }

type Fields = List<Field> where it.size <= 3

fn as_json(fields: Fields) -> Text {
  members = fields.map(field => "{json.quote(field.name.spelled())}:{json.encode(field.time())}")
  `{` + members.join(",") + `}`
}

fn as_form(fields: Fields) -> Text {
  pairs = fields.map(field => {
    value = field.time().map(at => "{at}") else ""
    "{field.name.spelled().percent_encode()}={value}"
  })

  pairs.join("&")
}

data Report { fields: Fields, parameters: Fields = [], is_form: Bool = false }

fn Report.send(self, pilot: TestClient, job: Str) -> Reply {
  path = if @parameters.is_empty() { "{job}/board" } else { "{job}/board?{as_form(@parameters)}" }
  if @is_form { return pilot.post(path, as_form(@fields), :form) }
  pilot.post(path, as_json(@fields))
}

type Reports = List<Report> where it.size <= 20

test "a report is recorded with all that it says, or else gets 400 and records nothing" (
  reports: Reports,
) {
  with_port(example_rules(), (ann, dee) => {
    (pia, _) = (licensed("pia", "first"), licensed("jo", "third"))
    job = requested(ann, deep_ship)
    assigned = send_assign(dee, job)
    set_clock("19:00")
    proper = Report { fields: [Field { name: :at, minutes_after_ten: 0 }] }
    for report in reports + [proper] {
      (status, stored) = (report.send(pia, job).status(), dee.get(job))
      if status != 200 {
        expect status == 400 and stored.body == assigned.body
        continue
      }

      for field in report.fields + report.parameters {
        expect field.name.spelled() == "at"
        expect minute_of(stored, "boarded_at") == (field.time() else moment("19:00"))
      }

      break
    }

    expect dee.get(job).text_at("status") == "underway"
  })
}

// Returns the path of a job that was assigned at 09:00 and canceled at 17:00. It's then 17:01.
fn canceled_after_a_shift(agent: TestClient, dispatcher: TestClient) -> Text {
  job = dispatched(agent, dispatcher, 480)
  set_clock("17:00")
  take_step(agent, job, "cancel")
  set_clock("17:01")
  job
}

test "a canceled job can't be reported while its pilot holds another" {
  with_port(twelve_hour_rules(), (agent, dispatcher) => {
    pia = licensed("pia", "senior")
    job = canceled_after_a_shift(agent, dispatcher)
    other = dispatched(agent, dispatcher, 60)
    for at in ["09:30", "08:00"] { expect refusal_of(pia, job, moment(at)) == "409 other_job" }
    take_step(dispatcher, other, "cancel")
    expect board_at(pia, job, moment("09:30")).status() == 200

    // Nor can the other be reported now, or for the same time once she's off.
    assigned_at = time_of(pia.get(other), "assigned_at")
    expect refusal_of(pia, other, assigned_at) == "409 other_job"
    take_step(pia, job, "finish")
    expect refusal_of(pia, other, assigned_at) == "409 needs_rest"
  })
}

test "a canceled job can't be reported once its pilot has boarded another" {
  with_port(twelve_hour_rules(), (agent, dispatcher) => {
    pia = licensed("pia", "senior")
    job = canceled_after_a_shift(agent, dispatcher)
    other = dispatched(agent, dispatcher, 60)
    for step in ["board", "finish"] {
      take_step(pia, other, step)
      expect refusal_of(pia, job, moment("09:30")) == "409 other_job"
    }
  })
}

test "a late report needs the pilot's present license, and rest as of when they boarded" {
  with_port(twelve_hour_rules(), begins: "06:00", (agent, dispatcher) => {
    pia = licensed("pia", "senior")
    earlier = dispatched(agent, dispatcher, 60)
    for step in ["board", "finish"] { take_step(pia, earlier, step) }
    set_clock("09:00")
    job = dispatched(agent, dispatcher, 60)
    set_clock("17:00")
    if each(false, true) { take_step(agent, job, "cancel") }

    // The new rules have no junior class, and keep her resting until 14:00.
    set_license(pia, "junior")
    restart_with(stricter_rules())
    expect refusal_of(pia, job, moment("08:59")) == "422 bad_time"
    expect refusal_of(pia, job, moment("13:59")) == "409 not_licensed"
    set_license(pia, "senior")
    expect refusal_of(pia, job, moment("13:59")) == "409 needs_rest"
    expect board_at(pia, job, moment("14:01")).status() == 200
  })
}

test "a late report doesn't let a clock that's set back start the pilot's rest sooner" {
  with_port(twelve_hour_rules(), begins: "08:00", (agent, dispatcher) => {
    pia = licensed("pia", "senior")
    job = dispatched(agent, dispatcher, 60)
    set_clock("12:00")
    expect board_at(pia, job, moment("09:00")).status() == 200
    set_clock("10:00")
    expect minute_of(pia.post("{job}/finish", ""), "finished_at") == moment("12:00")
  })
}

test "when a late report races with a new job, the pilot gets just one of them" {
  with_port(twelve_hour_rules(), (agent, dispatcher) => {
    pia = licensed("pia", "senior")
    (job, next) = (canceled_after_a_shift(agent, dispatcher), requested(agent))
    (report, assignment) = simulate(
      only: [],
      () => tasks.all(
        () => board_at(pia, job, moment("09:30")),
        () => send_assign(dispatcher, next),
      ),
    )
    expect (report.status(), assignment.status()) is (200, 409) | (409, 200)
    held = pia.get("/pilots").text_at("pilots.0.job")
    expect "/jobs/{held}" == if report.status() == 200 { job } else { next }
  })
}
