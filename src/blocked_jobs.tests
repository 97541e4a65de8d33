// The assigned jobs that a forecast warns of, since their pilots would be refused boarding.
import server/scenarios { TestClient, start }
import ./port_file { example_rules, rules_with_an_hours_notice }
import ./scenes {
  JobForm, appointed, deep_ship, dispatched, licensed, logged_in, mark_leave, moment, move_to,
  requested, restart_with, send_assign, set_clock, set_clock_to, set_license, set_role, take_step,
  time_of, with_port,
}

with scenarios

// The JSON of this viewer's `blocked`, if their forecast has that field.
fn blocked_for(viewer: TestClient, query: Str = "") -> Text? {
  reply = viewer.get("/forecast{query}")
  expect reply.status() == 200
  if reply.body.contains(`"blocked"`) { reply.json_at("blocked") } else { none }
}

// The JSON that's expected for a job, which has a pilot just if it has a reason.
fn warning(dispatcher: TestClient, job: Str, reason: Str? = none) -> Text {
  shown = dispatcher.get(job)
  var fields = ["id", "ship", "starts_at"].map(name => "\"{name}\":{shown.json_at(name)}")
  if reason is some(why) {
    fields.push("\"pilot\":{shown.json_at("pilot")},\"reason\":\"{why}\"")
  }

  `{` + fields.join(",") + `}`
}

test "a job is blocked while its pilot lacks the license or the role" {
  with_port(example_rules(), (ann, dee) => {
    (pia, jo) = (licensed("pia", "first"), licensed("jo", "third"))
    job = requested(ann, deep_ship)
    take_step(dee, job, "assign")
    expect blocked_for(dee) is none

    set_license(pia, "third")
    bo = appointed("bo", "agent")
    for query in ["?hours=1", "?hours=24"] {
      expect dee.get("/forecast{query}").json_at("jobs") == "[]"
      expect blocked_for(dee, query) == "[{warning(dee, job, "not_licensed")}]"
      expect blocked_for(ann, query) == "[{warning(dee, job)}]"
      for other in [bo, pia, jo] { expect blocked_for(other, query) is none }
    }

    set_role(pia, "unassigned")
    expect blocked_for(dee) == "[{warning(dee, job, "not_a_pilot")}]"
    set_license(logged_in("pia"), "first")
    expect blocked_for(dee) is none
  })
}

test "a job is blocked if its pilot wouldn't be rested by the time of boarding" {
  with_port(example_rules(), (ann, dee) => {
    (pia, _) = (licensed("pia", "first"), licensed("jo", "third"))
    job = requested(ann, deep_ship)
    take_step(dee, job, "assign")
    take_step(pia, job, "board")
    set_clock("10:00")
    take_step(pia, job, "finish")
    set_clock("12:01")
    next = requested(ann, JobForm { ..deep_ship, starts_at: moment("14:00"), minutes: 60 })
    expect send_assign(dee, next).text_at("pilot.name") == "pia"

    restart_with(example_rules().with_rest_after_job(480))
    expect blocked_for(dee) == "[{warning(dee, next, "needs_rest")}]"
    expect move_to(ann, next, moment("19:00")).status() == 200
    expect blocked_for(dee) is none
  })
}

type Hour = Int where 16 <= it <= 19

type Event = lower_license | end_role | become_agent | go_on_leave | board | cancel | move(Hour)
type Events = List<Event> where it.size <= 3

// A job, and what happens to it or its pilot once it's assigned.
data Order { is_anns: Bool, start: Hour, events: Events }

data Held { job: Text, agent: Text, pilot: Text }

fn Held.undergo(self, dispatcher: TestClient, event: Event) {
  pilot = logged_in(@pilot)
  match event {
    :lower_license => set_license(pilot, "junior")
    :end_role => set_role(pilot, "unassigned")
    :become_agent => set_role(pilot, "agent")
    :go_on_leave => mark_leave(dispatcher, pilot, true)

    // A step that the rules refuse just doesn't happen.
    :board => _ = pilot.post("{@job}/board", "")
    :cancel => _ = dispatcher.post("{@job}/cancel", "")
    :move(hour) => _ = move_to(dispatcher, @job, moment("{hour}:15"))
  }
}

// Has the pilot really try to board, when a forecast made at `now` assumes that they will.
fn Held.refusal(self, dispatcher: TestClient, now: Moment) -> Text? {
  job = dispatcher.get(@job)
  if job.text_at("status") != "assigned" { return none }
  at = max(max(time_of(job, "starts_at"), time_of(job, "assigned_at") + 1h), now)
  set_clock_to(at)
  reply = logged_in(@pilot).post("{@job}/board", "")
  match reply.status() {
    200 => none
    403 => "not_a_pilot"
    else => reply.text_at("error")
  }
}

// Adds three pilots, who all finish a job at 10:00.
fn work_a_morning(agent: TestClient, dispatcher: TestClient) {
  set_clock("10:00")
  for name in ["pia", "jo", "max"] {
    (pilot, job) = (licensed(name, "senior"), dispatched(agent, dispatcher, 60))
    for step in ["board", "finish"] { take_step(pilot, job, step) }
  }
}

test "the forecast warns of just the boardings that are then refused, and says why" (
  orders: [Order; 3],
  assigned_at: Hour,
  asked_at: Hour,
  is_rest_longer: Bool,
) {
  set_time_limit(5m)
  with_port(rules_with_an_hours_notice(), (ann, dee) => {
    bo = appointed("bo", "agent")
    work_a_morning(ann, dee)
    set_clock("{assigned_at}:30")
    jobs = orders.map(order => {
      form = JobForm { ..deep_ship, starts_at: moment("{order.start}:15"), minutes: 60 }
      requested(if order.is_anns { ann } else { bo }, form)
    })

    // They're assigned backward, so that the line isn't in the order requested.
    var all_held = List<Held>()
    for i, job in reverse jobs {
      reply = send_assign(dee, job)
      held = Held { job, agent: reply.text_at("agent.name"), pilot: reply.text_at("pilot.name") }
      for event in orders[i].events { held.undergo(dee, event) }
      all_held.insert(0, held)
    }

    if is_rest_longer {
      restart_with(rules_with_an_hours_notice().with_rest_after_job(480))
    }

    set_clock("{asked_at}:45")
    viewers = ["dee", "admin", "ann", "bo", "pia", "jo", "max"].filter(
      name => logged_in(name).get("/me").text_at("role") != "unassigned"
    )
    seen = viewers.map(name => blocked_for(logged_in(name), "?hours=1"))

    all_held.sort_by(held => time_of(dee.get(held.job), "starts_at"))
    refused = all_held.filter_map(
      held => held.refusal(dee, moment("{asked_at}:45")).map(why => (copy held, why))
    )
    for i, name in viewers {
      expected = if name is "dee" | "admin" {
        refused.map(((held, why)) => warning(dee, held.job, why))
      } else {
        refused.filter(((held, _)) => held.agent == name).map(((held, _)) => warning(dee, held.job))
      }

      expect seen[i] == if expected.is_empty() { none } else { "[{expected.join(",")}]" }
    }
  })
}
