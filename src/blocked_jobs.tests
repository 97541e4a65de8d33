// The assigned jobs that a forecast warns of, since their pilots would be refused boarding.
import json { Json }
import server/scenarios { TestClient, start, write_file }
import ./scenes {
  Example, appointed, example_rules, id_of, license, logged_in, moment, requested_deep, set_clock,
  with_example_port,
}

with scenarios

// The JSON of this viewer's `blocked`, if their forecast has that field.
fn blocked_for(viewer: TestClient, query: Str = "") -> Text? {
  reply = viewer.get("/forecast{query}")
  expect reply.status() == 200
  if reply.body.contains(`"blocked"`) { reply.json_at("blocked") } else { none }
}

// The JSON that's expected for a job, which has a pilot just if it has a reason.
fn warning(dispatcher: TestClient, job: Str, reason: Str? = none) -> Text {
  shown = dispatcher.get(job)
  var fields = ["id", "ship", "starts_at"].map(name => "\"{name}\":{shown.json_at(name)}")
  if reason is some(why) {
    fields.push("\"pilot\":{shown.json_at("pilot")},\"reason\":\"{why}\"")
  }

  `{` + fields.join(",") + `}`
}

fn set_role(person: TestClient, role: Str) {
  body = json.object().put("role", role).finish()
  expect logged_in("admin").put("/people/{id_of(person)}/role", body).status() == 200
}

fn restart_with_eight_hours_rest(rules: Str) {
  longer = rules.replace(`"minutes_after_job": 120`, `"minutes_after_job": 480`)
  write_file("port-rules.json", longer)
  start([])
}

test "a job is blocked while its pilot lacks the license or the role" {
  with_example_port(example => {
    Example { ann, dee, pia, jo, job } = example
    expect dee.post("{job}/assign", "").status() == 200
    expect blocked_for(dee) is none

    expect license(pia, "third").status() == 200
    bo = appointed("bo", "agent")
    for query in ["?hours=1", "?hours=24"] {
      expect dee.get("/forecast{query}").json_at("jobs") == "[]"
      expect blocked_for(dee, query) == "[{warning(dee, job, "not_licensed")}]"
      expect blocked_for(ann, query) == "[{warning(dee, job)}]"
      for other in [bo, pia, jo] { expect blocked_for(other, query) is none }
    }

    set_role(pia, "unassigned")
    expect blocked_for(dee) == "[{warning(dee, job, "not_a_pilot")}]"
    expect license(logged_in("pia"), "first").status() == 200
    expect blocked_for(dee) is none
  })
}

test "a job is blocked if its pilot wouldn't be rested by the time of boarding" {
  with_example_port(example => {
    Example { ann, dee, pia, job, .. } = example
    expect dee.post("{job}/assign", "").status() == 200
    expect pia.post("{job}/board", "").status() == 200
    set_clock("10:00")
    expect pia.post("{job}/finish", "").status() == 200
    set_clock("12:01")
    next = requested_deep(ann, "14:00", 60)
    expect dee.post("{next}/assign", "").text_at("pilot.name") == "pia"

    restart_with_eight_hours_rest(example_rules)
    expect blocked_for(dee) == "[{warning(dee, next, "needs_rest")}]"
    later = json.object().put("starts_at", "{moment("19:00")}").finish()
    expect ann.post("{next}/amend", later).status() == 200
    expect blocked_for(dee) is none
  })
}
