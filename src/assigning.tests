// Assigning jobs to the pilots in turn.
import tasks
import server/scenarios
import ./port_file { ten_hour_rules }
import ./scenes {
  JobForm, licensed, line_seen_by, long_ship, mark_leave, requested, send_assign, take_step,
  with_port,
}

with scenarios

test "a pilot who is passed over stays at the front, and the one who is taken goes to the back" {
  with_port(ten_hour_rules(), (agent, dispatcher) => {
    (jo, sam, _) = (licensed("jo", "junior"), licensed("sam", "senior"), licensed("sue", "senior"))
    job = requested(agent, long_ship)
    expect send_assign(dispatcher, job).text_at("pilot.name") == "sam"
    expect line_seen_by(dispatcher) == "jo sue sam"
    expect send_assign(dispatcher, job).text_at("error") == "not_open"

    expect sam.get("/jobs?status=assigned").int_at("items.size") == 1
    expect jo.get(job).status() == 404
  })
}

test "if nobody qualifies, the job stays open and the reply says why" {
  with_port(ten_hour_rules(), (agent, dispatcher) => {
    job = requested(agent, long_ship)
    expect send_assign(dispatcher, job).text_at("message") == "there are no pilots in the line"

    (jo, _) = (licensed("jo", "junior"), licensed("sam", "senior"))
    expect send_assign(dispatcher, requested(agent, JobForm { minutes: 601 }))
      .text_at("message")
      .contains("is longer than")

    mark_leave(dispatcher, jo, true)
    take_step(dispatcher, requested(agent), "assign")
    refused = send_assign(dispatcher, job)
    expect refused.status() == 409 and refused.text_at("error") == "nobody_qualifies"
    expect refused.json_at("pilots.0.reasons") == `["on_leave","not_licensed"]`
    expect refused.json_at("pilots.1.reasons") == `["busy"]`
    expect agent.get(job).text_at("status") == "open" and line_seen_by(dispatcher) == "jo sam"
  })
}

test "dispatchers who assign at the same time don't share a pilot or a job" {
  with_port(ten_hour_rules(), (agent, dispatcher) => {
    _ = (licensed("jo", "junior"), licensed("sam", "senior"))
    paths = List.filled_by(3, _ => requested(agent))
    replies =
      simulate(only: [], () => tasks.map_index(6, i => send_assign(dispatcher, paths[i / 2])))
    assigned = replies.filter(reply => reply.status() == 200)
    expect assigned.map(reply => reply.text_at("pilot.name")).sorted() == ["jo", "sam"]
    expect assigned[0].text_at("id") != assigned[1].text_at("id")
    expect replies.count(reply => reply.status() == 409) == 4
  })
}

// This is short, so that the simulation can try more orders than in the test above.
test "when two jobs race for the last pilot, one of them stays open" {
  with_port(ten_hour_rules(), (agent, dispatcher) => {
    _ = licensed("jo", "junior")
    paths = List.filled_by(2, _ => requested(agent))
    statuses =
      simulate(only: [], () => tasks.map(paths, job => send_assign(dispatcher, job).status()))
    expect statuses.sorted() == [200, 409]
    expect agent.get("/jobs?status=open").int_at("items.size") == 1
  })
}
