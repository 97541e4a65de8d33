import server/scenarios
import ./scenes { appointed, id_of, movement, requested, with_server }

with scenarios

test "an agent's request is an open job, which other agents can't see" {
  with_server(() => {
    (ann, bob, dispatcher) =
      (appointed("ann", "agent"), appointed("bob", "agent"), appointed("dee", "dispatcher"))
    job = requested(ann, 100, 60)
    for viewer in [ann, dispatcher] {
      expect viewer.get(job).text_at("status") == "open"
      expect viewer.get(job).text_at("agent.name") == "ann"
      expect viewer.get(job).json_at("ship.draft_m") == "7.25"
    }

    expect bob.get(job).status() == 404
    expect bob.get("/jobs").int_at("items.size") == 0
    expect bob.get("/jobs?person={id_of(ann)}").int_at("items.size") == 0
    expect dispatcher.post("/jobs", movement(100, 60)).status() == 403
  })
}

test "jobs are listed newest first, a page at a time" {
  with_server(() => {
    (ann, bob, dispatcher) =
      (appointed("ann", "agent"), appointed("bob", "agent"), appointed("dee", "dispatcher"))
    for i, agent in [ann, bob, ann] { _ = requested(agent, 100, i + 1) }

    first = dispatcher.get("/jobs?status=open&limit=2")
    expect first.int_at("items.0.expected_minutes") == 3 and first.int_at("items.size") == 2
    second = dispatcher.get("/jobs?status=open&limit=2&from={first.text_at("next")}")
    expect second.int_at("items.0.expected_minutes") == 1 and not second.contains("next")
    expect dispatcher.get("/jobs?person={id_of(bob)}").int_at("items.size") == 1
  })
}

test "a movement needs a real ship and a real length of time" {
  with_server(() => {
    ann = appointed("ann", "agent")
    for body in [movement(0, 60), movement(100, 0), movement(100, 60).replace("Tern", " ")] {
      expect ann.post("/jobs", body).status() == 400
    }
  })
}
