import server/scenarios { kill, start }
import ./scenes {
  appointed, id_of, joined, license, licensed, logged_in, requested, with_server, Example,
  with_example_port,
}

with scenarios

test "an admin gives a role and takes it away" {
  with_server(() => {
    (admin, deputy) = (logged_in("admin"), appointed("deputy", "admin"))
    listed = deputy.get("/people?limit=1")
    expect listed.text_at("items.0.name") == "admin"
    expect deputy.get("/people?from={listed.text_at("next")}").text_at("items.0.role") == "admin"

    expect admin.put("/people/{id_of(deputy)}/role", `{"role":"unassigned"}`).status() == 200
    expect deputy.get("/people").status() == 403
  })
}

test "nobody chooses their own role" {
  with_server(() => {
    for person in [joined("ann"), appointed("dee", "dispatcher")] {
      expect person.put("/people/{id_of(person)}/role", `{"role":"admin"}`).status() == 403
    }

    admin = logged_in("admin")
    expect admin.put("/people/{id_of(admin)}/role", `{"role":"agent"}`).text_at("error")
      == "own_role"
    expect admin.put("/people/nobody/role", `{"role":"agent"}`).status() == 404
  })
}

test "repeating a request doesn't show what a former role could see" {
  with_server(() => {
    (agent, dee) = (appointed("ann", "agent"), appointed("dee", "dispatcher"))
    _ = licensed("jo", "junior")
    (path, repeating) =
      ("{requested(agent, 100, 60)}/assign", dee.with_header("idempotency-key", "1"))
    for _ in 0..2 {
      expect repeating.post(path, "").text_at("ship.name") == "Tern"
    }

    role = each(`{"role":"unassigned"}`, `{"role":"agent"}`, `{"role":"pilot","license":"junior"}`)
    expect logged_in("admin").put("/people/{id_of(dee)}/role", role).status() == 200
    if each(false, true) {
      kill()
      start([])
    }

    repeated = repeating.post(path, "")
    expect repeated.text_at("error") == "already_done" and not repeated.contains("Tern")
  })
}

test "a pilot who only gets a new license can still repeat a report" {
  with_server(() => {
    (agent, dee, jo) =
      (appointed("ann", "agent"), appointed("dee", "dispatcher"), licensed("jo", "junior"))
    job = requested(agent, 100, 60)
    expect dee.post("{job}/assign", "").status() == 200

    repeating = jo.with_header("idempotency-key", "1")
    expect repeating.post("{job}/board", "").text_at("status") == "underway"
    expect license(jo, "senior").status() == 200
    expect repeating.post("{job}/board", "").text_at("status") == "underway"
  })
}

test "ending a role ends its tokens for good, and their owner can sign in again" {
  with_example_port(example => {
    Example { dee, pia, jo, job, .. } = example
    (admin, stolen, role) = (logged_in("admin"), logged_in("pia"), "/people/{id_of(pia)}/role")
    expect dee.post("{job}/assign", "").status() == 200
    expect pia.with_header("idempotency-key", "1").post("{job}/board", "").status() == 200
    for body in [`{"role":"unassigned"}`, `{"role":"pilot","license":"first"}`] {
      expect admin.put(role, body).status() == 200
    }

    for _ in 0..2 {
      for ended in [pia, stolen] {
        expect ended.post("{job}/finish", "").status() == 401
        expect ended.get("/me").status() == 401
        expect ended.with_header("idempotency-key", "1").post("{job}/board", "").status() == 401
      }

      expect dee.get(job).text_at("status") == "underway" and jo.get("/me").status() == 200
      kill()
      start([])
    }

    expect logged_in("pia").post("{job}/finish", "").status() == 200
    expect license(jo, "second").status() == 200 and jo.get("/me").status() == 200
  })
}
