import tasks
import server/scenarios { TestClient, kill, move_clock, start, wait }
import ./port_file { example_rules, ten_hour_rules }
import ./scenes {
  appointed, deep_ship, id_of, joined, licensed, logged_in, requested, set_license, set_role,
  take_step, with_port, with_server,
}

with scenarios

test "an admin gives a role and takes it away" {
  with_server(() => {
    deputy = appointed("deputy", "admin")
    listed = deputy.get("/people?limit=1")
    expect listed.text_at("items.0.name") == "admin"
    expect deputy.get("/people?from={listed.text_at("next")}").text_at("items.0.role") == "admin"

    set_role(deputy, "unassigned")
    expect deputy.get("/people").status() == 401
    expect logged_in("deputy").get("/people").status() == 403
  })
}

test "nobody chooses their own role" {
  with_server(() => {
    for person in [joined("ann"), appointed("dee", "dispatcher")] {
      expect person.put("/people/{id_of(person)}/role", `{"role":"admin"}`).status() == 403
    }

    admin = logged_in("admin")
    expect admin.put("/people/{id_of(admin)}/role", `{"role":"agent"}`).text_at("error")
      == "own_role"
    expect admin.put("/people/nobody/role", `{"role":"agent"}`).status() == 404
  })
}

test "only the role of pilot comes with a license" {
  with_port(example_rules(), (_, _) => {
    pia = licensed("pia", "first")
    appointment = `{"role":"agent","license":"first"}`
    expect logged_in("admin").put("/people/{id_of(pia)}/role", appointment).status() == 400
    expect pia.get("/me").text_at("role") == "pilot"
  })
}

test "repeating a request doesn't show what a former role could see" {
  with_port(ten_hour_rules(), (agent, dee) => {
    _ = licensed("jo", "junior")
    (path, repeating) = ("{requested(agent)}/assign", dee.with_header("idempotency-key", "1"))
    for _ in 0..2 {
      expect repeating.post(path, "").text_at("ship.name") == "Tern"
    }

    role = each("unassigned", "agent", "pilot")
    if role == "pilot" { set_license(dee, "junior") } else { set_role(dee, role) }
    if each(false, true) {
      kill()
      start([])
    }

    returning = if role == "unassigned" { logged_in("dee") } else { dee }
    repeated = returning.with_header("idempotency-key", "1").post(path, "")
    expect repeated.text_at("error") == "already_done" and not repeated.contains("Tern")
  })
}

test "a pilot who only gets a new license can still repeat a report" {
  with_port(ten_hour_rules(), (agent, dee) => {
    jo = licensed("jo", "junior")
    job = requested(agent)
    take_step(dee, job, "assign")

    repeating = jo.with_header("idempotency-key", "1")
    expect repeating.post("{job}/board", "").text_at("status") == "underway"
    set_license(jo, "senior")
    expect repeating.post("{job}/board", "").text_at("status") == "underway"
  })
}

test "ending a role ends its tokens for good, and their owner can sign in again" {
  with_port(example_rules(), (ann, dee) => {
    (pia, jo) = (licensed("pia", "first"), licensed("jo", "third"))
    job = requested(ann, deep_ship)
    stolen = logged_in("pia")
    take_step(dee, job, "assign")
    expect pia.with_header("idempotency-key", "1").post("{job}/board", "").status() == 200
    set_role(pia, "unassigned")
    set_license(logged_in("pia"), "first")

    for _ in 0..2 {
      for ended in [pia, stolen] {
        expect ended.post("{job}/finish", "").status() == 401
        expect ended.get("/me").status() == 401
        expect ended.with_header("idempotency-key", "1").post("{job}/board", "").status() == 401
      }

      expect dee.get(job).text_at("status") == "underway" and jo.get("/me").status() == 200
      kill()
      start([])
    }

    take_step(logged_in("pia"), job, "finish")
    set_license(jo, "second")
    expect jo.get("/me").status() == 200
  })
}

// The admin is the one who comes from the settings.
type Who = admin | ann

type Event =
  | sign_in(Who)
  | appoint(Who, Role, is_senior: Bool)
  | end_role(Who)
  | set_clock_back
  | crash

type Events = List<Event> where it.size <= 12

data Token { owner: Who, client: TestClient, is_ended: Bool = false }

data Office { deputy: TestClient, ids: List<Text>, tokens: List<Token> }

fn Office.undergo(edit self, event: Event) {
  match event {
    :sign_in(who) => @tokens.push(Token { owner: who, client: logged_in(who.name) })
    :appoint(who, role, is_senior) => {
      class: Name = if is_senior { "senior" } else { "junior" }
      body = json.encode(Appointment { role, license: if role is :pilot { class } else { none } })
      expect @deputy.put("/people/{@ids[Int(who)]}/role", body).status() == 200
      for edit token in @tokens {
        if token.owner == who and role is :unassigned { token.is_ended = true }
      }
    }
    :end_role(who) => @undergo(:appoint(who, :unassigned, is_senior: false))
    :set_clock_back => move_clock(-1h)
    :crash => {
      kill()
      start([])
    }
  }
}

test "a token works just until its owner's role is next set to unassigned" (events: Events) {
  with_server(() => {
    (admin, ann) = (logged_in("admin"), joined("ann"))
    var office = Office {
      deputy: appointed("deputy", "admin"),
      ids: [id_of(admin), id_of(ann)],
      tokens: [Token { owner: :admin, client: admin }, Token { owner: :ann, client: ann }],
    }

    for event in events {
      office.undergo(event)
      for token in office.tokens {
        expect token.client.get("/me").status() == if token.is_ended { 401 } else { 200 }
      }
    }
  })
}

test "a request that's still being sent doesn't outlast its token" {
  with_port(example_rules(), (ann, dee) => {
    (pia, _) = (licensed("pia", "first"), licensed("jo", "third"))
    job = requested(ann, deep_ship)

    // The admin signs in first, so that both changes are made while the body is being sent.
    (admin, role) = (logged_in("admin"), "/people/{id_of(pia)}/role")
    take_step(dee, job, "assign")
    (reply, _) = tasks.all(
      () => pia.with_slow_body(3s).post("{job}/board", `{"at":null}`),
      () => {
        wait(1s)
        for body in [`{"role":"unassigned"}`, `{"role":"pilot","license":"first"}`] {
          expect admin.put(role, body).status() == 200
        }
      },
    )
    expect dee.get(job).text_at("status") == "assigned"
    expect reply.status() == 401
  })
}
