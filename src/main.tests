// Tests of the whole server: who may call what, and what survives a failure.
import json
import server/access_test { Customer }
import server/request_search
import server/scenarios { Reply, TestClient, anonymous, wait }
import ./port_file { ten_hour_rules }
import ./scenes {
  JobForm, appointed, id_of, joined, licensed, line_seen_by, logged_in, requested, send_assign,
  with_port, with_server,
}

with scenarios

test "each route refuses the roles that README.md doesn't list for it" {
  with_server(() => {
    (agent, pilot) = (appointed("agent", "agent"), licensed("pilot", "senior"))
    people = [
      logged_in("admin"),
      appointed("dispatcher", "dispatcher"),
      copy agent,
      copy pilot,
      joined("stranger"),
    ]
    (job, id) = (requested(agent), id_of(pilot))
    routes: List<(Text, Text, Text, Text)> = [
      ("GET", "/people", "", "admin"),
      ("PUT", "/people/{id}/role", `{"role":"pilot","license":"junior"}`, "admin"),
      ("GET", "/rules", "", "admin dispatcher agent pilot"),
      ("GET", "/pilots", "", "admin dispatcher pilot"),
      ("PUT", "/pilots/{id}/leave", `{"on_leave":false}`, "dispatcher"),
      ("POST", "/jobs", (JobForm {}).body(), "agent"),
      ("POST", "{job}/assign", "", "dispatcher"),
      ("GET", "/jobs", "", "admin dispatcher agent pilot"),
      ("GET", "/forecast", "", "admin dispatcher agent pilot"),
      ("GET", job, "", "admin dispatcher agent pilot"),
      ("POST", "{job}/amend", `{"draft_m":7}`, "dispatcher agent"),
      ("POST", "{job}/board", "", "pilot"),
      ("POST", "{job}/finish", "", "pilot"),
      ("POST", "{job}/cancel", "", "dispatcher agent"),
    ]

    for (method, path, body, allowed) in routes {
      expect anonymous().call(method, path, body).status() == 401
      admitted = people.filter(person => person.call(method, path, body).status() != 403)
      expect admitted.map(person => person.name).join(" ") == allowed
    }
  })
}

test "anyone may ask whether the service is up" {
  with_server(() => { expect anonymous().get("/healthz").status() == 200 })
}

// A customer is a shipping agent, and the port's own people serve them all. This takes a job
// through each step, so that the generated tests below have a working request for every route.
fn set_up_customer(name: Str) -> Customer {
  password = "{name} password"
  same_again = json.object().put("old_password", password).put("password", password).finish()
  expect appointed(name, "agent").put("/me/password", same_again).status() == 200

  (agent, spare) = (logged_in(name), logged_in(name))
  (dispatcher, pilot) = (appointed("desk-{name}", "dispatcher"), licensed("pilot-{name}", "senior"))
  job = requested(agent, JobForm { ship: name })
  _ = send_assign(dispatcher, job)
  _ = agent.post("{job}/amend", `{"starts_at":"2027-03-01T11:00:00Z","draft_m":7}`)
  _ = pilot.post("{job}/board", "")
  _ = pilot.post("{job}/finish", "")
  _ = agent.post("{requested(agent)}/cancel", "")
  _ = requested(agent)
  Customer {
    people: [agent],
    staff: [logged_in("admin"), dispatcher, pilot],
    staff_only: [
      "/people/*", "/pilots/*", "/jobs/:id/assign", "/jobs/:id/board", "/jobs/:id/finish",
    ],
    leavers: [(spare, spare.new_request("POST", "/logout", ""))],
  }
}

test "each route keeps agents apart" {
  set_time_limit(5m)

  // A forecast's times may depend on other agents' jobs. access.tests checks that nothing else
  // does.
  access_test.run(with_server, set_up_customer, [:shared_reply("GET /forecast")])
}

// This sends thousands of generated requests, and fails if one breaks a rule in safeguards.stet,
// causes a panic or gets a 500.
test "no sequence of requests breaks a rule" (seed: request_search.Seed) {
  set_time_limit(5m)
  request_search.run(with_server, seed, set_up_customer)
}

fn post_once(client: TestClient, path: Str) -> Reply {
  client.with_header("idempotency-key", path).post(path, "")
}

// This runs many times, each with a crash, a power loss or a disk fault at a different point.
test "whatever fails, what was acknowledged is kept, and a retry doesn't spend a second turn" {
  with_port(ten_hour_rules(), (agent, dispatcher) => {
    for name in ["jo", "kit", "lou"] { _ = licensed(name, "junior") }
    (first, second) = (requested(agent), requested(agent))
    expect post_once(dispatcher, "{first}/assign").status() == 200

    (assigned, canceled) = simulate(() => {
      replies = (post_once(dispatcher, "{second}/assign"), post_once(agent, "{first}/cancel"))
      wait(1s)  // so that faults also meet what the server does in the background afterward
      replies
    })

    (is_assigned, is_canceled) = (
      agent.get(second).text_at("status") == "assigned",
      agent.get(first).text_at("status") == "canceled",
    )
    expect is_assigned or assigned.end is not :status(200)
    expect is_canceled or canceled.end is not :status(200)

    // A job and its pilot's turn are saved together or not at all.
    expect line_seen_by(dispatcher) == match (is_assigned, is_canceled) {
      (false, false) => "kit lou jo"
      (false, true) => "jo kit lou"
      (true, false) => "lou jo kit"
      (true, true) => "jo lou kit"
    }

    expect post_once(dispatcher, "{second}/assign").status() == 200
    expect post_once(agent, "{first}/cancel").status() == 200
    expect line_seen_by(dispatcher)
      == if is_canceled and not is_assigned { "kit lou jo" } else { "jo lou kit" }
  })
}
