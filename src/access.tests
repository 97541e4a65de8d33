// Agents and pilots see only their own jobs.
import server/scenarios { TestClient, anonymous }
import server/two_worlds
import ./port_file { ten_hour_rules }
import ./scenes {
  JobForm, appointed, id_of, joined, licensed, logged_in, long_ship, moment, requested,
  send_request, set_license, take_step, with_port, with_server,
}

with scenarios

// Fails unless this person is shown the job, by its path and in each list that it belongs in, or
// else is shown it nowhere.
fn expect_shown(person: TestClient, job: Str, status: Str, agent_id: Str, is_shown: Bool) {
  if is_shown {
    expect person.get(job).text_at("status") == status
  } else {
    expect person.get(job).status() == 404
    expect person.get(job).body == person.get("/jobs/missing").body
  }

  for query in ["", "?status={status}", "?person={agent_id}"] {
    expect person.get("/jobs{query}").int_at("items.size") == if is_shown { 1 } else { 0 }
  }
}

test "at each step, a job is shown to its agent, its pilot and the port, and to nobody else" {
  with_port(ten_hour_rules(), (ann, dee) => {
    (admin, bob) = (logged_in("admin"), appointed("bob", "agent"))
    (jo, sam) = (licensed("jo", "junior"), licensed("sam", "senior"))
    job = requested(ann)

    steps = [(copy dee, "assign"), (copy jo, "board"), (copy jo, "finish")]
    taken = each(0..=steps.size)
    for (person, step) in steps[..taken] { take_step(person, job, step) }
    var status = ["open", "assigned", "underway", "finished"][taken]
    if status != "finished" and each(false, true) {
      take_step(ann, job, "cancel")
      status = "canceled"
    }

    ann_id = id_of(ann)
    expect_shown(jo, job, status, ann_id, taken > 0)
    for person in [ann, dee, admin] { expect_shown(person, job, status, ann_id, true) }
    for person in [bob, sam] { expect_shown(person, job, status, ann_id, false) }
  })
}

test "an agent who becomes a pilot no longer sees the jobs that they requested" {
  with_server(() => {
    ann = appointed("ann", "agent")
    job = requested(ann)
    set_license(ann, "senior")
    expect_shown(ann, job, "open", id_of(ann), false)
  })
}

// A job that Jo could be called for may move their forecasts, so this one is too big, or far off.
test "no reply to another agent or pilot depends on an agent's job" {
  set_time_limit(5m)
  secret = each(long_ship, JobForm { starts_at: moment("10:00", days_later: 30) })
  two_worlds.run(with_server, worlds => {
    (ann, bob, jo) =
      (appointed("ann", "agent"), appointed("bob", "agent"), licensed("jo", "junior"))
    _ = requested(bob)
    _ = worlds.secretly(
      owner: ann,
      outsiders: [bob, jo, joined("stranger"), anonymous()],
      () => send_request(ann, secret),
    )
    worlds.also_get(["/jobs?limit=1", "/jobs?status=open", "/jobs?person={id_of(ann)}"])
  })
}

test "a job that moves other people's forecasts doesn't show them whose it is, or what ship" {
  set_time_limit(5m)
  two_worlds.run(with_server, worlds => {
    (ann, cy) = (appointed("ann", "agent"), appointed("cy", "agent"))
    (bob, jo) = (appointed("bob", "agent"), licensed("jo", "junior"))
    _ = requested(bob)
    starts_at = moment("09:30", days_later: -1)  // today
    secret = worlds.secretly_either(
      owner: ann,
      outsiders: [bob, jo, joined("stranger"), anonymous()],
      () => send_request(ann, JobForm { starts_at }),
      () => send_request(cy, JobForm { ship: "Skua", length_m: 120, from: "dock", starts_at }),
    )

    (bobs, jos) = (bob.get("/forecast"), jo.get("/forecast"))
    expect bobs.int_at("jobs.0.late_minutes") == 150
    expect jos.text_at("next_call_at") == "2027-03-01T09:30:00.000Z"
    for hidden in [secret.text_at("id"), id_of(jo)] {
      expect not bobs.body.contains(hidden) and not jos.body.contains(hidden)
    }
  })
}
