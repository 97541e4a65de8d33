// The port's least length for a job, which stops an agent from understating one.
import server/scenarios { TestClient, kill, move_clock, run_command }
import ./port_file { twelve_hour_rules }
import ./scenes {
  JobForm, board_at, dispatched, licensed, minute_of, moment, requested, restart_with, send_assign,
  set_clock, take_step, time_of, with_port, write_rules,
}

with scenarios

// The pilot works from 09:00 to 19:00, without the extra milliseconds that requests take.
fn work_ten_hours(agent: TestClient, dispatcher: TestClient, pilot: TestClient) {
  job = dispatched(agent, dispatcher, 600)
  set_clock("19:00")
  ends = time_of(agent.get(requested(agent, JobForm { minutes: 1 })), "requested_at")
  move_clock(-30s)  // The store's time stands still until the clock has caught up.
  expect board_at(pilot, job, ends - 10h).status() == 200
  expect time_of(pilot.post("{job}/finish", ""), "finished_at") == ends
}

test "a short estimate counts as the port's least length" {
  least: Int? = each(none, some(120), some(180))
  with_port(twelve_hour_rules().with_least_length(least), begins: "08:00", (agent, dispatcher) => {
    work_ten_hours(agent, dispatcher, licensed("pia", "senior"))
    set_clock("21:01")
    job = requested(agent, JobForm { minutes: 5 })
    reply = send_assign(dispatcher, job)
    expect agent.get(job).int_at("expected_minutes") == 5
    if least != 180 {
      expect reply.text_at("pilot.name") == "pia"
      return
    }

    expect reply.status() == 409 and reply.json_at("pilots.0.reasons") == `["needs_rest"]`
    rested_at = moment("07:00", days_later: 1)
    expect minute_of(reply, "pilots.0.rested_at") == rested_at
    expect minute_of(dispatcher.get("/pilots"), "pilots.0.resting_until") == rested_at
  })
}

test "the least length counts at boarding too" {
  with_port(twelve_hour_rules(), begins: "08:00", (agent, dispatcher) => {
    pia = licensed("pia", "senior")
    work_ten_hours(agent, dispatcher, pia)
    set_clock("21:01")
    job = dispatched(agent, dispatcher, 5)

    restart_with(twelve_hour_rules().with_least_length(180))
    set_clock("22:00")
    for reply in [pia.post("{job}/board", ""), board_at(pia, job, moment("21:30"))] {
      expect reply.text_at("error") == "needs_rest"
    }
  })
}

test "finished work counts at its real length" {
  with_port(twelve_hour_rules().with_least_length(600), begins: "08:00", (agent, dispatcher) => {
    pia = licensed("pia", "senior")
    job = dispatched(agent, dispatcher, 5)
    set_clock("10:00")
    expect board_at(pia, job, moment("09:00")).status() == 200
    take_step(pia, job, "finish")
    set_clock("12:01")
    take_step(dispatcher, requested(agent, JobForm { minutes: 5 }), "assign")
  })
}

test "the service starts only with a least length that a pilot could work, and shows it" {
  with_port(twelve_hour_rules(), (agent, _) => {
    expect agent.get("/rules").int_at("rest.least_job_minutes") == 1
    kill()
    for least in [0, 721] {
      write_rules(twelve_hour_rules().with_least_length(least))
      ended = run_command("")
      expect ended.exit_code == 2 and ended.stderr.contains("least_job_minutes")
    }

    restart_with(twelve_hour_rules().with_least_length(720))
    expect agent.get("/rules").int_at("rest.least_job_minutes") == 720
  })
}
