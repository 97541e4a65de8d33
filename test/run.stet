// Runs the built server, for what a simulation can't show: real sockets and files, several cores,
// and the largest requests.
import exec
import json { Json }
import tasks
import unix
import web
import ./built_server {
  appoint, Forecast, Job, Jobs, largest_movement, Named, sign_in, start, status_of,
}

data Line is Json { pilots: List<Named> }

const pilot_count = 40
const most_open_jobs = 1_000

fn add_pilots(admin: web.Client, count: Int) {
  for i in 0..count {
    _ = appoint(admin, "pilot{i}", `{"role":"pilot","license":"first"}`)
  }
}

// 50 pilots and 1,000 jobs that are due now, so that all but 50 wait. The pilots have no history,
// since the real clock can't give them one.
fn check_large_forecast() {
  server = start("large-forecast")
  (_, admin) = sign_in("/login", "admin")
  agent = appoint(admin, "ann", `{"role":"agent"}`)
  add_pilots(admin, 50)
  for i in 0..most_open_jobs {
    _ = agent.post_json<Job>("/jobs", largest_movement("2020-01-01T00:00:00Z", 1 + i % 240))
  }

  began = Clock.monotonic()
  jobs = admin.get_json<Forecast>("/forecast?hours=72").jobs
  took = Clock.monotonic() - began
  if took > 2s { panic("the forecast took {took}") }
  if jobs.size != most_open_jobs
      or jobs.count(job => job.pilots?.size == 50) != most_open_jobs - 50 {
    panic("all but 50 jobs should wait, and list every pilot")
  }

  _ = exec.stop(server, :term, 10s)
}

// Returns the ids of the jobs that fill the agent's quota, oldest first.
fn check_quota_of_open_jobs(agent: web.Client) -> List<Text> {
  ids = List.filled_by(most_open_jobs, _ => agent.post_json<Job>("/jobs", largest_movement()).id)
  if status_of(agent, "/jobs", :json(largest_movement())) != 409 { panic("the quota was passed") }
  ids
}

// Twice as many jobs as there are pilots are assigned, all at once.
fn check_racing_assignments(dispatcher: web.Client, open_jobs: [Text]) {
  statuses = tasks.map(
    open_jobs[..2 * pilot_count],
    id => status_of(dispatcher, "/jobs/{id}/assign", :empty),
  )
  for expected in [200, 409] {
    if statuses.count(status => status == expected) != pilot_count {
      panic("half should get {expected}")
    }
  }
}

// Gives each job as many amendments as it may have.
fn amend_fully(agent: web.Client, ids: [Text]) {
  _ = tasks.map(
    ids,
    id => for draft_m in 1..=50 {
      _ = agent.post_json<Job>("/jobs/{id}/amend", json.object().put("draft_m", draft_m).finish())
    },
  )
}

// `line` is as it was before every pilot was given a job.
fn check_assignments_were_kept(dispatcher: web.Client, line: Line) {
  assigned = dispatcher.get_json<Jobs>("/jobs?status=assigned&limit=200").items
  if assigned.size != pilot_count
      or not line.pilots.all(pilot => assigned.any(job => job.pilot == pilot)) {
    panic("each pilot should have one job")
  }

  if dispatcher.get_json<Line>("/pilots") != line {
    panic("a whole round should leave the same order")
  }
}

fn check_largest_page(agent: web.Client) {
  if agent.get_json<Jobs>("/jobs?limit=200").items.count(job => job.amendments?.size == 50) != 200 {
    panic("the largest page is short")
  }
}

fn check_clean_stop(server: exec.Child) {
  // On Windows, :term is a kill.
  stopped = exec.stop(server, :term, 10s)
  if stopped is not :exited(0) and Process.system() is not :windows {
    panic("the server didn't stop cleanly")
  }
}

// These share a server, so that the crash shows that all of their writes were really on the disk.
fn check_busy_port_through_a_crash() {
  server = start()
  (_, admin) = sign_in("/login", "admin")
  agent = appoint(admin, "ann", `{"role":"agent"}`)
  dispatcher = appoint(admin, "dee", `{"role":"dispatcher"}`)
  add_pilots(admin, pilot_count)
  line = dispatcher.get_json<Line>("/pilots")

  ids = check_quota_of_open_jobs(agent)
  check_racing_assignments(dispatcher, ids)
  amend_fully(agent, ids.last_items(200))

  _ = exec.stop(server, :kill, 0s)
  restarted = start()
  check_assignments_were_kept(dispatcher, line)
  check_largest_page(agent)
  check_clean_stop(restarted)
}

fn main() {
  check_large_forecast()
  check_busy_port_through_a_crash()
}
