// Runs the built server, for what a simulation can't show: real sockets and files, several cores,
// and the largest requests.
import exec
import json { Json }
import tasks
import unix
import ./built_server {
  appoint, Forecast, Job, Jobs, largest_movement, Named, sign_in, start, status_of,
}

data Line is Json { pilots: List<Named> }

const pilot_count = 40
const most_open_jobs = 1_000

// 50 pilots and 1,000 jobs that are due now, so that all but 50 wait. The pilots have no history,
// since the real clock can't give them one.
fn check_large_forecast() {
  server = start("large-forecast")
  (_, admin) = sign_in("/login", "admin")
  agent = appoint(admin, "ann", `{"role":"agent"}`)
  for i in 0..50 {
    _ = appoint(admin, "pilot{i}", `{"role":"pilot","license":"first"}`)
  }

  for i in 0..most_open_jobs {
    _ = agent.post_json<Job>("/jobs", largest_movement("2020-01-01T00:00:00Z", 1 + i % 240))
  }

  began = Clock.monotonic()
  jobs = admin.get_json<Forecast>("/forecast?hours=72").jobs
  took = Clock.monotonic() - began
  if took > 2s { panic("the forecast took {took}") }
  if jobs.size != most_open_jobs
      or jobs.count(job => job.pilots?.size == 50) != most_open_jobs - 50 {
    panic("all but 50 jobs should wait, and list every pilot")
  }

  _ = exec.stop(server, :term, 10s)
}

fn main() {
  check_large_forecast()
  var server = start()
  (_, admin) = sign_in("/login", "admin")
  agent = appoint(admin, "ann", `{"role":"agent"}`)
  dispatcher = appoint(admin, "dee", `{"role":"dispatcher"}`)
  for i in 0..pilot_count {
    _ = appoint(admin, "pilot{i}", `{"role":"pilot","license":"first"}`)
  }

  line = dispatcher.get_json<Line>("/pilots")

  ids = List.filled_by(most_open_jobs, _ => agent.post_json<Job>("/jobs", largest_movement()).id)
  if status_of(agent, "/jobs", :json(largest_movement())) != 409 { panic("the quota was passed") }

  // Twice as many jobs as there are pilots, all at once.
  statuses =
    tasks.map(ids[..2 * pilot_count], id => status_of(dispatcher, "/jobs/{id}/assign", :empty))
  for expected in [200, 409] {
    if statuses.count(status => status == expected) != pilot_count {
      panic("half should get {expected}")
    }
  }

  // The newest page of jobs, each with as many amendments as it may have.
  _ = tasks.map(
    ids.last_items(200),
    id => for draft_m in 1..=50 {
      _ = agent.post_json<Job>("/jobs/{id}/amend", json.object().put("draft_m", draft_m).finish())
    },
  )

  // It's all really on the disk.
  _ = exec.stop(server, :kill, 0s)
  server = start()
  assigned = dispatcher.get_json<Jobs>("/jobs?status=assigned&limit=200").items
  if assigned.size != pilot_count
      or not line.pilots.all(pilot => assigned.any(job => job.pilot == pilot)) {
    panic("each pilot should have one job")
  }

  if dispatcher.get_json<Line>("/pilots") != line {
    panic("a whole round should leave the same order")
  }

  if agent.get_json<Jobs>("/jobs?limit=200").items.count(job => job.amendments?.size == 50) != 200 {
    panic("the largest page is short")
  }

  // On Windows, :term is a kill.
  stopped = exec.stop(server, :term, 10s)
  if stopped is not :exited(0) and Process.system() is not :windows {
    panic("the server didn't stop cleanly")
  }
}
