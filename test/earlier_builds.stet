// Opens the data that earlier builds saved, on the built server. Each folder in earlier-builds/ is
// named for what its build didn't have yet. One more is opened in src/earlier_builds.tests, which
// needs a scene's clock.
import exec
import io
import json { Json }
import web
import ./built_server { Forecast, Job, Jobs, sign_in, start }

data OldJob is Json { id: Text, status: Text, starts_at: Text }
data OldJobs is Json { items: List<OldJob> }

// What a build saved before there were late reports, a least length or a limit on start times. It
// has Ann, Dee and Pia, and one open job that starts in the year 10000.
const before_late_reports = embed "earlier-builds/before-late-reports/"

// What the last build without forecasts saved. It has the same people, and open jobs that start in
// 2020 and 2099.
const before_forecasts = embed "earlier-builds/before-forecasts/"

// Starts the server on a copy of these files, and signs in as Dee, the dispatcher.
fn open(folder: Setting, files: [(Str, [u8])]) -> (exec.Child, web.Client) {
  io.make_folders("{folder}")
  for (name, contents) in files { io.save("{folder}/{name}", contents) }
  (start(folder), sign_in("/login", "dee").1)
}

fn check_before_late_reports() {
  (server, dispatcher) = open("before-late-reports", before_late_reports)
  [job] = dispatcher.get_json<OldJobs>("/jobs").items else panic("the old job should be listed")
  if job.starts_at != "+010000-01-01T04:59:59.000Z" { panic("the old job's start has changed") }
  if not dispatcher.get_json<Forecast>("/forecast").jobs.is_empty() {
    panic("the old job isn't due")
  }

  // Its start is no longer allowed, but that doesn't stop its draft from being amended.
  amended = dispatcher.post_json<Job>("/jobs/{job.id}/amend", `{"draft_m":5}`)
  if amended.amendments?.first()?.old_starts_at != job.starts_at {
    panic("the amendment should keep the old start")
  }

  for (step, status) in [("assign", "assigned"), ("cancel", "canceled")] {
    if dispatcher.post_json<OldJob>("/jobs/{job.id}/{step}", `{}`) != (OldJob { ..job, status }) {
      panic("the old job should be {status}")
    }
  }

  _ = exec.stop(server, :term, 10s)
}

fn check_before_forecasts() {
  (server, dispatcher) = open("before-forecasts", before_forecasts)
  [job] = dispatcher.get_json<Forecast>("/forecast").jobs else panic("one old job is due")
  if job.starts_at != "2020-01-01T00:00:00.000Z" or job.pilot is none {
    panic("the overdue job should have a call")
  }

  for stored in dispatcher.get_json<Jobs>("/jobs").items {
    if stored.amendments is not none { panic("an old job has no amendments") }
    _ = dispatcher.post_json<Job>("/jobs/{stored.id}/amend", `{"starts_at":"2021-01-01T00:00:00Z"}`)
  }

  moved = dispatcher.get_json<Forecast>("/forecast").jobs
  if moved.count(entry => entry.starts_at == "2021-01-01T00:00:00.000Z") != 2 {
    panic("both old jobs should have been moved")
  }

  _ = exec.stop(server, :term, 10s)
}

fn main() {
  check_before_late_reports()
  check_before_forecasts()
}
