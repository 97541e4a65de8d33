// Runs the built server, for what a simulation can't show: real sockets and files, several cores,
// and the largest requests. It starts in an empty folder, with the program's path in PROGRAM and
// its address in URL.
import exec
import io
import json { Json }
import settings
import tasks
import unix
import web

data Login is Json { name: Text, password: Text }
data Session is Json { id: Text, token: Text }
data Named is Json { id: Text }
data Amendment is Json { old_starts_at: Text }
data Job is Json { id: Text, pilot: Named?, amendments: List<Amendment>? }
data Jobs is Json { items: List<Job> }
data OldJob is Json { id: Text, status: Text, starts_at: Text }
data OldJobs is Json { items: List<OldJob> }
data Line is Json { pilots: List<Named> }
data Entry is Json { starts_at: Text, pilot: Named?, pilots: List<Named>? }
data Forecast is Json { jobs: List<Entry> }

const port_rules: [u8] = embed "../port-rules.json"

// What a build saved before there were late reports, a least length or a limit on start times. It
// has Ann, Dee and Pia, and one open job that starts in the year 10000.
const old_data = embed "old-data/"

// What the last build without forecasts saved. It has the same people, and open jobs that start in
// 2020 and 2099.
const before_forecasts = embed "before-forecasts/"

const password = "a long password"
const pilot_count = 40
const most_open_jobs = 1_000

// Starts the server, and waits until it says that it's ready.
fn start(folder: Setting = "data", memory: Setting = "4G") -> exec.Child {
  program = settings.program("PROGRAM") else panic("PROGRAM isn't set")
  options = exec.Start {
    output: :pipe,
    settings: [
      exec.EnvVar { name: "DATA", value: folder },
      exec.EnvVar { name: "STET_MEMORY", value: memory },
      exec.EnvVar { name: "ADMIN_NAME", value: "admin" },
      exec.EnvVar { name: "ADMIN_PASSWORD", value: password },
    ],
    overrides: exec.any_environment(),
  }

  :started(server) = exec.start(program, options) else panic("the server didn't start")
  if Exec.stream(server, :output)?.next() is none { panic("the server didn't start") }
  server
}

// Returns the person's id, and a client that has their token.
fn sign_in(path: Url, name: Str) -> (Text, web.Client) {
  url = settings.url("URL") else panic("URL isn't set")
  var api = web.Client { site: web.site(url) }
  session = api.post_json<Session>(path, json.encode(Login { name, password }))
  api.auth = web.bearer_from_secret(copy session.token, url)
  (session.id, api)
}

fn appoint(admin: web.Client, name: Str, appointment: Text) -> web.Client {
  (id, api) = sign_in("/join", name)
  _ = admin.request("/people/{id}/role", web.Request { method: "PUT", body: :json(appointment) })
  api
}

const last_start = "2099-12-31T23:59:59.999999Z"

fn largest_movement(starts_at: Str = last_start, minutes: Int = 720) -> Text {
  movement("🚢".repeat(100), starts_at, minutes)
}

// `name` is the ship's, and that of both places.
fn movement(name: Str, starts_at: Str = last_start, minutes: Int = 720) -> Text {
  ship = json.object()
    .put("name", name)
    .put("length_m", 458.45)
    .put("draft_m", 24.61)
    .put("gross_tonnage", Int.max_value())
  json
    .object()
    .object("ship", ship)
    .put("from", name)
    .put("to", name)
    .put("starts_at", starts_at)
    .put("expected_minutes", minutes)
    .finish()
}

fn status_of(api: web.Client, path: Url, body: web.Body) -> u16 {
  api.send(path, web.Request { method: "POST", body }).status() else panic("there was no response")
}

fn check_old_data() {
  io.make_folders("old-data")
  for (name, contents) in old_data { io.save("old-data/{name}", contents) }
  server = start("old-data")
  (_, dispatcher) = sign_in("/login", "dee")
  [job] = dispatcher.get_json<OldJobs>("/jobs").items else panic("the old job should be listed")
  if job.starts_at != "+010000-01-01T04:59:59.000Z" { panic("the old job's start has changed") }
  if not dispatcher.get_json<Forecast>("/forecast").jobs.is_empty() {
    panic("the old job isn't due")
  }

  // Its start is no longer allowed, but that doesn't stop its draft from being amended.
  amended = dispatcher.post_json<Job>("/jobs/{job.id}/amend", `{"draft_m":5}`)
  if amended.amendments?.first()?.old_starts_at != job.starts_at {
    panic("the amendment should keep the old start")
  }

  for (step, status) in [("assign", "assigned"), ("cancel", "canceled")] {
    if dispatcher.post_json<OldJob>("/jobs/{job.id}/{step}", `{}`) != (OldJob { ..job, status }) {
      panic("the old job should be {status}")
    }
  }

  _ = exec.stop(server, :term, 10s)
}

fn check_forecast_of_old_data() {
  io.make_folders("before-forecasts")
  for (name, contents) in before_forecasts { io.save("before-forecasts/{name}", contents) }
  server = start("before-forecasts")
  (_, dispatcher) = sign_in("/login", "dee")
  [job] = dispatcher.get_json<Forecast>("/forecast").jobs else panic("one old job is due")
  if job.starts_at != "2020-01-01T00:00:00.000Z" or job.pilot is none {
    panic("the overdue job should have a call")
  }

  for stored in dispatcher.get_json<Jobs>("/jobs").items {
    if stored.amendments is not none { panic("an old job has no amendments") }
    _ = dispatcher.post_json<Job>("/jobs/{stored.id}/amend", `{"starts_at":"2021-01-01T00:00:00Z"}`)
  }

  moved = dispatcher.get_json<Forecast>("/forecast").jobs
  if moved.count(entry => entry.starts_at == "2021-01-01T00:00:00.000Z") != 2 {
    panic("both old jobs should have been moved")
  }

  _ = exec.stop(server, :term, 10s)
}

// 50 pilots and 1,000 jobs that are due now, so that all but 50 wait. The pilots have no history,
// since the real clock can't give them one.
fn check_large_forecast() {
  server = start("large-forecast")
  (_, admin) = sign_in("/login", "admin")
  agent = appoint(admin, "ann", `{"role":"agent"}`)
  for i in 0..50 {
    _ = appoint(admin, "pilot{i}", `{"role":"pilot","license":"first"}`)
  }

  for i in 0..most_open_jobs {
    _ = agent.post_json<Job>("/jobs", largest_movement("2020-01-01T00:00:00Z", 1 + i % 240))
  }

  began = Clock.monotonic()
  jobs = admin.get_json<Forecast>("/forecast?hours=72").jobs
  took = Clock.monotonic() - began
  if took > 2s { panic("the forecast took {took}") }
  if jobs.size != most_open_jobs
      or jobs.count(job => job.pilots?.size == 50) != most_open_jobs - 50 {
    panic("all but 50 jobs should wait, and list every pilot")
  }

  _ = exec.stop(server, :term, 10s)
}

fn send_with_key(api: web.Client, path: Url, key: Str, body: web.Body = :empty) -> web.Response {
  request = web.Request { method: "POST", headers: [("idempotency-key", key)], body }
  :response(response) = api.send(path, request) else panic("there was no response")
  response
}

// Takes a step of the job with a key of its own, and then repeats it.
fn step_with_key(caller: web.Client, id: Str, step: Str) {
  first = send_with_key(caller, "/jobs/{id}/{step}", "{step}-{id}")
  if first.status != 200 { panic("{step} got {first.status} with a key") }
  repeated = send_with_key(caller, "/jobs/{id}/{step}", "{step}-{id}")
  if repeated.status == 200 and repeated.body == first.body { return }

  // A store that's half full doesn't keep a long reply.
  if first.body.size <= 2_000 { panic("repeating {step} should get the same reply") }
  if repeated.status != 409 or not repeated.body.contains("already_done") {
    panic("repeating {step} should say that it's done")
  }
}

fn step_without_key(caller: web.Client, id: Str, step: Str) {
  status = status_of(caller, "/jobs/{id}/{step}", :empty)
  if status != 200 { panic("{step} got {status} without a key") }
}

// An agent who is there to fill the store, and the id of their first job.
type Filler { api: web.Client, job: Text }

// Nobody can join once memory is short, so these are all made first.
fn fillers(admin: web.Client, count: Int) -> List<Filler> {
  List.filled_by(count, i => {
    api = appoint(admin, "filler{i}", `{"role":"agent"}`)
    job = api.post_json<Job>("/jobs", largest_movement()).id
    Filler { api, job }
  })
}

// Has each agent in turn make 960 writes, which is within their quotas, until one gets 507.
fn fill(agents: [Filler], write: concurrent fn(Filler, Int) -> u16) {
  for agent in agents {
    for first in 0..960 by 20 {
      if tasks.map(List.filled_by(20, i => first + i), i => write(agent, i)).has(507) { return }
    }
  }

  panic("the store should be full")
}

fn request_largest(agent: Filler, _number: Int) -> u16 {
  status_of(agent.api, "/jobs", :json(largest_movement()))
}

// This changes nothing, but the store keeps its key and its reply.
fn amend_with_key(api: web.Client, job: Str, number: Int) -> u16 {
  send_with_key(api, "/jobs/{job}/amend", "{number}", :json(`{"draft_m":24.61}`)).status
}

// Uses up the room that's kept for steps, on the stored replies of cancellations.
fn fill_with_cancellations(agents: [Filler]) {
  for agent in agents {
    loop {
      open = agent.api.get_json<Jobs>("/jobs?status=open&limit=20").items
      if open.is_empty() { break }
      replies = tasks.map(open, job => send_with_key(agent.api, "/jobs/{job.id}/cancel", job.id))
      if replies.any(reply => reply.status == 507) { return }
    }
  }

  panic("the room should be used up")
}

// The steps of ordinary jobs work when requests first get 507, and still do once no room is left.
fn check_full_store() {
  server = start("full-store", memory: "128M")
  (_, admin) = sign_in("/login", "admin")
  ann = appoint(admin, "ann", `{"role":"agent"}`)
  dee = appoint(admin, "dee", `{"role":"dispatcher"}`)
  pilots = ["pia", "jo"].map(name => appoint(admin, name, `{"role":"pilot","license":"first"}`))
  jobs = List.filled_by(4, _ => ann.post_json<Job>("/jobs", movement("Tern")).id)
  agents = fillers(admin, 50)
  fill(agents, request_largest)

  for round, pilot in pilots {
    if round == 1 { fill_with_cancellations(agents) }
    (worked, canceled) = (jobs[2 * round], jobs[2 * round + 1])
    step_with_key(dee, worked, "assign")
    for step in ["board", "finish"] { step_with_key(pilot, worked, step) }
    step_with_key(ann, canceled, "cancel")
    _ = sign_in("/login", "dee")
  }

  _ = exec.stop(server, :term, 10s)
}

// Two jobs of one size. The first is to be worked, and the other canceled.
data Trial { worked: Text, canceled: Text, has_keys: Bool }

fn amended_job(agent: web.Client, name_size: Int, amendments: Int) -> Text {
  id = agent.post_json<Job>("/jobs", movement("🚢".repeat(name_size))).id
  for draft_m in 1..=amendments {
    _ = agent.post_json<Job>("/jobs/{id}/amend", json.object().put("draft_m", draft_m).finish())
  }

  id
}

fn trials_of_every_size(agent: web.Client) -> List<Trial> {
  var trials = List<Trial>()
  for name_size in [1, 40, 100] {
    for amendments in [0, 8, 50] {
      for has_keys in [false, true] {
        trials.push(Trial {
          worked: amended_job(agent, name_size, amendments),
          canceled: amended_job(agent, name_size, amendments),
          has_keys,
        })
      }
    }
  }

  trials
}

fn Trial.take_step(self, caller: web.Client, id: Str, step: Str) {
  if @has_keys { step_with_key(caller, id, step) } else { step_without_key(caller, id, step) }
}

// Returns a pilot for each trial. The second half are behind many others, who are on leave.
fn line_up(admin: web.Client, dispatcher: web.Client, count: Int) -> List<web.Client> {
  appointment = `{"role":"pilot","license":"first"}`
  var pilots = List.filled_by(count / 2, i => appoint(admin, "pilot{i}", appointment))
  for i in 0..pilot_count {
    id = appoint(admin, "away{i}", appointment).get_json<Named>("/me").id
    leave = web.Request { method: "PUT", body: :json(`{"on_leave":true}`) }
    _ = dispatcher.request("/pilots/{id}/leave", leave)
  }

  for i in count / 2..count { pilots.push(appoint(admin, "pilot{i}", appointment)) }
  pilots
}

// The store judges a write by how much it adds, and by how many keys its caller has. Neither may
// stop a step, whatever has filled the store.
fn check_steps_of_every_size(folder: Setting, memory: Setting, is_filled_by_amendments: Bool) {
  server = start(folder, memory)
  (_, admin) = sign_in("/login", "admin")
  ann = appoint(admin, "ann", `{"role":"agent"}`)
  dee = appoint(admin, "dee", `{"role":"dispatcher"}`)
  trials = trials_of_every_size(ann) + trials_of_every_size(ann)
  pilots = line_up(admin, dee, trials.size)
  agents = fillers(admin, 30)
  for i in 0..1_000 {
    if amend_with_key(dee, agents[0].job, i) != 200 { panic("there should still be room") }
  }

  if is_filled_by_amendments {
    fill(agents, (agent, i) => amend_with_key(agent.api, agent.job, i))
  }

  fill(agents, request_largest)
  for i, trial in trials {
    trial.take_step(dee, trial.worked, "assign")
    for step in ["board", "finish"] { trial.take_step(pilots[i], trial.worked, step) }
    trial.take_step(ann, trial.canceled, "cancel")
  }

  _ = exec.stop(server, :term, 10s)
}

fn main() {
  io.save("port-rules.json", port_rules)
  check_old_data()
  check_forecast_of_old_data()
  check_large_forecast()
  check_steps_of_every_size("full-of-jobs", "32M", is_filled_by_amendments: false)
  check_steps_of_every_size("full-of-replies", "64M", is_filled_by_amendments: true)
  check_full_store()
  var server = start()
  (_, admin) = sign_in("/login", "admin")
  agent = appoint(admin, "ann", `{"role":"agent"}`)
  dispatcher = appoint(admin, "dee", `{"role":"dispatcher"}`)
  for i in 0..pilot_count {
    _ = appoint(admin, "pilot{i}", `{"role":"pilot","license":"first"}`)
  }

  line = dispatcher.get_json<Line>("/pilots")

  ids = List.filled_by(most_open_jobs, _ => agent.post_json<Job>("/jobs", largest_movement()).id)
  if status_of(agent, "/jobs", :json(largest_movement())) != 409 { panic("the quota was passed") }

  // Twice as many jobs as there are pilots, all at once.
  statuses =
    tasks.map(ids[..2 * pilot_count], id => status_of(dispatcher, "/jobs/{id}/assign", :empty))
  for expected in [200, 409] {
    if statuses.count(status => status == expected) != pilot_count {
      panic("half should get {expected}")
    }
  }

  // The newest page of jobs, each with as many amendments as it may have.
  _ = tasks.map(
    ids.last_items(200),
    id => for draft_m in 1..=50 {
      _ = agent.post_json<Job>("/jobs/{id}/amend", json.object().put("draft_m", draft_m).finish())
    },
  )

  // It's all really on the disk.
  _ = exec.stop(server, :kill, 0s)
  server = start()
  assigned = dispatcher.get_json<Jobs>("/jobs?status=assigned&limit=200").items
  if assigned.size != pilot_count
      or not line.pilots.all(pilot => assigned.any(job => job.pilot == pilot)) {
    panic("each pilot should have one job")
  }

  if dispatcher.get_json<Line>("/pilots") != line {
    panic("a whole round should leave the same order")
  }

  if agent.get_json<Jobs>("/jobs?limit=200").items.count(job => job.amendments?.size == 50) != 200 {
    panic("the largest page is short")
  }

  // On Windows, :term is a kill.
  stopped = exec.stop(server, :term, 10s)
  if stopped is not :exited(0) and Process.system() is not :windows {
    panic("the server didn't stop cleanly")
  }
}
