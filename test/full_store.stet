// Fills the built server's memory, which has no limit in a simulation.
import exec
import json
import tasks
import web
import ./built_server {
  appoint, Job, Jobs, largest_movement, Named, sign_in, start, status_of, movement,
}

fn send_with_key(api: web.Client, path: Url, key: Str, body: web.Body = :empty) -> web.Response {
  request = web.Request { method: "POST", headers: [("idempotency-key", key)], body }
  :response(response) = api.send(path, request) else panic("there was no response")
  response
}

// Takes a step of the job with a key of its own, and then repeats it.
fn step_with_key(caller: web.Client, id: Str, step: Str) {
  first = send_with_key(caller, "/jobs/{id}/{step}", "{step}-{id}")
  if first.status != 200 { panic("{step} got {first.status} with a key") }
  repeated = send_with_key(caller, "/jobs/{id}/{step}", "{step}-{id}")
  if repeated.status == 200 and repeated.body == first.body { return }

  // A store that's half full doesn't keep a long reply.
  if first.body.size <= 2_000 { panic("repeating {step} should get the same reply") }
  if repeated.status != 409 or not repeated.body.contains("already_done") {
    panic("repeating {step} should say that it's done")
  }
}

fn step_without_key(caller: web.Client, id: Str, step: Str) {
  status = status_of(caller, "/jobs/{id}/{step}", :empty)
  if status != 200 { panic("{step} got {status} without a key") }
}

// An agent who is there to fill the store, and the id of their first job.
type Filler { api: web.Client, job: Text }

// Nobody can join once memory is short, so these are all made first.
fn fillers(admin: web.Client, count: Int) -> List<Filler> {
  List.filled_by(count, i => {
    api = appoint(admin, "filler{i}", `{"role":"agent"}`)
    job = api.post_json<Job>("/jobs", largest_movement()).id
    Filler { api, job }
  })
}

// Has each agent in turn make 960 writes, which is within their quotas, until one gets 507.
fn fill(agents: [Filler], write: concurrent fn(Filler, Int) -> u16) {
  for agent in agents {
    for first in 0..960 by 20 {
      if tasks.map(List.filled_by(20, i => first + i), i => write(agent, i)).has(507) { return }
    }
  }

  panic("the store should be full")
}

fn request_largest(agent: Filler, _number: Int) -> u16 {
  status_of(agent.api, "/jobs", :json(largest_movement()))
}

// This changes nothing, but the store keeps its key and its reply.
fn amend_with_key(api: web.Client, job: Str, number: Int) -> u16 {
  send_with_key(api, "/jobs/{job}/amend", "{number}", :json(`{"draft_m":24.61}`)).status
}

// Uses up the room that's kept for steps, on the stored replies of cancellations.
fn fill_with_cancellations(agents: [Filler]) {
  for agent in agents {
    loop {
      open = agent.api.get_json<Jobs>("/jobs?status=open&limit=20").items
      if open.is_empty() { break }
      replies = tasks.map(open, job => send_with_key(agent.api, "/jobs/{job.id}/cancel", job.id))
      if replies.any(reply => reply.status == 507) { return }
    }
  }

  panic("the room should be used up")
}

// The steps of ordinary jobs work when requests first get 507, and still do once no room is left.
fn check_full_store() {
  server = start("full-store", memory: "128M")
  (_, admin) = sign_in("/login", "admin")
  ann = appoint(admin, "ann", `{"role":"agent"}`)
  dee = appoint(admin, "dee", `{"role":"dispatcher"}`)
  pilots = ["pia", "jo"].map(name => appoint(admin, name, `{"role":"pilot","license":"first"}`))
  jobs = List.filled_by(4, _ => ann.post_json<Job>("/jobs", movement("Tern")).id)
  agents = fillers(admin, 50)
  fill(agents, request_largest)

  for round, pilot in pilots {
    if round == 1 { fill_with_cancellations(agents) }
    (worked, canceled) = (jobs[2 * round], jobs[2 * round + 1])
    step_with_key(dee, worked, "assign")
    for step in ["board", "finish"] { step_with_key(pilot, worked, step) }
    step_with_key(ann, canceled, "cancel")
    _ = sign_in("/login", "dee")
  }

  _ = exec.stop(server, :term, 10s)
}

// Two jobs of one size. The first is to be worked, and the other canceled.
data Trial { worked: Text, canceled: Text, has_keys: Bool }

fn amended_job(agent: web.Client, name_size: Int, amendments: Int) -> Text {
  id = agent.post_json<Job>("/jobs", movement("🚢".repeat(name_size))).id
  for draft_m in 1..=amendments {
    _ = agent.post_json<Job>("/jobs/{id}/amend", json.object().put("draft_m", draft_m).finish())
  }

  id
}

fn trials_of_every_size(agent: web.Client) -> List<Trial> {
  var trials = List<Trial>()
  for name_size in [1, 40, 100] {
    for amendments in [0, 8, 50] {
      for has_keys in [false, true] {
        trials.push(Trial {
          worked: amended_job(agent, name_size, amendments),
          canceled: amended_job(agent, name_size, amendments),
          has_keys,
        })
      }
    }
  }

  trials
}

fn Trial.take_step(self, caller: web.Client, id: Str, step: Str) {
  if @has_keys { step_with_key(caller, id, step) } else { step_without_key(caller, id, step) }
}

// Returns a pilot for each trial. The second half are behind many others, who are on leave.
fn line_up(admin: web.Client, dispatcher: web.Client, count: Int) -> List<web.Client> {
  appointment = `{"role":"pilot","license":"first"}`
  var pilots = List.filled_by(count / 2, i => appoint(admin, "pilot{i}", appointment))
  for i in 0..40 {
    id = appoint(admin, "away{i}", appointment).get_json<Named>("/me").id
    leave = web.Request { method: "PUT", body: :json(`{"on_leave":true}`) }
    _ = dispatcher.request("/pilots/{id}/leave", leave)
  }

  for i in count / 2..count { pilots.push(appoint(admin, "pilot{i}", appointment)) }
  pilots
}

// The store judges a write by how much it adds, and by how many keys its caller has. Neither may
// stop a step, whatever has filled the store.
fn check_steps_of_every_size(folder: Setting, memory: Setting, is_filled_by_amendments: Bool) {
  server = start(folder, memory)
  (_, admin) = sign_in("/login", "admin")
  ann = appoint(admin, "ann", `{"role":"agent"}`)
  dee = appoint(admin, "dee", `{"role":"dispatcher"}`)
  trials = trials_of_every_size(ann) + trials_of_every_size(ann)
  pilots = line_up(admin, dee, trials.size)
  agents = fillers(admin, 30)
  for i in 0..1_000 {
    if amend_with_key(dee, agents[0].job, i) != 200 { panic("there should still be room") }
  }

  if is_filled_by_amendments {
    fill(agents, (agent, i) => amend_with_key(agent.api, agent.job, i))
  }

  fill(agents, request_largest)
  for i, trial in trials {
    trial.take_step(dee, trial.worked, "assign")
    for step in ["board", "finish"] { trial.take_step(pilots[i], trial.worked, step) }
    trial.take_step(ann, trial.canceled, "cancel")
  }

  _ = exec.stop(server, :term, 10s)
}

fn main() {
  check_steps_of_every_size("full-of-jobs", "32M", is_filled_by_amendments: false)
  check_steps_of_every_size("full-of-replies", "64M", is_filled_by_amendments: true)
  check_full_store()
}
