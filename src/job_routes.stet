// The routes for jobs, from an agent's request to the history.
import error
import json { Json }
import server/http { Created, Request, Response, SignedIn }
import server/members { Members }
import server/verbs { Verbs }
import ./access { Action, Viewer }
import ./dispatch
import ./job_view { JobView }
import ./jobs { Cancellation, is_allowed_start, Job, Movement, Status }
import ./licenses { Meters, Name, Ship }
import ./paging { Page, PageSize }
import ./refusals { NoPilot }
import ./rest { Minutes }
import ./spare_room { has_room_to_spare, no_room }
import ./state { database, listing_key, State }

pub fn add_routes(edit router: http.Router<Text>) {
  router.read("GET /jobs", list)
  router.read("GET /jobs/:id", show)
  router.write("POST /jobs", request_movement)
  router.write("POST /jobs/:id/assign", assign)
  router.write("POST /jobs/:id/board", board)
  router.write("POST /jobs/:id/finish", finish)
  router.write("POST /jobs/:id/cancel", cancel)
  router.write("POST /jobs/:id/amend", amend)
}

// `person` is the id of an agent or a pilot.
data Wanted is http.Query { status: Status?, person: Text?, from: Text = "", limit: PageSize = 50 }

fn list(caller: SignedIn<Text>, wanted: Wanted) -> Page<JobView> {
  state = database.state()
  everyone = database.members()
  viewer = access.permit(state, caller.id, :see_jobs)
  key = listing_key(viewer.whose_jobs(), wanted.person else "", wanted.status?.name else "")
  newest_first = state.jobs.all_with_key(it => it.listing, key).reversed()

  // A job's size is bounded, and the usual limit on bytes would cut a page of amended jobs short.
  page = newest_first.page(wanted.from, wanted.limit, max_bytes: Int.max_value(), (id, job) => {
    if viewer.may_see(job) { JobView.of(viewer, everyone, id, job) } else { none }
  })

  Page { items: page.items, next: page.next }
}

fn show(caller: SignedIn<Text>, id: Str) -> JobView {
  state = database.state()
  viewer = access.permit(state, caller.id, :see_jobs)
  job = viewer.job(state, id)
  JobView.of(viewer, database.members(), id, job)
}

type StartTime = Moment where is_allowed_start(it), "must be in the years 2000 to 2099, in UTC"

data NewJob is Json {
  ship: Ship,
  from: Name,
  to: Name,
  starts_at: StartTime,
  expected_minutes: Minutes,
}

fn request_movement(caller: SignedIn<Text>, request: Request, new: NewJob) -> Response {
  has_room = has_room_to_spare()
  database.write(request, caller, (state, tx) => {
    viewer = access.permit(state, tx.user_id, :request_job)

    // Lack of room is a handler's last refusal. Unlike an amendment, a request has none that comes
    // from making the change, and its quotas are checked only once the handler has returned.
    if not has_room { fail no_room() }
    NewJob { ship, from, to, starts_at, expected_minutes } = new
    movement = Movement { ship, from, to, starts_at, expected_minutes }
    (id, job) = (tx.new_id(), Job { agent: tx.user_id, movement, requested_at: tx.now })
    state.jobs.insert(id, job)
    Created(JobView.of(viewer, tx.members, id, job)).respond()
  })
}

// The steps of a job, which even a full store takes. A late report of boarding gives its time.
type Step = assign | board(at: Moment?) | finish | cancel

fn Step.action(self) -> Action {
  match self {
    :assign => :assign_job
    :board(_) | :finish => :report_job
    :cancel => :cancel_job
  }
}

fn Step.apply(self, edit state: State, id: Str, by: Str, now: Moment) {
  match self {
    :assign => dispatch.assign(edit state, id, now)
    :board(at) => dispatch.board(edit state, id, now, at)
    :finish => dispatch.finish(edit state, id, now)
    :cancel => dispatch.cancel(edit state, id, Cancellation { by, at: now })
  }
}

fn take_step(caller: SignedIn<Text>, request: Request, id: Str, step: Step) -> Response {
  database.write(request, caller, (state, tx) => {
    viewer = access.permit(state, tx.user_id, step.action())
    job = viewer.job(state, id)
    tx.allow_when_full()
    step.apply(edit state, id, tx.user_id, tx.now) catch refusal {
      if refusal is not :nobody_qualifies { fail refusal.to_error() }
      return http.json(409, json.encode(NoPilot.of(state, tx.members, job.movement, tx.now)))
    }

    job_response(viewer, state, tx.members, id)
  })
}

// This has no body, so there's no way to name a pilot or to waive a rule.
fn assign(caller: SignedIn<Text>, request: Request, id: Str) -> Response {
  take_step(caller, request, id, :assign)
}

data Boarding is Json { at: Moment? }

fn board(
  caller: SignedIn<Text>,
  request: Request,
  id: Str,
  body: http.Body,
  boarding: http.Later<Boarding>,
) -> Response {
  // If a misplaced time were ignored, the pilot would board now, and lose their hours for good.
  if request.target().cut('?').1 is some(query) and not query.is_empty() {
    fail error.bad_request("a report of boarding takes no query, so send `at` in its body")
  }

  at = if body.bytes.trim().is_empty() { none } else { boarding.read().at }
  take_step(caller, request, id, :board(at))
}

fn finish(caller: SignedIn<Text>, request: Request, id: Str) -> Response {
  take_step(caller, request, id, :finish)
}

fn cancel(caller: SignedIn<Text>, request: Request, id: Str) -> Response {
  take_step(caller, request, id, :cancel)
}

data Changes is Json { starts_at: StartTime?, draft_m: Meters? }
  where starts_at is not none or draft_m is not none, "must have starts_at, draft_m or both"

fn amend(caller: SignedIn<Text>, request: Request, id: Str, changes: Changes) -> Response {
  has_room = has_room_to_spare()
  database.write(request, caller, (state, tx) => {
    viewer = access.permit(state, tx.user_id, :amend_job)
    _ = viewer.job(state, id)
    Changes { starts_at, draft_m } = changes
    dispatch.amend(edit state, id, tx.user_id, tx.now, starts_at, draft_m) catch refusal {
      fail refusal.to_error()
    }

    // This follows the change, so that the refusals above come first. Failing discards the change.
    if not has_room { fail no_room() }
    job_response(viewer, state, tx.members, id)
  })
}

fn job_response(viewer: Viewer, state: State, everyone: Members, id: Str) -> Response {
  proved require state.jobs.row(id) is some(job) and viewer.is_entitled_to(job)

  http.json_of(200, JobView.of(viewer, everyone, id, dispatch.stored_job(state, id)))
}
