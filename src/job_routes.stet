// The routes for jobs, from an agent's request to the history.
import json { Json }
import server/http { Created, Reply, Request, Response, SignedIn }
import server/members { Members }
import server/verbs { Verbs }
import ./access
import ./accounts
import ./jobs { Job, Movement, Status }
import ./licenses { Name, Ship }
import ./paging { Page, PageSize }
import ./rest { Minutes }
import ./state { database }

pub fn add_routes(edit router: http.Router<Text>) {
  router.read("GET /jobs", list)
  router.read("GET /jobs/:id", show)
  router.write("POST /jobs", request_movement)
}

data Named { id: Text, name: Text }

fn Named.of(everyone: Members, id: Str) -> Named {
  Named { id, name: accounts.name_of(everyone, id) }
}

data JobView is Json {
  id: Text,
  status: Status,
  ship: Ship,
  from: Text,
  to: Text,
  starts_at: Moment,
  expected_minutes: Int,
  agent: Named,
  requested_at: Moment,
}

fn JobView.of(everyone: Members, id: Str, job: Job) -> JobView {
  Movement { ship, from, to, starts_at, expected_minutes } = job.movement
  JobView {
    id,
    status: job.status(),
    ship,
    from,
    to,
    starts_at,
    expected_minutes,
    agent: Named.of(everyone, job.agent),
    requested_at: job.requested_at,
  }
}

// `person` is the id of an agent or a pilot.
data Wanted is http.Query { status: Status?, person: Text?, from: Text = "", limit: PageSize = 50 }

fn list(caller: SignedIn<Text>, wanted: Wanted) -> Page<JobView> {
  state = database.state()
  everyone = database.members()
  viewer = access.permit(state, caller.id, :see_jobs)
  key = (viewer.whose_jobs(wanted.person else ""), wanted.status?.name else "")
  newest_first = state.jobs.all_with_key(it => it.listing, key).reversed()
  page = newest_first.page(wanted.from, wanted.limit, (id, job) => {
    if viewer.may_see(job) { JobView.of(everyone, id, job) } else { none }
  })

  Page { items: page.items, next: page.next }
}

fn show(caller: SignedIn<Text>, id: Str) -> JobView {
  state = database.state()
  job = access.job(state, caller.id, id, :see_jobs)
  JobView.of(database.members(), id, job)
}

data NewJob is Json {
  ship: Ship,
  from: Name,
  to: Name,
  starts_at: Moment,
  expected_minutes: Minutes,
}

fn request_movement(caller: SignedIn<Text>, request: Request, new: NewJob) -> Response {
  database.write(request, caller, (state, tx) => {
    _ = access.permit(state, tx.user_id, :request_job)
    NewJob { ship, from, to, starts_at, expected_minutes } = new
    movement = Movement { ship, from, to, starts_at, expected_minutes }
    (id, job) = (tx.new_id(), Job { agent: tx.user_id, movement, requested_at: tx.now })
    state.jobs.insert(id, job)
    Created(JobView.of(tx.members, id, job)).respond()
  })
}
