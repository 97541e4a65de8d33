// The route for the forecast, and what each role is shown of it.
import json { Json }
import server/http { Request, Response, SignedIn }
import server/members { Members }
import server/verbs { Verbs }
import ./access { Viewer }
import ./accounts { Named }
import ./blocked_jobs { Blocked, BlockReason }
import ./forecast { Entry }
import ./jobs { Movement }
import ./licenses { Ship }
import ./standings { StandingView }
import ./state { database }

pub fn add_routes(edit router: http.Router<Text>) {
  // A long forecast gives way to other requests, where it would otherwise be stopped for them.
  router.with(http.Options { slow: :finish }, group => { group.read("GET /forecast", show) })
}

data EntryView {
  id: Text,
  ship: Ship,
  starts_at: Moment,
  due_at: Moment,
  pilot: Named?,
  call_at: Moment?,
  boards_at: Moment?,
  finishes_at: Moment?,
  late_minutes: Int?,
  pilots: List<StandingView>?,
}

fn EntryView.of(viewer: Viewer, everyone: Members, entry: Entry) -> EntryView {
  proved require viewer.is_entitled_to(entry.job)

  claim result.id == entry.id
    and result.ship == entry.job.movement.ship
    and result.starts_at == entry.job.movement.starts_at
    and result.due_at == entry.due_at
  claim result.call_at == entry.call?.at
    and result.boards_at == entry.call?.boards_at
    and result.finishes_at == entry.call?.finishes_at

  // Only the port's own people are told of any pilot.
  claim if viewer.has_role(:dispatcher) or viewer.has_role(:admin) {
    result.pilot?.id == entry.call?.pilot
      and if entry.refusal is some(line) {
        result.pilots == standings.with_names(everyone, line)
      } else {
        result.pilots is none
      }
  } else {
    result.pilot is none and result.pilots is none
  }

  movement = entry.job.movement
  var view = EntryView {
    id: entry.id,
    ship: movement.ship,
    starts_at: movement.starts_at,
    due_at: entry.due_at,
    pilot: none,
    call_at: entry.call?.at,
    boards_at: entry.call?.boards_at,
    finishes_at: entry.call?.finishes_at,
    late_minutes: entry.call.map(call => (call.boards_at - movement.starts_at) / 1m),
    pilots: none,
  }

  if viewer.sees_forecast_pilots() {
    view.pilot = entry.call.map(call => Named.of(everyone, call.pilot))
    view.pilots = entry.refusal.map(line => standings.with_names(everyone, line))
  }

  view
}

data BlockedView { id: Text, ship: Ship, starts_at: Moment, pilot: Named?, reason: BlockReason? }

fn BlockedView.of(viewer: Viewer, everyone: Members, blocked: Blocked) -> BlockedView {
  proved require viewer.is_entitled_to(blocked.job)

  claim result.id == blocked.id
    and result.ship == blocked.job.movement.ship
    and result.starts_at == blocked.job.movement.starts_at
  claim if viewer.has_role(:dispatcher) or viewer.has_role(:admin) {
    result.pilot?.id == blocked.pilot and result.reason == blocked.reason
  } else {
    result.pilot is none and result.reason is none
  }

  Movement { ship, starts_at, .. } = blocked.job.movement
  var view = BlockedView { id: blocked.id, ship, starts_at, pilot: none, reason: none }
  if viewer.sees_forecast_pilots() {
    view.pilot = Named.of(everyone, blocked.pilot)
    view.reason = blocked.reason
  }

  view
}

data ForecastView is Json {
  as_of: Moment,
  until: Moment,
  jobs: List<EntryView>? = none,
  blocked: List<BlockedView>? = none,
  next_call_at: Moment? = none,
}

fn ForecastView.of(
  viewer: Viewer,
  everyone: Members,
  entries: [Entry],
  all_blocked: [Blocked],
  as_of: Moment,
  until: Moment,
) -> ForecastView {
  claim (result.jobs is none) == viewer.has_role(:pilot)
  claim if result.jobs is some(shown) {
    every view in shown {
      any entry in entries {
        viewer.is_entitled_to(entry.job) and view == EntryView.of(viewer, everyone, entry)
      }
    }
  }

  claim if result.jobs is some(shown) {
    shown.size == entries.count(entry => viewer.is_entitled_to(entry.job))
  }

  claim if result.blocked is some(shown) {
    not viewer.has_role(:pilot) and every view in shown {
      any found in all_blocked {
        viewer.is_entitled_to(found.job) and view == BlockedView.of(viewer, everyone, found)
      }
    }
  }

  // A pilot is shown one of their own calls, and has none before it.
  claim if result.next_call_at is some(at) {
    any entry in entries {
      entry.call is some(call) and call.pilot == viewer.id and call.at == at
    }
  }

  claim every entry in entries {
    if viewer.has_role(:pilot) and entry.call is some(call) and call.pilot == viewer.id {
      result.next_call_at is some(at) and at <= call.at
    }
  }

  if viewer.sees_only_next_call() {
    calls = entries.filter_map(entry => entry.call).filter(call => call.pilot == viewer.id)
    return ForecastView { as_of, until, next_call_at: calls.map(call => call.at).min() }
  }

  var jobs = List<EntryView>()
  for entry in entries {
    if viewer.may_see(entry.job) { jobs.push(EntryView.of(viewer, everyone, entry)) }
  }

  var blocked = List<BlockedView>()
  for found in all_blocked {
    if viewer.may_see(found.job) { blocked.push(BlockedView.of(viewer, everyone, found)) }
  }

  ForecastView { as_of, until, jobs, blocked: if blocked.is_empty() { none } else { blocked } }
}

type Hours = Int where 1 <= it <= 72

data Wanted is http.Query { hours: Hours = 24 }

fn show(caller: SignedIn<Text>, request: Request, wanted: Wanted) -> Response {
  state = database.state()
  viewer = access.permit(state, caller.id, :see_forecast)
  everyone = database.members()
  now = Clock.now().round_down(1ms)  // as a real step's time is
  until = now + 1h * wanted.hours
  request.compute(() => {
    entries = forecast.entries(state, now, until)
    blocked = blocked_jobs.all(state, now)
    http.json_of(200, ForecastView.of(viewer, everyone, entries, blocked, now, until))
  })
}
