// Compares the forecast with what happens if people really do as it assumes, a minute at a time.
import ./jobs { Cancellation }
import ./licenses { LicenseClass, Ship }
import ./rest { RestRules, WorkLimit }
import ./samples { new_job }

type Few = Int where 1 <= it <= 12
type Notice = Int where 0 <= it <= 8
type Offset = Int where -6 <= it <= 30
type Reach = Int where 0 <= it <= 90
type Who = jo | sam | sue

data Rules { rest: Few, most: Few, spare: Few, least: Few, notice: Notice }

fn Rules.port(self) -> PortRules {
  limit = WorkLimit { max_work_minutes: @most + 5, period_minutes: @most + 5 + 3 * @spare }
  PortRules {
    rest: RestRules {
      minutes_after_job: @rest,
      work_limits: [limit],
      least_job_minutes: min(@least, 4),
    },
    license_classes: [
      LicenseClass { name: "small", max_length_m: 100, max_draft_m: 7 },
      LicenseClass { name: "any" },
    ],
    notice_minutes: @notice,
  }
}

data Order { starts_in: Offset, minutes: Few, is_big: Bool }

// What may have happened before the forecast is asked for.
type Event =
  | give(Order)
  | work(Order, Who, Few)
  | board(Who, is_late: Bool)
  | finish(Who)
  | cancel(Who)
  | amend(which: Few, starts_in: Offset, is_deep: Bool)
  | leave(Who)
  | license(Who, is_small: Bool)
  | end_role(Who)
  | change_rules(Rules)
  | move_clock(Offset)

type History = List<Event> where it.size <= 14
type Orders = List<Order> where it.size <= 16

data Harbor { state: State, now: Moment, ids: List<Text> = [] }

fn Harbor.request(edit self, order: Order) -> Text {
  id = @ids.size.zero_pad(3)
  var job = Job { ..new_job(), requested_at: @now }
  job.movement.starts_at = @now + 1m * order.starts_in
  job.movement.expected_minutes = order.minutes
  if order.is_big {
    job.movement.ship = Ship { ..job.movement.ship, length_m: 200 }
  }

  @state.jobs.put(id, job)
  @ids.push(id)
  id
}

fn Harbor.job_of(self, who: Who) -> Text? { @state.pilots.get(who.name)?.job }

// A step that the rules refuse just doesn't happen.
fn Harbor.undergo(edit self, event: Event) {
  match event {
    :give(order) => {
      id = @request(order)
      dispatch.assign(edit @state, id, @now) catch _ {}
    }
    :work(order, who, minutes) => {
      for part in [Event.give(order), :board(who, false), :move_clock(minutes), :finish(who)] {
        @undergo(part)
      }
    }
    :board(who, is_late) => {
      id = @job_of(who) else return
      at = if is_late { dispatch.stored_job(@state, id).assignment?.at } else { none }
      dispatch.board(edit @state, id, @now, at) catch _ {}
    }
    :finish(who) => {
      id = @job_of(who) else return
      dispatch.finish(edit @state, id, @now) catch _ {}
    }
    :cancel(who) => {
      id = @job_of(who) else return
      dispatch.cancel(edit @state, id, Cancellation { by: "dee", at: @now }) catch _ {}
    }
    :amend(which, starts_in, is_deep) => {
      if @ids.is_empty() { return }
      (id, starts_at) = (@ids[which % @ids.size], @now + 1m * starts_in)
      dispatch.amend(
        edit @state,
        id,
        "dee",
        @now,
        starts_at,
        if is_deep { 8 } else { 6 },
      ) catch _ {}
    }
    :leave(who) => _ = @state.pilots.update(who.name, pilot => { pilot.is_on_leave = true })
    :license(who, is_small) => {
      rotation.license_pilot(edit @state, who.name, if is_small { "small" } else { "any" })
    }
    :end_role(who) => @state.roles.put(who.name, :unassigned)
    :change_rules(rules) => @state.adopt(rules.port())
    :move_clock(minutes) => @now += 1m * minutes
  }
}

fn harbor_after(rules: Rules, history: History, orders: Orders) -> Harbor {
  var harbor = Harbor { state: State.new(), now: new_job().movement.starts_at }
  harbor.state.adopt(rules.port())
  for who in Who.all {
    harbor.state.roles.put(who.name, :pilot)
    harbor.undergo(:license(who, is_small: who is :jo))
  }

  for event in history { harbor.undergo(event) }
  for order in orders { _ = harbor.request(order) }
  harbor
}

data Outcome { id: Text, due_at: Moment?, refusal: List<Standing>?, call: Call? }

fn forecast_for(harbor: Harbor, minutes: Int) -> List<Outcome> {
  entries(harbor.state, harbor.now, harbor.now + 1m * minutes).map(entry => Outcome {
    id: entry.id,
    due_at: entry.due_at,
    refusal: entry.refusal,
    call: entry.call,
  })
}

// Each minute, the pilots finish and board, and the dispatcher tries every job that's due.
fn lived_through(harbor: Harbor, minutes: Int) -> List<Outcome> {
  var state = copy harbor.state
  (notice, least) = (1m * state.port.notice_minutes, state.port.rest.least_job_minutes)
  var outcomes = harbor.ids
    .filter(id => dispatch.stored_job(state, id).status() is :open)
    .sorted_by(id => dispatch.stored_job(state, id).movement.starts_at)
    .map(id => Outcome { id, due_at: none, refusal: none, call: none })
  var turned_away = Set<Text>()

  for minute in 0..=minutes {
    now = harbor.now + 1m * minute
    for (_, pilot) in rotation.line(state) {
      id = pilot.job else continue
      job = dispatch.stored_job(state, id)
      length = 1m * max(job.movement.expected_minutes, least)
      if job.boarded_at is some(at) and now - at >= length { dispatch.finish(edit state, id, now) }
    }

    for edit outcome in outcomes {
      movement = dispatch.stored_job(state, outcome.id).movement
      if outcome.call is not none or now + notice < movement.starts_at { continue }
      outcome.due_at = outcome.due_at else now
      dispatch.assign(edit state, outcome.id, now) catch _ {
        outcome.refusal = outcome.refusal else standings.of_line(state, movement, now)
        continue
      }

      pilot = dispatch.stored_job(state, outcome.id).assignment?.pilot else panic("it's assigned")
      finishes_at = now + notice + 1m * max(movement.expected_minutes, least)
      outcome.call = Call { pilot, at: now, boards_at: now + notice, finishes_at }
    }

    for (_, pilot) in rotation.line(state) {
      id = pilot.job else continue
      job = dispatch.stored_job(state, id)
      if job.boarded_at is not none or turned_away.has(id) { continue }
      if job.assignment is some(given)
          and now - given.at >= notice
          and now >= job.movement.starts_at {
        dispatch.board(edit state, id, now) catch _ { turned_away.add(id) }
      }
    }
  }

  outcomes.filter(outcome => outcome.due_at is not none)
}

test "the forecast is what happens if all goes as it assumes" (
  rules: Rules,
  history: History,
  orders: Orders,
  minutes: Reach,
) {
  harbor = harbor_after(rules, history, orders)
  for reach in [minutes, 90] {
    expect forecast_for(harbor, reach) == lived_through(harbor, reach)
  }
}

test "looking further ahead changes no call, and no refusal" (
  rules: Rules,
  history: History,
  orders: Orders,
  minutes: Reach,
  more: Reach,
) {
  harbor = harbor_after(rules, history, orders)
  longer = forecast_for(harbor, minutes + more)
  for i, shown in forecast_for(harbor, minutes) {
    expect longer[i] == Outcome { ..shown, call: shown.call else longer[i].call }
  }
}
