// Compares the server with a chalkboard, which is written from the spec and NOTES.md and shares no
// code with it.
import json
import server/scenarios { TestClient, checkpoint, kill, move_clock, start }
import ./port_file { ten_hour_rules }
import ./scenes {
  JobForm, board_at, licensed, line_seen_by, mark_leave, requested, send_assign, take_step,
  with_port,
}

// Jo is a junior, and the others are seniors.
type Who = jo | sam | sue

// With these and the waits below, no rule is ever exactly at its limit. If one were, the answer
// would hang on the milliseconds that requests take.
table Length | minutes: Int {
  short      | 60
  medium     | 240
  long       | 470
}

table Wait | minutes: Int {
  brief    | 50
  shift    | 250
  night    | 700
}

// A job's start and draft. It's requested as neither postponed nor deep.
data Plan { is_postponed: Bool = false, is_deep: Bool = false }

type Step =
  | dispatch(is_big: Bool, length: Length)
  | report(Who)
  | cancel(Who)
  | amend(Who, Plan)
  | work(Who, Wait)
  | work_unreported(Who, Wait, is_canceled: Bool)
  | report_late(Who)
  | leave(Who)
  | wait(Wait)
  | crash

type Steps = List<Step> where it.size <= 40

// When a pilot takes a job, their name is struck through, and is written again at the bottom.
data Entry { who: Who, is_struck: Bool = false }

// A pilot went aboard without reporting it. `minute` is its place in their timesheet.
data Climb { job: Text, at: Moment, minute: Int, boarded_since: List<Text> = [] }

data Sailor {
  job: Text? = none,
  plans: List<Plan> = [],  // each that their job has had
  is_aboard: Bool = false,
  is_canceled: Bool = false,
  is_on_leave: Bool = false,
  climb: Climb? = none,        // their latest
  timesheet: List<Bool> = [],  // whether they worked, for each minute so far
}

data Chalkboard {
  entries: List<Entry>,
  sailors: List<Sailor>,
  passed_on_leave: Map<Text, List<Who>> = Map(),  // by job
}

fn Chalkboard.line(self) -> List<Who> {
  @entries.filter(entry => not entry.is_struck).map(entry => entry.who)
}

fn Chalkboard.reasons(self, who: Who, is_big: Bool, minutes: Int) -> List<Text> {
  sailor = @sailors[Int(who)]
  var reasons = List<Text>()
  if sailor.is_on_leave { reasons.push("on_leave") }
  if sailor.job is not none { reasons.push("busy") }
  if is_big and who is :jo { reasons.push("not_licensed") }

  worked = sailor.timesheet.last_items(1440 - minutes).count(busy => busy)
  if sailor.timesheet.last_items(120).has(true) or worked + minutes > 600 {
    reasons.push("needs_rest")
  }

  reasons
}

fn Chalkboard.mark_aboard(edit self, who: Who, job: Str) {
  edit sailor = @sailors[Int(who)]
  sailor.is_aboard = true
  if edit sailor.climb is some(climb) { climb.boarded_since.push(job) }
  @entries.retain(entry => entry.who != who or not entry.is_struck)
}

data Port { board: Chalkboard, agent: TestClient, dispatcher: TestClient, pilots: List<TestClient> }

fn Port.dispatch(edit self, is_big: Bool, minutes: Int) {
  job = requested(@agent, JobForm { length_m: if is_big { 151 } else { 150 }, minutes })
  reply = send_assign(@dispatcher, job)
  line = @board.line()
  at = line.find_where(each => @board.reasons(each, is_big, minutes).is_empty()) else {
    for i, each in line {
      // The server counts a spell of work only once it's over.
      if @board.sailors[Int(each)].is_aboard {
        expect reply.json_at("pilots.{i}.reasons").contains("busy")
      } else {
        expect reply.json_at("pilots.{i}.reasons")
          == json.encode(@board.reasons(each, is_big, minutes))
      }
    }

    expect @agent.get(job).text_at("status") == "open"
    return
  }

  who = line[at]
  expect reply.text_at("pilot.name") == who.name
  @board.passed_on_leave[job] =
    line[..at].filter(ahead => @board.reasons(ahead, is_big, minutes) == ["on_leave"])
  for edit entry in @board.entries {
    if entry.who == who { entry.is_struck = true }
  }

  @board.entries.push(Entry { who })
  @board.sailors[Int(who)].job = job
  @board.sailors[Int(who)].plans = [Plan {}]
}

// The pilot boards, or finishes if they're aboard.
fn Port.report(edit self, who: Who) {
  edit sailor = @board.sailors[Int(who)]
  job = sailor.job else return
  step = if sailor.is_aboard { "finish" } else { "board" }
  take_step(@pilots[Int(who)], job, step)
  if sailor.is_aboard {
    // However brief the job was, it takes rest.
    if not sailor.timesheet.is_empty() { sailor.timesheet[sailor.timesheet.size - 1] = true }
    sailor = Sailor { ..sailor, job: none, is_aboard: false, is_canceled: false }
  } else {
    @board.mark_aboard(who, job)
  }
}

fn Port.climb(edit self, who: Who) {
  edit sailor = @board.sailors[Int(who)]
  job = sailor.job else return
  if sailor.is_aboard { return }
  sailor.climb = Climb { job, at: Moment.from_ms(checkpoint().at), minute: sailor.timesheet.size }
}

// The pilot says when they went aboard, and every minute since then is work.
fn Port.report_late(edit self, who: Who) {
  edit sailor = @board.sailors[Int(who)]
  climb = sailor.climb else return
  reply = board_at(@pilots[Int(who)], climb.job, climb.at)
  if climb.boarded_since.has(climb.job) {
    expect reply.text_at("error") == "not_assigned"
    return
  }

  if (sailor.job else climb.job) != climb.job or not climb.boarded_since.is_empty() {
    expect reply.text_at("error") == "other_job"
    return
  }

  expect reply.status() == 200 and reply.text_at("boarded_at") == "{climb.at}"
  for minute in climb.minute..sailor.timesheet.size { sailor.timesheet[minute] = true }
  if sailor.job is none {
    sailor.job = climb.job
    sailor.is_canceled = true
    @board.entries.retain(entry => entry.who != who)
    @board.entries.push(Entry { who })
  }

  @board.mark_aboard(who, climb.job)
}

fn Port.cancel(edit self, who: Who) {
  edit sailor = @board.sailors[Int(who)]
  job = sailor.job else return
  expect @agent.post("{job}/cancel", "").status() == if sailor.is_canceled { 409 } else { 200 }
  if sailor.is_aboard {
    sailor.is_canceled = true
    return
  }

  sailor.job = none
  @board.entries.retain(entry => entry.who != who or entry.is_struck)
  for edit entry in @board.entries {
    if entry.who == who { entry.is_struck = false }
  }
}

// Nobody's place, job or rest changes. A deep ship is too much for a junior.
fn Port.amend(edit self, who: Who, plan: Plan) {
  edit sailor = @board.sailors[Int(who)]
  job = sailor.job else return
  body = json.object()
    .put(
      "starts_at",
      if plan.is_postponed { "2027-03-09T10:00:00Z" } else { "2027-03-01T10:00:00Z" },
    )
    .put("draft_m", if plan.is_deep { 7.75 } else { 7.25 })
  reply = @agent.post("{job}/amend", body.finish())
  if sailor.is_aboard {
    expect reply.text_at("error") == "too_late"
  } else if plan.is_deep and who is :jo {
    expect reply.text_at("error") == "not_licensed"
  } else {
    if sailor.plans.last() != plan { sailor.plans.push(plan) }
    expect reply.text_at("pilot.name") == who.name
    expect reply.body.count("old_draft_m") == sailor.plans.size - 1
  }
}

fn Port.wait(edit self, minutes: Int) {
  move_clock(1m * minutes)
  for edit sailor in @board.sailors { sailor.timesheet.grow_by(minutes, sailor.is_aboard) }
}

fn Port.run(edit self, step: Step) {
  match step {
    :dispatch(is_big, length) => @dispatch(is_big, length.minutes)
    :report(who) => @report(who)
    :cancel(who) => @cancel(who)
    :amend(who, plan) => @amend(who, plan)
    :work(who, wait) => {
      @report(who)
      @wait(wait.minutes)
      @report(who)
    }
    :work_unreported(who, wait, is_canceled) => {
      @climb(who)
      @wait(wait.minutes)
      if is_canceled { @cancel(who) }
    }
    :report_late(who) => @report_late(who)
    :leave(who) => {
      edit sailor = @board.sailors[Int(who)]
      sailor.is_on_leave = not sailor.is_on_leave
      mark_leave(@dispatcher, @pilots[Int(who)], sailor.is_on_leave)
    }
    :wait(wait) => @wait(wait.minutes)
    :crash => {
      kill()
      start([])
    }
  }
}

data ShownPilot { name: Who }
data ShownJob is json.Json { passed_on_leave: List<ShownPilot> = [] }

test "the server agrees with a chalkboard" (steps: Steps) with scenarios {
  set_time_limit(5m)
  with_port(ten_hour_rules(), (agent, dispatcher) => {
    var port = Port {
      board: Chalkboard {
        entries: Who.all.map(who => Entry { who }),
        sailors: List.filled(3, Sailor { timesheet: [false] }),
      },
      agent,
      dispatcher,
      pilots: [licensed("jo", "junior"), licensed("sam", "senior"), licensed("sue", "senior")],
    }

    // Everyone starts with a job, so that few steps are wasted.
    for _ in Who.all { port.dispatch(false, 60) }

    // At the end, everyone reports any time that's left, and is then offered a long job.
    var ending: List<Step> = []
    for who in Who.all { ending += [:report_late(who), :report(who)] }
    ending.push(:wait(:shift))
    for _ in Who.all { ending.push(:dispatch(is_big: false, length: :long)) }

    for step in steps + ending {
      port.run(step)
      expect line_seen_by(port.dispatcher) == port.board.line().map(who => who.name).join(" ")
    }

    // Whatever has happened since, each job still says whom leave alone cost it.
    for job, passed in port.board.passed_on_leave {
      shown = json.decode<ShownJob>(port.dispatcher.get(job).body).passed_on_leave
      expect shown.map(pilot => pilot.name) == passed
    }
  })
}
