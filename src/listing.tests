// The history of jobs: what it shows of each, and which ones a list has.
import server/scenarios { TestClient, kill, move_clock, start }
import ./port_file { example_rules, ten_hour_rules }
import ./scenes {
  JobForm, appointed, deep_ship, id_of, licensed, logged_in, minute_of, moment, requested,
  send_assign, set_license, set_role, take_step, with_port, work,
}

with scenarios

test "the history shows what was asked for, and who took each step and when" {
  with_port(ten_hour_rules(), (agent, dispatcher) => {
    jo = licensed("jo", "junior")
    job = requested(agent, JobForm { starts_at: moment("10:00") })
    for (person, step) in [
      (copy dispatcher, "assign"),
      (copy jo, "board"),
      (dispatcher, "cancel"),
      (jo, "finish"),
    ] {
      move_clock(5m)
      take_step(person, job, step)
    }

    kill()
    start([])
    for (shown, prefix) in [(agent.get(job), ""), (agent.get("/jobs"), "items.0.")] {
      expect shown.json_at("{prefix}ship")
        == `{"name":"Tern","length_m":100.00,"draft_m":7.25,"gross_tonnage":9000}`
      for (field, text) in [
        ("from", "sea"),
        ("to", "berth 4"),
        ("agent.name", "ann"),
        ("pilot.name", "jo"),
        ("canceled_by.name", "dee"),
      ] {
        expect shown.text_at("{prefix}{field}") == text
      }

      for (field, time) in [
        ("starts_at", "10:00"),
        ("requested_at", "09:00"),
        ("assigned_at", "09:05"),
        ("boarded_at", "09:10"),
        ("canceled_at", "09:15"),
        ("finished_at", "09:20"),
      ] {
        expect minute_of(shown, "{prefix}{field}") == moment(time)
      }
    }
  })
}

test "jobs are listed newest first, a page at a time" {
  with_port(ten_hour_rules(), (ann, dispatcher) => {
    bob = appointed("bob", "agent")
    for i, agent in [ann, bob, ann] { _ = requested(agent, JobForm { minutes: i + 1 }) }

    first = dispatcher.get("/jobs?status=open&limit=2")
    expect first.int_at("items.0.expected_minutes") == 3 and first.int_at("items.size") == 2
    second = dispatcher.get("/jobs?status=open&limit=2&from={first.text_at("next")}")
    expect second.int_at("items.0.expected_minutes") == 1 and not second.contains("next")
    expect dispatcher.get("/jobs?person={id_of(bob)}").int_at("items.size") == 1
  })
}

test "a page of jobs or of people has a limit of 1 to 200" {
  with_port(example_rules(), (ann, _) => {
    _ = requested(ann, deep_ship)
    admin = logged_in("admin")
    for list in ["/jobs", "/people"] {
      for (limit, status) in [(0, 400), (1, 200), (200, 200), (201, 400)] {
        expect admin.get("{list}?limit={limit}").status() == status
      }
    }
  })
}

test "a list has just the jobs with the status and the person that were asked for" {
  with_port(ten_hour_rules(), (agent, dispatcher) => {
    jo = licensed("jo", "junior")
    _ = (licensed("kit", "junior"), licensed("lou", "junior"))

    // Each job is told apart by its minutes. Jo has 1 and 4, Kit has 2, and Lou has 3.
    work(agent, dispatcher, jo, 1)
    move_clock(2h)
    paths = [2, 3, 4, 5].map(minutes => requested(agent, JobForm { minutes }))
    for job in paths[..3] { take_step(dispatcher, job, "assign") }
    take_step(agent, paths[1], "cancel")
    take_step(jo, paths[2], "board")

    lists: List<(TestClient, Text, List<Int>)> = [
      (copy dispatcher, "", [5, 4, 3, 2, 1]),
      (copy dispatcher, "status=open", [5]),
      (copy dispatcher, "status=assigned", [2]),
      (copy dispatcher, "status=underway", [4]),
      (copy dispatcher, "status=finished", [1]),
      (copy dispatcher, "status=canceled", [3]),
      (copy dispatcher, "person={id_of(jo)}", [4, 1]),
      (copy dispatcher, "person={id_of(jo)}&status=finished", [1]),
      (agent, "status=canceled", [3]),
      (copy jo, "", [4, 1]),
      (jo, "status=open", []),
    ]

    for (viewer, query, expected) in lists {
      page = viewer.get("/jobs?{query}")
      count = page.int_at("items.size")
      expect List.filled_by(count, i => page.int_at("items.{i}.expected_minutes")) == expected
    }
  })
}

test "an agent can list the jobs that one pilot did for them, and a pilot those for one agent" {
  with_port(ten_hour_rules(), (ann, dispatcher) => {
    (bob, jo, _) = (appointed("bob", "agent"), licensed("jo", "junior"), licensed("kit", "junior"))

    // Jo does Ann's job of 1 minute and then Bob's of 3. Kit has Ann's of 2.
    work(ann, dispatcher, jo, 1)
    move_clock(2h)
    for job in [requested(ann, JobForm { minutes: 2 }), requested(bob, JobForm { minutes: 3 })] {
      take_step(dispatcher, job, "assign")
    }

    for page in [ann.get("/jobs?person={id_of(jo)}"), jo.get("/jobs?person={id_of(ann)}")] {
      expect page.int_at("items.size") == 1 and page.int_at("items.0.expected_minutes") == 1
    }
  })
}

// The rest of this file compares every list that anyone can ask for with a plain ledger of what
// happened. Ann and Bob start as agents, and Jo and Kit as pilots.
type Who = ann | bob | jo | kit

// How far a job gets.
type Progress = open | assigned | underway | finished

type Event = job(by: Who, Progress, is_canceled: Bool) | swap_role(Who)
type Events = List<Event> where it.size <= 8

data Entry { path: Text, agent: Who, pilot: Who? = none, status: Text = "open" }

data Ledger {
  dispatcher: TestClient,
  people: List<TestClient>,
  is_agent: List<Bool>,
  newest_first: List<Entry> = [],
}

fn Ledger.swap_role(edit self, who: Who) {
  person = @people[Int(who)]
  if @is_agent[Int(who)] { set_license(person, "senior") } else { set_role(person, "agent") }
  @is_agent[Int(who)] = not @is_agent[Int(who)]
}

fn Ledger.add_job(edit self, agent: Who, progress: Progress, is_canceled: Bool) {
  if not @is_agent[Int(agent)] { @swap_role(agent) }
  move_clock(3h)  // so that the pilots who are free are also rested
  var entry = Entry { path: requested(@people[Int(agent)]), agent }
  if progress is not :open {
    reply = send_assign(@dispatcher, entry.path)
    if reply.status() != 409 {
      pilot = Who.from_name(reply.text_at("pilot.name")) else panic("there are no other pilots")
      for step in ["board", "finish"].first_items(Int(progress) - 1) {
        take_step(@people[Int(pilot)], entry.path, step)
      }

      entry = Entry { ..entry, pilot, status: progress.name }
    }
  }

  if is_canceled and entry.status != "finished" {
    take_step(@dispatcher, entry.path, "cancel")
    entry.status = "canceled"
  }

  @newest_first.insert(0, entry)
}

// The paths of the jobs on all the pages of a list.
fn listed(viewer: TestClient, query: Str) -> List<Text> {
  var paths = List<Text>(), from = ""
  loop {
    page = viewer.get("/jobs?{query}&limit=2&from={from}")
    for i in 0..page.int_at("items.size") { paths.push("/jobs/{page.text_at("items.{i}.id")}") }
    if not page.contains(`"next"`) { return paths }
    from = page.text_at("next")
  }
}

// Tries each filter, and each pair of them, as someone who may see just these jobs.
fn Ledger.expect_lists(self, viewer: TestClient, visible: [Entry]) {
  var choices: List<(Text, List<Entry>)> = [("", copy visible)]
  for who in Who.all {
    theirs = visible.filter(entry => entry.agent == who or entry.pilot == who)
    choices.push((id_of(@people[Int(who)]), theirs))
  }

  for (person, theirs) in choices {
    for status in ["", "open", "assigned", "underway", "finished", "canceled"] {
      expected = theirs.filter(entry => status == "" or entry.status == status)
      expect listed(viewer, "person={person}&status={status}") == expected.map(entry => entry.path)
    }
  }
}

test "every list has just the jobs that fit its filters and its viewer" (events: Events) {
  set_time_limit(5m)
  with_port(ten_hour_rules(), (ann, dispatcher) => {
    var ledger = Ledger {
      dispatcher,
      people: [ann, appointed("bob", "agent"), licensed("jo", "senior"), licensed("kit", "senior")],
      is_agent: [true, true, false, false],
    }

    for event in events {
      match event {
        :job(by, progress, is_canceled) => ledger.add_job(by, progress, is_canceled)
        :swap_role(who) => ledger.swap_role(who)
      }
    }

    ledger.expect_lists(ledger.dispatcher, ledger.newest_first)
    for who in Who.all {
      own = ledger.newest_first.filter(entry => if ledger.is_agent[Int(who)] {
        entry.agent == who
      } else {
        entry.pilot == who
      })

      ledger.expect_lists(ledger.people[Int(who)], own)
    }
  })
}
