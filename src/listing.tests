// Compares every list of jobs that anyone can ask for with a plain ledger of what happened.
import server/scenarios { TestClient, move_clock }
import ./port_file { ten_hour_rules }
import ./scenes {
  appointed, id_of, licensed, requested, send_assign, set_license, set_role, take_step, with_port,
}

// Ann and Bob start as agents, and Jo and Kit as pilots.
type Who = ann | bob | jo | kit

// How far a job gets.
type Progress = open | assigned | underway | finished

type Event = job(by: Who, Progress, is_canceled: Bool) | swap_role(Who)
type Events = List<Event> where it.size <= 8

data Entry { path: Text, agent: Who, pilot: Who? = none, status: Text = "open" }

data Ledger {
  dispatcher: TestClient,
  people: List<TestClient>,
  is_agent: List<Bool>,
  newest_first: List<Entry> = [],
}

fn Ledger.swap_role(edit self, who: Who) {
  person = @people[Int(who)]
  if @is_agent[Int(who)] { set_license(person, "senior") } else { set_role(person, "agent") }
  @is_agent[Int(who)] = not @is_agent[Int(who)]
}

fn Ledger.add_job(edit self, agent: Who, progress: Progress, is_canceled: Bool) {
  if not @is_agent[Int(agent)] { @swap_role(agent) }
  move_clock(3h)  // so that the pilots who are free are also rested
  var entry = Entry { path: requested(@people[Int(agent)]), agent }
  if progress is not :open {
    reply = send_assign(@dispatcher, entry.path)
    if reply.status() != 409 {
      pilot = Who.from_name(reply.text_at("pilot.name")) else panic("there are no other pilots")
      for step in ["board", "finish"].first_items(Int(progress) - 1) {
        take_step(@people[Int(pilot)], entry.path, step)
      }

      entry = Entry { ..entry, pilot, status: progress.name }
    }
  }

  if is_canceled and entry.status != "finished" {
    take_step(@dispatcher, entry.path, "cancel")
    entry.status = "canceled"
  }

  @newest_first.insert(0, entry)
}

// The paths of the jobs on all the pages of a list.
fn listed(viewer: TestClient, query: Str) -> List<Text> {
  var paths = List<Text>(), from = ""
  loop {
    page = viewer.get("/jobs?{query}&limit=2&from={from}")
    for i in 0..page.int_at("items.size") { paths.push("/jobs/{page.text_at("items.{i}.id")}") }
    if not page.contains(`"next"`) { return paths }
    from = page.text_at("next")
  }
}

// Tries each filter, and each pair of them, as someone who may see just these jobs.
fn Ledger.expect_lists(self, viewer: TestClient, visible: [Entry]) {
  var choices: List<(Text, List<Entry>)> = [("", copy visible)]
  for who in Who.all {
    theirs = visible.filter(entry => entry.agent == who or entry.pilot == who)
    choices.push((id_of(@people[Int(who)]), theirs))
  }

  for (person, theirs) in choices {
    for status in ["", "open", "assigned", "underway", "finished", "canceled"] {
      expected = theirs.filter(entry => status == "" or entry.status == status)
      expect listed(viewer, "person={person}&status={status}") == expected.map(entry => entry.path)
    }
  }
}

test "every list has just the jobs that fit its filters and its viewer" (events: Events)
    with scenarios {
  set_time_limit(5m)
  with_port(ten_hour_rules(), (ann, dispatcher) => {
    var ledger = Ledger {
      dispatcher,
      people: [ann, appointed("bob", "agent"), licensed("jo", "senior"), licensed("kit", "senior")],
      is_agent: [true, true, false, false],
    }

    for event in events {
      match event {
        :job(by, progress, is_canceled) => ledger.add_job(by, progress, is_canceled)
        :swap_role(who) => ledger.swap_role(who)
      }
    }

    ledger.expect_lists(ledger.dispatcher, ledger.newest_first)
    for who in Who.all {
      own = ledger.newest_first.filter(entry => if ledger.is_agent[Int(who)] {
        entry.agent == who
      } else {
        entry.pilot == who
      })

      ledger.expect_lists(ledger.people[Int(who)], own)
    }
  })
}
