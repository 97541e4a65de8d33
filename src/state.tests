// These tests break each rule in `State.rules` on purpose. The routes never do, so nothing else
// would notice if a rule were weakened or removed.
import ./licenses { LicenseClass }

// Returns the name of the first rule that this edit breaks, or "" if it's allowed.
fn broken_rule(before: State, user_id: Str, make_edit: fn(edit State)) -> Text {
  var after = copy before, tx = saved_state.fake_tx(user_id, Moment.epoch())
  make_edit(edit after)
  saved_state.run_rules(before, after, edit tx)
  if tx.broken_rule is some(broken) { "{broken.text()}" } else { "" }
}

test "only an admin gives roles, and only to other people" {
  var before = State {}
  before.roles.put("boss", :admin)
  before.roles.put("dee", :dispatcher)
  rule = "only an admin gives roles, and only to other people"
  expect broken_rule(before, "boss", state => state.roles.put("ann", :agent)) == ""
  expect broken_rule(before, "dee", state => state.roles.put("ann", :agent)) == rule
  expect broken_rule(before, "ann", state => state.roles.put("ann", :admin)) == rule
  expect broken_rule(before, "boss", state => state.roles.put("boss", :pilot)) == rule
}

test "no caller changes the port's rules" {
  other = PortRules { ..port_rules.unset, license_classes: [LicenseClass { name: "any" }] }
  expect broken_rule(State {}, "", state => state.adopt(other)) == ""
  expect broken_rule(State {}, "boss", state => state.adopt(other))
    == "no caller changes the port's rules"
}

// A port with an admin, a dispatcher and two pilots, of whom Pia is first in line.
fn staffed() -> State {
  var state = State {}
  state.roles.put("boss", :admin)
  state.roles.put("dee", :dispatcher)
  for turn, id in ["pia", "pat"] {
    state.roles.put(id, :pilot)
    state.pilots.put(id, Pilot { license: "any", turn })
  }

  state
}

fn State.edit_pilot(edit self, id: Str, change: fn(edit Pilot)) {
  expect @pilots.update(id, change)
}

test "a pilot is never forgotten" {
  expect broken_rule(staffed(), "boss", state => state.pilots.remove("pia"))
    == "a pilot is never forgotten"
}

test "only an admin gives licenses" {
  for (user, broken) in [("boss", ""), ("dee", "only an admin gives licenses")] {
    expect broken_rule(staffed(), user, state => state.edit_pilot("pia", pilot => {
      pilot.license = "other"
    })) == broken
  }
}
