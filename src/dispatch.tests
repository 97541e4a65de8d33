import ./samples { new_job, staffed }

fn pilot_of(state: State, id: Str) -> Text? { state.jobs.get(id)?.assignment?.pilot }

test "jobs go to the pilots in turn, until none is free" {
  var state = staffed()
  for id in ["1", "2", "3"] { state.jobs.put(id, new_job()) }

  assign(edit state, "1", Moment.epoch())
  expect pilot_of(state, "1") == "pia"
  expect rotation.line(state).map(entry => entry.0) == ["pat", "pia"]
  expect assign(edit state, "1", Moment.epoch()) fails :not_open

  assign(edit state, "2", Moment.epoch())
  expect pilot_of(state, "2") == "pat"
  expect assign(edit state, "3", Moment.epoch()) fails :nobody_qualifies
}
