import ./samples { new_job, staffed }

fn pilot_of(state: State, id: Str) -> Text? { state.jobs.get(id)?.assignment?.pilot }

test "jobs go to the pilots in turn, until none is free" {
  var state = staffed()
  for id in ["1", "2", "3"] { state.jobs.put(id, new_job()) }

  assign(edit state, "1", Moment.epoch())
  expect pilot_of(state, "1") == "pia"
  expect rotation.line(state).map(entry => entry.0) == ["pat", "pia"]
  expect assign(edit state, "1", Moment.epoch()) fails :not_open

  assign(edit state, "2", Moment.epoch())
  expect pilot_of(state, "2") == "pat"
  expect assign(edit state, "3", Moment.epoch()) fails :nobody_qualifies
}

test "an amendment records both old values, unless it changes neither" {
  var state = staffed()
  state.jobs.put("1", new_job())
  (now, start) = (Moment.epoch(), new_job().movement.starts_at)

  amend(edit state, "1", "ann", now, start + 1h, none)
  amend(edit state, "1", "dee", now + 1m, none, 9)
  amend(edit state, "1", "ann", now + 2m, start + 1h, 9)
  job = stored_job(state, "1")
  expect job.movement.starts_at == start + 1h and job.movement.ship.draft_m == 9
  expect job.amendments == [
    Amendment { by: "ann", at: now, old_starts_at: start, old_draft_m: 7 },
    Amendment { by: "dee", at: now + 1m, old_starts_at: start + 1h, old_draft_m: 7 },
  ]

  cancel(edit state, "1", Cancellation { by: "ann", at: now + 3m })
  expect amend(edit state, "1", "ann", now + 4m, start, none) fails :too_late
}
