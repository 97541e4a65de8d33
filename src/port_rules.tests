import json

const classes = `
  [{"name":"small","max_length_m":120,"max_draft_m":7.5,"max_gross_tonnage":10000}, {"name":"any"}]
  `

fn decode(rest: Str, license_classes: Str) -> PortRules {
  json.decode_strict<PortRules>("\{\"rest\":{rest},\"license_classes\":{license_classes}}")
}

const an_hour = `{"minutes_after_job":60,"work_limits":[]}`

test "a class covers ships up to each of its limits" {
  port = decode(an_hour, classes)
  largest = Ship { name: "Tern", length_m: 120, draft_m: 7.5, gross_tonnage: 10_000 }
  expect port.licenses("small", largest)
  expect not port.licenses("dropped", largest)
  for ship in [
    Ship { ..largest, length_m: 120.01 },
    Ship { ..largest, draft_m: 7.51 },
    Ship { ..largest, gross_tonnage: 10_001 },
  ] {
    expect not port.licenses("small", ship) and port.licenses("any", ship)
  }
}

test "rules that are incomplete or make no sense are refused" {
  expect decode(an_hour, `[{"name":"a"},{"name":"a","max_draft_m":5}]`) fails _
  expect decode(`{"minutes_after_job":60}`, classes) fails _
  expect decode(`{"minutes_after_job":0,"work_limits":[]}`, classes) fails _
  expect decode(
    `{"minutes_after_job":1,"work_limits":[{"max_work_minutes":9,"period_minutes":8}]}`,
    classes,
  ) fails _
}

fn rest_with(work_limits: Str, least_job_minutes: Str) -> Text {
  json.object()
    .put("minutes_after_job", 1)
    .raw("work_limits", work_limits)
    .raw("least_job_minutes", least_job_minutes)
    .finish()
}

test "the least length of a job is from 1 to 44,640 minutes, and within every work limit" {
  two_limits =
    `[{"max_work_minutes":90,"period_minutes":99},{"max_work_minutes":9,"period_minutes":9}]`
  (limits, most) = each((two_limits, 9), ("[]", 44_640))
  for least in [1, most] {
    expect decode(rest_with(limits, "{least}"), classes).rest.least_job_minutes == least
  }

  for least in ["0", "-1", "1.5", "{most + 1}"] {
    expect decode(rest_with(limits, least), classes) fails _
  }
}
