{
  "rest": {
    "minutes_after_job": 120,
    "work_limits": [
      { "max_work_minutes": 720, "period_minutes": 1440 },
      { "max_work_minutes": 3600, "period_minutes": 10080 }
    ]
  },
  "license_classes": [
    { "name": "third", "max_length_m": 120, "max_draft_m": 7.5, "max_gross_tonnage": 10000 },
    { "name": "second", "max_length_m": 220, "max_draft_m": 11 },
    { "name": "first" }
  ]
}
