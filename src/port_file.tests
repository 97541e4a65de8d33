// The port's file, for scenes to start the server with. These types aren't the program's own, so a
// field that it renamed would be noticed, and a field that's none here is left out of the file.
import json { Json }

pub data Limit { max_work_minutes: Int, period_minutes: Int }
pub data Rest { minutes_after_job: Int, work_limits: List<Limit>, least_job_minutes: Int? = none }

pub data Class {
  name: Text,
  max_length_m: F64? = none,
  max_draft_m: F64? = none,
  max_gross_tonnage: Int? = none,
}

// `notice_minutes` is any JSON, so that a test can give one that the server has to refuse.
pub data PortFile is Json {
  rest: Rest,
  license_classes: List<Class>,
  notice_minutes: json.RawJson? = none,
}

// Two hours' rest after a job, and at most this many hours' work in a day.
fn daily_rules(hours: Int) -> PortFile {
  PortFile {
    rest: Rest {
      minutes_after_job: 120,
      work_limits: [Limit { max_work_minutes: 60 * hours, period_minutes: 1_440 }],
    },
    license_classes: [
      Class { name: "junior", max_length_m: 150, max_draft_m: 7.5 },
      Class { name: "senior" },
    ],
  }
}

pub fn ten_hour_rules() -> PortFile { daily_rules(10) }

pub fn twelve_hour_rules() -> PortFile { daily_rules(12) }

pub fn rules_with_an_hours_notice() -> PortFile { twelve_hour_rules().with_notice("60") }

// Eight hours' rest after a job, and no junior class.
pub fn stricter_rules() -> PortFile {
  ten_hour_rules().with_rest_after_job(480).with_class_renamed("junior", "cadet")
}

const example_file: Str = embed "../port-rules.json"

pub fn example_rules() -> PortFile { json.decode_strict<PortFile>(example_file) }

pub fn PortFile.with_rest_after_job(take self, minutes: Int) -> PortFile {
  @rest.minutes_after_job = minutes
  self
}

pub fn PortFile.with_least_length(take self, minutes: Int?) -> PortFile {
  @rest.least_job_minutes = minutes
  self
}

pub fn PortFile.with_notice(take self, minutes_as_json: Str) -> PortFile {
  @notice_minutes = json.decode<json.RawJson>(minutes_as_json)
  self
}

pub fn PortFile.with_class_renamed(take self, name: Str, new_name: Str) -> PortFile {
  at = @license_classes.find_where(class => class.name == name) else panic("there's no such class")
  @license_classes[at].name = new_name
  self
}

pub fn PortFile.contents(self) -> Text { json.encode(self) }
