// What the port supplies. It comes from a file at startup, so that no request can change it.
import json { Json }
import settings
import ./licenses { LicenseClass, Ship }
import ./rest { RestRules }

type LicenseClasses = List<LicenseClass>
  where it.all(class => it.count(other => other.name == class.name) == 1),
    "has two classes with one name"

type NoticeMinutes = Int where 0 <= it <= 1_440

pub data PortRules is Json {
  rest: RestRules,
  license_classes: LicenseClasses,
  // The time from a pilot's call to boarding. Only the forecast uses it.
  notice_minutes: NoticeMinutes = 0,
}

// What a new store has until the file's rules are saved. Nobody is licensed under these.
pub const unset = PortRules {
  rest: RestRules { minutes_after_job: 1, work_limits: [] },
  license_classes: [],
}

pub fn load() -> PortRules {
  // allow(mass-assignment): the port sets every one of these fields.
  settings.json_file<PortRules>(settings.path("PORT_RULES") else "port-rules.json")
}

pub fn PortRules.has_class(self, name: Str) -> Bool {
  @license_classes.any(class => class.name == name)
}

// A class that the port has dropped covers nothing.
pub fn PortRules.licenses(self, license: Str, ship: Ship) -> Bool {
  claim result == any class in @license_classes { class.name == license and class.covers(ship) }

  @license_classes.any(class => class.name == license and class.covers(ship))
}
