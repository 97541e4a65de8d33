// Helpers for the tests that run the real server on a simulated network, disk and clock.
import json
import time
import server/scenarios {
  Reply, TestClient, anonymous, as_user, checkpoint, move_clock, start, write_file,
}
import ./main
import ./port_file { PortFile, ten_hour_rules }

pub fn with_server(scene: fn()) { with_rules(ten_hour_rules(), scene) }

fn with_rules(rules: PortFile, scene: fn()) {
  scenarios.run(
    main.main,
    settings: ["ADMIN_NAME=admin", "ADMIN_PASSWORD=admin password"],
    files: [("port-rules.json", rules.contents())],
    scene,
  )
}

// The scene is given Ann, an agent, and Dee, a dispatcher, and adds its own pilots by `licensed`.
// It begins at this time of day, as `moment` counts it.
pub fn with_port(rules: PortFile, begins: Str = "09:00", scene: fn(TestClient, TestClient)) {
  with_rules(rules, () => {
    (ann, dee) = (appointed("ann", "agent"), appointed("dee", "dispatcher"))
    set_clock(begins)
    scene(ann, dee)
  })
}

pub fn write_rules(rules: PortFile) { write_file("port-rules.json", rules.contents()) }

pub fn restart_with(rules: PortFile) {
  write_rules(rules)
  start([])
}

// A time such as "09:30", on a scene's second day or a later one. The first starts after 09:00.
pub fn moment(time_of_day: Str, days_later: Int = 0) -> Moment {
  (time.parse("2027-03-02T{time_of_day}:00Z") else panic("that isn't a time")) + 24h * days_later
}

pub fn time_of(reply: Reply, field: Str) -> Moment {
  time.parse(reply.text_at(field)) else panic("that isn't a time")
}

// A time in a reply, without the milliseconds that requests take.
pub fn minute_of(reply: Reply, field: Str) -> Moment { time_of(reply, field).round_down(1m) }

pub fn set_clock(time_of_day: Str) { set_clock_to(moment(time_of_day)) }

pub fn set_clock_to(at: Moment) { move_clock(at - Moment.from_ms(checkpoint().at)) }

pub fn joined(name: Str) -> TestClient {
  as_user(name).with_login(anonymous().post("/join", "name={name}&password={name}+password", :form))
}

pub fn logged_in(name: Str) -> TestClient {
  as_user(name)
    .with_login(anonymous().post("/login", "name={name}&password={name}+password", :form))
}

pub fn id_of(person: TestClient) -> Text { person.get("/me").text_at("id") }

fn appoint(person: TestClient, appointment: Str) {
  expect logged_in("admin").put("/people/{id_of(person)}/role", appointment).status() == 200
}

pub fn set_role(person: TestClient, role: Str) {
  appoint(person, json.object().put("role", role).finish())
}

// Makes this person a pilot of this class.
pub fn set_license(person: TestClient, class: Str) {
  appoint(person, json.object().put("role", "pilot").put("license", class).finish())
}

// Someone who has joined, and has been given this role.
pub fn appointed(name: Str, role: Str) -> TestClient {
  person = joined(name)
  set_role(person, role)
  person
}

// A new pilot, at the back of the line.
pub fn licensed(name: Str, class: Str) -> TestClient {
  person = joined(name)
  set_license(person, class)
  person
}

pub fn mark_leave(dispatcher: TestClient, pilot: TestClient, on_leave: Bool) {
  body = json.object().put("on_leave", on_leave).finish()
  expect dispatcher.put("/pilots/{id_of(pilot)}/leave", body).status() == 204
}

// The pilots' names, in order.
pub fn line_seen_by(viewer: TestClient) -> Text {
  line = viewer.get("/pilots")
  names = List.filled_by(line.int_at("pilots.size"), i => line.text_at("pilots.{i}.name"))
  names.join(" ")
}

// What an agent sends to request a job. Unless a test says otherwise, any class may take the ship.
pub data JobForm {
  ship: Text = "Tern",
  length_m: Int = 100,
  draft_m: F64 = 7.25,
  from: Text = "sea",
  to: Text = "berth 4",
  starts_at: Moment = moment("10:00", days_later: -1),  // on a scene's first day
  minutes: Int = 60,
}

// Ten hours' work, on a ship that's too deep for a junior or for the example's third class.
pub const deep_ship = JobForm { draft_m: 9, starts_at: moment("11:00"), minutes: 600 }

// An hour's work, on a ship that's too long for a junior.
pub const long_ship = JobForm { length_m: 200 }

pub fn JobForm.body(self) -> Text { @body_starting_at("{@starts_at}") }

// This is for a start that has to be spelled a certain way.
pub fn JobForm.body_starting_at(self, starts_at: Str) -> Text {
  ship = json.object()
    .put("name", @ship)
    .put("length_m", @length_m)
    .put("draft_m", @draft_m)
    .put("gross_tonnage", 9000)
  json
    .object()
    .object("ship", ship)
    .put("from", @from)
    .put("to", @to)
    .put("starts_at", starts_at)
    .put("expected_minutes", @minutes)
    .finish()
}

pub fn send_request(agent: TestClient, form: JobForm = JobForm {}) -> Reply {
  agent.post("/jobs", form.body())
}

// Returns the new job's path.
pub fn requested(agent: TestClient, form: JobForm = JobForm {}) -> Text {
  "/jobs/{send_request(agent, form).text_at("id")}"
}

// Asks for the job to be assigned, which may be refused.
pub fn send_assign(dispatcher: TestClient, job: Str) -> Reply {
  dispatcher.post("{job}/assign", "")
}

// `step` is "assign", "board", "finish" or "cancel", and has to be accepted.
pub fn take_step(person: TestClient, job: Str, step: Str) {
  expect person.post("{job}/{step}", "").status() == 200
}

// Returns the path of a new job, which has gone to the next pilot.
pub fn dispatched(agent: TestClient, dispatcher: TestClient, minutes: Int) -> Text {
  job = requested(agent, JobForm { minutes })
  take_step(dispatcher, job, "assign")
  job
}

// Has the pilot, who must be next, work a job of this length.
pub fn work(agent: TestClient, dispatcher: TestClient, pilot: TestClient, minutes: Int) {
  job = dispatched(agent, dispatcher, minutes)
  take_step(pilot, job, "board")
  move_clock(1m * minutes)
  take_step(pilot, job, "finish")
}

pub fn board_at(pilot: TestClient, job: Str, at: Moment) -> Reply {
  pilot.post("{job}/board", json.object().put("at", "{at}").finish())
}

pub fn move_to(person: TestClient, job: Str, starts_at: Moment) -> Reply {
  person.post("{job}/amend", json.object().put("starts_at", "{starts_at}").finish())
}
