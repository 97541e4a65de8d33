// Helpers for the tests that run the real server on a simulated network, disk and clock.
import json
import server/scenarios { TestClient, anonymous, as_user }
import ./main

pub fn with_server(scene: fn()) {
  scenarios.run(main.main, settings: ["ADMIN_NAME=admin", "ADMIN_PASSWORD=admin password"], scene)
}

pub fn joined(name: Str) -> TestClient {
  as_user(name).with_login(anonymous().post("/join", "name={name}&password={name}+password", :form))
}

pub fn logged_in(name: Str) -> TestClient {
  as_user(name)
    .with_login(anonymous().post("/login", "name={name}&password={name}+password", :form))
}

pub fn id_of(person: TestClient) -> Text { person.get("/me").text_at("id") }

// Someone who has joined, and has been given this role.
pub fn appointed(name: Str, role: Str) -> TestClient {
  person = joined(name)
  body = json.object().put("role", role).finish()
  expect logged_in("admin").put("/people/{id_of(person)}/role", body).status() == 200
  person
}
