// Helpers for the scripts that run the built server. Each starts in an empty folder, with the
// program's path in PROGRAM and its address in URL.
import exec
import io
import json { Json }
import settings
import web

data Login is Json { name: Text, password: Text }
data Session is Json { id: Text, token: Text }
pub data Named is Json { id: Text }
pub data Amendment is Json { old_starts_at: Text }
pub data Job is Json { id: Text, pilot: Named?, amendments: List<Amendment>? }
pub data Jobs is Json { items: List<Job> }
pub data Entry is Json { starts_at: Text, pilot: Named?, pilots: List<Named>? }
pub data Forecast is Json { jobs: List<Entry> }

const port_rules: [u8] = embed "../port-rules.json"
const password = "a long password"

// Starts the server, and waits until it says that it's ready.
pub fn start(folder: Setting = "data", memory: Setting = "4G") -> exec.Child {
  io.save("port-rules.json", port_rules)
  program = settings.program("PROGRAM") else panic("PROGRAM isn't set")
  options = exec.Start {
    output: :pipe,
    settings: [
      exec.EnvVar { name: "DATA", value: folder },
      exec.EnvVar { name: "STET_MEMORY", value: memory },
      exec.EnvVar { name: "ADMIN_NAME", value: "admin" },
      exec.EnvVar { name: "ADMIN_PASSWORD", value: password },
    ],
    overrides: exec.any_environment(),
  }

  :started(server) = exec.start(program, options) else panic("the server didn't start")
  if Exec.stream(server, :output)?.next() is none { panic("the server didn't start") }
  server
}

// Returns the person's id, and a client that has their token.
pub fn sign_in(path: Url, name: Str) -> (Text, web.Client) {
  url = settings.url("URL") else panic("URL isn't set")
  var api = web.Client { site: web.site(url) }
  session = api.post_json<Session>(path, json.encode(Login { name, password }))
  api.auth = web.bearer_from_secret(copy session.token, url)
  (session.id, api)
}

pub fn appoint(admin: web.Client, name: Str, appointment: Text) -> web.Client {
  (id, api) = sign_in("/join", name)
  _ = admin.request("/people/{id}/role", web.Request { method: "PUT", body: :json(appointment) })
  api
}

const last_start = "2099-12-31T23:59:59.999999Z"

pub fn largest_movement(starts_at: Str = last_start, minutes: Int = 720) -> Text {
  movement("🚢".repeat(100), starts_at, minutes)
}

// `name` is the ship's, and that of both places.
pub fn movement(name: Str, starts_at: Str = last_start, minutes: Int = 720) -> Text {
  ship = json.object()
    .put("name", name)
    .put("length_m", 458.45)
    .put("draft_m", 24.61)
    .put("gross_tonnage", Int.max_value())
  json
    .object()
    .object("ship", ship)
    .put("from", name)
    .put("to", name)
    .put("starts_at", starts_at)
    .put("expected_minutes", minutes)
    .finish()
}

pub fn status_of(api: web.Client, path: Url, body: web.Body) -> u16 {
  api.send(path, web.Request { method: "POST", body }).status() else panic("there was no response")
}
