// The pilot rotation board: an HTTP service that gives ship movements to harbor pilots in turn.
// NOTES.md lists the rules that must always hold, and README.md says what checks each of them.

import cores
import settings
import system
import server/auth
import server/config
import server/http
import server/members
import server/rules
import server/saved_state
import ./accounts
import ./forecast_routes
import ./job_routes
import ./people
import ./port_routes
import ./port_rules
import ./state { database }

fn add_routes(edit router: http.Router<Text>) {
  accounts.add_routes(edit router)
  people.add_routes(edit router)
  port_routes.add_routes(edit router)
  job_routes.add_routes(edit router)
  forecast_routes.add_routes(edit router)
  router.health("/healthz", () => true)
}

fn sign_in(request: http.SignInRequest) -> auth.SignIn<Text> {
  members.identify_caller(request, database.members())
}

pub fn main() {
  system.private_file_modes()  // so that this machine's other users can't read what it saves
  host = settings.host("HOST") else "127.0.0.1"
  port = settings.port("PORT") else 8080
  http_config = http.Config {
    max_body: 65_536,
    logged_params: ["id"],  // The log shows each write's :id, so it mustn't be a secret.
  }

  // Check the settings first, since opening the data may upgrade it, and that can't be undone.
  http_config.validate(host)
  supplied = port_rules.load()
  with saved_state.Store = database.open() {
    database.change(rules.no_caller(), (state, tx) => {
      tx.allow_when_full()
      state.adopt(supplied)
    })

    members.add_admin_from_env_with("ADMIN_NAME", "ADMIN_PASSWORD", database, (draft, admin) => {
      draft.state.roles.insert(admin.id, :admin)
    })

    cores.each(config.core_count(port), _ => {
      http.serve(
        host,
        port,
        http_config,
        sign_in,
        http.coded_errors,
        add_routes,
        store: database.upkeep(),
      )
    })
  }
}
