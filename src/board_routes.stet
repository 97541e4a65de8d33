// The routes that show the board.
import server/http { SignedIn }
import server/verbs { Verbs }
import ./access
import ./port_rules { PortRules }
import ./state { database }

pub fn add_routes(edit router: http.Router<Text>) { router.read("GET /rules", show_rules) }

fn show_rules(caller: SignedIn<Text>) -> PortRules {
  state = database.state()
  _ = access.permit(state, caller.id, :see_rules)
  state.port
}
