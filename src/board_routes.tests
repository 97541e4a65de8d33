import server/scenarios { kill, start }
import ./scenes { appointed, joined, with_server }

with scenarios

test "the port's rules come from its file, each time the server starts" {
  with_server(() => {
    agent = appointed("ann", "agent")
    expect agent.get("/rules").int_at("rest.minutes_after_job") == 120
    expect joined("stranger").get("/rules").status() == 403

    kill()
    start(["PORT_RULES=stricter.json"])
    expect agent.get("/rules").int_at("rest.minutes_after_job") == 480
  })
}
