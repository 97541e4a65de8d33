// What a cancellation does to a pilot's turn.
import tasks
import server/scenarios { move_clock }
import ./port_file { ten_hour_rules }
import ./scenes { licensed, line_seen_by, long_ship, requested, send_assign, take_step, with_port }

with scenarios

test "turns that are given back keep their old order, whichever is canceled first" {
  with_port(ten_hour_rules(), (agent, dispatcher) => {
    pilots = ["jo", "kit", "lou", "max"].map(name => licensed(name, "junior"))
    paths = List.filled_by(3, _ => requested(agent))
    for job in paths { take_step(dispatcher, job, "assign") }
    expect line_seen_by(dispatcher) == "max jo kit lou"

    first = each(0, 2)
    expect agent.post("{paths[first]}/cancel", "").text_at("canceled_by.name") == "ann"
    expect dispatcher.post("{paths[2 - first]}/cancel", "").text_at("status") == "canceled"
    expect line_seen_by(dispatcher) == "jo lou max kit"
    expect pilots[0].post("{paths[0]}/board", "").status() == 409
    expect send_assign(dispatcher, requested(agent)).text_at("pilot.name") == "jo"
    expect agent.post("{paths[0]}/cancel", "").text_at("error") == "already_over"
  })
}

test "after boarding, a cancellation leaves the turn spent, and rest starts once the pilot is off" {
  with_port(ten_hour_rules(), (agent, dispatcher) => {
    (sam, _) = (licensed("sam", "senior"), licensed("jo", "junior"))
    (job, next) = (requested(agent, long_ship), requested(agent, long_ship))
    take_step(dispatcher, job, "assign")
    take_step(sam, job, "board")
    take_step(dispatcher, job, "cancel")
    expect line_seen_by(dispatcher) == "jo sam"

    move_clock(3h)
    expect send_assign(dispatcher, next).json_at("pilots.1.reasons") == `["busy"]`
    expect sam.post("{job}/finish", "").text_at("status") == "canceled"
    expect send_assign(dispatcher, next).json_at("pilots.1.reasons") == `["needs_rest"]`
  })
}

test "when boarding races with a cancellation, the turn is spent only if the pilot boarded" {
  with_port(ten_hour_rules(), (agent, dispatcher) => {
    (jo, _) = (licensed("jo", "junior"), licensed("sam", "senior"))
    job = requested(agent)
    take_step(dispatcher, job, "assign")
    (boarding, canceling) = simulate(
      only: [],
      () => tasks.all(() => jo.post("{job}/board", ""), () => agent.post("{job}/cancel", "")),
    )
    expect canceling.status() == 200
    expect (boarding.status(), line_seen_by(dispatcher)[..]) is (200, "sam jo") | (409, "jo sam")
  })
}
