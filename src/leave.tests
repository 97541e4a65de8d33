// What a job keeps of the pilots who were passed over for it because of their leave.
import json
import server/scenarios { kill, start }
import ./port_file { example_rules }
import ./scenes {
  JobForm, deep_ship, id_of, licensed, logged_in, mark_leave, requested, send_assign, set_clock,
  set_role, take_step, with_port,
}

with scenarios

test "a job keeps the pilots whom leave alone cost it, and shows them only to the port" {
  with_port(example_rules(), (ann, dee) => {
    (pia, jo) = (licensed("pia", "first"), licensed("jo", "third"))
    job = requested(ann, deep_ship)
    (max, eve) = (licensed("max", "first"), licensed("eve", "first"))
    for pilot in [pia, jo, eve] { mark_leave(dee, pilot, true) }
    only_pia = "[{json.object().put("id", id_of(pia)).put("name", "pia").finish()}]"
    expect not dee.get("/forecast").contains("passed_on_leave")
    assigned = send_assign(dee, job)
    expect assigned.text_at("pilot.name") == "max"
    expect assigned.json_at("passed_on_leave") == only_pia

    for pilot in [pia, jo, eve] { mark_leave(dee, pilot, false) }
    var replies: List<scenarios.Reply> = [ann.post("{job}/amend", `{"draft_m":7}`)]
    has_boarded = each(false, true)
    if has_boarded { replies.push(max.post("{job}/board", "")) }
    replies.push(ann.post("{job}/cancel", ""))
    if has_boarded { replies.push(max.post("{job}/finish", "")) }
    kill()
    start([])

    for viewer in [dee, logged_in("admin")] {
      expect viewer.get(job).json_at("passed_on_leave") == only_pia
      expect viewer.get("/jobs").json_at("items.0.passed_on_leave") == only_pia
    }

    for viewer in [ann, max] { replies += [viewer.get(job), viewer.get("/jobs")] }
    for reply in replies {
      expect reply.contains("Tern") and not reply.contains("passed_on_leave")
    }

    next = send_assign(dee, requested(ann, deep_ship))
    expect next.text_at("pilot.name") == "pia" and not next.contains("passed_on_leave")
  })
}

test "a job keeps them in the line's order when it was assigned, whatever becomes of them" {
  with_port(example_rules(), (ann, dee) => {
    (pia, _) = (licensed("pia", "first"), licensed("jo", "third"))
    job = requested(ann, deep_ship)
    (max, eve) = (licensed("max", "first"), licensed("eve", "first"))

    // This puts Pia behind Max and Eve, who joined after her.
    expect send_assign(dee, job).text_at("pilot.name") == "pia"
    for step in ["board", "finish"] { take_step(pia, job, step) }
    _ = licensed("kit", "first")
    set_clock("12:00")
    for pilot in [pia, eve, max] { mark_leave(dee, pilot, true) }
    next = requested(ann, JobForm { ..deep_ship, minutes: 60 })
    expect send_assign(dee, next).text_at("pilot.name") == "kit"

    mark_leave(dee, max, false)
    expect send_assign(dee, requested(ann, deep_ship)).text_at("pilot.name") == "max"
    set_role(eve, "agent")
    shown = dee.get(next)
    names = List.filled_by(shown.int_at("passed_on_leave.size"), i => {
      shown.text_at("passed_on_leave.{i}.name")
    })

    expect names == ["max", "eve", "pia"]
  })
}

test "an assignment that leave alone stopped leaves no mark on the job" {
  with_port(example_rules(), (ann, dee) => {
    (pia, _) = (licensed("pia", "first"), licensed("jo", "third"))
    job = requested(ann, deep_ship)
    mark_leave(dee, pia, true)
    refused = send_assign(dee, job)
    expect refused.status() == 409 and refused.text_at("error") == "nobody_qualifies"
    for i, (name, reasons) in [("pia", `["on_leave"]`), ("jo", `["not_licensed"]`)] {
      expect refused.text_at("pilots.{i}.name") == name
      expect refused.json_at("pilots.{i}.reasons") == reasons
    }

    mark_leave(dee, pia, false)
    assigned = send_assign(dee, job)
    expect assigned.text_at("pilot.name") == "pia" and not assigned.contains("passed_on_leave")
  })
}
