// Data from an earlier build, whose tokens have to go on working. They last for 30 days, so this
// needs a scene's clock. The builds whose people sign in by password are in
// test/earlier_builds.stet, since a scene doesn't accept a real password's hash.
import time
import server/scenarios { TestClient, as_user, start, write_file }
import ./main
import ./port_file { example_rules }
import ./scenes { set_clock_to, take_step }

with scenarios

// What the last build without `passed_on_leave` saved, at 03:30 on 2027-01-07. Ann's job has gone
// to Max, since Pia was on leave.
const before_passed_on_leave = embed "../test/earlier-builds/before-passed-on-leave/"
const later_that_morning = time.parse("2027-01-07T09:00:00Z") else panic("that isn't a time")

fn old_session(name: Str, token: Str) -> TestClient {
  as_user(name).with_header("authorization", "Bearer {token}")
}

test "a job that an earlier build assigned shows nobody, and its people's tokens still work" {
  scenarios.run(
    main.main,
    autostart: false,
    files: [("port-rules.json", example_rules().contents())],
    () => {
      for (name, contents) in before_passed_on_leave { write_file("data/{name}", contents) }
      set_clock_to(later_that_morning)
      start([])

      dee = old_session("dee", "s_3cfabbb32e5abf1ed6cb555f27350654")
      max = old_session("max", "s_efe68d3fb78d0cdd51b8dede3107dfc5")
      listed = dee.get("/jobs")
      expect listed.text_at("items.0.status") == "assigned"
        and not listed.contains("passed_on_leave")

      job = "/jobs/{listed.text_at("items.0.id")}"
      for step in ["board", "finish"] { take_step(max, job, step) }
      finished = dee.get(job)
      expect finished.text_at("status") == "finished" and not finished.contains("passed_on_leave")
    },
  )
}
