import calls { Seen }
import server/access_test { Customer }
import server/scenarios { anonymous }
import server/two_worlds
import ./account { joined, signed_in }
import ./main { play }
import ./people { invited }

// This finds each export by itself, and fails if a sailor can use what's only for managers, or see
// or change anything of another's that isn't listed as shared.
test "each route keeps users apart" with scenarios {
  set_time_limit(5m)
  access_test.run(play, set_up_users, [
    :shared("/_calls/account/join"),
    :shared("/_calls/reset/*"),
    :shared("/_calls/crew/*"),
    :shared("/_calls/appointments/list"),
    :shared("/_calls/passage_views/*"),
    :shared_input("/_calls/passages/log", "shipmates"),
    :shared_input("/_calls/passages/add_shipmate", "sailor_id"),
  ])
}

// This plays a scene twice, changing only a secret, and fails if any route then sends an outsider
// something different.
test "only managers can tell what someone's email address is" with scenarios {
  set_time_limit(5m)
  two_worlds.run(play, worlds => {
    (manager, (bo, _)) = (signed_in("manager"), invited("bo"))
    _ = worlds.secretly_either(
      owner: manager,
      outsiders: [bo, anonymous()],
      () => manager.post_call(Server.people.invite("Ann", "ann@example.com", :sailor)),
      () => manager.post_call(Server.people.invite("Ann", "amy@example.com", :sailor)),
    )
  })
}

// What a newcomer may use is listed after `except`, so that a route that's added later is tested
// too.
const only_for_crew = """
  /_calls/* except /_calls/account/* /_calls/reset/* /_calls/session /_calls/sign_out
  """

// This is called for each of two users, on one server.
fn set_up_users(name: Str) -> Customer {
  ((user, _), (signed_out, _)) = (invited(name), invited("old-{name}"))
  (manager, waiting) = (signed_in("manager"), joined("new-{name}"))
  expect signed_out.post("/_calls/sign_out", "").status() == 204
  (leaver, leaver_id) = invited("left-{name}", :manager)
  manager.send(Server.people.invite("late-{name}", "late-{name}@example.com", :sailor))
  Customer {
    people: [user],
    staff: [copy manager],
    staff_only: ["/_calls/people/*", "/_calls/appointments/decision", "/_calls/appointments/set"],
    refused: [(signed_out, "/_calls/account/me"), (waiting, only_for_crew)],
    leavers: [(leaver, manager.new_call(Server.people.shut_out(leaver_id, Seen.of(:active))))],
  }
}
