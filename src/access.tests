import server/access_test { Customer }
import server/scenarios { anonymous }
import server/two_worlds
import ./account { joined, signed_in }
import ./cast { Observer }
import ./main { play }
import ./people { invited }
import ./stations { add_station }

// This fails if a user can see or change what's another's, or use what's only for
// coordinators. It finds each export by itself.
test "each route keeps users apart" with scenarios {
  set_time_limit(5m)
  access_test.run(play, set_up_users, [
    :shared("/_calls/account/join"),
    :shared("/_calls/reset/*"),
    :shared_reply("/_calls/coverage/region"),
    :shared_reply("/_calls/setup/current"),
  ])
}

// The test above lets a `:shared` route send anything. This one plays a scene twice, changing only
// a secret, and fails if any route then sends an outsider something different.
test "only a coordinator can tell what an observer's email address is" with scenarios {
  set_time_limit(5m)
  two_worlds.run(play, worlds => {
    (admin, (bo, _)) = (signed_in("admin"), invited("bo"))
    _ = worlds.secretly_either(
      owner: admin,
      outsiders: [bo, anonymous()],
      () => admin.post_call(Server.people.invite("Ann", "ann@example.com", :observer)),
      () => admin.post_call(Server.people.invite("Ann", "amy@example.com", :observer)),
    )
  })
}

// This is called for each of two teams, on one server. Each has a district to itself.
fn set_up_users(name: Str) -> Customer {
  (signed_out, boss) = (joined("old-{name}"), signed_in("admin"))
  expect signed_out.post("/_calls/sign_out", "").status() == 204
  (leaver, leaver_id) = invited("left-{name}", :coordinator)
  (here, next) = (
    add_station(boss, "{name} mill", name, "Rural"),
    add_station(boss, "{name} farm", name, "Rural"),
  )
  observer = Observer(boss, name, "{name} team", name)
  observer.observe(next)
  observer.check_in(here)
  observer.claim_next(next)
  Customer {
    people: [observer.client],
    staff: [copy boss],
    staff_only: [
      "/_calls/people/*", "/_calls/stations/*", "/_calls/importing/*", "/_calls/teams/*",
      "/_calls/reports/log", "/_calls/coverage/districts", "/_calls/setup/update",
      "/_calls/setup/names", "/_calls/setup/rename", "/_calls/watch/board",
      "/_calls/watch/start_all",
    ],
    refused: [(signed_out, "/_calls/account/me")],
    leavers: [(leaver, boss.new_call(Server.people.set_disabled(leaver_id, true)))],
  }
}
