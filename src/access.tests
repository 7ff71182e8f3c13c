import calls { Seen }
import test_tabs { css }
import server/access_test { Customer }
import server/request_search
import server/scenarios { TestClient, becomes_true }
import ./cast { Cast, Observer }
import ./field
import ./importing
import ./main { play }
import ./office { add_station }
import ./people
import ./reports
import ./setup
import ./stations
import ./teams
import ./users { id_of, invited, joined, signed_in }

// This fails if a team can see or change what's another's, or use what's only for coordinators. It
// finds each export by itself.
test "each route keeps teams apart" with scenarios {
  set_time_limit(5m)
  access_test.run(play, set_up_users, [
    :shared("/_calls/account/join"),
    :shared("/_calls/reset/*"),
    :shared_reply("/_calls/coverage/region"),
    :shared_reply("/_calls/setup/current"),
  ])
}

test "no request breaks a rule or gets a 500" (seed: request_search.Seed) with scenarios {
  set_time_limit(5m)
  request_search.run(play, seed, set_up_users, requests: 300)
}

test "someone who is moved to another team, or off theirs, can no longer see it"
    with scenarios, test_tabs {
  play(() => {
    cast = Cast()
    (di, di_id) = invited("di", team_id: cast.ann.team)
    cast.ann.check_in(cast.id("Mill"))
    tab = di.open_tab("/")
    expect tab.is_visible("Alpha") and tab.is_visible("Check out")
    cast.boss.send(Server.people.set_team(di_id, each(some(cast.cy.team), none)))
    expect becomes_true(3s, () => not tab.has_text(css("body"), "Mill"))
    expect di.send(Server.field.briefing(cast.ann.team)) fails e and e.kind is :forbidden
    expect di.send(Server.reports.check_out(cast.ann.team, cast.id("Mill"))) fails e
      and e.kind is :forbidden
  })
}

// This is called for each of two teams, on one server. Each has a district to itself.
fn set_up_users(name: Str) -> Customer {
  (signed_out, boss) = (joined("old-{name}"), signed_in("admin"))
  expect signed_out.post("/_calls/sign_out", "").status() == 204
  (leaver, leaver_id) = invited("left-{name}", :coordinator)
  (here, next) = (
    add_station(boss, "{name} mill", name, "Rural"),
    add_station(boss, "{name} farm", name, "Rural"),
  )
  observer = Observer(boss, name, "{name} team", name)
  observer.refused_at(here)
  observer.observe(next)
  observer.check_in(here)
  observer.claim_next(next)
  do_office_work(boss, name, observer.team)
  Customer {
    people: [observer.client],
    staff: [copy boss],
    staff_only: [
      "/_calls/people/*", "/_calls/stations/*", "/_calls/importing/*", "/_calls/teams/*",
      "/_calls/reports/log", "/_calls/coverage/districts", "/_calls/coverage/outlook",
      "/_calls/setup/update", "/_calls/setup/names", "/_calls/setup/rename", "/_calls/watch/board",
      "/_calls/watch/start_all", "/_calls/watch/sign_all_off", "/_calls/needs/*",
    ],
    refused: [(signed_out, "/_calls/account/me")],
    leavers: [(leaver, boss.new_call(Server.people.set_disabled(leaver_id, true)))],
  }
}

// The tests learn from these the requests that they couldn't make up.
fn do_office_work(boss: TestClient, name: Str, team_id: Str) {
  boss.send(Server.setup.rename(:kind, "Rural", "Rural", false))
  _ = boss.send(Server.importing.add_all("code,name,district,kind\n{name} 1,Hut,{name},Remote"))

  boss.send(Server.people.invite(name, "spare-{name}@example.com", :observer))
  spare_id = id_of(boss, "spare-{name}")
  boss.send(Server.people.set_team(spare_id, team_id))
  boss.send(Server.people.set_role(spare_id, :coordinator))
  boss.send(Server.people.set_role(spare_id, :observer))
  for is_disabled in [true, false] { boss.send(Server.people.set_disabled(spare_id, is_disabled)) }
  boss.send(Server.people.withdraw(spare_id))

  // A removal only works once, so the others try it first, with the access that they have by now.
  shed = stations.Details { code: "{name} shed", name: "Shed", district: name, kind: "Rural" }
  boss.send(Server.stations.remove(boss.send(Server.stations.add(shed)), Seen.of(shed)))
  spare = teams.Details { name: "{name} spare", district: name }
  boss.send(Server.teams.remove(boss.send(Server.teams.add(spare)), Seen.of(spare)))
}
