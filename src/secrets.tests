// Each of these plays a scene twice, changing only a secret. The outsiders then make every call,
// including any that's added later, and the test fails if a reply differs between the two.
import server/scenarios { TestClient, anonymous, wait }
import server/two_worlds
import ./cast { Cast, Observer }
import ./field
import ./importing
import ./main { play }
import ./moves
import ./people
import ./reports
import ./users { invited, joined }
import ./watch

with scenarios

// A sheet can't be made up, so this shows the outsiders one to try.
fn mission() -> Cast {
  cast = Cast()
  _ = cast.boss.send(Server.importing.add_all("code,name,district,kind\nMill,Mill,North,Rural"))
  cast
}

// These visits leave the order of Cy's own stations as it was.
test "a team learns nothing of where a team in another district is" {
  set_time_limit(5m)
  two_worlds.run(play, worlds => {
    cast = mission()
    (ann, mill) = (cast.ann, cast.id("Mill"))
    _ = worlds.secretly(owner: ann.client, outsiders: [cast.cy.client, anonymous()], () => {
      ann.check_in(cast.id("Farm"))
      ann.client.post_call(Server.moves.claim_next(ann.team, mill))
    })

    expect cast.cy.claim_next(mill) fails e and e.kind is :forbidden
  })
}

type Elsewhere = checked_in_at_hall | two_urban_claims | urban_and_remote_claims

// Each is compared with Ann's claim on School alone. They differ in who holds what, and in how many
// stations of each kind are under way.
test "of visits under way in another district, a team only learns the order of its own stations" {
  set_time_limit(5m)
  elsewhere = each(Elsewhere.all)
  two_worlds.run(play, worlds => {
    cast = mission()
    (ann, bo, school) = (cast.ann, cast.bo, cast.id("School"))
    other = cast.id(if elsewhere is :urban_and_remote_claims { "Peak" } else { "Hall" })
    _ = worlds.secretly_either(
      owner: cast.boss,
      outsiders: [cast.cy.client],
      () => ann.client.post_call(Server.moves.claim_next(ann.team, school)),
      () => {
        if elsewhere is :checked_in_at_hall {
          return bo.client.post_call(Server.moves.check_in(bo.team, other))
        }

        ann.claim_next(school)
        bo.client.post_call(Server.moves.claim_next(bo.team, other))
      },
    )

    listed = cast.cy.client.send(Server.field.briefing(cast.cy.team)).stations
    expect listed.map(it => it.details.name) == ["Barn", "Library", "Depot"]
  })
}

test "a team can't tell which team has taken a station, or whether it has arrived" {
  set_time_limit(5m)
  two_worlds.run(play, worlds => {
    cast = mission()
    (ann, di, mill) = (cast.ann, Observer(cast.boss, "di", "Delta", "North"), cast.id("Mill"))
    _ = worlds.secretly_either(
      owner: cast.boss,
      outsiders: [cast.bo.client],
      () => ann.client.post_call(Server.moves.claim_next(ann.team, mill)),
      () => di.client.post_call(Server.moves.check_in(di.team, mill)),
    )

    expect cast.bo.claim_next(mill) fails e and e.kind is :invalid
  })
}

test "a team can't tell which team was refused at a station, or what it wrote" {
  set_time_limit(5m)
  two_worlds.run(play, worlds => {
    cast = mission()
    (ann, di, mill) = (cast.ann, Observer(cast.boss, "di", "Delta", "North"), cast.id("Mill"))
    _ = worlds.secretly_either(
      owner: cast.boss,
      outsiders: [cast.bo.client, cast.cy.client],
      () => ann.client.post_call(
        Server.reports.report_refusal(ann.team, mill, false, :closed, "Locked")
      ),
      () => di.client.post_call(
        Server.reports.report_refusal(di.team, mill, false, :turned_away, "Police")
      ),
    )
  })
}

test "a team can't tell whether another is on duty" {
  set_time_limit(5m)
  two_worlds.run(play, worlds => {
    cast = mission()
    ann = cast.ann
    _ = worlds.secretly(
      owner: ann.client,
      outsiders: [cast.bo.client, cast.cy.client],
      () => ann.client.post_call(Server.watch.sign_off(ann.team)),
    )
  })
}

// The team is at a station, so its neighbors are being told something about it. After the first
// wait it's silent in one world, and after the second only the time that it was last heard differs.
test "a team can't tell whether another is silent, or when it was last heard" {
  set_time_limit(5m)
  quiet_for = each(2h, 10m)
  two_worlds.run(play, worlds => {
    cast = mission()
    ann = cast.ann
    ann.check_in(cast.id("Mill"))
    ann.claim_next(cast.id("Farm"))
    wait(quiet_for)
    _ = worlds.secretly(
      owner: cast.boss,
      outsiders: [cast.bo.client, cast.cy.client],
      () => ann.client.post_call(Server.watch.all_well(ann.team)),
    )
  })
}

// Either way the station is free again, so only the lead differs.
test "a team can't tell where another was when the office tidied up after it" {
  set_time_limit(5m)
  two_worlds.run(play, worlds => {
    cast = mission()
    (ann, mill, peak) = (cast.ann, cast.id("Mill"), cast.id("Peak"))
    _ = worlds.secretly_either(
      owner: cast.boss,
      outsiders: [cast.bo.client, cast.cy.client],
      () => {
        ann.claim_next(peak)
        cast.boss.post_call(Server.moves.release(ann.team, peak))
      },
      () => {
        ann.check_in(mill)
        cast.boss.post_call(Server.moves.undo_check_in(ann.team, mill))
      },
    )
  })
}

// They aren't even told what a team in the district is: what's taken, and what has been observed.
test "someone who is on no team, or has just been taken off one, learns nothing of what it does" {
  set_time_limit(5m)
  two_worlds.run(play, worlds => {
    cast = mission()
    (ann, mill) = (cast.ann, cast.id("Mill"))
    (former, former_id) = invited("di", team_id: ann.team)
    former.send(Server.moves.check_in(ann.team, mill))
    cast.boss.send(Server.people.set_team(former_id, none))
    _ = worlds.secretly(owner: ann.client, outsiders: [former, joined("mal")], () => {
      ann.client.send(Server.reports.check_out(ann.team, mill, "Long queue"))
      ann.refused_at(cast.id("Peak"), :unsafe)
      ann.client.post_call(Server.moves.claim_next(ann.team, cast.id("Farm")))
    })

    expect former.send(Server.reports.check_out(ann.team, mill)) fails e and e.kind is :forbidden
  })
}

test "someone who has just been moved to another team learns nothing more of their old one" {
  set_time_limit(5m)
  two_worlds.run(play, worlds => {
    cast = mission()
    (ann, mill) = (cast.ann, cast.id("Mill"))
    (former, former_id) = invited("di", team_id: ann.team)
    former.send(Server.reports.report_refusal(ann.team, cast.id("Peak"), false, :closed))
    former.send(Server.moves.claim_next(ann.team, mill))
    cast.boss.send(Server.people.set_team(former_id, cast.bo.team))
    _ = worlds.secretly(owner: ann.client, outsiders: [former], () => {
      ann.refused_at(cast.id("Peak"))
      ann.client.post_call(Server.moves.check_in(ann.team, mill))
    })
  })
}

test "only a coordinator can tell what an observer's email address is" {
  set_time_limit(5m)
  two_worlds.run(play, worlds => {
    cast = mission()
    _ = worlds.secretly_either(
      owner: cast.boss,
      outsiders: [cast.bo.client, anonymous()],
      () => cast.boss.post_call(
        Server.people.invite("Di", "di@example.com", :observer, cast.bo.team)
      ),
      () => cast.boss.post_call(
        Server.people.invite("Di", "do@example.com", :observer, cast.bo.team)
      ),
    )
  })
}
