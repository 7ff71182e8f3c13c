// Each of these plays a scene twice, changing only a secret. The outsiders then make every call,
// including any that's added later, and the test fails if a reply differs between the two.
import server/scenarios { TestClient, anonymous }
import server/two_worlds
import ./cast { Cast, Observer }
import ./main { play }
import ./people { invited }
import ./moves
import ./reports

with scenarios

test "a team learns nothing of where a team in another district is" {
  set_time_limit(5m)
  two_worlds.run(play, worlds => {
    cast = Cast()
    (ann, mill) = (cast.ann, cast.id("Mill"))
    _ = worlds.secretly(owner: ann.client, outsiders: [cast.cy.client, anonymous()], () => {
      ann.check_in(cast.id("Farm"))
      ann.client.post_call(Server.moves.claim_next(ann.team, mill))
    })

    expect cast.cy.claim_next(mill) fails e and e.kind is :forbidden
  })
}

test "a team can't tell which team has taken a station, or whether it has arrived" {
  set_time_limit(5m)
  two_worlds.run(play, worlds => {
    cast = Cast()
    (ann, di, mill) = (cast.ann, Observer(cast.boss, "di", "Delta", "North"), cast.id("Mill"))
    _ = worlds.secretly_either(
      owner: cast.boss,
      outsiders: [cast.bo.client],
      () => ann.client.post_call(Server.moves.claim_next(ann.team, mill)),
      () => di.client.post_call(Server.moves.check_in(di.team, mill)),
    )

    expect cast.bo.claim_next(mill) fails e and e.kind is :invalid
  })
}

test "a team can't tell which team was refused at a station, or what it wrote" {
  set_time_limit(5m)
  two_worlds.run(play, worlds => {
    cast = Cast()
    (ann, di, mill) = (cast.ann, Observer(cast.boss, "di", "Delta", "North"), cast.id("Mill"))
    _ = worlds.secretly_either(
      owner: cast.boss,
      outsiders: [cast.bo.client, cast.cy.client],
      () => ann.client.post_call(
        Server.reports.report_refusal(ann.team, mill, false, :closed, "Locked")
      ),
      () => di.client.post_call(
        Server.reports.report_refusal(di.team, mill, false, :turned_away, "Police")
      ),
    )
  })
}

test "only a coordinator can tell what an observer's email address is" {
  set_time_limit(5m)
  two_worlds.run(play, worlds => {
    cast = Cast()
    _ = worlds.secretly_either(
      owner: cast.boss,
      outsiders: [cast.bo.client, anonymous()],
      () => cast.boss.post_call(
        Server.people.invite("Di", "di@example.com", :observer, cast.bo.team)
      ),
      () => cast.boss.post_call(
        Server.people.invite("Di", "do@example.com", :observer, cast.bo.team)
      ),
    )
  })
}
