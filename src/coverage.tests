import server/scenarios
import ../share/mix { Tally }
import ./account { joined }
import ./cast { Cast }
import ./main { play }

with scenarios

test "a station counts once however often it's visited, and a refusal doesn't count" {
  play(() => {
    cast = Cast()
    for observer in [copy cast.ann, copy cast.ann, copy cast.bo] {
      observer.observe(cast.id("School"))
    }

    cast.cy.observe(cast.id("Barn"))
    for _ in 0..2 { cast.ann.refused_at(cast.id("Peak")) }
    cast.bo.check_in(cast.id("Mill"))

    mix = cast.cy.client.send(Server.coverage.region())
    expect mix.total == Tally { stations: 8, observed: 2, refused: 1 }
    expect mix.tally("Urban") == Tally { stations: 4, observed: 1 }
    expect mix.tally("Rural") == Tally { stations: 3, observed: 1 }
    expect mix.tally("Remote") == Tally { stations: 1, refused: 1 }

    [north, south] = cast.boss.send(Server.coverage.districts()) else panic("there should be two")
    expect north.mix.total == Tally { stations: 5, observed: 1, refused: 1 }
      and north.team_count == 2
    expect south.mix.total == Tally { stations: 3, observed: 1 } and south.team_count == 1
  })
}

test "someone with no team sees no coverage, and a team doesn't see each district's" {
  play(() => {
    cast = Cast()
    expect joined("mal").send(Server.coverage.region()) fails e and e.kind is :forbidden
    expect cast.ann.client.send(Server.coverage.districts()) fails e and e.kind is :forbidden
  })
}
