import server/scenarios
import ./cast { Cast, Observer }
import ./main { play }
import ./moves
import ./reports

with scenarios

fn suggestion(observer: Observer) -> Text? {
  briefing = observer.client.send(Server.field.briefing(observer.team))
  briefing.stations.first_where(it => it.id == briefing.suggested_id)?.details.name
}

test "a team is steered by the whole region's gaps, to a station in its own district" {
  play(() => {
    cast = Cast()
    (ann, cy) = (cast.ann, cast.cy)

    // Urban is 4 of the 8 stations, Rural 3 and Remote 1.
    expect suggestion(ann) == "School" and suggestion(cy) == "Library"

    // A visit in the south changes what the north needs.
    cy.observe(cast.id("Library"))
    expect suggestion(ann) == "Mill" and suggestion(cy) == "Barn"

    // Urban is now even, Rural is over and Remote is unseen, though the south has none of those.
    cy.observe(cast.id("Barn"))
    expect suggestion(ann) == "Peak" and suggestion(cy) == "Depot"

    cy.observe(cast.id("Depot"))
    expect suggestion(cy) is none
  })
}

test "a station that another team has taken isn't suggested until it's given up" {
  play(() => {
    cast = Cast()
    cast.bo.claim_next(cast.id("School"))
    expect suggestion(cast.ann) == "Hall"
    cast.bo.check_in(cast.id("Hall"))
    expect suggestion(cast.ann) == "Mill"
    cast.boss.send(Server.moves.release(cast.bo.team, cast.id("School")))
    expect suggestion(cast.ann) == "School"
  })
}

test "after a refusal another team is sent there, unless it was unsafe" {
  play(() => {
    cast = Cast()
    for name in ["Library", "Barn"] { cast.cy.observe(cast.id(name)) }
    cast.ann.refused_at(cast.id("Peak"))
    expect suggestion(cast.ann) == "School" and suggestion(cast.bo) == "Peak"
    cast.ann.refused_at(cast.id("Peak"), :unsafe)
    expect suggestion(cast.bo) == "School"
    for number in 1..=2 {
      cast.ann.client.send(Server.reports.withdraw(cast.ann.team, number))
    }

    expect suggestion(cast.ann) == "Peak"
  })
}
