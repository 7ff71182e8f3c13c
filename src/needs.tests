import test_tabs { css, role }
import server/scenarios { becomes_true, wait }
import ./cast { Cast }
import ./main { play }
import ./office { add_station, add_team, edit_team }
import ./watch

with scenarios

// Returns each entry as a line such as "Rural 5: North 2/2 < Charlie".
fn entries(cast: Cast) -> List<Text> {
  cast.boss.send(Server.needs.list()).map(need => {
    districts = need.districts.map(it => "{it.name} {it.open_stations}/{it.team_count}")
    "{need.kind} {need.points_behind}: {districts.join(", ")} < {need.teams.map(it => it.name).join(", ")}"
  })
}

// The expected shares are 67%, 33% and 0%, against 50%, 38% and 13%.
fn south_out_of_rural() -> Cast {
  cast = Cast()
  cast.cy.observe(cast.id("Barn"))
  cast.ann.observe(cast.id("School"))
  cast.bo.claim_next(cast.id("Hall"))
  cast
}

test "no team is needed anywhere until something is observed or under way" {
  play(() => {
    cast = Cast()
    cast.ann.refused_at(cast.id("Mill"))
    expect entries(cast).is_empty()
    cast.ann.claim_next(cast.id("Mill"))
    expect entries(cast) == ["Remote 13: North 1/2 < Charlie"]
  })
}

test "a kind is listed from 5 rounded points behind, while it has an open station" {
  play(() => {
    cast = south_out_of_rural()

    // Rural is only 4.2 points behind before its shares are rounded.
    expect entries(cast) == ["Rural 5: North 2/2 < Charlie", "Remote 13: North 1/2 < Charlie"]

    // A station that refused a team is still open, unless it was unsafe.
    cast.ann.refused_at(cast.id("Mill"))
    cast.ann.refused_at(cast.id("Peak"), :unsafe)
    expect entries(cast) == ["Rural 5: North 2/2 < Charlie"]
  })
}

test "a kind that's 4 points behind isn't listed" {
  play(() => {
    cast = south_out_of_rural()

    // Rural is then 7 of 19 stations, which is 37%.
    for n in 0..11 {
      _ = add_station(cast.boss, "Hut {n}", "North", if n < 4 { "Rural" } else { "Urban" })
    }

    expect entries(cast) == ["Remote 5: North 1/2 < Charlie"]
  })
}

test "an entry has the three districts with the most open stations, and its teams by name" {
  play(() => {
    cast = Cast()
    for n, district in ["Zone 10", "Zone 9", "West", "West", "east"] {
      _ = add_station(cast.boss, "Hut {n}", district, "Remote")
    }

    for name in ["Team 10", "able", "Team 9"] { _ = add_team(cast.boss, name, "South") }
    cast.boss.send(Server.watch.sign_off(add_team(cast.boss, "Resting", "West")))
    cast.cy.claim_next(cast.id("Library"))
    expect entries(cast)
      == ["Remote 46: West 2/1, east 1/0, North 1/2 < able, Charlie, Team 9, Team 10"]

    // North's teams have now run out too, including the one that holds its last.
    cast.ann.claim_next(cast.id("Peak"))
    cast.bo.check_in(cast.id("School"))
    expect entries(cast).last()
      == "Remote 13: West 2/1, east 1/0, Zone 9 1/0 < able, Alpha, Bravo, Charlie, Team 9, Team 10"
  })
}

test "only a coordinator is told where teams are needed" {
  play(() => {
    cast = south_out_of_rural()
    expect cast.cy.client.send(Server.needs.list()) fails e and e.kind is :forbidden
  })
}

// ## Through the page

test "the overview says where teams are needed, and leads to a team's screen" with test_tabs {
  play(() => {
    cast = Cast()
    tab = cast.boss.open_tab("/")
    expect tab.is_visible("The mix so far") and not tab.is_visible("Where teams are needed")

    cast.cy.observe(cast.id("Barn"))
    cast.ann.observe(cast.id("School"))
    cast.bo.claim_next(cast.id("Hall"))
    expect becomes_true(
      3s,
      () => tab.texts(css(".of-expected .bar-figure")) == ["67%", "33%", "0%"],
    )
    expect becomes_true(3s, () => tab.texts(css(".need h3")) == ["Rural", "Remote"])
    expect tab.is_visible("Where teams are needed")
    expect tab.texts(css(".need .badge")) == ["5 points behind", "13 points behind"]
    expect tab.texts(css(".open-districts li > *"))
      == ["North", "2 open stations · 2 teams", "North", "1 open station · 2 teams"]
    expect tab.texts(css(".movable-teams li > *")) == ["Charlie", "South", "Charlie", "South"]

    cast.ann.claim_next(cast.id("Peak"))
    expect becomes_true(
      3s,
      () => tab.texts(css(".need header > *")) == ["Rural", "13 points behind"],
    )
    tab.click(role(:link, "Charlie"))
    expect tab.texts(css("h1")) == ["Charlie"] and tab.address() == "/teams/{cast.cy.team}"
  })
}

type Reason = signed_off | silent | moved

test "the section goes once its only team signs off, falls silent or is moved" with test_tabs {
  play(() => {
    cast = south_out_of_rural()
    cast.ann.claim_next(cast.id("Peak"))
    wait(89m)
    tab = cast.boss.open_tab("/")
    expect tab.texts(css(".movable-teams a")) == ["Charlie"]

    match each(Reason.all) {
      :signed_off => cast.cy.sign_off()
      :silent => wait(1m)
      :moved => edit_team(cast.boss, cast.cy.team, it => { it.district = "North" })
    }

    expect becomes_true(5s, () => not tab.is_visible("Where teams are needed"))
  })
}
