import test_tabs { css, role }
import server/scenarios { becomes_true, wait }
import ./cast { Cast }
import ./main { play }
import ./moves
import ./reports
import ./screens { column }

with scenarios

test "a team is steered by the whole region's gaps, to a station in its own district" {
  play(() => {
    cast = Cast()
    (ann, cy) = (cast.ann, cast.cy)

    // Urban is 4 of the 8 stations, Rural 3 and Remote 1.
    expect ann.suggestion() == "School" and cy.suggestion() == "Library"

    // A visit in the south changes what the north needs.
    cy.observe(cast.id("Library"))
    expect ann.suggestion() == "Mill" and cy.suggestion() == "Barn"

    // Urban is now even, Rural is over and Remote is unseen, though the south has none of those.
    cy.observe(cast.id("Barn"))
    expect ann.suggestion() == "Peak" and cy.suggestion() == "Depot"

    cy.observe(cast.id("Depot"))
    expect cy.suggestion() is none
  })
}

test "once every kind has been seen, the one that's furthest behind is suggested" {
  play(() => {
    cast = Cast()
    for name in ["Library", "Depot", "Barn"] { cast.cy.observe(cast.id(name)) }
    for name in ["School", "Peak"] { cast.bo.observe(cast.id(name)) }

    // Urban has 60% of the visits for 50% of the stations, and Rural has 20% for 38%.
    expect cast.ann.suggestion() == "Mill"
  })
}

test "a station that another team has taken isn't suggested until it's given up" {
  play(() => {
    cast = Cast()

    // With these seen, Urban stays the most needed even when two of its stations are under way.
    for name in ["Mill", "Peak"] { cast.bo.observe(cast.id(name)) }
    cast.cy.observe(cast.id("Barn"))
    cast.bo.claim_next(cast.id("School"))
    expect cast.ann.suggestion() == "Hall"
    cast.bo.check_in(cast.id("Hall"))
    expect cast.ann.suggestion() == "Farm"
    cast.boss.send(Server.moves.release(cast.bo.team, cast.id("School")))
    expect cast.ann.suggestion() == "School"
  })
}

test "after a refusal another team is sent there, unless it was unsafe" {
  play(() => {
    cast = Cast()
    for name in ["Library", "Barn"] { cast.cy.observe(cast.id(name)) }
    cast.ann.refused_at(cast.id("Peak"))
    expect cast.ann.suggestion() == "School" and cast.bo.suggestion() == "Peak"
    cast.ann.refused_at(cast.id("Peak"), :unsafe)
    expect cast.bo.suggestion() == "School"
    for number in 1..=2 {
      cast.ann.client.send(Server.reports.withdraw(cast.ann.team, number))
    }

    expect cast.ann.suggestion() == "Peak"
  })
}

// ## Through the page

test "a team claims its suggestion, checks in and out, and is steered to another kind"
    with test_tabs {
  play(() => {
    cast = Cast()
    tab = cast.ann.client.open_tab("/")
    expect tab.texts(css(".suggestion h2")) == ["School"]
    expect tab.is_visible(
      "Urban stations are 50% of the region, and no station has been observed yet."
    )
    tab.click("Claim this station")
    expect tab.texts(css(".next h2")) == ["School"] and tab.count(css(".suggestion")) == 0
    tab.click("Check in")
    expect tab.texts(css(".visit h2")) == ["School"]
    expect tab.texts(css(".of-observed .bar-figure")) == ["0%", "0%", "0%"]

    tab.type("Notes for the coordinator (optional)", "Opened late")
    tab.click("Check out")
    expect tab.is_visible("School counts as observed.")
    expect tab.texts(css(".of-observed .bar-figure")) == ["100%", "0%", "0%"]
    expect tab.texts(css(".suggestion h2")) == ["Mill"]
    expect tab.is_visible("Rural stations are 38% of the region, but none has been observed.")
    expect cast.boss.send(Server.reports.log())[0].note == "Opened late"
  })
}

test "the reason for a suggestion doesn't call a kind underseen unless it is" with test_tabs {
  play(() => {
    cast = Cast()
    for name in ["Mill", "Peak", "School"] { cast.ann.observe(cast.id(name)) }
    tab = cast.cy.client.open_tab("/")
    expect tab.texts(css(".why"))
      == ["Urban stations are 50% of the region, but only 33% of those observed."]
    cast.ann.observe(cast.id("Farm"))
    for name in ["Library", "Depot"] { cast.cy.refused_at(cast.id(name), :unsafe) }
    tab.reload()
    expect tab.has_text(
      css(".why"),
      "are 38% of the region and 50% of those observed. They aren't underseen",
    )
    cast.cy.observe(cast.id("Barn"))
    expect becomes_true(3s, () => tab.has_text(css("main"), "no station left to suggest in South"))
  })
}

test "a team that can't get in has to say why, and the station stays unobserved" with test_tabs {
  play(() => {
    cast = Cast()
    if each(true, false) {
      cast.ann.check_in(cast.id("Peak"))
    } else {
      cast.ann.claim_next(cast.id("Peak"))
    }

    tab = cast.ann.client.open_tab("/")
    tab.click(role(:button, "Couldn't get in"))
    tab.click("Send report")
    expect cast.boss.send(Server.reports.log()).is_empty() and tab.count(css(".field-error")) == 1
    tab.click("Station closed")
    tab.click("Send report")
    expect cast.boss.send(Server.reports.log())[0].outcome == :refused(:closed)
    expect tab.texts(css(".stop h2")) == ["School"] and tab.is_visible("0 of 1 observed")
  })
}

type Earlier = nothing | our_visit | their_visit | withdrawn_visit | refusal

// Each of these has a way to report a refusal.
type Place = district_list | claim_card | visit_card

// A team that checked out by mistake may think that a refusal puts that right.
test "someone who reports a refusal is told just when the station still counts as observed"
    with test_tabs {
  play(() => {
    cast = Cast()
    (ann, peak) = (cast.ann, cast.id("Peak"))
    (earlier, place) = (each(Earlier.all), each(Place.all))
    if earlier is :our_visit | :withdrawn_visit { ann.observe(peak) }
    if earlier is :withdrawn_visit { ann.client.send(Server.reports.withdraw(ann.team, 1)) }
    if earlier is :their_visit { cast.bo.observe(peak) }
    if earlier is :refusal { cast.bo.refused_at(peak) }
    if place is :claim_card { ann.claim_next(peak) }
    if place is :visit_card { ann.check_in(peak) }
    tab = ann.client.open_tab("/")
    if place is :district_list {
      tab.click("More for Peak")
      tab.click("Couldn't get in…")
    } else {
      tab.click(role(:button, "Couldn't get in"))
    }

    is_observed = earlier is :our_visit | :their_visit
    expect tab.has_text(css("dialog"), "If your team checked out by mistake, withdraw that report")
      == is_observed
    tab.click("Turned away")
    tab.click("Send report")
    expect tab.is_visible("1 of 1 observed") == is_observed
    expect tab.screen().contains("still counts as observed") == is_observed
    expect tab.screen().contains("doesn't count as observed") != is_observed
  })
}

test "of two teams shown the same suggestion, the slower is told and given another" with test_tabs {
  play(() => {
    cast = Cast()
    (ann, bo) = (cast.ann.client.open_tab("/"), cast.bo.client.open_tab("/"))
    bo.set_network(:late_request(1s))
    bo.click("Claim this station")
    ann.click("Claim this station")
    expect becomes_true(
      5s,
      () => bo.has_text(css("body"), "Another team has just taken that station."),
    )
    expect ann.texts(css(".next h2")) == ["School"] and bo.texts(css(".stop h2")) == ["Mill"]
  })
}

test "a check-out is saved once, whatever the network does" with test_tabs {
  play(() => {
    cast = Cast()
    cast.ann.check_in(cast.id("Mill"))
    tab = cast.ann.client.open_tab("/")
    tab.set_network(each(:lost_request(1), :lost_reply(1), :repeat(5s)))
    tab.click("Check out")
    wait(45s)
    expect cast.boss.send(Server.reports.log()).size == 1
    expect tab.count(css(".visit")) == 0 and not tab.has_text(css("body"), "isn't checked in")
  })
}

test "a team is reminded when word from it is overdue, and can sign off" with test_tabs {
  play(() => {
    cast = Cast()
    wait(89m)
    tab = cast.ann.client.open_tab("/")
    expect tab.has_text(css(".duty"), "Word due by 10:30")
    wait(2m)
    expect tab.is_visible("Overdue")
    tab.click("We're OK")
    expect tab.has_text(css(".duty"), "Word due by 12:01")
    tab.click("Sign off")
    tab.click("Go off duty")
    expect tab.is_visible("Off duty") and cast.ann.whereabouts().due is none
    tab.click("Go on duty")
    expect tab.is_visible("On duty")
  })
}

test "a team's list has just its district, the most needed first, and names no other team"
    with test_tabs {
  play(() => {
    cast = Cast()
    cast.bo.observe(cast.id("School"))
    cast.bo.refused_at(cast.id("Peak"), :unsafe)
    cast.bo.claim_next(cast.id("Mill"))
    tab = cast.ann.client.open_tab("/")
    expect tab.texts(css("tbody small")) == ["Hall", "Farm", "Peak", "Mill", "School"]
    expect column(tab, 3) == ["Unvisited", "Unvisited", "Reported unsafe", "Unvisited", "Observed"]
    expect column(tab, 4) == ["Claim", "Claim", "Claim", "Taken", "Claim"]
    expect not tab.received_text().contains("Bravo")
      and not tab.received_text().contains(cast.bo.team)
  })
}

test "a team can choose another station, and is warned if it's unsafe or taken" with test_tabs {
  play(() => {
    cast = Cast()
    if each(false, true) { cast.bo.observe(cast.id("Peak")) }
    cast.bo.refused_at(cast.id("Peak"), :unsafe)
    cast.bo.claim_next(cast.id("Mill"))
    tab = cast.ann.client.open_tab("/")
    tab.click("Claim Farm")
    expect cast.ann.route() == "- > Farm"
    tab.click("Claim Peak")
    tab.click("Claim anyway")
    expect cast.ann.route() == "- > Peak" and tab.has_text(css(".next"), "reported unsafe")
    tab.click("More for Mill")
    tab.click("Check in here")
    tab.click("Check in anyway")
    expect cast.ann.route() == "Mill > Peak"
    tab.click("Wrong station")
    tab.click("Undo check-in")
    tab.click("Give up the claim")
    tab.click("More for Hall")
    tab.click("Couldn't get in…")
    tab.click("Turned away")
    tab.click("Send report")
    expect cast.ann.route() == "- > -"
      and cast.boss.send(Server.reports.log())[0].station.name == "Hall"
  })
}

test "a claim's card says if a team couldn't get in there, or if it has been observed"
    with test_tabs {
  play(() => {
    cast = Cast()
    cast.bo.refused_at(cast.id("Peak"))
    cast.bo.observe(cast.id("Mill"))
    tab = cast.ann.client.open_tab("/")
    tab.click("Claim Peak")
    expect tab.texts(css(".next .alert")) == ["A team couldn't get in here earlier."]
    tab.click("Claim Mill")
    expect tab.texts(css(".next .alert"))
      == ["This station has been observed, so another visit won't add to coverage."]
    tab.click("Claim Farm")
    expect tab.texts(css(".next h2")) == ["Farm"] and tab.count(css(".next .alert")) == 0
  })
}

// Until the report is withdrawn, the warning has to outlast whatever else happens at the station.
test "a team that has claimed a station or is there is warned just while it's reported unsafe"
    with test_tabs {
  play(() => {
    cast = Cast()
    (ann, bo, peak) = (cast.ann, cast.bo, cast.id("Peak"))
    (is_observed, is_there, is_reported_first) =
      (each(false, true), each(false, true), each(false, true))
    if is_reported_first { bo.refused_at(peak, :unsafe) }
    if is_observed { bo.observe(peak) }
    if is_there { ann.check_in(peak) } else { ann.claim_next(peak) }
    tab = ann.client.open_tab("/")
    if not is_reported_first { bo.refused_at(peak, :unsafe) }
    card = if is_there { css(".visit") } else { css(".next") }
    expect becomes_true(3s, () => tab.has_text(card, "reported unsafe"))

    number = if is_observed and not is_reported_first { 2 } else { 1 }
    bo.client.send(Server.reports.withdraw(bo.team, number))
    expect becomes_true(3s, () => not tab.has_text(card, "reported unsafe"))
  })
}
