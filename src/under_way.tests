// Visits that are under way: what counts as one, how it steers the teams, and who is shown it.
import calls { Edit }
import random
import test_tabs { BrowserTab, css }
import server/scenarios { becomes_true, kill, start, wait }
import ./cast { Cast }
import ./coverage
import ./field
import ./importing
import ./main { play }
import ./moves
import ./office { add_team }
import ./reports
import ./stations { Details }
import ./users { signed_in }

with scenarios

// Returns each kind's number of stations under way and its expected share, as in "1 under way,
// 50%".
fn outlook(overview: BrowserTab) -> List<Text> {
  (counts, shares) =
    (overview.texts(css(".mix .under-way")), overview.texts(css(".of-expected .bar-figure")))
  expect counts.size == shares.size
  List.filled_by(counts.size, row => "{counts[row]}, {shares[row]}")
}

fn expect_outlook(overview: BrowserTab, wanted: [Text]) {
  _ = becomes_true(3s, () => outlook(overview) == wanted)
  expect outlook(overview) == wanted
}

const one_urban: List<Text> = ["1 under way, 100%", "0 under way, 0%", "0 under way, 0%"]
const urban_and_rural: List<Text> = ["1 under way, 50%", "1 under way, 50%", "0 under way, 0%"]

test "teams that choose one after another are sent to different kinds, and observe nothing yet"
    with test_tabs {
  play(() => {
    cast = Cast()
    office = cast.boss.open_tab("/")
    expect_outlook(office, [])
    expect cast.ann.suggestion() == "School"
    cast.ann.claim_next(cast.id("School"))
    expect cast.bo.suggestion() == "Mill" and cast.cy.suggestion() == "Barn"
    cast.bo.claim_next(cast.id("Mill"))
    expect cast.cy.suggestion() == "Library"
    expect_outlook(office, urban_and_rural)
    expect office.texts(css(".of-expected .bar-label"))[0] == "With visits under way"
    expect office.texts(css(".stats dd"))[..4] == ["0", "0% of 8", "None", "No visits yet"]
    expect office.texts(css(".of-observed .bar-figure")) == ["0%", "0%", "0%"]
    expect office.texts(css(".mix .badge")).all(it => it == "No visits yet")
  })
}

test "a station that two teams hold counts once, and isn't under way once it's observed"
    with test_tabs {
  play(() => {
    cast = Cast()
    (office, mill) = (cast.boss.open_tab("/"), cast.id("Mill"))
    cast.ann.claim_next(mill)
    cast.bo.check_in(mill)
    cast.cy.claim_next(cast.id("Library"))
    expect_outlook(office, urban_and_rural)

    cast.bo.client.send(Server.reports.check_out(cast.bo.team, mill))
    expect cast.ann.route() == "- > Mill"
    for has_arrived in [false, true] {
      if has_arrived { cast.ann.check_in(mill) }
      expect cast.bo.suggestion() == "Peak"
      wait(3s)
      expect_outlook(office, ["1 under way, 50%", "0 under way, 50%", "0 under way, 0%"])
    }
  })
}

type Ending = given_up | released | turned_away | unsafe

test "a visit stops being under way when its claim ends, or the station is reported unsafe"
    with test_tabs {
  play(() => {
    cast = Cast()
    (ann, bo, school) = (cast.ann, cast.bo, cast.id("School"))
    ann.claim_next(school)
    office = cast.boss.open_tab("/")
    expect_outlook(office, one_urban)
    expect cast.cy.suggestion() == "Barn"

    ending = each(Ending.all)
    match ending {
      :given_up => ann.client.send(Server.moves.release(ann.team, school))
      :released => cast.boss.send(Server.moves.release(ann.team, school))
      :turned_away => ann.refused_at(school)
      :unsafe => bo.refused_at(school, :unsafe)
    }

    expect_outlook(office, [])
    expect cast.cy.suggestion() == "Library"

    match ending {
      :unsafe => bo.client.send(Server.reports.withdraw(bo.team, 1))
      else => bo.claim_next(school)
    }

    expect_outlook(office, one_urban)
    expect cast.cy.suggestion() == "Barn"
  })
}

test "a silent team's visit stays under way, and follows its station's kind" with test_tabs {
  play(() => {
    cast = Cast()
    cast.ann.claim_next(cast.id("School"))
    wait(2h)
    expect cast.warning("Alpha") is not none
    if each(false, true) {
      kill()
      start([])
    }

    office = cast.boss.open_tab("/")
    expect_outlook(office, one_urban)
    expect cast.cy.suggestion() == "Barn"

    school = Details { code: "School", name: "School", district: "North", kind: "Urban" }
    editing = Edit.of(school, Details { ..school, kind: "Rural" })
    _ = cast.boss.send(Server.stations.update(cast.id("School"), editing))

    // School is listed first, so its new kind now leads the chart.
    expect becomes_true(3s, () => office.texts(css(".mix h3")) == ["Rural", "Urban", "Remote"])
    expect outlook(office) == ["1 under way, 100%", "0 under way, 0%", "0 under way, 0%"]
    expect cast.cy.suggestion() == "Library"
  })
}

test "a team's own check-in and claim count toward what it needs next" {
  play(() => {
    cast = Cast()
    cast.ann.check_in(cast.id("School"))
    expect cast.ann.suggestion() == "Mill"
    cast.ann.claim_next(cast.id("Mill"))
    expect cast.ann.suggestion() == "Peak"
  })
}

fn expect_card(phone: BrowserTab, station: Str, reason: Str) {
  _ = becomes_true(3s, () => phone.texts(css(".suggestion h2")) == [station])
  expect phone.texts(css(".suggestion h2")) == [station] and phone.texts(css(".why")) == [reason]
}

test "the reason names the visits under way just when they changed the kind" with test_tabs {
  play(() => {
    cast = Cast()
    (bo, cy) = (cast.bo.client.open_tab("/"), cast.cy.client.open_tab("/"))
    cast.ann.claim_next(cast.id("School"))
    swayed = "Counting the visits under way, Rural stations are the most needed here."
    expect_card(bo, "Mill", swayed)
    expect_card(cy, "Barn", swayed)
    bo.click("Claim this station")
    expect_card(
      cy,
      "Library",
      "Urban stations are 50% of the region, and no station has been observed yet.",
    )
  })
}

test "a kind that nobody has observed can lose its turn to a visit under way" with test_tabs {
  play(() => {
    cast = Cast()
    cast.ann.claim_next(cast.id("Mill"))
    cast.cy.claim_next(cast.id("Library"))
    cast.bo.observe(cast.id("Mill"))
    phone = cast.bo.client.open_tab("/")
    for has_arrived in [false, true] {
      if has_arrived { cast.ann.check_in(cast.id("Mill")) }
      wait(3s)
      expect_card(
        phone,
        "Peak",
        "Counting the visits under way, Remote stations are the most needed here.",
      )
    }
  })
}

// Urban would lead without the visits under way, but those two stations aren't open either way.
test "the reason stays as it was if the other kind's stations are just taken" with test_tabs {
  play(() => {
    cast = Cast()
    cast.ann.check_in(cast.id("School"))
    cast.ann.claim_next(cast.id("Hall"))
    expect_card(
      cast.bo.client.open_tab("/"),
      "Mill",
      "Rural stations are 38% of the region, and no station has been observed yet.",
    )
  })
}

type Listing = commonest_first | rarest_first | shuffled

// Six districts each have 60 urban, 30 rural and 10 remote stations.
fn sheet(listing: Listing) -> Text {
  var rows = List.filled_by(600, n => {
    kind = if n < 360 { "Urban" } else if n < 540 { "Rural" } else { "Remote" }
    "{n},Hut {n},District {n % 6},{kind}\n"
  })

  var rng = random.new(7)
  if listing is :rarest_first { rows.reverse() }
  if listing is :shuffled { rng.shuffle(edit rows) }
  "code,name,district,kind\n{rows.join("")}"
}

test "thirty teams that choose together observe the region's own mix in every round" {
  set_time_limit(5m)
  play(() => {
    boss = signed_in("admin")
    _ = boss.send(Server.importing.add_all(sheet(each(Listing.all))))
    team_ids = List.filled_by(30, n => add_team(boss, "Team {n}", "District {n / 5}"))
    for round in 1..=6 {
      claims = team_ids.map(team => {
        station = boss.send(Server.field.briefing(team)).suggested_id else panic("one is open")
        boss.send(Server.moves.claim_next(team, station))
        (copy team, station)
      })

      for (team, station) in claims {
        boss.send(Server.moves.check_in(team, station))
        boss.send(Server.reports.check_out(team, station))
      }

      region = boss.send(Server.coverage.region())
      expect ["Urban", "Rural", "Remote"].map(kind => region.tally(kind).observed)
        == [18 * round, 9 * round, 3 * round]
    }
  })
}

test "the third bar is drawn to the same scale, even when it's the longest" with test_tabs {
  play(() => {
    cast = Cast()
    cast.ann.claim_next(cast.id("Peak"))
    office = cast.boss.open_tab("/")
    for (bar, width) in [("3) .of-expected", 100), ("3) .of-all", 13), ("1) .of-all", 50)] {
      style = office.attribute(css(".mix li:nth-child({bar} .bar"), "style") else ""
      expect style.contains(" {width}%") or style.contains(":{width}%")
    }
  })
}

test "a team's chart has nothing of what's under way, whoever opens it" with test_tabs {
  play(() => {
    cast = Cast()
    cast.ann.claim_next(cast.id("School"))
    (phone, office) = (cast.ann.client.open_tab("/"), cast.boss.open_tab("/teams/{cast.ann.team}"))
    for tab in [copy phone, office] {
      expect tab.count(css(".mix .bar")) == 6 and outlook(tab).is_empty()
    }
  })
}

// Returns how many of North's squares there are in all, and how many are observed, under way and
// refused.
fn squares(overview: BrowserTab) -> List<Size> {
  ["i", "i.observed", "i.under-way", "i.refused"].map(
    it => overview.count(css("[aria-label=North] {it}"))
  )
}

test "a district's card draws a station once, however it's held or was refused" with test_tabs {
  play(() => {
    cast = Cast()
    (ann, bo, school) = (cast.ann, cast.bo, cast.id("School"))
    ann.refused_at(school)
    office = cast.boss.open_tab("/")
    expect office.texts(css(".legend span"))
      == ["Observed", "Under way", "Couldn't get in", "Unvisited"]
    expect squares(office) == [5, 0, 0, 1]

    bo.claim_next(school)
    ann.check_in(school)
    expect becomes_true(3s, () => squares(office) == [5, 0, 1, 0])
    expect office.texts(css(".stats dd"))[4..6] == ["1", "Still not observed"]
    expect office.texts(css(".district .count")) == ["0/2", "0/2", "0/1", "0/2", "0/1"]
    expect office.count(css("[aria-label=South] i.under-way")) == 0

    // Bo keeps the claim through both of these.
    ann.refused_at(school, :unsafe)
    expect becomes_true(3s, () => squares(office) == [5, 0, 0, 1])
    ann.observe(school)
    expect becomes_true(3s, () => squares(office) == [5, 1, 0, 0])
  })
}

test "a kind that's drawn as one bar has a part for what's under way" with test_tabs {
  play(() => {
    cast = Cast()
    rows = List.filled_by(60, n => "{n},Hut {n},South,Rural\n").join("")
    _ = cast.boss.send(Server.importing.add_all("code,name,district,kind\n{rows}"))
    cast.cy.refused_at(cast.id("Barn"))
    cast.cy.claim_next(cast.id("Barn"))
    office = cast.boss.open_tab("/")
    expect office.attribute(css(".strip"), "aria-label")
      == "0 observed, 1 under way, 0 refused, 60 unvisited"
    share =
      office.bounding_box(css(".strip .under-way")).width / office.bounding_box(css(".strip")).width
    expect (share * 61.0).round() == 1.0
  })
}
