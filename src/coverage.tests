import test_tabs { css, role }
import server/scenarios { becomes_true, wait }
import ../share/mix { Tally }
import ./cast { Cast }
import ./importing
import ./main { play }
import ./screens { column }
import ./users { joined, signed_in }

with scenarios

test "a station counts once however often it's visited, and a refusal doesn't count" {
  play(() => {
    cast = Cast()
    for observer in [copy cast.ann, copy cast.ann, copy cast.bo] {
      observer.observe(cast.id("School"))
    }

    cast.cy.observe(cast.id("Barn"))
    for _ in 0..2 { cast.ann.refused_at(cast.id("Peak")) }
    cast.bo.check_in(cast.id("Mill"))

    mix = cast.cy.client.send(Server.coverage.region())
    expect mix.total == Tally { stations: 8, observed: 2, refused: 1 }
    expect mix.tally("Urban") == Tally { stations: 4, observed: 1 }
    expect mix.tally("Rural") == Tally { stations: 3, observed: 1 }
    expect mix.tally("Remote") == Tally { stations: 1, refused: 1 }

    [north, south] = cast.boss.send(Server.coverage.districts()) else panic("there should be two")
    expect north.outlook.mix.total == Tally { stations: 5, observed: 1, refused: 1 }
      and north.team_count == 2
    expect south.outlook.mix.total == Tally { stations: 3, observed: 1 } and south.team_count == 1
  })
}

test "someone with no team sees no coverage, and a team doesn't see each district's" {
  play(() => {
    cast = Cast()
    expect joined("mal").send(Server.coverage.region()) fails e and e.kind is :forbidden
    expect cast.ann.client.send(Server.coverage.outlook()) fails e and e.kind is :forbidden
    expect cast.ann.client.send(Server.coverage.districts()) fails e and e.kind is :forbidden
  })
}

// ## Through the page

// Three of the eight stations are observed, two of them urban, and the school twice.
fn morning() -> Cast {
  cast = Cast()
  for name in ["School", "Hall"] { cast.ann.observe(cast.id(name)) }
  cast.bo.observe(cast.id("School"))
  cast.cy.observe(cast.id("Barn"))
  cast.ann.refused_at(cast.id("Peak"))
  cast.bo.check_in(cast.id("Mill"))
  cast.cy.sign_off()
  cast
}

test "the overview has each kind's two shares, and draws them to one scale" with test_tabs {
  play(() => {
    tab = morning().boss.open_tab("/")
    expect tab.texts(css(".mix h3")) == ["Urban", "Rural", "Remote"]
    expect tab.texts(css(".mix small")) == ["2 of 4 observed", "1 of 3 observed", "0 of 1 observed"]
    expect tab.texts(css(".of-all .bar-figure")) == ["50%", "38%", "13%"]
    expect tab.texts(css(".of-observed .bar-figure")) == ["67%", "33%", "0%"]
    expect tab.texts(css(".mix .badge")) == ["17 points over", "5 points under", "None observed"]
    expect tab.texts(css(".mix .underseen h3")) == ["Rural", "Remote"]
    for (bar, width) in [("1) .of-observed", 100), ("1) .of-all", 74), ("2) .of-observed", 49)] {
      style = tab.attribute(css(".mix li:nth-child({bar} .bar"), "style") else ""
      expect style.contains(" {width}%") or style.contains(":{width}%")
    }
  })
}

test "the overview's figures and districts follow what the teams do" with test_tabs {
  play(() => {
    cast = morning()
    tab = cast.boss.open_tab("/")
    expect tab.texts(css(".stats dd")) == [
      "3", "38% of 8", "Remote", "None observed", "1", "Still not observed", "2 of 3",
      "1 at a station",
    ]
    expect tab.texts(css(".district p")) == ["2 of 5 observed", "1 of 3 observed"]
    expect tab.texts(css(".district small")) == ["2 teams", "1 team"]
    expect tab.texts(css(".district .count")) == ["2/2", "0/2", "0/1", "0/2", "1/1"]
    squares = ["i", "i.observed", "i.refused"].map(it => tab.count(css("[aria-label=North] {it}")))
    expect squares == [5, 2, 1]

    cast.ann.observe(cast.id("Peak"))
    expect becomes_true(
      3s,
      () => tab.texts(css(".stats dd"))[..5] == ["4", "50% of 8", "Rural", "13 points under", "0"],
    )
  })
}

test "once every station is observed, all is in proportion, and another claim changes nothing"
    with test_tabs {
  play(() => {
    cast = Cast()
    for name in ["School", "Hall", "Mill", "Farm", "Peak"] { cast.ann.observe(cast.id(name)) }
    for name in ["Library", "Depot", "Barn"] { cast.cy.observe(cast.id(name)) }
    tab = cast.boss.open_tab("/")
    for has_claimed in [false, true] {
      if has_claimed { cast.bo.claim_next(cast.id("Peak")) }
      wait(3s)
      expect tab.texts(css(".stats dd"))[..4]
        == ["8", "100% of 8", "None", "Every kind is in proportion"]
      expect tab.texts(css(".mix .badge")) == ["In proportion", "In proportion", "In proportion"]
      expect not tab.is_visible("Where teams are needed") and tab.count(css(".of-expected")) == 0
    }
  })
}

test "a district's name leads to its stations" with test_tabs {
  play(() => {
    tab = Cast().boss.open_tab("/")
    tab.click(role(:link, "South"))
    expect column(tab, 1) == ["Library", "Depot", "Barn"]
  })
}

test "a kind with too many stations for squares is drawn as one bar" with test_tabs {
  play(() => {
    cast = Cast()
    rows = List.filled_by(60, n => "{n},Hut {n},South,Rural\n").join("")
    _ = cast.boss.send(Server.importing.add_all("code,name,district,kind\n{rows}"))
    cast.cy.observe(cast.id("Barn"))
    tab = cast.boss.open_tab("/")
    expect tab.attribute(css(".strip"), "aria-label") == "1 observed, 0 refused, 60 unvisited"
    observed_share =
      tab.bounding_box(css(".strip .observed")).width / tab.bounding_box(css(".strip")).width
    expect (observed_share * 61.0).round() == 1.0
  })
}

test "a new mission is shown its first steps, and a newcomer is told to wait" with test_tabs {
  play(() => {
    expect signed_in("admin").open_tab("/").is_visible("Set up the mission")
    expect joined("di").open_tab("/").has_text(css("main"), "hasn't put you on a team yet")
  })
}
