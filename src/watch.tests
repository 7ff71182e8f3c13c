import test_tabs { css }
import server/scenarios { becomes_true, kill, start, wait }
import ./cast { Cast }
import ./main { play }
import ./office { edit_settings }
import ./people
import ./reports
import ./screens { column, places }
import ./setup
import ./users { invited }

with scenarios

fn silent(cast: Cast) -> List<Text> {
  cast.boss.send(Server.watch.board()).filter_map(team => {
    team.silent_minutes.map(minutes => "{team.details.name} {minutes}")
  })
}

test "teams are listed as silent after 90 minutes, the longest first, even if they never set out" {
  play(() => {
    cast = Cast()
    wait(10m)
    cast.bo.claim_next(cast.id("Mill"))
    wait(10m)
    cast.ann.check_in(cast.id("Farm"))
    wait(69m)
    expect silent(cast).is_empty()
    wait(2m)
    expect silent(cast) == ["Charlie 91"]

    kill()
    start([])
    wait(20m)
    expect silent(cast) == ["Charlie 111", "Bravo 101", "Alpha 91"]
    cast.bo.all_well()
    cast.ann.refused_at(cast.id("Farm"))
    expect silent(cast) == ["Charlie 111"]
  })
}

test "a coordinator only ends a team's silence by saying that they've reached it" {
  play(() => {
    cast = Cast()
    (boss, team, mill) = (cast.boss, cast.ann.team, cast.id("Mill"))
    cast.ann.claim_next(cast.id("Farm"))
    wait(2h)
    boss.send(Server.moves.release(team, cast.id("Farm")))
    boss.send(Server.moves.check_in(team, mill))
    boss.send(Server.reports.check_out(team, mill))
    boss.send(Server.watch.start_duty(team))
    boss.send(Server.watch.start_all())
    expect silent(cast).has("Alpha 120")
    boss.send(Server.watch.all_well(team))
    expect silent(cast) == ["Bravo 120", "Charlie 120"]
  })
}

test "an observer who is made a coordinator doesn't speak for their team until they're one again" {
  play(() => {
    cast = Cast()
    (team, peak) = (cast.ann.team, cast.id("Peak"))
    (di, di_id) = invited("di", team_id: team)
    di.send(Server.moves.claim_next(team, peak))
    heard_at_nine = cast.ann.whereabouts().last_heard
    cast.boss.send(Server.people.set_role(di_id, :coordinator))
    wait(2h)
    di.send(Server.moves.release(team, peak))
    expect silent(cast).has("Alpha 120") and cast.ann.whereabouts().last_heard == heard_at_nine

    cast.boss.send(Server.people.set_role(di_id, :observer))
    di.send(Server.moves.claim_next(team, peak))
    expect silent(cast) == ["Bravo 120", "Charlie 120"]
  })
}

test "a team that has signed off isn't watched until it's back on duty" {
  play(() => {
    cast = Cast()
    cast.ann.claim_next(cast.id("Mill"))
    cast.sign_each_off()
    wait(10h)
    expect silent(cast).is_empty()

    // Signing off gave up the claim, and claiming puts a team back on duty.
    cast.bo.claim_next(cast.id("Mill"))
    wait(1h)
    cast.boss.send(Server.watch.start_all())
    wait(31m)
    expect silent(cast) == ["Bravo 91"]
    wait(1h)
    expect silent(cast) == ["Bravo 151", "Alpha 91", "Charlie 91"]
  })
}

test "a team can't be signed off while it's at a station, or by another team" {
  play(() => {
    cast = Cast()
    cast.ann.check_in(cast.id("Mill"))
    expect cast.boss.send(Server.watch.sign_off(cast.ann.team)) fails e
      and e.message == "The team is still at Mill. Check out first."
    expect cast.ann.client.send(Server.watch.sign_off(cast.bo.team)) fails e
      and e.kind is :forbidden
    expect cast.ann.client.send(Server.watch.all_well(cast.bo.team)) fails e
      and e.kind is :forbidden
    expect cast.ann.client.send(Server.watch.board()) fails e and e.kind is :forbidden
  })
}

test "only a coordinator can change the limit, which applies at once" {
  play(() => {
    cast = Cast()
    wait(31m)
    expect cast.ann.client.send(Server.setup.current()).silence_minutes == 90
    expect edit_settings(cast.ann.client, it => { it.silence_minutes = 30 }) fails e
      and e.kind is :forbidden
    edit_settings(cast.boss, it => { it.silence_minutes = 30 })
    expect silent(cast).size == 3
  })
}

// ## Through the page

test "an open board shows a team going silent, until the coordinator reaches it" with test_tabs {
  play(() => {
    cast = Cast()
    cast.ann.check_in(cast.id("Mill"))
    wait(89m)
    for it in [copy cast.bo, copy cast.cy] { it.all_well() }
    tab = cast.boss.open_tab(each("/", "/teams"))
    expect tab.count(css(".silent")) == 0
    is_hidden = each(false, true)
    if is_hidden { tab.hide() }
    wait(150s)
    expect tab.title().starts_with("(1 silent)")
    if is_hidden { tab.show() }
    expect tab.texts(css(".silent h2")) == ["1 team has been silent too long"]
    expect tab.texts(css(".silent li p")) == ["Alpha, silent for 1h 31m"]
    expect tab.texts(css(".silent li small")) == ["North · At Mill"]
    expect tab.has_text(css("nav .badge"), "1")
    if tab.address() == "/teams" {
      expect column(tab, 4).map(it => it.ends_with("Silent")) == [true, false, false]
    }

    wait(1s)
    tab.click("We reached Alpha")
    tab.click("Yes, we reached them")
    expect tab.count(css(".silent, nav .badge")) == 0
  })
}

test "a coordinator's own team has the same screen as any other" with test_tabs {
  play(() => {
    cast = Cast()
    (di, _) = invited("di", :coordinator, cast.ann.team)
    wait(2h)
    tab = di.open_tab("/teams/{each(copy cast.ann.team, copy cast.bo.team)}")
    expect tab.has_text(css("main"), "That doesn't count as word from them")
    expect tab.texts(css(".duty button")) == ["We reached them", "Sign off"]
    tab.click("We reached them")
    expect tab.is_visible("On duty") and silent(cast).size == 2
  })
}

test "a coordinator's hidden tab counts the silent teams in its title, on every screen"
    with test_tabs {
  play(() => {
    cast = Cast()
    wait(89m)
    cast.ann.check_in(cast.id("Mill"))
    (path, section): (Text, Text) = each(
      ("/", "Overview"),
      ("/teams", "Teams"),
      ("/teams/{cast.ann.team}", "Teams"),
      ("/stations", "Stations"),
      ("/reports", "Reports"),
      ("/people", "People"),
      ("/settings", "Settings"),
      ("/account", "Account"),
    )

    tab = cast.boss.open_tab(path)
    usual = tab.title()
    expect not usual.contains("silent")
    tab.hide()
    wait(150s)
    expect tab.title() == "(2 silent) {section}"
    for it in [copy cast.bo, copy cast.cy] { it.all_well() }
    wait(1m)
    expect tab.title() == usual
  })
}

test "the title keeps its count as the coordinator moves between screens" with test_tabs {
  play(() => {
    cast = Cast()
    wait(2h)
    tab = cast.boss.open_tab("/account")
    for name in ["Stations", "Reports", "People", "Overview"] {
      tab.click(css("header nav a", text: name))
      expect tab.title() == "(3 silent) {name}"
    }
  })
}

test "a team that sets out while it's being signed off keeps its claim, and is still watched"
    with test_tabs {
  play(() => {
    cast = Cast()
    tab = cast.boss.open_tab("/teams/{cast.ann.team}")
    tab.click("Sign off")
    cast.ann.claim_next(cast.id("Peak"))
    wait(3s)
    tab.click("Go off duty")
    expect cast.ann.route() == "- > Peak" and tab.is_visible("The team has just claimed Peak.")
    wait(91m)
    expect silent(cast).has("Alpha 91")

    // Someone who has seen the claim, and has reached the team, can give it up.
    tab.click("We reached them")
    tab.click("Sign off")
    tab.click("Go off duty")
    expect cast.ann.route() == "- > -" and cast.ann.whereabouts().due is none
  })
}

test "the coordinator sees where every team is, and an observer is turned away" with test_tabs {
  play(() => {
    cast = Cast()
    cast.ann.check_in(cast.id("Mill"))
    cast.ann.claim_next(cast.id("Farm"))
    cast.bo.claim_next(cast.id("Peak"))
    cast.boss.send(Server.watch.sign_off(cast.cy.team))
    wait(10m)
    tab = cast.boss.open_tab("/teams")
    expect places(tab) == ["At Mill", "Heading to Peak", "Off duty"]
    expect tab.texts(css("tbody .status + small"))[0].ends_with(", then Farm")
    expect column(tab, 4) == ["10 minutes ago", "10 minutes ago", "Never"]
    tab.click("Put all on duty")
    tab.click("Put on duty")
    expect places(tab)[2] == "Not heard from yet"

    tab.click("Alpha")
    tab.click("Check out")
    expect cast.boss.send(Server.reports.log())[0].author == "Coordinator"
    cast.ann.refused_at(cast.id("Farm"), :out_of_reach)
    tab.visit("/teams")
    expect places(tab)[0] == "Last at Mill"

    spy = cast.cy.client.open_tab("/")
    for path in ["/teams", "/teams/{cast.bo.team}", "/reports", "/stations", "/people"] {
      spy.visit(path)
      expect spy.is_visible("Back to the board")
    }

    expect not spy.received_text().contains("Peak")
  })
}
