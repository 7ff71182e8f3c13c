// The warning about silent teams: who is in it, how it's shown, its order, and what clears a team.
import test_tabs { BrowserTab, css }
import server/scenarios { kill, start, wait }
import ./cast { Cast, Observer }
import ./main { play }
import ./model { Who }
import ./moves
import ./office { add_team, edit_settings, edit_team }
import ./people
import ./reports
import ./scene_clock { today_at, wait_until }
import ./screens { column }
import ./setup
import ./users { invited }
import ./watch { WatchedTeam }

with scenarios, test_tabs

// ## Who is in it

test "teams are listed as silent after 90 minutes, the longest first, even if they never set out" {
  play(() => {
    cast = Cast()
    wait(10m)
    cast.bo.claim_next(cast.id("Mill"))
    wait(10m)
    cast.ann.check_in(cast.id("Farm"))
    wait(69m)
    expect cast.silent().is_empty()
    wait(2m)
    expect cast.silent() == ["Charlie 91"]

    kill()
    start([])
    wait(20m)
    expect cast.silent() == ["Charlie 111", "Bravo 101", "Alpha 91"]
    cast.bo.all_well()
    cast.ann.refused_at(cast.id("Farm"))
    expect cast.silent() == ["Charlie 111"]
  })
}

test "only a coordinator can change the limit, which applies at once" {
  play(() => {
    cast = Cast()
    wait(31m)
    expect cast.ann.client.send(Server.setup.current()).silence_minutes == 90
    expect edit_settings(cast.ann.client, it => { it.silence_minutes = 30 }) fails e
      and e.kind is :forbidden
    edit_settings(cast.boss, it => { it.silence_minutes = 30 })
    expect cast.silent().size == 3
  })
}

test "a coordinator only ends a team's silence by saying that they've reached it" {
  play(() => {
    cast = Cast()
    (boss, team, mill) = (cast.boss, cast.ann.team, cast.id("Mill"))
    cast.ann.claim_next(cast.id("Farm"))
    wait(2h)
    boss.send(Server.moves.release(team, cast.id("Farm")))
    boss.send(Server.moves.check_in(team, mill))
    boss.send(Server.reports.check_out(team, mill))
    boss.send(Server.watch.start_duty(team))
    boss.send(Server.watch.start_all())
    expect cast.silent().has("Alpha 120")
    boss.send(Server.watch.all_well(team))
    expect cast.silent() == ["Bravo 120", "Charlie 120"]
  })
}

test "an observer who is made a coordinator doesn't speak for their team until they're one again" {
  play(() => {
    cast = Cast()
    (team, peak) = (cast.ann.team, cast.id("Peak"))
    (di, di_id) = invited("di", team_id: team)
    di.send(Server.moves.claim_next(team, peak))
    heard_at_nine = cast.ann.whereabouts().last_heard
    cast.boss.send(Server.people.set_role(di_id, :coordinator))
    wait(2h)
    di.send(Server.moves.release(team, peak))
    expect cast.silent().has("Alpha 120") and cast.ann.whereabouts().last_heard == heard_at_nine

    cast.boss.send(Server.people.set_role(di_id, :observer))
    di.send(Server.moves.claim_next(team, peak))
    expect cast.silent() == ["Bravo 120", "Charlie 120"]
  })
}

// ## Where it's shown

test "an open board shows a team going silent, until the coordinator reaches it" {
  play(() => {
    cast = Cast()
    cast.ann.check_in(cast.id("Mill"))
    wait(89m)
    for it in [copy cast.bo, copy cast.cy] { it.all_well() }
    tab = cast.boss.open_tab(each("/", "/teams"))
    expect tab.count(css(".silent")) == 0
    is_hidden = each(false, true)
    if is_hidden { tab.hide() }
    wait(150s)
    expect tab.title().starts_with("(1 silent)")
    if is_hidden { tab.show() }
    expect tab.texts(css(".silent h2")) == ["1 team has been silent too long"]
    expect tab.texts(css(".silent li p")) == ["Alpha, silent for 1h 31m"]
    expect tab.texts(css(".silent li small")) == ["North · At Mill"]
    expect tab.has_text(css("nav .badge"), "1")
    if tab.address() == "/teams" {
      expect column(tab, 4).map(it => it.ends_with("Silent")) == [true, false, false]
    }

    wait(1s)
    tab.click("We reached Alpha")
    tab.click("Yes, we reached them")
    expect tab.count(css(".silent, nav .badge")) == 0
  })
}

test "a coordinator's hidden tab counts the silent teams in its title, on every screen" {
  play(() => {
    cast = Cast()
    wait(89m)
    cast.ann.check_in(cast.id("Mill"))
    (path, section): (Text, Text) = each(
      ("/", "Overview"),
      ("/teams", "Teams"),
      ("/teams/{cast.ann.team}", "Teams"),
      ("/stations", "Stations"),
      ("/reports", "Reports"),
      ("/people", "People"),
      ("/settings", "Settings"),
      ("/account", "Account"),
    )

    tab = cast.boss.open_tab(path)
    usual = tab.title()
    expect not usual.contains("silent")
    tab.hide()
    wait(150s)
    expect tab.title() == "(2 silent) {section}"
    for it in [copy cast.bo, copy cast.cy] { it.all_well() }
    wait(1m)
    expect tab.title() == usual
  })
}

test "the title keeps its count as the coordinator moves between screens" {
  play(() => {
    cast = Cast()
    wait(2h)
    tab = cast.boss.open_tab("/account")
    for name in ["Stations", "Reports", "People", "Overview"] {
      tab.click(css("header nav a", text: name))
      expect tab.title() == "(3 silent) {name}"
    }
  })
}

// ## Its order

fn listed(tab: BrowserTab) -> List<Text> { tab.texts(css(".silent li p a")) }

// Bravo was last heard 30 seconds before Alpha, and it's 10:35.
fn two_silent_teams() -> Cast {
  cast = Cast()
  cast.cy.sign_off()
  wait_until("09:00:10")
  cast.bo.claim_next(cast.id("Peak"))
  wait_until("09:00:40")
  cast.ann.claim_next(cast.id("Mill"))
  wait_until("10:35:00")
  cast
}

test "two teams that went silent within a minute of each other never swap places" {
  set_time_limit(2m)
  play(() => {
    tab = two_silent_teams().boss.open_tab(each("/", "/teams"))
    while Clock.now() <= today_at("10:40:00") {
      expect listed(tab) == ["Bravo", "Alpha"]
      wait(1s)
    }
  })
}

test "teams that went on duty together are listed in alphabetical order" {
  play(() => {
    cast = Cast()
    cast.sign_each_off()
    cast.boss.send(Server.watch.sign_off(add_team(cast.boss, "Aardvark", "North")))
    cast.boss.send(Server.watch.start_all())
    wait(2h)
    expect listed(cast.boss.open_tab(each("/", "/teams")))
      == ["Aardvark", "Alpha", "Bravo", "Charlie"]
  })
}

// ## "We reached them"

fn is_asking_about(tab: BrowserTab, name: Str) -> Bool {
  tab.texts(css("dialog h2")) == ["Did you reach {name}?"]
}

test "“We reached them” asks first, and clears just the team that it named" {
  play(() => {
    tab = two_silent_teams().boss.open_tab(each("/", "/teams"))
    tab.click("We reached Bravo")
    expect is_asking_about(tab, "Bravo")
    tab.click("Cancel")
    wait(3s)
    expect listed(tab) == ["Bravo", "Alpha"]
    tab.click("We reached Bravo")
    tab.click("Yes, we reached them")
    expect listed(tab) == ["Alpha"] and tab.is_visible("Bravo is marked as heard from.")
  })
}

test "a second press on the top row doesn't clear the team that has moved up to it" {
  play(() => {
    tab = two_silent_teams().boss.open_tab("/")
    top_button = css(".silent li:first-child button")
    tab.click(top_button)
    tab.click("Yes, we reached them")
    wait(600ms)
    tab.click(top_button)
    wait(3s)
    expect listed(tab) == ["Alpha"] and is_asking_about(tab, "Alpha")
  })
}

test "if the team gets in touch while the question is open, no other is cleared in its place" {
  play(() => {
    cast = two_silent_teams()
    tab = cast.boss.open_tab(each("/", "/teams"))
    tab.click("We reached Bravo")
    expect is_asking_about(tab, "Bravo")
    cast.bo.client.open_tab("/").click("We're OK")
    wait(each(0s, 3s))
    if is_asking_about(tab, "Bravo") { tab.click("Yes, we reached them") }
    wait(3s)
    expect listed(tab) == ["Alpha"] and tab.count(css("dialog")) == 0
    expect cast.ann.whereabouts().last_heard?.round_down(1s) == today_at("09:00:40")
  })
}

// Each of these can move, remove or reword a row of the warning.
type Upset = word(Who) | sign_off(Who) | rename(Who) | pause(seconds: u8) | fall_silent
type Upsets = List<Upset> where it.size <= 5

fn observer(cast: Cast, who: Who) -> Observer {
  match who {
    :ann => cast.ann
    :bo => cast.bo
    :cy => cast.cy
  }
}

fn watched(cast: Cast, who: Who) -> WatchedTeam {
  cast.boss.send(Server.watch.board()).first_where(it => it.id == observer(cast, who).team)
    else panic("every team is on the board")
}

fn cause(cast: Cast, upset: Upset) {
  match upset {
    :word(who) => observer(cast, who).all_well()
    :sign_off(who) => observer(cast, who).sign_off()
    :rename(who) =>
      edit_team(cast.boss, observer(cast, who).team, it => { it.name = "A {it.name}" })
    :pause(seconds) => wait(1s * Int(seconds))
    :fall_silent => wait(6m)
  }
}

fn last_heard(cast: Cast) -> List<Moment?> {
  Who.all.map(who => watched(cast, who).whereabouts.last_heard)
}

test "whatever the rows do meanwhile, only the team that was asked about is marked, and only by a yes" (
  named: Who,
  upsets: Upsets,
  is_confirmed: Bool,
) {
  set_time_limit(2m)
  play(() => {
    cast = Cast()
    cast.sign_each_off()

    // Time is slow to pass with a tab open, so this uses the shortest limit.
    edit_settings(cast.boss, it => { it.silence_minutes = 5 })
    cast.boss.send(Server.watch.start_all())
    wait(6m)
    tab = cast.boss.open_tab("/")
    (name, at_first) = (watched(cast, named).details.name, last_heard(cast))
    tab.click("We reached {name}")
    expect last_heard(cast) == at_first
    for upset in upsets { cause(cast, upset) }
    wait(3s)

    // The question may only go if its team has been in touch.
    before = last_heard(cast)
    is_open = is_asking_about(tab, name)
    expect is_open or before[Int(named)] != at_first[Int(named)]
    if is_open {
      tab.click(if is_confirmed { "Yes, we reached them" } else { "Cancel" })
    }

    after = last_heard(cast)
    for who in Who.all {
      expect (after[Int(who)] != before[Int(who)]) == (who == named and is_open and is_confirmed)
    }
  })
}
