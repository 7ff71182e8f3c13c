// The order of the warning about silent teams, and which team its "We reached them" clears.
import test_tabs { BrowserTab, css }
import server/scenarios { wait }
import ./cast { Cast, Observer }
import ./main { play }
import ./model { Who }
import ./office { add_team, edit_settings, edit_team }
import ./scene_clock { today_at, wait_until }
import ./watch { WatchedTeam }

with scenarios, test_tabs

fn listed(tab: BrowserTab) -> List<Text> { tab.texts(css(".silent li p a")) }

fn is_asking_about(tab: BrowserTab, name: Str) -> Bool {
  tab.texts(css("dialog h2")) == ["Did you reach {name}?"]
}

// Bravo was last heard 30 seconds before Alpha, and it's 10:35.
fn two_silent_teams() -> Cast {
  cast = Cast()
  cast.cy.sign_off()
  wait_until("09:00:10")
  cast.bo.claim_next(cast.id("Peak"))
  wait_until("09:00:40")
  cast.ann.claim_next(cast.id("Mill"))
  wait_until("10:35:00")
  cast
}

test "two teams that went silent within a minute of each other never swap places" {
  set_time_limit(2m)
  play(() => {
    tab = two_silent_teams().boss.open_tab(each("/", "/teams"))
    while Clock.now() <= today_at("10:40:00") {
      expect listed(tab) == ["Bravo", "Alpha"]
      wait(1s)
    }
  })
}

test "teams that went on duty together are listed in alphabetical order" {
  play(() => {
    cast = Cast()
    cast.sign_each_off()
    cast.boss.send(Server.watch.sign_off(add_team(cast.boss, "Aardvark", "North")))
    cast.boss.send(Server.watch.start_all())
    wait(2h)
    expect listed(cast.boss.open_tab(each("/", "/teams")))
      == ["Aardvark", "Alpha", "Bravo", "Charlie"]
  })
}

test "“We reached them” asks first, and clears just the team that it named" {
  play(() => {
    tab = two_silent_teams().boss.open_tab(each("/", "/teams"))
    tab.click("We reached Bravo")
    expect is_asking_about(tab, "Bravo")
    tab.click("Cancel")
    wait(3s)
    expect listed(tab) == ["Bravo", "Alpha"]
    tab.click("We reached Bravo")
    tab.click("Yes, we reached them")
    expect listed(tab) == ["Alpha"] and tab.is_visible("Bravo is marked as heard from.")
  })
}

test "a second press on the top row doesn't clear the team that has moved up to it" {
  play(() => {
    tab = two_silent_teams().boss.open_tab("/")
    top_button = css(".silent li:first-child button")
    tab.click(top_button)
    tab.click("Yes, we reached them")
    wait(600ms)
    tab.click(top_button)
    wait(3s)
    expect listed(tab) == ["Alpha"] and is_asking_about(tab, "Alpha")
  })
}

test "if the team gets in touch while the question is open, no other is cleared in its place" {
  play(() => {
    cast = two_silent_teams()
    tab = cast.boss.open_tab(each("/", "/teams"))
    tab.click("We reached Bravo")
    expect is_asking_about(tab, "Bravo")
    cast.bo.client.open_tab("/").click("We're OK")
    wait(each(0s, 3s))
    if is_asking_about(tab, "Bravo") { tab.click("Yes, we reached them") }
    wait(3s)
    expect listed(tab) == ["Alpha"] and tab.count(css("dialog")) == 0
    expect cast.ann.whereabouts().last_heard?.round_down(1s) == today_at("09:00:40")
  })
}

// Each of these can move, remove or reword a row of the warning.
type Upset = word(Who) | sign_off(Who) | rename(Who) | pause(seconds: u8) | fall_silent
type Upsets = List<Upset> where it.size <= 5

fn observer(cast: Cast, who: Who) -> Observer {
  match who {
    :ann => cast.ann
    :bo => cast.bo
    :cy => cast.cy
  }
}

fn watched(cast: Cast, who: Who) -> WatchedTeam {
  cast.boss.send(Server.watch.board()).first_where(it => it.id == observer(cast, who).team)
    else panic("every team is on the board")
}

fn cause(cast: Cast, upset: Upset) {
  match upset {
    :word(who) => observer(cast, who).all_well()
    :sign_off(who) => observer(cast, who).sign_off()
    :rename(who) =>
      edit_team(cast.boss, observer(cast, who).team, it => { it.name = "A {it.name}" })
    :pause(seconds) => wait(1s * Int(seconds))
    :fall_silent => wait(6m)
  }
}

fn last_heard(cast: Cast) -> List<Moment?> {
  Who.all.map(who => watched(cast, who).whereabouts.last_heard)
}

test "whatever the rows do meanwhile, only the team that was asked about is marked, and only by a yes" (
  named: Who,
  upsets: Upsets,
  is_confirmed: Bool,
) {
  set_time_limit(2m)
  play(() => {
    cast = Cast()
    cast.sign_each_off()

    // Time is slow to pass with a tab open, so this uses the shortest limit.
    edit_settings(cast.boss, it => { it.silence_minutes = 5 })
    cast.boss.send(Server.watch.start_all())
    wait(6m)
    tab = cast.boss.open_tab("/")
    (name, at_first) = (watched(cast, named).details.name, last_heard(cast))
    tab.click("We reached {name}")
    expect last_heard(cast) == at_first
    for upset in upsets { cause(cast, upset) }
    wait(3s)

    // The question may only go if its team has been in touch.
    before = last_heard(cast)
    is_open = is_asking_about(tab, name)
    expect is_open or before[Int(named)] != at_first[Int(named)]
    if is_open {
      tab.click(if is_confirmed { "Yes, we reached them" } else { "Cancel" })
    }

    after = last_heard(cast)
    for who in Who.all {
      expect (after[Int(who)] != before[Int(who)]) == (who == named and is_open and is_confirmed)
    }
  })
}
