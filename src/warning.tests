// The order of the warning about silent teams, and which team its "We reached them" clears.
import test_tabs { BrowserTab, css }
import time
import server/scenarios { wait }
import ./cast { Cast }
import ./main { play }
import ./teams { add_team }
import ./watch

with scenarios, test_tabs

fn today_at(clock: Str) -> Moment {
  time.parse("2027-03-01T{clock}Z") else panic("that's a time")
}

fn wait_until(clock: Str) { wait(today_at(clock) - Clock.now()) }

fn listed(tab: BrowserTab) -> List<Text> { tab.texts(css(".silent li p a")) }

// Bravo was last heard 30 seconds before Alpha, and it's 10:35.
fn two_silent_teams() -> Cast {
  cast = Cast()
  cast.cy.client.send(Server.watch.sign_off(cast.cy.team))
  wait_until("09:00:10")
  cast.bo.claim_next(cast.id("Peak"))
  wait_until("09:00:40")
  cast.ann.claim_next(cast.id("Mill"))
  wait_until("10:35:00")
  cast
}

test "two teams that went silent within a minute of each other never swap places" {
  set_time_limit(2m)
  play(() => {
    tab = two_silent_teams().boss.open_tab(each("/", "/teams"))
    while Clock.now() <= today_at("10:40:00") {
      expect listed(tab) == ["Bravo", "Alpha"]
      wait(1s)
    }
  })
}

test "teams that went on duty together are listed in alphabetical order" {
  play(() => {
    cast = Cast()
    for it in [copy cast.ann, copy cast.bo, copy cast.cy] {
      it.client.send(Server.watch.sign_off(it.team))
    }

    cast.boss.send(Server.watch.sign_off(add_team(cast.boss, "Aardvark", "North")))
    cast.boss.send(Server.watch.start_all())
    wait(2h)
    expect listed(cast.boss.open_tab(each("/", "/teams")))
      == ["Aardvark", "Alpha", "Bravo", "Charlie"]
  })
}

test "“We reached them” asks first, and clears just the team that it named" {
  play(() => {
    tab = two_silent_teams().boss.open_tab(each("/", "/teams"))
    tab.click("We reached Bravo")
    expect tab.is_visible("Did you reach Bravo?")
    tab.click("Cancel")
    wait(3s)
    expect listed(tab) == ["Bravo", "Alpha"]
    tab.click("We reached Bravo")
    tab.click("Yes, we reached them")
    expect listed(tab) == ["Alpha"] and tab.is_visible("Bravo is marked as heard from.")
  })
}

test "a second press on the top row doesn't clear the team that has moved up to it" {
  play(() => {
    tab = two_silent_teams().boss.open_tab("/")
    top_button = css(".silent li:first-child button")
    tab.click(top_button)
    if tab.is_visible("Did you reach Bravo?") { tab.click("Yes, we reached them") }
    wait(600ms)
    tab.click(top_button)
    wait(3s)
    expect listed(tab) == ["Alpha"] and tab.is_visible("Did you reach Alpha?")
  })
}

test "if the team gets in touch while the question is open, no other is cleared in its place" {
  play(() => {
    cast = two_silent_teams()
    tab = cast.boss.open_tab(each("/", "/teams"))
    tab.click("We reached Bravo")
    expect tab.is_visible("Did you reach Bravo?")
    cast.bo.client.open_tab("/").click("We're OK")
    wait(each(0s, 3s))
    if tab.is_visible("Did you reach Bravo?") { tab.click("Yes, we reached them") }
    wait(3s)
    expect listed(tab) == ["Alpha"] and tab.count(css("dialog")) == 0
    expect cast.ann.whereabouts().last_heard?.round_down(1s) == today_at("09:00:40")
  })
}
