// One team going on and off duty.
import test_tabs { css }
import server/scenarios { wait }
import ./cast { Cast }
import ./main { play }
import ./reports
import ./scene_clock { today_at, wait_until }
import ./users { invited }

with scenarios, test_tabs

test "a team that has signed off isn't watched until it's back on duty" {
  play(() => {
    cast = Cast()
    cast.ann.claim_next(cast.id("Mill"))
    cast.sign_each_off()
    wait(10h)
    expect cast.silent().is_empty()

    // Signing off gave up the claim, and claiming puts a team back on duty.
    cast.bo.claim_next(cast.id("Mill"))
    wait(1h)
    cast.boss.send(Server.watch.start_all())
    wait(31m)
    expect cast.silent() == ["Bravo 91"]
    wait(1h)
    expect cast.silent() == ["Bravo 151", "Alpha 91", "Charlie 91"]
  })
}

test "a refusal that's recorded for a team puts it back on duty, and isn't word from it" {
  play(() => {
    cast = Cast()
    (boss, team) = (cast.boss, cast.ann.team)
    boss.send(Server.watch.sign_off(team))
    wait_until("09:30:00")
    boss.send(Server.reports.report_refusal(team, cast.id("Mill"), false, :closed))
    alpha = cast.ann.whereabouts()
    expect alpha.due?.round_down(1m) == today_at("11:00:00") and alpha.last_heard is none
    wait(91m)
    expect cast.warning("Alpha") == "Alpha, silent for 1h 31m: North · Last at Mill"
    expect cast.sign_all_off() == SignOffs { count: 2, still_on_duty: ["Alpha"] }
    expect cast.silent() == ["Alpha 91"]
  })
}

test "a team can't be signed off while it's at a station, or by another team" {
  play(() => {
    cast = Cast()
    cast.ann.check_in(cast.id("Mill"))
    expect cast.boss.send(Server.watch.sign_off(cast.ann.team)) fails e
      and e.message == "The team is still at Mill. Check out first."
    expect cast.ann.client.send(Server.watch.sign_off(cast.bo.team)) fails e
      and e.kind is :forbidden
    expect cast.ann.client.send(Server.watch.all_well(cast.bo.team)) fails e
      and e.kind is :forbidden
    expect cast.ann.client.send(Server.watch.board()) fails e and e.kind is :forbidden
  })
}

// ## Through the page

test "a coordinator's own team has the same screen as any other" {
  play(() => {
    cast = Cast()
    (di, _) = invited("di", :coordinator, cast.ann.team)
    wait(2h)
    tab = di.open_tab("/teams/{each(copy cast.ann.team, copy cast.bo.team)}")
    expect tab.has_text(css("main"), "That doesn't count as word from them")
    expect tab.texts(css(".duty button")) == ["We reached them", "Sign off"]
    tab.click("We reached them")
    expect tab.is_visible("On duty") and cast.silent().size == 2
  })
}

test "a team that sets out while it's being signed off keeps its claim, and is still watched" {
  play(() => {
    cast = Cast()
    tab = cast.boss.open_tab("/teams/{cast.ann.team}")
    tab.click("Sign off")
    cast.ann.claim_next(cast.id("Peak"))
    wait(3s)
    tab.click("Go off duty")
    expect cast.ann.route() == "- > Peak" and tab.is_visible("The team has just claimed Peak.")
    wait(91m)
    expect cast.silent().has("Alpha 91")

    // Someone who has seen the claim, and has reached the team, can give it up.
    tab.click("We reached them")
    tab.click("Sign off")
    tab.click("Go off duty")
    expect cast.ann.route() == "- > -" and cast.ann.whereabouts().due is none
  })
}
