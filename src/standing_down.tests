// Signing a team off or removing it mustn't be a way to lose it while it's silent.
import calls { Seen }
import tasks
import test_tabs { css, role }
import server/scenarios { TestClient, wait }
import ./cast { Cast }
import ./main { play }
import ./moves
import ./office { add_team }
import ./reports
import ./teams
import ./users { invited }
import ./watch

with scenarios, test_tabs

fn reach_first(name: Str) -> Text {
  "{name} has been silent too long. Reach the team, and press “We reached them” first."
}

fn remove(boss: TestClient, team_id: Str, name: Str) {
  boss.send(Server.teams.remove(team_id, Seen.of(teams.Details { name, district: "North" })))
}

test "a silent team isn't signed off or removed until the coordinator has reached it" {
  play(() => {
    cast = Cast()
    cast.ann.claim_next(cast.id("Peak"))
    wait(2h)
    tab = cast.boss.open_tab("/teams/{cast.ann.team}")
    tab.click(role(:button, "Edit team"))
    tab.click("Remove team")
    tab.click("Remove")
    expect tab.is_visible(reach_first("Alpha"))
    tab.reload()
    tab.click("Sign off")
    tab.click("Go off duty")
    expect tab.is_visible(reach_first("Alpha"))
    expect cast.warning("Alpha") == "Alpha, silent for 2h: North · Heading to Peak"

    tab.click("We reached them")
    tab.click("Sign off")
    tab.click("Go off duty")
    expect cast.place("Alpha") == "Off duty"
    cast.bo.claim_next(cast.id("Peak"))
  })
}

test "a team that goes silent while the question is open can only be signed off by its observers" {
  play(() => {
    cast = Cast()
    cast.ann.claim_next(cast.id("Peak"))
    wait(89m)
    office = cast.boss.open_tab("/teams/{cast.ann.team}")
    office.click("Sign off")
    expect office.has_text(css("dialog"), "Sign Alpha off?")
    wait(2m)
    office.click("Go off duty")
    expect office.is_visible(reach_first("Alpha")) and cast.ann.route() == "- > Peak"

    wait(1m)
    phone = cast.ann.client.open_tab("/")
    phone.click("Sign off")
    phone.click("Go off duty")
    expect phone.is_visible("Off duty") and cast.warning("Alpha") is none
  })
}

test "a silent team that has never set out can be signed off or removed" {
  play(() => {
    cast = Cast()
    (boss, mill) = (cast.boss, cast.id("Mill"))
    (delta, echo) = (add_team(boss, "Delta", "North"), add_team(boss, "Echo", "North"))
    foxtrot = add_team(boss, "Foxtrot", "North")
    boss.send(Server.moves.claim_next(foxtrot, mill))
    boss.send(Server.moves.release(foxtrot, mill))
    wait(2h)
    for name in ["Delta", "Echo"] {
      expect cast.warning(name) == "{name}, silent for 2h: North · Not heard from yet"
    }

    boss.send(Server.watch.sign_off(delta))
    remove(boss, echo, "Echo")
    expect cast.place("Delta") == "Off duty" and cast.place("Echo") is none
    expect boss.send(Server.watch.sign_off(foxtrot)) fails e and e.message == reach_first("Foxtrot")
    expect remove(boss, foxtrot, "Foxtrot") fails e and e.message == reach_first("Foxtrot")
    expect cast.warning("Foxtrot") == "Foxtrot, silent for 2h: North · Was heading to Mill"
  })
}

type Sign = reached | claimed | checked_in | reported

test "a team that has ever set out still has, though nothing on the board shows it any more" {
  play(() => {
    cast = Cast()
    (boss, team, mill) = (cast.boss, cast.ann.team, cast.id("Mill"))
    match each(Sign.reached, :claimed, :checked_in, :reported) {
      :reached => boss.send(Server.watch.all_well(team))
      :claimed => boss.send(Server.moves.claim_next(team, mill))
      :checked_in => {
        boss.send(Server.moves.check_in(team, mill))
        boss.send(Server.moves.undo_check_in(team, mill))
      }
      :reported => {
        boss.send(Server.reports.report_refusal(team, mill, false, :closed))
        boss.send(Server.reports.withdraw(team, 1))
      }
    }

    for _ in 0..2 {
      boss.send(Server.watch.sign_off(team, mill))
      boss.send(Server.watch.start_all())
    }

    wait(2h)
    expect boss.send(Server.watch.sign_off(team)) fails e and e.message == reach_first("Alpha")
    expect remove(boss, team, "Alpha") fails e and e.message == reach_first("Alpha")
  })
}

test "any coordinator is told to reach a silent team, before anything else that's in the way" {
  play(() => {
    cast = Cast()
    (di, team) = (invited("di", :coordinator, cast.ann.team).0, cast.ann.team)
    cast.ann.check_in(cast.id("Mill"))
    cast.ann.claim_next(cast.id("Peak"))
    wait(2h)
    for it in [di, copy cast.boss] {
      expect it.send(Server.watch.sign_off(team)) fails e and e.message == reach_first("Alpha")
      expect remove(it, team, "An earlier name") fails e and e.message == reach_first("Alpha")
    }
  })
}

test "if a silent team is signed off just as its first claim is recorded, it's still on duty" {
  play(() => {
    cast = Cast()
    (di, team, peak) = (invited("di", :coordinator).0, cast.ann.team, cast.id("Peak"))
    wait(2h)
    simulate(only: [], () => {
      statuses = tasks.map_index(2, i => match i {
        0 => di.post_call(Server.moves.claim_next(team, peak)).status()
        else => cast.boss.post_call(Server.watch.sign_off(team, peak)).status()
      })

      board = cast.boss.send(Server.watch.board())
      is_silent = board.any(it => it.id == team and it.silent_minutes == 120)
      expect statuses == if is_silent { [200, 400] } else { [200, 200] }
      expect cast.ann.route() == "- > Peak" and cast.ann.whereabouts().due is not none
    })
  })
}
