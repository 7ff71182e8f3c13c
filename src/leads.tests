// What the coordinator is left to search from, once the office has tidied up after a team.
import calls { Edit, Seen }
import tasks
import test_tabs { css }
import server/scenarios { kill, start, wait }
import ./cast { Cast }
import ./field
import ./main { play }
import ./moves
import ./office { edit_team }
import ./people
import ./reports
import ./stations
import ./users { invited }
import ./watch

with scenarios, test_tabs

test "a promoted observer who releases their team's claim leaves its silence and where it was going" {
  play(() => {
    cast = Cast()
    (di, di_id) = invited("di", team_id: cast.ann.team)
    di.send(Server.moves.claim_next(cast.ann.team, cast.id("Peak")))
    heard_at_nine = cast.ann.whereabouts().last_heard
    cast.boss.send(Server.people.set_role(di_id, :coordinator))
    wait(2h)
    tab = di.open_tab("/teams/{cast.ann.team}")
    tab.click("Give up the claim")
    expect cast.warning("Alpha") == "Alpha, silent for 2h: North · Was heading to Peak"
    expect cast.ann.whereabouts().last_heard == heard_at_nine
    expect not tab.is_visible("We're OK")
    tab.click("We reached them")
    expect cast.warning("Alpha") is none and cast.place("Alpha") == "No station yet"
  })
}

test "a released claim is named before the last report, until word comes from the team" {
  play(() => {
    cast = Cast()
    cast.ann.observe(cast.id("Mill"))
    cast.ann.claim_next(cast.id("Peak"))
    wait(1h)
    cast.boss.send(Server.moves.release(cast.ann.team, cast.id("Peak")))
    expect cast.warning("Alpha") is none and cast.place("Alpha") == "Was heading to Peak"
    expect cast.bo.client.send(Server.field.briefing(cast.bo.team)).stations
      .any(it => it.id == cast.id("Peak") and it.hold is :free)
    cast.bo.claim_next(cast.id("Peak"))
    wait(1h)
    expect cast.warning("Alpha") == "Alpha, silent for 2h: North · Was heading to Peak"
    kill()
    start([])
    expect cast.warning("Alpha") == "Alpha, silent for 2h: North · Was heading to Peak"

    sent_to_bo = cast.bo.client.open_tab("/").received_text()
    expect not sent_to_bo.contains("Alpha") and not sent_to_bo.contains(cast.ann.team)
    cast.ann.client.open_tab("/").click("We're OK")
    expect cast.place("Alpha") == "Last at Mill"
  })
}

test "an undone check-in replaces a released claim, and is named after its station is removed" {
  play(() => {
    cast = Cast()
    (team, mill) = (cast.ann.team, cast.id("Mill"))
    cast.ann.check_in(mill)
    cast.ann.claim_next(cast.id("Peak"))
    wait(2h)
    cast.boss.send(Server.moves.release(team, cast.id("Peak")))
    expect cast.warning("Alpha") == "Alpha, silent for 2h: North · At Mill"
    cast.boss.send(Server.moves.undo_check_in(team, mill))
    expect cast.warning("Alpha") == "Alpha, silent for 2h: North · Was at Mill"
    seen = stations.Details { code: "Mill", name: "Mill", district: "North", kind: "Rural" }
    cast.boss.send(Server.stations.remove(mill, Seen.of(seen)))
    expect cast.warning("Alpha") == "Alpha, silent for 2h: North · Was at Mill"
    expect cast.place("Alpha") == "Was at Mill"
  })
}

test "a team that's sent to another district is still watched, and so is where it was going" {
  play(() => {
    cast = Cast()
    cast.ann.claim_next(cast.id("Peak"))
    at_nine = cast.ann.whereabouts()
    wait(1h)
    edit_team(cast.boss, cast.ann.team, it => { it.district = "South" })
    moved = cast.ann.whereabouts()
    expect moved.due == at_nine.due and moved.last_heard == at_nine.last_heard
    wait(1h)
    expect cast.warning("Alpha") == "Alpha, silent for 2h: South · Was heading to Peak"
    cast.boss.send(Server.moves.claim_next(cast.ann.team, cast.id("Barn")))
    expect cast.warning("Alpha") == "Alpha, silent for 2h: South · Heading to Barn"
  })
}

test "where a team was going outlasts a check-out, a late release, a move and a new name" {
  play(() => {
    cast = Cast()
    (team, mill) = (cast.ann.team, cast.id("Mill"))
    cast.ann.check_in(mill)
    cast.ann.claim_next(cast.id("Peak"))
    cast.boss.send(Server.moves.release(team, cast.id("Peak")))
    cast.boss.send(Server.reports.check_out(team, mill))
    cast.boss.send(Server.moves.release(team, cast.id("Farm")))
    edit_team(cast.boss, cast.ann.team, it => { it.district = "South" })
    expect cast.place("Alpha") == "Was heading to Peak"
    seen = stations.Details { code: "Peak", name: "Peak", district: "North", kind: "Remote" }
    renaming = Edit.of(seen, stations.Details { ..seen, name: "Summit", district: "South" })
    _ = cast.boss.send(Server.stations.update(cast.id("Peak"), renaming))
    expect cast.place("Alpha") == "Was heading to Summit"
  })
}

test "a claim that a team still has is named before a check-in that was undone" {
  play(() => {
    cast = Cast()
    cast.ann.check_in(cast.id("Mill"))
    cast.ann.claim_next(cast.id("Peak"))
    cast.boss.send(Server.moves.undo_check_in(cast.ann.team, cast.id("Mill")))
    expect cast.place("Alpha") == "Heading to Peak"
    cast.boss.send(Server.moves.release(cast.ann.team, cast.id("Peak")))
    expect cast.place("Alpha") == "Was heading to Peak"
  })
}

test "if a claim is released just as its team checks in there, the team is shown at the station" {
  play(() => {
    cast = Cast()
    (ann, id) = (cast.ann, cast.id("Peak"))
    ann.claim_next(id)
    simulate(only: [], () => {
      statuses = tasks.map_index(2, i => match i {
        0 => ann.client.post_call(Server.moves.check_in(ann.team, id)).status()
        else => cast.boss.post_call(Server.moves.release(ann.team, id)).status()
      })

      expect statuses == [200, 200] and ann.route() == "Peak > -"
      expect cast.boss.send(Server.watch.board()).all(team => team.lead is none)
    })
  })
}
