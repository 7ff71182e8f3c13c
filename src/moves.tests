import calls { Edit, Seen }
import tasks
import server/scenarios { anonymous, kill, start }
import ./cast { Cast, Observer }
import ./field
import ./main { play }
import ./office { edit_team }
import ./stations
import ./teams
import ./users { joined }

with scenarios

const taken = "Another team has just taken that station. Choose a different one."

test "a station can't be claimed while another team has claimed it or is there" {
  play(() => {
    cast = Cast()
    (ann, bo, mill) = (cast.ann, cast.bo, cast.id("Mill"))
    ann.claim_next(mill)
    expect bo.claim_next(mill) fails e and e.message == taken
    ann.check_in(mill)
    expect ann.route() == "Mill > -"
    expect bo.claim_next(mill) fails e and e.message == taken
    ann.client.send(Server.moves.undo_check_in(ann.team, mill))
    bo.claim_next(mill)
    expect ann.route() == "- > -" and bo.route() == "- > Mill"
  })
}

test "of four teams that race for a station, exactly one gets it" {
  play(() => {
    cast = Cast()
    rivals = [copy cast.ann, copy cast.bo]
      + ["di", "ed"].map(name => Observer(cast.boss, name, name, "North"))
    simulate(only: [], () => {
      replies = tasks.map_index(rivals.size, i => {
        rivals[i].client.post_call(Server.moves.claim_next(rivals[i].team, cast.id("Peak")))
      })

      expect replies.count(reply => reply.status() == 200) == 1
      expect replies.count(reply => reply.contains(taken)) == 3
      expect rivals.count(rival => rival.route() == "- > Peak") == 1
    })
  })
}

test "a new claim frees the old one, but only from a screen that showed it" {
  play(() => {
    cast = Cast()
    (ann, mill, farm) = (cast.ann, cast.id("Mill"), cast.id("Farm"))
    ann.claim_next(mill)
    expect ann.claim_next(farm) fails e and e.message == "The team has just claimed Mill."
    ann.client.send(Server.moves.claim_next(ann.team, farm, replacing: mill))
    cast.bo.claim_next(mill)

    // A late release of the old claim leaves the new one, and the other team's, alone.
    ann.client.send(Server.moves.release(ann.team, mill))
    expect ann.route() == "- > Farm" and cast.bo.route() == "- > Mill"
    ann.client.send(Server.moves.release(ann.team, farm))
    expect ann.route() == "- > -"
  })
}

test "a team is at one station at a time, and can claim its next from there" {
  play(() => {
    cast = Cast()
    (ann, mill, farm) = (cast.ann, cast.id("Mill"), cast.id("Farm"))
    ann.check_in(mill)
    expect ann.claim_next(mill) fails e and e.message == "The team is already at that station."
    ann.claim_next(farm)
    expect ann.check_in(farm) fails e and e.message == "The team is still at Mill. Check out first."
    expect ann.route() == "Mill > Farm"
  })
}

test "a team that turns up at a claimed station can check in, and the claim stands" {
  play(() => {
    cast = Cast()
    cast.ann.claim_next(cast.id("Mill"))
    cast.bo.check_in(cast.id("Mill"))
    expect cast.ann.route() == "- > Mill" and cast.bo.route() == "Mill > -"
  })
}

test "a team keeps to its own district" {
  play(() => {
    cast = Cast()
    message = "That station isn't in South, the team's district."
    expect cast.cy.claim_next(cast.id("Mill")) fails e and e.message == message
    expect cast.cy.check_in(cast.id("Mill")) fails e and e.message == message
  })
}

test "only a team's members and the coordinator can see it or move it" {
  play(() => {
    cast = Cast()
    (team, mill) = (cast.ann.team, cast.id("Mill"))
    cast.boss.send(Server.moves.claim_next(team, mill))
    expect cast.boss.send(Server.field.briefing(team)).whereabouts.next?.station_id == mill
    for outsider in [copy cast.bo.client, joined("mal")] {
      expect outsider.send(Server.field.briefing(team)) fails e and e.kind is :forbidden
      expect outsider.send(Server.moves.release(team, mill)) fails e and e.kind is :forbidden
      expect outsider.send(Server.moves.check_in(team, mill)) fails e and e.kind is :forbidden
    }

    expect anonymous().send(Server.field.briefing(team)) fails e and e.kind is :signed_out
  })
}

test "a claim lasts through a restart" {
  play(() => {
    cast = Cast()
    cast.ann.claim_next(cast.id("Mill"))
    kill()
    start([])
    expect cast.bo.claim_next(cast.id("Mill")) fails e and e.message == taken
  })
}

test "a station that a team has taken isn't removed or moved to another district" {
  play(() => {
    cast = Cast()
    mill = cast.id("Mill")
    if each(true, false) { cast.ann.claim_next(mill) } else { cast.ann.check_in(mill) }
    seen = stations.Details { code: "Mill", name: "Mill", district: "North", kind: "Rural" }
    moving = Edit.of(seen, stations.Details { ..seen, district: "South" })
    expect cast.boss.send(Server.stations.update(mill, moving)) fails e and e.kind is :invalid
    expect cast.boss.send(Server.stations.remove(mill, Seen.of(seen))) fails e
      and e.kind is :invalid
  })
}

test "if a station is claimed just as it's moved to another district, only one of those happens" {
  play(() => {
    cast = Cast()
    (ann, mill) = (cast.ann, cast.id("Mill"))
    seen = stations.Details { code: "Mill", name: "Mill", district: "North", kind: "Rural" }
    moving = Edit.of(seen, stations.Details { ..seen, district: "South" })
    simulate(only: [], () => {
      statuses = tasks.map_index(2, i => match i {
        0 => ann.client.post_call(Server.moves.claim_next(ann.team, mill)).status()
        else => cast.boss.post_call(Server.stations.update(mill, moving)).status()
      })

      expect statuses == if ann.route() == "- > Mill" { [200, 400] } else { [403, 200] }
    })
  })
}

test "a team that's sent to another district loses its claim, and has to check out first" {
  play(() => {
    cast = Cast()
    (ann, mill) = (cast.ann, cast.id("Mill"))
    ann.check_in(mill)
    ann.claim_next(cast.id("Farm"))
    expect edit_team(cast.boss, ann.team, it => { it.district = "South" }) fails e
      and e.kind is :invalid
    seen = teams.Details { name: "Alpha", district: "North" }
    expect cast.boss.send(Server.teams.remove(ann.team, Seen.of(seen))) fails e
      and e.kind is :invalid
    ann.client.send(Server.moves.undo_check_in(ann.team, mill))
    edit_team(cast.boss, ann.team, it => { it.district = "South" })
    expect ann.route() == "- > -"
  })
}
