// "Sign all off", at the end of the day.
import tasks
import test_tabs
import server/scenarios { anonymous, wait }
import ./account { joined }
import ./cast { Cast }
import ./main { play }
import ./moves
import ./people { invited }
import ./reports
import ./teams { add_team }
import ./watch { SignOffs }

with scenarios, test_tabs

fn sign_all_off(cast: Cast) -> SignOffs { cast.boss.send(Server.watch.sign_all_off()) }

fn on_duty(cast: Cast) -> List<Text> {
  board = cast.boss.send(Server.watch.board())
  board.filter(team => team.whereabouts.due is not none).map(team => team.details.name).sorted()
}

test "only a coordinator can sign all off, and nobody else is told a team's name" {
  play(() => {
    cast = Cast()
    if each(false, true) { cast.bo.check_in(cast.id("Mill")) }
    for (caller, status) in [
      (copy cast.ann.client, 403),
      (joined("mal"), 403),
      (anonymous(), 401),
    ] {
      reply = caller.post_call(Server.watch.sign_all_off())
      expect reply.status() == status
      expect not ["Alpha", "Bravo", "Charlie"].any(name => reply.body.contains(name))
    }

    expect on_duty(cast) == ["Alpha", "Bravo", "Charlie"]
  })
}

test "the teams that are left on duty are named in alphabetical order, whatever their case" {
  play(() => {
    cast = Cast()
    for name in ["Zulu", "Team 10", "Équipe", "Team 2", "delta"] {
      cast.boss.send(Server.moves.check_in(add_team(cast.boss, name, "North"), cast.id("Mill")))
    }

    still_on_duty: List<Text> = ["delta", "Équipe", "Team 2", "Team 10", "Zulu"]
    expect sign_all_off(cast) == SignOffs { count: 3, still_on_duty }
    expect sign_all_off(cast) == SignOffs { count: 0, still_on_duty }
  })
}

// Charlie is silent too, but has never set out.
test "a silent team that has set out stays in the warning, with its claim or lead, until it's reached" {
  play(() => {
    cast = Cast()
    (di, _) = invited("di", :coordinator, cast.ann.team)
    cast.ann.claim_next(cast.id("Peak"))
    cast.bo.claim_next(cast.id("Mill"))
    cast.boss.send(Server.moves.release(cast.bo.team, cast.id("Mill")))
    wait(2h)
    expect each(copy cast.boss, di).send(Server.watch.sign_all_off())
      == SignOffs { count: 1, still_on_duty: ["Alpha", "Bravo"] }
    expect cast.warning("Alpha") == "Alpha, silent for 2h: North · Heading to Peak"
    expect cast.warning("Bravo") == "Bravo, silent for 2h: North · Was heading to Mill"
    expect cast.place("Charlie") == "Off duty"

    cast.boss.send(Server.watch.all_well(cast.ann.team))
    expect sign_all_off(cast) == SignOffs { count: 1, still_on_duty: ["Bravo"] }
    expect cast.place("Alpha") == "Off duty"
  })
}

test "a team has still set out after it's signed off with the rest, and has lost its lead" {
  play(() => {
    cast = Cast()
    cast.boss.send(Server.moves.claim_next(cast.ann.team, cast.id("Peak")))
    if each(false, true) {
      cast.boss.send(Server.moves.release(cast.ann.team, cast.id("Peak")))
    }

    expect sign_all_off(cast).count == 3
    cast.boss.send(Server.watch.start_all())
    wait(2h)
    expect sign_all_off(cast) == SignOffs { count: 2, still_on_duty: ["Alpha"] }
    expect cast.warning("Alpha") == "Alpha, silent for 2h: North · Not heard from yet"
  })
}

test "if two coordinators sign all off as a team checks in, no team is counted twice" {
  play(() => {
    cast = Cast()
    (di, _) = invited("di", :coordinator)
    simulate(only: [], () => {
      answers = tasks
        .map_index(3, i => match i {
          0 => some(sign_all_off(cast))
          1 => some(di.send(Server.watch.sign_all_off()))
          else => {
            cast.bo.check_in(cast.id("Mill"))
            none
          }
        })
        .filter_map(it => it)

      // Bravo is signed off just if a press came before its check-in, and that press doesn't name
      // it.
      was_late = answers.any(it => it.still_on_duty.is_empty())
      expect answers.map(it => it.count).sorted() == [0, if was_late { 3 } else { 2 }]
      expect on_duty(cast) == ["Bravo"] and cast.bo.route() == "Mill > -"
      expect cast.boss.send(Server.reports.log()).is_empty()
    })
  })
}
