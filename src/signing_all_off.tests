// "Sign all off", at the end of the day.
import tasks
import test_tabs { BrowserTab, css }
import server/scenarios { anonymous, becomes_true, kill, start, wait }
import ./cast { Cast }
import ./coverage
import ./field
import ./main { play }
import ./moves
import ./office { add_team }
import ./reports
import ./scene_clock { today_at }
import ./screens { column, places }
import ./users { invited, joined }

with scenarios, test_tabs

fn on_duty(cast: Cast) -> List<Text> {
  board = cast.boss.send(Server.watch.board())
  board.filter(team => team.whereabouts.due is not none).map(team => team.details.name).sorted()
}

test "only a coordinator can sign all off, and nobody else is told a team's name" {
  play(() => {
    cast = Cast()
    if each(false, true) { cast.bo.check_in(cast.id("Mill")) }
    for (caller, status) in [
      (copy cast.ann.client, 403),
      (joined("mal"), 403),
      (anonymous(), 401),
    ] {
      reply = caller.post_call(Server.watch.sign_all_off())
      expect reply.status() == status
      expect not ["Alpha", "Bravo", "Charlie"].any(name => reply.body.contains(name))
    }

    expect on_duty(cast) == ["Alpha", "Bravo", "Charlie"]
  })
}

test "the teams that are left on duty are named in alphabetical order, whatever their case" {
  play(() => {
    cast = Cast()
    for name in ["Zulu", "Team 10", "Équipe", "Team 2", "delta"] {
      cast.boss.send(Server.moves.check_in(add_team(cast.boss, name, "North"), cast.id("Mill")))
    }

    still_on_duty: List<Text> = ["delta", "Équipe", "Team 2", "Team 10", "Zulu"]
    expect cast.sign_all_off() == SignOffs { count: 3, still_on_duty }
    expect cast.sign_all_off() == SignOffs { count: 0, still_on_duty }
  })
}

// Charlie is silent too, but has never set out.
test "a silent team that has set out stays in the warning, with its claim or lead, until it's reached" {
  play(() => {
    cast = Cast()
    (di, _) = invited("di", :coordinator, cast.ann.team)
    cast.ann.claim_next(cast.id("Peak"))
    cast.bo.claim_next(cast.id("Mill"))
    cast.boss.send(Server.moves.release(cast.bo.team, cast.id("Mill")))
    wait(2h)
    expect each(copy cast.boss, di).send(Server.watch.sign_all_off())
      == SignOffs { count: 1, still_on_duty: ["Alpha", "Bravo"] }
    expect cast.warning("Alpha") == "Alpha, silent for 2h: North · Heading to Peak"
    expect cast.warning("Bravo") == "Bravo, silent for 2h: North · Was heading to Mill"
    expect cast.place("Charlie") == "Off duty"

    cast.boss.send(Server.watch.all_well(cast.ann.team))
    expect cast.sign_all_off() == SignOffs { count: 1, still_on_duty: ["Bravo"] }
    expect cast.place("Alpha") == "Off duty"
  })
}

test "a team has still set out after it's signed off with the rest, and has lost its lead" {
  play(() => {
    cast = Cast()
    cast.boss.send(Server.moves.claim_next(cast.ann.team, cast.id("Peak")))
    if each(false, true) {
      cast.boss.send(Server.moves.release(cast.ann.team, cast.id("Peak")))
    }

    expect cast.sign_all_off().count == 3
    cast.boss.send(Server.watch.start_all())
    wait(2h)
    expect cast.sign_all_off() == SignOffs { count: 2, still_on_duty: ["Alpha"] }
    expect cast.warning("Alpha") == "Alpha, silent for 2h: North · Not heard from yet"
  })
}

test "if two coordinators sign all off as a team checks in, no team is counted twice" {
  play(() => {
    cast = Cast()
    (di, _) = invited("di", :coordinator)
    simulate(only: [], () => {
      answers = tasks
        .map_index(3, i => match i {
          0 => some(cast.sign_all_off())
          1 => some(di.send(Server.watch.sign_all_off()))
          else => {
            cast.bo.check_in(cast.id("Mill"))
            none
          }
        })
        .filter_map(it => it)

      // Bravo is signed off just if a press came before its check-in, and that press doesn't name
      // it.
      was_late = answers.any(it => it.still_on_duty.is_empty())
      expect answers.map(it => it.count).sorted() == [0, if was_late { 3 } else { 2 }]
      expect on_duty(cast) == ["Bravo"] and cast.bo.route() == "Mill > -"
      expect cast.boss.send(Server.reports.log()).is_empty()
    })
  })
}

// ## Through the page

fn message(tab: BrowserTab) -> Text? { tab.texts(css(".sign-offs p")).first() }

// Presses the button and confirms, and returns what the coordinator is told.
fn press(tab: BrowserTab) -> Text? {
  tab.click("Sign all off")
  tab.click("Sign off")
  message(tab)
}

fn is_open(cast: Cast, station: Str) -> Bool {
  listed = cast.ann.client.send(Server.field.briefing(cast.ann.team)).stations
  listed.any(it => it.details.name == station and it.hold is :free and it.progress is :unvisited)
}

test "every team is signed off, and stays so as time passes and the server restarts" {
  play(() => {
    cast = Cast()
    cast.ann.observe(cast.id("School"))
    cast.bo.claim_next(cast.id("Mill"))
    wait(30m)
    (tab, overview) = (cast.boss.open_tab("/teams"), cast.boss.open_tab("/"))
    expect not tab.is_visible("Put all on duty") and overview.count(css(".of-expected")) > 0
    expect press(tab) == "3 teams signed off."
    wait(3s)
    expect_day_over(tab, overview)
    wait(150m)
    expect_day_over(tab, overview)
    kill()
    start([])
    expect_day_over(cast.boss.open_tab("/teams"), cast.boss.open_tab("/"))

    tab.click("Put all on duty")
    tab.click("Put on duty")
    expect on_duty(cast).size == 3 and tab.is_visible("Sign all off")
  })
}

fn expect_day_over(tab: BrowserTab, overview: BrowserTab) {
  expect places(tab) == ["Off duty", "Off duty", "Off duty"]
  expect not tab.is_visible("Sign all off") and tab.is_visible("Put all on duty")
  figures = overview.texts(css(".stats dd"))
  expect figures[0] == "1" and figures[6] == "0 of 3"
  expect overview.count(css(".of-expected, .silent")) == 0
}

test "a team that's at a station keeps its check-in, its claim and its time, until it checks out" {
  play(() => {
    cast = Cast()
    cast.bo.check_in(cast.id("Mill"))
    cast.bo.claim_next(cast.id("Farm"))
    cast.ann.claim_next(cast.id("Peak"))
    bravo = cast.bo.whereabouts()
    wait(30m)
    tab = cast.boss.open_tab("/teams")
    expect press(tab) == "2 teams signed off. Still on duty: Bravo."
    expect cast.bo.whereabouts() == bravo and cast.bo.route() == "Mill > Farm"
    expect bravo.due?.round_down(1m) == today_at("10:30:00")
    expect is_open(cast, "Peak") and cast.boss.send(Server.reports.log()).is_empty()
    expect tab.is_visible("Put all on duty")

    cast.bo.client.send(Server.reports.check_out(cast.bo.team, cast.id("Mill")))
    expect press(tab) == "1 team signed off."
    log = cast.boss.send(Server.reports.log())
    expect log is [visit] and visit.station.name == "Mill" and visit.outcome is :completed(_)
    expect cast.boss.send(Server.coverage.region()).total.observed == 1 and is_open(cast, "Farm")
  })
}

test "a press may sign nobody off, and its message stays until it's dismissed or the screen is left" {
  play(() => {
    cast = Cast()
    cast.cy.sign_off()
    cast.bo.check_in(cast.id("Mill"))
    cast.ann.check_in(cast.id("School"))
    board = cast.boss.send(Server.watch.board())
    tab = cast.boss.open_tab("/teams")
    told = "No team was signed off. Still on duty: Alpha, Bravo."
    expect press(tab) == told and cast.boss.send(Server.watch.board()) == board
    wait(5m)
    expect message(tab) == told

    // It outlasts a change on the board, sorting the table, and a press that's canceled.
    cast.bo.client.send(Server.reports.check_out(cast.bo.team, cast.id("Mill")))
    expect becomes_true(3s, () => places(tab)[1] == "Last at Mill")
    tab.click(css("th button", text: "Whereabouts"))
    tab.click("Sign all off")
    tab.click("Cancel")
    expect message(tab) == told

    if each(false, true) {
      tab.click("Dismiss")
    } else {
      tab.click("Alpha")
      expect not tab.has_text(css("body"), "signed off")
      tab.back()
    }

    expect message(tab) is none and tab.is_visible("Sign all off")
  })
}

test "a team sees that it's been signed off, which isn't word from it, and can go back on duty" {
  play(() => {
    cast = Cast()
    phone = cast.ann.client.open_tab("/")
    wait(10m)
    phone.click("We're OK")
    wait(20m)
    (di, _) = invited("di", :coordinator, cast.ann.team)
    tab = each(copy cast.boss, di).open_tab("/teams")
    expect press(tab) == "3 teams signed off."
    expect becomes_true(3s, () => phone.is_visible("Off duty"))
    expect cast.ann.whereabouts().last_heard?.round_down(1m) == today_at("09:10:00")
    expect column(tab, 4) == ["20 minutes ago", "Never", "Never"]

    wait(10m)
    cast.ann.claim_next(cast.id("Hall"))
    expect on_duty(cast) == ["Alpha"]
      and cast.ann.whereabouts().due?.round_down(1m) == today_at("11:10:00")
    expect becomes_true(3s, () => tab.is_visible("Sign all off"))
  })
}

test "the button asks first, and goes by how things stand when the press arrives" {
  play(() => {
    cast = Cast()
    board = cast.boss.send(Server.watch.board())
    tab = cast.boss.open_tab("/teams")
    tab.click("Sign all off")
    expect tab.has_text(css("dialog"), "Sign every team off?")
    expect tab.has_text(css("dialog"), "Their claims will be given up.")
    tab.click("Cancel")
    expect cast.boss.send(Server.watch.board()) == board and message(tab) is none

    tab.click("Sign all off")
    cast.cy.check_in(cast.id("Barn"))
    cast.ann.claim_next(cast.id("Peak"))
    if each(false, true) { wait(3s) }
    tab.click("Sign off")
    expect message(tab) == "2 teams signed off. Still on duty: Charlie." and is_open(cast, "Peak")
  })
}

test "a team that goes silent while the question is open stays in the warning, and is named" {
  play(() => {
    cast = Cast()
    cast.ann.claim_next(cast.id("Peak"))
    wait(89m)
    tab = cast.boss.open_tab("/teams")
    tab.click("Sign all off")
    wait(2m)
    tab.click("Sign off")
    expect message(tab) == "2 teams signed off. Still on duty: Alpha."
    expect tab.texts(css(".silent li small")) == ["North · Heading to Peak"]
    tab.click("We reached Alpha")
    tab.click("Yes, we reached them")
    expect press(tab) == "1 team signed off."
  })
}

test "if another coordinator gets there first, the press counts no team, or its question is withdrawn" {
  play(() => {
    cast = Cast()
    tab = invited("di", :coordinator).0.open_tab("/teams")
    tab.click("Sign all off")
    expect cast.sign_all_off().count == 3
    has_caught_up = each(false, true)
    if has_caught_up {
      wait(3s)
      expect tab.is_visible("This page changed before you could answer “Sign every team off?”")
    } else {
      tab.click("Sign off")
      expect message(tab) == "No team was signed off."
    }
  })
}

test "a press that's lost, answered late or sent twice still tells the coordinator what it did" {
  play(() => {
    cast = Cast()
    tab = cast.boss.open_tab("/teams")
    tab.click("Sign all off")
    tab.set_network(each(:lost_request(1), :lost_reply(1), :late_reply(5s), :repeat(5s)))
    tab.click("Sign off")
    wait(30s)
    expect message(tab) == "3 teams signed off." and on_duty(cast).is_empty()
  })
}

test "the Teams screen fits a phone, with all three buttons and the longest name in the message" {
  play(() => {
    cast = Cast()
    name = "W".repeat(40)
    cast.boss.send(Server.moves.check_in(add_team(cast.boss, name, "North"), cast.id("Mill")))
    cast.bo.check_in(cast.id("Farm"))
    tab = cast.boss.open_tab("/teams")
    tab.resize(320, 700)
    expect press(tab) == "2 teams signed off. Still on duty: Bravo, {name}."
    expect ["Put all on duty", "Sign all off", "New team"].all(it => tab.is_visible(it))
    expect not tab.overflows_horizontally(css("html, .sign-offs"))
  })
}
