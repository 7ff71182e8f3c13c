// Searching the teams' table and the tables of reports.
import test_tabs { BrowserTab, css }
import server/scenarios { wait }
import ./cast { Cast }
import ./main { play }
import ./moves
import ./reports
import ./teams { add_team }
import ./watch

with scenarios, test_tabs

fn search(tab: BrowserTab, words: Str) {
  tab.type(css("input[type=search]"), words)
  wait(1s)
}

fn team_names(tab: BrowserTab) -> List<Text> { tab.texts(css("tbody a")) }

fn found(tab: BrowserTab, words: Str) -> List<Text> {
  search(tab, words)
  team_names(tab)
}

// Team 30 was heard from first, and Team 1 last.
fn thirty_teams() -> Cast {
  cast = Cast()
  (boss, mill) = (cast.boss, cast.id("Mill"))
  ids = List.filled_by(30, index => add_team(boss, "Team {index + 1}", "North"))
  for id in reverse ids {
    boss.send(Server.watch.all_well(id))
    wait(1s)
  }

  wait(26m + 30s)
  boss.send(Server.moves.claim_next(ids[2], cast.id("Peak")))
  for number in [2, 7, 12, 20] {
    boss.send(Server.reports.report_refusal(ids[number - 1], mill, false, :turned_away))
    wait(1s)
  }

  cast
}

test "a numbered team is found on Teams by its name, and the table still sorts by time" {
  play(() => {
    tab = thirty_teams().boss.open_tab("/teams")
    expect found(tab, "Team 27") == ["Team 27"]
    expect found(tab, "Peak") == ["Team 3"] and tab.is_visible("Since 9:27 AM")
    expect found(tab, "Team 7") == ["Team 7", "Team 17", "Team 27"]
    tab.click(css("th button", text: "Last heard"))
    expect team_names(tab) == ["Team 27", "Team 17", "Team 7"]
  })
}

test "a numbered team's report is found by its name, and the table still sorts by time" {
  play(() => {
    tab = thirty_teams().boss.open_tab("/reports")
    expect found(tab, "Team 7") == ["Team 7"]
    expect found(tab, "Turned away") == ["Team 20", "Team 12", "Team 7", "Team 2"]
    tab.click(css("th button", text: "When"))
    expect team_names(tab) == ["Team 2", "Team 7", "Team 12", "Team 20"]
  })
}
