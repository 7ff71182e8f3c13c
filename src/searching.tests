// Searching the teams' table and the tables of reports.
import test_tabs { BrowserTab, css }
import text_search
import server/scenarios { wait }
import ./cast { Cast }
import ./main { play }
import ./moves
import ./office { add_team }
import ./reports
import ./scene_clock { wait_until }
import ./screens { found, search, team_names }
import ./watch

with scenarios, test_tabs

// Team 30 was heard from first, and Team 1 last.
fn thirty_teams() -> Cast {
  cast = Cast()
  (boss, mill) = (cast.boss, cast.id("Mill"))
  ids = List.filled_by(30, index => add_team(boss, "Team {index + 1}", "North"))
  for id in reverse ids {
    boss.send(Server.watch.all_well(id))
    wait(1s)
  }

  wait(26m + 30s)
  boss.send(Server.moves.claim_next(ids[2], cast.id("Peak")))
  for number in [2, 7, 12, 20] {
    boss.send(Server.reports.report_refusal(ids[number - 1], mill, false, :turned_away))
    wait(1s)
  }

  cast
}

test "a numbered team is found on Teams by its name, and the table still sorts by time" {
  play(() => {
    tab = thirty_teams().boss.open_tab("/teams")
    expect found(tab, "Team 27") == ["Team 27"]
    expect found(tab, "Peak") == ["Team 3"] and tab.is_visible("Since 9:27 AM")
    expect found(tab, "Team 7") == ["Team 7", "Team 17", "Team 27"]
    tab.click(css("th button", text: "Last heard"))
    expect team_names(tab) == ["Team 27", "Team 17", "Team 7"]
  })
}

test "a numbered team's report is found by its name, and the table still sorts by time" {
  play(() => {
    tab = thirty_teams().boss.open_tab("/reports")
    expect found(tab, "Team 7") == ["Team 7"]
    expect found(tab, "Turned away") == ["Team 20", "Team 12", "Team 7", "Team 2"]
    tab.click(css("th button", text: "When"))
    expect team_names(tab) == ["Team 2", "Team 7", "Team 12", "Team 20"]
  })
}

test "a report is found by the words of its details, and not by their duration" {
  play(() => {
    cast = Cast()
    (ann, bo, hall) = (cast.ann, cast.bo, cast.id("Hall"))
    ann.refused_at(cast.id("Mill"))
    ann.client.send(Server.reports.withdraw(ann.team, 1))
    bo.check_in(hall)
    wait(25m)
    bo.client.send(Server.reports.check_out(bo.team, hall))
    tab = cast.boss.open_tab("/reports")
    expect tab.texts(css("tbody .status + small"))
      == ["Stayed 25 min", "Turned away. Withdrawn by ann"]
    expect found(tab, "Turned away Withdrawn") == ["Alpha"]
    expect found(tab, "Turned away. Withdrawn by ann") == ["Alpha"]
    expect found(tab, "Stayed") == ["Bravo"]
    expect found(tab, "25").is_empty()
  })
}

test "a team is found by where it is or was heading, and not by the time that it got there" {
  play(() => {
    cast = Cast()
    wait_until("09:25:00")
    cast.ann.claim_next(cast.id("Peak"))
    cast.boss.send(Server.moves.release(cast.ann.team, cast.id("Peak")))
    cast.bo.check_in(cast.id("Farm"))
    tab = cast.boss.open_tab("/teams")
    expect found(tab, "Was heading Peak") == ["Alpha"]
    expect found(tab, "Farm") == ["Bravo"] and tab.is_visible("Since 9:25 AM")
    expect found(tab, "9:25").is_empty()
  })
}

// All that a row shows, apart from its button. `times` has its times, dates and durations.
data Shown { texts: List<Text>, times: List<Text> = [] }

// Tries every word in the table, and the numbers that a date or a time could bring with it.
fn expect_searchable(tab: BrowserTab, rows: [Shown]) {
  whole_rows = tab.texts(css("tbody tr"))
  expect whole_rows.size == rows.size
  var words = Set.of(List.filled_by(10, digit => "{digit}") + ["2027", "March"])
  for index, row in rows {
    // Nothing may be left over, so text that's added to a row has to be listed here too.
    var rest = whole_rows[index].trim_suffix("Withdraw").replace("\u{202f}", " ")
    for piece in row.times + row.texts {
      expect rest.contains(piece)
      rest = rest.replace(piece, "")
      for word in piece.split(' ') { words.add(word) }
    }

    expect rest.trim_chars(ascii_set(" ,.")) == ""
  }

  first_cells = css("tbody tr:has(.status) > :first-child")
  names = tab.texts(first_cells)
  for word in words {
    var expected = List<Text>()
    for index, row in rows {
      if row.texts.any(it => text_search.contains(it, word)) { expected.push(names[index]) }
    }

    search(tab, word)
    expect (word, tab.texts(first_cells)) == (word, expected)
  }
}

test "on Teams, a word finds just the rows that show it, outside their times" {
  set_time_limit(2m)
  play(() => {
    cast = Cast()
    cast.boss.send(Server.watch.sign_off(add_team(cast.boss, "Team 4", "South")))
    cast.bo.claim_next(cast.id("Peak"))
    wait(75m)
    cast.ann.check_in(cast.id("Mill"))
    cast.ann.claim_next(cast.id("Farm"))
    wait(17m)
    expect_searchable(cast.boss.open_tab("/teams"), [
      Shown {
        texts: ["Alpha", "ann", "North", "At Mill", "Since", "then Farm"],
        times: ["10:15 AM", "17 minutes ago"],
      },
      Shown {
        texts: ["Bravo", "bo", "North", "Heading to Peak", "Since", "Silent"],
        times: ["9:00 AM", "1 hour ago"],
      },
      Shown { texts: ["Charlie", "cy", "South", "Not heard from yet", "Never", "Silent"] },
      Shown { texts: ["Team 4", "No members yet", "South", "Off duty", "Never"] },
    ])
  })
}

test "in both tables of reports, a word finds just the rows that show it, outside their times" {
  set_time_limit(2m)
  play(() => {
    cast = Cast()
    (ann, boss) = (cast.ann, cast.boss)
    ann.check_in(cast.id("Mill"))
    wait(25m)
    ann.client.send(Server.reports.check_out(ann.team, cast.id("Mill"), "Queue of 84"))
    ann.check_in(cast.id("Hall"))
    wait(13m)
    boss.send(Server.reports.check_out(ann.team, cast.id("Hall")))
    ann.client.send(Server.reports.withdraw(ann.team, 2))
    wait(8m)
    ann.refused_at(cast.id("Peak"))
    var rows = [
      Shown {
        texts: ["Remote · Peak", "Peak", "Couldn't get in", "Turned away", "ann"],
        times: ["9:46 AM", "Mar 1, 2027"],
      },
      Shown {
        texts: ["Urban · Hall", "Hall", "Withdrawn by ann", "Withdrawn", "Stayed", "Coordinator"],
        times: ["9:38 AM", "Mar 1, 2027", "13 min"],
      },
      Shown {
        texts: ["Rural · Mill", "Mill", "Observed", "Stayed", "ann", "Queue of 84"],
        times: ["9:25 AM", "Mar 1, 2027", "25 min"],
      },
    ]

    phone = ann.client.open_tab("/")
    phone.click("Team's reports")
    expect_searchable(phone, rows)
    for edit row in rows { row.texts.push("Alpha") }
    expect_searchable(boss.open_tab("/reports"), rows)
  })
}
