import test_tabs { css }
import server/scenarios
import ./main { play }
import ./office { add_station }
import ./screens { column }
import ./users { signed_in }

with scenarios

const header = "code,name,district,kind\n"

fn problem(sheet: Str) -> Text {
  _ = read_rows(sheet) catch e { return e.message }
  ""
}

test "columns may come in any order, between commas, semicolons or tabs" {
  sheet =
    "\u{feff}Kind|Voters| Name |CODE|District\r\nRural|80|\"Mill, upper\"|N-1|North\r\n||||\r\n"
  expect read_rows(sheet.replace("|", each(",", ";", "\t")))
    == [Details { code: "N-1", name: "Mill, upper", district: "North", kind: "Rural" }]
}

test "a pasted name may have quotes in it" {
  name = each(`School "Sunrise"`, `"Sunrise" School`)
  expect read_rows("code\tname\tdistrict\tkind\n1\t{name}\tNorth\tRural\n2\t{name}\tNorth\tRural")
      .map(row => row.name)
    == [Text(name), Text(name)]
}

test "a quote that's left open can't swallow the next station" {
  rows = each(`1,"Mill,North,Rural`, `1,"Mill" of,"North,Rural`) + "\n" + `2,"Farm",North,Rural`
  expect problem(header + rows).contains("can't be read")
}

fn left_open(line: Int) -> Text { "Line {line} can't be read: a quote isn't closed." }

fn four_stations(names: [Str], addresses: [Str], separator: Str) -> Text {
  lines: List<Text> = [
    "code|name|district|kind|address",
    "1|{names[0]}|North|Urban|2 Mill Road",
    "2|{names[1]}|North|Urban|{addresses[0]}",
    "3|{names[2]}|North|Urban|{addresses[1]}",
    "4|Farm 2|North|Rural|Lane",
  ]
  lines.join("\n").replace("|", separator)
}

test "a quote isn't closed by one on a later line, so nothing is added and its line is named"
    with test_tabs {
  play(() => {
    separator: Str = each("\t", ",")
    (sheet, line) = each(
      (four_stations(["School A", "School B", "School C"], [`"`, `"`], separator), 3),
      (four_stations([`"Sunrise School`, "Hall 2", `School „Botev"`], ["", ""], separator), 2),
    )

    boss = signed_in("admin")
    tab = boss.open_tab("/stations")
    tab.click("Import")
    tab.paste("Rows to import", sheet)
    tab.click("Check")
    expect tab.has_text(css("dialog"), left_open(line))
    expect boss.send(Server.importing.add_all(sheet)) fails e and e.message == left_open(line)
    expect boss.send(Server.stations.list()).is_empty()
  })
}

test "an open quote's line is named, even if the rows below it have commas between their tabs" {
  rows = "1|\"Mill, upper|North|Rural\n2|Farm, old|North|Rural\n3|Hall, new|North|Urban"
  sheet = each("", "\u{feff}\r\n") + "code|name|district|kind\n" + rows
  expect problem(sheet.replace("|", each("\t", ";"))) == left_open(sheet.lines().size - 2)
}

test "a quoted address may have a comma in it, but not a line break" {
  lines: List<Text> = [
    "code,name,district,kind,address",
    `1,"Sunrise" School,North,Urban,"2 Mill Road, Flat 3"`,
    "",
    `2,School "Levski",North,Rural,Lane`,
  ]
  sheet = lines.join("\n")
  expect read_rows(sheet).map(row => "{row.name}|{row.address}")
    == [`"Sunrise" School|2 Mill Road, Flat 3`, `School "Levski"|Lane`]
  expect problem(sheet.replace("Road,", "Road\n")) == left_open(2)
}

test "a mistake is reported with its line" {
  expect problem("") == "The first line has to name the columns, and “code” isn't there."
  expect problem("code,name,kind\n1,Mill,Rural")
    == "The first line has to name the columns, and “district” isn't there."
  expect problem("{header}1,Mill,North,Rural\n2,Farm,North, ")
    == "Line 3 needs a kind of up to 40 characters."
  expect problem("{header}a,Mill,North,Rural\nA,Farm,North,Rural") == "Line 3 repeats the code A."
  expect problem("{header}1,Mill,North,Rural,more").starts_with("Line 2 can't be read")
}

test "any text is read or refused" (text: Text) { _ = problem(each(text, header + text)) }

test "a preview lists each new name once, as it will be saved" {
  play(() => {
    boss = signed_in("admin")
    _ = add_station(boss, "Mill", "Old Town", "Rural")
    rows = "1,A,Old  Town,Care\u{a0}home\n2,B,New  Town,care home\n3,C,New Town,Rural"
    expect boss.send(Server.importing.preview(header + rows))
      == Preview { added: 3, skipped: 0, new_districts: ["New Town"], new_kinds: ["Care home"] }
  })
}

test "a sheet with too many kinds adds nothing" {
  play(() => {
    boss = signed_in("admin")
    sheet = header + List.filled_by(21, n => "{n},Mill,North,Kind {n}\n").join("")
    message = "A mission can have up to 20 kinds of station."
    expect boss.send(Server.importing.preview(sheet)) fails e and e.message == message
    expect boss.send(Server.importing.add_all(sheet)) fails e and e.message == message
    expect boss.send(Server.stations.list()).is_empty()
  })
}

test "the coordinator checks a file, and adds the stations that are new" with test_tabs {
  play(() => {
    boss = signed_in("admin")
    _ = add_station(boss, "Mill", "North", "Rural")
    tab = boss.open_tab("/stations")
    tab.click("Import")
    tab.type("Rows to import", "1,Mill")
    tab.click("Check")
    expect tab.has_text(css("dialog"), "The first line has to name the columns")

    sheet =
      "{header}mill,Other,South,Urban\n2,Farm,north,rural\n3,Peak,East,Remote\n4,Pass,EAST,Remote"
    tab.add_file("stations.csv", "text/csv", sheet.bytes)
    tab.drop_files("Rows to import", ["stations.csv"])
    tab.click("Check")
    expect tab.texts(css("dialog li")) == [
      "New districts: East",
      "New kinds: Remote",
      "1 row is skipped, since its code is already listed",
    ]
    tab.click("Add 3 stations")
    expect column(tab, 1) == ["Mill", "Farm", "Peak", "Pass"]
    expect column(tab, 3) == ["North", "North", "East", "East"]
  })
}

test "the downloaded list is read back as it was" with test_tabs {
  play(() => {
    boss = signed_in("admin")
    awkward = Details {
      code: "007",
      name: "=Mill, \"upper\"",
      district: "Nörth",
      kind: "Rural",
      address: "2 Lane",
    }

    _ = boss.send(Server.stations.add(awkward))
    tab = boss.open_tab("/stations")
    tab.click("Download")
    sheet = tab.downloads()[0].text()
    expect sheet.contains("'=Mill") and sheet.ends_with(",\"Unvisited\"\r\n")
    expect read_rows(sheet) == [awkward]
  })
}
