import test_tabs { role }
import server/scenarios { TestClient }
import ./main { play }
import ./office { add_station }
import ./screens { column }
import ./setup
import ./users { joined, signed_in }

with scenarios

test "a district or a kind keeps its first spelling" {
  play(() => {
    boss = signed_in("admin")
    _ = add_station(boss, "Mill", " Old Town\u{a0}", "Rural")
    _ = add_station(boss, "Farm", "old town", "RURAL ")
    listed = boss.send(Server.stations.list()).map(it => "{it.details.district}/{it.details.kind}")
    expect listed == ["Old Town/Rural", "Old Town/Rural"]
  })
}

test "a stray space inside a name doesn't split a district or a kind" {
  play(() => {
    boss = signed_in("admin")
    for n, gap in ["  ", " ", "\u{a0}", "\t", "\r\n", " \u{3000}"] {
      _ = add_station(boss, "S{n}", "Old{gap}Town", "Care{gap}home")
    }

    expect boss.send(Server.setup.names())
      == setup.Names { districts: ["Old Town"], kinds: ["Care home"] }
  })
}

test "a name that an earlier release saved with a stray space still takes new stations" {
  var db = State {}
  mill = Station { code: "1", name: "Mill", district: "Old  Town", kind: "Care  home", address: "" }
  db.stations.insert("mill", mill)
  insert(edit db, "farm", Details { ..Details(mill), code: "2" })
  expect db.station("farm") == Station { ..mill, code: "2" }
}

test "a mission with 20 kinds gets no more, but a kind's last station can take a new one" {
  play(() => {
    boss = signed_in("admin")
    ids = List.filled_by(21, n => add_station(boss, "S{n}", "North", "Kind {n % 20}"))
    full = "A mission can have up to 20 kinds of station."
    expect add_station(boss, "Mill", "North", "Rural") fails e and e.message == full
    expect make_rural(boss, ids[0], 0) fails e and e.message == full
    expect make_rural(boss, ids[1], 1).kind == "Rural"
    expect boss.send(Server.setup.names()).kinds.size == 20
  })
}

fn make_rural(boss: TestClient, id: Str, number: Int) -> Details {
  seen = Details { code: "S{number}", name: "S{number}", district: "North", kind: "Kind {number}" }
  boss.send(Server.stations.update(id, Edit.of(seen, Details { ..seen, kind: "Rural" })))
}

test "two stations can't have the same code" {
  play(() => {
    boss = signed_in("admin")
    _ = add_station(boss, "Mill", "North", "Rural")
    expect add_station(boss, " mill", "South", "Urban") fails e
      and e.message == "Mill already has the code Mill."
  })
}

test "only a coordinator can list stations" {
  play(() => {
    ann = joined("ann")
    expect add_station(ann, "Mill", "North", "Rural") fails e and e.kind is :forbidden
    expect ann.send(Server.stations.list()) fails e and e.kind is :forbidden
  })
}

test "a station isn't edited or removed from a screen that's out of date" {
  play(() => {
    boss = signed_in("admin")
    mill = add_station(boss, "Mill", "North", "Rural")
    seen = Details { code: "Mill", name: "Mill", district: "North", kind: "Rural" }
    _ = boss.send(Server.stations.update(mill, Edit.of(seen, Details { ..seen, kind: "Remote" })))
    renaming = Server.stations.update(mill, Edit.of(seen, Details { ..seen, name: "Old Mill" }))
    expect boss.send(renaming) fails e and e.code == "changed_elsewhere"
    expect boss.send(Server.stations.remove(mill, Seen.of(seen))) fails e
      and e.code == "changed_elsewhere"
  })
}

// ## Through the page

test "the coordinator adds several stations, edits one and removes another" with test_tabs {
  play(() => {
    tab = signed_in("admin").open_tab("/stations")
    expect tab.is_visible("No stations have been listed yet.")
    tab.click("Add stations")
    tab.type(role(:field, "District"), "North")
    tab.type(role(:field, "Kind"), "Rural")
    for (code, name) in [("N-1", "Mill"), ("N-2", "Farm")] {
      tab.type(role(:field, "Code"), code)
      tab.type("Name", name)
      tab.click("Add")
    }

    tab.click("Done")
    expect column(tab, 1) == ["Mill", "Farm"] and column(tab, 3) == ["North", "North"]

    tab.click("Edit Farm")
    tab.type(role(:field, "Code"), "n-1")
    tab.click("Save")
    expect tab.is_visible("Mill already has the code N-1.")
    tab.type(role(:field, "Code"), "N-3")
    tab.type(role(:field, "Kind"), "Remote")
    tab.click("Save")
    expect column(tab, 2) == ["N-1", "N-3"] and column(tab, 4) == ["Rural", "Remote"]

    tab.click("Edit Mill")
    tab.click("Remove station")
    tab.click("Remove")
    expect column(tab, 1) == ["Farm"]
  })
}
