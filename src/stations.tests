import test_tabs { css }
import server/scenarios { TestClient }
import ./account { joined, signed_in }
import ./main { play }

with scenarios

// Adds a station whose code is its name, and returns its id.
pub fn add_station(boss: TestClient, name: Str, district: Str, kind: Str) -> Text {
  boss.send(Server.stations.add(Details { code: name, name, district, kind }))
}

test "a district or a kind keeps its first spelling" {
  play(() => {
    boss = signed_in("admin")
    _ = add_station(boss, "Mill", " Old Town\u{a0}", "Rural")
    _ = add_station(boss, "Farm", "old town", "RURAL ")
    listed = boss.send(Server.stations.list()).map(it => "{it.details.district}/{it.details.kind}")
    expect listed == ["Old Town/Rural", "Old Town/Rural"]
  })
}

test "two stations can't have the same code" {
  play(() => {
    boss = signed_in("admin")
    _ = add_station(boss, "Mill", "North", "Rural")
    expect add_station(boss, " mill", "South", "Urban") fails e
      and e.message == "Mill already has the code Mill."
  })
}

test "only a coordinator can list stations" {
  play(() => {
    ann = joined("ann")
    expect add_station(ann, "Mill", "North", "Rural") fails e and e.kind is :forbidden
    expect ann.send(Server.stations.list()) fails e and e.kind is :forbidden
  })
}

test "the screen lists the stations" with test_tabs {
  play(() => {
    boss = signed_in("admin")
    _ = add_station(boss, "Mill", "North", "Rural")
    expect boss.open_tab("/stations").texts(css("main li")) == ["Mill: North, Rural"]
  })
}
