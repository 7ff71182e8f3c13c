import test_tabs { css, role }
import server/scenarios
import ./main { play }
import ./office { add_station, add_team }
import ./people
import ./screens { column }
import ./users { invited, signed_in }

with scenarios

test "a team needs a name of its own, and a district that has been listed" {
  play(() => {
    boss = signed_in("admin")
    _ = add_station(boss, "Mill", "North", "Rural")
    _ = add_team(boss, "Alpha", "north")
    expect boss.send(Server.teams.list())[0].details.district == "North"
    expect add_team(boss, "ALPHA", "North") fails e
      and e.message == "There's already a team called Alpha."
    expect add_team(boss, "Bravo", "South") fails e
      and e.message == "No station is listed in that district."
  })
}

test "removing a team leaves its members without one" {
  play(() => {
    boss = signed_in("admin")
    _ = add_station(boss, "Mill", "North", "Rural")
    alpha = add_team(boss, "Alpha", "North")
    (ann, ann_id) = invited("ann", team_id: alpha)
    expect ann.send(Server.account.me()).team_id == alpha
    boss.send(Server.teams.remove(alpha, Seen.of(Details { name: "Alpha", district: "North" })))
    expect ann.send(Server.account.me()).team_id is none
    expect boss.send(Server.people.set_team(ann_id, alpha)) fails e
      and e.message == "That team has been removed."
  })
}

test "the coordinator forms a team, edits it and removes it" with test_tabs {
  play(() => {
    boss = signed_in("admin")
    _ = add_station(boss, "Mill", "North", "Rural")
    tab = boss.open_tab("/teams")
    tab.click("New team")
    tab.type("Name", "Alpha")
    tab.type(css("dialog select"), "North")
    tab.click("Add team")
    expect column(tab, 2) == ["North"] and column(tab, 3) == ["Not heard from yet"]

    tab.click("Alpha")
    tab.click(role(:button, "Edit team"))
    tab.type("Phone, for when they go silent", "+371 20 555 011")
    tab.click("Save")
    expect tab.attribute("+371 20 555 011", "href") == "tel:+37120555011"

    tab.click(role(:button, "Edit team"))
    tab.click("Remove team")
    tab.click("Remove")
    expect tab.address() == "/teams" and tab.is_visible("No teams have been formed yet.")
  })
}
