import test_tabs { css }
import server/scenarios { anonymous, checkpoint, wait }
import ./cast { Cast }
import ./main { play }
import ./office { add_station, add_team }
import ./people
import ./reset
import ./screens { column }
import ./teams
import ./users { id_of, invited, joined, mailed_code, signed_in }

test "a coordinator invites another, demotes them, and disables them" with scenarios, test_tabs {
  play(() => {
    (office, since) = (signed_in("admin").open_tab("/people"), checkpoint())
    office.click("Invite someone")
    office.type("Their name", "ann")
    office.type("Their email", "ann@example.com")
    office.type("Their role", "coordinator")
    office.click("Invite")
    anonymous().send(Server.reset.set_password(mailed_code("ann", since), "a-password"))

    ann = signed_in("ann")
    expect ann.send(Server.people.list()).size == 2
    office.click("More for ann@example.com")
    office.click("Make observer")
    expect ann.send(Server.people.list()) fails e and e.kind is :forbidden
    office.click("More for ann@example.com")
    office.click("Disable account")
    expect ann.send(Server.people.list()) fails e and e.kind is :signed_out
  })
}

test "an observer can't invite, promote or disable anyone" with scenarios {
  play(() => {
    ((ann, ann_id), (_, bo_id)) = (invited("ann"), invited("bo"))
    inviting = Server.people.invite("cy", "cy@example.com", :observer)
    expect ann.send(inviting) fails e and e.kind is :forbidden
    expect ann.send(Server.people.set_role(ann_id, :coordinator)) fails e and e.kind is :forbidden
    expect ann.send(Server.people.set_disabled(bo_id, true)) fails e and e.kind is :forbidden
  })
}

test "a coordinator can disable another, even the first, but not themselves" with scenarios {
  play(() => {
    ((ann, ann_id), first) = (invited("ann", :coordinator), signed_in("admin"))
    ann.send(Server.people.set_disabled(id_of(ann, "admin"), true))
    expect first.send(Server.people.list()) fails e and e.kind is :signed_out
    expect ann.send(Server.people.set_disabled(ann_id, true)) fails e and e.kind is :forbidden
  })
}

test "someone who joins waits for a team, and leaves it if they're disabled"
    with scenarios, test_tabs {
  play(() => {
    (boss, ann) = (signed_in("admin"), joined("ann"))
    _ = add_station(boss, "Mill", "North", "Rural")
    alpha = add_team(boss, "Alpha", "North")
    office = boss.open_tab("/people")
    expect office.is_visible("Waiting for a team")
    office.click("Team of ann@example.com")
    office.click("Alpha (North)")
    expect column(office, 3) == ["Alpha", "No team"] and not office.is_visible("Waiting for a team")
    expect ann.send(Server.account.me()).team_id == alpha

    boss.send(Server.people.set_disabled(id_of(boss, "ann"), true))
    expect boss.send(Server.teams.list())[0].members.is_empty()
  })
}

test "inviting someone again leaves them on their team" with scenarios {
  play(() => {
    boss = signed_in("admin")
    _ = add_station(boss, "Mill", "North", "Rural")
    alpha = add_team(boss, "Alpha", "North")
    for team_id in [some(alpha), none] {
      boss.send(Server.people.invite("ann", "ann@example.com", :observer, team_id))
      wait(1h)
    }

    expect boss.send(Server.teams.list())[0].members == ["ann"]
  })
}

test "a disabled account can't be put on a team, and waits for one once it's enabled"
    with scenarios, test_tabs {
  play(() => {
    cast = Cast()
    office = cast.boss.open_tab("/people")
    office.click("More for ann@example.com")
    office.click("Disable account")
    expect cast.boss.send(Server.people.set_team(id_of(cast.boss, "ann"), cast.ann.team)) fails e
      and e.message == "That account is disabled. Enable it first."
    office.click("More for ann@example.com")
    office.click("Enable account")
    expect office.has_text(css("tbody tr:first-child"), "ann@example.com")
    expect office.texts(css("tbody tr:first-child .badge")) == ["Waiting for a team"]
    expect signed_in("ann")
      .open_tab("/")
      .has_text(css("main"), "The coordinator hasn't put you on a team yet.")
  })
}

test "withdrawing an invitation takes that person off People, and off their team"
    with scenarios, test_tabs {
  play(() => {
    cast = Cast()
    cast.boss.send(Server.people.invite("Di", "di@example.com", :observer, cast.ann.team))
    expect cast.boss.send(Server.teams.list())[0].members.sorted() == ["Di", "ann"]
    office = cast.boss.open_tab("/people")
    office.click("More for di@example.com")
    office.click("Withdraw invitation")
    expect office.texts(css("tbody small"))
      == ["ann@example.com", "bo@example.com", "admin@example.com", "cy@example.com"]
    expect cast.boss.send(Server.teams.list())[0].members == ["ann"]
  })
}
