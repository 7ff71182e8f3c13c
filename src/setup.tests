import test_tabs { css }
import server/scenarios
import ./cast { Cast }
import ./main { play }

with scenarios

test "renaming a district takes its stations and its teams along" {
  play(() => {
    cast = Cast()
    cast.ann.claim_next(cast.id("Mill"))
    new_name = each("Highlands", "NORTH")
    cast.boss.send(Server.setup.rename(:district, "North", new_name, false))
    expect cast.boss.send(Server.setup.names()).districts == [new_name, "South"]
    cast.ann.observe(cast.id("Mill"))
    expect cast.boss.send(Server.setup.rename(:district, "North", "Hills", false)) fails e
      and e.message == "North has been renamed or removed."
  })
}

test "a name that no district or kind could have isn't found" {
  play(() => {
    boss = Cast().boss
    for name in [Text(""), " ", "x".repeat(41)] {
      for grouping in Grouping.all {
        expect boss.send(Server.setup.rename(grouping, name, "Rural", false)) fails e
          and e.kind is :not_found
      }
    }
  })
}

test "two kinds are only merged if the coordinator says so" with test_tabs {
  play(() => {
    cast = Cast()
    cast.ann.observe(cast.id("Peak"))
    tab = cast.boss.open_tab("/settings")
    tab.click("Rename Remote")
    tab.type("New name", "rural")
    tab.click("Save name")
    expect tab.is_visible("There's already a kind called Rural.")
    tab.click("If another kind has that name, merge the two")
    tab.click("Save name")
    tab.click("Overview")
    expect tab.texts(css(".mix h3")) == ["Urban", "Rural"]
    expect tab.texts(css(".mix small")) == ["0 of 4 observed", "1 of 4 observed"]
  })
}

test "the settings reach the teams' screens" with test_tabs {
  play(() => {
    cast = Cast()
    tab = cast.boss.open_tab("/")
    tab.click("Settings")
    tab.type("Number that teams call", "0800 111")
    tab.type("Minutes before a team counts as silent", "0")
    tab.click("Save")
    expect tab.is_visible("Choose from 5 to 1,440 minutes.")
    tab.type("Minutes before a team counts as silent", "45")
    tab.click("Save")
    phone = cast.ann.client.open_tab("/")
    expect phone.attribute("Call the coordinator", "href") == "tel:0800111"
    expect phone.has_text(css(".duty"), "Word due by 9:45")
  })
}
