// The coordinator's table of where every team is. warning.tests has the teams that are silent.
import test_tabs { css }
import server/scenarios { wait }
import ./cast { Cast }
import ./main { play }
import ./reports
import ./screens { column, places }

with scenarios, test_tabs

test "the coordinator sees where every team is, and an observer is turned away" {
  play(() => {
    cast = Cast()
    cast.ann.check_in(cast.id("Mill"))
    cast.ann.claim_next(cast.id("Farm"))
    cast.bo.claim_next(cast.id("Peak"))
    cast.boss.send(Server.watch.sign_off(cast.cy.team))
    wait(10m)
    tab = cast.boss.open_tab("/teams")
    expect places(tab) == ["At Mill", "Heading to Peak", "Off duty"]
    expect tab.texts(css("tbody .status + small"))[0].ends_with(", then Farm")
    expect column(tab, 4) == ["10 minutes ago", "10 minutes ago", "Never"]
    tab.click("Put all on duty")
    tab.click("Put on duty")
    expect places(tab)[2] == "Not heard from yet"

    tab.click("Alpha")
    tab.click("Check out")
    expect cast.boss.send(Server.reports.log())[0].author == "Coordinator"
    cast.ann.refused_at(cast.id("Farm"), :out_of_reach)
    tab.visit("/teams")
    expect places(tab)[0] == "Last at Mill"

    spy = cast.cy.client.open_tab("/")
    for path in ["/teams", "/teams/{cast.bo.team}", "/reports", "/stations", "/people"] {
      spy.visit(path)
      expect spy.is_visible("Back to the board")
    }

    expect not spy.received_text().contains("Peak")
  })
}
