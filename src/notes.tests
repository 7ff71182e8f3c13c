// A visit's note reaches its report, however the visit ends.
import test_tabs { BrowserTab, css, role }
import server/scenarios { wait }
import ./cast { Cast }
import ./main { play }
import ./reports

with scenarios, test_tabs

const note_box = "Notes for the coordinator (optional)"

fn details_box() -> Text { css("dialog textarea") }

fn start_refusal(tab: BrowserTab) { tab.click(role(:button, "Couldn't get in")) }

fn send_refusal(tab: BrowserTab) {
  tab.click("Turned away")
  tab.click("Send report")
}

// Oldest first.
fn notes(cast: Cast) -> List<Text> {
  cast.boss.send(Server.reports.log()).reversed().map(it => "{it.station.name}: {it.note}")
}

fn doubts_a_save(tab: BrowserTab) -> Bool { tab.screen().contains("may not have been saved") }

fn at_mill_with_a_note(cast: Cast) -> BrowserTab {
  cast.ann.check_in(cast.id("Mill"))
  tab = cast.ann.client.open_tab("/")
  tab.type(note_box, "Ballot box unsealed")
  tab
}

test "a refusal's details start with the visit's note, and canceling leaves that as it was" {
  play(() => {
    cast = Cast()
    tab = at_mill_with_a_note(cast)
    start_refusal(tab)
    expect tab.value(details_box()) == "Ballot box unsealed"
    tab.click("Cancel")
    expect tab.value(note_box) == "Ballot box unsealed"
    start_refusal(tab)
    tab.type(details_box(), "{tab.value(details_box())}, told to leave")
    send_refusal(tab)
    wait(3s)
    expect notes(cast) == ["Mill: Ballot box unsealed, told to leave"] and not doubts_a_save(tab)
  })
}

test "a refusal at another station doesn't take the visit's note" {
  play(() => {
    cast = Cast()
    tab = at_mill_with_a_note(cast)
    tab.click("More for Farm")
    tab.click("Couldn't get in…")
    expect tab.value(details_box()) == ""
    tab.click("Station closed")
    tab.click("Send report")
    tab.click("Check out")
    expect notes(cast) == ["Farm: ", "Mill: Ballot box unsealed"] and not doubts_a_save(tab)
  })
}
