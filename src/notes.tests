// A visit's note reaches its report, however the visit ends.
import test_tabs { BrowserTab, css, role }
import server/scenarios { wait }
import ./cast { Cast }
import ./main { play }
import ./reports

with scenarios, test_tabs

const note_box = "Notes for the coordinator (optional)"

fn details_box() -> Text { css("dialog textarea") }

fn start_refusal(tab: BrowserTab) { tab.click(role(:button, "Couldn't get in")) }

fn send_refusal(tab: BrowserTab) {
  tab.click("Turned away")
  tab.click("Send report")
}

// Oldest first.
fn notes(cast: Cast) -> List<Text> {
  cast.boss.send(Server.reports.log()).reversed().map(it => "{it.station.name}: {it.note}")
}

fn doubts_a_save(tab: BrowserTab) -> Bool { tab.screen().contains("may not have been saved") }

fn at_mill_with_a_note(cast: Cast) -> BrowserTab {
  cast.ann.check_in(cast.id("Mill"))
  tab = cast.ann.client.open_tab("/")
  tab.type(note_box, "Ballot box unsealed")
  tab
}

test "a refusal's details start with the visit's note, and canceling leaves that as it was" {
  play(() => {
    cast = Cast()
    tab = at_mill_with_a_note(cast)
    start_refusal(tab)
    expect tab.value(details_box()) == "Ballot box unsealed"
    tab.click("Cancel")
    expect tab.value(note_box) == "Ballot box unsealed"
    start_refusal(tab)
    tab.type(details_box(), "{tab.value(details_box())}, told to leave")
    send_refusal(tab)
    wait(3s)
    expect notes(cast) == ["Mill: Ballot box unsealed, told to leave"] and not doubts_a_save(tab)
  })
}

test "a refusal at another station doesn't take the visit's note" {
  play(() => {
    cast = Cast()
    tab = at_mill_with_a_note(cast)
    tab.click("More for Farm")
    tab.click("Couldn't get in…")
    expect tab.value(details_box()) == ""
    tab.click("Station closed")
    tab.click("Send report")
    tab.click("Check out")
    expect notes(cast) == ["Farm: ", "Mill: Ballot box unsealed"] and not doubts_a_save(tab)
  })
}

test "a note that was sent with a refusal isn't called unsaved, whatever the network does" {
  play(() => {
    cast = Cast()
    tab = at_mill_with_a_note(cast)
    start_refusal(tab)
    tab.set_network(each(:lost_request(1), :lost_reply(1), :late_reply(5s)))
    send_refusal(tab)
    wait(20s)
    expect notes(cast) == ["Mill: Ballot box unsealed"] and not doubts_a_save(tab)
  })
}

test "if someone else ends the visit first, the note is quoted, whichever box it's in" {
  play(() => {
    cast = Cast()
    tab = at_mill_with_a_note(cast)
    start_refusal(tab)
    if each(false, true) { tab.click("Cancel") }
    cast.boss.send(Server.reports.check_out(cast.ann.team, cast.id("Mill")))
    wait(3s)
    expect doubts_a_save(tab) and tab.has_text(css("body"), "You had typed: “Ballot box unsealed”")
  })
}

test "details that are too long aren't sent, and canceling brings the visit's note back" {
  play(() => {
    cast = Cast()
    tab = at_mill_with_a_note(cast)
    tab.type(note_box, "Queue")
    start_refusal(tab)
    tab.type(details_box(), tab.value(details_box()) + "x".repeat(1_001))
    send_refusal(tab)
    expect tab.is_visible("Keep the note to 1,000 characters.") and notes(cast).is_empty()
    tab.click("Cancel")
    expect tab.value(note_box) == "Queue"
    tab.click("Check out")
    expect notes(cast) == ["Mill: Queue"]
  })
}

table Words | text: Str {
  nothing   | ""
  short     | "Queue"
  longer    | "Queue of 80, and one booth"
  two_lines | "Seal broken\nChair told"
}

// `Words?` is what's typed over the details, if anything is.
type Step =
  | write(Words)
  | think_better_of_refusal(Words?, by_escape: Bool)
  | report_farm(Words?)
  | reload
  | check_out
  | be_refused(Words?)
  | undo_check_in

type Steps = List<Step> where it.size <= 8

fn type_details(tab: BrowserTab, words: Words?) {
  if words is some(typed) { tab.type(details_box(), typed.text) }
}

test "each report has the note that was typed for its visit, as it was last left" (steps: Steps) {
  set_time_limit(2m)
  play(() => {
    cast = Cast()
    tab = at_mill_with_a_note(cast)
    var note = "Ballot box unsealed", expected = List<Text>(), has_shown_toast_or_question = false
    for step in steps + [Step.be_refused(none)] {
      match step {
        :write(words) => {
          tab.type(note_box, words.text)
          note = words.text
        }
        :think_better_of_refusal(words, by_escape) => {
          start_refusal(tab)
          type_details(tab, words)
          if by_escape { tab.press("escape") } else { tab.click("Cancel") }
        }
        :report_farm(words) => {
          tab.click("More for Farm")
          tab.click("Couldn't get in…")
          type_details(tab, words)
          send_refusal(tab)
          expected.push("Farm: {words?.text else ""}")
        }
        :reload => {
          tab.reload()

          // Once a toast or a question has been shown, Stet may quote typing and not put it back.
          if has_shown_toast_or_question and tab.value(note_box) != note {
            expect tab.value(note_box) == ""
              and tab.has_text(css("body"), "You had typed: “{note}”")
            note = ""
          }

          has_shown_toast_or_question = false
        }
        :check_out => {
          tab.click("Check out")
          expected.push("Mill: {note}")
        }
        :be_refused(words) => {
          start_refusal(tab)
          type_details(tab, words)
          send_refusal(tab)
          expected.push("Mill: {words?.text else note}")
        }
        :undo_check_in => {
          tab.click("Wrong station")
          tab.click("Undo check-in")
        }
      }

      if step is :report_farm(_) | :check_out | :be_refused(_) | :undo_check_in {
        has_shown_toast_or_question = true
      }

      // The team goes back in, and that's a new visit with no note.
      if step is :check_out | :be_refused(_) | :undo_check_in {
        cast.ann.check_in(cast.id("Mill"))
        note = ""
      }

      wait(3s)
      expect notes(cast) == expected and tab.value(note_box) == note
    }
  })
}
