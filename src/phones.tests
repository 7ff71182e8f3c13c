// How the office's phone and a team's are offered.
import test_tabs { BrowserTab, css }
import server/scenarios { wait }
import ./cast { Cast }
import ./main { play }
import ./office { edit_settings, edit_team }

with scenarios, test_tabs

// Gives this phone to the office and to Alpha, and opens each screen that offers one.
fn screens_with(phone: Text) -> List<BrowserTab> {
  cast = Cast()
  edit_team(cast.boss, cast.ann.team, it => { it.phone = phone })
  edit_settings(cast.boss, it => { it.phone = phone })
  wait(2h)
  paths: List<Text> = ["/", "/teams", "/teams/{cast.ann.team}"]
  paths.map(path => cast.boss.open_tab(path)) + [cast.ann.client.open_tab("/")]
}

fn dialed(tab: BrowserTab) -> Text? {
  link = css("a[href^=tel]")
  if tab.count(link) == 0 { none } else { tab.attribute(link, "href") }
}

test "a phone is always shown as it was typed, and is dialed if it's plainly one number" {
  play(() => {
    (phone, href): (Text, Text?) = each(
      ("+44 (0)20 7946 0000", some("tel:+442079460000")),
      ("(0800) 111-222", some("tel:0800111222")),
      ("0711111222 0711333444", none),
      ("0711 111 222 - 0711 333 444", none),
      ("020 7946 0000 (020 7946 0001)", none),
      ("555 0100 ext. 12", none),
      ("555 0100 / 555 0101", none),
      ("Radio channel 7", none),
      ("٠٧٩ ١٢٣", none),
    )

    for tab in screens_with(phone) {
      expect dialed(tab) == href
      expect tab.has_text(css("main"), phone)
    }
  })
}

table Gap | text: Str | is_plain: Bool {
  nothing | ""        | true
  space   | " "       | true
  dash    | " - "     | true
  dot     | "."       | true
  slash   | " / "     | false
  word    | " or "    | false
}

type DigitCount = Int where 1 <= it <= 12

// Two runs of digits, which may be one number or two.
data Typed { has_plus: Bool, first: DigitCount, gap: Gap, second: DigitCount }

fn expect_offered(typed: Typed) {
  plus = if typed.has_plus { "+" } else { "" }
  (first, second) = ("123456789012"[..typed.first], "987654321098"[..typed.second])
  phone = "{plus}{first}{typed.gap.text}{second}"
  can_dial = typed.gap.is_plain and typed.first + typed.second <= 15
  play(() => {
    for tab in screens_with(phone) {
      expect tab.has_text(css("main"), phone)
      expect dialed(tab) == (if can_dial { some("tel:{plus}{first}{second}") } else { none })
    }
  })
}

test "any phone can be read on every screen, and a button only dials up to 15 digits" (
  typed: Typed,
) {
  set_time_limit(2m)
  expect_offered(typed)
}

test "15 digits get a button, and 16 don't" {
  expect_offered(Typed { has_plus: each(false, true), first: 8, gap: :space, second: each(7, 8) })
}

test "the longest phones fit a small screen, with a button or without" {
  set_time_limit(2m)
  play(() => {
    phone = each(
      "020 7946 0000 (020 7946 0001)",
      "+000 - (000) - 000 - 000 - 000",
      "0".repeat(30),
      "W".repeat(30),
    )

    for tab in screens_with(phone) {
      tab.resize(320, 700)
      expect tab.has_text(css("main"), phone)
      expect not tab.overflows_horizontally(css("html, .silent li"))
    }
  })
}
