// How the office's phone and a team's are offered.
import calls { Edit }
import test_tabs { BrowserTab, css }
import server/scenarios { wait }
import ./cast { Cast }
import ./main { play }
import ./setup { Settings }
import ./teams

with scenarios, test_tabs

// Gives this phone to the office and to Alpha, and opens each screen that offers one.
fn screens_with(phone: Text) -> List<BrowserTab> {
  cast = Cast()
  alpha = teams.Details { name: "Alpha", district: "North" }
  editing = Edit.of(alpha, teams.Details { ..alpha, phone })
  _ = cast.boss.send(Server.teams.update(cast.ann.team, editing))
  seen = cast.boss.send(Server.setup.current())
  _ = cast.boss.send(Server.setup.update(Edit.of(seen, Settings { ..seen, phone })))
  wait(2h)
  paths: List<Text> = ["/", "/teams", "/teams/{cast.ann.team}"]
  paths.map(path => cast.boss.open_tab(path)) + [cast.ann.client.open_tab("/")]
}

fn dialed(tab: BrowserTab) -> Text? {
  link = css("a[href^=tel]")
  if tab.count(link) == 0 { none } else { tab.attribute(link, "href") }
}

test "a phone is always shown as it was typed, and is dialed if it's plainly one number" {
  play(() => {
    (phone, href): (Text, Text?) = each(
      ("+44 (0)20 7946 0000", some("tel:+442079460000")),
      ("(0800) 111-222", some("tel:0800111222")),
      ("0711111222 0711333444", none),
      ("0711 111 222 - 0711 333 444", none),
      ("020 7946 0000 (020 7946 0001)", none),
      ("555 0100 ext. 12", none),
      ("555 0100 / 555 0101", none),
      ("Radio channel 7", none),
      ("٠٧٩ ١٢٣", none),
    )

    for tab in screens_with(phone) {
      expect dialed(tab) == href
      expect tab.has_text(css("main"), phone)
    }
  })
}
