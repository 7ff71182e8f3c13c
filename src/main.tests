// Scenes run the real main on a simulated network, disk and clock.
import test_tabs { css }
import server/scenarios
import ./cast { Cast, Observer }
import ./stations
import ./users { signed_in }

// Starts the server and runs a scene.
pub fn play(scene: fn()) {
  settings: [Str] = [
    "ADMIN_EMAIL=admin@example.com",
    "ADMIN_PASSWORD=a-password",
    "SMTP={scenarios.mail_relay_address("smtp")}",
    "MAIL_FROM=app@example.com",
    "SITE_URL=https://app.example",
  ]

  scenarios.run(main, settings: settings, scene)
}

test "each of the coordinator's links opens its screen" with scenarios, test_tabs {
  play(() => {
    tab = signed_in("admin").open_tab("/account")
    for name in ["Teams", "Stations", "Reports", "People", "Overview"] {
      tab.click(css("header nav a", text: name))
      expect tab.title() == name and tab.texts(css("header nav [aria-current]")) == [name]
    }
  })
}

test "every screen fits a small phone, even with long names" with scenarios, test_tabs {
  set_time_limit(2m)
  play(() => {
    cast = Cast()
    id = cast.boss.send(Server.stations.add(stations.Details {
      code: "N-1234567890-1234567",
      name: "Grundschulgemeinschaftsmehrzweckhalle of the Upper Valley Farmers' Cooperative",
      district: "North",
      kind: "Hospitals, prisons and care homes",
    }))

    cast.ann.observe(id)
    cast.ann.check_in(id)
    cast.ann.claim_next(cast.id("Mill"))
    _ = Observer(cast.boss, "di", "Langzeitwahlbeobachtungsgruppenleitungen", "South")
    (office, phone) = (cast.boss.open_tab("/"), cast.ann.client.open_tab("/"))
    expect office.is_visible("Where teams are needed") and office.count(css(".of-expected")) == 4
    phone.resize(340, 700)
    expect not phone.overflows_horizontally(css("html"))
    office.resize(340, 700)
    for path in ["/", "/teams", "/stations", "/reports", "/people", "/settings", "/account"] {
      office.visit(path)
      expect not office.overflows_horizontally(css("html"))
    }
  })
}
