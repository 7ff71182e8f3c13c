// Scenes run the real main on a simulated network, disk and clock.
import test_tabs { css }
import server/scenarios
import ./account { signed_in }

// Starts the server and runs a scene.
pub fn play(scene: fn()) {
  settings: [Str] = [
    "ADMIN_EMAIL=admin@example.com",
    "ADMIN_PASSWORD=a-password",
    "SMTP={scenarios.mail_relay_address("smtp")}",
    "MAIL_FROM=app@example.com",
    "SITE_URL=https://app.example",
  ]

  scenarios.run(main, settings: settings, scene)
}

test "each of the coordinator's links opens its screen" with scenarios, test_tabs {
  play(() => {
    tab = signed_in("admin").open_tab("/account")
    for name in ["Teams", "Stations", "Reports", "People", "Overview"] {
      tab.click(css("header nav a", text: name))
      expect tab.title() == name and tab.texts(css("header nav [aria-current]")) == [name]
    }
  })
}
