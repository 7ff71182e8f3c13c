// The example in README.md, press by press. Keep the two alike.
import test_tabs { css, open_tab, role }
import server/scenarios { becomes_true, checkpoint }
import ./main { play }
import ./users { mailed_code, sign_in_by_form }

with scenarios, test_tabs

const sheet = """
  code,name,district,kind
  N1,School,North,Urban
  N2,Hall,North,Urban
  N3,Mill,North,Rural
  N4,Peak,North,Remote
  """

test "the example in README.md runs as shown" {
  play(() => {
    office = open_tab("/")
    sign_in_by_form(office, "admin", "a-password")
    office.click("Stations")
    office.click("Import")
    office.paste("Rows to import", sheet)
    office.click("Check")
    office.click("Add 4 stations")

    office.click("Teams")
    office.click("New team")
    office.type("Name", "Alpha")
    office.type(css("dialog select"), "North")
    office.click("Add team")

    since = checkpoint()
    office.click("People")
    office.click("Invite someone")
    office.type("Their name", "Ann")
    office.type("Their email", "ann@example.com")
    office.type("Their team", "Alpha")
    office.click("Invite")

    phone = open_tab("/reset#{mailed_code("ann", since)}", browser: "phone")
    phone.type("Password", "another-password")
    phone.click("Set password")
    phone.click("Sign in with it")
    sign_in_by_form(phone, "ann", "another-password")
    expect phone.texts(css(".suggestion h2")) == ["School"]
    expect phone.is_visible(
      "Urban stations are 50% of the region, and no station has been observed yet."
    )

    phone.click("Claim this station")
    phone.click("Check in")
    phone.click("Check out")
    expect phone.texts(css(".suggestion h2")) == ["Mill"]

    office.click(role(:link, "Overview"))
    expect becomes_true(3s, () => office.is_visible("25% of 4"))
    expect office.texts(css(".stats dd"))[..4] == ["1", "25% of 4", "Rural", "None observed"]
    expect office.texts(css(".mix h3")) == ["Urban", "Rural", "Remote"]
    expect office.texts(css(".of-all .bar-figure")) == ["50%", "25%", "25%"]
    expect office.texts(css(".of-observed .bar-figure")) == ["100%", "0%", "0%"]
    expect office.texts(css(".mix .badge")) == ["50 points over", "None observed", "None observed"]
    expect office.texts(css(".district .count")) == ["1/2", "0/1", "0/1"]
  })
}
