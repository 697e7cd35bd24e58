// Scenes run the real main on a simulated network, disk and clock.
import test_tabs { css, open_tab, role }
import server/scenarios { checkpoint }
import ./actions { seen_at, send_report }
import ./committee { days_later, jakarta, mailed_code, observer_at, plan_tonight, wait_until }
import ./screens { findings, press_publish, sign_in_by_form }

// Starts the server and runs a scene.
pub fn play(scene: fn()) {
  settings: [Str] = [
    "ADMIN_EMAIL=chair@example.com",
    "ADMIN_PASSWORD=a-password",
    "SMTP={scenarios.mail_relay_address("smtp")}",
    "MAIL_FROM=app@example.com",
    "SITE_URL=https://app.example",
  ]

  scenarios.run(main, settings: settings, scene)
}

test "README.md's walk leads from the first sign-in to a published decision"
    with scenarios, test_tabs {
  play(() => {
    (office, since) = (open_tab("/"), checkpoint())
    office.click("Sign in")
    sign_in_by_form(office, "chair", "a-password")
    office.click("Sites")
    office.click("Add a site")
    office.type("Name", "Makkah")
    office.type("Time zone", "Riyadh")
    office.click(role(:option, "Asia/Riyadh"))
    office.click("Save")

    office.click("People")
    office.click("Invite someone")
    office.type("Their name", "Aisha")
    office.type("Their email", "aisha@example.com")
    office.type("Their site", "Makkah")
    office.click("Send invitation")

    office.click("Evenings")
    office.click("Plan an evening")
    office.type("Date of the evening", "{days_later(-1)}")
    office.type("Month that may begin", "Shawwal")
    office.type("Hijri year", "1448")
    office.click("Plan it")
    office.type("Makkah begins", "18:20")
    office.type("Makkah ends", "19:00")
    office.click("Save times")

    hillside = open_tab("/reset#{mailed_code("aisha", since)}", browser: "private")
    hillside.type("Password", "a-password")
    hillside.click("Set password")
    hillside.click("Sign in with it")
    sign_in_by_form(hillside, "aisha", "a-password")
    hillside.click("The crescent")
    hillside.type("Time first seen, at the site", "18:35")
    hillside.type("Seen with", "The naked eye")
    hillside.click("Send report")

    office.click("Board")
    office.click("Record the decision")
    office.click("Review Aisha's sighting")
    office.click("I accept it")
    office.click("Save review")
    office.click("Verdict on Aisha's sighting")
    office.click("Accepted")
    office.click("Save verdict")
    office.click("Shawwal begins after this evening")
    office.type("Statement for visitors", "May it be a blessed month.")
    press_publish(office)

    visitor = open_tab("/", browser: "visitor")
    expect visitor.texts(css("h1")) == ["The first day of Shawwal 1448 is Monday, March 1, 2027"]
    expect findings(visitor) == ["Makkah: 1 sighting accepted"]
  })
}

test "each link in the header leads to its screen" with scenarios, test_tabs {
  play(() => {
    tab = plan_tonight().open_tab("/account")
    for (link, address) in [
      ("Board", "/"), ("Evenings", "/evenings"), ("Sites", "/sites"), ("People", "/people"),
    ] {
      tab.click(link)
      expect tab.address() == address and tab.texts(css("nav a[aria-current]")) == [link]
    }
  })
}

test "the page doesn't panic, whatever the chair presses" with scenarios, test_tabs {
  set_time_limit(3m)
  play(() => {
    (chair, siti) = (plan_tonight(), observer_at(jakarta, "siti"))
    wait_until("11:40")
    send_report(siti, jakarta, seen_at("18:30"))
    chair.open_tab(each("/", "/evenings/2027-03-01/plan", "/evenings/2027-03-01/decision"))
      .run_random_steps(40)
  })
}
