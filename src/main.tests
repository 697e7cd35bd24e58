// Scenes run the real main on a simulated network, disk and clock.
import test_tabs { css }
import server/scenarios
import ./actions { seen_at, send_report }
import ./committee { jakarta, observer_at, plan_tonight, wait_until }

// Starts the server and runs a scene.
pub fn play(scene: fn()) {
  settings: [Str] = [
    "ADMIN_EMAIL=chair@example.com",
    "ADMIN_PASSWORD=a-password",
    "SMTP={scenarios.mail_relay_address("smtp")}",
    "MAIL_FROM=app@example.com",
    "SITE_URL=https://app.example",
  ]

  scenarios.run(main, settings: settings, scene)
}

test "each link in the header leads to its screen" with scenarios, test_tabs {
  play(() => {
    tab = plan_tonight().open_tab("/account")
    for (link, address) in [
      ("Board", "/"), ("Evenings", "/evenings"), ("Sites", "/sites"), ("People", "/people"),
    ] {
      tab.click(link)
      expect tab.address() == address and tab.texts(css("nav a[aria-current]")) == [link]
    }
  })
}

test "the page doesn't panic, whatever the chair presses" with scenarios, test_tabs {
  set_time_limit(3m)
  play(() => {
    (chair, siti) = (plan_tonight(), observer_at(jakarta, "siti"))
    wait_until("11:40")
    send_report(siti, jakarta, seen_at("18:30"))
    chair.open_tab(each("/", "/evenings/2027-03-01/plan", "/evenings/2027-03-01/decision"))
      .run_random_steps(40)
  })
}
