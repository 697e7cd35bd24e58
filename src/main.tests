// Scenes run the real main on a simulated network, disk and clock.
import calls { Seen }
import test_tabs { BrowserTab, css }
import server/scenarios { anonymous, kill, start, wait, write_file }
import ./actions {
  add_site, change_name, edit_site, give_answer, give_review, give_verdict, publishing,
  put_question, report_id, review_and_judge, seen_at, send_report, set_times, set_zone,
}
import ./board
import ./committee {
  days_later, jakarta, lagos, los_angeles, member, observer_at, plan_tonight, shawwal, signed_in,
  tonight, wait_until,
}
import ./evenings
import ./screens { reports_column, statuses, statuses_for, tally, turnout_for }
import ./sites

// Starts the server and runs a scene.
pub fn play(scene: fn()) {
  settings: [Str] = [
    "ADMIN_EMAIL=chair@example.com",
    "ADMIN_PASSWORD=a-password",
    "SMTP={scenarios.mail_relay_address("smtp")}",
    "MAIL_FROM=app@example.com",
    "SITE_URL=https://app.example",
  ]

  scenarios.run(main, settings: settings, scene)
}

test "every screen fits a phone, even with a long unbroken note, question or answer"
    with scenarios, test_tabs {
  play(() => {
    (chair, siti) = (plan_tonight(), observer_at(jakarta, "siti"))
    wait_until("11:40")
    send_report(siti, jakarta, seen_at("18:30"), note: "x".repeat(1_000))
    for _ in 0..2 { put_question(chair, "x".repeat(1_000)) }
    give_answer(siti, 1, "x".repeat(1_000))
    hillside = siti.open_tab("/")
    hillside.resize(360, 740)
    expect not hillside.overflows_horizontally(css("html"))

    tab = chair.open_tab("/")
    tab.resize(360, 740)
    for address in [
      "/", "/evenings", "/evenings/2027-03-01/plan", "/evenings/2027-03-01/decision", "/sites",
      "/people",
    ] {
      tab.visit(address)
      expect not tab.overflows_horizontally(css("html"))
    }
  })
}

test "the alert for a withdrawn sighting fits a phone, even with a long unbroken name"
    with scenarios, test_tabs {
  play(() => {
    (chair, maryam) = (plan_tonight(), member("maryam"))
    wait_until("11:40")
    maryam.send(Server.reports.relay(tonight, jakarta, "x".repeat(100), seen_at("18:30"), ""))
    review_and_judge(chair, report_id(jakarta))
    chair.send(publishing(chair))
    maryam.send(Server.reports.withdraw(report_id(jakarta)))
    tab = chair.open_tab("/")
    tab.resize(360, 740)
    expect tab.has_text(css("main > :first-child"), "has been withdrawn")
    expect not tab.overflows_horizontally(css("html"))
  })
}

fn bottom_of(tab: BrowserTab, target: Str) -> F64 {
  box = tab.bounding_box(target)
  box.y + box.height
}

test "at 1280 by 800, the committee's undecided board with one alert has four whole sites"
    with scenarios, test_tabs {
  play(() => {
    (chair, siti) = (plan_tonight(), observer_at(jakarta, "siti"))

    // An overdue site has the tallest row, since it says whom to ask.
    for (name, zone) in [
      ("Dhaka", "Asia/Dhaka"), ("Karachi", "Asia/Karachi"), ("Cairo", "Africa/Cairo"),
    ] {
      site_id = add_site(chair, name, zone)
      set_times(chair, site_id, "18:00", "18:40")
      for who in ["abdurrahman", "khadijah"] { _ = observer_at(site_id, "{who}-{site_id}") }
    }

    wait_until("18:30")
    send_report(siti, jakarta, seen_at("18:30"))
    tab = chair.open_tab("/")
    tab.resize(1280, 800)
    expect tab.count(css("main > .alert")) == 1 and tab.count(css(".chase")) == 3
    expect bottom_of(tab, css(".timeline li:nth-child(4)")) <= 800.0
  })
}

test "on a 390 by 844 phone, an observer needn't scroll to send a report or to see a question"
    with scenarios, test_tabs {
  play(() => {
    (chair, bilal) = (plan_tonight(), observer_at(lagos, "bilal"))
    edit_site(chair, lagos, site => {
      site.name = "The roof of the Central Mosque, Lagos Island, facing the sea"
    })

    wait_until("18:40")
    if each(false, true) {
      chair.send(publishing(chair, is_meant: false, statement: "Word ".repeat(800)))
    }

    // The links along the bottom of the screen would hide anything below their top.
    tab = bilal.open_tab("/")
    tab.resize(390, 844)
    fold = tab.bounding_box(css("header nav")).y
    for finding in ["Clear sky, no crescent", "Hidden by cloud"] {
      tab.click(finding)
      expect tab.bounding_box(css(".own-site")).y > 0.0 and bottom_of(tab, "Send report") <= fold
    }

    send_report(bilal, lagos, seen_at("19:30"))
    chair.send(Server.questions.ask(report_id(lagos), "Which way did the horns point?"))
    tab.reload()
    expect tab.bounding_box(css(".waiting")).y > 0.0 and bottom_of(tab, css(".waiting")) <= fold
  })
}

// By 02:45 it's March 2 in UTC, but Los Angeles is still on the evening of March 1.
test "on that phone, an observer's form says which evening it's for, with Send in view"
    with scenarios, test_tabs {
  play(() => {
    (site_id, utc) = each((jakarta, "11:45"), (los_angeles, "02:45"))
    _ = plan_tonight()
    observer = observer_at(site_id, "siti")
    wait_until(utc)
    tab = observer.open_tab("/")
    tab.resize(390, 844)
    tab.click("Hidden by cloud")
    date_line = css(".own-site form > p")
    expect tab.texts(date_line) == ["For the evening of Monday, March 1, 2027"]
    expect tab.bounding_box(css(".own-site")).y > 0.0
    for target in [date_line, "Send report"] {
      expect bottom_of(tab, target) <= tab.bounding_box(css("header nav")).y
    }
  })
}

test "each link in the header leads to its screen" with scenarios, test_tabs {
  play(() => {
    tab = plan_tonight().open_tab("/account")
    for (link, address) in [
      ("Board", "/"), ("Evenings", "/evenings"), ("Sites", "/sites"), ("People", "/people"),
    ] {
      tab.click(link)
      expect tab.address() == address and tab.texts(css("nav a[aria-current]")) == [link]
    }
  })
}

test "the page doesn't panic, whatever the chair presses" with scenarios, test_tabs {
  set_time_limit(3m)
  play(() => {
    (chair, siti) = (plan_tonight(), observer_at(jakarta, "siti"))
    wait_until("11:40")
    send_report(siti, jakarta, seen_at("18:30"))
    chair.open_tab(each("/", "/evenings/2027-03-01/plan", "/evenings/2027-03-01/decision"))
      .run_random_steps(40)
  })
}

// ## Data from an earlier release

// A scene saved this, on the release whose types are in saved/0002. After `plan_tonight`:
// - The chair decided the evenings 200 and 700 days ahead. Only the first has a site, Jakarta.
// - Siti reported a clear sky at 18:11 in Jakarta.
// - In Lagos, Musa's sighting was withdrawn before tonight's decision, and Bilal's after it.
const earlier_data = embed "earlier_data/"

fn restart_on(files: [(Str, [u8])]) {
  kill()

  // Every scene's calls have the same idempotency keys, so the saved ones have to expire first.
  wait(72h)
  for (name, bytes) in files { write_file("data/{name}", bytes) }
  start([])
}

test "an early clear sky still counts, and a decision from months ahead can be corrected"
    with scenarios {
  play(() => {
    restart_on(earlier_data)
    chair = signed_in("chair")
    for client in [copy chair, anonymous()] { expect statuses_for(client)[0] is some(:clear) }
    for date in [days_later(200), days_later(700)] {
      expect anonymous().send(Server.board.on(date)).decisions.size == 1
      expect chair.send(Server.decisions.papers(date)).why_too_soon is none
      chair.send(publishing(chair, :month_begins, date: date))
      expect anonymous().send(Server.board.on(date)).decisions.map(decision => decision.ruling)
        == [:month_begins, :thirty_days]
    }
  })
}

test "the list counts an earlier release's reports, and none for a decision from months ahead"
    with scenarios, test_tabs {
  play(() => {
    restart_on(earlier_data)

    // Bilal's sighting stood at the decision, and has been withdrawn since.
    for (reader, tonights) in [
      (signed_in("chair"), "1 of 3 sites reported"),
      (anonymous(), "2 of 3 sites reported"),
    ] {
      expect reports_column(reader.open_tab("/evenings"))
        == ["No sites yet", "1 site planned", tonights]
    }
  })
}

test "an earlier release's withdrawal raises the alert only if it came after the decision"
    with scenarios {
  play(() => {
    restart_on(earlier_data)
    chair = signed_in("chair")
    shown = chair.send(Server.board.on(tonight)).reports
    expect shown.map(report => (report.witness[..], report.undermines_decision))
      == [("bilal", true), ("Musa", false), ("siti", false)]
    chair.send(publishing(chair))
    expect not chair.send(Server.board.on(tonight)).reports.any(it => it.undermines_decision)
  })
}

test "an evening that an earlier release decided follows a rename until it's corrected"
    with scenarios {
  play(() => {
    restart_on(earlier_data)
    chair = signed_in("chair")
    edit_site(chair, jakarta, site => { site.name = "Bandung" })
    expect anonymous().send(Server.board.on(tonight)).sites[0].name == "Bandung"
    chair.send(publishing(chair))
    edit_site(chair, jakarta, site => { site.name = "Bogor" })
    expect anonymous().send(Server.board.on(tonight)).sites[0].name == "Bandung"
  })
}

// A scene saved this, on the release whose types are in saved/0004. Only Jakarta is observing. Siti
// saw the crescent at 18:20, Maryam reviewed that, and the chair read it and began the month.
const data_before_verdicts = embed "data_before_verdicts/"

test "a decision from before verdicts reads as it did, and correcting it takes them"
    with scenarios, test_tabs {
  play(() => {
    restart_on(data_before_verdicts)
    chair = signed_in("chair")
    for (reader, counts) in [
      (anonymous(), "1 0 0 0 0 0"),
      (signed_in("siti"), "1 0 0 0 0 0"),
      (copy chair, "0 1 0 0 0 0 0 0"),
    ] {
      tab = reader.open_tab("/")
      expect statuses(tab) == ["Sighting claimed"] and tab.count(css(".findings")) == 0
      expect tally(tab) == counts
      expect turnout_for(reader) == "1 of 1 site reported"
    }

    sighting = copy chair.send(Server.board.on(tonight)).reports[0]
    expect not sighting.needs_reading
    expect chair.send(publishing(chair)) fails e and e.message.contains("has no verdict")
    give_verdict(chair, sighting.id, :not_corroborated)
    chair.send(publishing(chair))
    visitor = anonymous().open_tab("/")
    expect statuses(visitor) == ["Sighting not accepted"]
    expect visitor.texts(css(".sky .findings li"))
      == ["Jakarta: 1 sighting not accepted (Not corroborated)"]
    expect visitor.has_text(css(".earlier"), "Tuesday, March 2")
    expect visitor.count(css(".earlier .findings")) == 0
  })
}

// A scene saved this, on a release that let alike and blank names through. Only Jakarta is
// observing.
// - The member ibrahim is called İbrahim Yıldız. At Jakarta, the observer namesake is called
//   İbrahim YILDIZ, and the observer unnamed is called U+3164.
// - Sites 4 to 6 are called Diyarbakır, DİYARBAKIR and U+2800.
// - The namesake sent a sighting, whose one question is U+200F. The chair then entered another, for
//   İBRAHİM YILDIZ.
const data_with_alike_names = embed "data_with_alike_names/"

test "saved names that now match are kept, and don't stop those people or sites being edited"
    with scenarios {
  play(() => {
    restart_on(data_with_alike_names)
    (chair, namesake) = (signed_in("chair"), signed_in("namesake"))
    change_name(namesake, "İbrahim YILDIZ")
    expect change_name(namesake, "İbrahim Yıldız") fails e and e.message.contains("has that name")
    expect chair.send(Server.people.list()).count(it => it.name.starts_with("İbrahim Y")) == 2

    set_zone(chair, 4, "Europe/Istanbul")
    edit_site(chair, 5, site => { site.is_retired = true })
    expect chair.send(Server.sites.list())[3..5].map(site => site.details.name[..])
      == ["Diyarbakır", "DİYARBAKIR"]
  })
}

test "a member can't review a saved sighting whose witness's name now matches his" with scenarios {
  play(() => {
    restart_on(data_with_alike_names)
    (ibrahim, noor) = (signed_in("ibrahim"), member("noor"))
    for number in 1..=2 {
      expect give_review(ibrahim, report_id(jakarta, number)) fails e and e.kind is :forbidden
      expect give_review(noor, report_id(jakarta, number)) succeeds
    }
  })
}

test "saved text that looks blank stays, and doesn't stop anything else" with scenarios {
  play(() => {
    restart_on(data_with_alike_names)
    (chair, date) = (signed_in("chair"), days_later(3))
    edit_site(chair, 6, site => { site.is_retired = true })
    expect chair.send(Server.sites.list())[5].details.name == "\u{2800}"
    give_answer(signed_in("namesake"))
    asked = chair.send(Server.board.on(tonight)).reports.flat_map(report => report.questions)
    expect asked.map(question => question.text[..]) == ["\u{200f}"]

    chair.send(Server.evenings.plan(date, shawwal))
    set_times(chair, jakarta, "15:00", "18:50", date)
    signed_in("unnamed").send(Server.reports.submit(date, jakarta, :cloud, ""))
    expect chair.send(Server.board.on(date)).reports[0].witness == "\u{3164}"
  })
}
