// What fits on a phone and on a laptop. These run in Chromium, since they measure the page.
import test_tabs { BrowserTab, css }
import server/scenarios
import ./actions {
  add_site, edit_site, give_answer, post_observers, publishing, put_question, report_id,
  review_and_judge, seen_at, send_report, set_times,
}
import ./committee {
  jakarta, lagos, los_angeles, member, observer_at, plan_tonight, tonight, wait_until,
}
import ./main { play }
import ./questions
import ./reports

with scenarios, test_tabs

fn bottom_of(tab: BrowserTab, target: Str) -> F64 {
  box = tab.bounding_box(target)
  box.y + box.height
}

// ## Long text

test "every screen fits a phone, even with a long unbroken note, question or answer" {
  play(() => {
    (chair, siti) = (plan_tonight(), observer_at(jakarta, "siti"))
    wait_until("11:40")
    send_report(siti, jakarta, seen_at("18:30"), note: "x".repeat(1_000))
    for _ in 0..2 { put_question(chair, "x".repeat(1_000)) }
    give_answer(siti, 1, "x".repeat(1_000))
    hillside = siti.open_tab("/")
    hillside.resize(360, 740)
    expect not hillside.overflows_horizontally(css("html"))

    tab = chair.open_tab("/")
    tab.resize(360, 740)
    for address in [
      "/", "/evenings", "/evenings/2027-03-01/plan", "/evenings/2027-03-01/decision", "/sites",
      "/people",
    ] {
      tab.visit(address)
      expect not tab.overflows_horizontally(css("html"))
    }
  })
}

test "the alert for a withdrawn sighting fits a phone, even with a long unbroken name" {
  play(() => {
    (chair, maryam) = (plan_tonight(), member("maryam"))
    wait_until("11:40")
    maryam.send(Server.reports.relay(tonight, jakarta, "x".repeat(100), seen_at("18:30"), ""))
    review_and_judge(chair, report_id(jakarta))
    chair.send(publishing(chair))
    maryam.send(Server.reports.withdraw(report_id(jakarta)))
    tab = chair.open_tab("/")
    tab.resize(360, 740)
    expect tab.has_text(css("main > :first-child"), "has been withdrawn")
    expect not tab.overflows_horizontally(css("html"))
  })
}

// ## An observer's phone

test "on a 390 by 844 phone, an observer needn't scroll to send a report or to see a question" {
  play(() => {
    (chair, bilal) = (plan_tonight(), observer_at(lagos, "bilal"))
    edit_site(chair, lagos, site => {
      site.name = "The roof of the Central Mosque, Lagos Island, facing the sea"
    })

    wait_until("18:40")
    if each(false, true) {
      chair.send(publishing(chair, is_meant: false, statement: "Word ".repeat(800)))
    }

    // The links along the bottom of the screen would hide anything below their top.
    tab = bilal.open_tab("/")
    tab.resize(390, 844)
    fold = tab.bounding_box(css("header nav")).y
    for finding in ["Clear sky, no crescent", "Hidden by cloud"] {
      tab.click(finding)
      expect tab.bounding_box(css(".own-site")).y > 0.0 and bottom_of(tab, "Send report") <= fold
    }

    send_report(bilal, lagos, seen_at("19:30"))
    chair.send(Server.questions.ask(report_id(lagos), "Which way did the horns point?"))
    tab.reload()
    expect tab.bounding_box(css(".waiting")).y > 0.0 and bottom_of(tab, css(".waiting")) <= fold
  })
}

// By 02:45 it's March 2 in UTC, but Los Angeles is still on the evening of March 1.
test "on that phone, an observer's form says which evening it's for, with Send in view" {
  play(() => {
    (site_id, utc) = each((jakarta, "11:45"), (los_angeles, "02:45"))
    _ = plan_tonight()
    observer = observer_at(site_id, "siti")
    wait_until(utc)
    tab = observer.open_tab("/")
    tab.resize(390, 844)
    tab.click("Hidden by cloud")
    date_line = css(".own-site form > p")
    expect tab.texts(date_line) == ["For the evening of Monday, March 1, 2027"]
    expect tab.bounding_box(css(".own-site")).y > 0.0
    for target in [date_line, "Send report"] {
      expect bottom_of(tab, target) <= tab.bounding_box(css("header nav")).y
    }
  })
}

// ## An overdue site, whose row says whom to ask

// Every name can be read after one press at most.
fn check_reaches(tab: BrowserTab, row: Str, names: [Text]) {
  if tab.count(css("{row} button")) > 0 { tab.click(css("{row} button")) }
  expect names.all(name => tab.has_text(css("{row} .chase"), name))
  for target in ["html", row, "{row} .chase > span"] {
    expect not tab.overflows_horizontally(css(target))
  }
}

// Lagos is silent at 19:30, and has these observers.
fn check_phone(names: [Text]) {
  chair = plan_tonight()
  post_observers(chair, lagos, names)
  wait_until("19:30")
  (tab, row) = (chair.open_tab("/"), ".timeline li:nth-child(2)")
  tab.resize(390, 844)
  expect tab.texts(css("{row} strong")) == ["Lagos"]
  check_lines(tab, row)
  check_reaches(tab, row, names)
  check_lines(tab, row)
}

// Its name is on one line and its viewing time on two at most, going by a site that isn't overdue.
fn check_lines(tab: BrowserTab, row: Str) {
  for (part, lines) in [("strong", 1.0), ("small", 2.0)] {
    one_line = tab.bounding_box(css(".timeline li:nth-child(3) .site {part}")).height
    expect one_line < 25.0
    expect tab.bounding_box(css("{row} .site {part}")).height < (lines + 0.5) * one_line
  }

  expect not tab.overflows_horizontally(css("html"))
}

// There's one alert, and three overdue sites that each have observers with names like these.
fn check_desktop(names: [Text]) {
  chair = plan_tonight()
  for (city, zone) in [
    ("Dhaka", "Asia/Dhaka"), ("Karachi", "Asia/Karachi"), ("Cairo", "Africa/Cairo"),
  ] {
    site_id = add_site(chair, city, zone)
    set_times(chair, site_id, "18:00", "18:40")
    post_observers(chair, site_id, names.map(name => "{name}{site_id}"))
  }

  wait_until("18:30")
  chair.send(Server.reports.relay(tonight, jakarta, "Siti", seen_at("18:30"), ""))
  tab = chair.open_tab("/")
  tab.resize(1280, 800)
  expect tab.count(css("main > .alert")) == 1 and tab.count(css(".chase")) == 3
  expect bottom_of(tab, css(".timeline li:nth-child(4)")) <= 800.0
  for row in 2..=4 { check_reaches(tab, ".timeline li:nth-child({row})", names) }
}

const observers: List<Text> = [
  "Abdullahi Ibrahim", "Muhammad Abubakar", "Aisha Bello", "Khadijah Suleiman",
]

test "on a 390 by 844 phone, an overdue site with three observers can be read" {
  play(() => check_phone(observers[..3]))
}

test "at 1280 by 800, the committee's undecided board with one alert has four whole sites" {
  play(() => check_desktop(["abdurrahman-", "khadijah-"]))
}

test "at 1280 by 800, four whole sites show though three are overdue with four observers each" {
  play(() => check_desktop(observers))
}

// A name may be short, in the widest letters, in Arabic, or as long as is allowed with no space.
test "both layouts hold however many observers a site has, and whatever they're called" {
  set_time_limit(3m)
  (count, stem) = (each(1, 2, 30), each("Al", "W".repeat(11), "عبد الرحمن بن محمد", "x".repeat(97)))
  names = List.filled_by(count, i => "{stem}{i.zero_pad(2)}")
  is_phone = each(false, true)
  play(() => if is_phone { check_phone(names) } else { check_desktop(names) })
}
