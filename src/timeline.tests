// How the committee's board lays out a site that's overdue, which says whom to ask.
import test_tabs { BrowserTab, css }
import server/scenarios { TestClient }
import ./actions { add_site, post_observers, seen_at, set_times }
import ./committee { jakarta, lagos, plan_tonight, tonight, wait_until }
import ./main { play }
import ./reports

with scenarios, test_tabs

// Every name can be read after one press at most.
fn check_reaches(tab: BrowserTab, row: Str, names: [Text]) {
  if tab.count(css("{row} button")) > 0 { tab.click(css("{row} button")) }
  expect names.all(name => tab.has_text(css("{row} .chase"), name))
  for target in ["html", row, "{row} .chase > span"] {
    expect not tab.overflows_horizontally(css(target))
  }
}

// Lagos is silent at 19:30, and has these observers.
fn check_phone(names: [Text]) {
  chair = plan_tonight()
  post_observers(chair, lagos, names)
  wait_until("19:30")
  (tab, row) = (chair.open_tab("/"), ".timeline li:nth-child(2)")
  tab.resize(390, 844)
  expect tab.texts(css("{row} strong")) == ["Lagos"]
  check_lines(tab, row)
  check_reaches(tab, row, names)
  check_lines(tab, row)
}

// Its name is on one line and its viewing time on two at most, going by a site that isn't overdue.
fn check_lines(tab: BrowserTab, row: Str) {
  for (part, lines) in [("strong", 1.0), ("small", 2.0)] {
    one_line = tab.bounding_box(css(".timeline li:nth-child(3) .site {part}")).height
    expect one_line < 25.0
    expect tab.bounding_box(css("{row} .site {part}")).height < (lines + 0.5) * one_line
  }

  expect not tab.overflows_horizontally(css("html"))
}

// There's one alert, and three overdue sites that each have observers with names like these.
fn check_desktop(names: [Text]) {
  chair = plan_tonight()
  for (city, zone) in [
    ("Dhaka", "Asia/Dhaka"), ("Karachi", "Asia/Karachi"), ("Cairo", "Africa/Cairo"),
  ] {
    site_id = add_site(chair, city, zone)
    set_times(chair, site_id, "18:00", "18:40")
    post_observers(chair, site_id, names.map(name => "{name}{site_id}"))
  }

  wait_until("18:30")
  chair.send(Server.reports.relay(tonight, jakarta, "Siti", seen_at("18:30"), ""))
  tab = chair.open_tab("/")
  tab.resize(1280, 800)
  expect tab.count(css("main > .alert")) == 1 and tab.count(css(".chase")) == 3
  fourth = tab.bounding_box(css(".timeline li:nth-child(4)"))
  expect fourth.y + fourth.height <= 800.0
  for row in 2..=4 { check_reaches(tab, ".timeline li:nth-child({row})", names) }
}

const observers: List<Text> = [
  "Abdullahi Ibrahim", "Muhammad Abubakar", "Aisha Bello", "Khadijah Suleiman",
]

test "on a 390 by 844 phone, an overdue site with three observers can be read" {
  play(() => check_phone(observers[..3]))
}

test "at 1280 by 800, four whole sites show though three are overdue with four observers each" {
  play(() => check_desktop(observers))
}

// A name may be short, in the widest letters, in Arabic, or as long as is allowed with no space.
test "both layouts hold however many observers a site has, and whatever they're called" {
  set_time_limit(3m)
  (count, stem) = (each(1, 2, 30), each("Al", "W".repeat(11), "عبد الرحمن بن محمد", "x".repeat(97)))
  names = List.filled_by(count, i => "{stem}{i.zero_pad(2)}")
  is_phone = each(false, true)
  play(() => if is_phone { check_phone(names) } else { check_desktop(names) })
}
