import calls { Edit }
import test_tabs { css, open_blank_tab, open_tab }
import time
import tzdata
import server/scenarios { anonymous, becomes_true, wait }
import ./actions {
  MinutesAfterNoon, ViewingMinutes, add_site, post_observers, report_id, set_times,
}
import ./committee {
  days_later, invited, jakarta, lagos, observer_at, plan_tonight, shawwal, signed_in, tonight,
  wait_until,
}
import ./evenings { EveningDetails }
import ./main { play }
import ./screens { headline, statuses, tally }

with scenarios

test "the board shows who is overdue, who is still to come, and when the last could report"
    with test_tabs {
  play(() => {
    chair = plan_tonight()
    _ = (observer_at(jakarta, "siti"), observer_at(jakarta, "adi"), observer_at(lagos, "bilal"))
    wait_until("18:59")
    tab = chair.open_tab("/")
    expect tab.texts(css(".timeline strong")) == ["Jakarta", "Lagos", "Los Angeles"]
    expect statuses(tab) == ["Overdue", "Watching", "Sun not set"]
    expect tally(tab) == "0 0 0 0 0 1 1 1"
    expect tab.texts(css(".timing"))
      == ["Was due at 12:05 PM", "Due by 7:00 PM", "Begins in 6h 51m"]
    expect tab.texts(css(".chase")) == ["Ask adi or siti"]
    expect anonymous().send(Server.board.on(tonight)).sites.all(site => site.observers.is_empty())
    expect headline(tab)
      == "Waiting for 2 sites, and 1 more is overdue. "
        + "The last site is Los Angeles, which can look from 1:50 AM and has until 3:05 AM to report. That's in 8h 6m."

    wait_until("19:00")
    expect becomes_true(5s, () => statuses(tab) == ["Overdue", "Overdue", "Sun not set"])
    expect tally(tab) == "0 0 0 0 0 2 0 1"
  })
}

test "a long list of whom to ask is cut to one observer, until it's pressed" with test_tabs {
  play(() => {
    chair = plan_tonight()
    post_observers(chair, lagos, ["Muhammad Abubakar", "Aisha Bello", "Abdullahi Ibrahim"])
    wait_until("19:30")
    (tab, parts) = (chair.open_tab("/"), css(".chase > *"))
    expect tab.texts(parts) == ["Ask Abdullahi Ibrahim", "or 2 more"]
    tab.click("or 2 more")
    expect tab.texts(parts)
      == ["Ask Abdullahi Ibrahim, Aisha Bello, or Muhammad Abubakar", "Show less"]
    tab.click("Show less")
    expect tab.texts(parts) == ["Ask Abdullahi Ibrahim", "or 2 more"]
  })
}

test "a site's row gives the date that it was due, once that's twenty hours ago" with test_tabs {
  play(() => {
    chair = plan_tonight()
    wait_until("08:04")
    tab = chair.open_tab("/")
    expect tab.texts(css(".timing"))[..2] == ["Was due at 12:05 PM", "Was due at 7:00 PM"]
    wait_until("08:05")
    tab.reload()
    expect tab.texts(css(".timing"))[..2] == ["Was due at 12:05 PM on Mar 1", "Was due at 7:00 PM"]
  })
}

test "the timeline draws each viewing time and the present moment to scale" with test_tabs {
  play(() => {
    chair = plan_tonight()
    wait_until("19:30")
    tab = chair.open_tab("/")

    // It runs for 17 hours, from 11:00 to 04:00. Lagos begins 7 hours in, and looks for 45 minutes.
    bar = tab.attribute(css("li:nth-child(2) .window"), "style") else ""
    expect bar.contains("left: 41.18%") and bar.contains("width: 4.41%")
    expect (tab.attribute(css("li:nth-child(2) .past"), "style") else "").contains("width: 50")
    expect tab.texts(css(".tick"))
      == ["12:00 PM", "3:00 PM", "6:00 PM", "9:00 PM", "12:00 AM", "3:00 AM"]
  })
}

test "a reader sees the sites' times by their clocks, and the rest by the reader's own"
    with test_tabs {
  play(() => {
    (_, tab) = (plan_tonight(), open_blank_tab())
    tab.set_time_zone("Asia/Kolkata")
    tab.visit("/")
    expect tab.texts(css(".timeline small"))[0] == "6:10 PM – 6:50 PM site time"
    expect headline(tab).contains("from 7:20 AM and has until 8:35 AM")
  })
}

test "the front page says when nothing is planned, or an evening has no sites" with test_tabs {
  play(() => {
    expect open_tab("/").is_visible("No evening has been planned yet.")
    signed_in("chair").send(Server.evenings.plan(tonight, shawwal))
    expect headline(open_tab("/")) == "No viewing times have been entered yet."
  })
}

test "the front page stays on tonight while the west is looking, though tomorrow is planned" {
  play(() => {
    chair = plan_tonight()
    for days in [1, 29] { chair.send(Server.evenings.plan(days_later(days), shawwal)) }
    wait_until("04:00")
    expect anonymous().send(Server.board.nearest())?.date == tonight
    wait_until("08:59")
    expect anonymous().send(Server.board.nearest())?.date == days_later(1)
  })
}

test "while one evening ends in the west and the next begins in the east, each observer gets theirs"
    with test_tabs {
  play(() => {
    chair = signed_in("chair")
    auckland = add_site(chair, "Auckland", "Pacific/Auckland")
    hawaii = add_site(chair, "Hawaii", "Pacific/Honolulu")

    // On June 6 in UTC, Auckland begins that day's evening at 05:11, and Hawaii looks for the day
    // before's until 06:20.
    (june_5, june_6) = (days_later(96), days_later(97))
    for date in [june_5, june_6] {
      chair.send(Server.evenings.plan(date, shawwal))
      set_times(chair, auckland, "17:11", "17:55", date)
      set_times(chair, hawaii, "19:12", "20:20", date)
    }

    _ = (observer_at(auckland, "ana"), observer_at(hawaii, "kai"))
    wait(june_6.start_of_day() + 5h + 40m - Clock.now())
    tab = signed_in("ana").open_tab("/")
    tab.click("The crescent")
    tab.type("Time first seen, at the site", "17:35")
    tab.type("Seen with", "Binoculars")
    tab.click("Send report")
    office = signed_in("chair")
    expect [june_5, june_6].map(date => office.send(Server.board.on(date)).reports.size) == [0, 1]

    wait(25m)
    expect signed_in("kai").open_tab("/").is_visible("Send report")
    expect office.send(Server.board.nearest())?.date == june_5
  })
}

test "wherever and whenever a site looks, the front page is on that evening until it's due" (
  zone_pick: u16,
  begins: MinutesAfterNoon,
  lasts: ViewingMinutes,
) {
  set_time_limit(3m)
  play(() => {
    (chair, zones) = (signed_in("chair"), tzdata.names())
    site_id = add_site(chair, "Somewhere", zones[Int(zone_pick) % zones.size])
    starts = tonight.start_of_day() + 12h + 1m * begins
    ends = starts + 1m * lasts
    for date in [days_later(1), days_later(2), days_later(3)] {
      chair.send(Server.evenings.plan(date, shawwal))
      set_times(chair, site_id, "{time.time_of_day(starts)}", "{time.time_of_day(ends)}", date)
    }

    readers = [observer_at(site_id, "ana"), copy chair, anonymous()]
    line = copy chair.send(Server.board.on(days_later(2))).sites[0]
    for at in [line.starts_at, line.due_at - 1m] {
      wait(at - Clock.now())
      for reader in readers {
        expect reader.send(Server.board.nearest())?.date == days_later(2)
      }
    }
  })
}

test "the last to report is the one that's due last, and not the one that begins last" {
  play(() => {
    chair = plan_tonight()
    set_times(chair, lagos, "02:00", "05:00")
    expect chair.send(Server.board.on(tonight)).last_to_report?.id == lagos
  })
}

test "the board waits for a site that has reported early, but not for one that's overdue"
    with test_tabs {
  play(() => {
    chair = plan_tonight()
    wait_until("02:49")
    for site_id in 1..=3 {
      chair.send(Server.reports.relay(tonight, site_id, "Ali", :cloud, ""))
    }

    tab = chair.open_tab("/")
    expect headline(tab)
      == "Every site has reported, but 1 could still see the crescent. "
        + "The last site is Los Angeles, which has until 3:05 AM to report. That's in 16m."

    wait_until("02:50")
    expect becomes_true(5s, () => headline(tab) == "Every site has reported.")
    chair.send(Server.reports.withdraw(report_id(lagos)))
    expect becomes_true(5s, () => headline(tab) == "1 site is overdue.")
  })
}

test "allowing more time to report takes a site off the overdue list" {
  play(() => {
    chair = plan_tonight()
    wait_until("12:30")
    expect chair.send(Server.board.on(tonight)).sites[0].status is some(:overdue)
    patient = EveningDetails { ..shawwal, grace_minutes: 41 }
    _ = chair.send(Server.evenings.update(tonight, Edit.of(shawwal, patient)))
    expect chair.send(Server.board.on(tonight)).sites[0].status is some(:watching)
  })
}

test "up to 240 minutes can be allowed, and a silent site is overdue once they're up"
    with test_tabs {
  play(() => {
    chair = plan_tonight()
    plan = chair.open_tab("/evenings/2027-03-01/plan")
    plan.type("Minutes allowed to report after viewing", "241")
    plan.click("Save evening")
    expect plan.is_visible("Allow from 0 to 240 minutes.")
    expect chair.send(Server.board.on(tonight)).evening == shawwal
    plan.type("Minutes allowed to report after viewing", "240")
    plan.click("Save evening")
    plan.close()

    wait_until("15:49")
    tab = chair.open_tab("/")
    expect statuses(tab)[0] == "Watching"
    wait_until("15:50")
    expect becomes_true(5s, () => statuses(tab)[0] == "Overdue")
  })
}

test "an observer is told if they have no site that's observing, and the plan who has no observer"
    with test_tabs {
  play(() => {
    (chair, bilal, (ann, _)) = (plan_tonight(), observer_at(lagos, "bilal"), invited("ann"))
    set_times(chair, lagos, "", "")
    expect bilal.open_tab("/").texts(css(".own-site > *"))
      == ["Your site: Lagos", "It isn't observing on this evening."]
    expect ann.open_tab("/").has_text(css(".own-site"), "You aren't posted to a site yet.")
    expect chair.open_tab("/evenings/2027-03-01/plan").texts(css(".times small")) == [
      "Asia/Jakarta · No observer is posted here",
      "Africa/Lagos",
      "America/Los Angeles · No observer is posted here",
    ]
  })
}
