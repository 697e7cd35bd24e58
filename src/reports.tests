import calls
import tasks
import test_tabs { css }
import time
import tzdata
import server/scenarios { anonymous, becomes_true, kill, start, wait }
import ./actions {
  MinutesAfterNoon, ViewingMinutes, add_site, move_from_jakarta, publishing, report_id, seen_at,
  send_report, set_times,
}
import ./board
import ./committee {
  days_later, invited, jakarta, lagos, los_angeles, member, observer_at, plan_tonight, shawwal,
  signed_in, tonight, wait_until,
}
import ./evenings
import ./main { play }
import ./people
import ./screens { statuses, statuses_for }

with scenarios

test "the committee sees every site's report, an observer their own, and a visitor none" {
  play(() => {
    chair = plan_tonight()
    (siti, bilal) = (observer_at(jakarta, "siti"), observer_at(lagos, "bilal"))
    wait_until("18:40")
    send_report(siti, jakarta, :cloud)
    send_report(bilal, lagos, :clear)
    expect statuses_for(chair) == [some(:cloud), some(:clear), some(:to_come)]
    expect statuses_for(bilal) == [none, some(:clear), some(:to_come)]
    expect statuses_for(anonymous()) == [none, none, some(:to_come)]
  })
}

test "a report is refused before the viewing time, and more than two days after it" {
  play(() => {
    _ = plan_tonight()
    (siti, adi) = (observer_at(jakarta, "siti"), observer_at(jakarta, "adi"))
    wait_until("11:09")
    for finding in [Finding.clear, Finding.cloud] {
      expect send_report(siti, jakarta, finding) fails e and e.message.contains("too early")
    }

    wait_until("11:49")
    wait(48h)
    send_report(siti, jakarta, :clear)
    wait(2m)
    expect send_report(adi, jakarta, :clear) fails e and e.message.contains("too late")
    expect adi.send(Server.reports.submit(days_later(2), jakarta, :clear, "")) fails e
      and e.message == "That site isn't observing on this evening."
  })
}

test "a sighting can't be timed in the future" {
  play(() => {
    _ = plan_tonight()
    siti = observer_at(jakarta, "siti")
    wait_until("11:30")
    for clock in ["18:33", "06:25"] {
      expect send_report(siti, jakarta, seen_at(clock)) fails e
        and e.message.contains("hasn't come")
    }

    send_report(siti, jakarta, seen_at("18:31"))
  })
}

test "nobody reports for a site that isn't theirs, or withdraws an observer's report for them" {
  play(() => {
    chair = plan_tonight()
    (siti, adi, bilal) =
      (observer_at(jakarta, "siti"), observer_at(jakarta, "adi"), observer_at(lagos, "bilal"))
    wait_until("18:40")
    send_report(siti, jakarta, seen_at("18:30"))
    expect send_report(bilal, jakarta, :clear) fails e and e.message.contains("aren't posted")
    expect send_report(chair, jakarta, :clear) fails e and e.message.contains("aren't posted")
    expect send_report(anonymous(), jakarta, :clear) fails e and e.kind is :signed_out
    expect bilal.send(Server.reports.relay(tonight, lagos, "Musa", :clear, "")) fails e
      and e.kind is :forbidden

    withdrawing = Server.reports.withdraw(report_id(jakarta))
    expect adi.send(withdrawing) fails e and e.kind is :forbidden
    expect chair.send(withdrawing) fails e and e.kind is :forbidden
    expect bilal.send(withdrawing) fails e and e.kind is :not_found
  })
}

test "a member enters a phoned-in report, and the chair withdraws it" {
  play(() => {
    (chair, maryam) = (plan_tonight(), member("maryam"))
    wait_until("12:30")
    maryam.send(Server.reports.relay(tonight, jakarta, "Siti", :clear, ""))
    expect statuses_for(chair)[0] is some(:clear)
    expect maryam.send(Server.reports.relay(tonight, los_angeles, "Ali", :clear, "")) fails e
      and e.message.contains("too early")
    chair.send(Server.reports.withdraw(report_id(jakarta)))
    expect statuses_for(chair)[0] is some(:overdue)
  })
}

test "only a chair, or the member who entered it, withdraws a phoned-in sighting" with test_tabs {
  play(() => {
    (chair, maryam, noor) = (plan_tonight(), member("maryam"), member("noor"))
    siti = observer_at(jakarta, "siti")
    wait_until("11:45")
    send_report(siti, jakarta, :clear)
    maryam.send(Server.reports.relay(tonight, jakarta, "Adi", seen_at("18:30"), ""))
    expect noor.send(Server.reports.withdraw(report_id(jakarta, 2))) fails e
      and e.kind is :forbidden
      and e.message.contains("Only a chair, or the member who entered")
    noors_tab = noor.open_tab("/")
    expect not noors_tab.is_visible("Withdraw") and statuses(noors_tab)[0] == "Sighting claimed"

    allowed = if each(true, false) { chair } else { maryam }
    expect allowed.send(Server.reports.withdraw(report_id(jakarta))) fails e
      and e.kind is :forbidden
    tab = allowed.open_tab("/")
    expect not tab.is_visible("Withdraw siti's report")
    tab.click("Withdraw Adi's report")
    tab.click("Withdraw it")
    expect statuses(tab)[0] == "Clear, not seen"
  })
}

test "a member who has left the committee can't withdraw a report that they entered" {
  play(() => {
    (chair, (maryam, maryam_id)) = (plan_tonight(), invited("maryam", :member))
    wait_until("11:45")
    maryam.send(Server.reports.relay(tonight, jakarta, "Adi", :cloud, ""))
    chair.send(publishing(chair))
    chair.send(Server.people.set_role(maryam_id, :observer))
    expect not maryam.send(Server.board.on(tonight)).reports[0].may_withdraw
    expect maryam.send(Server.reports.withdraw(report_id(jakarta))) fails e and e.kind is :forbidden
  })
}

test "when two observers each report twice at once, one report of each is kept" {
  play(() => {
    chair = plan_tonight()
    observers = [observer_at(jakarta, "siti"), observer_at(jakarta, "adi")]
    wait_until("11:30")
    simulate(only: [], () => {
      replies = tasks.map_index(
        4,
        i => observers[i % 2].post_call(Server.reports.submit(tonight, jakarta, :cloud, "")),
      )
      expect replies.count(reply => reply.status() < 300) == 2
      expect replies.count(reply => reply.contains("already reported")) == 2
    })

    expect statuses_for(chair)[0] is some(:cloud)
  })
}

test "a report outlasts a crash, and isn't refused when it's sent again" {
  play(() => {
    chair = plan_tonight()
    siti = observer_at(jakarta, "siti").with_header("idempotency-key", "first")
    wait_until("11:30")
    send_report(siti, jakarta, seen_at("18:25"))
    kill()
    start([])
    expect statuses_for(chair)[0] is some(:sighting)
    send_report(siti, jakarta, seen_at("18:25"))
  })
}

// ## Through the page

test "an observer waits for sunset, reports a sighting, and then corrects it" with test_tabs {
  play(() => {
    (chair, siti) = (plan_tonight(), observer_at(jakarta, "siti"))
    wait_until("11:09")
    tab = siti.open_tab("/")
    expect tab.is_visible(
      "Look from 6:10 PM to 6:50 PM site time. You can report here once that begins, in 1m."
    )
    expect not tab.is_visible("Send report")
    wait(65s)
    tab.click("Send report")
    expect tab.is_visible("This is required.")  // Nothing is chosen for her.
    expect statuses_for(chair)[0] is some(:watching)

    tab.click("The crescent")
    tab.type("Time first seen, at the site", "18:40")
    tab.type("Seen with", "Binoculars")
    tab.click("Send report")
    expect tab.has_text(css(".pair"), "That time hasn't come yet")
    tab.type("Time first seen, at the site", "18:10")
    tab.click("Send report")
    expect tab.is_visible("Seen at 6:10 PM site time, with binoculars.")

    tab.click("Withdraw siti's report")
    tab.click("Withdraw it")
    tab.click("Hidden by cloud")
    tab.click("Send report")
    expect tab.is_visible("Withdrawn by siti") and statuses(tab)[0] == "Cloud"
  })
}

test "a report reaches the committee's open board once, whatever the network does" with test_tabs {
  play(() => {
    (chair, siti) = (plan_tonight(), observer_at(jakarta, "siti"))
    wait_until("11:50")
    (office, tab) = (chair.open_tab("/"), siti.open_tab("/"))
    tab.click("Clear sky, no crescent")
    tab.set_network(each(:lost_request(1), :lost_reply(1), :repeat(5s)))
    tab.click("Send report")
    wait(45s)
    expect statuses(office)[0] == "Clear, not seen" and office.count(css(".others li")) == 1
    expect not tab.has_text(css("body"), "already reported")
  })
}

test "a member enters a phoned-in sighting from the board" with test_tabs {
  play(() => {
    (_, maryam) = (plan_tonight(), member("maryam"))
    wait_until("18:30")
    tab = maryam.open_tab("/")
    tab.click("Enter a phoned-in report")
    expect tab.is_visible("It's for the evening of Monday, March 1, 2027.")
    tab.type("Site", "Lagos")
    tab.type("Witness's name", "Imam Musa")
    tab.click("The crescent")
    tab.type("Time first seen, at the site", "19:20")
    tab.type("Seen with", "The naked eye")
    tab.click("Save report")
    expect statuses(tab) == ["Overdue", "Sighting claimed", "Sun not set"]
    expect tab.is_visible("Imam Musa, received 6:30 PM, phoned in to maryam")
  })
}

test "an observer who has been moved can't report for their old site, or read it" {
  play(() => {
    (chair, siti) = (plan_tonight(), observer_at(jakarta, "siti"))
    wait_until("18:30")
    move_from_jakarta(chair, "siti", lagos)
    expect send_report(siti, jakarta, :clear) fails e and e.message.contains("aren't posted")
    expect statuses_for(siti) == [none, some(:watching), some(:to_come)]
  })
}

test "an observer who has been moved has to withdraw their report before they send another"
    with test_tabs {
  play(() => {
    (chair, siti) = (plan_tonight(), observer_at(jakarta, "siti"))
    adi = observer_at(jakarta, "adi")
    wait_until("18:30")
    send_report(siti, jakarta, :clear)
    send_report(adi, jakarta, :clear, note: "Only Venus")
    move_from_jakarta(chair, "siti", lagos)
    expect send_report(siti, lagos, :clear) fails e and e.message.contains("already reported")
    expect siti.send(Server.reports.withdraw(report_id(jakarta, 2))) fails e
      and e.kind is :not_found

    tab = siti.open_tab("/")
    tab.click("Withdraw siti's report")
    tab.click("Withdraw it")
    tab.click("Hidden by cloud")
    tab.click("Send report")
    expect statuses(tab) == ["Sealed", "Cloud", "Sun not set"]
    expect not tab.received_text().contains("Only Venus")
  })
}

test "an observer isn't told to withdraw and report again once it's too late to report"
    with test_tabs {
  play(() => {
    (_, siti) = (plan_tonight(), observer_at(jakarta, "siti"))
    wait_until("11:50")
    send_report(siti, jakarta, :clear)
    wait(49h)
    tab = siti.open_tab("/")
    expect not tab.has_text(css(".own-site"), "report again")
    expect tab.has_text(css(".own-site"), "It's too late to report.")
  })
}

type Since =
  | nothing
  | two_days_pass
  | moved_to_lagos
  | moved_before_sunset
  | unposted
  | nine_corrections

test "an observer is told to withdraw and report again exactly when that would work"
    with test_tabs {
  play(() => {
    (chair, siti) = (plan_tonight(), observer_at(jakarta, "siti"))
    wait_until("18:30")
    send_report(siti, jakarta, :clear)
    var site_id: SiteId? = jakarta
    match each(Since.all) {
      :nothing => {}
      :two_days_pass => wait(48h)
      :moved_to_lagos => site_id = lagos
      :moved_before_sunset => site_id = los_angeles
      :unposted => site_id = none
      :nine_corrections => {
        for number in 1..=9 {
          siti.send(Server.reports.withdraw(report_id(jakarta, number)))
          send_report(siti, jakarta, :clear)
        }
      }
    }

    move_from_jakarta(chair, "siti", site_id)
    is_told = siti.open_tab("/").has_text(css(".own-site"), "report again")
    siti.send(Server.reports.withdraw(siti.send(Server.board.on(tonight)).reports[0].id))
    reply = siti.post_call(Server.reports.submit(tonight, site_id else jakarta, :cloud, ""))
    expect is_told == (reply.status() < 300)
  })
}

test "an observer can correct their report nine times, and then has to phone in" {
  play(() => {
    (chair, siti, adi) = (plan_tonight(), observer_at(jakarta, "siti"), observer_at(jakarta, "adi"))
    wait_until("11:40")
    for number in 1..=10 {
      send_report(siti, jakarta, seen_at("18:30"))
      siti.send(Server.reports.withdraw(report_id(jakarta, number)))
    }

    expect send_report(siti, jakarta, seen_at("18:30")) fails e and e.message.contains("Phone")

    // It stops nobody else, and no other evening.
    send_report(adi, jakarta, :cloud)
    chair.send(Server.reports.relay(tonight, jakarta, "siti", seen_at("18:30"), ""))
    chair.send(Server.evenings.plan(days_later(-1), shawwal))
    set_times(chair, jakarta, "18:10", "18:50", days_later(-1))
    expect siti.send(Server.reports.submit(days_later(-1), jakarta, :cloud, "")) succeeds
  })
}

// ## When a clear sky is taken

test "a clear sky that's sent or phoned in early is refused, and the site goes overdue"
    with test_tabs {
  play(() => {
    (chair, maryam, siti) = (plan_tonight(), member("maryam"), observer_at(jakarta, "siti"))
    refusal = "It's too early to report a clear sky. That's taken from 18:40 site time."
    wait_until("11:11")
    tab = siti.open_tab("/")
    tab.click("Clear sky, no crescent")
    tab.click("Send report")
    expect statuses_for(chair)[0] is some(:watching)
    expect tab.is_visible(refusal)

    wait_until("11:39")
    expect maryam.send(Server.reports.relay(tonight, jakarta, "Adi", :clear, "")) fails e
      and e.message == refusal
    wait_until("12:05")
    expect statuses_for(chair)[0] is some(:overdue)
  })
}

test "an observer who was too early with a clear sky only has to press again" with test_tabs {
  play(() => {
    (_, siti) = (plan_tonight(), observer_at(jakarta, "siti"))
    wait_until("11:39")
    tab = siti.open_tab("/")
    tab.click("Clear sky, no crescent")
    tab.click("Send report")
    wait_until("11:40")
    tab.click("Send report")
    expect statuses(tab)[0] == "Clear, not seen"
  })
}

test "both forms say from when a clear sky can be reported" with test_tabs {
  play(() => {
    (_, maryam, siti) = (plan_tonight(), member("maryam"), observer_at(jakarta, "siti"))
    wait_until("11:11")
    expect siti.open_tab("/")
      .has_text(css("form"), "A clear sky can be reported from 6:40 PM site time.")

    wait_until("18:10")
    office = maryam.open_tab("/")
    office.click("Enter a phoned-in report")
    expect office.has_text(css("dialog"), "only in a site's last ten minutes, or afterward.")
    for (site, from) in [("Lagos", "7:35 PM"), ("Jakarta", "6:40 PM")] {
      office.type("Site", site)
      expect office.has_text(css("dialog"), "A clear sky can be reported from {from} site time.")
    }
  })
}

test "cloud is taken at once, and a clear sky with ten minutes left" with test_tabs {
  play(() => {
    (chair, siti) = (plan_tonight(), observer_at(jakarta, "siti"))
    wait_until("11:11")
    send_report(siti, jakarta, :cloud)
    wait_until("11:40")
    siti.send(Server.reports.withdraw(report_id(jakarta)))
    send_report(siti, jakarta, :clear)

    tab = chair.open_tab("/")
    expect statuses(tab)[0] == "Clear, not seen"
    wait_until("11:49")
    expect tab.is_visible("Could still see it until 11:50 AM")
    wait_until("11:50")
    expect becomes_true(5s, () => not tab.is_visible("Could still see it until 11:50 AM"))
  })
}

test "in a viewing time of under ten minutes, a clear sky is taken from when it begins" {
  play(() => {
    (chair, siti) = (plan_tonight(), observer_at(jakarta, "siti"))
    set_times(chair, jakarta, "18:10", "18:15")
    wait_until("11:09")
    expect send_report(siti, jakarta, :clear) fails e and e.message.contains("from 18:10 site time")
    wait_until("11:10")
    expect send_report(siti, jakarta, :clear) succeeds
  })
}

test "wherever and whenever a site looks, a clear sky is taken from the time that a refusal gives" (
  zone_pick: u16,
  begins: MinutesAfterNoon,
  lasts: ViewingMinutes,
) {
  set_time_limit(3m)
  play(() => {
    (chair, zones, date) = (signed_in("chair"), tzdata.names(), days_later(2))
    site_id = add_site(chair, "Somewhere", zones[Int(zone_pick) % zones.size])
    starts = tonight.start_of_day() + 12h + 1m * begins
    chair.send(Server.evenings.plan(date, shawwal))
    ends = starts + 1m * lasts
    set_times(chair, site_id, "{time.time_of_day(starts)}", "{time.time_of_day(ends)}", date)

    too_early_for = 1m * max(lasts - 10, 0)
    from = "{time.time_of_day(starts + too_early_for)}".first_bytes(5)
    reporting = Server.reports.relay(date, site_id, "Ali", :clear, "")
    wait(chair.send(Server.board.on(date)).sites[0].starts_at + too_early_for - 1s - Clock.now())
    expect chair.send(reporting) fails e and e.message.contains("from {from} site time")
    wait(1s)
    expect chair.send(reporting) succeeds
  })
}

test "the time for a clear sky is the one on the site's clock, even as the clocks go forward" {
  play(() => {
    // London's go from 01:00 to 02:00, so ten minutes before 02:05 they show 00:55.
    (chair, date) = (signed_in("chair"), days_later(26))
    london = add_site(chair, "London", "Europe/London")
    chair.send(Server.evenings.plan(date, shawwal))
    set_times(chair, london, "00:30", "02:05", date)
    expect chair.send(Server.reports.relay(date, london, "Ali", :clear, "")) fails e
      and e.message.contains("from 00:55 site time")
  })
}
