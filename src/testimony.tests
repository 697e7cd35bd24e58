import test_tabs { css }
import server/scenarios { becomes_true, wait }
import ./actions { change_name, seen_at, send_report }
import ./board
import ./committee {
  invited, jakarta, lagos, los_angeles, member, observer_at, plan_tonight, tonight, wait_until,
}
import ./main { play }
import ./people
import ./screens { statuses, tally }

with scenarios

test "the committee reads each report, and the board tells a clear sky from cloud" with test_tabs {
  play(() => {
    (chair, maryam) = (plan_tonight(), member("maryam"))
    (siti, bilal) = (observer_at(jakarta, "siti"), observer_at(lagos, "bilal"))
    wait_until("11:55")
    send_report(siti, jakarta, :clear)
    wait_until("18:40")
    send_report(bilal, lagos, :clear)
    wait_until("02:10")
    maryam.send(Server.reports.relay(tonight, los_angeles, "Ali", :cloud, "Sea fog"))

    tab = chair.open_tab("/")
    expect statuses(tab) == ["Clear, not seen", "Clear, not seen", "Cloud"]
    expect tally(tab) == "0 0 0 2 1 0 0 0"
    expect tab.texts(css(".timing")) == ["Could still see it until 2:50 AM"]
    expect tab.texts(css(".others .byline")) == [
      "Ali, received 2:10 AM, phoned in to maryam",
      "bilal, received 6:40 PM",
      "siti, received 11:55 AM",
    ]
    expect tab.is_visible("Sea fog") and tab.is_visible("No sighting has been claimed.")
    expect not tab.is_visible("Withdraw siti's report") and tab.is_visible("Withdraw Ali's report")
  })
}

test "a sighting that's timed outside the viewing time is flagged" {
  play(() => {
    chair = plan_tonight()
    wait_until("12:30")
    for clock in ["18:09", "18:10", "18:50", "18:51"] {
      chair.send(Server.reports.relay(tonight, jakarta, "Siti", seen_at(clock), ""))
    }

    shown = chair.send(Server.board.on(tonight)).reports
    expect shown.map(report => report.is_outside_viewing) == [true, false, false, true]
  })
}

test "an observer's page has their own site's reports, and is never sent another's" with test_tabs {
  play(() => {
    _ = plan_tonight()
    (siti, bilal, musa) =
      (observer_at(jakarta, "siti"), observer_at(lagos, "bilal"), observer_at(lagos, "musa"))
    wait_until("18:50")
    send_report(siti, jakarta, seen_at("18:30"), note: "Horns to the left")
    send_report(musa, lagos, :cloud, note: "Harmattan haze")

    tab = bilal.open_tab("/")
    expect statuses(tab) == ["Sealed", "Cloud", "Sun not set"]
    expect tab.received_text().contains("Harmattan") and not tab.received_text().contains("Horns")
    expect not tab.is_visible("No sighting has been claimed.") and tally(tab) == ""
  })
}

test "a witness who takes a name like another's is given away by their address" with test_tabs {
  play(() => {
    (chair, ann, bob) = (plan_tonight(), observer_at(jakarta, "ann"), observer_at(jakarta, "bob"))
    wait_until("11:40")
    expect change_name(ann, "bob") fails e and e.message.contains("Someone else has that name.")
    change_name(ann, "b\u{43e}b")  // That's a Cyrillic o.
    send_report(ann, jakarta, seen_at("18:30"))
    change_name(ann, "ann")

    expect chair.open_tab("/").has_text(css(".sighting"), "Sent by ann@example.com")
    expect bob.send(Server.board.on(tonight)).reports[0].witness_email is none
  })
}

test "a member who is disabled loses the reports from their open board" with test_tabs {
  play(() => {
    (chair, (maryam, maryam_id)) = (plan_tonight(), invited("maryam", :member))
    siti = observer_at(jakarta, "siti")
    wait_until("11:45")
    tab = maryam.open_tab("/")
    send_report(siti, jakarta, :cloud, note: "Thick haze")
    expect becomes_true(5s, () => tab.is_visible("Thick haze"))

    chair.send(Server.people.set_disabled(maryam_id, true))
    wait(20s)
    expect statuses(tab)[0] == "Sealed" and not tab.has_text(css("body"), "Thick haze")
    expect tab.is_visible("Sign in")
  })
}
