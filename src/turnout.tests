import test_tabs { css }
import server/scenarios { TestClient, anonymous, becomes_true, kill, start }
import ./actions {
  add_site, give_review, give_verdict, publishing, report_id, review_and_judge, seen_at,
  send_report, set_times,
}
import ./committee {
  days_later, jakarta, lagos, los_angeles, member, observer_at, plan_jakarta, plan_tonight, shawwal,
  tonight, wait_until,
}
import ./evenings
import ./main { play }
import ./reports
import ./screens { findings, reports_column, turnout_for }

with scenarios, test_tabs

// A fourth site has no viewing times. This returns the chair, and Siti and Dewi at Jakarta.
fn plan_three_of_four() -> (TestClient, TestClient, TestClient) {
  chair = plan_tonight()
  _ = add_site(chair, "Cairo", "Africa/Cairo")
  (chair, observer_at(jakarta, "siti"), observer_at(jakarta, "dewi"))
}

test "the list says how many sites are planned, until the first viewing time begins" {
  play(() => {
    ((chair, siti, _), maryam) = (plan_three_of_four(), member("maryam"))
    for site_id in [jakarta, lagos, los_angeles] { set_times(chair, site_id, "", "") }
    expect turnout_for(chair) == "No sites yet"
    set_times(chair, jakarta, "18:10", "18:50")
    expect turnout_for(chair) == "1 site planned"
    set_times(chair, lagos, "19:00", "19:45")
    set_times(chair, los_angeles, "17:50", "18:50")

    wait_until("11:09")
    for reader in [chair, siti, anonymous()] { expect turnout_for(reader) == "3 sites planned" }
    tab = maryam.open_tab("/evenings")
    expect tab.texts(css("thead th"))[3] == "Reports"
    expect reports_column(tab) == ["3 sites planned"]
    wait_until("11:10")
    expect turnout_for(maryam) == "0 of 3 sites reported"
    expect becomes_true(5s, () => reports_column(tab) == ["0 of 3 sites reported"])
  })
}

test "a site counts once while a report stands there, and the open list keeps up" {
  play(() => {
    ((chair, siti, dewi), maryam) = (plan_three_of_four(), member("maryam"))
    wait_until("11:45")
    send_report(siti, jakarta, :cloud)
    send_report(dewi, jakarta, :clear)
    expect turnout_for(maryam) == "1 of 3 sites reported"
    wait_until("19:30")
    expect turnout_for(maryam) == "1 of 3 sites reported"

    tab = chair.open_tab("/evenings")
    maryam.send(Server.reports.relay(tonight, lagos, "Musa", :cloud, ""))
    expect becomes_true(5s, () => reports_column(tab) == ["2 of 3 sites reported"])
    maryam.send(Server.reports.withdraw(report_id(lagos)))
    expect becomes_true(5s, () => reports_column(tab) == ["1 of 3 sites reported"])
  })
}

test "each standing sighting counts by its verdict, and decides nothing" {
  play(() => {
    ((chair, siti, dewi), maryam) = (plan_three_of_four(), member("maryam"))
    wait_until("11:45")
    for witness in [copy siti, dewi] { send_report(witness, jakarta, seen_at("18:30")) }
    for number in 1..=2 { give_review(maryam, report_id(jakarta, number), :accept) }
    expect turnout_for(chair) == "1 of 3 sites reported"

    for number in 1..=2 { give_verdict(chair, report_id(jakarta, number), :accepted) }
    expect chair.open_tab("/evenings").texts(css("tbody td"))[2..]
      == ["Not decided yet", "1 of 3 sites reported, 2 sightings accepted"]
    give_verdict(chair, report_id(jakarta, 2), :not_corroborated)
    expect turnout_for(chair) == "1 of 3 sites reported, 1 sighting accepted"
    siti.send(Server.reports.withdraw(report_id(jakarta)))
    expect turnout_for(chair) == "1 of 3 sites reported"
  })
}

// Siti's sighting is accepted, Lagos has cloud, and Los Angeles is silent. This returns the chair
// and Siti.
fn begin_the_month() -> (TestClient, TestClient) {
  (chair, siti, _) = plan_three_of_four()
  bilal = observer_at(lagos, "bilal")
  wait_until("18:40")
  send_report(siti, jakarta, seen_at("18:30"))
  send_report(bilal, lagos, :cloud)
  review_and_judge(chair, report_id(jakarta))
  wait_until("03:30")
  chair.send(publishing(chair, :month_begins))
  (chair, siti)
}

test "everyone reads a decision's counts, and a changed verdict only once it's published" {
  play(() => {
    (chair, siti) = begin_the_month()
    if each(false, true) {
      kill()
      start([])
    }

    readers = [copy chair, siti, anonymous()]
    accepted = "2 of 3 sites reported, 1 sighting accepted"
    for reader in readers { expect turnout_for(reader) == accepted }
    expect findings(anonymous().open_tab("/")) == ["Jakarta: 1 sighting accepted"]

    give_verdict(chair, report_id(jakarta), :did_not_fit)
    expect readers.map(turnout_for) == ["2 of 3 sites reported", accepted, accepted]
    chair.send(publishing(chair, :thirty_days))
    for reader in readers { expect turnout_for(reader) == "2 of 3 sites reported" }
    expect findings(anonymous().open_tab("/"))
      == ["No sighting was accepted.", "Jakarta: 1 sighting not accepted (Description didn't fit)"]
  })
}

test "a visitor's counts don't follow a late report or a withdrawal, until there's a correction" {
  play(() => {
    (chair, siti) = begin_the_month()
    announced = "2 of 3 sites reported, 1 sighting accepted"
    chair.send(Server.reports.relay(tonight, los_angeles, "Ana", :clear, ""))
    for reader in [copy chair, copy siti] {
      expect turnout_for(reader) == "3 of 3 sites reported, 1 sighting accepted"
    }

    expect turnout_for(anonymous()) == announced
    siti.send(Server.reports.withdraw(report_id(jakarta)))
    for reader in [copy chair, siti] { expect turnout_for(reader) == "2 of 3 sites reported" }
    tab = anonymous().open_tab("/evenings")
    expect reports_column(tab) == [announced]
    chair.send(publishing(chair))
    expect becomes_true(20s, () => reports_column(tab) == ["2 of 3 sites reported"])
  })
}

test "before the decision, someone who has a sealed site on their board gets no counts" {
  play(() => {
    (chair, siti, _) = plan_three_of_four()
    readers = [copy siti, observer_at(lagos, "bilal"), anonymous()]
    sealed = "3 sites planned, reports sealed"
    wait_until("11:45")
    send_report(siti, jakarta, seen_at("18:30"))
    review_and_judge(chair, report_id(jakarta))
    expect readers.map(turnout_for) == ["1 of 3 sites reported", sealed, sealed]
    wait_until("18:00")
    for reader in readers { expect turnout_for(reader) == sealed }
  })
}

test "each evening has its own counts" {
  play(() => {
    (chair, yesterday) = (plan_jakarta(), days_later(-1))
    for date in [yesterday, days_later(29)] { chair.send(Server.evenings.plan(date, shawwal)) }
    for site_id in [jakarta, lagos] { set_times(chair, site_id, "18:10", "18:50", yesterday) }
    chair.send(Server.reports.relay(yesterday, jakarta, "Ali", :cloud, ""))
    chair.send(publishing(chair, date: yesterday))
    wait_until("11:45")
    for (reader, tonights) in [
      (chair, "0 of 1 site reported"),
      (anonymous(), "1 site planned, reports sealed"),
    ] {
      expect reports_column(reader.open_tab("/evenings"))
        == ["No sites yet", tonights, "1 of 2 sites reported"]
    }
  })
}

test "on a 390 by 844 phone, all of a row can be read without scrolling sideways" {
  play(() => {
    (chair, siti) = begin_the_month()
    for reader in [chair, siti, anonymous()] {
      tab = reader.open_tab("/evenings")
      tab.resize(390, 844)
      expect reports_column(tab) == ["2 of 3 sites reported, 1 sighting accepted"]
      expect not tab.overflows_horizontally(css("html"))
      for column in 1..=4 {
        cell = css("tbody td:nth-child({column})")
        box = tab.bounding_box(cell)
        expect box.x >= 0.0 and box.x + box.width <= 390.0 and not tab.overflows_horizontally(cell)
      }
    }
  })
}

test "on that phone, an evening's row has a line for each column, whether or not it's decided" {
  play(() => {
    chair = plan_tonight()
    (is_decided, has_next) = (each(false, true), each(false, true))
    if has_next { chair.send(Server.evenings.plan(days_later(29), shawwal)) }
    wait_until("11:45")
    if is_decided { chair.send(publishing(chair)) }
    tab = each(copy chair, anonymous()).open_tab("/evenings")
    tab.resize(390, 844)
    cells = tab.bounding_boxes(css("tbody td"))
    for i in 1..cells.size {
      expect cells[i].x == cells[0].x and cells[i].y >= cells[i - 1].y + cells[i - 1].height
    }
  })
}
