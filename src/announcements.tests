import calls { Edit }
import test_tabs { BrowserTab, css, open_tab }
import server/scenarios { anonymous, becomes_true, kill, move_clock, start, wait }
import ./actions {
  change_name, edit_site, give_answer, give_review, give_verdict, mark_as_read, publishing,
  put_question, report_id, review_and_judge, seen_at, send_report, set_times, set_zone,
}
import ./board
import ./committee {
  days_later, jakarta, lagos, member, observer_at, plan_jakarta, plan_tonight, shawwal, tonight,
  wait_until,
}
import ./evenings { EveningDetails }
import ./main { play }
import ./questions
import ./records { Finding, Ruling, Verdict }
import ./reports
import ./screens { findings, headline, statuses, tally }

with scenarios, test_tabs

test "a waiting visitor sees the decision come, with where each site stood, and no witness" {
  play(() => {
    (chair, nurul) = (plan_tonight(), observer_at(jakarta, "nurul"))
    wait_until("19:30")
    send_report(nurul, jakarta, seen_at("18:30"), note: "Horns to the left")
    review_and_judge(chair, report_id(jakarta))
    tab = open_tab("/")
    expect statuses(tab) == ["Sealed", "Sealed", "Sun not set"]
    expect headline(tab).starts_with("The committee hasn't announced its decision yet.")

    chair.send(publishing(chair, :month_begins))
    expect becomes_true(20s, () => tab.is_visible("So decided."))
    expect tab.texts(css("h1")) == ["The first day of Shawwal 1448 is Tuesday, March 2, 2027"]
    expect statuses(tab) == ["Sighting accepted", "Overdue", "Sun not set"]
      and tally(tab) == "1 0 0 0 0 1 0 1"
    expect not tab.received_text().contains("nurul") and not tab.received_text().contains("Horns")
  })
}

test "thirty days before Muharram complete the last month of the old year" {
  play(() => {
    chair = plan_tonight()
    muharram = EveningDetails { month: :muharram, year: 1449 }
    _ = chair.send(Server.evenings.update(tonight, Edit.of(shawwal, muharram)))
    wait_until("11:45")
    chair.send(publishing(chair, :thirty_days))
    visitor = open_tab("/")
    expect visitor.texts(css("h1"))
      == ["The first day of Muharram 1449 is Wednesday, March 3, 2027"]
    expect visitor.is_visible("Dhu al-Hijja completes thirty days.")
  })
}

test "a late sighting is flagged to the committee, and a correction keeps the first decision" {
  play(() => {
    (chair, bilal) = (plan_tonight(), observer_at(lagos, "bilal"))
    wait_until("18:30")
    chair.send(publishing(chair, :thirty_days))
    visitor = open_tab("/evenings/2027-03-01")
    expect visitor.texts(css("h1")) == ["The first day of Shawwal 1448 is Wednesday, March 3, 2027"]
    expect visitor.is_visible("Ramadan completes thirty days.")

    send_report(bilal, lagos, seen_at("19:25"))
    office = chair.open_tab("/")
    expect office.is_visible("1 sighting has arrived since the decision was published.")
    expect office.has_text(css(".sighting"), "after the decision")
    review_and_judge(chair, report_id(lagos))
    chair.send(publishing(chair, :month_begins))
    expect becomes_true(
      5s,
      () => not office.has_text(css("main"), "since the decision was published"),
    )

    visitor.reload()
    expect visitor.has_text(css("h1"), "Tuesday, March 2")
      and visitor.has_text(css(".earlier"), "Wednesday, March 3")
    visitor.click("Evenings")
    expect visitor.texts(css("tbody td"))[2] == "Tuesday, March 2, 2027"
  })
}

test "once the decision is published, an observer reads every site's reports" {
  play(() => {
    (chair, siti, bilal) =
      (plan_tonight(), observer_at(jakarta, "siti"), observer_at(lagos, "bilal"))
    wait_until("18:30")
    send_report(siti, jakarta, seen_at("18:30"), note: "Horns to the left")
    review_and_judge(chair, report_id(jakarta))
    chair.send(publishing(chair))
    tab = bilal.open_tab("/")
    expect tab.is_visible("Horns to the left") and tab.is_visible("Send report")
    expect tab.count(css(".reviews")) == 0 and not tab.is_visible("Review")
  })
}

test "a visitor is told that a clear site could still see the crescent at the decision" {
  play(() => {
    (chair, siti) = (plan_tonight(), observer_at(jakarta, "siti"))
    wait_until("11:41")
    send_report(siti, jakarta, :clear)
    chair.send(publishing(chair))
    wait_until("19:00")
    expect open_tab("/").texts(css(".timing")) == ["Could still see it until 11:50 AM"]
  })
}

test "the announcement has the warning that the chair had about a site's report, and no other" {
  play(() => {
    (chair, siti) = (plan_tonight(), observer_at(jakarta, "siti"))
    wait_until(each("11:49", "11:50"))
    finding = each(Finding.clear, Finding.cloud, seen_at("18:30"))
    send_report(siti, jakarta, finding)
    if finding is :seen(_) {
      review_and_judge(chair, report_id(jakarta), each(Verdict.accepted, Verdict.not_visible))
    }

    was_warned = chair.open_tab("/evenings/2027-03-01/decision")
      .has_text(css(".unfinished"), "could still see it")
    chair.send(publishing(chair))

    wait_until("19:00")
    visitor = open_tab("/", browser: "visitor")
    expect visitor.has_text(css(".timeline"), "Could still see it") == was_warned
  })
}

// ## What the committee found

test "the announcement counts each site's verdicts, with the reasons, and leaves out the rest" {
  play(() => {
    (chair, maryam) = (plan_tonight(), member("maryam"))
    wait_until("18:40")
    for (site_id, verdicts) in [
      (lagos, [Verdict.not_corroborated, :accepted, :not_visible, :not_corroborated]),
      (jakarta, [Verdict.accepted, :witness_not_reached, :accepted, :did_not_fit]),
    ] {
      for index, verdict in verdicts {
        maryam.send(Server.reports.relay(tonight, site_id, "Ali", seen_at("18:30"), ""))
        review_and_judge(chair, report_id(site_id, index + 1), verdict)
      }
    }

    maryam.send(Server.reports.withdraw(report_id(jakarta, 4)))
    chair.send(publishing(chair, :month_begins))
    for reader in [anonymous(), chair] {
      expect findings(reader.open_tab("/")) == [
        "Jakarta: 2 sightings accepted, 1 not accepted (Witness not reached)",
        "Lagos: 1 sighting accepted, 3 not accepted (Not visible there at that time; Not corroborated × 2)",
      ]
    }
  })
}

test "the announcement leaves out a count of zero, at a site with several sightings too" {
  play(() => {
    (chair, maryam) = (plan_tonight(), member("maryam"))
    wait_until("18:40")
    for (site_id, verdict) in [(jakarta, Verdict.accepted), (lagos, Verdict.did_not_fit)] {
      for number in 1..=2 {
        maryam.send(Server.reports.relay(tonight, site_id, "Ali", seen_at("18:30"), ""))
        review_and_judge(chair, report_id(site_id, number), verdict)
      }
    }

    chair.send(publishing(chair, :month_begins))
    expect findings(open_tab("/")) == [
      "Jakarta: 2 sightings accepted",
      "Lagos: 2 sightings not accepted (Description didn't fit × 2)",
    ]
  })
}

test "an evening with no sighting says that none was accepted, but only once it's decided" {
  play(() => {
    chair = plan_tonight()
    wait_until("11:20")
    expect findings(open_tab("/")).is_empty()
    chair.send(publishing(chair))
    expect findings(open_tab("/")) == ["No sighting was accepted."]
  })
}

test "a caller's sighting is announced as accepted, without their name or their words" {
  play(() => {
    (chair, maryam) = (plan_jakarta(), member("maryam"))
    wait_until("11:20")
    chair.send(Server.reports.relay(tonight, jakarta, "Harun", seen_at("18:20"), "Over the sea"))
    give_review(maryam, report_id(jakarta), :reject)
    put_question(maryam, "Which way did the horns point?")
    give_answer(maryam, 1, "Up and to the left")
    mark_as_read(chair, report_id(jakarta), answers: [1])
    expect chair.send(publishing(chair, :month_begins)) fails e and e.message.contains("no verdict")
    give_verdict(chair, report_id(jakarta), :accepted)
    chair.send(publishing(chair, :month_begins, is_not_waiting: false, is_meant: false))

    tab = open_tab("/")
    expect statuses(tab) == ["Sighting accepted"]
    expect findings(tab) == ["Jakarta: 1 sighting accepted"]
    for secret in ["Harun", "Over the sea", "did the horns", "to the left"] {
      expect not tab.received_text().contains(secret)
    }
  })
}

test "a changed verdict is announced only by a correction, and the first decision keeps its list" {
  play(() => {
    (chair, siti) = (plan_jakarta(), observer_at(jakarta, "siti"))
    wait_until("11:50")
    send_report(siti, jakarta, seen_at("18:20"))
    review_and_judge(chair, report_id(jakarta), :did_not_fit)
    chair.send(publishing(chair, :thirty_days, is_not_waiting: false, is_meant: false))
    first: List<Text> = [
      "No sighting was accepted.",
      "Jakarta: 1 sighting not accepted (Description didn't fit)",
    ]

    give_verdict(chair, report_id(jakarta), :accepted)
    expect statuses(chair.open_tab("/")) == ["Sighting accepted"]
    for reader in [copy siti, anonymous()] {
      tab = reader.open_tab("/")
      expect statuses(tab) == ["Sighting not accepted"] and findings(tab) == first
    }

    chair.send(publishing(chair, :month_begins, is_not_waiting: false, is_meant: false))
    if each(false, true) {
      kill()
      start([])
    }

    for reader in [siti, anonymous()] {
      tab = reader.open_tab("/")
      expect statuses(tab) == ["Sighting accepted"]
      expect findings(tab) == ["Jakarta: 1 sighting accepted"]
      expect findings(tab, within: ".earlier") == first
    }
  })
}

// ## A sighting that's withdrawn after the decision

const decision_screen = "/evenings/2027-03-01/decision"

// Those at the top of the screen, and not those inside a card or a form.
fn alerts(tab: BrowserTab) -> List<Text> { tab.texts(css("main > .alert")) }

fn withdrawal_alert(witness: Str, site: Str) -> Text {
  "{witness}'s sighting at {site} stood when the decision was published, and has been withdrawn."
}

test "the committee alone is alerted to a withdrawn sighting, until there's a correction" {
  play(() => {
    (chair, maryam, noor) = (plan_tonight(), member("maryam"), member("noor"))
    siti = observer_at(jakarta, "siti")
    wait_until("11:30")
    send_report(siti, jakarta, seen_at("18:30"))
    review_and_judge(chair, report_id(jakarta))
    chair.send(publishing(chair, :month_begins))
    (office, announced) = (maryam.open_tab("/"), anonymous().send(Server.board.on(tonight)))

    siti.send(Server.reports.withdraw(report_id(jakarta)))
    alert = withdrawal_alert("siti", "Jakarta")
    expect becomes_true(5s, () => alerts(office) == [alert])
    for address in ["/", decision_screen] { expect alerts(chair.open_tab(address)) == [alert] }
    visitor = open_tab("/", browser: "visitor")
    expect alerts(siti.open_tab("/")).is_empty() and alerts(visitor).is_empty()
    expect statuses(visitor)[0] == "Sighting accepted"
    expect anonymous().send(Server.board.on(tonight)) == announced

    maryam.send(Server.reports.relay(tonight, jakarta, "Adi", seen_at("18:29"), ""))
    late = "1 sighting has arrived since the decision was published."
    expect becomes_true(5s, () => alerts(office) == [copy alert, late])

    give_review(noor, report_id(jakarta, 2))
    mark_as_read(chair, report_id(jakarta, 2))
    give_verdict(chair, report_id(jakarta, 2))
    chair.send(publishing(chair, :month_begins))
    expect becomes_true(5s, () => alerts(office).is_empty())
    expect alerts(chair.open_tab(decision_screen)).is_empty()
  })
}

// The chair publishes twice, and a report comes and goes before, between or after those. The
// server's clock may be put back at each step, so the times needn't show which came first.
test "the alert shows exactly while the newest decision rests on a sighting that's been withdrawn" {
  set_time_limit(3m)
  play(() => {
    (chair, maryam) = (plan_tonight(), member("maryam"))
    wait_until("18:40")
    comes = each(0..=2)
    goes = each(comes..=2)
    (finding, clock_step) =
      each((seen_at("19:20"), 0s), (seen_at("19:20"), -1m), (Finding.clear, 0s))
    var stands = false, was_relied_on = false
    for round in 0..=2 {
      if round > 0 {
        chair.send(publishing(chair, Ruling.all[round - 1]))
        was_relied_on = stands and finding is :seen(_)
        move_clock(clock_step)
      }

      if round == comes {
        maryam.send(Server.reports.relay(tonight, lagos, "Musa", finding, ""))
        if finding is :seen(_) { review_and_judge(chair, report_id(lagos)) }

        stands = true
      }

      if round == goes {
        maryam.send(Server.reports.withdraw(report_id(lagos)))
        stands = false
        move_clock(clock_step)
      }

      for address in ["/", decision_screen] {
        tab = chair.open_tab(address)
        expect alerts(tab).has(withdrawal_alert("Musa", "Lagos")) == (was_relied_on and not stands)
        tab.close()
      }
    }
  })
}

// ## A decision doesn't change

test "a refusal to publish a correction names the site as its evening does" {
  play(() => {
    (chair, siti) = (plan_tonight(), observer_at(jakarta, "siti"))
    wait_until("11:30")
    chair.send(publishing(chair))
    edit_site(chair, jakarta, site => { site.name = "Bandung" })
    send_report(siti, jakarta, seen_at("18:30"))
    expect chair.send(publishing(chair)) fails e and e.message.contains("from Jakarta that you")
    mark_as_read(chair, report_id(jakarta))
    expect chair.send(publishing(chair)) fails e and e.message.contains("from Jakarta hasn't been")
  })
}

test "a decided evening keeps a site's name, through a correction and a restart" {
  play(() => {
    (chair, noor, siti) = (plan_tonight(), member("noor"), observer_at(jakarta, "siti"))
    chair.send(Server.evenings.plan(days_later(29), shawwal))
    set_times(chair, jakarta, "18:10", "18:50", days_later(29))
    wait_until("11:30")
    send_report(siti, jakarta, :cloud)
    chair.send(publishing(chair))
    edit_site(noor, jakarta, site => { site.name = "Bandung" })
    if each(false, true) {
      chair.send(publishing(chair))
      kill()
      start([])
    }

    (visitor, hillside, office) =
      (open_tab("/", browser: "visitor"), siti.open_tab("/"), chair.open_tab("/"))
    for tab in [visitor, hillside, office] {
      expect tab.texts(css(".timeline strong")) == ["Jakarta", "Lagos", "Los Angeles"]
    }

    for tab in [hillside, office] { expect tab.texts(css(".others .claim")) == ["Jakarta"] }
    expect hillside.is_visible("Your site: Jakarta")

    visitor.visit("/evenings/2027-03-30")
    expect visitor.texts(css(".timeline strong")) == ["Bandung"]
    office.visit("/sites")
    expect office.texts(css("tbody td"))[..2] == ["Bandung", "Asia/Jakarta"]
  })
}

// A tab that was left open would ask again every 15 seconds, which makes a day slow to pass.
fn visitors_screen(address: Str) -> Text {
  tab = open_tab(address, browser: "visitor")
  shown = tab.screen()
  tab.close()
  shown
}

type Later =
  | site_is_renamed
  | zone_is_corrected
  | site_is_retired
  | chair_is_renamed
  | report_comes
  | sighting_is_withdrawn
  | verdict_is_changed
  | question_is_asked
  | day_passes
  | correction

type Afterward = List<Later> where 1 <= it.size <= 10

test "whatever happens after a decision, visitors read the same, and its sites keep their names" (
  afterward: Afterward,
) {
  set_time_limit(3m)
  play(() => {
    (chair, siti) = (plan_tonight(), observer_at(jakarta, "siti"))
    wait_until("18:40")
    send_report(siti, jakarta, seen_at("18:30"))
    review_and_judge(chair, report_id(jakarta))
    edit_site(chair, jakarta, site => { site.name = "Batavia" })
    chair.send(publishing(chair))
    address = "/evenings/2027-03-01"
    var announced = visitors_screen(address)

    for index, later in afterward {
      match later {
        :site_is_renamed => edit_site(chair, jakarta, site => { site.name = "Renamed {index}" })
        :zone_is_corrected => {
          // It's refused until the evening stops taking Jakarta's reports.
          wait(max(tonight.start_of_day() + 60h - Clock.now(), 0s))
          set_zone(chair, jakarta, "Asia/Makassar")
        }
        :site_is_retired => edit_site(chair, jakarta, site => { site.is_retired = true })
        :chair_is_renamed => change_name(chair, "Chair {index}")
        :report_comes =>
          _ = chair.post_call(Server.reports.relay(tonight, lagos, "Ali", :clear, ""))
        :sighting_is_withdrawn => siti.send(Server.reports.withdraw(report_id(jakarta)))
        // These two are refused once the sighting has been withdrawn.
        :verdict_is_changed => _ = give_verdict(
          chair,
          report_id(jakarta),
          Verdict.all[(index + 1) % 5],
        ) catch refusal {
          expect refusal.message.contains("withdrawn")
        }
        :question_is_asked => _ = chair.post_call(Server.questions.ask(report_id(jakarta), "When?"))
        :day_passes => wait(24h)
        :correction => chair.send(publishing(chair))
      }

      shown = visitors_screen(address)
      if later is :correction { announced = shown } else { expect shown == announced }
    }

    for tab in [
      open_tab(address, browser: "visitor"), siti.open_tab(address), chair.open_tab(address),
      chair.open_tab("{address}/decision"), chair.open_tab("{address}/plan"),
    ] {
      expect tab.screen().contains("Batavia") and not tab.received_text().contains("Renamed")
    }
  })
}
