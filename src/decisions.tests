import calls
import tasks
import test_tabs { css }
import server/scenarios { anonymous, becomes_true, wait }
import ./actions {
  give_review, give_verdict, mark_as_read, publishing, report_id, review_and_judge, seen_at,
  send_report, set_times,
}
import ./committee {
  days_later, invited, jakarta, lagos, member, observer_at, plan_jakarta, plan_tonight, shawwal,
  tonight, wait_until,
}
import ./main { play }
import ./questions
import ./screens { fill_in_decision, findings, press_publish, published, statuses_for }

with scenarios

test "publishing is refused until each sighting has been read by this chair, reviewed and judged" {
  play(() => {
    (chair, (deputy, _), maryam) = (plan_tonight(), invited("deputy", :chair), member("maryam"))
    siti = observer_at(jakarta, "siti")
    wait_until("11:40")
    from_before = publishing(chair)
    send_report(siti, jakarta, seen_at("18:30"))
    unread = "Nothing was published. A sighting has arrived from Jakarta that you haven't read."
    expect chair.send(from_before) fails e and e.message == unread

    // It isn't enough that it's on their screen, or that another chair has read it.
    mark_as_read(deputy, report_id(jakarta))
    expect chair.send(publishing(chair)) fails e and e.message == unread
    mark_as_read(chair, report_id(jakarta))
    expect chair.send(publishing(chair)) fails e and e.message.contains("hasn't been reviewed")
    give_review(maryam, report_id(jakarta))
    expect chair.send(publishing(chair)) fails e
      and e.message == "Nothing was published. The sighting from Jakarta has no verdict."
    give_verdict(deputy, report_id(jakarta))
    expect published().is_empty()

    // The ruling is the chair's, even against the reviews.
    chair.send(publishing(chair, :thirty_days))
    expect published() == [:thirty_days]
  })
}

test "a withdrawn sighting has to be read, but needs no review or verdict" {
  play(() => {
    (chair, maryam) = (plan_tonight(), member("maryam"))
    wait_until("11:40")
    maryam.send(Server.reports.relay(tonight, jakarta, "Siti", seen_at("18:30"), ""))
    maryam.send(Server.reports.withdraw(report_id(jakarta)))
    expect chair.send(publishing(chair)) fails e and e.message.contains("you haven't read")
    mark_as_read(chair, report_id(jakarta))
    chair.send(publishing(chair))
  })
}

test "publishing is refused if the evidence has changed since the chair saw it" {
  play(() => {
    (chair, maryam) = (plan_tonight(), member("maryam"))
    (siti, bilal) = (observer_at(jakarta, "siti"), observer_at(lagos, "bilal"))
    wait_until("18:40")
    send_report(siti, jakarta, seen_at("18:30"))
    review_and_judge(chair, report_id(jakarta))
    from_before = publishing(chair, :month_begins)
    match each("withdrawal", "review", "verdict", "report") {
      "withdrawal" => siti.send(Server.reports.withdraw(report_id(jakarta)))
      "review" => give_review(maryam, report_id(jakarta), :reject)
      "verdict" => give_verdict(chair, report_id(jakarta), :witness_not_reached)
      else => send_report(bilal, lagos, :clear)
    }

    expect chair.send(from_before) fails e and e.message.contains("have just changed")
    chair.send(publishing(chair))
  })
}

test "the chair has to say that they aren't waiting, until every site has finished" {
  play(() => {
    chair = plan_tonight()
    wait_until("02:49")
    for site_id in 1..=3 {
      expect chair.send(publishing(chair, is_not_waiting: false)) fails e
        and e.field == "is_not_waiting"
      chair.send(Server.reports.relay(tonight, site_id, "Ali", :clear, ""))
    }

    // Los Angeles has reported, but has a minute left to look.
    expect chair.send(publishing(chair, is_not_waiting: false)) fails e
      and e.field == "is_not_waiting"
    wait(1m)
    chair.send(publishing(chair, is_not_waiting: false))
  })
}

test "a ruling against the verdicts has to be confirmed, which is separate from not waiting" {
  play(() => {
    (chair, siti) = (plan_tonight(), observer_at(jakarta, "siti"))
    wait_until("11:40")
    (verdict, expected): (Verdict?, Ruling) =
      each((none, :thirty_days), (:not_visible, :thirty_days), (:accepted, :month_begins))
    if verdict is some(found) {
      send_report(siti, jakarta, seen_at("18:30"))
      review_and_judge(chair, report_id(jakarta), found)
    }

    against: Ruling = if expected is :month_begins { :thirty_days } else { :month_begins }
    expect chair.send(publishing(chair, against, is_meant: false)) fails e and e.field == "is_meant"
    expect chair.send(publishing(chair, against, is_not_waiting: false)) fails e
      and e.field == "is_not_waiting"
    expect published().is_empty()
    chair.send(publishing(chair, expected, is_meant: false))
    expect chair.send(publishing(chair, against, is_meant: false)) fails e and e.field == "is_meant"
    chair.send(publishing(chair, against))
    expect published() == [against, expected]
  })
}

test "an evening that's far ahead, or has no viewing times, can't be decided" {
  play(() => {
    (chair, ahead, past) = (plan_tonight(), days_later(700), days_later(-1))
    for date in [ahead, past] { chair.send(Server.evenings.plan(date, shawwal)) }
    set_times(chair, jakarta, "18:10", "18:50", ahead)
    wait_until(each("09:01", "18:30", "08:59"))
    expect chair.send(publishing(chair, date: ahead)) fails e
      and e.message.contains("No site has begun")
    expect chair.send(publishing(chair, date: past)) fails e
      and e.message.contains("no viewing times")
    expect chair.send(Server.evenings.list()).all(evening => evening.ruling is none)
  })
}

test "nobody but the chair publishes, and neither agreement nor time does it for them" {
  play(() => {
    (chair, maryam, siti) = (plan_tonight(), member("maryam"), observer_at(jakarta, "siti"))
    wait_until("11:40")
    send_report(siti, jakarta, seen_at("18:30"))
    for reviewer in [copy chair, copy maryam] { give_review(reviewer, report_id(jakarta)) }
    give_verdict(chair, report_id(jakarta))
    for other in [maryam, siti] {
      expect other.send(publishing(chair)) fails e and e.kind is :forbidden
    }

    expect anonymous().send(publishing(chair)) fails e and e.kind is :signed_out
    wait(96h)
    expect published().is_empty()
  })
}

test "a decision opens the reports to observers, and a later sighting is kept for a correction" {
  play(() => {
    (chair, siti, bilal) =
      (plan_tonight(), observer_at(jakarta, "siti"), observer_at(lagos, "bilal"))
    wait_until("18:30")
    send_report(siti, jakarta, :cloud)
    chair.send(publishing(chair))
    expect statuses_for(bilal) == [some(:cloud), some(:watching), some(:to_come)]

    send_report(bilal, lagos, seen_at("19:25"))
    expect statuses_for(anonymous()) == [some(:cloud), some(:watching), some(:to_come)]
    expect chair.send(publishing(chair)) fails e and e.message.contains("from Lagos")
    review_and_judge(chair, report_id(lagos))
    chair.send(publishing(chair, :month_begins))
    expect published() == [:month_begins, :thirty_days]
    expect statuses_for(anonymous())[1] is some(:accepted)
    expect anonymous().send(Server.board.on(tonight)).reports.is_empty()

    for_siti = siti.send(Server.board.on(tonight)).reports
    expect for_siti.map(report => (report.decisions_before, report.reviews.size))
      == [(1, 0), (0, 0)]
  })
}

test "when a sighting races two chairs, it either stops both or is marked as late" {
  play(() => {
    (chair, (deputy, _), siti) =
      (plan_tonight(), invited("deputy", :chair), observer_at(jakarta, "siti"))
    wait_until("11:40")
    (people, call) = ([chair, deputy, siti], publishing(chair))
    sighting = Server.reports.submit(tonight, jakarta, seen_at("18:30"), "")
    simulate(only: [], () => {
      replies =
        tasks.map_index(3, i => people[i].post_call(if i < 2 { copy call } else { copy sighting }))
      count = replies[..2].count(reply => reply.status() < 300)
      expect count <= 1 and published().size == count
      expect people[0].send(Server.board.on(tonight)).reports[0].decisions_before == count
    })
  })
}

test "when a withdrawal races the chair, it either stops them or raises the alert" {
  play(() => {
    (chair, siti) = (plan_tonight(), observer_at(jakarta, "siti"))
    wait_until("11:40")
    send_report(siti, jakarta, seen_at("18:30"))
    review_and_judge(chair, report_id(jakarta))
    people = [copy chair, siti]
    racing = [publishing(chair, :month_begins), Server.reports.withdraw(report_id(jakarta))]
    simulate(only: [], () => {
      replies = tasks.map_index(2, i => people[i].post_call(racing[i]))
      shown = people[0].send(Server.board.on(tonight)).reports[0]
      expect shown.withdrawn_by == "siti"
      expect shown.undermines_decision == (replies[0].status() < 300)
    })
  })
}

test "a decision is published once, even if the server crashes or its disk fails" {
  play(() => {
    chair = plan_tonight().with_header("idempotency-key", "the-decision")
    wait_until("08:00")  // One fault puts the clock back, and Jakarta still has to have begun.
    call = publishing(chair)
    _ = simulate(() => chair.post_call(call))
    chair.send(call)
    expect published() == [:thirty_days]
  })
}

// ## Through the page

test "the chair reads a sighting and publishes, with nothing chosen for them" with test_tabs {
  play(() => {
    (chair, maryam, siti) = (plan_tonight(), member("maryam"), observer_at(jakarta, "siti"))
    wait_until("18:30")
    send_report(siti, jakarta, seen_at("18:30"))
    maryam.send(Server.reports.relay(tonight, lagos, "Musa", :cloud, ""))
    expect maryam.open_tab("/evenings/2027-03-01/decision")
      .is_visible("Only the chair can do that.")
    tab = chair.open_tab("/")
    expect tab.is_visible("1 sighting is waiting for review.")
    give_review(maryam, report_id(jakarta))
    give_verdict(chair, report_id(jakarta))
    tab.click("Record the decision")
    expect tab.count(css("input:checked")) == 0
    expect tab.texts(css(".checks li")) == [
      "You have 1 sighting to read.",
      "No sighting is waiting for review.",
      "No sighting is waiting for a verdict.",
    ]
    expect tab.texts(css(".unfinished li"))
      == ["Lagos: cloud, but could still see it", "Los Angeles: sun not set"]

    fill_in_decision(tab, "Shawwal begins after this evening")
    press_publish(tab)
    expect tab.has_text(css("form"), "that you haven't read")
    tab.click("I've read siti's sighting")
    press_publish(tab)
    expect tab.is_visible("May it be a blessed month.") and published() == [:month_begins]
  })
}

test "the decision's screen says that no site has begun, and publishing waits until one has"
    with test_tabs {
  play(() => {
    chair = plan_tonight()
    wait_until("11:09")
    tab = chair.open_tab("/evenings/2027-03-01/decision")
    reason = "No site has begun its viewing time, so the decision can't be published yet."
    was_told = tab.is_visible(reason)
    fill_in_decision(tab, "Ramadan completes thirty days")
    press_publish(tab)
    expect published().is_empty()
    expect was_told and tab.has_text(css("form"), reason)
    set_times(chair, lagos, "19:05", "19:50")

    wait_until("11:10")
    expect becomes_true(5s, () => tab.count(css(".too-soon")) == 0)
    press_publish(tab)
    expect published() == [:thirty_days]
  })
}

test "a sighting that appears while the chair is confirming stops them, however often they press"
    with test_tabs {
  play(() => {
    (chair, maryam, siti) = (plan_tonight(), member("maryam"), observer_at(jakarta, "siti"))
    wait_until("11:40")
    tab = chair.open_tab("/evenings/2027-03-01/decision")
    fill_in_decision(tab, "Ramadan completes thirty days")
    tab.click("Publish")
    send_report(siti, jakarta, seen_at("18:30"))
    give_review(maryam, report_id(jakarta))
    wait(3s)
    tab.click("Publish it")
    press_publish(tab)
    expect published().is_empty() and tab.has_text(css("form"), "that you haven't read")
    expect tab.value("Statement for visitors") == "May it be a blessed month."
  })
}

test "a sighting that overtakes the chair's slow request stops it" with test_tabs {
  play(() => {
    (chair, siti) = (plan_tonight(), observer_at(jakarta, "siti"))
    wait_until("11:40")
    tab = chair.open_tab("/evenings/2027-03-01/decision")
    fill_in_decision(tab, "Ramadan completes thirty days")
    tab.set_network(:late_request(2s))
    press_publish(tab)
    send_report(siti, jakarta, seen_at("18:30"))
    expect becomes_true(10s, () => tab.has_text(css("form"), "that you haven't read"))
    expect published().is_empty()
  })
}

test "a decision whose reply is lost isn't published again as a correction" with test_tabs {
  play(() => {
    chair = plan_tonight()
    wait_until("11:10")
    tab = chair.open_tab("/evenings/2027-03-01/decision")
    fill_in_decision(tab, "Ramadan completes thirty days")
    tab.set_network(:lost_reply(1))
    press_publish(tab)
    wait(45s)
    expect published() == [:thirty_days] and tab.address() == "/evenings/2027-03-01"
  })
}

test "the chair reviews and judges a sighting on the decision's screen, and publishes at once"
    with test_tabs {
  play(() => {
    (chair, siti) = (plan_tonight(), observer_at(jakarta, "siti"))
    wait_until("11:40")
    send_report(siti, jakarta, seen_at("18:30"))
    tab = chair.open_tab("/evenings/2027-03-01/decision")
    expect tab.texts(css(".checks li"))[1] == "1 sighting is waiting for review."
    tab.click("Review siti's sighting")
    tab.click("I accept it")
    tab.click("Save review")
    expect tab.texts(css(".checks li"))[0] == "You've read every sighting."
    expect tab.texts(css(".checks li"))[2] == "1 sighting is waiting for a verdict."
    tab.click("Verdict on siti's sighting")
    tab.click("Accepted")
    tab.click("Save verdict")
    fill_in_decision(tab, "Shawwal begins after this evening")
    press_publish(tab)
    expect published() == [:month_begins]
  })
}

test "a withdrawal leaves no accepted sighting, so it's the other ruling that has to be confirmed"
    with test_tabs {
  play(() => {
    (chair, siti, dewi) =
      (plan_jakarta(), observer_at(jakarta, "siti"), observer_at(jakarta, "dewi"))
    wait_until("11:55")
    for witness in [siti, copy dewi] { send_report(witness, jakarta, seen_at("18:30")) }
    for number in 1..=2 { give_review(chair, report_id(jakarta, number)) }
    dewis = report_id(jakarta, 2)
    give_verdict(chair, report_id(jakarta), :not_corroborated)
    expect statuses_for(chair) == [some(:sighting)]
    give_verdict(chair, dewis, :accepted)
    expect statuses_for(chair) == [some(:accepted)]
    expect chair.send(publishing(chair, :thirty_days, is_meant: false)) fails e
      and e.message.contains("despite an accepted sighting")

    tab = chair.open_tab("/evenings/2027-03-01/decision")
    tab.type("Statement for visitors", "So decided.")
    tab.click("Shawwal begins after this evening")
    expect tab.count(css(".against")) == 0
    tab.click("Ramadan completes thirty days")
    expect tab.is_visible("This ruling completes thirty days despite an accepted sighting.")
    tab.click("The committee means this ruling")

    dewi.send(Server.reports.withdraw(dewis))
    expect statuses_for(chair) == [some(:not_accepted)]
    expect chair.send(Server.questions.ask(dewis, "Why?")) fails e
      and e.message.contains("withdrawn")
    expect give_verdict(chair, dewis, :not_visible) fails e and e.message.contains("withdrawn")
    expect chair.send(publishing(chair, :month_begins, is_meant: false)) fails e
      and e.message.contains("with no accepted sighting")

    // The tick was for the other ruling, so it doesn't carry over.
    expect becomes_true(5s, () => tab.count(css(".against")) == 0)
    tab.click("Shawwal begins after this evening")
    expect tab.is_visible("This ruling begins the month with no accepted sighting.")
    is_reloaded = each(false, true)
    if is_reloaded {
      wait(2s)
      tab.reload()
      tab.click("Shawwal begins after this evening")
      tab.type("Statement for visitors", "So decided.")
    }

    tab.click("Publish")
    expect not tab.is_visible("Publish it") and published().is_empty()
    tab.click("The committee means this ruling")
    if not is_reloaded {
      press_publish(tab)
      expect published().is_empty() and tab.has_text(css("form"), "changed")
    }

    press_publish(tab)
    expect published() == [:month_begins]
    expect findings(tab)
      == ["No sighting was accepted.", "Jakarta: 1 sighting not accepted (Not corroborated)"]
  })
}

test "the chair corrects a decision, and a visitor reads when each was recorded" with test_tabs {
  play(() => {
    chair = plan_tonight()
    wait_until("11:45")
    chair.send(publishing(chair, :thirty_days))
    wait_until("12:30")
    tab = chair.open_tab("/")
    tab.click("Correct the decision")
    expect tab.texts(css(".alert")) == [
      "The chair has already published a decision. "
        + "The first day of Shawwal 1448 is Wednesday, March 3, 2027. "
        + "A correction takes its place, and both stay on the record.",
    ]
    fill_in_decision(tab, "Shawwal begins after this evening")
    tab.click("The committee means this ruling")
    press_publish(tab)
    expect published() == [:month_begins, :thirty_days]

    visitor = anonymous().open_tab("/")
    expect visitor.is_visible("The corrected decision for the evening of March 1, 2027")
    expect visitor.texts(css(".signature")) == ["Recorded by The chair, Mar 1, 2027, 12:30 PM"]
    expect visitor.texts(css(".earlier h2, .earlier > div > :is(strong, .muted)")) == [
      "Published earlier, and since corrected",
      "The first day of Shawwal 1448 is Wednesday, March 3, 2027",
      "Recorded by The chair, Mar 1, 2027, 11:45 AM",
    ]
  })
}

test "a reload keeps the chair's ruling, statement and confirmation" with test_tabs {
  play(() => {
    chair = plan_tonight()
    wait_until("11:40")
    tab = chair.open_tab("/evenings/2027-03-01/decision")
    fill_in_decision(tab, "Shawwal begins after this evening")
    tab.click("The committee means this ruling")
    wait(2s)
    tab.reload()
    expect tab.is_checked("Shawwal begins after this evening")
    expect tab.value("Statement for visitors") == "May it be a blessed month."
    expect tab.is_checked("The committee means this ruling")
  })
}
