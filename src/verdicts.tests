import tasks
import test_tabs { css }
import server/scenarios { TestClient, anonymous, becomes_true, wait }
import ./actions {
  give_review, give_verdict, publishing, report_id, review_and_judge, seen_at, send_report,
}
import ./board
import ./committee {
  invited, jakarta, member, observer_at, plan_jakarta, plan_tonight, tonight, wait_until,
}
import ./main { play }
import ./screens { fill_in_decision, headline, published, statuses, tally, verdict_for }

with scenarios

test "only a chair records a verdict, on a sighting that stands and has a review" {
  play(() => {
    (chair, maryam, siti) = (plan_tonight(), member("maryam"), observer_at(jakarta, "siti"))
    wait_until("11:20")
    id = report_id(jakarta)
    expect give_verdict(chair, id) fails e and e.kind is :not_found
    chair.send(Server.reports.relay(tonight, jakarta, "Adi", seen_at("18:20"), ""))
    expect give_verdict(chair, id) fails e and e.message.contains("has to be reviewed")
    give_review(maryam, id, :reject)
    for other in [copy maryam, copy siti] {
      expect give_verdict(other, id) fails e and e.kind is :forbidden
    }

    // The chair entered it, and the only review is against it.
    give_verdict(chair, id, :accepted)
    expect verdict_for(maryam) is some(:accepted) and verdict_for(siti) is none
    expect chair.send(Server.board.on(tonight)).reports[0].needs_reading

    chair.send(Server.reports.withdraw(id))
    expect give_verdict(chair, id, :not_visible) fails e and e.message.contains("withdrawn")
    send_report(siti, jakarta, :cloud)
    expect give_verdict(chair, report_id(jakarta, 2)) fails e and e.kind is :not_found
  })
}

test "when two chairs record different verdicts at once, one is kept and the other is told" {
  play(() => {
    (chairs, siti) = ([plan_tonight(), invited("deputy", :chair).0], observer_at(jakarta, "siti"))
    wait_until("11:20")
    send_report(siti, jakarta, seen_at("18:20"))
    give_review(chairs[0], report_id(jakarta))
    simulate(only: [], () => {
      were_taken = tasks.map_index(2, i => {
        change = Edit.of(none, some(Verdict.all[i]))
        chairs[i].post_call(Server.verdicts.record(report_id(jakarta), change)).status() < 300
      })

      expect were_taken[0] != were_taken[1]
      expect verdict_for(chairs[0]) == Verdict.all[if were_taken[0] { 0 } else { 1 }]
    })
  })
}

test "when a change of verdict races the chair, it either stops them or is left unpublished" {
  play(() => {
    (chair, deputy, siti) =
      (plan_tonight(), invited("deputy", :chair).0, observer_at(jakarta, "siti"))
    wait_until("11:20")
    send_report(siti, jakarta, seen_at("18:20"))
    review_and_judge(chair, report_id(jakarta))
    call = publishing(chair, :month_begins)
    change =
      Server.verdicts.record(report_id(jakarta), Edit.of(some(:accepted), some(:not_visible)))
    simulate(only: [], () => {
      replies = tasks.map_index(2, i => if i == 0 {
        chair.post_call(call)
      } else {
        deputy.post_call(change)
      })

      expected: Verdict? = if replies[0].status() < 300 { :accepted } else { none }
      expect verdict_for(siti) == expected and verdict_for(chair) is some(:not_visible)
    })
  })
}

// ## Through the page

test "the chair records a verdict with nothing chosen for them, and changes it" with test_tabs {
  play(() => {
    (chair, maryam, siti) = (plan_tonight(), member("maryam"), observer_at(jakarta, "siti"))
    wait_until("11:20")
    send_report(siti, jakarta, seen_at("18:20"))
    expect not chair.open_tab("/").is_visible("Record the verdict")
    give_review(maryam, report_id(jakarta))
    for (reader, is_told) in [(maryam, true), (siti, false)] {
      other = reader.open_tab("/")
      expect other.is_visible("No verdict yet") == is_told
      expect not other.is_visible("Record the verdict")
    }

    tab = chair.open_tab("/")
    tab.click("Verdict on siti's sighting")
    expect tab.count(css("input:checked")) == 0
    expect tab.texts(css("dialog .choice")) == [
      "Accepted",
      "Not accepted (Not visible there at that time)",
      "Not accepted (Description didn't fit)",
      "Not accepted (Not corroborated)",
      "Not accepted (Witness not reached)",
    ]
    tab.click("Save verdict")
    expect tab.has_text(css("dialog"), "Choose the committee's verdict.")
    tab.click("Not accepted (Description didn't fit)")
    tab.click("Save verdict")
    expect tab.texts(css(".verdicts p")) == ["Verdict: Not accepted (Description didn't fit)"]
    expect not tab.is_visible("No verdict yet")

    tab.click("Verdict on siti's sighting")
    tab.click("Accepted")
    tab.click("Save verdict")
    expect tab.texts(css(".verdicts p")) == ["Verdict: Accepted"]
  })
}

test "a verdict that a second chair changes stops the first, whether or not their screen has it yet"
    with test_tabs {
  play(() => {
    (chair, deputy, siti) =
      (plan_tonight(), invited("deputy", :chair).0, observer_at(jakarta, "siti"))
    wait_until("11:20")
    send_report(siti, jakarta, seen_at("18:20"))
    review_and_judge(chair, report_id(jakarta))
    (tab, from_before) =
      (chair.open_tab("/evenings/2027-03-01/decision"), publishing(chair, :month_begins))
    fill_in_decision(tab, "Shawwal begins after this evening")
    tab.click("Publish")

    give_verdict(deputy, report_id(jakarta), :witness_not_reached)
    wait(each(0s, 3s))
    tab.click("Publish it")
    expect tab.has_text(css("form"), "changed")
    expect chair.send(from_before) fails e and e.message.contains("verdicts have just changed")
    expect published().is_empty()
  })
}

test "once a verdict differs from the published one, the committee's card shows both"
    with test_tabs {
  play(() => {
    (chair, siti) = (plan_tonight(), observer_at(jakarta, "siti"))
    wait_until("11:20")
    send_report(siti, jakarta, seen_at("18:20"))
    review_and_judge(chair, report_id(jakarta), :did_not_fit)
    expect verdict_lines(siti).is_empty()
    chair.send(publishing(chair))
    not_accepted: List<Text> = ["Verdict: Not accepted (Description didn't fit)"]
    expect verdict_lines(chair) == not_accepted and verdict_lines(siti) == not_accepted

    give_verdict(chair, report_id(jakarta), :accepted)
    expect verdict_lines(chair)
      == ["Verdict: Accepted", "Published as: Not accepted (Description didn't fit)"]
    expect verdict_lines(siti) == not_accepted
    chair.send(publishing(chair, :month_begins))
    for reader in [chair, siti] { expect verdict_lines(reader) == ["Verdict: Accepted"] }
  })
}

fn verdict_lines(reader: TestClient) -> List<Text> {
  reader.open_tab("/").texts(css(".verdicts p"))
}

// ## The board

test "a site whose sighting isn't accepted is waited for, until its viewing time ends"
    with test_tabs {
  play(() => {
    (chair, siti, dewi) =
      (plan_jakarta(), observer_at(jakarta, "siti"), observer_at(jakarta, "dewi"))
    wait_until("11:20")
    send_report(siti, jakarta, seen_at("18:20"))
    give_review(chair, report_id(jakarta), :reject)
    for_siti = siti.send(Server.board.on(tonight))
    give_verdict(chair, report_id(jakarta), :did_not_fit)

    office = chair.open_tab("/")
    expect statuses(office) == ["Sighting not accepted"] and tally(office) == "0 0 1 0 0 0 0 0"
    expect headline(office)
      == "Every site has reported, but 1 could still see the crescent. "
        + "The last site is Jakarta, which has until 12:05 PM to report. That's in 45m."
    expect office.texts(css(".timing")) == ["Could still see it until 11:50 AM"]
    expect chair.open_tab("/evenings/2027-03-01/decision").texts(css(".unfinished li"))
      == ["Jakarta: sighting not accepted, but could still see it"]
    expect siti.send(Server.board.on(tonight)) == for_siti
    expect statuses(siti.open_tab("/")) == ["Sighting claimed"]

    wait_until("11:45")
    send_report(dewi, jakarta, :clear)
    expect becomes_true(5s, () => office.is_visible("dewi, received 11:45 AM"))
    expect statuses(office) == ["Sighting not accepted"]
    wait_until("11:49")
    expect chair.send(publishing(chair, is_not_waiting: false)) fails e
      and e.field == "is_not_waiting"
    wait_until("11:50")
    chair.send(publishing(chair, is_not_waiting: false, is_meant: false))
    expect statuses(anonymous().open_tab("/")) == ["Sighting not accepted"]
  })
}

test "a site's sighting only gets the green tone once it's accepted" with test_tabs {
  play(() => {
    (chair, siti) = (plan_jakarta(), observer_at(jakarta, "siti"))
    wait_until("11:20")
    send_report(siti, jakarta, seen_at("18:20"))
    give_review(chair, report_id(jakarta))
    tab = chair.open_tab("/")
    verdicts: List<Verdict?> = [none, :not_visible, :accepted]
    for verdict in verdicts {
      if verdict is some(found) { give_verdict(chair, report_id(jakarta), found) }
      tab.reload()
      expect (tab.count(css(".timeline .tone-accepted")) > 0) == (verdict is some(:accepted))
    }
  })
}
