import test_tabs { css }
import server/scenarios
import ./actions {
  change_name, give_review, mark_as_read, publishing, report_id, review_and_judge, seen_at,
  send_report,
}
import ./board
import ./committee { invited, jakarta, member, observer_at, plan_tonight, tonight, wait_until }
import ./main { play }
import ./people
import ./records { UserName }
import ./screens { statuses }

with scenarios

test "members review a sighting, and one that's rejected doesn't become a clear sky"
    with test_tabs {
  play(() => {
    (chair, maryam, siti) = (plan_tonight(), member("maryam"), observer_at(jakarta, "siti"))
    wait_until("11:40")
    send_report(siti, jakarta, seen_at("18:30"))
    tab = maryam.open_tab("/")
    expect tab.is_visible("Not reviewed yet") and not tab.is_visible("I've read this")
    tab.click("Review siti's sighting")
    tab.click("Save review")
    expect tab.has_text(css("dialog"), "Choose what you make of it.")
    tab.click("I'm not sure")
    tab.click("Save review")
    expect tab.texts(css(".reviews .status")) == ["maryam isn't sure"]
    expect not tab.is_visible("Not reviewed yet")

    give_review(chair, report_id(jakarta), :reject)
    tab.click("Review siti's sighting")
    tab.click("I reject it")
    tab.type("Your reasons", "It was probably Venus.")
    tab.click("Save review")
    expect tab.texts(css(".reviews .status")).sorted()
      == ["The chair rejects it", "maryam rejects it"]
    expect tab.is_visible("It was probably Venus.") and statuses(tab)[0] == "Sighting claimed"
    expect siti.send(Server.board.on(tonight)).reports[0].reviews.is_empty()
  })
}

test "a review that's changed after the decision leaves the old one on the record" with test_tabs {
  play(() => {
    (chair, siti) = (plan_tonight(), observer_at(jakarta, "siti"))
    wait_until("11:40")
    send_report(siti, jakarta, seen_at("18:30"))
    review_and_judge(chair, report_id(jakarta))
    chair.send(publishing(chair, :month_begins))

    wait_until("12:30")
    tab = chair.open_tab("/")
    for _ in 0..2 {
      tab.click("Review siti's sighting")
      tab.click("I reject it")
      tab.click("Save review")
    }

    expect tab.texts(css(".reviews .status")) == ["The chair rejects it"]
    expect tab.texts(css(".reviews small")) == ["Until Mar 1, 2027, 12:30 PM: I accept it."]
  })
}

test "a witness can't review their own sighting, even once they're on the committee" {
  play(() => {
    (chair, (siti, siti_id)) = (plan_tonight(), invited("siti", :observer, jakarta))
    wait_until("11:40")
    send_report(siti, jakarta, seen_at("18:30"))
    expect give_review(siti, report_id(jakarta)) fails e and e.kind is :forbidden
    chair.send(Server.people.set_role(siti_id, :member))
    expect give_review(siti, report_id(jakarta)) fails e
      and e.message == "You can't review your own sighting, so another member has to."
    expect not siti.send(Server.board.on(tonight)).reports[0].may_review
  })
}

test "whoever enters a phoned-in sighting can't review it, whatever they call the witness" {
  play(() => {
    (chair, maryam) = (plan_tonight(), member("maryam"))
    wait_until("11:40")
    (witness, refusal): (UserName, Str) = each(
      ("Maryam", "You can't review your own sighting, so another member has to."),
      ("Umm Yusuf", "You entered this sighting, so another member has to review it."),
    )
    maryam.send(Server.reports.relay(tonight, jakarta, witness, seen_at("18:30"), ""))
    expect give_review(maryam, report_id(jakarta)) fails e and e.message == refusal
    expect not maryam.send(Server.board.on(tonight)).reports[0].may_review

    mark_as_read(chair, report_id(jakarta))
    expect chair.send(publishing(chair)) fails e and e.message.contains("hasn't been reviewed")
    review_and_judge(chair, report_id(jakarta))
    chair.send(publishing(chair))
  })
}

test "a witness who phoned can't review their sighting, though they change their name or join later" {
  play(() => {
    (chair, maryam) = (plan_tonight(), member("maryam"))
    wait_until("11:40")
    chair.send(Server.reports.relay(tonight, jakarta, "Maryam", seen_at("18:30"), ""))
    chair.send(Server.reports.relay(tonight, jakarta, "Musa", seen_at("18:31"), ""))
    change_name(maryam, "Umm Yusuf")
    musa = member("musa")
    own = "You can't review your own sighting, so another member has to."
    expect give_review(maryam, report_id(jakarta, 1)) fails e and e.message == own
    expect give_review(musa, report_id(jakarta, 2)) fails e and e.message == own
    give_review(maryam, report_id(jakarta, 2))
    give_review(musa, report_id(jakarta, 1))
  })
}

test "a member can't review a sighting in his name, though its capitals are Turkish" {
  play(() => {
    (chair, ibrahim) = (plan_tonight(), member("ibrahim"))
    change_name(ibrahim, "İbrahim Yıldız")
    wait_until("11:45")
    witnesses: List<UserName> = [
      "İBRAHİM YILDIZ", "İbrahim YILDIZ", "Ibrahim Yildiz", "İbrahim Yılmaz",
    ]
    for witness in witnesses {
      chair.send(Server.reports.relay(tonight, jakarta, witness, seen_at("18:30"), ""))
    }

    for number in 1..=3 {
      expect give_review(ibrahim, report_id(jakarta, number)) fails e
        and e.message == "You can't review your own sighting, so another member has to."
    }

    expect give_review(ibrahim, report_id(jakarta, 4)) succeeds
  })
}

test "only a sighting that has arrived can be read, and only one that stands can be reviewed" {
  play(() => {
    (chair, maryam, siti) = (plan_tonight(), member("maryam"), observer_at(jakarta, "siti"))
    wait_until("11:40")
    expect mark_as_read(chair, report_id(jakarta)) fails e and e.kind is :not_found
    send_report(siti, jakarta, seen_at("18:30"))
    expect mark_as_read(maryam, report_id(jakarta)) fails e and e.kind is :forbidden
    siti.send(Server.reports.withdraw(report_id(jakarta)))
    send_report(siti, jakarta, :cloud)
    expect give_review(maryam, report_id(jakarta)) fails e and e.message.contains("withdrawn")
    expect give_review(maryam, report_id(jakarta, 2)) fails e and e.kind is :not_found
  })
}

test "the card of a sighting that someone entered says that another member has to review it"
    with test_tabs {
  play(() => {
    (chair, maryam) = (plan_tonight(), member("maryam"))
    wait_until("11:45")
    (clerk, address) = each((maryam, "/"), (chair, "/evenings/2027-03-01/decision"))
    clerk.send(Server.reports.relay(tonight, jakarta, "Adi", seen_at("18:30"), ""))
    expect clerk.open_tab(address)
      .has_text(css(".sighting"), "You entered this sighting, so another member has to review it.")
  })
}

type Tie = no_tie | witnessed_it | entered_it | is_named | was_named
type Stage = waiting | reviewed | withdrawn

test "a sighting that needs a review offers each member the button or the reason, and no observer"
    with test_tabs {
  set_time_limit(3m)
  play(() => {
    (chair, noor, adi) = (plan_tonight(), member("noor"), observer_at(jakarta, "adi"))
    (siti, siti_id) = invited("siti", :observer, jakarta)
    wait_until("11:45")
    (tie, stage) = (each(Tie.all), each(Stage.all))
    if tie is :witnessed_it { send_report(siti, jakarta, seen_at("18:30")) }
    chair.send(Server.people.set_role(siti_id, :member))
    sender = if tie is :witnessed_it | :entered_it { siti } else { chair }
    if tie is not :witnessed_it {
      witness: UserName = if tie is :is_named | :was_named { "Siti" } else { "Ali" }
      sender.send(Server.reports.relay(tonight, jakarta, witness, seen_at("18:30"), ""))
    }

    if tie is :was_named { change_name(siti, "Umm Yusuf") }
    match stage {
      :waiting => {}
      :reviewed => give_review(noor, report_id(jakarta))
      :withdrawn => sender.send(Server.reports.withdraw(report_id(jakarta)))
    }

    tab = siti.open_tab("/")
    expect tab.has_text(css(".sighting"), "another member has to")
      == (stage is :waiting and tie is not :no_tie)
    expect tab.texts(css(".sighting button")).has("Review")
      == (stage is not :withdrawn and tie is :no_tie)
    expect not adi.open_tab("/").has_text(css(".sighting"), "another member has to")
  })
}
