import calls { Seen }
import tasks
import test_tabs { css }
import server/scenarios { TestClient, becomes_true, kill, start, wait }
import ./actions {
  give_answer, give_review, give_verdict, mark_as_read, move_from_jakarta, publishing, put_question,
  report_id, seen_at, send_report,
}
import ./committee {
  id_of, invited, jakarta, lagos, member, observer_at, plan_tonight, tonight, wait_until,
}
import ./main { play }
import ./people
import ./reviews
import ./screens { answers_for, fill_in_decision, press_publish, published, questions_for }

with scenarios

// A call can't be built with text that its type refuses, so this goes round that.
fn post_text(sender: TestClient, route: Str, number: Str, text: Str) -> Int {
  id = `{"date":"2027-03-01","site_id":3,"number":1}`
  sender.post("/_calls/questions/{route}", "\{\"id\":{id},{number}\"text\":\"{text}\"}").status()
}

test "a member asks, and only the witness answers, once, even after moving site" {
  play(() => {
    (chair, maryam) = (plan_tonight(), member("maryam"))
    (siti, dewi) = (observer_at(jakarta, "siti"), observer_at(jakarta, "dewi"))
    wait_until("11:20")
    send_report(siti, jakarta, seen_at("18:20"))
    put_question(maryam, "Which way did the horns point?")
    expect questions_for(siti).map(it => (it.text[..], it.asked_by))
      == [("Which way did the horns point?", none)]
    expect questions_for(chair)[0].asked_by == "maryam" and questions_for(dewi).is_empty()

    for observer in [copy dewi, copy siti] {
      expect put_question(observer) fails e and e.kind is :forbidden
    }

    expect give_answer(dewi) fails e and e.kind is :not_found
    expect give_answer(maryam) fails e and e.kind is :forbidden
    expect give_answer(siti, 2) fails e and e.kind is :not_found

    move_from_jakarta(chair, "siti", lagos)
    give_answer(siti, 1, "Up and to the left")
    expect give_answer(siti) fails e and e.message == "That question has already been answered."
    kill()
    start([])
    for reader in [siti, chair] {
      expect questions_for(reader)[0].answer is some(given)
        and (given.text[..], given.written_by[..]) == ("Up and to the left", "siti")
    }
  })
}

test "a question or an answer has up to 1,000 characters, and isn't blank" {
  play(() => {
    (chair, siti) = (plan_tonight(), observer_at(jakarta, "siti"))
    wait_until("11:20")
    send_report(siti, jakarta, seen_at("18:20"))
    for (sender, route, number) in [(copy chair, "ask", ""), (siti, "answer", `"number":1,`)] {
      for text in ["", " \u{a0}", "ق".repeat(1_001)] {
        expect post_text(sender, route, number, text) == 400
      }

      expect post_text(sender, route, number, "ق".repeat(1_000)) < 300
    }

    expect questions_for(chair).map(it => it.answer?.text.char_count()) == [some(1_000)]
  })
}

test "any member enters the answer for a phoned-in sighting, and no observer does or reads it" {
  play(() => {
    (chair, maryam, noor) = (plan_tonight(), member("maryam"), member("noor"))
    siti = observer_at(jakarta, "siti")
    wait_until("11:20")
    noor.send(Server.reports.relay(tonight, jakarta, "siti", seen_at("18:20"), ""))
    put_question(maryam)
    chair.send(Server.people.set_role(id_of(chair, "noor"), :observer))
    for observer in [siti, noor] {
      expect give_answer(observer) fails e and e.kind is :not_found
      expect questions_for(observer).is_empty()
    }

    give_answer(maryam)
    expect questions_for(chair)[0].answer?.written_by == "maryam"
  })
}

test "only a sighting that stands takes a question or an answer, and those stay on the record" {
  play(() => {
    (chair, siti) = (plan_tonight(), observer_at(jakarta, "siti"))
    wait_until("11:20")
    expect put_question(chair) fails e and e.kind is :not_found
    if each(false, true) { chair.send(publishing(chair)) }
    send_report(siti, jakarta, seen_at("18:20"))
    put_question(chair)
    siti.send(Server.reports.withdraw(report_id(jakarta)))
    expect put_question(chair) fails e and e.message == "That sighting has been withdrawn."
    expect give_answer(siti) fails e and e.message == "That sighting has been withdrawn."
    expect questions_for(chair).size == 1 and questions_for(siti).size == 1

    send_report(siti, jakarta, :cloud)
    expect chair.send(Server.questions.ask(report_id(jakarta, 2), "Why?")) fails e
      and e.kind is :not_found
  })
}

test "when two members each ask and answer at once, both questions are kept, and one answer" {
  play(() => {
    members = [plan_tonight(), member("maryam")]
    wait_until("11:20")
    members[0].send(Server.reports.relay(tonight, jakarta, "Adi", seen_at("18:20"), ""))
    answers: List<Message> = ["Left", "Right"]
    simulate(only: [], () => {
      were_taken = tasks.map_index(2, i => {
        _ = members[i].post_call(Server.questions.ask(report_id(jakarta), "Which way?"))
        members[i].post_call(Server.questions.answer(report_id(jakarta), 1, answers[i])).status()
          < 300
      })

      expect were_taken[0] != were_taken[1]
      kept = if were_taken[0] { "Left" } else { "Right" }
      expect questions_for(members[0]).map(it => it.answer?.text else "") == [kept, ""]
    })
  })
}

// ## Reading the answers

const unread = "Nothing was published. An answer has arrived from Jakarta that you haven't read."

// Returns the chair and Siti, whose sighting is ready for a decision and has three questions.
fn with_three_questions() -> (TestClient, TestClient) {
  (chair, maryam, siti) = (plan_tonight(), member("maryam"), observer_at(jakarta, "siti"))
  wait_until("11:20")
  send_report(siti, jakarta, seen_at("18:20"))
  give_review(maryam, report_id(jakarta))
  mark_as_read(chair, report_id(jakarta))
  give_verdict(chair, report_id(jakarta))
  texts: List<Message> = ["How high?", "How long?", "Who else saw it?"]
  for text in texts { put_question(maryam, text) }
  (chair, siti)
}

test "a mark as read, or a review, covers only the answers that were shown, and only for that chair" {
  play(() => {
    ((chair, siti), (deputy, _)) = (with_three_questions(), invited("deputy", :chair))
    mark_as_read(deputy, report_id(jakarta))
    give_answer(siti, 3)
    expect chair.send(publishing(chair, :month_begins)) fails e and e.message == unread

    shown = answers_for(chair)
    give_answer(siti, 1)
    if each(false, true) {
      give_review(chair, report_id(jakarta), answers: shown)
    } else {
      mark_as_read(chair, report_id(jakarta), answers: shown)
    }

    expect questions_for(chair).map(it => it.answer?.needs_reading)
      == [some(true), none, some(false)]
    expect chair.send(publishing(chair, :month_begins)) fails e and e.message == unread
    mark_as_read(chair, report_id(jakarta), answers: [1, 3])
    expect deputy.send(publishing(deputy, :month_begins)) fails e and e.message == unread
    chair.send(publishing(chair, :month_begins))

    give_answer(siti, 2)
    expect chair.send(publishing(chair, :month_begins)) fails e and e.message == unread
  })
}

test "an answer can't be marked as read before it comes, and has to be read though it's withdrawn" {
  play(() => {
    (chair, siti) = with_three_questions()
    for number in [0, 1, 4] {
      expect mark_as_read(chair, report_id(jakarta), answers: [number]) fails e
        and e.kind is :not_found
      expect give_review(chair, report_id(jakarta), answers: [number]) fails e
        and e.kind is :not_found
    }

    give_answer(siti)
    siti.send(Server.reports.withdraw(report_id(jakarta)))
    expect chair.send(publishing(chair)) fails e and e.message == unread
    mark_as_read(chair, report_id(jakarta), answers: [1])
    chair.send(publishing(chair))
  })
}

test "when an answer races the chair's mark and decision, it's left unread" {
  play(() => {
    (chair, siti) = with_three_questions()
    marking = Server.reviews.mark_read(report_id(jakarta), Seen.of([]))
    racing = [
      publishing(chair, :month_begins),
      marking,
      Server.questions.answer(report_id(jakarta), 1, "Low"),
    ]
    people = [copy chair, chair, siti]
    simulate(only: [], () => {
      replies = tasks.map_index(3, i => people[i].post_call(racing[i]))
      expect replies[0].status() < 300 or replies[0].text_at("message") == unread
      expect replies[1].status() < 300 and replies[2].status() < 300
      expect questions_for(people[0])[0].answer?.needs_reading == true
    })
  })
}

// ## Through the page

test "a member asks from the card, and the witness answers at the top of her board" with test_tabs {
  play(() => {
    (chair, maryam) = (plan_tonight(), member("maryam"))
    (siti, dewi) = (observer_at(jakarta, "siti"), observer_at(jakarta, "dewi"))
    wait_until("11:20")
    send_report(siti, jakarta, seen_at("18:20"))
    (office, hillside, neighbor) = (maryam.open_tab("/"), siti.open_tab("/"), dewi.open_tab("/"))
    office.click("Question siti's sighting")
    office.type("Your question", "Which way did the horns point?")
    office.click("Send question")
    expect becomes_true(5s, () => hillside.is_visible("Which way did the horns point?"))
    expect hillside.texts(css(".questions small")) == ["Asked by the committee at 11:20 AM"]
    expect not hillside.received_text().contains("maryam")
    expect not hillside.is_visible("Ask a question") and not office.is_visible("Enter the answer")
    expect office.count(css(".waiting")) == 0

    move_from_jakarta(chair, "siti", lagos)
    wait_until("11:25")
    hillside.type("Your answer to question 1", " ")
    hillside.click("Send answer to question 1")
    expect questions_for(chair)[0].answer is none
    hillside.type("Your answer to question 1", "Up and to the left")
    hillside.click("Send answer to question 1")
    expect hillside.count(css(".waiting")) == 0 and hillside.is_visible("Up and to the left")
    expect becomes_true(5s, () => office.is_visible("Up and to the left"))
    expect office.texts(css(".questions small"))
      == ["Asked by maryam at 11:20 AM", "Answered by siti at 11:25 AM"]
    expect not neighbor.received_text().contains("horns point")
    expect not neighbor.received_text().contains("to the left")
  })
}

test "a member enters a caller's answer, and the card says who did" with test_tabs {
  play(() => {
    (chair, maryam) = (plan_tonight(), member("maryam"))
    wait_until("11:20")
    chair.send(Server.reports.relay(tonight, jakarta, "Adi", seen_at("18:20"), ""))
    for _ in 0..2 { put_question(chair) }
    tab = maryam.open_tab("/")
    expect tab.count(css(".waiting")) == 0
    tab.click("Enter the answer to question 2 for Adi")
    tab.type("Their answer", "Just over the sea")
    tab.click("Save answer")
    expect questions_for(chair).map(it => it.answer?.text else "") == ["", "Just over the sea"]
    expect tab.is_visible("Answer entered by maryam at 11:20 AM")
  })
}

test "a question whose reply is lost isn't asked twice" with test_tabs {
  play(() => {
    (chair, siti) = (plan_tonight(), observer_at(jakarta, "siti"))
    wait_until("11:20")
    send_report(siti, jakarta, seen_at("18:20"))
    tab = chair.open_tab("/")
    tab.click("Question siti's sighting")
    tab.type("Your question", "How high was it?")
    tab.set_network(:lost_reply(1))
    tab.click("Send question")
    wait(45s)
    expect questions_for(chair).size == 1 and tab.count(css("dialog")) == 0
  })
}

test "an answer that comes just before the chair's mark still stops them, and a question doesn't"
    with test_tabs {
  play(() => {
    (chair, siti) = with_three_questions()
    tab = chair.open_tab("/")
    expect tab.count(css("main > .alert")) == 0
    give_answer(siti, 1, "A hand's width")
    expect becomes_true(5s, () => tab.is_visible("You have 1 answer to read."))
    wait(1s)
    tab.click("Record the decision")
    fill_in_decision(tab, "Shawwal begins after this evening")
    press_publish(tab)
    expect tab.has_text(css("form"), unread) and tab.is_visible("A hand's width")

    match each("overtakes the press", "appears just before it", "appears behind a review") {
      "overtakes the press" => {
        tab.set_network(:late_request(2s))
        tab.click("I've read siti's sighting")
        give_answer(siti, 2)
        wait(5s)
        tab.set_network(:ok)
      }
      "appears just before it" => {
        give_answer(siti, 2)
        wait(3s)
        tab.click("I've read siti's sighting")
      }
      else => {
        tab.click("Review siti's sighting")
        give_answer(siti, 2)
        wait(3s)
        tab.click("I accept it")
        tab.click("Save review")
        expect questions_for(chair)[1].answer?.needs_reading == true

        // The answer is new to the card, so the first press only tells them of it.
        tab.click("I've read siti's sighting")
        expect tab.has_text(css("body"), "this has changed since you opened it")
      }
    }

    expect chair.send(publishing(chair, :month_begins)) fails e and e.message == unread
    expect tab.texts(css(".checks li"))[0] == "You have 1 sighting to read."
    tab.click("I've read siti's sighting")
    expect tab.texts(css(".unanswered li")) == ["siti at Jakarta: Who else saw it?"]
    press_publish(tab)
    expect published() == [:month_begins]
  })
}
