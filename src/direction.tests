// Text that's written from right to left, among the app's English.
import calls { Edit }
import test_tabs { BrowserTab, css }
import server/scenarios { TestClient, anonymous }
import ./actions {
  change_name, edit_site, give_answer, give_review, give_verdict, mark_as_read, publishing,
  put_question, report_id, review_and_judge, seen_at, send_report, set_times,
}
import ./committee {
  jakarta, lagos, los_angeles, member, observer_at, plan_tonight, tonight, wait_until,
}
import ./main { play }
import ./questions
import ./reports
import ./reviews { ReviewDetails }

with scenarios

test "an Arabic site's name comes before its count, and each statement runs its own way"
    with test_tabs {
  play(() => {
    chair = plan_tonight()
    observers = [observer_at(jakarta, "siti"), observer_at(jakarta, "adi")]
    edit_site(chair, jakarta, site => { site.name = "مكة المكرمة" })
    wait_until("11:45")
    for i, observer in observers {
      send_report(observer, jakarta, seen_at("18:30"))
      review_and_judge(chair, report_id(jakarta, i + 1))
    }

    (english, arabic) =
      ("It was seen at مكة المكرمة.", "ثبتت رؤية هلال شوال في Jakarta مساء اليوم.")
    for statement in [english, arabic] {
      chair.send(publishing(chair, :month_begins, is_meant: false, statement: statement))
    }

    tab = anonymous().open_tab("/")
    expect tab.texts(css(".sky .findings li")) == ["مكة المكرمة: 2 sightings accepted"]

    // The name begins the line, and its colon is on its right.
    line = tab.bounding_box(css(".sky .findings li"))
    with_colon = tab.bounding_box(css(".sky .findings li strong"))
    expect with_colon.x == line.x
    name = tab.bounding_box(css(".sky .findings li :dir(rtl)"))
    expect name.x == line.x and name.width < with_colon.width

    expect tab.texts(css(".statement:dir(rtl)")) == [arabic]
    expect tab.texts(css(".statement:dir(ltr)")) == [english]
  })
}

// ## Every screen

// All that people have typed in the scenes below. Each begins with this letter, which is found
// nowhere else.
const mark = "ق"

table Typed  | text: Str {
  chair      | "قاسم 1"
  member     | "قمر 2"
  observer   | "قدير 3"
  silent     | "قصي 4"
  caller     | "قيس 5"
  east       | "قطر 6"
  middle     | "قم 7"
  west       | "قنا 8"
  note       | "قبل الغروب."
  question   | "قل أين؟"
  answer     | "قرب Jakarta."
  reason     | "قوي."
  old_reason | "قليل."
  statement  | "قررت اللجنة."
}

// Each must be alone in an element that takes its direction from its text, or in plain text,
// between Unicode's isolating marks. Returns those that are shown.
fn check_directions(tab: BrowserTab) -> List<Typed> {
  shown = tab.texts(css("body"))[0]
  alone = tab.texts(css("bdi, [dir=auto]:not(input, textarea)"))
  for typed in Typed.all {
    bare = shown.replace("\u{2068}{typed.text}\u{2069}", "")
    expect (typed, times_in(bare, typed.text)) == (typed, alone.count(it => it == typed.text))
  }

  expect tab.count(css("option", showing: mark))
    == tab.count(css("option", showing: "\u{2068}{mark}"))
  free_text = "textarea, input:is(:not([type]), [type=text]):not([inputmode], [role=combobox])"
  expect tab.count(css(":is({free_text}):not([dir=auto])")) == 0
  Typed.all.filter(typed => shown.contains(typed.text))
}

fn times_in(text: Str, part: Str) -> Int { (text.size - text.replace(part, "").size) / part.size }

// Checks a screen, and then what each of these runs of presses opens.
fn tour(client: TestClient, address: Str, presses: [List<Text>] = []) -> List<Typed> {
  tab = client.open_tab(address)
  var found = check_directions(tab)
  for run in presses {
    for target in run { tab.click(target) }
    found.append(check_directions(tab))
    tab.press("escape")
  }

  tab.close()
  found
}

// Returns the chair, a member and an observer, who all have Arabic names, as the sites do.
fn arabic_committee() -> (TestClient, TestClient, TestClient) {
  (chair, maryam, siti) = (plan_tonight(), member("maryam"), observer_at(jakarta, "siti"))
  for (client, typed) in [
    (copy chair, Typed.chair),
    (copy maryam, Typed.member),
    (copy siti, Typed.observer),
    (observer_at(lagos, "bilal"), Typed.silent),
  ] {
    change_name(client, typed.text)
  }

  for (site_id, typed) in [
    (jakarta, Typed.east),
    (lagos, Typed.middle),
    (los_angeles, Typed.west),
  ] {
    edit_site(chair, site_id, site => { site.name = typed.text })
  }

  wait_until("19:30")
  (chair, maryam, siti)
}

test "on every screen and in every form, what people type runs its own way, apart from the rest"
    with test_tabs {
  set_time_limit(3m)
  play(() => {
    (chair, maryam, siti) = arabic_committee()
    var found = tour(siti, "/")
    send_report(siti, jakarta, :cloud, note: Typed.note.text)
    siti.send(Server.reports.withdraw(report_id(jakarta)))
    send_report(siti, jakarta, seen_at("18:30"), note: Typed.note.text)
    maryam.send(Server.reports.relay(tonight, jakarta, Typed.caller.text, seen_at("18:30"), ""))
    (sent, phoned_in) = (report_id(jakarta, 2), report_id(jakarta, 3))
    for id in [sent, sent, phoned_in] { maryam.send(Server.questions.ask(id, Typed.question.text)) }
    siti.send(Server.questions.answer(sent, 1, Typed.answer.text))
    first = ReviewDetails { opinion: :accept, reason: Typed.old_reason.text }
    _ = chair.send(Server.reviews.give(sent, [1], Edit.of(none, some(copy first))))
    give_review(chair, phoned_in)
    for id in [sent, phoned_in] { give_verdict(chair, id) }
    edit_site(chair, los_angeles, site => { site.is_retired = true })

    (caller, observer) = (Typed.caller.text, Typed.observer.text)
    found += tour(siti, "/") + tour(chair, "/account") + tour(chair, "/evenings")
    found += tour(chair, "/evenings/2027-03-01/plan") + tour(chair, "/evenings/2027-03-01/decision")
    found += tour(chair, "/sites", [["Add a site"], ["Edit {Typed.east.text}"]])
    found += tour(chair, "/people", [
      ["Invite someone"],
      ["Actions for {observer}", "Post to a site"],
      ["Actions for {observer}", "Make chair"],
    ])
    found += tour(chair, "/", [
      ["Enter a phoned-in report"],
      ["Review {caller}'s sighting"],
      ["Question {caller}'s sighting"],
      ["Verdict on {caller}'s sighting"],
      ["Enter the answer to question 1 for {caller}"],
    ])

    for _ in 0..2 {
      chair.send(publishing(chair, :month_begins, is_meant: false, statement: Typed.statement.text))
    }

    second = ReviewDetails { opinion: :accept, reason: Typed.reason.text }
    _ = chair.send(Server.reviews.give(sent, [1], Edit.of(some(first), some(second))))
    maryam.send(Server.reports.withdraw(phoned_in))
    for reader in [copy chair, siti, anonymous()] { found += tour(reader, "/") }
    found += tour(chair, "/evenings/2027-03-01/decision")
    expect Typed.all.all(typed => found.has(typed))
  })
}

test "a refusal sets a site's Arabic name apart from its own words" {
  play(() => {
    (chair, maryam, siti) = arabic_committee()
    (name, id) = ("\u{2068}{Typed.east.text}\u{2069}", report_id(jakarta))
    send_report(siti, jakarta, seen_at("18:30"))
    expect set_times(chair, jakarta, "", "") fails e and e.message.contains("{name} has reported")
    expect chair.send(publishing(chair)) fails e
      and e.message.contains("A sighting has arrived from {name} that")
    mark_as_read(chair, id)
    expect chair.send(publishing(chair)) fails e and e.message.contains("{name} hasn't been")
    give_review(maryam, id)
    expect chair.send(publishing(chair)) fails e and e.message.contains("{name} has no verdict")
    put_question(maryam)
    give_answer(siti)
    expect chair.send(publishing(chair)) fails e
      and e.message.contains("An answer has arrived from {name} that")
  })
}

test "a form that quotes someone else's change sets it apart" with test_tabs {
  play(() => {
    chair = plan_tonight()
    tab = chair.open_tab("/sites")
    tab.click("Edit Jakarta")
    tab.type("Name", "Bogor")
    edit_site(chair, jakarta, site => { site.name = Typed.east.text })
    wait_until("09:05")
    tab.click("Save")
    expect tab.has_text(css("dialog"), "This changed to “\u{2068}{Typed.east.text}\u{2069}” while")
  })
}
