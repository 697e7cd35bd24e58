// What earlier releases saved still opens, and counts as it did. The samples are in old_data/.
import test_tabs { css }
import server/scenarios { anonymous, kill, start, wait, write_file }
import ./actions {
  change_name, edit_site, give_answer, give_review, give_verdict, publishing, report_id, set_times,
  set_zone,
}
import ./board
import ./committee { days_later, jakarta, member, shawwal, signed_in, tonight }
import ./decisions
import ./evenings
import ./main { play }
import ./people
import ./reports
import ./screens { reports_column, statuses, statuses_for, tally, turnout_for }
import ./sites

with scenarios

fn restart_on(files: [(Str, [u8])]) {
  kill()

  // Every scene's calls have the same idempotency keys, so the saved ones have to expire first.
  wait(72h)
  for (name, bytes) in files { write_file("data/{name}", bytes) }
  start([])
}

// ## Decisions from months ahead, and an early clear sky

// A scene saved this, on the release whose types are in saved/0002. After `plan_tonight`:
// - The chair decided the evenings 200 and 700 days ahead. Only the first has a site, Jakarta.
// - Siti reported a clear sky at 18:11 in Jakarta.
// - In Lagos, Musa's sighting was withdrawn before tonight's decision, and Bilal's after it.
const early_decisions = embed "old_data/early_decisions/"

test "an early clear sky still counts, and a decision from months ahead can be corrected" {
  play(() => {
    restart_on(early_decisions)
    chair = signed_in("chair")
    for client in [copy chair, anonymous()] { expect statuses_for(client)[0] is some(:clear) }
    for date in [days_later(200), days_later(700)] {
      expect anonymous().send(Server.board.on(date)).decisions.size == 1
      expect chair.send(Server.decisions.papers(date)).why_too_soon is none
      chair.send(publishing(chair, :month_begins, date: date))
      expect anonymous().send(Server.board.on(date)).decisions.map(decision => decision.ruling)
        == [:month_begins, :thirty_days]
    }
  })
}

test "the list counts an earlier release's reports, and none for a decision from months ahead"
    with test_tabs {
  play(() => {
    restart_on(early_decisions)

    // Bilal's sighting stood at the decision, and has been withdrawn since.
    for (reader, tonights) in [
      (signed_in("chair"), "1 of 3 sites reported"),
      (anonymous(), "2 of 3 sites reported"),
    ] {
      expect reports_column(reader.open_tab("/evenings"))
        == ["No sites yet", "1 site planned", tonights]
    }
  })
}

test "an earlier release's withdrawal raises the alert only if it came after the decision" {
  play(() => {
    restart_on(early_decisions)
    chair = signed_in("chair")
    shown = chair.send(Server.board.on(tonight)).reports
    expect shown.map(report => (report.witness[..], report.undermines_decision))
      == [("bilal", true), ("Musa", false), ("siti", false)]
    chair.send(publishing(chair))
    expect not chair.send(Server.board.on(tonight)).reports.any(it => it.undermines_decision)
  })
}

test "an evening that an earlier release decided follows a rename until it's corrected" {
  play(() => {
    restart_on(early_decisions)
    chair = signed_in("chair")
    edit_site(chair, jakarta, site => { site.name = "Bandung" })
    expect anonymous().send(Server.board.on(tonight)).sites[0].name == "Bandung"
    chair.send(publishing(chair))
    edit_site(chair, jakarta, site => { site.name = "Bogor" })
    expect anonymous().send(Server.board.on(tonight)).sites[0].name == "Bandung"
  })
}

// ## A decision from before there were verdicts

// A scene saved this, on the release whose types are in saved/0004. Only Jakarta is observing. Siti
// saw the crescent at 18:20, Maryam reviewed that, and the chair read it and began the month.
const before_verdicts = embed "old_data/before_verdicts/"

test "a decision from before verdicts reads as it did, and correcting it takes them"
    with test_tabs {
  play(() => {
    restart_on(before_verdicts)
    chair = signed_in("chair")
    for (reader, counts) in [
      (anonymous(), "1 0 0 0 0 0"),
      (signed_in("siti"), "1 0 0 0 0 0"),
      (copy chair, "0 1 0 0 0 0 0 0"),
    ] {
      tab = reader.open_tab("/")
      expect statuses(tab) == ["Sighting claimed"] and tab.count(css(".findings")) == 0
      expect tally(tab) == counts
      expect turnout_for(reader) == "1 of 1 site reported"
    }

    sighting = copy chair.send(Server.board.on(tonight)).reports[0]
    expect not sighting.needs_reading
    expect chair.send(publishing(chair)) fails e and e.message.contains("has no verdict")
    give_verdict(chair, sighting.id, :not_corroborated)
    chair.send(publishing(chair))
    visitor = anonymous().open_tab("/")
    expect statuses(visitor) == ["Sighting not accepted"]
    expect visitor.texts(css(".sky .findings li"))
      == ["Jakarta: 1 sighting not accepted (Not corroborated)"]
    expect visitor.has_text(css(".earlier"), "Tuesday, March 2")
    expect visitor.count(css(".earlier .findings")) == 0
  })
}

// ## Names that now match, or look blank

// A scene saved this, on a release that let alike and blank names through. Only Jakarta is
// observing.
// - The member ibrahim is called İbrahim Yıldız. At Jakarta, the observer namesake is called
//   İbrahim YILDIZ, and the observer unnamed is called U+3164.
// - Sites 4 to 6 are called Diyarbakır, DİYARBAKIR and U+2800.
// - The namesake sent a sighting, whose one question is U+200F. The chair then entered another, for
//   İBRAHİM YILDIZ.
const alike_names = embed "old_data/alike_names/"

test "saved names that now match are kept, and don't stop those people or sites being edited" {
  play(() => {
    restart_on(alike_names)
    (chair, namesake) = (signed_in("chair"), signed_in("namesake"))
    change_name(namesake, "İbrahim YILDIZ")
    expect change_name(namesake, "İbrahim Yıldız") fails e and e.message.contains("has that name")
    expect chair.send(Server.people.list()).count(it => it.name.starts_with("İbrahim Y")) == 2

    set_zone(chair, 4, "Europe/Istanbul")
    edit_site(chair, 5, site => { site.is_retired = true })
    expect chair.send(Server.sites.list())[3..5].map(site => site.details.name[..])
      == ["Diyarbakır", "DİYARBAKIR"]
  })
}

test "a member can't review a saved sighting whose witness's name now matches his" {
  play(() => {
    restart_on(alike_names)
    (ibrahim, noor) = (signed_in("ibrahim"), member("noor"))
    for number in 1..=2 {
      expect give_review(ibrahim, report_id(jakarta, number)) fails e and e.kind is :forbidden
      expect give_review(noor, report_id(jakarta, number)) succeeds
    }
  })
}

test "saved text that looks blank stays, and doesn't stop anything else" {
  play(() => {
    restart_on(alike_names)
    (chair, date) = (signed_in("chair"), days_later(3))
    edit_site(chair, 6, site => { site.is_retired = true })
    expect chair.send(Server.sites.list())[5].details.name == "\u{2800}"
    give_answer(signed_in("namesake"))
    asked = chair.send(Server.board.on(tonight)).reports.flat_map(report => report.questions)
    expect asked.map(question => question.text[..]) == ["\u{200f}"]

    chair.send(Server.evenings.plan(date, shawwal))
    set_times(chair, jakarta, "15:00", "18:50", date)
    signed_in("unnamed").send(Server.reports.submit(date, jakarta, :cloud, ""))
    expect chair.send(Server.board.on(date)).reports[0].witness == "\u{3164}"
  })
}
