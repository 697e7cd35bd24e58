// Text that's written from right to left, among the app's English.
import calls { Seen }
import test_tabs { BrowserTab, css }
import server/scenarios { TestClient, anonymous }
import ./committee { jakarta, plan_tonight, wait_until }
import ./decisions { Wording }
import ./evenings { tonight }
import ./main { play }
import ./people { observer_at }
import ./records { Statement }
import ./reports { report_id, seen_at, send_report }
import ./reviews { give_review }
import ./sites { edit_site }
import ./verdicts { give_verdict }

with scenarios

fn announce(chair: TestClient, statement: Statement) {
  seen = Seen.of(chair.send(Server.decisions.papers(tonight)).evidence)
  wording = Wording { ruling: :month_begins, statement, is_not_waiting: true }
  chair.send(Server.decisions.publish(tonight, seen, wording))
}

test "an Arabic site's name comes before its count, and each statement runs its own way"
    with test_tabs {
  play(() => {
    chair = plan_tonight()
    observers = [observer_at(jakarta, "siti"), observer_at(jakarta, "adi")]
    edit_site(chair, jakarta, site => { site.name = "مكة المكرمة" })
    wait_until("11:45")
    for i, observer in observers {
      send_report(observer, jakarta, seen_at("18:30"))
      give_review(chair, report_id(jakarta, i + 1))
      give_verdict(chair, report_id(jakarta, i + 1))
    }

    (english, arabic) =
      ("It was seen at مكة المكرمة.", "ثبتت رؤية هلال شوال في Jakarta مساء اليوم.")
    for statement in [english, arabic] { announce(chair, statement) }
    tab = anonymous().open_tab("/")
    expect tab.texts(css(".sky .findings li")) == ["مكة المكرمة: 2 sightings accepted"]

    // The name begins the line, and its colon is on its right.
    line = tab.bounding_box(css(".sky .findings li"))
    with_colon = tab.bounding_box(css(".sky .findings li strong"))
    expect with_colon.x == line.x
    name = tab.bounding_box(css(".sky .findings li :dir(rtl)"))
    expect name.x == line.x and name.width < with_colon.width

    expect tab.texts(css(".statement:dir(rtl)")) == [arabic]
    expect tab.texts(css(".statement:dir(ltr)")) == [english]
  })
}
