import calls
import test_tabs { css }
import server/scenarios { TestClient }
import ./actions {
  add_site, change_name, edit_site, give_answer, publishing, put_question, report_id,
  review_and_judge, seen_at, send_report,
}
import ./committee { jakarta, observer_at, plan_tonight, tonight, wait_until }
import ./main { play }
import ./people
import ./reports

// Each place where a blank is refused.
type Entry =
  | own_name
  | invitation
  | new_site
  | renamed_site
  | witness
  | question
  | answer
  | statement

// Returns the chair and Siti, whose sighting has a question and is ready for a decision.
fn begin_hearing() -> (TestClient, TestClient) {
  (chair, siti) = (plan_tonight(), observer_at(jakarta, "siti"))
  wait_until("11:45")
  send_report(siti, jakarta, seen_at("18:30"))
  review_and_judge(chair, report_id(jakarta))
  put_question(chair)
  (chair, siti)
}

fn enter(chair: TestClient, siti: TestClient, entry: Entry, text: Str) {
  match entry {
    :own_name => change_name(siti, text)
    :invitation => chair.send(Server.people.invite(text, "bob@example.com", :observer))
    :new_site => _ = add_site(chair, text, "UTC")
    :renamed_site => edit_site(chair, jakarta, site => { site.name = text })
    :witness => chair.send(Server.reports.relay(tonight, jakarta, text, :cloud, ""))
    :question => put_question(chair, text)
    :answer => give_answer(siti, 1, text)
    :statement => chair.send(publishing(chair, :month_begins, is_meant: false, statement: text))
  }
}

const refusal = "That looks blank. Enter something that can be read."

test "text in which nothing shows is refused, and Arabic that ends in a direction mark isn't"
    with scenarios {
  play(() => {
    ((chair, siti), entry) = (begin_hearing(), each(Entry.all))
    for text in ["\u{3164}", "\u{200f}", "\u{2800}", " \u{200b}\n\u{2800}\u{1}"] {
      expect enter(chair, siti, entry, text) fails e and e.message == refusal
    }

    expect enter(chair, siti, entry, "عمر\u{200f}") succeeds
  })
}

test "a form says why a name that looks blank is refused" with scenarios, test_tabs {
  play(() => {
    tab = plan_tonight().open_tab("/account")
    tab.type("Your name", "\u{3164}")
    tab.click("Save name")
    expect tab.has_text(css("main"), refusal)
  })
}
