// What people see in a scene, and the forms that several scenes fill in.
import test_tabs { BrowserTab, css }
import server/scenarios { TestClient, anonymous }
import ../share/site_status { Status }
import ./actions { report_id }
import ./board
import ./committee { jakarta, tonight }
import ./questions { ShownQuestion }
import ./records { Ruling, Verdict }
import ./reports { ReportId }

// ## What the server sends

// Those of Jakarta, Lagos and Los Angeles, as this person is sent them.
pub fn statuses_for(client: TestClient) -> List<Status?> {
  client.send(Server.board.on(tonight)).sites.map(site => site.status)
}

pub fn verdict_for(reader: TestClient, id: ReportId = report_id(jakarta)) -> Verdict? {
  reader.send(Server.board.on(id.date)).reports.first_where(report => report.id == id)?.verdict
}

// Those on Jakarta's first report.
pub fn questions_for(reader: TestClient) -> List<ShownQuestion> {
  shown = reader.send(Server.board.on(tonight)).reports
  shown.first_where(report => report.id == report_id(jakarta))?.questions else []
}

pub fn answers_for(reader: TestClient) -> List<Int> {
  questions_for(reader).filter(it => it.answer is not none).map(it => it.number)
}

pub fn published() -> List<Ruling> {
  anonymous().send(Server.board.on(tonight)).decisions.map(decision => decision.ruling)
}

// ## What the page shows

pub fn statuses(tab: BrowserTab) -> List<Text> { tab.texts(css(".timeline .badge")) }

// The counts of sightings that are accepted, claimed and not accepted, and then of clear skies,
// cloud, overdue, watching and still to come.
pub fn tally(tab: BrowserTab) -> Text { tab.texts(css(".tally .count")).join(" ") }

pub fn headline(tab: BrowserTab) -> Text { tab.texts(css(".headline")).join(" ") }

pub fn findings(tab: BrowserTab, within: Str = ".sky") -> List<Text> {
  tab.texts(css("{within} .findings p, {within} .findings li"))
}

// The newest evening is first.
pub fn reports_column(tab: BrowserTab) -> List<Text> { tab.texts(css("tbody td:nth-child(4)")) }

// What the Reports column says of the only evening.
pub fn turnout_for(reader: TestClient) -> Text {
  tab = reader.open_tab("/evenings")
  [shown] = reports_column(tab) else panic("one evening is planned")
  tab.close()
  shown
}

// ## Forms

pub fn sign_in_by_form(tab: BrowserTab, name: Str, password: Str) {
  tab.type("Email", "{name}@example.com")
  tab.type("Password", password)
  tab.click(css("button", text: "Sign in"))
}

pub fn fill_in_decision(tab: BrowserTab, ruling: Str) {
  tab.click(ruling)
  tab.type("Statement for visitors", "May it be a blessed month.")
  tab.click("Publish without waiting for them")
}

pub fn press_publish(tab: BrowserTab) {
  tab.click("Publish")
  tab.click("Publish it")
}
