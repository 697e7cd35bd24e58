// What people do in a scene, by the calls that their page would make. Each fails if it's refused.
import calls { Edit, ExportCall, Seen }
import time { Date, TimeOfDay }
import server/scenarios { TestClient }
import ./account
import ./committee { id_of, jakarta, tonight }
import ./decisions { Wording }
import ./people { Post }
import ./questions
import ./records {
  Finding, Message, Note, Opinion, Ruling, Sighting, SiteId, SiteName, Statement, UserName, Verdict,
}
import ./reports { ReportId }
import ./reviews { ReviewDetails }
import ./screens { verdict_for }
import ./sites { SiteDetails }
import ./verdicts
import ./viewings { Schedule, SiteTimes }

// ## Planning

pub fn add_site(member: TestClient, name: SiteName, zone: Str) -> SiteId {
  member.send(Server.sites.add(SiteDetails { name, zone }))
}

pub fn edit_site(member: TestClient, id: SiteId, make_edit: fn(edit SiteDetails)) {
  saved = copy member.send(Server.sites.list())[id - 1].details
  var edited = copy saved
  make_edit(edit edited)
  _ = member.send(Server.sites.update(id, Edit.of(saved, edited)))
}

pub fn set_zone(member: TestClient, site_id: SiteId, name: Str) {
  edit_site(member, site_id, site => { site.zone = name })
}

// A blank time is none.
pub fn set_times(
  member: TestClient,
  site_id: SiteId,
  starts: Str,
  ends: Str,
  date: Date = tonight,
) {
  seen = member.send(Server.viewings.plan(date)).schedule
  times = SiteTimes { site_id, starts: TimeOfDay.parse(starts), ends: TimeOfDay.parse(ends) }
  rows = seen.rows.map(row => if row.site_id == site_id { copy times } else { copy row })
  _ = member.send(Server.viewings.save(date, Edit.of(seen, Schedule { rows })))
}

// For generated times. Viewing begins between noon and 3 in the morning, and lasts up to six hours.
pub type MinutesAfterNoon = Int where 0 <= it < 900
pub type ViewingMinutes = Int where 1 <= it <= 360

// ## People

pub fn change_name(client: TestClient, name: UserName) {
  _ = client.send(Server.account.rename(Edit.of(client.send(Server.account.my_name()), name)))
}

pub fn post_observers(chair: TestClient, site_id: SiteId, names: [Text]) {
  for i, name in names {
    chair.send(Server.people.invite(name, "{site_id}-{i}@example.com", :observer, site_id))
  }
}

// A site of none leaves them with no post.
pub fn move_from_jakarta(chair: TestClient, name: Str, site_id: SiteId?) {
  change = Edit.of(Post { site_id: jakarta }, Post { site_id })
  _ = chair.send(Server.people.post(id_of(chair, name), change))
}

// ## Reports

pub fn seen_at(clock: Str) -> Finding {
  :seen(Sighting { at: TimeOfDay.parse(clock) else never, aid: :naked_eye })
}

pub fn report_id(site_id: SiteId, number: Int = 1) -> ReportId {
  ReportId { date: tonight, site_id, number }
}

pub fn send_report(observer: TestClient, site_id: SiteId, finding: Finding, note: Note = "") {
  observer.send(Server.reports.submit(tonight, site_id, finding, note))
}

// ## Hearing a sighting

pub fn give_review(
  reviewer: TestClient,
  id: ReportId,
  opinion: Opinion = :accept,
  answers: List<Int> = [],
) {
  _ = reviewer.send(Server.reviews.give(id, answers, Edit.of(none, some(ReviewDetails {
    opinion,
    reason: "",
  }))))
}

pub fn mark_as_read(reader: TestClient, id: ReportId, answers: List<Int> = []) {
  reader.send(Server.reviews.mark_read(id, Seen.of(answers)))
}

pub fn give_verdict(chair: TestClient, id: ReportId, verdict: Verdict = :accepted) {
  _ = chair.send(Server.verdicts.record(id, Edit.of(verdict_for(chair, id), some(verdict))))
}

// The chair accepts it in a review, which marks it as read, and then records this verdict.
pub fn review_and_judge(chair: TestClient, id: ReportId, verdict: Verdict = :accepted) {
  give_review(chair, id)
  give_verdict(chair, id, verdict)
}

// These two are about Jakarta's first report.

pub fn put_question(asker: TestClient, text: Message = "How high was it?") {
  asker.send(Server.questions.ask(report_id(jakarta), text))
}

pub fn give_answer(witness: TestClient, number: Int = 1, text: Message = "Two fingers up") {
  witness.send(Server.questions.answer(report_id(jakarta), number, text))
}

// ## Deciding

// The call that the chair's screen would make, from what it shows now.
pub fn publishing(
  chair: TestClient,
  ruling: Ruling = :thirty_days,
  is_not_waiting: Bool = true,
  is_meant: Bool = true,
  date: Date = tonight,
  statement: Statement = "So decided.",
) -> ExportCall<()> {
  seen = Seen.of(chair.send(Server.decisions.papers(date)).evidence)
  Server.decisions.publish(date, seen, Wording { ruling, statement, is_not_waiting, is_meant })
}
