// What has to be done about an evening's sightings before a chair can publish.
import calls
import time { Date }
import server/backend { Staff, User }
import ../share/direction { isolated }
import ./access
import ./announcements
import ./hearing
import ./records { QuestionKey, ReportKey, SiteId, Verdict }
import ./state { State }

type Gap = unread_sighting | unread_answer | no_review | no_verdict

// Refuses with the first gap that it finds, looking for them in that order.
pub fn check(db: State, staff: Staff, chair_id: Str, date: Date) {
  claim if succeeds {
    hearing.has_heard_sightings(db, chair_id, date) and hearing.has_read_answers(db, chair_id, date)
  }

  chair = access.as_chair(staff)
  reported = access.report_rows(db, staff).keys_in(:under(date))
  if reported.first_where(key => is_unread(db, chair, chair_id, key)) is some(key) {
    fail refusal(db, date, key.1, :unread_sighting)
  }

  asked = access.question_keys(db, staff, date)
  if asked.first_where(key => is_answer_unread(db, chair, chair_id, key)) is some(key) {
    fail refusal(db, date, key.1, :unread_answer)
  }

  standing = standing_sightings(db, staff, date)
  if standing.first_where(key => access.review_keys(db, chair, key).is_empty()) is some(key) {
    fail refusal(db, date, key.1, :no_review)
  }

  if standing.first_where(key => access.verdict(db, chair, key) is none) is some(key) {
    fail refusal(db, date, key.1, :no_verdict)
  }
}

fn refusal(db: State, date: Date, site_id: SiteId, gap: Gap) -> calls.CallError {
  site = isolated(announcements.site_name(db, date, site_id))
  reason = match gap {
    :unread_sighting => "A sighting has arrived from {site} that you haven't read."
    :unread_answer => "An answer has arrived from {site} that you haven't read."
    :no_review => "The sighting from {site} hasn't been reviewed."
    :no_verdict => "The sighting from {site} has no verdict."
  }

  calls.invalid("Nothing was published. {reason}")
}

// These two are true of a row that can't be opened, so that one could never be passed over.

fn is_unread(db: State, chair: User, chair_id: Str, key: ReportKey) -> Bool {
  report = access.report(db, chair, key) else return true
  report.is_sighting() and not access.is_read_by(db, chair, chair_id, key)
}

fn is_answer_unread(db: State, chair: User, chair_id: Str, key: QuestionKey) -> Bool {
  question = access.question(db, chair, key) else return true
  question.answer is not none and not access.is_answer_read_by(db, chair, chair_id, key)
}

// The verdict on each sighting that stands. Call this once `check` has passed.
pub fn verdicts(db: State, staff: Staff, date: Date) -> Map<ReportKey, Verdict> {
  claim if succeeds { hearing.are_as_recorded(result, db, date) }

  chair = access.as_chair(staff)
  Map.of(
    standing_sightings(db, staff, date),
    key => (key, access.verdict(db, chair, key) else panic("`check` found a verdict for each")),
  )
}

fn standing_sightings(db: State, staff: Staff, date: Date) -> List<ReportKey> {
  claim if succeeds {
    every key: ReportKey {
      result.has(key) == (key.0 == date and hearing.is_standing_sighting(db, key))
    }
  }

  chair = access.as_chair(staff)
  proof access.keys_have_date(db.report_rows(), date)
  reported = access.report_rows(db, staff).keys_in(:under(date))
  keys = reported.filter(key => {
    access.report(db, chair, key) is some(report) and report.is_sighting() and report.stands()
  })

  prove every key in reported { keys.has(key) == hearing.is_standing_sighting(db, key) }
  prove every key: ReportKey {
    if key.0 == date and hearing.is_standing_sighting(db, key) { reported.has(key) }
  }

  keys
}
