// An evening's reports, as one person may see them.
import time { Date }
import server/backend { User }
import ./access
import ./account
import ./announcements
import ./questions { ShownQuestion }
import ./records { Finding, Report, ReportKey, Verdict }
import ./reports { ReportId }
import ./reviews { ShownReview }
import ./site_clock
import ./state { State }

// The first group of fields is the same for whoever may read the report. The rest depend on the
// reader, who gets a default unless `shown` finds that they should have more.
pub data ShownReport {
  // What was reported.
  key id: ReportId,
  site_name: Text,
  finding: Finding,
  note: Text,
  witness: Text,
  relayed_by: Text?,
  received_at: Moment,
  decisions_before: Int,
  withdrawn_by: Text?,
  is_outside_viewing: Bool,

  // What else this reader may know of it.
  witness_email: Text? = none,  // for the committee, since a name can be made to look like another
  reviews: List<ShownReview> = [],
  questions: List<ShownQuestion> = [],
  verdict: Verdict? = none,  // Outside the committee, it's the published one.
  published_verdict: Verdict? = none,

  // What needs the committee's attention.
  needs_reading: Bool = false,  // This chair hasn't read it, or one of its answers.
  needs_review: Bool = false,
  needs_verdict: Bool = false,
  undermines_decision: Bool = false,  // It stood at the newest decision, and no longer does.

  // What this reader may do.
  may_withdraw: Bool = false,
  may_answer: Bool = false,
  may_ask: Bool = false,
  may_review: Bool = false,
  why_others_review: Text? = none,  // if it needs a review that this member may not give
  may_record_verdict: Bool = false,
}

// The newest is first.
pub fn for_evening(db: State, user: User, date: Date) -> List<ShownReport> {
  var found = List<ShownReport>()
  for (_, site_id) in db.viewings.all().under(date).keys() {
    for (key, report) in access.reports_at(db, user, date, site_id) {
      found.push(shown(db, user, key, report))
    }
  }

  for (key, report) in access.own_reports(db, user, date) {
    if not access.may_read_site(db, user, date, key.1) { found.push(shown(db, user, key, report)) }
  }

  found.sorted_by(report => report.received_at).reversed()
}

fn shown(db: State, user: User, key: ReportKey, report: Report) -> ShownReport {
  claim if succeeds {
    result.witness == report.witness
      and result.finding == report.finding
      and if user.role >= 1 {
        result.witness_email == report.witness_email
      } else {
        result.witness_email is none
      }
  }

  claim if succeeds and access.is_outside_hearing(db, user, key) { result.questions.is_empty() }
  claim if succeeds and result.verdict is not none {
    result.verdict == access.verdict_as(access.basis_for(user), db, key)
  }

  var card = as_reported(db, key, report)
  card.may_withdraw = report.stands() and access.may_withdraw(user.id, user.role, report)
  if access.is_on_committee(user) { card.witness_email = report.witness_email }
  if not report.is_sighting() { return card }

  add_hearing(edit card, db, user, report)
  if access.is_on_committee(user) { add_members_part(edit card, db, user, report) }
  if access.is_chair(user) { add_chairs_part(edit card, db, user, report) }
  card
}

fn as_reported(db: State, key: ReportKey, report: Report) -> ShownReport {
  ShownReport {
    id: ReportId(key),
    site_name: announcements.site_name(db, key.0, key.1),
    finding: report.finding,
    note: report.note,
    witness: report.witness,
    relayed_by: if report.is_relayed { account.name_of(db, report.entered_by) } else { none },
    received_at: report.received_at,
    decisions_before: report.decisions_before,
    withdrawn_by: report.withdrawal.map(withdrawal => account.name_of(db, withdrawal.by)),
    is_outside_viewing: is_outside_viewing(db, key, report),
  }
}

// Each of these gives only as much as this user may know.
fn add_hearing(edit card: ShownReport, db: State, user: User, sighting: Report) {
  key = card.id.row_key()
  card.reviews = reviews.of_report(db, user, key)
  card.questions = questions.of_report(db, user, key)
  card.verdict = access.verdict(db, user, key)
  if card.verdict is not none { card.published_verdict = announcements.verdict_on(db, key) }
  card.may_answer = sighting.stands() and access.may_answer(user.id, user.role, sighting)
}

fn add_members_part(edit card: ShownReport, db: State, member: User, sighting: Report) {
  if not sighting.stands() {
    card.undermines_decision = is_withdrawn_since_decision(db, card.id.date, sighting)
    return
  }

  card.needs_review = card.reviews.is_empty()
  card.needs_verdict = card.verdict is none
  card.may_ask = true

  refusal = access.review_refusal(db, member.id, sighting)
  card.may_review = refusal is none
  if card.needs_review { card.why_others_review = refusal }
}

fn add_chairs_part(edit card: ShownReport, db: State, chair: User, sighting: Report) {
  card.needs_reading = not access.is_read_by(db, chair, chair.id, card.id.row_key())
    or card.questions.any(question => question.answer?.needs_reading == true)
  card.may_record_verdict = sighting.stands() and not card.reviews.is_empty()
}

// Whether it stood when the newest decision was published, and has been withdrawn since.
fn is_withdrawn_since_decision(db: State, date: Date, report: Report) -> Bool {
  withdrawal = report.withdrawal else return false
  published = db.decisions.count_under(date)
  if report.decisions_before >= published { return false }

  // The clock can be put back, so it's only trusted for a withdrawal that has no count.
  if withdrawal.decisions_before is some(count) { return count == published }
  announcements.newest_decision(db, date) is some(newest) and newest.published_at <= withdrawal.at
}

// Both times are by the site's clock, so they're compared with no time zone.
fn is_outside_viewing(db: State, key: ReportKey, report: Report) -> Bool {
  :seen(sighting) = report.finding else return false
  viewing = db.viewings.get((key.0, key.1)) else panic("only a site that's observing can report")
  starts = site_clock.moment_of(key.0, viewing.starts, "UTC")
  ends = site_clock.moment_of(key.0, viewing.ends, "UTC")
  not (starts <= site_clock.moment_of(key.0, sighting.at, "UTC") <= ends)
}
