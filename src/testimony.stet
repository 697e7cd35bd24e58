// An evening's reports, as one person may see them.
import time { Date }
import server/backend { User }
import ./access
import ./account
import ./announcements
import ./questions { ShownQuestion }
import ./records { Finding, Report, ReportKey, Verdict }
import ./reports { ReportId }
import ./reviews { ShownReview }
import ./site_clock
import ./state { State }

pub data ShownReport {
  key id: ReportId,
  site_name: Text,
  finding: Finding,
  note: Text,
  witness: Text,
  witness_email: Text?,  // for the committee, since a name can be made to look like another
  relayed_by: Text?,
  received_at: Moment,
  decisions_before: Int,
  withdrawn_by: Text?,
  // For the committee: it's a sighting that stood at the newest decision, and no longer does.
  undermines_decision: Bool,
  is_outside_viewing: Bool,
  reviews: List<ShownReview>,
  needs_review: Bool,
  needs_reading: Bool,  // This chair hasn't read it, or one of its answers.
  may_review: Bool,
  why_others_review: Text?,  // if it needs a review that this member may not give
  may_withdraw: Bool,
  questions: List<ShownQuestion>,
  may_ask: Bool,
  may_answer: Bool,
  verdict: Verdict?,  // Outside the committee, it's the published one.
  published_verdict: Verdict?,
  needs_verdict: Bool,
  may_record_verdict: Bool,
}

// The newest is first.
pub fn for_evening(db: State, user: User, date: Date) -> List<ShownReport> {
  var found = List<ShownReport>()
  for (_, site_id) in db.viewings.all().under(date).keys() {
    for (key, report) in access.reports_at(db, user, date, site_id) {
      found.push(shown(db, user, key, report))
    }
  }

  for (key, report) in access.own_reports(db, user, date) {
    if not access.may_read_site(db, user, date, key.1) { found.push(shown(db, user, key, report)) }
  }

  found.sorted_by(report => report.received_at).reversed()
}

fn shown(db: State, user: User, key: ReportKey, report: Report) -> ShownReport {
  claim if succeeds {
    result.witness == report.witness
      and result.finding == report.finding
      and if user.role >= 1 {
        result.witness_email == report.witness_email
      } else {
        result.witness_email is none
      }
  }

  claim if succeeds and access.is_outside_hearing(db, user, key) { result.questions.is_empty() }
  claim if succeeds and result.verdict is not none {
    result.verdict == access.verdict_as(access.basis_for(user), db, key)
  }

  given = reviews.of_report(db, user, key)
  asked: List<ShownQuestion> = if report.is_sighting() {
    questions.of_report(db, user, key)
  } else {
    []
  }

  is_for_review = report.is_sighting() and access.audience(user) is :committee
  needs_review = is_for_review and report.stands() and given.is_empty()
  verdict = if report.is_sighting() { access.verdict(db, user, key) } else { none }
  may_record_verdict = access.may_publish(user) and report.stands() and not given.is_empty()
  refusal = if is_for_review { access.review_refusal(db, user.id, report) } else { none }
  ShownReport {
    id: ReportId(key),
    site_name: announcements.site_name(db, key.0, key.1),
    finding: report.finding,
    note: report.note,
    witness: report.witness,
    witness_email: if access.audience(user) is :committee { report.witness_email } else { none },
    relayed_by: if report.is_relayed { account.name_of(db, report.entered_by) } else { none },
    received_at: report.received_at,
    decisions_before: report.decisions_before,
    withdrawn_by: report.withdrawal.map(withdrawal => account.name_of(db, withdrawal.by)),
    undermines_decision: is_for_review and is_withdrawn_since_decision(db, key.0, report),
    is_outside_viewing: is_outside_viewing(db, key, report),
    needs_review,
    needs_reading: is_for_review
      and access.may_publish(user)
      and (not access.is_read_by(db, user, user.id, key)
        or asked.any(question => question.answer?.needs_reading == true)),
    reviews: given,
    may_review: is_for_review and refusal is none,
    why_others_review: if needs_review { refusal } else { none },
    may_withdraw: report.stands() and access.may_withdraw(user.id, user.role, report),
    questions: asked,
    may_ask: is_for_review and report.stands(),
    may_answer: report.is_sighting()
      and report.stands()
      and access.may_answer(user.id, user.role, report),
    verdict,
    published_verdict: if verdict is none { none } else { announcements.verdict_on(db, key) },
    needs_verdict: is_for_review and report.stands() and verdict is none,
    may_record_verdict,
  }
}

// Whether it stood when the newest decision was published, and has been withdrawn since.
fn is_withdrawn_since_decision(db: State, date: Date, report: Report) -> Bool {
  withdrawal = report.withdrawal else return false
  published = db.decisions.count_under(date)
  if report.decisions_before >= published { return false }

  // The clock can be put back, so it's only trusted for a withdrawal that has no count.
  if withdrawal.decisions_before is some(count) { return count == published }
  announcements.standing(db, date) is some(newest) and newest.published_at <= withdrawal.at
}

// Both times are by the site's clock, so they're compared with no time zone.
fn is_outside_viewing(db: State, key: ReportKey, report: Report) -> Bool {
  :seen(sighting) = report.finding else return false
  viewing = db.viewings.get((key.0, key.1)) else panic("only a site that's observing can report")
  starts = site_clock.moment_of(key.0, viewing.starts, "UTC")
  ends = site_clock.moment_of(key.0, viewing.ends, "UTC")
  not (starts <= site_clock.moment_of(key.0, sighting.at, "UTC") <= ends)
}
