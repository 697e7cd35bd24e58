// Where a site stands on an evening. This is the one place that turns reports, verdicts and silence
// into a status, and it never adds them up into a ruling on the month.
import time { Date }
import ../share/site_status { Status }
import ./access { Basis }
import ./records { Evening, Report, ReportKey, SiteId, Verdict, Viewing }
import ./state { State }

// A report, with its verdict as the reader knows it.
pub data Judged { report: Report, verdict: Verdict? }

fn Judged.is_standing_sighting(self) -> Bool { @report.stands() and @report.is_sighting() }

pub fn due_at(viewing: Viewing, evening: Evening) -> Moment {
  viewing.ends_at + 1m * evening.grace_minutes
}

pub fn of_site(reports: [Judged], starts_at: Moment, due_at: Moment, now: Moment) -> Status {
  spec is_silent = every item in reports { item.report.withdrawal is not none }
  claim (result is :to_come) == (is_silent and now < starts_at)
  claim (result is :watching) == (is_silent and starts_at <= now < due_at)
  claim (result is :overdue) == (is_silent and starts_at <= now and due_at <= now)

  // A sighting is never hidden by what anyone else at the site reports, or by its verdict.
  spec is_seen = any item in reports { is_claimed(item.report) }
  claim (result is :not_accepted | :sighting | :accepted) == is_seen
  claim (result is :accepted)
    == (any item in reports { is_claimed(item.report) and item.verdict is some(:accepted) })
  claim (result is :not_accepted)
    == (is_seen and every item in reports {
      if is_claimed(item.report) { item.verdict is some(verdict) and verdict is not :accepted }
    })

  // Silence or cloud never counts as a clear sky with no crescent.
  claim (result is :clear)
    == (not is_silent and every item in reports {
      item.report.withdrawal is not none or item.report.finding is :clear
    })

  if reports.any(it => it.is_standing_sighting() and it.verdict is some(:accepted)) {
    return :accepted
  }

  if reports.any(it => it.is_standing_sighting() and it.verdict is none) { return :sighting }
  if reports.any(it => it.is_standing_sighting()) { return :not_accepted }
  if reports.any(it => it.report.stands() and it.report.finding is :cloud) { return :cloud }
  if reports.any(it => it.report.stands()) { return :clear }
  if now < starts_at { :to_come } else if now < due_at { :watching } else { :overdue }
}

// ## For claims

pub spec fn is_claimed(report: Report) -> Bool {
  report.withdrawal is none and report.finding is :seen(_)
}

// Where a site really stands, by the saved rows alone. It's none if the site isn't observing.
pub spec fn on_record(
  db: State,
  basis: Basis,
  date: Date,
  site_id: SiteId,
  now: Moment,
) -> Status? {
  (evening, viewing) = (try db.evenings.row(date), try db.viewings.row((date, site_id)))
  if is_reported(db, basis, date, site_id, :accepted) { return :accepted }
  if is_reported(db, basis, date, site_id, :sighting) { return :sighting }
  if is_reported(db, basis, date, site_id, :not_accepted) { return :not_accepted }
  if is_reported(db, basis, date, site_id, :cloud) { return :cloud }
  if is_reported(db, basis, date, site_id, :clear) { return :clear }
  if now < viewing.starts_at { return :to_come }
  if now < viewing.ends_at + 1m * evening.grace_minutes { :watching } else { :overdue }
}

// Whether the site has a report of this kind that hasn't been withdrawn.
pub spec fn is_reported(
  db: State,
  basis: Basis,
  date: Date,
  site_id: SiteId,
  kind: Status,
) -> Bool {
  any key: ReportKey {
    key.0 == date
      and key.1 == site_id
      and access.saved_report(db.report_rows(), key) is some(report)
      and kind_of(report, access.verdict_as(basis, db, key)) == kind
  }
}

pub spec fn kind_of(report: Report, verdict: Verdict?) -> Status? {
  if report.withdrawal is not none { return none }
  match (report.finding, verdict) {
    (:seen(_), none) => :sighting
    (:seen(_), some(:accepted)) => :accepted
    (:seen(_), some(_)) => :not_accepted
    (:cloud, _) => :cloud
    (:clear, _) => :clear
  }
}

// The harm: a month is put off because a site is said to have looked at a clear sky, when nobody
// there says so, or somebody there says otherwise.
pub proof fn clear_is_never_assumed(
  db: State,
  basis: Basis,
  date: Date,
  site_id: SiteId,
  now: Moment,
) {
  require on_record(db, basis, date, site_id, now) is some(:clear)

  claim any key: ReportKey {
    key.0 == date
      and key.1 == site_id
      and access.saved_report(db.report_rows(), key) is some(report)
      and report.withdrawal is none
  }

  claim every key: ReportKey {
    if key.0 == date
        and key.1 == site_id
        and access.saved_report(db.report_rows(), key) is some(report) {
      report.withdrawal is not none or report.finding is :clear
    }
  }
}
