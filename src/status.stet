// Where a site stands on an evening. This is the one place that turns reports and silence into a
// status, and it never adds them up into a verdict on the month.
import time { Date }
import ./access
import ./records { Evening, Report, ReportKey, SiteId, Viewing }
import ./state { ReportRows, State }

// The first three are kinds of silence, which differ only in the time.
pub type Status = to_come | watching | overdue | cloud | clear | sighting

pub fn due_at(viewing: Viewing, evening: Evening) -> Moment {
  viewing.ends_at + 1m * evening.grace_minutes
}

pub fn of_site(reports: [Report], starts_at: Moment, due_at: Moment, now: Moment) -> Status {
  spec is_silent = every report in reports { report.withdrawal is not none }
  claim (result is :to_come) == (is_silent and now < starts_at)
  claim (result is :watching) == (is_silent and starts_at <= now < due_at)
  claim (result is :overdue) == (is_silent and starts_at <= now and due_at <= now)

  // A sighting is never hidden by what anyone else at the site reports.
  claim (result is :sighting)
    == (any report in reports { report.withdrawal is none and report.finding is :seen(_) })

  // Silence or cloud never counts as a clear sky with no crescent.
  claim (result is :clear)
    == (not is_silent
      and every report in reports { report.withdrawal is not none or report.finding is :clear })

  if reports.any(report => report.stands() and report.is_sighting()) { return :sighting }
  if reports.any(report => report.stands() and report.finding is :cloud) { return :cloud }
  if reports.any(report => report.stands()) { return :clear }
  if now < starts_at { :to_come } else if now < due_at { :watching } else { :overdue }
}

// ## For claims

// Where a site really stands, by the saved rows alone. It's none if the site isn't observing.
pub spec fn on_record(db: State, date: Date, site_id: SiteId, now: Moment) -> Status? {
  (evening, viewing) = (try db.evenings.row(date), try db.viewings.row((date, site_id)))
  if is_reported(db.report_rows(), date, site_id, :sighting) { return :sighting }
  if is_reported(db.report_rows(), date, site_id, :cloud) { return :cloud }
  if is_reported(db.report_rows(), date, site_id, :clear) { return :clear }
  if now < viewing.starts_at { return :to_come }
  if now < viewing.ends_at + 1m * evening.grace_minutes { :watching } else { :overdue }
}

// Whether the site has a report of this kind that hasn't been withdrawn.
pub spec fn is_reported(rows: ReportRows, date: Date, site_id: SiteId, kind: Status) -> Bool {
  any key: ReportKey {
    key.0 == date and key.1 == site_id and kind_of(rows, key) == kind
  }
}

pub spec fn kind_of(rows: ReportRows, key: ReportKey) -> Status? {
  report = try access.saved_report(rows, key)
  if report.withdrawal is not none { return none }
  match report.finding {
    :seen(_) => :sighting
    :cloud => :cloud
    :clear => :clear
  }
}

// The harm: a month is put off because a site is said to have looked at a clear sky, when nobody
// there says so, or somebody there says otherwise.
pub proof fn clear_is_never_assumed(db: State, date: Date, site_id: SiteId, now: Moment) {
  require on_record(db, date, site_id, now) is some(:clear)

  claim any key: ReportKey {
    key.0 == date
      and key.1 == site_id
      and access.saved_report(db.report_rows(), key) is some(report)
      and report.withdrawal is none
  }

  claim every key: ReportKey {
    if key.0 == date
        and key.1 == site_id
        and access.saved_report(db.report_rows(), key) is some(report) {
      report.withdrawal is not none or report.finding is :clear
    }
  }
}
