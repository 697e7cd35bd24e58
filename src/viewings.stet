// When each site looks for the crescent on an evening.
import calls { Edit }
import time { Date, TimeOfDay }
import server/backend { Now, Staff }
import ../share/direction { isolated }
import ./access
import ./announcements
import ./evenings { EveningDetails }
import ./records { SiteId, Viewing }
import ./rules
import ./site_clock
import ./sites
import ./state { State }

// Both times are none for a site that isn't observing.
pub data SiteTimes { key site_id: SiteId, starts: TimeOfDay?, ends: TimeOfDay? }
pub data Schedule { rows: List<SiteTimes> }

pub data PlannedSite {
  id: SiteId,
  name: Text,
  zone: Text,
  has_observers: Bool,
  has_begun: Bool,
  is_fixed: Bool,
}

pub data Plan {
  evening: EveningDetails,
  sites: List<PlannedSite>,
  schedule: Schedule,
  is_decided: Bool,
  may_delete: Bool,
}

export query plan(staff: Staff, db: State, now: Now, date: Date) -> Plan {
  evening = EveningDetails(evenings.find(db, date))
  schedule = schedule_of(db, date)
  Plan {
    evening,
    sites: schedule.rows.map(row => planned_site(db, staff, date, row.site_id, now)),
    schedule,
    is_decided: db.is_decided(date),
    may_delete: not evenings.has_record(db, staff, date),
  }
}

fn planned_site(db: State, staff: Staff, date: Date, id: SiteId, now: Moment) -> PlannedSite {
  PlannedSite {
    id,
    name: announcements.site_name(db, date, id),
    zone: sites.find(db, id).zone,
    has_observers: not sites.observers_at(db, id).is_empty(),
    has_begun: db.viewings.get((date, id)) is some(viewing) and viewing.starts_at <= now,
    is_fixed: has_report_or_decision(db, staff, date, id),
  }
}

// Reports and decisions are judged against the times, so those can't be moved afterward.
pub fn has_report_or_decision(db: State, staff: Staff, date: Date, site_id: SiteId) -> Bool {
  db.is_decided(date) or access.report_rows(db, staff).count_under((date, site_id)) > 0
}

// The sites go from east to west, as their evenings do.
fn schedule_of(db: State, date: Date) -> Schedule {
  noon = TimeOfDay { hour: 12, minute: 0, second: 0, ms: 0 }
  var listed = db.sites.all().to_list()
  listed.retain(((id, site)) => not site.is_retired or db.viewings.has((date, id)))
  listed.sort_by(((_, site)) => site_clock.moment_of(date, noon, site.zone))
  Schedule { rows: listed.map(((id, _)) => saved_times(db, date, id)) }
}

fn saved_times(db: State, date: Date, site_id: SiteId) -> SiteTimes {
  viewing = db.viewings.get((date, site_id))
  SiteTimes { site_id, starts: viewing?.starts, ends: viewing?.ends }
}

export mutation save(staff: Staff, edit db: State, date: Date, change: Edit<Schedule>) -> Schedule {
  _ = evenings.find_undecided(db, date)
  for position, row in change.over(schedule_of(db, date)).rows {
    invariant rules.fixed_viewings_are_unchanged(old db, db)
    invariant rules.changed_viewings_fit_their_zones(old db, db)

    if row == saved_times(db, date, row.site_id) { continue }
    site = sites.find(db, row.site_id)
    if has_report_or_decision(db, staff, date, row.site_id) {
      fail calls.invalid("{isolated(site.name)} has reported, so its times can't be changed.")
    }

    if row.starts is none and row.ends is none {
      db.viewings.remove((date, row.site_id))
    } else {
      db.viewings.put((date, row.site_id), checked_viewing(date, row, site.zone, position))
    }
  }

  schedule_of(db, date)
}

// The moon sets within a few hours of the sun, so a longer time is a slip, such as 6 am for 6 pm.
const longest_viewing = 6h

fn checked_viewing(date: Date, row: SiteTimes, zone: Str, position: Int) -> Viewing {
  (starts_field, ends_field) = ("rows[{position}].starts", "rows[{position}].ends")
  starts = row.starts else fail calls.invalid("Enter both times, or neither.", field: starts_field)
  ends = row.ends else fail calls.invalid("Enter both times, or neither.", field: ends_field)
  if 3 <= starts.hour < 12 {
    fail calls.invalid("That's in the morning. Viewing begins at sunset.", field: starts_field)
  }

  viewing = in_zone(date, starts, ends, zone)
  if viewing is some(timed) and timed.ends_at - timed.starts_at <= longest_viewing { return timed }
  fail calls.invalid("It has to end after it begins, and within six hours.", field: ends_field)
}

// This is none if it wouldn't end after it begins.
pub fn in_zone(date: Date, starts: TimeOfDay, ends: TimeOfDay, zone: Str) -> Viewing? {
  starts_at = site_clock.moment_of(date, starts, zone)
  ends_at = site_clock.moment_of(date, ends, zone)
  if starts_at < ends_at { Viewing { starts, ends, starts_at, ends_at } } else { none }
}
