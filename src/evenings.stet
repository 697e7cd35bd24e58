// The evenings on which the committee looks for a new crescent. Anyone may see them.
import calls { Edit, Seen }
import fields
import time { Date, TimeOfDay }
import server/backend { Now, Staff, User }
import ../share/months { Month }
import ./access
import ./announcements
import ./records { Evening, GraceMinutes, HijriYear, Ruling, Site }
import ./rules
import ./site_clock
import ./state { State }
import ./status
import ./turnout { Turnout }

pub data EveningDetails { month: Month, year: HijriYear, grace_minutes: GraceMinutes = 15 }

pub data ListedEvening {
  key date: Date,
  evening: EveningDetails,
  ruling: Ruling?,
  turnout: Turnout,
}

pub ListedEvening is fields.Fields

pub fn EveningDetails.new(saved: Evening) -> EveningDetails {
  EveningDetails { month: saved.month, year: saved.year, grace_minutes: saved.grace_minutes }
}

fn EveningDetails.row(self) -> Evening {
  Evening { month: @month, year: @year, grace_minutes: @grace_minutes }
}

pub fn find(db: State, date: Date) -> Evening {
  db.evenings.get(date) else fail calls.not_found("No evening is planned for that date.")
}

pub fn find_undecided(db: State, date: Date) -> Evening {
  if db.is_decided(date) {
    fail calls.invalid("The decision has been published, so this evening's plan can't be changed.")
  }

  find(db, date)
}

pub fn has_record(db: State, staff: Staff, date: Date) -> Bool {
  db.is_decided(date) or access.report_rows(db, staff).count_under(date) > 0
}

// One evening can begin in the east before the last has ended in the west. So someone who is posted
// to a site goes by its clock, where an evening runs from noon to noon.
pub fn nearest_at(db: State, site: Site, now: Moment) -> Date? {
  midnight = TimeOfDay { hour: 0, minute: 0, second: 0, ms: 0 }
  db.evenings.all()
    .keys()
    .min_by(date => (site_clock.moment_of(date, midnight, site.zone) - now).ms().abs())
}

// Anyone else stays with an evening until its last site is due. Otherwise this measures from an
// evening's middle, as it goes round the world from about 06:00 UTC to the same time the next day.
pub fn nearest(db: State, now: Moment) -> Date? {
  dates = db.evenings.all().keys()
  if dates.first_where(date => is_under_way(db, date, now)) is some(date) { return date }
  dates.min_by(date => (date.start_of_day() + 18h - now).ms().abs())
}

fn is_under_way(db: State, date: Date, now: Moment) -> Bool {
  // No site is due this long after its date, so this saves reading every past evening's times.
  if now > date.start_of_day() + 72h { return false }
  (evening, viewings) = (find(db, date), db.viewings.all().under(date).values())
  viewings.any(viewing => viewing.starts_at <= now)
    and viewings.any(viewing => now < status.due_at(viewing, evening))
}

export query list(user: User?, db: State, now: Now) -> List<ListedEvening> by anyone {
  claim if succeeds {
    every listed in result { turnout.is_true(listed.turnout, db, user, listed.date, now) }
  }

  // No count makes an evening look decided.
  claim if succeeds {
    every listed in result {
      listed.ruling is none or db.decisions.count_in(:under(listed.date)) > 0
    }
  }

  db.evenings.all().map(row => ListedEvening {
    date: row.key(),
    evening: EveningDetails(row.value()),
    ruling: announcements.newest_decision(db, row.key())?.ruling,
    turnout: turnout.for_user(db, user, row.key(), now),
  })
}

const max_days_ahead = 731

export mutation plan(_: Staff, edit db: State, now: Now, date: Date, evening: EveningDetails) {
  // In the far west it's still yesterday for much of the day in UTC.
  days_ahead = time.days_between(time.date(now), date)
  if days_ahead < -1 {
    fail calls.invalid("That evening has already passed.", field: "date")
  }

  if days_ahead > max_days_ahead {
    fail calls.invalid("That's more than two years away. Check the year.", field: "date")
  }

  if db.evenings.has(date) or db.is_decided(date) {
    fail calls.invalid("An evening is already planned for that date.", field: "date")
  }

  db.evenings.insert(date, evening.row())
}

export mutation update(
  _: Staff,
  edit db: State,
  date: Date,
  change: Edit<EveningDetails>,
) -> EveningDetails {
  evening = change.over(EveningDetails(find_undecided(db, date)))
  db.evenings.put(date, evening.row())
  evening
}

export mutation delete(staff: Staff, edit db: State, date: Date, seen: Seen<EveningDetails>) {
  if has_record(db, staff, date) {
    fail calls.invalid("This evening has a report or a decision, so it can't be deleted.")
  }

  seen.check_unchanged(EveningDetails(find(db, date)))
  for key in db.viewings.all().under(date).keys() {
    invariant rules.fixed_viewings_are_unchanged(old db, db)
    invariant rules.changed_viewings_fit_their_zones(old db, db)

    db.viewings.remove(key)
  }

  db.evenings.remove(date)
}
