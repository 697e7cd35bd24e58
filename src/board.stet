// An evening's board, as one person may see it.
import time { Date, TimeOfDay }
import server/backend { Now, User }
import ../share/site_status { Status, could_still_see_crescent }
import ./access { Audience }
import ./announcements { Announcement }
import ./evenings { EveningDetails }
import ./records { Evening, SiteId, SiteName, Viewing }
import ./reports
import ./sites
import ./state { State }
import ./status { Judged }
import ./testimony { ShownReport }

pub data SiteLine {
  key id: SiteId,
  name: SiteName,
  starts: TimeOfDay,
  ends: TimeOfDay,
  starts_at: Moment,
  ends_at: Moment,
  due_at: Moment,
  status: Status?,             // none if it's sealed from this person
  is_unfinished: Bool,         // It hasn't reported, or could still see the crescent.
  observers: List<Text> = [],  // for the committee, so that they know whom to chase
  // When a clear sky is first taken, by the site's clock, for those who can still report for it.
  clear_from: TimeOfDay? = none,
}

// The site that an observer is posted to. `why_closed` is none while they can report there.
pub data OwnSite { id: SiteId, name: Text, has_reported: Bool, why_closed: Text? }

pub data Board {
  date: Date,
  evening: EveningDetails,
  audience: Audience,
  may_publish: Bool,
  now: Moment,            // The page goes by this, since a device's clock may be wrong.
  sites: List<SiteLine>,  // in the order that their viewing begins
  last_to_report: SiteLine?,
  reports: List<ShownReport>,
  own_site: OwnSite?,
  decisions: List<Announcement>,  // The newest, which is the one that counts, is first.
}

export query on(user: User?, db: State, now: Now, date: Date) -> Board by anyone {
  claim if succeeds { result.date == date and result.matches_record(db, user, now) }

  for_user(db, user, date, now)
}

// This is none if no evening has been planned.
export query nearest(user: User?, db: State, now: Now) -> Board? by anyone {
  claim if succeeds and result is some(shown) { shown.matches_record(db, user, now) }

  shown_date = if user is some(known) and db.postings.get(known.id) is some(site_id) {
    evenings.nearest_at(db, sites.find(db, site_id), now)
  } else {
    evenings.nearest(db, now)
  }

  shown_date.map(date => for_user(db, user, date, now))
}

pub fn for_user(db: State, user: User?, date: Date, now: Moment) -> Board {
  claim if succeeds { result.date == date and result.matches_record(db, user, now) }

  evening = evenings.find(db, date)
  lines = sorted_lines(db, user, date, evening, now)
  Board {
    date,
    evening: EveningDetails(evening),
    audience: access.audience(user),
    may_publish: user is some(known) and access.is_chair(known),
    now: to_the_minute(now),
    last_to_report: last_to_report(lines, now),
    sites: lines,
    own_site: own_site(db, user, date, now),
    reports: if user is some(reader) { testimony.for_evening(db, reader, date) } else { [] },
    decisions: announcements.for_evening(db, date),
  }
}

fn sorted_lines(
  db: State,
  user: User?,
  date: Date,
  evening: Evening,
  now: Moment,
) -> List<SiteLine> {
  proved require db.evenings.row(date) == evening
  claim if succeeds { has_true_line_for_each_site(result, db, user, date, now) }

  keys = db.viewings.keys_in(:under(date))
  prove every key in keys { key.0 == date }
  var lines = keys.map(key => line_for(db, user, key, evening, now))
  lines.sort_by(line => line.starts_at)
  lines
}

fn line_for(
  db: State,
  user: User?,
  key: (Date, SiteId),
  evening: Evening,
  now: Moment,
) -> SiteLine {
  proved require db.evenings.row(key.0) == evening
  claim if succeeds {
    result.id == key.1 and is_true_line(result, db, user, key.0, now)
  }

  viewing = db.viewings.get(key) else panic("only a site that's observing has a line")
  due_at = status.due_at(viewing, evening)
  shown = status_for(db, user, key, viewing.starts_at, due_at, now)
  var line = SiteLine {
    id: key.1,
    name: announcements.site_name(db, key.0, key.1),
    starts: viewing.starts,
    ends: viewing.ends,
    starts_at: viewing.starts_at,
    ends_at: viewing.ends_at,
    due_at,
    status: shown,
    is_unfinished: is_unfinished(shown, viewing, now),
  }

  if access.audience(user) is :committee { line.observers = sites.observers_at(db, key.1) }

  // Once reports have closed, the site's zone may no longer be the one that it was timed for.
  if user is some(known)
      and access.may_report_for(db, known, key.1)
      and now <= reports.closes_at(viewing) {
    line.clear_from = reports.clear_from_by_site_clock(db, key.1, viewing)
  }

  line
}

fn is_unfinished(shown: Status?, viewing: Viewing, now: Moment) -> Bool {
  if could_still_see_crescent(shown) { return now < viewing.ends_at }
  shown is not some(:sighting | :accepted)
}

fn status_for(
  db: State,
  user: User?,
  key: (Date, SiteId),
  starts_at: Moment,
  due_at: Moment,
  now: Moment,
) -> Status? {
  (date, site_id) = key
  if user is some(reader) and access.may_read_site(db, reader, date, site_id) {
    return status.of_site(received_from(db, reader, date, site_id), starts_at, due_at, now)
  }

  // A visitor sees what the decision rested on, and not a later claim that nobody has judged.
  if db.is_decided(date) { return announcements.status_of(db, date, site_id) }

  // No site can report before its viewing time, so this gives nothing away.
  if now < starts_at { :to_come } else { none }
}

fn received_from(db: State, reader: User, date: Date, site_id: SiteId) -> List<Judged> {
  proved require not access.is_sealed_from(db, reader, date, site_id)
  claim every kind: Status {
    status.is_reported(db, access.basis_for(reader), date, site_id, kind)
      == any item in result { status.kind_of(item.report, item.verdict) == kind }
  }

  access.reports_at(db, reader, date, site_id).map(((key, report)) => Judged {
    report,
    verdict: if report.is_sighting() { access.verdict(db, reader, key) } else { none },
  })
}

fn own_site(db: State, user: User?, date: Date, now: Moment) -> OwnSite? {
  observer = try user
  id = try db.postings.get(observer.id)
  OwnSite {
    id,
    name: announcements.site_name(db, date, id),
    has_reported: reports.has_standing_report(db, observer, date),
    why_closed: reports.why_closed(db, date, id, now) else reports.why_at_limit(db, observer, date),
  }
}

// A board that had the exact time would be sent again at every refresh.
fn to_the_minute(at: Moment) -> Moment { Moment.from_ms(at.ms() - at.ms().floor_mod(60_000)) }

// A sealed site is always unfinished, so the answer doesn't show whether it has reported.
fn last_to_report(lines: [SiteLine], now: Moment) -> SiteLine? {
  // The committee is never given a time while an unfinished site has until later.
  claim every line in lines {
    if line.is_unfinished and now < line.due_at {
      result is some(last) and line.due_at <= last.due_at
    }
  }

  claim if result is some(last) { last.is_unfinished and now < last.due_at }

  lines.filter(line => line.is_unfinished and now < line.due_at).max_by(line => line.due_at)
}

// ## For claims

spec fn Board.matches_record(self, db: State, user: User?, now: Moment) -> Bool {
  has_true_line_for_each_site(@sites, db, user, @date, now)
    and announcements.are_true(@decisions, db, @date)
    and (user is not none or @reports.is_empty())
}

// Every site that's observing has a line, with the name and the status that this person ought to
// see.
pub spec fn has_true_line_for_each_site(
  lines: [SiteLine],
  db: State,
  user: User?,
  date: Date,
  now: Moment,
) -> Bool {
  has_every_site = every site_id: SiteId {
    if db.viewings.row((date, site_id)) is not none {
      any line in lines { line.id == site_id }
    }
  }

  has_every_site
    and lines.size == db.viewings.count_in(:under(date))
    and every line in lines { is_true_line(line, db, user, date, now) }
}

spec fn is_true_line(line: SiteLine, db: State, user: User?, date: Date, now: Moment) -> Bool {
  viewing = db.viewings.row((date, line.id)) else return false
  if not announcements.is_name_as_saved(line.name, db, date, line.id) { return false }
  if line.status is some(:not_accepted) and line.is_unfinished != (now < viewing.ends_at) {
    return false
  }

  if user is some(reader) and not access.is_sealed_from(db, reader, date, line.id) {
    line.status == status.on_record(db, access.basis_for(reader), date, line.id, now)
  } else if db.decisions.count_in(:under(date)) > 0 {
    announcements.is_status_as_saved(line.status, db, date, line.id)
  } else if now < viewing.starts_at {
    line.status is some(:to_come)
  } else {
    line.status is none
  }
}
