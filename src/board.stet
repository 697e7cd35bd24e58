// An evening's board, as one person may see it.
import time { Date, TimeOfDay }
import server/backend { Now, User }
import ./access { Audience }
import ./evenings { EveningDetails }
import ./records { Evening, SiteId, Viewing }
import ./reports
import ./sites
import ./state { State }
import ./status { Status }
import ./testimony { ShownReport }

pub data SiteLine {
  key id: SiteId,
  name: Text,
  zone: Text,
  starts: TimeOfDay,
  ends: TimeOfDay,
  starts_at: Moment,
  ends_at: Moment,
  due_at: Moment,
  status: Status?,  // none if it's sealed from this person
}

// The site that an observer is posted to. `why_closed` is none while it can report.
pub data OwnSite { id: SiteId, name: Text, has_reported: Bool, why_closed: Text? }

pub data Board {
  date: Date,
  evening: EveningDetails,
  audience: Audience,
  now: Moment,            // The page goes by this, since a device's clock may be wrong.
  sites: List<SiteLine>,  // in the order that their viewing begins
  last_to_report: SiteLine?,
  reports: List<ShownReport>,
  own_site: OwnSite?,
}

export query on(user: User?, db: State, now: Now, date: Date) -> Board by anyone {
  board_for(db, user, date, now)
}

// This is none if no evening has been planned.
export query nearest(user: User?, db: State, now: Now) -> Board? by anyone {
  evenings.nearest(db, now).map(date => board_for(db, user, date, now))
}

fn board_for(db: State, user: User?, date: Date, now: Moment) -> Board {
  evening = evenings.find(db, date)
  var lines = List<SiteLine>()
  for (_, site_id), viewing in db.viewings.all().under(date).to_map() {
    shown = status_for(db, user, date, site_id, viewing, status.due_at(viewing, evening), now)
    lines.push(site_line(db, site_id, viewing, evening, shown))
  }

  lines.sort_by(line => line.starts_at)
  Board {
    date,
    evening: EveningDetails(evening),
    audience: access.audience(user),
    now: to_the_minute(now),
    last_to_report: last_to_report(lines, now),
    sites: lines,
    own_site: own_site(db, user, date, now),
    reports: if user is some(reader) { testimony.for_evening(db, reader, date) } else { [] },
  }
}

fn status_for(
  db: State,
  user: User?,
  date: Date,
  site_id: SiteId,
  viewing: Viewing,
  due_at: Moment,
  now: Moment,
) -> Status? {
  if user is some(reader) and access.may_read_site(db, reader, site_id) {
    received = access.reports_at(db, reader, date, site_id).map(((_, report)) => copy report)
    return status.of_site(received, viewing.starts_at, due_at, now)
  }

  // No site can report before its viewing time, so this gives nothing away.
  if now < viewing.starts_at { :to_come } else { none }
}

fn site_line(
  db: State,
  id: SiteId,
  viewing: Viewing,
  evening: Evening,
  shown: Status?,
) -> SiteLine {
  site = sites.find(db, id)
  Viewing { starts, ends, starts_at, ends_at } = viewing
  due_at = status.due_at(viewing, evening)
  SiteLine {
    id,
    name: site.name,
    zone: site.zone,
    starts,
    ends,
    starts_at,
    ends_at,
    due_at,
    status: shown,
  }
}

fn own_site(db: State, user: User?, date: Date, now: Moment) -> OwnSite? {
  observer = try user
  id = try db.postings.get(observer.id)
  OwnSite {
    id,
    name: sites.find(db, id).name,
    has_reported: reports.has_standing_report(db, observer, date, id),
    why_closed: reports.why_closed(db, date, id, now),
  }
}

// A board that had the exact time would be sent again at every refresh.
fn to_the_minute(at: Moment) -> Moment { Moment.from_ms(at.ms() - at.ms().floor_mod(60_000)) }

// A sealed site counts until it's due, so that the answer doesn't show whether it has reported.
fn is_awaited(line: SiteLine, now: Moment) -> Bool {
  now < line.due_at and line.status is none | some(:to_come | :watching)
}

fn last_to_report(lines: [SiteLine], now: Moment) -> SiteLine? {
  lines.filter(line => is_awaited(line, now)).max_by(line => line.due_at)
}
