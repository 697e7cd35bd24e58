// Correcting a site's time zone, and what that does to its viewing times.
import calls
import time { Date }
import zone
import server/backend { Staff }
import ./records { SiteId, Viewing }
import ./reports
import ./rules
import ./state { State }
import ./viewings

// Keeps a site's coming times the same on its own clock, once its zone has been corrected.
pub fn move_viewings(edit db: State, staff: Staff, site_id: SiteId, zone_name: Str, now: Moment) {
  // The proofs of `State.rules` need these.
  claim rules.fixed_viewings_are_unchanged(old db, db)
  claim if succeeds {
    every key: (Date, SiteId) {
      if key.1 == site_id {
        is_corrected(old db, key, db.viewings.row(key), zone_name, now)
      } else {
        identical(db.viewings.row(key), (old db).viewings.row(key))
      }
    }
  }

  keys = db.viewings.all().keys().filter(key => key.1 == site_id)
  if keys.any(key => blocks_correction(db, staff, key, now)) {
    after = in_utc(blocked_until(db, staff, keys, now))
    fail calls.invalid(
      "An evening is still open to this site's reports. Its time zone can be changed after {after}.",
      field: "zone",
    )
  }

  prove every key: (Date, SiteId) {
    if key.1 == site_id and db.viewings.row(key) is some(planned) {
      keys.has(key)
        and (not is_too_late_to_move(db, staff, key, now) or planned.ends_at + 48h < now)
    }
  }

  coming = keys.filter(key => not is_too_late_to_move(db, staff, key, now))
  for done, key in coming {
    invariant every other: (Date, SiteId) {
      if coming[..done].has(other) {
        is_moved((old db).viewings.row(other), db.viewings.row(other), other.0, zone_name)
      } else {
        identical(db.viewings.row(other), (old db).viewings.row(other))
      }
    }

    saved = listed_viewing(db, key)
    moved = viewings.in_zone(key.0, saved.starts, saved.ends, zone_name)
      else fail calls.invalid("The clocks there change during this site's viewing time on {key.0}.")
    db.viewings.put(key, moved)
  }
}

fn listed_viewing(db: State, key: (Date, SiteId)) -> Viewing {
  db.viewings.get(key) else panic("its key has just been listed")
}

// It has begun, or its evening is decided. A site that has reported has begun, so a report only
// matters here if the server's clock has been put back.
fn is_too_late_to_move(db: State, staff: Staff, key: (Date, SiteId), at: Moment) -> Bool {
  listed_viewing(db, key).starts_at <= at
    or viewings.has_report_or_decision(db, staff, key.0, key.1)
}

// It can't be moved, and still takes reports. In another zone, its site times would no longer
// be the ones that those are judged by.
fn blocks_correction(db: State, staff: Staff, key: (Date, SiteId), at: Moment) -> Bool {
  is_too_late_to_move(db, staff, key, at) and at <= reports.closes_at(listed_viewing(db, key))
}

// A later evening may have begun by the time that one closes, so this waits for that too.
fn blocked_until(db: State, staff: Staff, keys: [(Date, SiteId)], now: Moment) -> Moment {
  var until = now
  for key in keys.sorted_by(it => listed_viewing(db, it).starts_at) {
    if blocks_correction(db, staff, key, until) {
      until = reports.closes_at(listed_viewing(db, key))
    }
  }

  until
}

// The refusal can't go by the site's own clock, since that's in doubt.
fn in_utc(at: Moment) -> Text { zone.format("%R UTC on %-d %B %Y", at) }

// ## For claims

spec fn is_corrected(
  db: State,
  key: (Date, SiteId),
  saved: Viewing?,
  zone_name: Str,
  now: Moment,
) -> Bool {
  planned = db.viewings.row(key) else return saved is none
  if planned.starts_at <= now or db.decisions.count_in(:under(key.0)) > 0 {
    identical(saved, some(planned)) and planned.ends_at + 48h < now
  } else {
    is_moved(planned, saved, key.0, zone_name)
  }
}

spec fn is_moved(was: Viewing?, saved: Viewing?, date: Date, zone_name: Str) -> Bool {
  planned = was else return false
  moved = saved else return false
  moved.starts == planned.starts
    and moved.ends == planned.ends
    and rules.is_timed_for(zone_name, date, moved)
}
