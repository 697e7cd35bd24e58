// How much lay behind an evening, as one person may know it. It says no more than their board does.
import time { Date }
import server/backend { User }
import ./access
import ./announcements
import ./records { Decision, SiteId }
import ./state { State }

// `reported` is in sites, and `accepted` in sightings.
pub data Counts { reported: Int, accepted: Int }

// It's `planned` until a site's viewing time has begun, and then `sealed` if a site that has begun
// is sealed from this person.
pub type Stage = planned | sealed | counted(Counts)

// `sites` is how many have viewing times.
pub data Turnout { sites: Int, stage: Stage }

pub fn for_user(db: State, user: User?, date: Date, now: Moment) -> Turnout {
  Turnout { sites: db.viewings.count_under(date), stage: stage_for(db, user, date, now) }
}

fn stage_for(db: State, user: User?, date: Date, now: Moment) -> Stage {
  keys = db.viewings.keys_in(:under(date))
  begun = keys.filter(key => db.viewings.get(key) is some(viewing) and viewing.starts_at <= now)
  if begun.is_empty() { return :planned }

  // No site can report before its viewing time, so counting the others gives nothing away.
  if user is some(reader) and begun.all(key => access.may_read_site(db, reader, date, key.1)) {
    return :counted(as_received(db, reader, date))
  }

  // A visitor sees what the decision rested on, and not what has come or gone since.
  decision = announcements.standing(db, date) else return :sealed
  :counted(as_announced(decision))
}

fn as_received(db: State, reader: User, date: Date) -> Counts {
  by_site = db.viewings.keys_in(:under(date)).map(key => at_site(db, reader, date, key.1))
  Counts { reported: by_site.sum(it => it.reported), accepted: by_site.sum(it => it.accepted) }
}

fn at_site(db: State, reader: User, date: Date, site_id: SiteId) -> Counts {
  received = access.reports_at(db, reader, date, site_id)
  Counts {
    reported: if received.any(((_, report)) => report.stands()) { 1 } else { 0 },
    accepted: received.count(((key, report)) => {
      report.stands()
        and report.is_sighting()
        and access.verdict(db, reader, key) is some(:accepted)
    }),
  }
}

fn as_announced(decision: Decision) -> Counts {
  Counts {
    reported: decision.sites.count(site => site.status is not :to_come | :watching | :overdue),
    accepted: decision.verdicts?.count((_, verdict) => verdict is :accepted) else 0,
  }
}
