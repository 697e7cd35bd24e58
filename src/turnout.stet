// How much lay behind an evening, as one person may know it. It says no more than their board does.
import time { Date }
import server/backend { User }
import ./access
import ./announcements
import ./hearing
import ./records { Decision, ReportKey, SiteId }
import ./state { State }

// `reported` is in sites, and `accepted` in sightings.
pub data Counts { reported: Int, accepted: Int }

// It's `planned` until a site's viewing time has begun, and then `sealed` if a site that has begun
// is sealed from this person.
pub type Stage = planned | sealed | counted(Counts)

// `sites` is how many have viewing times.
pub data Turnout { sites: Int, stage: Stage }

pub fn for_user(db: State, user: User?, date: Date, now: Moment) -> Turnout {
  claim is_true(result, db, user, date, now)

  // The harm: a silent site is said to have reported, or one site passes for two.
  claim if user is not none and result.stage is :counted(counts) {
    counts.reported <= db.viewings.keys_in(:under(date)).count(key => has_reported(db, date, key.1))
  }

  // The harm: someone outside the committee learns of a verdict that hasn't been published.
  claim if db.decisions.count_in(:under(date)) == 0 and result.stage is :counted(counts) {
    user is some(reader) and (reader.role >= 1 or counts.accepted == 0)
  }

  proof if user is some(reader) { none_accepted_unless_published(db, reader, date) }
  Turnout { sites: db.viewings.count_under(date), stage: stage_for(db, user, date, now) }
}

fn stage_for(db: State, user: User?, date: Date, now: Moment) -> Stage {
  claim is_true_stage(result, db, user, date, now)

  keys = db.viewings.keys_in(:under(date))
  if keys.all(key => is_to_come(db, key, now)) { return :planned }

  // No site can report before its viewing time, so one that's still to come has nothing to hide.
  if user is some(reader)
      and keys.all(
        key => access.may_read_site(db, reader, date, key.1) or is_to_come(db, key, now)
      ) {
    return :counted(as_received(db, reader, date))
  }

  // A visitor sees what the decision rested on, and not what has come or gone since.
  if not db.is_decided(date) { return :sealed }
  :counted(
    as_announced(announcements.newest_decision(db, date) else panic("decisions count from 1"))
  )
}

fn is_to_come(db: State, key: (Date, SiteId), now: Moment) -> Bool {
  viewing = db.viewings.get(key) else panic("its key has just been listed")
  now < viewing.starts_at
}

fn as_received(db: State, reader: User, date: Date) -> Counts {
  claim are_as_received(result, db, reader, date)

  keys = db.viewings.keys_in(:under(date))
  var total = Counts { reported: 0, accepted: 0 }
  for done, (_, site_id) in keys {
    invariant total.reported
      == keys[..done].count(key => is_known_to_have_reported(db, reader, date, key.1))
    invariant total.accepted == keys[..done].sum(key => known_accepted(db, reader, date, key.1))

    here = at_site(db, reader, date, site_id)
    total.reported += here.reported
    total.accepted += here.accepted
  }

  total
}

fn at_site(db: State, reader: User, date: Date, site_id: SiteId) -> Counts {
  claim result.reported == if is_known_to_have_reported(db, reader, date, site_id) { 1 } else { 0 }
  claim result.accepted == known_accepted(db, reader, date, site_id)

  received = access.reports_at(db, reader, date, site_id)
  Counts {
    reported: if received.any(((_, report)) => report.stands()) { 1 } else { 0 },
    accepted: received.count(((key, report)) => {
      report.stands()
        and report.is_sighting()
        and access.verdict(db, reader, key) is some(:accepted)
    }),
  }
}

fn as_announced(decision: Decision) -> Counts {
  claim are_as_announced(result, decision)

  Counts {
    reported: decision.sites.count(site => site.status is not :to_come | :watching | :overdue),
    accepted: decision.verdicts?.count((_, verdict) => verdict is :accepted) else 0,
  }
}

// ## For claims

pub spec fn is_true(shown: Turnout, db: State, user: User?, date: Date, now: Moment) -> Bool {
  shown.sites == db.viewings.count_in(:under(date))
    and is_true_stage(shown.stage, db, user, date, now)
}

spec fn is_true_stage(stage: Stage, db: State, user: User?, date: Date, now: Moment) -> Bool {
  keys = db.viewings.keys_in(:under(date))
  if every key in keys { not has_begun(db, key, now) } { return stage is :planned }
  if user is some(reader) and every key in keys {
    not has_begun(db, key, now) or not access.is_sealed_from(db, reader, date, key.1)
  } {
    return stage is :counted(counts) and are_as_received(counts, db, reader, date)
  }

  if db.decisions.count_in(:under(date)) == 0 { return stage is :sealed }
  newest = db.decisions.row((date, db.decisions.count_under(date))) else return false
  stage is :counted(counts) and are_as_announced(counts, newest)
}

spec fn has_begun(db: State, key: (Date, SiteId), now: Moment) -> Bool {
  db.viewings.row(key) is some(viewing) and viewing.starts_at <= now
}

spec fn are_as_received(counts: Counts, db: State, reader: User, date: Date) -> Bool {
  keys = db.viewings.keys_in(:under(date))
  counts.reported == keys.count(key => is_known_to_have_reported(db, reader, date, key.1))
    and counts.accepted == keys.sum(key => known_accepted(db, reader, date, key.1))
}

spec fn has_reported(db: State, date: Date, site_id: SiteId) -> Bool {
  any key: ReportKey {
    key.0 == date
      and key.1 == site_id
      and access.saved_report(db.report_rows(), key) is some(report)
      and report.withdrawal is none
  }
}

spec fn is_known_to_have_reported(db: State, reader: User, date: Date, site_id: SiteId) -> Bool {
  not access.is_sealed_from(db, reader, date, site_id) and has_reported(db, date, site_id)
}

spec fn known_accepted(db: State, reader: User, date: Date, site_id: SiteId) -> Int {
  if access.is_sealed_from(db, reader, date, site_id) { return 0 }
  db.report_rows().keys_in(:under((date, site_id))).count(key => {
    hearing.is_standing_sighting(db, key)
      and access.verdict_as(access.basis_for(reader), db, key) is some(:accepted)
  })
}

proof fn none_accepted_unless_published(db: State, reader: User, date: Date) {
  claim if reader.role < 1 and db.decisions.count_in(:under(date)) == 0 {
    db.viewings.keys_in(:under(date)).sum(key => known_accepted(db, reader, date, key.1)) == 0
  }

  if reader.role < 1 and db.decisions.count_in(:under(date)) == 0 {
    prove every key: ReportKey {
      if key.0 == date { announcements.published_verdict(db, key) is none }
    }

    prove every site_id: SiteId { known_accepted(db, reader, date, site_id) == 0 } by {
      access.keys_have_site(db.report_rows(), date, site_id)
    }
  }
}

spec fn are_as_announced(counts: Counts, decision: Decision) -> Bool {
  reported = decision.sites.count(site => {
    site.status is :cloud | :clear | :not_accepted | :sighting | :accepted
  })

  published = decision.verdicts else return counts.reported == reported and counts.accepted == 0
  counts.reported == reported
    and counts.accepted == published.count((_, verdict) => verdict is :accepted)
}
