// Published decisions, as anyone may read them.
import time { Date }
import ../share/site_status { Status }
import ./records { Decision, ReportKey, Ruling, SiteId, SiteName, AnnouncedSite, Verdict }
import ./sites
import ./state { State }

pub data Announcement {
  key number: Int,
  ruling: Ruling,
  statement: Text,
  chair_name: Text,
  published_at: Moment,
  // The sites that had standing sightings. It's none in a decision from before there were verdicts.
  verdicts: List<SiteVerdicts>?,
}

// `reasons` has one for each sighting that wasn't accepted.
pub data SiteVerdicts { key site_id: SiteId, name: SiteName, accepted: Int, reasons: List<Verdict> }

// The newest is first.
pub fn for_evening(db: State, date: Date) -> List<Announcement> {
  claim are_true(result, db, date)

  keys = db.decisions.keys_in(:under(date))
  prove every key in keys { key.0 == date }
  keys.reversed().map(key => {
    decision = db.decisions.get(key) else panic("its key has just been listed")
    Announcement {
      number: key.1,
      ruling: decision.ruling,
      statement: decision.statement,
      chair_name: decision.chair_name,
      published_at: decision.published_at,
      verdicts: decision.verdicts.map(published => by_site(decision.sites, published)),
    }
  })
}

fn by_site(announced: [AnnouncedSite], published: Map<ReportKey, Verdict>) -> List<SiteVerdicts> {
  claim are_all_listed(result, announced, published)

  announced
    .map(site => verdicts_at(site, published))
    .filter(site => site.accepted > 0 or not site.reasons.is_empty())
}

fn verdicts_at(site: AnnouncedSite, published: Map<ReportKey, Verdict>) -> SiteVerdicts {
  claim result.site_id == site.site_id and is_counted(result, published)

  found = published.filter((key, _) => key.1 == site.site_id).values()
  prove every kind: Verdict {
    found.count(it => it == kind)
      == published.count((key, verdict) => key.1 == site.site_id and verdict == kind)
  }

  SiteVerdicts {
    site_id: site.site_id,
    name: site.name else panic("a decision that has verdicts has names"),
    accepted: found.count(verdict => verdict is :accepted),
    reasons: found.filter(verdict => verdict is not :accepted),
  }
}

spec fn is_counted(site: SiteVerdicts, published: Map<ReportKey, Verdict>) -> Bool {
  every kind: Verdict {
    shown = if kind is :accepted { site.accepted } else { site.reasons.count(it => it == kind) }
    shown == published.count((key, verdict) => key.1 == site.site_id and verdict == kind)
  }
}

spec fn are_all_listed(
  shown: [SiteVerdicts],
  announced: [AnnouncedSite],
  published: Map<ReportKey, Verdict>,
) -> Bool {
  has_every_site = every site in announced {
    if (any key, _ in published { key.1 == site.site_id }) {
      any listed in shown { listed.site_id == site.site_id }
    }
  }

  has_every_site and every listed in shown { is_counted(listed, published) }
}

// They're all of that evening's decisions as they were saved, with the newest first.
pub spec fn are_true(shown: [Announcement], db: State, date: Date) -> Bool {
  are_as_saved = every item in shown {
    db.decisions.row((date, item.number)) is some(saved)
      and item.ruling == saved.ruling
      and item.statement == saved.statement
      and if saved.verdicts is some(published) {
        item.verdicts is some(listed) and are_all_listed(listed, saved.sites, published)
      } else {
        item.verdicts is none
      }
  }

  are_as_saved
    and shown.size == db.decisions.count_in(:under(date))
    and every i in 1..shown.size { shown[i].number < shown[i - 1].number }
}

// A correction takes an earlier decision's place, so this is the one that counts.
pub fn newest_decision(db: State, date: Date) -> Decision? {
  db.decisions.get((date, db.decisions.count_under(date)))
}

// Where a site stood when the newest decision was published.
pub fn status_of(db: State, date: Date, site_id: SiteId) -> Status? {
  claim is_status_as_saved(result, db, date, site_id)

  announced_site(db, date, site_id)?.status
}

// A board asks this for each site and report, so it doesn't copy the whole decision.
fn announced_site(db: State, date: Date, site_id: SiteId) -> AnnouncedSite? {
  newest = (date, db.decisions.count_under(date))
  try db.decisions.read(newest, decision => {
    some(copy try decision.sites.first_where(site => site.site_id == site_id))
  })
}

pub spec fn is_status_as_saved(shown: Status?, db: State, date: Date, site_id: SiteId) -> Bool {
  newest = db.decisions.row((date, db.decisions.count_in(:under(date)))) else return shown is none
  if shown is none {
    return every site in newest.sites { site.site_id != site_id }
  }

  any site in newest.sites { site.site_id == site_id and site.status == shown }
}

// A sighting's verdict in the newest decision.
pub fn verdict_on(db: State, key: ReportKey) -> Verdict? {
  claim result == published_verdict(db, key)

  newest = (key.0, db.decisions.count_under(key.0))
  try db.decisions.read(newest, decision => some(copy try decision.verdicts?.get(key)))
}

pub spec fn published_verdict(db: State, key: ReportKey) -> Verdict? {
  newest = try db.decisions.row((key.0, db.decisions.count_under(key.0)))
  (try newest.verdicts).get(key)
}

// What a site is called wherever this evening is shown. Its first decision fixes that, and each
// correction passes it on.
pub fn site_name(db: State, date: Date, site_id: SiteId) -> SiteName {
  claim if succeeds { is_name_as_saved(result, db, date, site_id) }

  announced_site(db, date, site_id)?.name else sites.find(db, site_id).name
}

// It's the name in the newest decision, and only follows the site's own if that has none.
pub spec fn is_name_as_saved(shown: Str, db: State, date: Date, site_id: SiteId) -> Bool {
  if db.decisions.row((date, db.decisions.count_in(:under(date)))) is some(newest)
      and newest.sites.first_where(site => site.site_id == site_id) is some(announced)
      and announced.name is some(name) {
    return shown == name
  }

  db.sites.row(site_id) is some(site) and shown == site.name
}
