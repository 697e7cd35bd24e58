// Published decisions, as anyone may read them.
import time { Date }
import ./records { Decision, Ruling, SiteId }
import ./state { State }
import ./status { Status }

pub data Announcement {
  key number: Int,
  ruling: Ruling,
  statement: Text,
  chair_name: Text,
  published_at: Moment,
}

// The newest is first.
pub fn for_evening(db: State, date: Date) -> List<Announcement> {
  db.decisions.all()
    .under(date)
    .reversed()
    .to_list()
    .map((((_, number), decision)) => Announcement {
      number,
      ruling: decision.ruling,
      statement: decision.statement,
      chair_name: decision.chair_name,
      published_at: decision.published_at,
    })
}

// The decision that stands, which is the newest.
pub fn standing(db: State, date: Date) -> Decision? {
  db.decisions.get((date, db.decisions.count_under(date)))
}

// Where a site stood when the newest decision was published.
pub fn status_of(db: State, date: Date, site_id: SiteId) -> Status? {
  (try standing(db, date)).sites.first_where(site => site.site_id == site_id)?.status
}
