// The places where the committee has observers.
import calls { Edit }
import fields
import text_search
import tzdata
import server/backend { Staff, Tx }
import ./account
import ./legible
import ./names
import ./records { Site, SiteId, SiteName }
import ./state { State }
import ./zone_corrections

pub data SiteDetails { name: SiteName, zone: Text, is_retired: Bool = false }
pub data ListedSite { key id: SiteId, details: SiteDetails, observers: List<Text> }

pub ListedSite is fields.Fields

fn details_of(site: Site) -> SiteDetails {
  SiteDetails { name: site.name, zone: site.zone, is_retired: site.is_retired }
}

export query list(_: Staff, db: State) -> List<ListedSite> {
  db.sites.all().map(row => ListedSite {
    id: row.key(),
    details: details_of(row.value()),
    observers: observers_at(db, row.key()),
  })
}

// The names of those who are posted to a site.
pub fn observers_at(db: State, id: SiteId) -> List<Text> {
  var posted = List<Text>()
  for user_id, site_id in db.postings.all().to_map() {
    if site_id == id { posted.push(account.name_of(db, user_id)) }
  }

  posted.sorted()
}

const max_zones_offered = 8

// The time zones whose names have what was typed in them.
export query zones(_: Staff, typed: Text) -> List<Text> {
  wanted = typed.trim().replace(" ", "_")
  var found = tzdata.names().filter(name => text_search.contains(name, wanted))
  found.truncate(max_zones_offered)
  found
}

export mutation add(_: Staff, edit db: State, details: SiteDetails) -> SiteId {
  id = db.sites.size() + 1
  db.sites.insert(id, checked_site(db, id, details))
  id
}

export mutation update(
  staff: Staff,
  edit db: State,
  edit tx: Tx,
  id: SiteId,
  change: Edit<SiteDetails>,
) -> SiteDetails {
  saved = find(db, id)
  site = checked_site(db, id, change.over(details_of(saved)))
  if site.zone != saved.zone {
    zone_corrections.move_viewings(edit db, staff, id, site.zone, tx.now)
  }

  db.sites.put(id, site)
  details_of(site)
}

pub fn find(db: State, id: SiteId) -> Site {
  db.sites.get(id) else fail calls.not_found("There's no such site.")
}

fn checked_site(db: State, id: SiteId, details: SiteDetails) -> Site {
  SiteDetails { name, zone, is_retired } = details
  if tzdata.load(zone) is none {
    fail calls.invalid("Choose a time zone from the list.", field: "zone")
  }

  // A name that's already saved is kept, even if it would now be refused.
  if db.sites.get(id)?.name != name { check_new_name(db, id, name) }
  Site { name, zone, is_retired }
}

fn check_new_name(db: State, id: SiteId, name: SiteName) {
  legible.check_shows(name, field: "name")
  for other_id, other in db.sites.all().to_map() {
    if other_id != id and names.key_of(other.name) == names.key_of(name) {
      fail calls.invalid("There's already a site with that name.", field: "name")
    }
  }
}
