// Who may see and do what. An export that takes `Staff` is for the committee alone, and every other
// test of who the user is belongs in this file.
import calls
import time { Date }
import server/backend { Staff, Tx, User }
import server/private_rows
import ./names
import ./records { Report, ReportKey, Review, ReviewKey, SiteId }
import ./roles
import ./state { State }

pub fn check_is_chair(staff: Staff) {
  if not roles.is_chair(staff.role) { fail calls.forbidden("Only the chair can do that.") }
}

pub type Audience = visitor | observer | committee

pub fn audience(user: User?) -> Audience {
  known = user else return :visitor
  if roles.is_on_committee(known.role) { :committee } else { :observer }
}

pub fn may_publish(user: User) -> Bool { roles.is_chair(user.role) }

// ## Reports

// A report belongs to its site.
pub fn owner_for(site_id: SiteId) -> Text { "{site_id}" }

pub fn may_read_site(db: State, user: User, date: Date, site_id: SiteId) -> Bool {
  roles.is_on_committee(user.role) or db.postings.get(user.id) == site_id or db.is_decided(date)
}

// This is the only way that an export can look inside a report. One that's sealed from the user is
// none, just as if it didn't exist.
pub fn report(db: State, user: User, key: ReportKey) -> Report? {
  claim if result is not none {
    user.role >= 1 or db.postings.row(user.id) == key.1 or db.decisions.count_in(:under(key.0)) > 0
  }

  if not may_read_site(db, user, key.0, key.1) { return none }
  stored = try db.reports.get(key)
  stored.read(private_rows.read_as(stored.owner))
}

// A site's reports, oldest first, or no reports if they're sealed from the user.
pub fn reports_at(db: State, user: User, date: Date, site_id: SiteId) -> List<(ReportKey, Report)> {
  if not may_read_site(db, user, date, site_id) { return [] }
  db.reports.all()
    .under((date, site_id))
    .keys()
    .filter_map(key => some((key, try report(db, user, key))))
}

pub fn check_is_posted_at(db: State, tx: Tx, site_id: SiteId) {
  if db.postings.get(tx.user_id) != site_id {
    fail calls.forbidden("You aren't posted to that site, so you can't report for it.")
  }
}

pub fn may_withdraw(user_id: Str, rank: Int, saved: Report) -> Bool {
  if saved.is_relayed { roles.is_on_committee(rank) } else { saved.entered_by == user_id }
}

// ## Reviews

// This is the only way that an export can look inside a review.
pub fn review(db: State, user: User, key: ReviewKey) -> Review? {
  claim if result is not none { user.role >= 1 }

  if not roles.is_on_committee(user.role) { return none }
  stored = try db.reviews.get(key)
  stored.read(private_rows.read_as(stored.owner))
}

// Returns why a committee member can't review this sighting, or none if they can.
pub fn review_refusal(db: State, user_id: Str, sighting: Report) -> Text? {
  if sighting.is_witnessed_by(user_id) or is_named_as_witness(db, user_id, sighting) {
    return "You can't review your own sighting."
  }

  // They typed the witness's name, so it can't show that the witness was someone else.
  if sighting.entered_by == user_id {
    return "You entered this sighting, so another member has to review it."
  }

  if not sighting.stands() { return "That sighting has been withdrawn." }
  none
}

// Their name counts as it was when the call came, and as it is now, since they may have joined
// later.
fn is_named_as_witness(db: State, user_id: Str, sighting: Report) -> Bool {
  if sighting.witness_ids.has(user_id) { return true }
  sighting.is_relayed
    and db.names.get(user_id) is some(name)
    and names.key_of(name) == names.key_of(sighting.witness)
}
