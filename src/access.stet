// Who may see and do what. An export that takes `Staff` is for the committee alone, and every other
// test of who the user is belongs in this file.
import calls
import time { Date }
import server/backend { Staff, Tx, User }
import server/private_rows
import ./announcements
import ./names
import ./records { Question, QuestionKey, Report, ReportKey, Review, ReviewKey, SiteId, Verdict }
import ./roles
import ./state { QuestionRows, ReportRows, State, VerdictRows }

pub fn check_is_chair(staff: Staff) {
  if not roles.is_chair(staff.role) { fail calls.forbidden("Only the chair can do that.") }
}

// Refuses anyone else, and returns the chair as a user, for the functions here that take one.
pub fn as_chair(staff: Staff) -> User {
  claim if succeeds { result.role >= 1 }

  check_is_chair(staff)
  chair = User.of_staff(staff)

  // This can't happen, but a proof can't see that `User.of_staff` keeps the role.
  if not roles.is_on_committee(chair.role) { panic("the chair is on the committee") }
  chair
}

pub type Audience = visitor | observer | committee

pub fn audience(user: User?) -> Audience {
  known = user else return :visitor
  if roles.is_on_committee(known.role) { :committee } else { :observer }
}

pub fn is_on_committee(user: User) -> Bool { roles.is_on_committee(user.role) }
pub fn is_chair(user: User) -> Bool { roles.is_chair(user.role) }

// Whether the list of people offers to change someone's account. server/members enforces the same.
pub fn may_change_account(staff: Staff, user_id: Str, rank: Int) -> Bool {
  rank < staff.role or (rank == staff.role and roles.is_chair(staff.role) and user_id != staff.id)
}

// ## Reports

pub fn may_read_site(db: State, user: User, date: Date, site_id: SiteId) -> Bool {
  roles.is_on_committee(user.role) or db.postings.get(user.id) == site_id or db.is_decided(date)
}

// This is for claims. It doesn't call `may_read_site`, or a slip there would change them too.
pub spec fn is_sealed_from(db: State, user: User, date: Date, site_id: SiteId) -> Bool {
  user.role < 1 and db.postings.row(user.id) != site_id and db.decisions.count_in(:under(date)) == 0
}

// What's saved, whoever may read it. Only a claim can call this.
pub spec fn saved_report(rows: ReportRows, key: ReportKey) -> Report? {
  stored = try rows.row(key)
  stored.read(private_rows.read_as(stored.owner))
}

// How many reports someone has sent as a witness on an evening, withdrawn or not.
pub spec fn sent_count(rows: ReportRows, date: Date, user_id: Str) -> Int {
  rows.keys_in(:under(date)).count(key => {
    saved_report(rows, key) is some(saved) and not saved.is_relayed and saved.entered_by == user_id
  })
}

// A report that's sealed from the user is none, just as if it didn't exist.
pub fn report(db: State, user: User, key: ReportKey) -> Report? fails nothing {
  claim if is_sealed_from(db, user, key.0, key.1) {
    result is none
  } else {
    identical(result, saved_report(db.report_rows(), key))
  }

  if not may_read_site(db, user, key.0, key.1) { return none }
  stored = try db.report_rows().get(key)
  stored.read(private_rows.read_as(stored.owner))
}

// A site's reports, oldest first, or no reports if they're sealed from the user.
pub fn reports_at(db: State, user: User, date: Date, site_id: SiteId) -> List<(ReportKey, Report)>
    fails nothing {
  claim every (key, found) in result {
    key.0 == date
      and key.1 == site_id
      and identical(saved_report(db.report_rows(), key), some(found))
  }

  claim every i in 1..result.size { result[i - 1].0 < result[i].0 }
  claim if not is_sealed_from(db, user, date, site_id) {
    result.map(item => item.0) == db.report_rows().keys_in(:under((date, site_id)))
  }

  claim if is_sealed_from(db, user, date, site_id) {
    result.is_empty()
  } else {
    every key: ReportKey {
      if key.0 == date and key.1 == site_id and saved_report(db.report_rows(), key) is not none {
        any (listed, _) in result { listed == key }
      }
    }
  }

  if not may_read_site(db, user, date, site_id) { return [] }
  proof keys_have_site(db.report_rows(), date, site_id)
  keys = db.report_rows().keys_in(:under((date, site_id)))
  keys.map(key => (key, report(db, user, key) else panic("the site isn't sealed")))
}

// The reports that the user sent as a witness. These stay theirs to read and withdraw, even at a
// site that's been sealed from them by a move.
pub fn own_reports(db: State, user: User, date: Date) -> List<(ReportKey, Report)> fails nothing {
  claim result.size == sent_count(db.report_rows(), date, user.id)
  claim every (key, found) in result {
    key.0 == date
      and identical(saved_report(db.report_rows(), key), some(found))
      and not found.is_relayed
      and found.entered_by == user.id
  }

  claim every key: ReportKey {
    if key.0 == date
        and saved_report(db.report_rows(), key) is some(saved)
        and not saved.is_relayed
        and saved.entered_by == user.id {
      any (listed, _) in result { listed == key }
    }
  }

  proof keys_have_date(db.report_rows(), date)
  db.report_rows().keys_in(:under(date)).filter_map(key => (key, try own_report(db, user, key)))
}

// As steps beside other claims, these two take a long search.

pub proof fn keys_have_date(rows: ReportRows, date: Date) {
  claim every key in rows.keys_in(:under(date)) { key.0 == date }
}

pub proof fn keys_have_site(rows: ReportRows, date: Date, site_id: SiteId) {
  claim every key in rows.keys_in(:under((date, site_id))) { key.0 == date and key.1 == site_id }
}

pub fn own_report(db: State, user: User, key: ReportKey) -> Report? fails nothing {
  claim if saved_report(db.report_rows(), key) is some(saved)
      and not saved.is_relayed
      and saved.entered_by == user.id {
    identical(result, some(saved))
  } else {
    result is none
  }

  stored = try db.report_rows().get(key)
  found = try stored.read(private_rows.read_as(stored.owner))
  if found.is_witnessed_by(user.id) { found } else { none }
}

// Only the committee can list or count every site's reports.
pub fn report_rows(db: State, _: Staff) -> read ReportRows {
  from db

  db.report_rows()
}

// As its observer, or by entering what's phoned in.
pub fn may_report_for(db: State, user: User, site_id: SiteId) -> Bool {
  roles.is_on_committee(user.role) or db.postings.get(user.id) == site_id
}

pub fn check_is_posted_at(db: State, tx: Tx, site_id: SiteId) {
  if db.postings.get(tx.user_id) != site_id {
    fail calls.forbidden("You aren't posted to that site, so you can't report for it.")
  }
}

pub fn may_withdraw(user_id: Str, rank: Int, saved: Report) -> Bool {
  is_own = saved.entered_by == user_id
  if not saved.is_relayed { return is_own }
  roles.is_chair(rank) or (is_own and roles.is_on_committee(rank))
}

// ## Reviews

// This is the only way that an export can look inside a review.
pub fn review(db: State, user: User, key: ReviewKey) -> Review? fails nothing {
  claim if result is not none { user.role >= 1 }

  if not roles.is_on_committee(user.role) { return none }
  stored = try db.review_rows().get(key)
  stored.read(private_rows.read_as(stored.owner))
}

pub fn review_keys(db: State, user: User, key: ReportKey) -> List<ReviewKey> fails nothing {
  claim if user.role >= 1 {
    result.size == db.review_rows().count_in(:under(key))
  } else {
    result.is_empty()
  }

  if not roles.is_on_committee(user.role) { return [] }
  db.review_rows().keys_in(:under(key))
}

pub fn is_read_by(db: State, user: User, reader_id: Str, key: ReportKey) -> Bool fails nothing {
  claim if result { user.role >= 1 }

  roles.is_on_committee(user.role) and db.reading_rows().has((key.0, key.1, key.2, reader_id))
}

// Returns why a committee member can't review this sighting, or none if they can.
pub fn review_refusal(db: State, user_id: Str, sighting: Report) -> Text? {
  if sighting.is_witnessed_by(user_id) or is_named_as_witness(db, user_id, sighting) {
    return "You can't review your own sighting, so another member has to."
  }

  // They typed the witness's name, so it can't show that the witness was someone else.
  if sighting.entered_by == user_id {
    return "You entered this sighting, so another member has to review it."
  }

  if not sighting.stands() { return "That sighting has been withdrawn." }
  none
}

// Their name counts as it was when the call came, and as it is now, since they may have joined
// later. A sighting that was sent counts too, since two saved names can match.
fn is_named_as_witness(db: State, user_id: Str, sighting: Report) -> Bool {
  if sighting.witness_ids.has(user_id) { return true }
  db.names.get(user_id) is some(name) and names.key_of(name) == names.key_of(sighting.witness)
}

// ## Questions

fn may_read_questions(db: State, user: User, key: ReportKey) -> Bool {
  roles.is_on_committee(user.role) or own_report(db, user, key) is not none
}

// They're neither on the committee nor this sighting's witness. This is for claims, so it doesn't
// call `may_read_questions`.
pub spec fn is_outside_hearing(db: State, user: User, key: ReportKey) -> Bool {
  is_witness = saved_report(db.report_rows(), key) is some(saved)
    and not saved.is_relayed
    and saved.entered_by == user.id
  user.role < 1 and not is_witness
}

// What's saved, whoever may read it. Only a claim can call this.
pub spec fn saved_question(rows: QuestionRows, key: QuestionKey) -> Question? {
  stored = try rows.row(key)
  stored.read(private_rows.read_as(stored.owner))
}

// A question that the user may not read is none, just as if it hadn't been asked.
pub fn question(db: State, user: User, key: QuestionKey) -> Question? fails nothing {
  claim if is_outside_hearing(db, user, (key.0, key.1, key.2)) {
    result is none
  } else {
    identical(result, saved_question(db.question_rows(), key))
  }

  if not may_read_questions(db, user, (key.0, key.1, key.2)) { return none }
  stored = try db.question_rows().get(key)
  stored.read(private_rows.read_as(stored.owner))
}

// A sighting's questions with their numbers, oldest first, or none if the user may not read them.
pub fn questions_on(db: State, user: User, key: ReportKey) -> List<(Int, Question)> fails nothing {
  claim if is_outside_hearing(db, user, key) { result.is_empty() }

  if not may_read_questions(db, user, key) { return [] }
  keys = db.question_rows().keys_in(:under(key))
  keys.map(asked => (asked.3, question(db, user, asked) else panic("its key has just been listed")))
}

// Only the committee can list every sighting's questions.
pub fn question_keys(db: State, _: Staff, date: Date) -> List<QuestionKey> {
  db.question_rows().all().under(date).keys()
}

pub fn is_answer_read_by(db: State, user: User, reader_id: Str, key: QuestionKey) -> Bool
    fails nothing {
  claim if result { user.role >= 1 }

  roles.is_on_committee(user.role)
    and db.answer_reading_rows().has((key.0, key.1, key.2, key.3, reader_id))
}

pub fn may_answer(user_id: Str, rank: Int, sighting: Report) -> Bool {
  if sighting.is_relayed { roles.is_on_committee(rank) } else { sighting.entered_by == user_id }
}

// ## Verdicts

// What's saved, whoever may read it. Only a claim can call this.
pub spec fn saved_verdict(rows: VerdictRows, key: ReportKey) -> Verdict? {
  stored = try rows.row(key)
  stored.read(private_rows.read_as(stored.owner))
}

// For claims. The committee goes by the verdicts as they're recorded now, and anyone else by those
// that the newest decision published.
pub type Basis = recorded | published

pub spec fn basis_for(user: User) -> Basis {
  if user.role >= 1 { :recorded } else { :published }
}

pub spec fn verdict_as(basis: Basis, db: State, key: ReportKey) -> Verdict? {
  match basis {
    :recorded => saved_verdict(db.verdict_rows(), key)
    :published => announcements.published_verdict(db, key)
  }
}

pub fn verdict(db: State, user: User, key: ReportKey) -> Verdict? fails nothing {
  claim result == verdict_as(basis_for(user), db, key)

  if not roles.is_on_committee(user.role) { return announcements.verdict_on(db, key) }
  stored = try db.verdict_rows().get(key)
  stored.read(private_rows.read_as(stored.owner))
}
