// Publishing the committee's decision. The ruling is whatever the chair chose, and nothing here
// works one out from the reports.
import calls { Seen }
import time { Date }
import server/backend { Now, Staff, Tx, User }
import ../share/direction { isolated }
import ../share/rulings
import ./access
import ./board { Board }
import ./account
import ./announcements
import ./evenings { EveningDetails }
import ./hearing
import ./legible
import ./records {
  Decision, QuestionKey, ReportKey, Ruling, SiteId, SiteStanding, Statement, Verdict,
}
import ./reports { ReportId }
import ./reviews { ReviewDetails }
import ./state { State }
import ./status

// All that a decision rests on, apart from the time.
pub data Evidence {
  evening: EveningDetails,
  site_ids: List<SiteId>,
  reports: List<Exhibit>,
  decision_count: Int,
}

pub data Exhibit { id: ReportId, stands: Bool, reviews: List<ReviewDetails>, verdict: Verdict? }

fn Evidence.new(shown: Board) -> Evidence {
  Evidence {
    evening: shown.evening,
    site_ids: shown.sites.map(site => site.id),
    reports: shown.reports.map(report => Exhibit {
      id: report.id,
      stands: report.withdrawn_by is none,
      reviews: report.reviews.map(review => review.details),
      verdict: report.verdict,
    }),
    decision_count: shown.decisions.size,
  }
}

pub data Papers { board: Board, evidence: Evidence, why_too_soon: Text? }

// These come in one reply, so that the evidence is always that of the board on the chair's screen.
export query papers(staff: Staff, db: State, now: Now, date: Date) -> Papers {
  access.check_is_chair(staff)
  shown = board.for_user(db, User.of_staff(staff), date, now)
  Papers { evidence: Evidence(shown), board: shown, why_too_soon: why_too_soon(db, date, now) }
}

// Returns none once a site could have looked, or if there's already a decision to correct.
fn why_too_soon(db: State, date: Date, now: Moment) -> Text? {
  if db.is_decided(date) { return none }
  keys = db.viewings.keys_in(:under(date))
  if keys.is_empty() {
    return "This evening has no viewing times, so no site has begun, and it can't be decided."
  }

  if keys.any(key => db.viewings.get(key) is some(viewing) and viewing.starts_at <= now) {
    return none
  }

  "No site has begun its viewing time, so the decision can't be published yet."
}

// `is_meant` confirms a ruling that goes against the verdicts.
pub data Wording {
  ruling: Ruling,
  statement: Statement,
  is_not_waiting: Bool = false,
  is_meant: Bool = false,
}

// A second decision for an evening is a correction, and the first stays on the record.
export mutation publish(
  staff: Staff,
  edit db: State,
  edit tx: Tx,
  date: Date,
  seen: Seen<Evidence>,
  wording: Wording,
) {
  // It saves the ruling and the words that the chair sent, for that evening and no other.
  spec next = (date, (old db).decisions.count_in(:under(date)) + 1)
  claim if succeeds {
    db.decisions.differs_only_at((old db).decisions, next)
      and db.decisions.row(next) is some(saved)
      and saved.ruling == wording.ruling
      and saved.statement == wording.statement
  }

  // Unless the chair confirms otherwise, the month begins just if a standing sighting is accepted.
  claim if succeeds and not wording.is_meant {
    (wording.ruling is :month_begins) == any key: ReportKey {
      key.0 == date
        and hearing.is_standing_sighting(old db, key)
        and access.saved_verdict((old db).verdict_rows(), key) is some(:accepted)
    }
  }

  // The proofs of `State.rules` need these.
  claim if succeeds {
    hearing.has_heard_sightings(old db, tx.user_id, date)
      and hearing.has_read_answers(old db, tx.user_id, date)
  }

  claim if succeeds and db.decisions.row(next) is some(saved) {
    saved.verdicts is some(published)
      and hearing.are_as_recorded(published, old db, date)
      and every site in saved.sites {
        status.on_record(db, :recorded, date, site.site_id, tx.now) == site.status
          and site.name is some(name)
          and announcements.is_name_as_saved(name, old db, date, site.site_id)
      }
  }

  // The harm: a site whose sightings weren't accepted is given up on, unnoticed, with time to look.
  claim if succeeds and not wording.is_not_waiting {
    every site_id: SiteId {
      if status.on_record(old db, :recorded, date, site_id, tx.now) is some(:not_accepted) {
        db.viewings.row((date, site_id)) is some(viewing) and viewing.ends_at <= tx.now
      }
    }
  }

  access.check_is_chair(staff)
  legible.check_shows(wording.statement, field: "statement")
  chair = User.of_staff(staff)
  check_sightings(db, staff, tx.user_id, date)
  verdicts = standing_verdicts(db, staff, date)

  current = board.for_user(db, chair, date, tx.now)
  if why_too_soon(db, date, tx.now) is some(reason) { fail calls.invalid(reason) }
  seen.check_unchanged(
    Evidence(current),
    message: "Nothing was published, since the reports, reviews or verdicts have just changed. Look them over, and publish again.",
  )
  if current.sites.any(site => site.is_unfinished) and not wording.is_not_waiting {
    fail calls.invalid(
      "Some sites haven't finished. Wait for them, or say that you aren't waiting.",
      field: "is_not_waiting",
    )
  }

  has_accepted = verdicts.any((_, verdict) => verdict is :accepted)
  if not wording.is_meant
      and rulings.why_to_confirm(wording.ruling is :month_begins, has_accepted) is some(reason) {
    fail calls.invalid("{reason} Confirm that it's meant.", field: "is_meant")
  }

  if access.audience(chair) is not :committee { panic("the chair is on the committee") }
  standings = current.sites.map(site => SiteStanding {
    site_id: site.id,
    status: site.status else panic("nothing is sealed from the chair"),
    name: site.name,
  })

  prove every site in standings {
    status.on_record(db, :recorded, date, site.site_id, tx.now) == site.status
  }

  prove every key: (Date, SiteId) {
    if key.0 == date and db.viewings.row(key) is not none {
      any site in standings { site.site_id == key.1 }
    }
  }

  decision = Decision {
    ruling: wording.ruling,
    statement: wording.statement,
    chair_id: tx.user_id,
    chair_name: account.name_of(db, tx.user_id),
    published_at: tx.now,
    sites: standings,
    verdicts,
  }

  db.add_decision(date, decision)
}

fn check_sightings(db: State, staff: Staff, chair_id: Str, date: Date) {
  claim if succeeds {
    hearing.has_heard_sightings(db, chair_id, date) and hearing.has_read_answers(db, chair_id, date)
  }

  chair = User.of_staff(staff)
  keys = access.report_rows(db, staff).all().under(date).keys()
  if keys.first_where(key => is_unread(db, chair, chair_id, key)) is some((_, site_id, _)) {
    site = isolated(announcements.site_name(db, date, site_id))
    fail calls.invalid(
      "Nothing was published. A sighting has arrived from {site} that you haven't read."
    )
  }

  asked = access.question_keys(db, staff, date)
  if asked.first_where(key => is_answer_unread(db, chair, chair_id, key))
      is some((_, site_id, _, _)) {
    site = isolated(announcements.site_name(db, date, site_id))
    fail calls.invalid(
      "Nothing was published. An answer has arrived from {site} that you haven't read."
    )
  }

  if keys.first_where(key => is_unreviewed(db, chair, key)) is some((_, site_id, _)) {
    site = isolated(announcements.site_name(db, date, site_id))
    fail calls.invalid("Nothing was published. The sighting from {site} hasn't been reviewed.")
  }
}

// Fails if a sighting that stands has none.
fn standing_verdicts(db: State, staff: Staff, date: Date) -> Map<ReportKey, Verdict> {
  claim if succeeds { hearing.are_as_recorded(result, db, date) }

  chair = User.of_staff(staff)
  if access.audience(chair) is not :committee { panic("the chair is on the committee") }
  proof access.keys_have_date(db.report_rows(), date)
  reported = access.report_rows(db, staff).keys_in(:under(date))
  keys = reported.filter(key => {
    access.report(db, chair, key) is some(report) and report.is_sighting() and report.stands()
  })

  prove every key in reported { keys.has(key) == hearing.is_standing_sighting(db, key) }
  prove every key: ReportKey {
    if key.0 == date and hearing.is_standing_sighting(db, key) { reported.has(key) }
  }

  prove every key: ReportKey {
    keys.has(key) == (key.0 == date and hearing.is_standing_sighting(db, key))
  }

  if keys.first_where(key => access.verdict(db, chair, key) is none) is some((_, site_id, _)) {
    site = isolated(announcements.site_name(db, date, site_id))
    fail calls.invalid("Nothing was published. The sighting from {site} has no verdict.")
  }

  Map.of(keys, key => (key, access.verdict(db, chair, key) else panic("each has a verdict")))
}

// These are true of a row that can't be opened, so that one could never be passed over.

fn is_unread(db: State, chair: User, chair_id: Str, key: ReportKey) -> Bool {
  report = access.report(db, chair, key) else return true
  report.is_sighting() and not access.is_read_by(db, chair, chair_id, key)
}

fn is_answer_unread(db: State, chair: User, chair_id: Str, key: QuestionKey) -> Bool {
  question = access.question(db, chair, key) else return true
  question.answer is not none and not access.is_answer_read_by(db, chair, chair_id, key)
}

fn is_unreviewed(db: State, chair: User, key: ReportKey) -> Bool {
  report = access.report(db, chair, key) else return true
  report.is_sighting() and report.stands() and access.review_keys(db, chair, key).is_empty()
}
