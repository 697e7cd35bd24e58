// Publishing the committee's decision. The ruling is whatever the chair chose, and nothing here
// works one out from the reports.
import calls { Seen }
import time { Date }
import server/backend { Now, Staff, Tx, User }
import ../share/rulings
import ./access
import ./account
import ./announcements
import ./board { Board, SiteLine }
import ./evenings { EveningDetails }
import ./hearing
import ./legible
import ./readiness
import ./records { Decision, ReportKey, Ruling, SiteId, AnnouncedSite, Statement, Verdict }
import ./reports { ReportId }
import ./reviews { ReviewDetails }
import ./state { State }
import ./status

// All that a decision rests on, apart from the time.
pub data Evidence {
  evening: EveningDetails,
  site_ids: List<SiteId>,
  reports: List<Exhibit>,
  decision_count: Int,
}

pub data Exhibit { id: ReportId, stands: Bool, reviews: List<ReviewDetails>, verdict: Verdict? }

fn Evidence.new(shown: Board) -> Evidence {
  Evidence {
    evening: shown.evening,
    site_ids: shown.sites.map(site => site.id),
    reports: shown.reports.map(report => Exhibit {
      id: report.id,
      stands: report.withdrawn_by is none,
      reviews: report.reviews.map(review => review.details),
      verdict: report.verdict,
    }),
    decision_count: shown.decisions.size,
  }
}

pub data Papers { board: Board, evidence: Evidence, why_too_soon: Text? }

// These come in one reply, so that the evidence is always that of the board on the chair's screen.
export query papers(staff: Staff, db: State, now: Now, date: Date) -> Papers {
  shown = board.for_user(db, access.as_chair(staff), date, now)
  Papers { evidence: Evidence(shown), board: shown, why_too_soon: why_too_soon(db, date, now) }
}

// Returns none once a site could have looked, or if there's already a decision to correct.
fn why_too_soon(db: State, date: Date, now: Moment) -> Text? {
  if db.is_decided(date) { return none }
  keys = db.viewings.keys_in(:under(date))
  if keys.is_empty() {
    return "This evening has no viewing times, so no site has begun, and it can't be decided."
  }

  if keys.any(key => db.viewings.get(key) is some(viewing) and viewing.starts_at <= now) {
    return none
  }

  "No site has begun its viewing time, so the decision can't be published yet."
}

// `is_meant` confirms a ruling that goes against the verdicts.
pub data Wording {
  ruling: Ruling,
  statement: Statement,
  is_not_waiting: Bool = false,
  is_meant: Bool = false,
}

// A second decision for an evening is a correction, and the first stays on the record.
export mutation publish(
  staff: Staff,
  edit db: State,
  edit tx: Tx,
  date: Date,
  seen: Seen<Evidence>,
  wording: Wording,
) {
  // It saves the ruling and the words that the chair sent, for that evening and no other.
  spec next = (date, (old db).decisions.count_in(:under(date)) + 1)
  claim if succeeds {
    db.decisions.differs_only_at((old db).decisions, next)
      and db.decisions.row(next) is some(saved)
      and saved.ruling == wording.ruling
      and saved.statement == wording.statement
  }

  // Unless the chair confirms otherwise, the month begins just if a standing sighting is accepted.
  claim if succeeds and not wording.is_meant {
    (wording.ruling is :month_begins) == any key: ReportKey {
      key.0 == date
        and hearing.is_standing_sighting(old db, key)
        and access.saved_verdict((old db).verdict_rows(), key) is some(:accepted)
    }
  }

  // The harm: a site whose sightings weren't accepted is given up on, unnoticed, with time to look.
  claim if succeeds and not wording.is_not_waiting {
    every site_id: SiteId {
      if status.on_record(old db, :recorded, date, site_id, tx.now) is some(:not_accepted) {
        db.viewings.row((date, site_id)) is some(viewing) and viewing.ends_at <= tx.now
      }
    }
  }

  // The chair is refused in this order.
  chair = access.as_chair(staff)
  legible.check_shows(wording.statement, field: "statement")
  readiness.check(db, staff, tx.user_id, date)
  current = board.for_user(db, chair, date, tx.now)
  if why_too_soon(db, date, tx.now) is some(reason) { fail calls.invalid(reason) }
  seen.check_unchanged(Evidence(current), message: evidence_has_changed)
  check_not_waiting(wording, current.sites)
  verdicts = readiness.verdicts(db, staff, date)
  check_meant(wording, verdicts)

  decision = Decision {
    ruling: wording.ruling,
    statement: wording.statement,
    chair_id: tx.user_id,
    chair_name: account.name_of(db, tx.user_id),
    published_at: tx.now,
    sites: sites_to_announce(db, chair, current, tx.now),
    verdicts,
  }

  db.add_decision(date, decision)
}

const evidence_has_changed = "Nothing was published, since the reports, reviews or verdicts have just changed. Look them over, and publish again."

fn check_not_waiting(wording: Wording, lines: [SiteLine]) {
  if lines.any(line => line.is_unfinished) and not wording.is_not_waiting {
    fail calls.invalid(
      "Some sites haven't finished. Wait for them, or say that you aren't waiting.",
      field: "is_not_waiting",
    )
  }
}

fn check_meant(wording: Wording, verdicts: Map<ReportKey, Verdict>) {
  has_accepted = verdicts.any((_, verdict) => verdict is :accepted)
  if not wording.is_meant
      and rulings.why_to_confirm(wording.ruling is :month_begins, has_accepted) is some(reason) {
    fail calls.invalid("{reason} Confirm that it's meant.", field: "is_meant")
  }
}

// A decision saves each site's name and status from the chair's board. The other parameters are for
// the claims, which the proofs of `State.rules` need.
fn sites_to_announce(db: State, chair: User, current: Board, now: Moment) -> List<AnnouncedSite> {
  // The claims use this count in a key.
  proved require db.decisions.count_in(:under(current.date)) <= Int.max_value()
  proved require chair.role >= 1
    and board.has_true_line_for_each_site(current.sites, db, chair, current.date, now)
  claim every site in result {
    status.on_record(db, :recorded, current.date, site.site_id, now) == site.status
      and site.name is some(name)
      and announcements.is_name_as_saved(name, db, current.date, site.site_id)
  }

  claim result.size == db.viewings.count_in(:under(current.date))
  claim every key: (Date, SiteId) {
    if key.0 == current.date and db.viewings.row(key) is not none {
      any site in result { site.site_id == key.1 }
    }
  }

  current.sites.map(line => AnnouncedSite {
    site_id: line.id,
    status: line.status else panic("nothing is sealed from the chair"),
    name: line.name,
  })
}
