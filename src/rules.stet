// The rules that every change to the saved data has to follow. `State.rules` names each one, and
// applies it. The mutations refuse first, in words that suit the person.
import time { Date }
import server/private_rows { Private }
import server/saved_state { Tx }
import ../share/site_status { Status }
import ./access
import ./announcements
import ./hearing
import ./legible { shows_something }
import ./names
import ./records {
  EarlierReview, Finding, Question, Report, ReportKey, SiteId, AnnouncedSite, Verdict, Viewing,
  Withdrawal, max_reports_an_evening,
}
import ./roles
import ./site_clock
import ./state { State }
import ./status

// ## Names and text

pub fn names_are_own(before: State, after: State, tx: Tx) -> Bool {
  after.names.all_changes(
    before.names,
    (id, _, _) => id == tx.user_id or roles.is_on_committee(tx.role),
  )
}

pub fn names_differ(before: State, after: State) -> Bool {
  after.names.all_changes(before.names, (id, _, new_name) => {
    taken = names.key_of(new_name else return true)
    after.names.all().keys().all(other_id => {
      other_id == id or names.key_of(after.names.get(other_id) else return true) != taken
    })
  })
}

// The saved types only refuse white space, since an earlier release's text still has to open. An
// observer's report and a decision carry a name that's already saved, so those are let off.
pub fn new_text_shows(before: State, after: State) -> Bool {
  after.names.all_new_values(before.names, name => name, name => shows_something(name))
    and after.sites.all_new_values(before.sites, site => site.name, name => shows_something(name))
    and after.report_rows().all_changes(before.report_rows(), (_, old_row, new_row) => {
      report = opened(new_row else return true)
      old_row is not none or not report.is_relayed or shows_something(report.witness)
    })
    and after.question_rows().all_changes(before.question_rows(), (_, _, new_row) => {
      question = opened(new_row else return true)
      shows_something(question.answer?.text else question.text)
    })
    and after.decisions.all_changes(before.decisions, (_, _, new_decision) => {
      decision = new_decision else return true
      shows_something(decision.statement)
    })
}

// ## Plans

pub fn committee_plans(before: State, after: State, tx: Tx) -> Bool {
  is_on_committee = roles.is_on_committee(tx.role)
  after.sites.all_changes(before.sites, (_, _, _) => is_on_committee)
    and after.postings.all_changes(before.postings, (_, _, _) => is_on_committee)
    and after.evenings.all_changes(before.evenings, (_, _, _) => is_on_committee)
    and after.viewings.all_changes(before.viewings, (_, _, _) => is_on_committee)
}

pub fn plans_stay_on_record(before: State, after: State) -> Bool {
  evenings_stay = after.evenings.all_changes(before.evenings, (date, _, new_evening) => {
    before.decisions.count_under(date) == 0
      and (new_evening is not none or before.report_rows().count_under(date) == 0)
  })

  evenings_stay and after.viewings.all_changes(before.viewings, (key, _, _) => {
    before.decisions.count_under(key.0) == 0 and before.report_rows().count_under(key) == 0
  })
}

// No viewing has changed if its site had reported or its evening was decided. A loop that edits
// viewings has this as an invariant, so that `plans_stay_on_record` can be proved.
pub spec fn fixed_viewings_are_unchanged(before: State, after: State) -> Bool {
  every key: (Date, SiteId) {
    if before.decisions.count_in(:under(key.0)) > 0
        or before.report_rows().count_in(:under(key)) > 0 {
      identical(after.viewings.row(key), before.viewings.row(key))
    }
  }
}

// A viewing's site times are what people read, and its instants are what reports are judged by.
// This doesn't call `reports.closes_at`, or a slip there would be in the rule too.
pub fn site_times_are_enforced(before: State, after: State, tx: Tx) -> Bool {
  new_times_agree = after.viewings.all_changes(before.viewings, (key, _, new_viewing) => {
    viewing = new_viewing else return true
    after.sites.get(key.1) is some(site) and is_timed_for(site.zone, key.0, viewing)
  })

  new_times_agree and after.sites.all_changes(before.sites, (id, old_site, new_site) => {
    (was, site) = (old_site else return true, new_site else return true)
    site.zone == was.zone or after.viewings.all().keys().all(key => {
      viewing = after.viewings.get(key) else return true
      key.1 != id or viewing.ends_at + 48h < tx.now or is_timed_for(site.zone, key.0, viewing)
    })
  })
}

// Each viewing that's new or edited has the instants that its site times have in the site's zone. A
// loop that edits viewings has this as an invariant, so that `site_times_are_enforced` can be
// proved.
pub spec fn changed_viewings_fit_their_zones(before: State, after: State) -> Bool {
  every key: (Date, SiteId) {
    if after.viewings.row(key) is some(viewing)
        and not identical(after.viewings.row(key), before.viewings.row(key)) {
      before.sites.row(key.1) is some(site) and is_timed_for(site.zone, key.0, viewing)
    }
  }
}

pub fn is_timed_for(zone: Str, date: Date, viewing: Viewing) -> Bool {
  viewing.starts_at == site_clock.moment_of(date, viewing.starts, zone)
    and viewing.ends_at == site_clock.moment_of(date, viewing.ends, zone)
}

// Anyone can see a viewing time move. So what a correction does to each has to follow from what
// anyone knows already, and this says so without looking at a report.
pub fn corrections_ignore_reports(before: State, after: State, tx: Tx) -> Bool {
  after.sites.all_changes(before.sites, (id, old_site, new_site) => {
    (was, site) = (old_site else return true, new_site else return true)
    site.zone == was.zone or before.viewings.all().keys().all(key => {
      if key.1 != id { return true }
      planned = before.viewings.get(key) else return true
      saved = after.viewings.get(key) else return false
      if planned.starts_at <= tx.now or before.decisions.count_under(key.0) > 0 {
        saved == planned
      } else {
        saved.starts == planned.starts
          and saved.ends == planned.ends
          and is_timed_for(site.zone, key.0, saved)
      }
    })
  })
}

// ## Reports

// The claim in main.stet lets only `State.rules` call this.
fn opened<T>(stored: Private<T>) -> read T {
  from stored

  stored.read(private_rows.read_as(stored.owner)) else never
}

pub fn reports_are_own(before: State, after: State, tx: Tx) -> Bool {
  after.report_rows().all_changes(before.report_rows(), (key, old_row, new_row) => {
    if old_row is not none { return true }
    report = opened(new_row else return true)
    report.entered_by == tx.user_id
      and if report.is_relayed {
        roles.is_on_committee(tx.role)
      } else {
        before.postings.get(tx.user_id) == key.1
      }
  })
}

// The committee reads the name and the address, and not `entered_by`.
pub fn reports_are_signed(before: State, after: State, tx: Tx) -> Bool {
  after.report_rows().all_changes(before.report_rows(), (_, old_row, new_row) => {
    if old_row is not none { return true }
    report = opened(new_row else return true)
    if report.is_relayed { return report.witness_email is none }
    is_own_name(before, tx, report.witness)
      and report.witness_email == tx.members.get(tx.user_id)?.name
  })
}

fn is_own_name(before: State, tx: Tx, name: Str) -> Bool {
  name == (before.names.get(tx.user_id) else "Someone")
}

// Otherwise a report that came after the decision could pass as one that it rested on.
pub fn reports_are_dated(before: State, after: State, tx: Tx) -> Bool {
  after.report_rows().all_changes(before.report_rows(), (key, old_row, new_row) => {
    if old_row is not none { return true }
    report = opened(new_row else return true)
    report.received_at == tx.now
      and report.decisions_before == before.decisions.count_under(key.0)
      and report.withdrawal is none
  })
}

pub fn reports_follow_sunset(before: State, after: State, tx: Tx) -> Bool {
  after.report_rows().all_changes(before.report_rows(), (key, old_row, _) => {
    old_row is not none
      or (after.viewings.get((key.0, key.1)) is some(viewing) and viewing.starts_at <= tx.now)
  })
}

// Otherwise the silence after an early report would count as a clear sky. This doesn't call
// `reports.clear_from`, or a slip there would be in the rule too.
pub fn clear_skies_come_late(before: State, after: State, tx: Tx) -> Bool {
  after.report_rows().all_changes(before.report_rows(), (key, old_row, new_row) => {
    if old_row is not none { return true }
    report = opened(new_row else return true)
    report.finding is not :clear
      or (after.viewings.get((key.0, key.1)) is some(viewing) and viewing.ends_at - tx.now <= 10m)
  })
}

// Otherwise one witness could stand for two sites, or both see the crescent and not see it.
pub fn observers_count_once(before: State, after: State) -> Bool {
  after.report_rows().all_changes(before.report_rows(), (key, old_row, new_row) => {
    if old_row is not none { return true }
    report = opened(new_row else return true)
    report.is_relayed or no_other_stands(after, key, report.entered_by)
  })
}

fn no_other_stands(db: State, key: ReportKey, user_id: Str) -> Bool {
  claim result == every other_key: ReportKey {
    if other_key.0 == key.0
        and other_key != key
        and access.saved_report(db.report_rows(), other_key) is some(other) {
      other.is_relayed or other.entered_by != user_id or other.withdrawal is not none
    }
  }

  proof access.keys_have_date(db.report_rows(), key.0)
  keys = db.report_rows().keys_in(:under(key.0))
  keys.all(other_key => {
    other = opened(db.report_rows().get(other_key) else return true)
    other_key == key or not other.is_witnessed_by(user_id) or not other.stands()
  })
}

pub fn reports_are_few(before: State, after: State) -> Bool {
  after.report_rows().all_changes(before.report_rows(), (key, old_row, new_row) => {
    if old_row is not none { return true }
    report = opened(new_row else return true)
    report.is_relayed or count_sent(before, key.0, report.entered_by) < max_reports_an_evening
  })
}

fn count_sent(db: State, date: Date, user_id: Str) -> Int {
  claim result == access.sent_count(db.report_rows(), date, user_id)

  db.report_rows()
    .keys_in(:under(date))
    .count(key => opened(db.report_rows().get(key) else return false).is_witnessed_by(user_id))
}

pub fn reports_stay(before: State, after: State, tx: Tx) -> Bool {
  after.report_rows().all_changes(before.report_rows(), (key, old_row, new_row) => {
    was = opened(old_row else return true)
    saved = opened(new_row else return false)
    decisions_before = before.decisions.count_under(key.0)
    withdrawal = Withdrawal { by: tx.user_id, at: tx.now, decisions_before }
    was.withdrawal is none and saved == Report { ..was, withdrawal }
  })
}

// Otherwise one person could take away evidence that they dislike. This doesn't call
// `access.may_withdraw`, or a slip there would be in the rule too.
pub fn withdrawals_are_own(before: State, after: State, tx: Tx) -> Bool {
  after.report_rows().all_changes(before.report_rows(), (_, old_row, _) => {
    was = opened(old_row else return true)
    if was.entered_by != tx.user_id { return was.is_relayed and roles.is_chair(tx.role) }
    not was.is_relayed or roles.is_on_committee(tx.role)
  })
}

// ## Reviews

// This is what stops a witness from changing their name, and then reviewing their own sighting.
pub fn witnesses_are_noted(before: State, after: State) -> Bool {
  after.report_rows().all_changes(before.report_rows(), (_, old_row, new_row) => {
    if old_row is not none { return true }
    report = opened(new_row else return true)
    if not report.is_relayed { return true }
    witness = names.key_of(report.witness)
    before.names.all().keys().all(id => {
      report.witness_ids.has(id) or names.key_of(before.names.get(id) else return true) != witness
    })
  })
}

pub fn reviews_are_own(before: State, after: State, tx: Tx) -> Bool {
  after.review_rows().all_changes(before.review_rows(), (key, _, _) => {
    report = opened(before.report_rows().get((key.0, key.1, key.2)) else return false)
    has_their_name = before.names.get(tx.user_id) is some(name)
      and names.key_of(name) == names.key_of(report.witness)
    may_be_own_sighting =
      report.entered_by == tx.user_id or report.witness_ids.has(tx.user_id) or has_their_name
    roles.is_on_committee(tx.role) and key.3 == tx.user_id and not may_be_own_sighting
  })
}

pub fn readings_are_own(before: State, after: State, tx: Tx) -> Bool {
  after.reading_rows().all_changes(before.reading_rows(), (key, _, _) => {
    key.3 == tx.user_id and before.report_rows().has((key.0, key.1, key.2))
  })
}

// A review can be replaced. If there's been a decision since the sighting came, the old one is
// kept.
pub fn reviews_stay(before: State, after: State, tx: Tx) -> Bool {
  after.review_rows().all_changes(before.review_rows(), (key, old_row, new_row) => {
    saved = opened(new_row else return false)
    was = opened(old_row else return saved.earlier.is_empty())
    report = opened(before.report_rows().get((key.0, key.1, key.2)) else return false)
    is_replaced = saved.opinion != was.opinion or saved.reason != was.reason
    if is_replaced and before.decisions.count_under(key.0) > report.decisions_before {
      kept = EarlierReview { opinion: was.opinion, reason: was.reason, replaced_at: tx.now }
      saved.earlier == was.earlier + [kept]
    } else {
      saved.earlier == was.earlier
    }
  })
}

pub fn readings_stay(before: State, after: State) -> Bool {
  after.reading_rows().all_old_rows(before.reading_rows(), _ => false)
}

// ## Questions

pub fn questions_are_own(before: State, after: State, tx: Tx) -> Bool {
  after.question_rows().all_changes(before.question_rows(), (key, old_row, new_row) => {
    if old_row is not none { return true }
    question = opened(new_row else return true)
    report = opened(before.report_rows().get((key.0, key.1, key.2)) else return false)
    roles.is_on_committee(tx.role)
      and report.finding is :seen(_)
      and report.withdrawal is none
      and question.asked_by == tx.user_id
      and question.asked_at == tx.now
      and question.answer is none
  })
}

pub fn questions_stay(before: State, after: State, tx: Tx) -> Bool {
  after.question_rows().all_changes(before.question_rows(), (_, old_row, new_row) => {
    was = opened(old_row else return true)
    saved = opened(new_row else return false)
    answer = saved.answer else return false
    was.answer is none
      and saved == Question { ..was, answer }
      and answer.written_by == tx.user_id
      and answer.answered_at == tx.now
  })
}

// This doesn't call `access.may_answer`, or a slip there would be in the rule too.
pub fn answers_are_own(before: State, after: State, tx: Tx) -> Bool {
  after.question_rows().all_changes(before.question_rows(), (key, old_row, _) => {
    if old_row is none { return true }
    report = opened(before.report_rows().get((key.0, key.1, key.2)) else return false)
    report.withdrawal is none
      and if report.is_relayed {
        roles.is_on_committee(tx.role)
      } else {
        report.entered_by == tx.user_id
      }
  })
}

pub fn answer_readings_are_own(before: State, after: State, tx: Tx) -> Bool {
  after.answer_reading_rows().all_changes(before.answer_reading_rows(), (key, old_row, _) => {
    question = opened(before.question_rows().get((key.0, key.1, key.2, key.3)) else return false)
    old_row is none and key.4 == tx.user_id and question.answer is not none
  })
}

// ## Verdicts

pub fn chair_records_verdicts(before: State, after: State, tx: Tx) -> Bool {
  after.verdict_rows().all_changes(before.verdict_rows(), (key, _, new_row) => {
    report = opened(before.report_rows().get(key) else return false)
    roles.is_chair(tx.role)
      and new_row is not none
      and report.finding is :seen(_)
      and report.withdrawal is none
      and before.review_rows().count_under(key) > 0
  })
}

// ## Decisions

pub fn chair_publishes(before: State, after: State, tx: Tx) -> Bool {
  after.decisions.all_changes(before.decisions, (_, old_decision, new_decision) => {
    old_decision is none and roles.is_chair(tx.role) and new_decision?.chair_id == tx.user_id
  })
}

// A correction is let off, since an earlier release may have saved a decision sooner than this.
pub fn decisions_follow_sunset(before: State, after: State, tx: Tx) -> Bool {
  after.decisions.all_changes(before.decisions, (key, _, _) => {
    before.decisions.count_under(key.0) > 0
      or after.viewings.keys_in(:under(key.0)).any(site_key => {
        after.viewings.get(site_key) is some(viewing) and viewing.starts_at <= tx.now
      })
  })
}

// The readings are those from before the change, so publishing can't mark a sighting as read
// itself.
pub fn sightings_are_heard(before: State, after: State, tx: Tx) -> Bool {
  after.decisions.all_changes(before.decisions, (decision_key, _, _) => {
    are_sightings_heard(before, after, decision_key.0, tx.user_id)
  })
}

fn are_sightings_heard(before: State, after: State, date: Date, chair_id: Str) -> Bool {
  claim if identical(after.report_rows(), before.report_rows()) {
    result == hearing.has_heard_sightings(before, chair_id, date)
  }

  proof access.keys_have_date(after.report_rows(), date)
  after.report_rows().keys_in(:under(date)).all(key => {
    report = opened(after.report_rows().get(key) else return true)
    is_read = before.reading_rows().has((key.0, key.1, key.2, chair_id))
    needs_review = report.withdrawal is none and before.review_rows().count_under(key) == 0
    report.finding is not :seen(_) or (is_read and not needs_review)
  })
}

// This covers a sighting that has been withdrawn too.
pub fn answers_are_heard(before: State, after: State, tx: Tx) -> Bool {
  after.decisions.all_changes(before.decisions, (decision_key, _, _) => {
    are_answers_read(before, after, decision_key.0, tx.user_id)
  })
}

fn are_answers_read(before: State, after: State, date: Date, chair_id: Str) -> Bool {
  claim if identical(after.question_rows(), before.question_rows()) {
    result == hearing.has_read_answers(before, chair_id, date)
  }

  keys = after.question_rows().keys_in(:under(date))
  prove every key in keys { key.0 == date }
  keys.all(key => {
    question = opened(after.question_rows().get(key) else return true)
    question.answer is none
      or before.answer_reading_rows().has((key.0, key.1, key.2, key.3, chair_id))
  })
}

pub fn sightings_have_verdicts(before: State, after: State) -> Bool {
  after.decisions.all_changes(before.decisions, (decision_key, _, _) => {
    standing_sightings(after, decision_key.0).all(key => before.verdict_rows().has(key))
  })
}

pub fn verdicts_are_true(before: State, after: State) -> Bool {
  after.decisions.all_changes(before.decisions, (decision_key, _, new_decision) => {
    decision = new_decision else return true
    decision.verdicts is some(published) and are_as_recorded(published, after, decision_key.0)
  })
}

fn are_as_recorded(published: Map<ReportKey, Verdict>, db: State, date: Date) -> Bool {
  claim result == hearing.are_as_recorded(published, db, date)

  standing_sightings(db, date).all(key => published.has(key)) and published.all((key, verdict) => {
    key.0 == date and is_standing_sighting(db, key) and recorded_verdict(db, key) == verdict
  })
}

fn standing_sightings(db: State, date: Date) -> List<ReportKey> {
  claim every key: ReportKey {
    result.has(key) == (key.0 == date and hearing.is_standing_sighting(db, key))
  }

  proof access.keys_have_date(db.report_rows(), date)
  keys = db.report_rows().keys_in(:under(date))
  prove every key: ReportKey {
    if key.0 == date and hearing.is_standing_sighting(db, key) { keys.has(key) }
  }

  keys.filter(key => is_standing_sighting(db, key))
}

fn is_standing_sighting(db: State, key: ReportKey) -> Bool {
  report = opened(db.report_rows().get(key) else return false)
  report.finding is :seen(_) and report.withdrawal is none
}

fn recorded_verdict(db: State, key: ReportKey) -> Verdict? {
  opened(try db.verdict_rows().get(key))
}

// The newest decision is found by its number, and visitors read its name and time.
pub fn decisions_are_signed(before: State, after: State, tx: Tx) -> Bool {
  after.decisions.all_changes(before.decisions, (key, _, new_decision) => {
    decision = new_decision else return true
    key.1 == before.decisions.count_under(key.0) + 1
      and is_own_name(before, tx, decision.chair_name)
      and decision.published_at == tx.now
  })
}

// These statuses and the verdicts are all that a visitor ever learns of the reports.
pub fn site_statuses_are_true(before: State, after: State, tx: Tx) -> Bool {
  after.decisions.all_changes(before.decisions, (key, _, new_decision) => {
    decision = new_decision else return true
    lists_each_site_once(after, key.0, decision.sites)
      and decision.sites.all(site => true_status(after, key.0, site.site_id, tx.now) == site.status)
  })
}

// A first decision saves each site's present name, and a correction the one that it had before.
pub fn site_names_stay(before: State, after: State) -> Bool {
  after.decisions.all_changes(before.decisions, (key, _, new_decision) => {
    decision = new_decision else return true
    decision.sites.all(site => keeps_name(before, key.0, site))
  })
}

// This doesn't call `announcements.site_name`, or a slip there would be in the rule too.
fn keeps_name(db: State, date: Date, site: AnnouncedSite) -> Bool {
  claim result
    == (site.name is some(name) and announcements.is_name_as_saved(name, db, date, site.site_id))

  if db.decisions.get((date, db.decisions.count_under(date))) is some(newest)
      and newest.sites.first_where(it => it.site_id == site.site_id) is some(announced)
      and announced.name is not none {
    return site.name == announced.name
  }

  db.sites.get(site.site_id) is some(listed) and site.name == listed.name
}

fn lists_each_site_once(db: State, date: Date, sites: [AnnouncedSite]) -> Bool {
  claim result
    == (sites.size == db.viewings.count_in(:under(date)) and every key: (Date, SiteId) {
      if key.0 == date and db.viewings.row(key) is not none {
        any site in sites { site.site_id == key.1 }
      }
    })

  observing = db.viewings.keys_in(:under(date))
  prove every key in observing { key.0 == date }
  sites.size == observing.size and observing.all(key => sites.any(site => site.site_id == key.1))
}

// This doesn't call `status.of_site`, or a slip there would be in the rule too.
fn true_status(db: State, date: Date, site_id: SiteId, now: Moment) -> Status? {
  claim result == status.on_record(db, :recorded, date, site_id, now)

  (evening, viewing) = (try db.evenings.get(date), try db.viewings.get((date, site_id)))
  if has_reported(db, date, site_id, :accepted) { return :accepted }
  if has_reported(db, date, site_id, :sighting) { return :sighting }
  if has_reported(db, date, site_id, :not_accepted) { return :not_accepted }
  if has_reported(db, date, site_id, :cloud) { return :cloud }
  if has_reported(db, date, site_id, :clear) { return :clear }
  if now < viewing.starts_at { return :to_come }
  if now < viewing.ends_at + 1m * evening.grace_minutes { :watching } else { :overdue }
}

fn has_reported(db: State, date: Date, site_id: SiteId, kind: Status) -> Bool {
  claim result == status.is_reported(db, :recorded, date, site_id, kind)

  keys = db.report_rows().keys_in(:under((date, site_id)))
  prove every key in keys { key.0 == date and key.1 == site_id }
  keys.any(key => {
    report = opened(db.report_rows().get(key) else return false)
    report.withdrawal is none and match (report.finding, recorded_verdict(db, key)) {
      (:seen(_), some(:accepted)) => kind is :accepted
      (:seen(_), some(_)) => kind is :not_accepted
      (:seen(_), none) => kind is :sighting
      (:cloud, _) => kind is :cloud
      (:clear, _) => kind is :clear
    }
  })
}
