// What the server saves. Rows are held in memory, and each change is synced to a log on disk before
// the reply is sent.
import time { Date }
import server/members
import server/private_rows { Private }
import server/saved_state
import server/store
import ./records {
  AnswerReadingKey, Decision, Evening, Question, QuestionKey, Report, ReportKey, Review, ReviewKey,
  Site, SiteId, UserName, Verdict, Viewing,
}
import ./roles { Role }
import ./rules

pub type ReportRows = store.Table<ReportKey, Private<Report>>
pub type QuestionRows = store.Table<QuestionKey, Private<Question>>
pub type VerdictRows = store.Table<ReportKey, Private<Verdict>>

pub type State {
  // By user id. Show these to others, and not email addresses.
  pub names: store.Table<Text, UserName> = store.Table(),
  pub sites: store.Table<SiteId, Site> = store.Table(),
  pub postings: store.Table<Text, SiteId> = store.Table(),  // each observer's site, by user id
  pub evenings: store.Table<Date, Evening> = store.Table(),
  pub viewings: store.Table<(Date, SiteId), Viewing> = store.Table(),

  // These are private, since even a key or a count would give a sealed site away.
  reports: ReportRows = store.Table(),
  reviews: store.Table<ReviewKey, Private<Review>> = store.Table(),
  readings: store.Table<ReviewKey, Moment> = store.Table(),  // when each sighting was first read
  questions: QuestionRows = store.Table(),
  answer_readings: store.Table<AnswerReadingKey, Moment> = store.Table(),
  verdicts: VerdictRows = store.Table(),

  pub readonly decisions: store.Table<(Date, Int), Decision> = store.Table(),  // numbered from 1
}

pub State is store.Tables

pub fn State.is_decided(self, date: Date) -> Bool { @decisions.count_under(date) > 0 }

// A claim in main.stet lets only `decisions.publish` call this.
pub fn State.add_decision(edit self, date: Date, decision: Decision) {
  @decisions.insert((date, @decisions.count_under(date) + 1), decision)
}

// A claim in main.stet lists the few functions that may call these.
pub fn State.report_rows(self) -> read ReportRows { @reports }
pub fn State.review_rows(self) -> read store.Table<ReviewKey, Private<Review>> { @reviews }
pub fn State.reading_rows(self) -> read store.Table<ReviewKey, Moment> { @readings }
pub fn State.question_rows(self) -> read QuestionRows { @questions }
pub fn State.verdict_rows(self) -> read VerdictRows { @verdicts }

pub fn State.answer_reading_rows(self) -> read store.Table<AnswerReadingKey, Moment> {
  @answer_readings
}

// These return nothing, so they can't tell their caller what's in a table.

pub fn State.add_report(edit self, date: Date, site_id: SiteId, report: Report) {
  number = @reports.count_under((date, site_id)) + 1
  @reports.insert((date, site_id, number), Private("{site_id}", report))
}

pub fn State.put_report(edit self, key: ReportKey, report: Report) {
  @reports.put(key, Private("{key.1}", report))
}

pub fn State.put_review(edit self, key: ReviewKey, review: Review) {
  @reviews.put(key, Private("committee", review))
}

// Marks a sighting as read, with the answers to the questions that have these numbers. The first
// time is the one that's kept, since it shows that the reading came before the decision.
pub fn State.note_reading(edit self, key: ReviewKey, answers: [Int], now: Moment) {
  if not @readings.has(key) { @readings.put(key, now) }
  for number in answers {
    invariant every other: AnswerReadingKey {
      is_noted = (other.0, other.1, other.2, other.4) == key and answers.has(other.3)
      if (old @answer_readings).has(other) or not is_noted {
        @answer_readings.row(other) == (old @answer_readings).row(other)
      }
    }

    answer_key = (key.0, key.1, key.2, number, key.3)
    if not @answer_readings.has(answer_key) { @answer_readings.put(answer_key, now) }
  }
}

pub fn State.add_question(edit self, key: ReportKey, question: Question) {
  number = @questions.count_under(key) + 1
  @questions.insert((key.0, key.1, key.2, number), Private("committee", question))
}

pub fn State.put_question(edit self, key: QuestionKey, question: Question) {
  @questions.put(key, Private("committee", question))
}

pub fn State.put_verdict(edit self, key: ReportKey, verdict: Verdict) {
  @verdicts.put(key, Private("committee", verdict))
}

pub const database = saved_state.Database<State>.new()

// Users sign in with an email address that they've shown is theirs. Their session is in a cookie.
pub const store_options: saved_state.Options = saved_state.Options {
  members: members.Options {
    token_transport: :cookie,
    names: :confirmed_emails,
    top_role: Role.chair.rank(),  // so that a chair who leaves can be removed by another
  },
}

pub State is saved_state.Stored {
  keeps_members = true
  keeps_jobs = true
  staff_role = Role.member.rank()

  // This runs after every change, whichever mutation made it. If a rule is broken, nothing is
  // saved. A `proved require` also has the prover show that no mutation can break that rule.
  // Each has the name of its function in rules.stet, and comes under the same heading.
  fn rules(before: State, after: State, edit tx: saved_state.Tx) {
    // A new table won't compile until it's listed here. Give it a rule too.
    State {
      names: _,
      sites: _,
      postings: _,
      evenings: _,
      viewings: _,
      reports: _,
      reviews: _,
      readings: _,
      questions: _,
      answer_readings: _,
      verdicts: _,
      decisions: _,
    } = after

    // ## Names and text

    names_are_own = tx.keeps_rule(
      "only the committee can set someone else's name",
      rules.names_are_own(before, after, tx),
    )
    proved require names_are_own

    names_differ =
      tx.keeps_rule("nobody takes a name that's in use", rules.names_differ(before, after))
    proved require names_differ

    new_text_shows = tx.keeps_rule("no new text looks blank", rules.new_text_shows(before, after))
    proved require new_text_shows

    // ## Plans

    committee_plans =
      tx.keeps_rule("only the committee makes plans", rules.committee_plans(before, after, tx))
    proved require committee_plans

    plans_stay_on_record = tx.keeps_rule(
      "a plan is fixed by a report or a decision",
      rules.plans_stay_on_record(before, after),
    )
    proved require plans_stay_on_record

    site_times_are_enforced = tx.keeps_rule(
      "the site times that are shown are the ones that are enforced",
      rules.site_times_are_enforced(before, after, tx),
    )
    proved require site_times_are_enforced

    corrections_ignore_reports = tx.keeps_rule(
      "a corrected zone moves just the times that are still to come",
      rules.corrections_ignore_reports(before, after, tx),
    )
    proved require corrections_ignore_reports

    // ## Reports

    reports_are_own = tx.keeps_rule(
      "a report is in its sender's name, and for their site",
      rules.reports_are_own(before, after, tx),
    )
    proved require reports_are_own

    reports_are_signed = tx.keeps_rule(
      "an observer's report has their own name and address",
      rules.reports_are_signed(before, after, tx),
    )
    proved require reports_are_signed

    reports_are_dated = tx.keeps_rule(
      "a new report stands, and says when it came",
      rules.reports_are_dated(before, after, tx),
    )
    proved require reports_are_dated

    reports_follow_sunset = tx.keeps_rule(
      "no site reports before its viewing time",
      rules.reports_follow_sunset(before, after, tx),
    )
    proved require reports_follow_sunset

    clear_skies_come_late = tx.keeps_rule(
      "no clear sky is reported with over ten minutes left to look",
      rules.clear_skies_come_late(before, after, tx),
    )
    proved require clear_skies_come_late

    observers_count_once = tx.keeps_rule(
      "an observer has one report standing in an evening",
      rules.observers_count_once(before, after),
    )
    proved require observers_count_once

    reports_are_few = tx.keeps_rule(
      "an observer sends only a few reports in an evening",
      rules.reports_are_few(before, after),
    )
    proved require reports_are_few

    reports_stay = tx.keeps_rule(
      "a report can be withdrawn, but not changed",
      rules.reports_stay(before, after, tx),
    )
    proved require reports_stay

    withdrawals_are_own = tx.keeps_rule(
      "a report is withdrawn by its sender, or by a chair if it was phoned in",
      rules.withdrawals_are_own(before, after, tx),
    )
    proved require withdrawals_are_own

    // ## Reviews

    witnesses_are_noted = tx.keeps_rule(
      "a phoned-in report notes who has the witness's name",
      rules.witnesses_are_noted(before, after),
    )
    proved require witnesses_are_noted

    reviews_are_own = tx.keeps_rule(
      "a member reviews as themselves, and not their own sighting",
      rules.reviews_are_own(before, after, tx),
    )
    proved require reviews_are_own

    readings_are_own = tx.keeps_rule(
      "a sighting is marked as read by its reader, once it has come",
      rules.readings_are_own(before, after, tx),
    )
    proved require readings_are_own

    reviews_stay = tx.keeps_rule(
      "a review that a decision rested on is kept",
      rules.reviews_stay(before, after, tx),
    )
    proved require reviews_stay

    readings_stay =
      tx.keeps_rule("a mark as read is never changed or erased", rules.readings_stay(before, after))
    proved require readings_stay

    // ## Questions

    questions_are_own = tx.keeps_rule(
      "a member questions a standing sighting, as themselves",
      rules.questions_are_own(before, after, tx),
    )
    proved require questions_are_own

    questions_stay = tx.keeps_rule(
      "a question can be answered once, but not changed",
      rules.questions_stay(before, after, tx),
    )
    proved require questions_stay

    answers_are_own = tx.keeps_rule(
      "a standing sighting's witness answers, or a member if it was phoned in",
      rules.answers_are_own(before, after, tx),
    )
    proved require answers_are_own

    answer_readings_are_own = tx.keeps_rule(
      "an answer is marked as read by its reader, once it has come, and stays so",
      rules.answer_readings_are_own(before, after, tx),
    )
    proved require answer_readings_are_own

    // ## Verdicts

    chair_records_verdicts = tx.keeps_rule(
      "a chair records a verdict, on a standing sighting that has a review",
      rules.chair_records_verdicts(before, after, tx),
    )
    proved require chair_records_verdicts

    // ## Decisions

    chair_publishes = tx.keeps_rule(
      "only the chair publishes, and a decision stays",
      rules.chair_publishes(before, after, tx),
    )
    proved require chair_publishes

    decisions_follow_sunset = tx.keeps_rule(
      "no evening is decided before a site could look",
      rules.decisions_follow_sunset(before, after, tx),
    )
    proved require decisions_follow_sunset

    sightings_are_heard = tx.keeps_rule(
      "no sighting is unread or unreviewed at a decision",
      rules.sightings_are_heard(before, after, tx),
    )
    proved require sightings_are_heard

    answers_are_heard =
      tx.keeps_rule("no answer is unread at a decision", rules.answers_are_heard(before, after, tx))
    proved require answers_are_heard

    sightings_have_verdicts = tx.keeps_rule(
      "no standing sighting lacks a verdict at a decision",
      rules.sightings_have_verdicts(before, after),
    )
    proved require sightings_have_verdicts

    verdicts_are_true = tx.keeps_rule(
      "a decision saves the verdicts on the sightings that stand",
      rules.verdicts_are_true(before, after),
    )
    proved require verdicts_are_true

    decisions_are_signed = tx.keeps_rule(
      "a decision has the next number, the chair's name and the time",
      rules.decisions_are_signed(before, after, tx),
    )
    proved require decisions_are_signed

    site_statuses_are_true = tx.keeps_rule(
      "a decision says where each site really stood",
      rules.site_statuses_are_true(before, after, tx),
    )
    proved require site_statuses_are_true

    site_names_stay =
      tx.keeps_rule("a first decision fixes its sites' names", rules.site_names_stay(before, after))
    proved require site_names_stay
  }
}
