// What the server saves. Rows are held in memory, and each change is synced to a log on disk before
// the reply is sent.
import time { Date }
import server/members
import server/private_rows { Private }
import server/saved_state
import server/store
import ./records {
  AnswerReadingKey, Decision, Evening, Question, QuestionKey, Report, ReportKey, Review, ReviewKey,
  Site, SiteId, UserName, Verdict, Viewing,
}
import ./roles { Role }
import ./rules

pub type ReportRows = store.Table<ReportKey, Private<Report>>
pub type QuestionRows = store.Table<QuestionKey, Private<Question>>
pub type VerdictRows = store.Table<ReportKey, Private<Verdict>>

pub type State {
  // By user id. Show these to others, and not email addresses.
  pub names: store.Table<Text, UserName> = store.Table(),
  pub sites: store.Table<SiteId, Site> = store.Table(),
  pub postings: store.Table<Text, SiteId> = store.Table(),  // each observer's site, by user id
  pub evenings: store.Table<Date, Evening> = store.Table(),
  pub viewings: store.Table<(Date, SiteId), Viewing> = store.Table(),

  // These are private, since even a key or a count would give a sealed site away.
  reports: ReportRows = store.Table(),
  reviews: store.Table<ReviewKey, Private<Review>> = store.Table(),
  readings: store.Table<ReviewKey, Moment> = store.Table(),  // when each sighting was first read
  questions: QuestionRows = store.Table(),
  answer_readings: store.Table<AnswerReadingKey, Moment> = store.Table(),
  verdicts: VerdictRows = store.Table(),

  pub readonly decisions: store.Table<(Date, Int), Decision> = store.Table(),  // numbered from 1
}

pub State is store.Tables

pub fn State.is_decided(self, date: Date) -> Bool { @decisions.count_under(date) > 0 }

// A claim in main.stet lets only `decisions.publish` call this.
pub fn State.add_decision(edit self, date: Date, decision: Decision) {
  @decisions.insert((date, @decisions.count_under(date) + 1), decision)
}

// A claim in main.stet lists the few functions that may call these.
pub fn State.report_rows(self) -> read ReportRows { @reports }
pub fn State.review_rows(self) -> read store.Table<ReviewKey, Private<Review>> { @reviews }
pub fn State.reading_rows(self) -> read store.Table<ReviewKey, Moment> { @readings }
pub fn State.question_rows(self) -> read QuestionRows { @questions }
pub fn State.verdict_rows(self) -> read VerdictRows { @verdicts }

pub fn State.answer_reading_rows(self) -> read store.Table<AnswerReadingKey, Moment> {
  @answer_readings
}

// These return nothing, so they can't tell their caller what's in a table.

pub fn State.add_report(edit self, date: Date, site_id: SiteId, report: Report) {
  number = @reports.count_under((date, site_id)) + 1
  @reports.insert((date, site_id, number), Private("{site_id}", report))
}

pub fn State.put_report(edit self, key: ReportKey, report: Report) {
  @reports.put(key, Private("{key.1}", report))
}

pub fn State.put_review(edit self, key: ReviewKey, review: Review) {
  @reviews.put(key, Private("committee", review))
}

// Marks a sighting as read, with the answers to the questions that have these numbers. The first
// time is the one that's kept, since it shows that the reading came before the decision.
pub fn State.note_reading(edit self, key: ReviewKey, answers: [Int], now: Moment) {
  if not @readings.has(key) { @readings.put(key, now) }
  for number in answers {
    invariant every other: AnswerReadingKey {
      is_noted = (other.0, other.1, other.2, other.4) == key and answers.has(other.3)
      if (old @answer_readings).has(other) or not is_noted {
        @answer_readings.row(other) == (old @answer_readings).row(other)
      }
    }

    answer_key = (key.0, key.1, key.2, number, key.3)
    if not @answer_readings.has(answer_key) { @answer_readings.put(answer_key, now) }
  }
}

pub fn State.add_question(edit self, key: ReportKey, question: Question) {
  number = @questions.count_under(key) + 1
  @questions.insert((key.0, key.1, key.2, number), Private("committee", question))
}

pub fn State.put_question(edit self, key: QuestionKey, question: Question) {
  @questions.put(key, Private("committee", question))
}

pub fn State.put_verdict(edit self, key: ReportKey, verdict: Verdict) {
  @verdicts.put(key, Private("committee", verdict))
}

pub const database = saved_state.Database<State>.new()

// Users sign in with an email address that they've shown is theirs. Their session is in a cookie.
pub const store_options: saved_state.Options = saved_state.Options {
  members: members.Options {
    token_transport: :cookie,
    names: :confirmed_emails,
    top_role: Role.chair.rank(),  // so that a chair who leaves can be removed by another
  },
}

pub State is saved_state.Stored {
  keeps_members = true
  keeps_jobs = true
  staff_role = Role.member.rank()

  // This runs after every change, whichever mutation made it. If a rule is broken, nothing is
  // saved. A `proved require` also has the prover show that no mutation can break that rule.
  fn rules(before: State, after: State, edit tx: saved_state.Tx) {
    // A new table won't compile until it's listed here. Give it a rule too.
    State {
      names: _,
      sites: _,
      postings: _,
      evenings: _,
      viewings: _,
      reports: _,
      reviews: _,
      readings: _,
      questions: _,
      answer_readings: _,
      verdicts: _,
      decisions: _,
    } = after

    names_are_own = rules.names_are_own(before, after, tx)
    proved_own_names =
      tx.keeps_rule("only the committee can set someone else's name", names_are_own)
    proved require proved_own_names

    names_differ = rules.names_differ(before, after)
    proved_names_differ = tx.keeps_rule("nobody takes a name that's in use", names_differ)
    proved require proved_names_differ

    text_shows = rules.new_text_shows(before, after)
    proved_text_shows = tx.keeps_rule("no new text looks blank", text_shows)
    proved require proved_text_shows

    committee_plans = rules.committee_plans(before, after, tx)
    proved_plans = tx.keeps_rule("only the committee makes plans", committee_plans)
    proved require proved_plans

    plans_stay = rules.plans_stay_on_record(before, after)
    proved_plans_stay = tx.keeps_rule("a plan is fixed by a report or a decision", plans_stay)
    proved require proved_plans_stay

    times_enforced = rules.site_times_are_enforced(before, after, tx)
    proved_times_enforced =
      tx.keeps_rule("the site times that are shown are the ones that are enforced", times_enforced)
    proved require proved_times_enforced

    corrections = rules.corrections_ignore_reports(before, after, tx)
    proved_corrections =
      tx.keeps_rule("a corrected zone moves just the times that are still to come", corrections)
    proved require proved_corrections

    own_reports = rules.reports_are_own(before, after, tx)
    proved_own_reports =
      tx.keeps_rule("a report is in its sender's name, and for their site", own_reports)
    proved require proved_own_reports

    signed = rules.reports_are_signed(before, after, tx)
    proved_signed = tx.keeps_rule("an observer's report has their own name and address", signed)
    proved require proved_signed

    dated = rules.reports_are_dated(before, after, tx)
    proved_dated = tx.keeps_rule("a new report stands, and says when it came", dated)
    proved require proved_dated

    after_sunset = rules.reports_follow_sunset(before, after, tx)
    proved_after_sunset = tx.keeps_rule("no site reports before its viewing time", after_sunset)
    proved require proved_after_sunset

    clear_late = rules.clear_skies_come_late(before, after, tx)
    proved_clear_late =
      tx.keeps_rule("no clear sky is reported with over ten minutes left to look", clear_late)
    proved require proved_clear_late

    once = rules.observers_count_once(before, after)
    proved_once = tx.keeps_rule("an observer has one report standing in an evening", once)
    proved require proved_once

    few = rules.reports_are_few(before, after)
    proved_few = tx.keeps_rule("an observer sends only a few reports in an evening", few)
    proved require proved_few

    reports_stay = rules.reports_stay(before, after, tx)
    proved_reports_stay = tx.keeps_rule("a report can be withdrawn, but not changed", reports_stay)
    proved require proved_reports_stay

    own_withdrawals = rules.withdrawals_are_own(before, after, tx)
    proved_own_withdrawals = tx.keeps_rule(
      "a report is withdrawn by its sender, or by a chair if it was phoned in",
      own_withdrawals,
    )
    proved require proved_own_withdrawals

    noted = rules.witnesses_are_noted(before, after)
    proved_noted = tx.keeps_rule("a phoned-in report notes who has the witness's name", noted)
    proved require proved_noted

    own_reviews = rules.reviews_are_own(before, after, tx)
    proved_own_reviews =
      tx.keeps_rule("a member reviews as themselves, and not their own sighting", own_reviews)
    proved require proved_own_reviews

    own_readings = rules.readings_are_own(before, after, tx)
    proved_own_readings =
      tx.keeps_rule("a sighting is marked as read by its reader, once it has come", own_readings)
    proved require proved_own_readings

    reviews_stay = rules.reviews_stay(before, after, tx)
    proved_reviews_stay = tx.keeps_rule("a review that a decision rested on is kept", reviews_stay)
    proved require proved_reviews_stay

    readings_stay = rules.readings_stay(before, after)
    proved_readings_stay = tx.keeps_rule("a mark as read is never changed or erased", readings_stay)
    proved require proved_readings_stay

    own_questions = rules.questions_are_own(before, after, tx)
    proved_own_questions =
      tx.keeps_rule("a member questions a standing sighting, as themselves", own_questions)
    proved require proved_own_questions

    questions_stay = rules.questions_stay(before, after, tx)
    proved_questions_stay =
      tx.keeps_rule("a question can be answered once, but not changed", questions_stay)
    proved require proved_questions_stay

    own_answers = rules.answers_are_own(before, after, tx)
    proved_own_answers = tx.keeps_rule(
      "a standing sighting's witness answers, or a member if it was phoned in",
      own_answers,
    )
    proved require proved_own_answers

    own_answer_readings = rules.answer_readings_are_own(before, after, tx)
    proved_own_answer_readings = tx.keeps_rule(
      "an answer is marked as read by its reader, once it has come, and stays so",
      own_answer_readings,
    )
    proved require proved_own_answer_readings

    chair_judges = rules.chair_records_verdicts(before, after, tx)
    proved_chair_judges = tx.keeps_rule(
      "a chair records a verdict, on a standing sighting that has a review",
      chair_judges,
    )
    proved require proved_chair_judges

    chair_publishes = rules.chair_publishes(before, after, tx)
    proved_chair = tx.keeps_rule("only the chair publishes, and a decision stays", chair_publishes)
    proved require proved_chair

    not_too_soon = rules.decisions_follow_sunset(before, after, tx)
    proved_not_too_soon =
      tx.keeps_rule("no evening is decided before a site could look", not_too_soon)
    proved require proved_not_too_soon

    sightings_heard = rules.sightings_are_heard(before, after, tx)
    proved_heard =
      tx.keeps_rule("no sighting is unread or unreviewed at a decision", sightings_heard)
    proved require proved_heard

    answers_heard = rules.answers_are_heard(before, after, tx)
    proved_answers_heard = tx.keeps_rule("no answer is unread at a decision", answers_heard)
    proved require proved_answers_heard

    judged = rules.sightings_have_verdicts(before, after)
    proved_judged = tx.keeps_rule("no standing sighting lacks a verdict at a decision", judged)
    proved require proved_judged

    true_verdicts = rules.verdicts_are_true(before, after)
    proved_true_verdicts =
      tx.keeps_rule("a decision saves the verdicts on the sightings that stand", true_verdicts)
    proved require proved_true_verdicts

    decisions_signed = rules.decisions_are_signed(before, after, tx)
    proved_decisions_signed = tx.keeps_rule(
      "a decision has the next number, the chair's name and the time",
      decisions_signed,
    )
    proved require proved_decisions_signed

    standings = rules.site_statuses_are_true(before, after, tx)
    proved_standings = tx.keeps_rule("a decision says where each site really stood", standings)
    proved require proved_standings

    site_names_stay = rules.site_names_stay(before, after)
    proved_site_names = tx.keeps_rule("a first decision fixes its sites' names", site_names_stay)
    proved require proved_site_names
  }
}
