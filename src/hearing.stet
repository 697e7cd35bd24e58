// What has to be true of an evening for it to be decided. Only claims use these. They tie the
// checks in readiness.stet to the rules that guard a decision, which share no code.
import time { Date }
import ./access
import ./records { QuestionKey, ReportKey, Verdict }
import ./state { State }
import ./status

pub spec fn is_standing_sighting(db: State, key: ReportKey) -> Bool {
  access.saved_report(db.report_rows(), key) is some(report) and status.is_claimed(report)
}

// This chair has read each of the evening's sightings, and each that stands has a review.
pub spec fn has_heard_sightings(db: State, chair_id: Str, date: Date) -> Bool {
  every key: ReportKey {
    if key.0 == date
        and access.saved_report(db.report_rows(), key) is some(report)
        and report.finding is :seen(_) {
      db.reading_rows().row((key.0, key.1, key.2, chair_id)) is not none
        and (report.withdrawal is not none or db.review_rows().count_in(:under(key)) > 0)
    }
  }
}

pub spec fn has_read_answers(db: State, chair_id: Str, date: Date) -> Bool {
  every key: QuestionKey {
    if key.0 == date and access.saved_question(db.question_rows(), key)?.answer is not none {
      db.answer_reading_rows().row((key.0, key.1, key.2, key.3, chair_id)) is not none
    }
  }
}

// They're the verdicts on that evening's standing sightings, with none missing and no others.
pub spec fn are_as_recorded(found: Map<ReportKey, Verdict>, db: State, date: Date) -> Bool {
  every key: ReportKey {
    if key.0 == date and is_standing_sighting(db, key) {
      found.has(key) and found.get(key) == access.saved_verdict(db.verdict_rows(), key)
    } else {
      not found.has(key)
    }
  }
}
