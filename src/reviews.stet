// What each committee member makes of a claimed sighting. The app lists these, and never counts
// them.
import calls { Edit, Seen }
import server/backend { Staff, Tx, User }
import ./access
import ./account
import ./records { AnswerReadingKey, EarlierReview, Note, Opinion, ReportKey, Review }
import ./reports { ReportId }
import ./state { State }

pub data ReviewDetails { opinion: Opinion, reason: Note }

pub data ShownReview {
  reviewer: Text,
  is_own: Bool,
  details: ReviewDetails,
  earlier: List<EarlierReview>,
}

fn ReviewDetails.new(saved: Review) -> ReviewDetails {
  ReviewDetails { opinion: saved.opinion, reason: saved.reason }
}

// There are none for someone who isn't on the committee.
pub fn of_report(db: State, user: User, key: ReportKey) -> List<ShownReview> {
  access.review_keys(db, user, key).filter_map(review_key => {
    saved = try access.review(db, user, review_key)
    reviewer_id = review_key.3
    ShownReview {
      reviewer: account.name_of(db, reviewer_id),
      is_own: reviewer_id == user.id,
      details: ReviewDetails(saved),
      earlier: saved.earlier,
    }
  })
}

// The edit begins from none if the member hasn't reviewed this sighting yet. `answers_shown` has
// the numbers of the questions whose answers were on their screen.
export mutation give(
  staff: Staff,
  edit db: State,
  edit tx: Tx,
  id: ReportId,
  answers_shown: List<Int>,
  change: Edit<ReviewDetails?>,
) -> ReviewDetails? {
  claim marks_only(old db, db, id, answers_shown)

  user = User.of_staff(staff)
  report = reports.find_sighting(db, user, id)
  if access.review_refusal(db, tx.user_id, report) is some(reason) { fail calls.forbidden(reason) }

  check_answered(db, user, id, answers_shown)
  key = (id.date, id.site_id, id.number, tx.user_id)
  previous = access.review(db, user, key)
  details = change.over(previous.map(saved => ReviewDetails(saved)))
    else fail calls.invalid("Choose what you make of it.", field: "opinion")

  var review = Review { opinion: details.opinion, reason: details.reason }
  if previous is some(was) {
    review.earlier = was.earlier
    if db.decisions.count_under(id.date) > report.decisions_before
        and details != ReviewDetails(was) {
      review.earlier.push(EarlierReview {
        opinion: was.opinion,
        reason: was.reason,
        replaced_at: tx.now,
      })
    }
  }

  db.put_review(key, review)
  db.note_reading(key, answers_shown, tx.now)
  details
}

// A sighting that has appeared on the chair's screen may still have gone unnoticed. So each chair
// says that they've read it, by this or by reviewing it, before they can publish.
// An answer that has come since `answers_shown` stays unread.
export mutation mark_read(
  staff: Staff,
  edit db: State,
  edit tx: Tx,
  id: ReportId,
  answers_shown: Seen<List<Int>>,
) {
  claim marks_only(old db, db, id, answers_shown.value)

  chair = access.as_chair(staff)
  _ = reports.find_sighting(db, chair, id)
  check_answered(db, chair, id, answers_shown.value)
  db.note_reading((id.date, id.site_id, id.number, tx.user_id), answers_shown.value, tx.now)
}

// No answer is newly marked as read, unless it's this sighting's and has one of these numbers.
spec fn marks_only(before: State, after: State, id: ReportId, numbers: [Int]) -> Bool {
  every key: AnswerReadingKey {
    if after.answer_reading_rows().has(key) and not before.answer_reading_rows().has(key) {
      (key.0, key.1, key.2) == id.row_key() and numbers.has(key.3)
    }
  }
}

// Otherwise an answer could be marked as read before it came.
fn check_answered(db: State, user: User, id: ReportId, numbers: [Int]) {
  if numbers.any(number => access.question(db, user, id.question_key(number))?.answer is none) {
    fail calls.not_found("There's no such answer.")
  }
}
