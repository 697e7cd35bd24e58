// What the committee asks a sighting's witness, and what they answer.
import calls
import server/backend { Staff, Tx, User }
import ./access
import ./account
import ./legible
import ./records { Answer, Message, Question, ReportKey }
import ./reports { ReportId }
import ./state { State }

pub data ShownQuestion {
  key number: Int,
  text: Text,
  asked_by: Text?,  // for the committee
  asked_at: Moment,
  answer: ShownAnswer?,
}

pub data ShownAnswer {
  text: Text,
  written_by: Text,
  answered_at: Moment,
  needs_reading: Bool,  // by this chair
}

// The oldest is first. There are none for someone who is neither its witness nor on the committee.
pub fn of_report(db: State, user: User, key: ReportKey) -> List<ShownQuestion> {
  claim if access.is_outside_hearing(db, user, key) { result.is_empty() }
  claim every shown in result { user.role >= 1 or shown.asked_by is none }

  access.questions_on(db, user, key).map(((number, saved)) => ShownQuestion {
    number,
    text: saved.text,
    asked_by: if access.is_on_committee(user) { account.name_of(db, saved.asked_by) } else { none },
    asked_at: saved.asked_at,
    answer: saved.answer.map(given => ShownAnswer {
      text: given.text,
      written_by: account.name_of(db, given.written_by),
      answered_at: given.answered_at,
      needs_reading: access.is_chair(user)
        and not access.is_answer_read_by(db, user, user.id, (key.0, key.1, key.2, number)),
    }),
  })
}

export mutation ask(staff: Staff, edit db: State, edit tx: Tx, id: ReportId, text: Message) {
  spec next =
    (id.date, id.site_id, id.number, (old db).question_rows().count_under(id.row_key()) + 1)
  claim if succeeds {
    access.saved_question(db.question_rows(), next)?.text == text
  }

  legible.check_shows(text, field: "text")
  reports.check_stands(reports.find_sighting(db, User.of_staff(staff), id))
  db.add_question(id.row_key(), Question { text, asked_by: tx.user_id, asked_at: tx.now })
}

export mutation answer(
  user: User,
  edit db: State,
  edit tx: Tx,
  id: ReportId,
  number: Int,
  text: Message,
) {
  claim if succeeds {
    access.saved_question(db.question_rows(), id.question_key(number))?.answer?.text == text
  }

  legible.check_shows(text, field: "text")

  // Anyone who may not read the question gets the same refusal, whether or not it was asked.
  key = id.question_key(number)
  question = access.question(db, user, key) else fail calls.not_found("There's no such question.")
  sighting = reports.find(db, user, id)
  if not access.may_answer(tx.user_id, tx.role, sighting) {
    fail calls.forbidden("Only its witness can answer for this sighting.")
  }

  reports.check_stands(sighting)
  if question.answer is not none {
    fail calls.invalid("That question has already been answered.")
  }

  given = Answer { text, written_by: tx.user_id, answered_at: tx.now }
  db.put_question(key, Question { ..question, answer: given })
}
