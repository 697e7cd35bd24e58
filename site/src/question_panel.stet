// The questions that the committee has put to a sighting, and their answers.
import icons { Icon }
import widgets/dialog
import widgets/toasts
import ../../share/direction { isolated }
import ../../src/questions { ShownQuestion }
import ../../src/testimony { ShownReport }
import ./layout { DialogFooter }
import ./typed_text { Isolated, SightingName }
import ./words

// This goes on a sighting's card.
pub view QuestionList(report: ShownReport, now: Moment) {
  if report.questions.is_empty() { return }

  <ol class="questions" aria-label="Questions">
    for question in report.questions {
      <Exchange report={report} question={question} now={now}/>
    }
  </ol>
}

view Exchange(report: ShownReport, question: ShownQuestion, now: Moment) {
  live is_phoned_in = report.relayed_by is not none
  var is_entering = false

  <li>
    <p class="question" dir="auto">{question.text}</p>
    <small class="muted">{asked(question, now)}</small>
    if question.answer is some(answer) {
      verb = if @is_phoned_in { "Answer entered" } else { "Answered" }
      <p class="answer" dir="auto">{answer.text}</p>
      <div class="row">
        <small class="muted">
          "{verb} by "<Isolated text={answer.written_by}/>
          " at {words.when(answer.answered_at, now)}"
        </small>
        if answer.needs_reading { <span class="badge warning">"Unread"</span> }
      </div>
    } else {
      <div class="row">
        <span class="badge">"Not answered"</span>
        if report.may_answer and @is_phoned_in {
          <button
            class="small"
            aria-label="Enter the answer to question {question.number} for {report.witness}"
            on.click={@is_entering = true}
          >
            "Enter the answer"
          </button>
        }
      </div>
    }
    if @is_entering {
      <AnswerDialog report={report} question={question} on.close={@is_entering = false}/>
    }
  </li>
}

fn asked(question: ShownQuestion, now: Moment) -> Text {
  asker = isolated(question.asked_by else "the committee")
  "Asked by {asker} at {words.when(question.asked_at, now)}"
}

view AnswerDialog(report: ShownReport, question: ShownQuestion, on.close) {
  <dialog.Dialog aria-label="Enter an answer" on.close={on.close()}>
    <h2>"What did "<Isolated text={report.witness}/>" say?"</h2>
    <p class="question" dir="auto">{question.text}</p>
    <form
      on.submit={
        await Server.questions.answer(report.id, question.number, form)
        on.close()
      }
    >
      <div>
        <label>"Their answer" <textarea name="text" rows="3" dir="auto" required></textarea></label>
      </div>
      <p class="muted">"It will say that you entered it, and can't be changed."</p>
      <DialogFooter submit="Save answer" on.cancel={on.close()}/>
    </form>
  </dialog.Dialog>
}

pub view AskButton(report: ShownReport) {
  var is_asking = false

  if report.may_ask {
    <button aria-label="Question {report.witness}'s sighting" on.click={@is_asking = true}>
      <Icon name={icons.message_circle}/>"Ask a question"
    </button>
  }
  if @is_asking {
    <AskDialog report={report} on.close={@is_asking = false}/>
  }
}

view AskDialog(report: ShownReport, on.close) {
  <dialog.Dialog aria-label="Ask a question" on.close={on.close()}>
    <h2><SightingName report={report}/></h2>
    <form
      on.submit={
        await Server.questions.ask(report.id, form)
        on.close()
      }
    >
      <div>
        <label>
          "Your question" <textarea name="text" rows="3" dir="auto" required></textarea>
        </label>
      </div>
      <p class="muted">
        if report.relayed_by is none {
          "The witness will read it without your name."
        } else {
          "This sighting was phoned in, so a member has to call the witness and enter the answer."
        }
        " A question can't be changed."
      </p>
      <DialogFooter submit="Send question" on.cancel={on.close()}/>
    </form>
  </dialog.Dialog>
}

// Those that wait for the reader's own answer. This goes at the top of the board, where a witness
// on a phone can't miss it.
pub view WaitingQuestions(shown: List<ShownReport>, now: Moment) {
  for report in shown if report.may_answer and report.relayed_by is none {
    for question in report.questions if question.answer is none {
      <WaitingQuestion report={report} question={question} now={now}/>
    }
  }
}

view WaitingQuestion(report: ShownReport, question: ShownQuestion, now: Moment) {
  <article class="card stack waiting">
    <h2>"A question about your sighting at "<Isolated text={report.site_name}/></h2>
    <div>
      <p class="question" dir="auto">{question.text}</p>
      <small class="muted">{asked(question, now)}</small>
    </div>
    <form
      on.submit={
        await Server.questions.answer(report.id, question.number, form)
        toasts.show("Your answer has reached the committee.", kind: :success)
      }
    >
      <div>
        <label>
          "Your answer to question {question.number}"
          <textarea name="text" rows="2" dir="auto" required></textarea>
        </label>
        <small class="muted">"Only the committee will read it, and it can't be changed."</small>
      </div>
      <footer>
        <button class="primary" aria-label="Send answer to question {question.number}">
          "Send answer"
        </button>
      </footer>
    </form>
  </article>
}

// The chair may publish without these, but should know of them.
pub view UnansweredQuestions(shown: List<ShownReport>) {
  live count = shown.sum(report => report.questions.count(question => question.answer is none))

  if @count == 0 { return }
  <div class="unanswered">
    <strong>"{@count.with_noun("question is", "questions are")} unanswered"</strong>
    <ul>
      for report in shown.reversed() {
        for question in report.questions if question.answer is none {
          <li>
            <Isolated text={report.witness}/>" at "<Isolated text={report.site_name}/>
            if report.withdrawn_by is not none { " (withdrawn)" }
            ": "<Isolated text={question.text}/>
          </li>
        }
      }
    </ul>
    <p class="muted">"That doesn't stop you from publishing."</p>
  </div>
}
