// Members' reviews and the chair's mark as read, on a sighting's card.
import calls
import editing { Draft }
import icons { Icon }
import locale
import widgets/dialog
import ../../src/records { Opinion }
import ../../src/reviews
import ../../src/testimony { ShownReport }
import ./layout { DialogFooter }
import ./typed_text { Isolated, SightingName }

pub view ReviewList(report: ShownReport) {
  if report.reviews.is_empty() { return }

  <ul class="reviews" aria-label="Reviews">
    for i, review in report.reviews key i {
      <li>
        <span class="status {tone(review.details.opinion)}">
          <span><Isolated text={review.reviewer}/>" {verb(review.details.opinion)}"</span>
        </span>
        if not review.details.reason.is_blank() {
          <span class="muted" dir="auto">{review.details.reason}</span>
        }
        for j, earlier in review.earlier key j {
          <small class="muted">
            "Until {locale.date_time(earlier.replaced_at)}: {choice(earlier.opinion)}. "
            <Isolated text={earlier.reason}/>
          </small>
        }
      </li>
    }
  </ul>
}

pub view ReviewButton(report: ShownReport, on.review) {
  if not report.may_review { return }

  <button aria-label="Review {report.witness}'s sighting" on.click={on.review()}>
    if report.reviews.any(review => review.is_own) { "Change my review" } else { "Review" }
  </button>
}

// The numbers of the questions whose answers are on the card.
fn answers_on(report: ShownReport) -> List<Int> {
  report.questions.filter(question => question.answer is not none).map(question => question.number)
}

pub view ReadButton(report: ShownReport) {
  // An answer that appears while the chair is reading stops their next press, and they're told why.
  live reading = calls.deciding_on(answers_on(report))

  <button
    class="primary"
    aria-label="I've read {report.witness}'s sighting"
    on.click={await Server.reviews.mark_read(report.id, @reading.seen)}
  >
    <Icon name={icons.check}/>"I've read this"
  </button>
}

pub view ReviewDialog(report: ShownReport, on.close) {
  var draft = Draft.of(report.reviews.first_where(review => review.is_own)?.details)

  // This doesn't follow the card, since the dialog hides an answer that comes while it's open.
  var answers_shown = answers_on(report)

  <dialog.Dialog aria-label="Review a sighting" on.close={on.close()}>
    <h2><SightingName report={report}/></h2>
    <form
      edits={edit @draft}
      key={report.id.number}
      on.submit={
        await Server.reviews.give(report.id, @answers_shown, form)
        on.close()
      }
    >
      <fieldset class="choices" name="opinion">
        <legend>"What do you make of it?"</legend>
        for opinion in Opinion.all {
          <label class="choice">
            <input type="radio" name="opinion" value={opinion.name} checked={edit @draft.opinion}/>
            <span>{choice(opinion)}</span>
          </label>
        }
      </fieldset>
      <div>
        <label>
          "Your reasons" <textarea rows="3" dir="auto" value={edit @draft.reason}></textarea>
        </label>
      </div>
      <p class="muted">"Only the committee sees reviews."</p>
      <DialogFooter submit="Save review" on.cancel={on.close()}/>
    </form>
  </dialog.Dialog>
}

table choice(opinion: Opinion) -> Str {
  :accept => "I accept it"
  :unsure => "I'm not sure"
  :reject => "I reject it"
}

table verb(opinion: Opinion) -> Str {
  :accept => "accepts it"
  :unsure => "isn't sure"
  :reject => "rejects it"
}

table tone(opinion: Opinion) -> Literal {
  :accept => "success"
  :unsure => "warning"
  :reject => "danger"
}
