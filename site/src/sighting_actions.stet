// What the committee can do about a sighting, at the foot of its card.
import ../../src/testimony { ShownReport }
import ./question_panel { AskButton }
import ./review_panel { ReadButton, ReviewButton, ReviewDialog }
import ./verdict_panel { VerdictButton }

pub view SightingActions(report: ShownReport) {
  live has_button =
    report.needs_reading or report.may_review or report.may_ask or report.may_record_verdict
  var is_reviewing = false

  if @has_button {
    <div class="row">
      if report.needs_reading { <ReadButton report={report}/> }
      <ReviewButton report={report} on.review={@is_reviewing = true}/>
      <AskButton report={report}/>
      <VerdictButton report={report}/>
      if report.needs_review {
        <span class="badge warning end">"Not reviewed yet"</span>
      } else if report.needs_verdict {
        <span class="badge warning end">"No verdict yet"</span>
      }
    </div>
  }
  if report.why_others_review is some(reason) { <p class="muted reason">{reason}</p> }
  if @is_reviewing {
    <ReviewDialog report={report} on.close={@is_reviewing = false}/>
  }
}
