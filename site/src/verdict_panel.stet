// The committee's verdict, on a sighting's card.
import editing { Draft }
import icons { Icon }
import widgets/dialog
import ../../src/records { Verdict }
import ../../src/testimony { ShownReport }
import ../../src/verdicts
import ./layout { DialogFooter }
import ./typed_text { SightingName }
import ./words

pub view VerdictLines(report: ShownReport) {
  verdict = report.verdict else return

  <div class="verdicts">
    <p><strong>"Verdict: {words.verdict(verdict)}"</strong></p>
    if report.published_verdict is some(published) and published != verdict {
      <p class="warning">"Published as: {words.verdict(published)}"</p>
    }
  </div>
}

pub view VerdictButton(report: ShownReport) {
  var is_recording = false

  if report.may_record_verdict {
    <button aria-label="Verdict on {report.witness}'s sighting" on.click={@is_recording = true}>
      <Icon name={icons.gavel}/>
      if report.verdict is none { "Record the verdict" } else { "Change the verdict" }
    </button>
  }
  if @is_recording {
    <VerdictDialog report={report} on.close={@is_recording = false}/>
  }
}

view VerdictDialog(report: ShownReport, on.close) {
  var draft = Draft.of(report.verdict)

  <dialog.Dialog aria-label="Record a verdict" on.close={on.close()}>
    <h2><SightingName report={report}/></h2>
    <form
      edits={edit @draft}
      key={report.id.number}
      on.submit={
        await Server.verdicts.record(report.id, form)
        on.close()
      }
    >
      <fieldset class="choices" name="verdict">
        <legend>"What is the committee's verdict?"</legend>
        for verdict in Verdict.all {
          <label class="choice">
            <input type="radio" name="verdict" value={verdict.name} checked={edit @draft}/>
            <span>{words.verdict(verdict)}</span>
          </label>
        }
      </fieldset>
      <p class="muted">"Only the committee sees a verdict, until a decision publishes it."</p>
      <DialogFooter submit="Save verdict" on.cancel={on.close()}/>
    </form>
  </dialog.Dialog>
}
