// The sightings are far down a long screen, so these say at the top when one needs attention.
import ../../src/board { Board }
import ../../src/testimony { ShownReport }
import ./typed_text { SightingName }

// The decision has lost a sighting that it rested on. This goes above the banner, where a long
// statement can't push it out of sight.
pub view WithdrawalAlerts(shown: List<ShownReport>) {
  for report in shown if report.undermines_decision {
    <Alert tone="danger">
      <SightingName report={report}/>
      " stood when the decision was published, and has been withdrawn."
    </Alert>
  }
}

// A sighting has come since the decision, or else one is waiting for review.
pub view SightingAlert(board: Board) {
  live published = board.decisions.size
  live late = board.reports.count(
    report => report.finding is :seen(_)
      and @published > 0
      and report.decisions_before == @published
  )
  live unreviewed = board.reports.count(report => report.needs_review)

  if @late > 0 {
    <Alert tone="danger">
      "{@late.with_noun("sighting has", "sightings have")} arrived since the decision was published."
    </Alert>
  } else if @unreviewed > 0 {
    <Alert tone="warning">
      "{@unreviewed.with_noun("sighting is", "sightings are")} waiting for review."
    </Alert>
  }
}

pub view UnreadAnswersAlert(shown: List<ShownReport>) {
  live unread = shown.sum(report => report.questions.count(it => it.answer?.needs_reading == true))

  if @unread == 0 { return }
  <Alert tone="warning">"You have {@unread.with_noun("answer", "answers")} to read."</Alert>
}

view Alert(tone: Literal, children: view()) {
  <p class="alert {tone}" role="status"><a href="#sightings">children()</a></p>
}
