// Tells the committee that the decision has lost a sighting that it rested on.
import ../../src/testimony { ShownReport }
import ./typed_text { SightingName }

// This goes at the top of a screen, where a long statement can't push it out of sight.
pub view WithdrawalAlerts(shown: List<ShownReport>) {
  for report in shown if report.undermines_decision {
    <p class="alert danger" role="status">
      <a href="#sightings">
        <SightingName report={report}/>
        " stood when the decision was published, and has been withdrawn."
      </a>
    </p>
  }
}
