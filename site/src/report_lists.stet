// The reports that someone may read. Claimed sightings get a card each, and the rest a line.
import locale
import widgets/dialog
import ../../share/site_status { Status }
import ../../src/records { Aid, Finding }
import ../../src/reports
import ../../src/testimony { ShownReport }
import ./question_panel { QuestionList }
import ./review_panel { ReviewList }
import ./sighting_actions { SightingActions }
import ./statuses { StatusBadge }
import ./typed_text { Isolated }
import ./verdict_panel { VerdictLines }
import ./words

pub table aid_name(aid: Aid) -> Str {
  :naked_eye  => "The naked eye"
  :binoculars => "Binoculars"
  :telescope  => "A telescope"
}

table status_of(finding: Finding) -> Status {
  :seen(_) => :sighting
  :clear   => :clear
  :cloud   => :cloud
}

pub view Sightings(shown: List<ShownReport>, now: Moment) {
  // A new one goes at the end, so that it can't slide under a press that was meant for another.
  live sightings = shown.filter(report => report.finding is :seen(_)).reversed()

  <section id="sightings">
    <h2>"Claimed sightings"</h2>
    if @sightings.is_empty() { <p class="empty">"No sighting has been claimed."</p> }
    for report in @sightings { <SightingCard report={report} now={now}/> }
  </section>
}

view SightingCard(report: ShownReport, now: Moment) {
  :seen(sighting) = report.finding else return

  <article class="card stack sighting" class.withdrawn={report.withdrawn_by is not none}>
    <div class="row">
      <div>
        <h3><Isolated text={report.site_name}/></h3>
        <Byline report={report} now={now}/>
      </div>
      <div class="end"><Withdrawal report={report}/></div>
    </div>
    <p class="claim">
      "Seen at {locale.time(sighting.at)} site time, with {aid_name(sighting.aid).lower_ascii()}."
    </p>
    if report.is_outside_viewing {
      <p class="alert warning">"That's outside the site's viewing time."</p>
    }
    if not report.note.is_blank() { <blockquote dir="auto">{report.note}</blockquote> }
    <QuestionList report={report} now={now}/>
    <ReviewList report={report}/>
    <VerdictLines report={report}/>
    <SightingActions report={report}/>
  </article>
}

pub view OtherReports(shown: List<ShownReport>, now: Moment) {
  live others = shown.filter(report => report.finding is not :seen(_))

  <section>
    <h2>"Other reports"</h2>
    if @others.is_empty() { <p class="empty">"There are none so far."</p> }
    <ReportLines shown={@others} now={now}/>
  </section>
}

// An observer mustn't be told that there are no sightings, when other sites' are only sealed.
pub view SiteReports(shown: List<ShownReport>, now: Moment) {
  <section>
    <h2>"Reports from you and your site"</h2>
    for report in shown { <SightingCard report={report} now={now}/> }
    <ReportLines shown={shown.filter(report => report.finding is not :seen(_))} now={now}/>
  </section>
}

view ReportLines(shown: List<ShownReport>, now: Moment) {
  <ul class="others">
    for report in shown {
      <li class.withdrawn={report.withdrawn_by is not none}>
        <div class="row">
          <strong class="claim"><Isolated text={report.site_name}/></strong>
          <span class="end"><StatusBadge status={status_of(report.finding)}/></span>
        </div>
        <Byline report={report} now={now}/>
        if not report.note.is_blank() { <blockquote dir="auto">{report.note}</blockquote> }
        <Withdrawal report={report}/>
      </li>
    }
  </ul>
}

view Byline(report: ShownReport, now: Moment) {
  <p class="muted byline">
    <Isolated text={report.witness}/>", received {words.when(report.received_at, now)}"
    if report.decisions_before > 0 { ", after the decision" }
    if report.relayed_by is some(member) { ", phoned in to "<Isolated text={member}/> }
  </p>
  if report.witness_email is some(email) { <p class="muted sender">"Sent by {email}"</p> }
}

view Withdrawal(report: ShownReport) {
  fn withdraw() {
    detail = "It will stay on the record, marked as withdrawn, and will no longer count."
    if await dialog.confirm(
      "Withdraw this report?",
      detail: detail,
      accept: "Withdraw it",
      is_destructive: true,
    ) {
      await Server.reports.withdraw(report.id)
    }
  }

  if report.withdrawn_by is some(name) {
    <p><span class="badge"><span>"Withdrawn by "<Isolated text={name}/></span></span></p>
  } else if report.may_withdraw {
    <p>
      <button
        class="small"
        aria-label="Withdraw {report.witness}'s report"
        on.click={await withdraw()}
      >
        "Withdraw"
      </button>
    </p>
  }
}
