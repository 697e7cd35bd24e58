// Where the chair reads each sighting, and records the committee's decision.
import calls
import editing { Draft }
import icons { Icon }
import router
import time { Date }
import widgets/dialog
import ../../share/rulings
import ../../share/site_status { could_still_see_crescent }
import ../../src/board { Board }
import ../../src/decisions { Evidence, Wording }
import ../../src/records { Ruling, Statement }
import ./alerts { WithdrawalAlerts }
import ./layout { Layout }
import ./question_panel { UnansweredQuestions }
import ./report_lists { OtherReports, Sightings }
import ./statuses { Tally, status_name }
import ./typed_text { Isolated }
import ./words

view DecisionScreen(date: Date) at "/evenings/{date}/decision" in Layout {
  live papers = await Server.decisions.papers(date)
  live board = @papers.board
  live title = if @board.decisions.is_empty() {
    "Record the decision"
  } else {
    "Correct the decision"
  }

  <title>{@title}</title>
  <header>
    <hgroup>
      <h1>{@title}</h1>
      <p>"The crescent of {words.month(@board.evening)}"</p>
    </hgroup>
    <a class="button" href="/evenings/{date}">"Go to the board"</a>
  </header>
  <WithdrawalAlerts shown={@board.reports}/>
  <Tally sites={@board.sites}/>
  <div class="columns">
    <Sightings shown={@board.reports} now={@board.now}/>
    <section>
      <h2>"The committee's decision"</h2>
      if @board.decisions.first() is some(published) {
        <p class="alert">
          <Isolated text={published.chair_name}/>" has already published a decision. "
          "{words.first_day(@board.evening, date, published.ruling)}. "
          "A correction takes its place, and both stay on the record."
        </p>
      }
      if @papers.why_too_soon is some(reason) { <p class="alert warning too-soon">{reason}</p> }
      <Readiness board={@board}/>
      <UnansweredQuestions shown={@board.reports}/>
      <DecisionForm board={@board} evidence={@papers.evidence}/>
    </section>
  </div>
  <OtherReports shown={@board.reports} now={@board.now}/>
}

view Readiness(board: Board) {
  live unread = board.reports.count(report => report.needs_reading)
  live unreviewed = board.reports.count(report => report.needs_review)
  live unjudged = board.reports.count(report => report.needs_verdict)

  if not board.reports.any(report => report.finding is :seen(_)) { return }
  <ul class="checks" aria-live="polite">
    <Check is_met={@unread == 0}>
      if @unread == 0 {
        "You've read every sighting."
      } else {
        "You have {@unread.with_noun("sighting", "sightings")} to read."
      }
    </Check>
    <Check is_met={@unreviewed == 0}>
      if @unreviewed == 0 {
        "No sighting is waiting for review."
      } else {
        "{@unreviewed.with_noun("sighting is", "sightings are")} waiting for review."
      }
    </Check>
    <Check is_met={@unjudged == 0}>
      if @unjudged == 0 {
        "No sighting is waiting for a verdict."
      } else {
        "{@unjudged.with_noun("sighting is", "sightings are")} waiting for a verdict."
      }
    </Check>
  </ul>
}

view Check(is_met: Bool, children: view()) {
  <li class={if is_met { "success" } else { "danger" }}>
    <Icon name={if is_met { icons.circle_check } else { icons.circle_alert }}/>
    children()
  </li>
}

view DecisionForm(board: Board, evidence: Evidence) {
  live decision = calls.deciding_on(evidence)
  live unfinished = board.sites.filter(site => site.is_unfinished)
  live has_accepted = board.sites.any(site => site.status is some(:accepted))
  var draft = Draft<Ruling>.blank()

  fn publish(
    ruling: Ruling,
    statement: Statement,
    is_not_waiting: Bool = false,
    is_meant: Bool = false,
  ) {
    wording = Wording { ruling, statement, is_not_waiting, is_meant }
    first_day = words.first_day(board.evening, board.date, wording.ruling)
    detail = "{first_day}. Anyone will be able to read that, and it can't be taken back."
    if await dialog.confirm("Publish this decision?", detail: detail, accept: "Publish it") {
      await Server.decisions.publish(board.date, @decision.seen, wording)
      router.push("/evenings/{board.date}")
    }
  }

  <form edits={edit @draft} key={board.date} on.submit={await publish(form)}>
    <fieldset class="choices" name="ruling">
      <legend>"What has the committee decided?"</legend>
      for ruling in Ruling.all {
        <label class="choice">
          <input
            type="radio"
            name="ruling"
            value={ruling.name}
            checked={edit @draft}
            aria-label={words.ruling(board.evening, ruling)}
            required
          />
          <span>
            <strong>{words.ruling(board.evening, ruling)}</strong>
            <small class="muted">{words.first_day(board.evening, board.date, ruling)}</small>
          </span>
        </label>
      }
    </fieldset>
    <div>
      <label>
        "Statement for visitors" <textarea name="statement" rows="5" dir="auto" required></textarea>
      </label>
    </div>
    if not @unfinished.is_empty() {
      <div class="unfinished">
        <strong>"{@unfinished.size.with_noun("site hasn't", "sites haven't")} finished"</strong>
        <ul>
          for site in @unfinished {
            status = site.status else continue
            <li>
              <Isolated text={site.name}/>": {status_name(status).lower_ascii()}"
              if could_still_see_crescent(status) { ", but could still see it" }
            </li>
          }
        </ul>
        if board.decisions.is_empty() {
          <p>"Publishing lets their observers read every other site's reports."</p>
        }
        <div>
          <label>
            <input type="checkbox" name="is_not_waiting" required/>
            "Publish without waiting for them"
          </label>
        </div>
      </div>
    }
    if @draft.value() is some(chosen)
        and rulings.why_to_confirm(chosen is :month_begins, @has_accepted) is some(reason) {
      <div class="against">
        <strong>{reason}</strong>
        <div>
          <label>
            <input type="checkbox" name="is_meant" required key={chosen}/>
            "The committee means this ruling"
          </label>
        </div>
      </div>
    }
    <footer><button class="primary">"Publish"</button></footer>
  </form>
}
