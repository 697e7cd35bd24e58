// An evening's board. The server sends each person only what they may see of it.
import icons { Icon }
import time { Date }
import ../../src/account
import ../../src/board { Board }
import ./alerts { SightingAlert, UnreadAnswersAlert, WithdrawalAlerts }
import ./announcement { EarlierDecisions, NewestDecision }
import ./layout { Layout }
import ./own_site { OwnSitePanel }
import ./question_panel { WaitingQuestions }
import ./rank
import ./report_forms { RelayDialog }
import ./report_lists { OtherReports, Sightings, SiteReports }
import ./sky { Heading, Progress, Sky }
import ./statuses { Tally }
import ./timeline { Timeline }
import ./words

view FrontPage() at "/" in Layout {
  live nearest = await Server.board.nearest()
  live me = await Server.account.me()

  if @nearest is some(shown) {
    <EveningBoard board={shown} key={shown.date}/>
  } else {
    <Sky>
      <h1>"Waiting for the West"</h1>
      <p class="lead">"No evening has been planned yet."</p>
      <p>"The search for each new crescent is followed here, as sunset moves from site to site."</p>
      if rank.is_on_committee(@me) {
        <div class="row">
          <a class="button" href="/sites">"1. List the sites"</a>
          <a class="button" href="/people">"2. Invite their observers"</a>
          <a class="button" href="/evenings">"3. Plan an evening"</a>
        </div>
      }
    </Sky>
  }
}

view BoardScreen(date: Date) at "/evenings/{date}" in Layout {
  live shown = await Server.board.on(date)

  <EveningBoard board={@shown}/>
}

view EveningBoard(board: Board) {
  live is_unsealed = board.audience is :committee or not board.decisions.is_empty()

  // Under a decision from before there were verdicts, a count of 0 would say that none was
  // accepted.
  live has_verdicts = board.audience is :committee or board.decisions.first()?.verdicts is not none

  <title>{words.month(board.evening)}</title>
  <WithdrawalAlerts shown={board.reports}/>
  <WaitingQuestions shown={board.reports} now={board.now}/>
  if board.audience is :observer {
    <div class="stack"><Banner board={board}/><OwnSitePanel board={board}/></div>
  } else {
    <Banner board={board}/>
  }
  if board.audience is :committee { <SightingAlert board={board}/> }
  <UnreadAnswersAlert shown={board.reports}/>
  if board.audience is :observer and not @is_unsealed and not board.reports.is_empty() {
    <SiteReports shown={board.reports} now={board.now}/>
  }
  if not board.sites.is_empty() {
    if @is_unsealed {
      <Tally sites={board.sites} has_verdicts={@has_verdicts}/>
    }
    <Timeline board={board}/>
    if @is_unsealed and board.audience is not :visitor {
      <div class="columns">
        <Sightings shown={board.reports} now={board.now}/>
        <OtherReports shown={board.reports} now={board.now}/>
      </div>
    }
  }
  <EarlierDecisions board={board}/>
}

view Banner(board: Board) {
  var is_relaying = false

  <Sky is_compact={board.audience is :committee and board.decisions.is_empty()}>
    if board.decisions.first() is some(decision) {
      <NewestDecision board={board} decision={decision}/>
    } else {
      <Heading board={board}/>
    }
    if board.decisions.is_empty()
        or (board.audience is :committee and board.last_to_report is not none) {
      <Progress board={board}/>
    }
    if board.audience is :committee {
      <CommitteeButtons board={board} on.relay={@is_relaying = true}/>
    }
  </Sky>
  if @is_relaying {
    <RelayDialog board={board} on.close={@is_relaying = false}/>
  }
}

view CommitteeButtons(board: Board, on.relay) {
  <div class="row">
    if board.may_publish {
      <a
        class="button"
        class.primary={board.decisions.is_empty()}
        href="/evenings/{board.date}/decision"
      >
        <Icon name={icons.scroll_text}/>
        if board.decisions.is_empty() { "Record the decision" } else { "Correct the decision" }
      </a>
    }
    if board.sites.any(site => site.status is not some(:to_come)) {
      <button on.click={on.relay()}><Icon name={icons.phone}/>"Enter a phoned-in report"</button>
    }
    if board.decisions.is_empty() {
      <a class="button" href="/evenings/{board.date}/plan">
        <Icon name={icons.clock}/>"Viewing times"
      </a>
    }
  </div>
}
