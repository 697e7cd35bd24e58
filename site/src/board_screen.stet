// An evening's board. The server sends each person only what they may see of it.
import icons { Icon }
import time { Date }
import ../../src/board { Board }
import ./layout { Layout }
import ./own_site { OwnSitePanel }
import ./report_forms { RelayDialog }
import ./report_lists { OtherReports, Sightings, SiteReports }
import ./sky { Headline, Sky }
import ./statuses { Tally }
import ./timeline { Timeline }
import ./words

view FrontPage() at "/" in Layout {
  live nearest = await Server.board.nearest()

  if @nearest is some(shown) {
    <EveningBoard board={shown} key={shown.date}/>
  } else {
    <Sky>
      <h1>"Waiting for the West"</h1>
      <p>"No evening has been planned yet."</p>
    </Sky>
  }
}

view BoardScreen(date: Date) at "/evenings/{date}" in Layout {
  live shown = await Server.board.on(date)

  <EveningBoard board={@shown}/>
}

view EveningBoard(board: Board) {
  var is_relaying = false

  <title>{words.month(board.evening)}</title>
  <Sky>
    <Headline board={board}/>
    if board.audience is :committee {
      <CommitteeButtons board={board} on.relay={@is_relaying = true}/>
    }
  </Sky>
  if @is_relaying {
    <RelayDialog board={board} on.close={@is_relaying = false}/>
  }
  if board.sites.is_empty() { return }
  if board.audience is :observer {
    <OwnSitePanel board={board}/>
    if not board.reports.is_empty() { <SiteReports shown={board.reports} now={board.now}/> }
  }
  if board.audience is :committee { <Tally sites={board.sites}/> }
  <Timeline board={board}/>
  if board.audience is :committee {
    <div class="columns">
      <Sightings shown={board.reports} now={board.now}/>
      <OtherReports shown={board.reports} now={board.now}/>
    </div>
  }
}

view CommitteeButtons(board: Board, on.relay) {
  <div class="row">
    if board.sites.any(site => site.status is not some(:to_come)) {
      <button on.click={on.relay()}><Icon name={icons.phone}/>"Take down a report"</button>
    }
    <a class="button" href="/evenings/{board.date}/plan">
      <Icon name={icons.clock}/>"Viewing times"
    </a>
  </div>
}
