// An evening's board. The server sends each person only what they may see of it.
import time { Date }
import ../../src/board { Board }
import ./layout { Layout }
import ./report_lists { OtherReports, Sightings, SiteReports }
import ./sky { Headline, Sky }
import ./statuses { Tally }
import ./timeline { Timeline }
import ./words

view FrontPage() at "/" in Layout {
  live nearest = await Server.board.nearest()

  if @nearest is some(shown) {
    <EveningBoard board={shown} key={shown.date}/>
  } else {
    <Sky>
      <h1>"Waiting for the West"</h1>
      <p>"No evening has been planned yet."</p>
    </Sky>
  }
}

view BoardScreen(date: Date) at "/evenings/{date}" in Layout {
  live shown = await Server.board.on(date)

  <EveningBoard board={@shown}/>
}

view EveningBoard(board: Board) {
  <title>{words.month(board.evening)}</title>
  <Sky>
    <Headline board={board}/>
    if board.audience is :committee {
      <div class="row">
        <a class="button" href="/evenings/{board.date}/plan">"Viewing times"</a>
      </div>
    }
  </Sky>
  if board.sites.is_empty() { return }
  if board.audience is :committee { <Tally sites={board.sites}/> }
  <Timeline board={board}/>
  if board.audience is :committee {
    <div class="columns">
      <Sightings shown={board.reports} now={board.now}/>
      <OtherReports shown={board.reports} now={board.now}/>
    </div>
  } else if not board.reports.is_empty() {
    <SiteReports shown={board.reports} now={board.now}/>
  }
}
