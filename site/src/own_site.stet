// An observer's part of the board, where they report for their site.
import locale
import ../../src/board { Board, OwnSite, SiteLine }
import ./report_forms { ReportForm }
import ./typed_text { Isolated }

pub view OwnSitePanel(board: Board) {
  <div class="card stack own-site">
    if board.own_site is some(own) {
      <h2>"Your site: "<Isolated text={own.name}/></h2>
      if board.sites.first_where(it => it.id == own.id) is some(site) {
        <Reporting board={board} own={own} site={site}/>
      } else {
        <p>"It isn't observing on this evening."</p>
      }
    } else {
      <p>"You aren't posted to a site yet. Ask the committee to post you, and then report here."</p>
    }
  </div>
}

view Reporting(board: Board, own: OwnSite, site: SiteLine) {
  times = "from {locale.time(site.starts)} to {locale.time(site.ends)} site time"

  if own.has_reported and own.why_closed is some(reason) {
    <p>
      "Your report has reached the committee. If you withdraw it, you can't send another now. {reason}"
    </p>
  } else if own.has_reported {
    <p>
      "Your report has reached the committee. To change it, withdraw it below and report again."
    </p>
  } else if site.status is some(:to_come) {
    <p>
      "Look {times}. You can report here once that begins, in {locale.duration(site.starts_at - board.now)}."
    </p>
  } else if own.why_closed is some(reason) {
    <p>{reason}</p>
  } else {
    <p class="muted">
      "Your viewing time is {times}."
      if board.now < site.ends_at { " Unless you see the crescent, keep looking until it ends." }
    </p>
    <ReportForm board={board} site={site}/>
  }
}
