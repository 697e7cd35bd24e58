// A published decision, and any that it corrected.
import locale
import ../../src/announcements { Announcement }
import ../../src/board { Board }
import ./words

// This goes in the banner, in place of the headline.
pub view StandingDecision(board: Board, decision: Announcement) {
  <hgroup>
    <p class="eyebrow">
      if decision.number > 1 { "The corrected decision" } else { "The committee's decision" }
      " for the evening of {locale.date(board.date, :long)}"
    </p>
    <h1>{words.first_day(board.evening, board.date, decision.ruling)}</h1>
  </hgroup>
  if decision.ruling is :thirty_days {
    <p class="lead">{words.ruling(board.evening, decision.ruling)}"."</p>
  }
  <blockquote class="statement">{decision.statement}</blockquote>
  <p class="signature">{signature(decision)}</p>
}

pub view EarlierDecisions(board: Board) {
  if board.decisions.size < 2 { return }

  <section class="earlier">
    <h2>"Published earlier, and since corrected"</h2>
    for decision in board.decisions[1..] {
      <div>
        <strong>{words.first_day(board.evening, board.date, decision.ruling)}</strong>
        <blockquote class="statement">{decision.statement}</blockquote>
        <p class="muted">{signature(decision)}</p>
      </div>
    }
  </section>
}

fn signature(decision: Announcement) -> Text {
  "Recorded by {decision.chair_name}, {locale.date_time(decision.published_at)}"
}
