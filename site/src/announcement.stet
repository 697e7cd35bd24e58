// A published decision, and any that it corrected.
import locale
import ../../share/direction { isolated }
import ../../src/announcements { Announcement, SiteVerdicts }
import ../../src/board { Board }
import ../../src/records { Verdict }
import ./typed_text { Isolated }
import ./words

// This goes in the banner, in place of the headline.
pub view NewestDecision(board: Board, decision: Announcement) {
  <hgroup>
    <p class="eyebrow">
      if decision.number > 1 { "The corrected decision" } else { "The committee's decision" }
      " for the evening of {locale.date(board.date, :long)}"
    </p>
    <h1>{words.first_day(board.evening, board.date, decision.ruling)}</h1>
  </hgroup>
  if decision.ruling is :thirty_days {
    <p class="lead">{words.ruling(board.evening, decision.ruling)}"."</p>
  }
  <Findings decision={decision}/>
  <blockquote class="statement" dir="auto">{decision.statement}</blockquote>
  <p class="signature">{signature(decision)}</p>
}

pub view EarlierDecisions(board: Board) {
  if board.decisions.size < 2 { return }

  <section class="earlier">
    <h2>"Published earlier, and since corrected"</h2>
    for decision in board.decisions[1..] {
      <div>
        <strong>{words.first_day(board.evening, board.date, decision.ruling)}</strong>
        <Findings decision={decision}/>
        <blockquote class="statement" dir="auto">{decision.statement}</blockquote>
        <p class="muted">{signature(decision)}</p>
      </div>
    }
  </section>
}

view Findings(decision: Announcement) {
  sites = decision.verdicts else return

  <div class="findings">
    if sites.all(site => site.accepted == 0) { <p><strong>"No sighting was accepted."</strong></p> }
    if not sites.is_empty() {
      <ul aria-label="Sightings by site">
        for site in sites {
          <li><strong><Isolated text={site.name}/>":"</strong>" {counts(site)}"</li>
        }
      </ul>
    }
  </div>
}

// As in "1 sighting accepted, 3 not accepted (Description didn't fit; Not corroborated × 2)".
fn counts(site: SiteVerdicts) -> Text {
  reasons = Verdict.all.filter_map(verdict => {
    reason = try words.reason(verdict)
    match site.reasons.count(given => given == verdict) {
      0 => none
      1 => some("{reason}")
      times => some("{reason} × {times}")
    }
  })

  why = reasons.join("; ")
  match (site.accepted, site.reasons.size) {
    (accepted, 0) => words.accepted(accepted)
    (0, others) => "{others.with_noun("sighting", "sightings")} not accepted ({why})"
    (accepted, others) => "{words.accepted(accepted)}, {others} not accepted ({why})"
  }
}

fn signature(decision: Announcement) -> Text {
  "Recorded by {isolated(decision.chair_name)}, {locale.date_time(decision.published_at)}"
}
