// The banner at the top of a board, which says what the evening is waiting for.
import locale
import ../../share/direction { isolated }
import ../../src/board { Board, SiteLine }
import ./words

// It has no moon in it, so that it can't be taken for an answer.
pub view Sky(children: view(), is_compact: Bool = false) {
  <div class="sky dark" class.compact={is_compact}>children()</div>
}

pub view Heading(board: Board) {
  <hgroup>
    <p class="eyebrow">"The evening of {locale.date(board.date, :full)}"</p>
    <h1>"The crescent of {words.month(board.evening)}"</h1>
  </hgroup>
}

pub view Progress(board: Board) {
  <div class="progress">
    <p class="headline lead">{progress(board)}</p>
    if board.last_to_report is some(last) {
      <p class="headline">{last_report(last, board.now)}</p>
    }
  </div>
}

fn progress(board: Board) -> Text {
  if board.sites.is_empty() { return "No viewing times have been entered yet." }
  if board.audience is not :committee { return "The committee hasn't announced its decision yet." }

  awaited = board.sites.count(site => site.status is some(:to_come | :watching))
  overdue = board.sites.count(site => site.status is some(:overdue))
  looking = board.sites.count(site => site.is_unfinished)
  waiting = "Waiting for {awaited.with_noun("site", "sites")}"
  match (awaited, overdue) {
    (0, 0) if looking > 0 => "Every site has reported, but {looking} could still see the crescent."
    (0, 0) => "Every site has reported."
    (0, _) => "{overdue.with_noun("site is", "sites are")} overdue."
    (_, 0) => "{waiting}."
    else => "{waiting}, and {overdue.with_noun("more is", "more are")} overdue."
  }
}

fn last_report(site: SiteLine, now: Moment) -> Text {
  begins: Text = if now < site.starts_at {
    " can look from {words.when(site.starts_at, now)} and"
  } else {
    ""
  }

  (due, left) = (words.when(site.due_at, now), locale.duration(site.due_at - now))
  "The last site is {isolated(site.name)}, which{begins} has until {due} to report. That's in {left}."
}
