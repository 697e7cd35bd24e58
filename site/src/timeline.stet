// The evening as it moves from east to west, with a bar for each site's viewing time.
import locale
import ../../share/direction { isolated }
import ../../share/site_status { could_still_see_crescent }
import ../../src/board { Board, SiteLine }
import ./statuses { StatusBadge }
import ./typed_text { Isolated }
import ./words

// The stretch of time that's drawn, which begins and ends on the hour by the reader's clock.
data Scale { start: Moment, end: Moment }

fn Scale.around(sites: [SiteLine]) -> Scale? {
  first = try sites.min_by(site => site.starts_at)
  last = try sites.max_by(site => site.due_at)
  start = first.starts_at - time_past(first.starts_at, 1h)
  Scale { start, end: last.due_at - time_past(last.due_at, 1h) + 1h }
}

// How long it is since the reader's clock last showed a multiple of `step`.
fn time_past(at: Moment, step: Duration) -> Duration {
  local = at + (locale.utc_offset(at) else 0s)
  Duration.from_ms(local.ms().floor_mod(step.ms()))
}

// The share of the width that lies between two moments, as a percentage.
fn Scale.share(self, from: Moment, to: Moment) -> F64 {
  (100.0 * F64((to - from).ms()) / F64((@end - @start).ms())).clamp(0.0, 100.0).round_to(2)
}

fn Scale.ticks(self) -> List<Moment> {
  step = 1h * (@end - @start).ms().ceil_div(7 * 1h.ms())
  var ticks = List<Moment>(), at = @start - time_past(@start, step) + step
  while at < @end {
    ticks.push(at)
    at += step
  }

  ticks
}

pub view Timeline(board: Board) {
  scale = Scale.around(board.sites) else return

  // A visitor is sent the statuses as they were at the decision, so the clock stops there too.
  stopped_at = if board.audience is :visitor { board.decisions.first()?.published_at } else { none }

  <section class="timeline">
    <header>
      <h2>
        if stopped_at is none {
          "From east to west"
        } else {
          "Where each site stood at the decision"
        }
      </h2>
      <p class="muted">
        if stopped_at is none { "It's now {locale.moment_time(board.now)}. " }
        "Times are yours, unless they say site time."
      </p>
    </header>
    <div>
      <div class="line axis" aria-hidden="true">
        <div class="track">
          for at in scale.ticks() key at.ms() {
            <span class="tick" style.left="{scale.share(scale.start, at)}%">
              {locale.moment_time(at)}
            </span>
          }
        </div>
      </div>
      <ol aria-label="Sites">
        for site in board.sites {
          <SiteRow
            site={site}
            scale={scale}
            now={stopped_at else board.now}
            is_live={stopped_at is none}
          />
        }
      </ol>
    </div>
    if board.sites.any(site => site.status is none) {
      <p class="muted">
        "Each site's reports are sealed until the decision is published, so that no witness is swayed by another."
      </p>
    }
  </section>
}

view SiteRow(site: SiteLine, scale: Scale, now: Moment, is_live: Bool) {
  <li class="line tone-{site.status?.name else "sealed"}">
    <div class="site">
      <strong><Isolated text={site.name}/></strong>
      <small class="muted">"{locale.time(site.starts)} – {locale.time(site.ends)} site time"</small>
    </div>
    <div class="track" aria-hidden="true">
      if scale.start < now < scale.end {
        <div class="past" style.width="{scale.share(scale.start, now)}%"></div>
      }
      <div
        class="window"
        style.left="{scale.share(scale.start, site.starts_at)}%"
        style.width="{scale.share(site.starts_at, site.ends_at)}%"
      ></div>
      <div
        class="grace"
        style.left="{scale.share(scale.start, site.ends_at)}%"
        style.width="{scale.share(site.ends_at, site.due_at)}%"
      ></div>
    </div>
    <div class="site-status">
      <StatusBadge status={site.status}/>
      // A countdown is no use once the clock has stopped, but an early report still needs its
      // warning.
      if is_live or could_still_see_crescent(site.status) {
        <span class="timing muted">{timing(site, now)}</span>
      }
    </div>
    if site.status is some(:overdue) and not site.observers.is_empty() {
      <WhomToAsk observers={site.observers}/>
    }
  </li>
}

// About as many letters of observers' names as fit on one line beside the timeline.
const room_for_names = 26

// A long list is cut to one line until it's pressed, so that it can't push other sites off the
// screen.
view WhomToAsk(observers: List<Text>) {
  var is_open = false
  live is_long = observers.size > 3 or observers.sum(name => name.char_count()) > room_for_names
  live is_cut = @is_long and not @is_open
  live names = observers.map(name => isolated(name))

  <div class="chase muted" class.cut={@is_cut}>
    <span>"Ask {locale.list(if @is_cut { @names[..1] } else { @names }, :disjunction)}"</span>
    if @is_long {
      <button class="link" aria-expanded={@is_open} on.click={@is_open = not @is_open}>
        if @is_open {
          "Show less"
        } else if observers.size == 1 {
          "in full"
        } else {
          "or {observers.size - 1} more"
        }
      </button>
    }
  </div>
}

fn timing(site: SiteLine, now: Moment) -> Text {
  match site.status {
    some(:to_come) => "Begins in {locale.duration(site.starts_at - now)}"
    some(:watching) => "Due by {words.when(site.due_at, now)}"
    some(:overdue) => "Was due at {words.when(site.due_at, now)}"
    _ if could_still_see_crescent(site.status) and now < site.ends_at =>
      "Could still see it until {words.when(site.ends_at, now)}"
    none if now < site.ends_at => "Viewing until {words.when(site.ends_at, now)}"
    else => ""
  }
}
