// How the page words what the server sends.
import locale
import ../../src/evenings { EveningDetails }

pub fn month(evening: EveningDetails) -> Text { "{evening.month.title} {evening.year}" }

pub fn zone(name: Str) -> Text { name.replace("_", " ") }

// A time by the reader's clock, with its date if that isn't obvious.
pub fn when(at: Moment, now: Moment) -> Text {
  is_near = now - 20h < at < now + 20h
  if is_near {
    locale.moment_time(at)
  } else {
    "{locale.moment_time(at)} on {locale.moment_date(at, :month_and_day)}"
  }
}
