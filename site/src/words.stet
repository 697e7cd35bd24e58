// How the page words what the server sends.
import locale
import time { Date }
import ../../src/evenings { EveningDetails }
import ../../src/records { Ruling, Verdict }
import ../../src/turnout { Turnout }

pub fn month(evening: EveningDetails) -> Text { "{evening.month.title} {evening.year}" }

pub fn zone(name: Str) -> Text { name.replace("_", " ") }

// A time by the reader's clock, with its date if that isn't obvious.
pub fn when(at: Moment, now: Moment) -> Text {
  is_near = now - 20h < at < now + 20h
  if is_near {
    locale.moment_time(at)
  } else {
    "{locale.moment_time(at)} on {locale.moment_date(at, :month_and_day)}"
  }
}

pub fn verdict(found: Verdict) -> Text {
  if reason(found) is some(why) { "Not accepted ({why})" } else { "Accepted" }
}

pub fn accepted(count: Int) -> Text { "{count.with_noun("sighting", "sightings")} accepted" }

pub fn turnout(shown: Turnout) -> Text {
  if shown.sites == 0 { return "No sites yet" }
  sites = shown.sites.with_noun("site", "sites")
  match shown.stage {
    :planned => "{sites} planned"
    :sealed => "{sites} planned, reports sealed"
    :counted(counts) if counts.accepted == 0 => "{counts.reported} of {sites} reported"
    :counted(counts) => "{counts.reported} of {sites} reported, {accepted(counts.accepted)}"
  }
}

pub table reason(found: Verdict) -> Str? {
  :accepted            => none
  :not_visible         => "Not visible there at that time"
  :did_not_fit         => "Description didn't fit"
  :not_corroborated    => "Not corroborated"
  :witness_not_reached => "Witness not reached"
}

pub fn ruling(evening: EveningDetails, chosen: Ruling) -> Text {
  match chosen {
    :month_begins => "{evening.month.title} begins after this evening"
    :thirty_days => "{evening.month.previous().title} completes thirty days"
  }
}

pub fn first_day(evening: EveningDetails, date: Date, chosen: Ruling) -> Text {
  "The first day of {month(evening)} is {first_date(date, chosen)}"
}

pub fn first_date(evening_date: Date, chosen: Ruling) -> Text {
  days = if chosen is :month_begins { 1 } else { 2 }
  locale.date(
    evening_date.plus_days(days) else panic("an evening is at most two years away"),
    :full,
  )
}
