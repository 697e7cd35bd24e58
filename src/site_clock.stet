// Turns a time on a site's own clock into an instant, so that sites can be compared, and back.
import time { Date, TimeOfDay }
import tzdata
import zone { LocalTime, Zone }

// A time before noon is taken to be after that evening's midnight, as a summer sunset in the far
// north may be.
pub fn moment_of(evening: Date, clock: TimeOfDay, zone_name: Str) -> Moment {
  date = evening.plus_days(if clock.hour < 12 { 1 } else { 0 })
    else panic("an evening is at most two years away")

  match load(zone_name).to_moment(LocalTime { date, time: clock }) {
    :unique(at) | :ambiguous(at, _) | :skipped(_, at) => at
  }
}

// The first whole minute that the clock shows from this instant on.
pub fn minute_from(at: Moment, zone_name: Str) -> TimeOfDay {
  load(zone_name).to_local(at.round_up(1m)).time
}

fn load(zone_name: Str) -> Zone {
  tzdata.load(zone_name) else panic("a site's zone is checked as it's saved")
}
