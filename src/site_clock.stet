// Turns a time on a site's own clock into an instant, so that sites can be compared.
import time { Date, TimeOfDay }
import tzdata
import zone { LocalTime }

// A time before noon is taken to be after that evening's midnight, as a summer sunset in the far
// north may be.
pub fn moment_of(evening: Date, clock: TimeOfDay, zone_name: Str) -> Moment {
  site_zone = tzdata.load(zone_name) else panic("a site's zone is checked as it's saved")
  date = evening.plus_days(if clock.hour < 12 { 1 } else { 0 })
    else panic("an evening is at most two years away")

  match site_zone.to_moment(LocalTime { date, time: clock }) {
    :unique(at) | :ambiguous(at, _) | :skipped(_, at) => at
  }
}
