// The rows that the server saves. A form shows the message that follows each `where`.
import time { TimeOfDay }
import ../share/months { Month }

pub type UserName = Text
  where not it.is_blank() and it.char_count() <= 100, "Enter a name of up to 100 characters."

pub type SiteName = Text
  where not it.is_blank() and it.char_count() <= 60, "Enter a name of up to 60 characters."

// Sites are numbered from 1. An id from `tx.new_id()` would count the changes that came before it,
// and so tell an observer that other sites had been reporting.
pub type SiteId = Int

// `zone` is a time zone's name, such as Africa/Johannesburg.
pub data Site { name: SiteName, zone: Text, is_retired: Bool = false }

// The range catches a Gregorian year that's typed by mistake.
pub type HijriYear = Int where 1400 <= it <= 1999, "Enter a Hijri year, such as 1448."
pub type GraceMinutes = Int where 0 <= it <= 240, "Allow from 0 to 240 minutes."

// `month` is the one that a sighting would begin. A site has `grace_minutes` after its viewing time
// to report, before it's overdue.
pub data Evening { month: Month, year: HijriYear, grace_minutes: GraceMinutes }

// One site's viewing time on one evening, by its own clock and as instants.
pub data Viewing { starts: TimeOfDay, ends: TimeOfDay, starts_at: Moment, ends_at: Moment }
  where starts_at < ends_at
