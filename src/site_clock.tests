fn in_utc(evening: Str, clock: Str, zone_name: Str) -> Text {
  at = moment_of(Date.parse(evening) else never, TimeOfDay.parse(clock) else never, zone_name)
  zone.format("%F %R", at)
}

expect in_utc("2027-03-01", "18:10", "Asia/Jakarta") == "2027-03-01 11:10"
expect in_utc("2027-03-01", "17:50", "America/Los_Angeles") == "2027-03-02 01:50"
expect in_utc("2027-06-21", "00:05", "Atlantic/Reykjavik") == "2027-06-22 00:05"

// London's clocks go forward at 01:00 on March 28, and back at 02:00 on October 31.
expect in_utc("2027-03-27", "01:30", "Europe/London") == "2027-03-28 01:30"
expect in_utc("2027-03-28", "19:30", "Europe/London") == "2027-03-28 18:30"
expect in_utc("2027-10-30", "01:30", "Europe/London") == "2027-10-31 00:30"
