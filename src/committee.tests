// The committee that most scenes begin with. Its sites are added out of order, and each has a zone
// of its own, so that a mix-up gives a wrong answer.
import time { TimeOfDay }
import server/scenarios { TestClient, wait }
import ./account { signed_in }
import ./evenings { shawwal, tonight }
import ./people { invited }
import ./records { SiteId }
import ./sites { add_site }
import ./viewings { set_times }

pub const lagos: SiteId = 1
pub const los_angeles: SiteId = 2
pub const jakarta: SiteId = 3

// Plans tonight, and returns the chair. In UTC, Jakarta looks from 11:10 to 11:50, Lagos from 18:00
// to 18:45, and Los Angeles from 01:50 to 02:50. Each report is due 15 minutes after that.
pub fn plan_tonight() -> TestClient {
  chair = signed_in("chair")
  _ = add_site(chair, "Lagos", "Africa/Lagos")
  _ = add_site(chair, "Los Angeles", "America/Los_Angeles")
  _ = add_site(chair, "Jakarta", "Asia/Jakarta")
  chair.send(Server.evenings.plan(tonight, shawwal))
  set_times(chair, lagos, "19:00", "19:45")
  set_times(chair, los_angeles, "17:50", "18:50")
  set_times(chair, jakarta, "18:10", "18:50")
  chair
}

// The same, but only Jakarta is observing.
pub fn plan_jakarta() -> TestClient {
  chair = plan_tonight()
  for site_id in [lagos, los_angeles] { set_times(chair, site_id, "", "") }
  chair
}

pub fn member(name: Str) -> TestClient { invited(name, :member).0 }

// Waits until a time in UTC. One before 09:00 is on the next day.
pub fn wait_until(utc: Str) {
  clock = TimeOfDay.parse(utc) else never
  wait(tonight.at(clock) + (if clock.hour < 9 { 24h } else { 0s }) - Clock.now())
}
