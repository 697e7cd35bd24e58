// The committee that most scenes begin with. What its people do is in actions.tests, and what they
// then see is in screens.tests.
import time { Date, TimeOfDay }
import server/scenarios {
  Checkpoint, TestClient, anonymous, as_user, becomes_true, checkpoint, last_as_reply, wait,
}
import ./account
import ./actions { add_site, set_times }
import ./evenings { EveningDetails }
import ./people
import ./records { SiteId }
import ./reset
import ./roles { Role }

// ## The evening

// A scene starts on this day, just after 09:00 UTC.
pub const tonight = Date { year: 2027, month: 3, day: 1 }
pub const shawwal = EveningDetails { month: :shawwal, year: 1448 }

pub fn days_later(days: Int) -> Date { tonight.plus_days(days) else never }

// Waits until a time in UTC. One before 09:00 is on the next day.
pub fn wait_until(utc: Str) {
  clock = TimeOfDay.parse(utc) else never
  wait(tonight.at(clock) + (if clock.hour < 9 { 24h } else { 0s }) - Clock.now())
}

// ## The sites

// They're added out of order, and each has a zone of its own, so that a mix-up gives a wrong
// answer.
pub const lagos: SiteId = 1
pub const los_angeles: SiteId = 2
pub const jakarta: SiteId = 3

// Plans tonight, and returns the chair. In UTC, Jakarta looks from 11:10 to 11:50, Lagos from 18:00
// to 18:45, and Los Angeles from 01:50 to 02:50. Each report is due 15 minutes after that.
pub fn plan_tonight() -> TestClient {
  chair = signed_in("chair")
  _ = add_site(chair, "Lagos", "Africa/Lagos")
  _ = add_site(chair, "Los Angeles", "America/Los_Angeles")
  _ = add_site(chair, "Jakarta", "Asia/Jakarta")
  chair.send(Server.evenings.plan(tonight, shawwal))
  set_times(chair, lagos, "19:00", "19:45")
  set_times(chair, los_angeles, "17:50", "18:50")
  set_times(chair, jakarta, "18:10", "18:50")
  chair
}

// The same, but only Jakarta is observing.
pub fn plan_jakarta() -> TestClient {
  chair = plan_tonight()
  for site_id in [lagos, los_angeles] { set_times(chair, site_id, "", "") }
  chair
}

// ## The people

// The settings in `play` add a chair, who is `signed_in("chair")`.
pub fn signed_in(name: Str) -> TestClient {
  signing_in = Server.account.sign_in("{name}@example.com", "a-password")
  as_user(name).with_login(anonymous().post_call(signing_in))
}

// A search for leaks leaves this out. The outsider's wrong passwords get it to stall, and the
// random token that it then gives differs between the two runs. It reads none of the app's tables.
pub const sign_in_route = "POST /_calls/account/sign_in"

// Returns someone whom the chair has invited, and their account's id.
pub fn invited(name: Str, role: Role = :observer, site_id: SiteId? = none) -> (TestClient, Text) {
  (chair, since) = (signed_in("chair"), checkpoint())
  chair.send(Server.people.invite(name, "{name}@example.com", role, site_id))
  anonymous().send(Server.reset.set_password(mailed_code(name, since), "a-password"))
  (signed_in(name), id_of(chair, name))
}

pub fn observer_at(site_id: SiteId, name: Str) -> TestClient { invited(name, :observer, site_id).0 }

pub fn member(name: Str) -> TestClient { invited(name, :member).0 }

pub fn id_of(staff: TestClient, name: Str) -> Text {
  everyone = staff.send(Server.people.list())
  copy (everyone.first_where(it => it.email == "{name}@example.com") else panic("not listed")).id
}

// Returns the code in the newest mail to them, which starts with a link that ends in it.
pub fn mailed_code(name: Str, since: Checkpoint) -> Text {
  to_them: Text = "MAIL {name.lower_ascii()}@example.com"
  expect becomes_true(20s, () => not since.outgoing_calls(to_them).is_empty())
  line = copy last_as_reply(since.outgoing_calls(to_them)).body.lines()[0]
  Text(line.cut('#').1 else line)
}
