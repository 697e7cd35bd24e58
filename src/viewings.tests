import test_tabs { css }
import server/scenarios { TestClient }
import ./account { signed_in }
import ./evenings { shawwal, tonight }
import ./main { play }
import ./sites { add_site }

with scenarios

// A blank time is none.
pub fn set_times(
  member: TestClient,
  site_id: SiteId,
  starts: Str,
  ends: Str,
  date: Date = tonight,
) {
  seen = member.send(Server.viewings.plan(date)).schedule
  times = SiteTimes { site_id, starts: TimeOfDay.parse(starts), ends: TimeOfDay.parse(ends) }
  rows = seen.rows.map(row => if row.site_id == site_id { copy times } else { copy row })
  _ = member.send(Server.viewings.save(date, Edit.of(seen, Schedule { rows })))
}

test "a member enters viewing times, and a slip is shown at its field" with test_tabs {
  play(() => {
    chair = signed_in("chair")
    _ = (add_site(chair, "Rabat", "Africa/Casablanca"), add_site(chair, "Jakarta", "Asia/Jakarta"))
    chair.send(Server.evenings.plan(tonight, shawwal))
    tab = chair.open_tab("/evenings/2027-03-01/plan")
    expect tab.texts(css(".times strong")) == ["Jakarta", "Rabat"]

    tab.type("Rabat begins", "18:25")
    tab.click("Save times")
    expect tab.has_text(css("li", showing: "Rabat"), "Enter both times, or neither.")
    tab.type("Rabat ends", "19:10")
    tab.click("Save times")
    rows = chair.send(Server.viewings.plan(tonight)).schedule.rows
    expect rows.map(row => row.ends) == [none, TimeOfDay.parse("19:10")]
  })
}

test "times that can't be an evening's are refused" {
  play(() => {
    chair = signed_in("chair")
    rabat = add_site(chair, "Rabat", "UTC")
    chair.send(Server.evenings.plan(tonight, shawwal))
    expect set_times(chair, rabat, "06:25", "07:10") fails e and e.message.contains("morning")
    for ends in ["18:25", "18:00", "00:26", "07:10"] {
      expect set_times(chair, rabat, "18:25", ends) fails e and e.message.contains("six hours")
    }

    set_times(chair, rabat, "23:40", "00:30")
    set_times(chair, rabat, "", "")
    expect chair.send(Server.viewings.plan(tonight)).schedule.rows[0].starts is none
  })
}

test "a member edits an evening and deletes it, and its times go too" with test_tabs {
  play(() => {
    chair = signed_in("chair")
    rabat = add_site(chair, "Rabat", "UTC")
    chair.send(Server.evenings.plan(tonight, shawwal))
    set_times(chair, rabat, "18:25", "19:10")
    tab = chair.open_tab("/evenings/2027-03-01/plan")
    tab.type("Month that may begin", "Ramadan")
    tab.click("Save evening")
    expect tab.is_visible("Plan for Ramadan 1448")

    tab.click("Delete evening")
    tab.click("Delete")
    expect tab.is_visible("No evening has been planned yet.")
    chair.send(Server.evenings.plan(tonight, shawwal))
    expect chair.send(Server.viewings.plan(tonight)).schedule.rows[0].starts is none
  })
}
