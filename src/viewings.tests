import calls { Seen }
import test_tabs { css }
import server/scenarios { wait }
import ./actions { add_site, edit_site, publishing, set_times, set_zone }
import ./board
import ./committee {
  days_later, jakarta, lagos, member, plan_tonight, shawwal, signed_in, tonight, wait_until,
}
import ./main { play }
import ./reports

with scenarios

test "a member enters viewing times, and a slip is shown at its field" with test_tabs {
  play(() => {
    chair = signed_in("chair")
    _ = (add_site(chair, "Rabat", "Africa/Casablanca"), add_site(chair, "Jakarta", "Asia/Jakarta"))
    chair.send(Server.evenings.plan(tonight, shawwal))
    tab = chair.open_tab("/evenings/2027-03-01/plan")
    expect tab.texts(css(".times strong")) == ["Jakarta", "Rabat"]

    tab.type("Rabat begins", "18:25")
    tab.click("Save times")
    expect tab.has_text(css("li", showing: "Rabat"), "Enter both times, or neither.")
    tab.type("Rabat ends", "19:10")
    tab.click("Save times")
    rows = chair.send(Server.viewings.plan(tonight)).schedule.rows
    expect rows.map(row => row.ends) == [none, TimeOfDay.parse("19:10")]
  })
}

test "times that can't be an evening's are refused" {
  play(() => {
    chair = signed_in("chair")
    rabat = add_site(chair, "Rabat", "UTC")
    chair.send(Server.evenings.plan(tonight, shawwal))
    expect set_times(chair, rabat, "06:25", "07:10") fails e and e.message.contains("morning")
    for ends in ["18:25", "18:00", "00:26", "07:10"] {
      expect set_times(chair, rabat, "18:25", ends) fails e and e.message.contains("six hours")
    }

    set_times(chair, rabat, "23:40", "00:30")
    set_times(chair, rabat, "", "")
    expect chair.send(Server.viewings.plan(tonight)).schedule.rows[0].starts is none
  })
}

test "a member edits an evening and deletes it, and its times go too" with test_tabs {
  play(() => {
    chair = signed_in("chair")
    rabat = add_site(chair, "Rabat", "UTC")
    chair.send(Server.evenings.plan(tonight, shawwal))
    set_times(chair, rabat, "18:25", "19:10")
    tab = chair.open_tab("/evenings/2027-03-01/plan")
    tab.type("Month that may begin", "Ramadan")
    tab.click("Save evening")
    expect tab.is_visible("Plan for Ramadan 1448")

    tab.click("Delete evening")
    tab.click("Delete")
    expect tab.is_visible("No evening has been planned yet.")
    chair.send(Server.evenings.plan(tonight, shawwal))
    expect chair.send(Server.viewings.plan(tonight)).schedule.rows[0].starts is none
  })
}

test "a site's times are fixed once it reports, and the whole plan once it's decided"
    with test_tabs {
  play(() => {
    chair = plan_tonight()
    wait_until("11:30")
    chair.send(Server.reports.relay(tonight, jakarta, "Siti", :cloud, ""))
    tab = chair.open_tab("/evenings/2027-03-01/plan")
    expect tab.is_disabled("Jakarta ends")
      and tab.is_enabled("Lagos ends")
      and not tab.is_visible("Delete evening")
    expect set_times(chair, jakarta, "", "") fails e and e.message.contains("Jakarta has reported")
    expect chair.send(Server.evenings.delete(tonight, Seen.of(shawwal))) fails e
      and e.message.contains("can't be deleted")
    set_times(chair, lagos, "19:05", "19:50")

    expect set_zone(chair, jakarta, "UTC") fails e and e.field == "zone"
    expect "{chair.send(Server.board.on(tonight)).sites[0].starts_at}".contains("T11:10")

    chair.send(publishing(chair))
    expect set_times(chair, lagos, "", "") fails e and e.message.contains("has been published")
    ramadan = EveningDetails { ..shawwal, month: :ramadan }
    expect chair.send(Server.evenings.update(tonight, Edit.of(shawwal, ramadan))) fails e
      and e.message.contains("has been published")
    tab.reload()
    expect not tab.is_visible("Save times") and not tab.is_visible("Save evening")
  })
}

test "a site that reports while its times are being edited doesn't stop the others being saved"
    with test_tabs {
  play(() => {
    chair = plan_tonight()
    wait_until("11:30")
    tab = chair.open_tab("/evenings/2027-03-01/plan")
    tab.type("Jakarta ends", "19:30")
    tab.type("Lagos ends", "20:00")
    chair.send(Server.reports.relay(tonight, jakarta, "Siti", :cloud, ""))
    wait(3s)
    tab.click("Save times")
    rows = chair.send(Server.viewings.plan(tonight)).schedule.rows
    expect rows[..2].map(row => row.ends) == [TimeOfDay.parse("18:50"), TimeOfDay.parse("20:00")]
  })
}

test "a member is warned before changing the times of a silent site that has begun" with test_tabs {
  play(() => {
    (chair, warnings) = (plan_tonight(), css(".times .alert"))
    wait_until("11:00")
    tab = member("maryam").open_tab("/evenings/2027-03-01/plan")
    expect tab.count(warnings) == 0
    wait_until("11:45")
    expect tab.texts(warnings) == [
      "Jakarta has begun. If you change its times, observers and visitors could tell that it hasn't reported.",
    ]

    tab.type("Jakarta begins", "18:30")
    tab.type("Jakarta ends", "19:10")
    tab.click("Save times")
    line = copy chair.send(Server.board.on(tonight)).sites[0]
    expect "{line.starts_at}".contains("T11:30") and "{line.ends_at}".contains("T12:10")

    chair.send(Server.reports.relay(tonight, jakarta, "Siti", :cloud, ""))
    wait(3s)
    expect tab.count(warnings) == 0 and tab.is_disabled("Jakarta ends")
  })
}

test "a retired site keeps the times that it has, and isn't offered for new ones" {
  play(() => {
    chair = plan_tonight()
    edit_site(chair, lagos, site => { site.is_retired = true })
    chair.send(Server.evenings.plan(days_later(29), shawwal))
    expect chair.send(Server.viewings.plan(tonight)).sites.size == 3
    expect chair.send(Server.viewings.plan(days_later(29))).sites.map(site => site.name)
      == ["Jakarta", "Los Angeles"]
  })
}
