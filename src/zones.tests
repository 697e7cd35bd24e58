// Correcting a site's time zone. Times are UTC.
import test_tabs { css }
import time { Date }
import zone
import server/scenarios { TestClient, anonymous, wait }
import server/two_worlds
import ./access { sign_in_route }
import ./board
import ./committee { jakarta, lagos, los_angeles, plan_tonight, wait_until }
import ./decisions { publishing }
import ./evenings { days_later, shawwal, tonight }
import ./main { play }
import ./people { observer_at }
import ./records { SiteId }
import ./reports { report_id, send_report }
import ./sites { edit_site }
import ./viewings { set_times }

with scenarios

fn set_zone(member: TestClient, site_id: SiteId, name: Str) {
  edit_site(member, site_id, site => { site.zone = name })
}

// As a visitor is sent it.
fn viewing_of(site_id: SiteId, date: Date = tonight) -> Text {
  lines = anonymous().send(Server.board.on(date)).sites
  line = lines.first_where(it => it.id == site_id) else panic("it isn't observing")
  "{zone.format("%R", line.starts_at)} to {zone.format("%R", line.ends_at)}"
}

// Waits until that time on 3 March.
fn wait_two_days_until(utc: Str) {
  wait_until(utc)
  wait(48h)
}

test "a zone that's corrected before the viewing time moves it, and when a clear sky is taken" {
  play(() => {
    (chair, bilal) = (plan_tonight(), observer_at(lagos, "bilal"))
    set_zone(chair, lagos, "Asia/Riyadh")
    wait_until("15:55")
    expect viewing_of(lagos) == "16:00 to 16:45"
    set_zone(chair, lagos, "Africa/Lagos")
    expect viewing_of(lagos) == "18:00 to 18:45"
    wait_until("16:40")
    expect send_report(bilal, lagos, :clear) fails e and e.message.contains("too early")
    wait_until("18:35")
    expect send_report(bilal, lagos, :clear) succeeds
  })
}

test "once a site has begun, its zone can't be changed, whether or not it has reported"
    with test_tabs {
  play(() => {
    chair = plan_tonight()
    set_zone(chair, lagos, "Asia/Riyadh")
    wait_until("16:05")
    (has_reported, is_withdrawn) = each((false, false), (true, false), (true, true))
    if has_reported {
      chair.send(Server.reports.relay(tonight, lagos, "Ali", :cloud, ""))
    }

    if is_withdrawn { chair.send(Server.reports.withdraw(report_id(lagos))) }

    expect set_zone(chair, lagos, "Africa/Lagos") fails e
      and e.message.contains("can be changed after 16:45 UTC on 3 March 2027.")
    edit_site(chair, lagos, site => { site.name = "Ikeja" })
    edit_site(chair, lagos, site => { site.is_retired = true })
    expect chair.open_tab("/sites").texts(css("tbody td"))[..2] == ["Ikeja Retired", "Asia/Riyadh"]
    expect viewing_of(lagos) == "16:00 to 16:45"
  })
}

test "a decision stops a zone from being changed, until the evening takes no more reports" {
  play(() => {
    chair = plan_tonight()
    set_zone(chair, los_angeles, "America/New_York")
    wait_until("11:45")
    chair.send(publishing(chair))
    wait_until("12:00")
    expect set_zone(chair, los_angeles, "America/Los_Angeles") fails e
      and e.message.contains("after 23:50 UTC on 3 March 2027.")

    wait_two_days_until("23:55")
    readers = [copy chair, anonymous()]
    boards = readers.map(reader => reader.send(Server.board.on(tonight)))
    set_zone(chair, los_angeles, "America/Los_Angeles")
    expect readers.map(reader => reader.send(Server.board.on(tonight))) == boards
    expect viewing_of(los_angeles) == "22:50 to 23:50"
  })
}

test "correcting a zone doesn't show a visitor or another observer whether the site has reported" {
  set_time_limit(5m)
  two_worlds.run(
    play,
    worlds => {
      (chair, next_month) = (plan_tonight(), days_later(29))
      (siti, bilal) = (observer_at(jakarta, "siti"), observer_at(lagos, "bilal"))
      chair.send(Server.evenings.plan(next_month, shawwal))
      set_times(chair, jakarta, "18:10", "18:50", next_month)
      wait_until("11:45")
      outsiders = [bilal, anonymous()]
      _ = worlds.secretly(
        owner: siti,
        outsiders: outsiders,
        () => siti.post_call(Server.reports.submit(tonight, jakarta, :cloud, "")),
      )

      expect set_zone(chair, jakarta, "Asia/Makassar") fails _
      for outsider in outsiders { _ = outsider.send(Server.board.on(tonight)) }
      wait_two_days_until("11:55")
      set_zone(chair, jakarta, "Asia/Makassar")
      for outsider in outsiders { _ = outsider.send(Server.board.on(tonight)) }
      expect viewing_of(jakarta) == "11:10 to 11:50"
      expect viewing_of(jakarta, next_month) == "10:10 to 10:50"
    },
    except: [sign_in_route],
  )
}
