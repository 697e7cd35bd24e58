// Times are UTC.
import tasks
import test_tabs { css }
import tzdata
import server/scenarios { anonymous, wait }
import server/two_worlds
import ./actions { add_site, edit_site, publishing, report_id, send_report, set_times, set_zone }
import ./board
import ./committee {
  days_later, jakarta, lagos, los_angeles, member, observer_at, plan_tonight, shawwal,
  sign_in_route, signed_in, tonight, wait_until,
}
import ./evenings
import ./main { play }
import ./records { SiteId }
import ./sites

with scenarios

// As a visitor is sent it.
fn viewing_of(site_id: SiteId, date: Date = tonight) -> Text {
  lines = anonymous().send(Server.board.on(date)).sites
  line = lines.first_where(it => it.id == site_id) else panic("it isn't observing")
  "{zone.format("%R", line.starts_at)} to {zone.format("%R", line.ends_at)}"
}

// Waits until that time on 3 March.
fn wait_two_days_until(utc: Str) {
  wait_until(utc)
  wait(48h)
}

test "correcting a site's time zone moves its viewing time" {
  play(() => {
    chair = plan_tonight()
    set_zone(chair, jakarta, "Asia/Tokyo")
    expect "{chair.send(Server.board.on(tonight)).sites[0].starts_at}".contains("T09:10")
  })
}

test "a zone that's corrected before the viewing time moves it, and when a clear sky is taken" {
  play(() => {
    (chair, bilal) = (plan_tonight(), observer_at(lagos, "bilal"))
    set_zone(chair, lagos, "Asia/Riyadh")
    wait_until("15:55")
    expect viewing_of(lagos) == "16:00 to 16:45"
    set_zone(chair, lagos, "Africa/Lagos")
    expect viewing_of(lagos) == "18:00 to 18:45"
    wait_until("16:40")
    expect send_report(bilal, lagos, :clear) fails e and e.message.contains("too early")
    wait_until("18:35")
    expect send_report(bilal, lagos, :clear) succeeds
  })
}

test "once a site has begun, its zone can't be changed, whether or not it has reported"
    with test_tabs {
  play(() => {
    chair = plan_tonight()
    set_zone(chair, lagos, "Asia/Riyadh")
    wait_until("16:05")
    (has_reported, is_withdrawn) = each((false, false), (true, false), (true, true))
    if has_reported {
      chair.send(Server.reports.relay(tonight, lagos, "Ali", :cloud, ""))
    }

    if is_withdrawn { chair.send(Server.reports.withdraw(report_id(lagos))) }

    expect set_zone(chair, lagos, "Africa/Lagos") fails e
      and e.message.contains("can be changed after 16:45 UTC on 3 March 2027.")
    edit_site(chair, lagos, site => { site.name = "Ikeja" })
    edit_site(chair, lagos, site => { site.is_retired = true })
    expect chair.open_tab("/sites").texts(css("tbody td"))[..2] == ["Ikeja Retired", "Asia/Riyadh"]
    expect viewing_of(lagos) == "16:00 to 16:45"
  })
}

test "a decision stops a zone from being changed, until the evening takes no more reports" {
  play(() => {
    chair = plan_tonight()
    set_zone(chair, los_angeles, "America/New_York")
    wait_until("11:45")
    chair.send(publishing(chair))
    wait_until("12:00")
    expect set_zone(chair, los_angeles, "America/Los_Angeles") fails e
      and e.message.contains("after 23:50 UTC on 3 March 2027.")

    wait_two_days_until("23:55")
    readers = [copy chair, anonymous()]
    boards = readers.map(reader => reader.send(Server.board.on(tonight)))
    set_zone(chair, los_angeles, "America/Los_Angeles")
    expect readers.map(reader => reader.send(Server.board.on(tonight))) == boards
    expect viewing_of(los_angeles) == "22:50 to 23:50"
  })
}

test "a zone is refused if its clocks go forward over a viewing time, and nothing changes" {
  play(() => {
    (chair, date) = (plan_tonight(), days_later(26))
    site_id = add_site(chair, "Greenwich", "UTC")
    chair.send(Server.evenings.plan(date, shawwal))
    set_times(chair, site_id, "01:30", "02:15", date)
    expect set_zone(chair, site_id, "Europe/London") fails e
      and e.message == "The clocks there change during this site's viewing time on 2027-03-27."

    expect chair.send(Server.sites.list())[site_id - 1].details.zone == "UTC"
    line = copy chair.send(Server.board.on(date)).sites[0]
    expect [line.starts_at, line.ends_at].map(at => zone.format("%F %R", at))
      == ["2027-03-28 01:30", "2027-03-28 02:15"]
  })
}

test "correcting a zone doesn't show a visitor or another observer whether the site has reported" {
  set_time_limit(5m)
  two_worlds.run(
    play,
    worlds => {
      (chair, next_month) = (plan_tonight(), days_later(29))
      (siti, bilal) = (observer_at(jakarta, "siti"), observer_at(lagos, "bilal"))
      chair.send(Server.evenings.plan(next_month, shawwal))
      set_times(chair, jakarta, "18:10", "18:50", next_month)
      wait_until("11:45")
      outsiders = [bilal, anonymous()]
      _ = worlds.secretly(
        owner: siti,
        outsiders: outsiders,
        () => siti.post_call(Server.reports.submit(tonight, jakarta, :cloud, "")),
      )

      expect set_zone(chair, jakarta, "Asia/Makassar") fails _
      for outsider in outsiders { _ = outsider.send(Server.board.on(tonight)) }
      wait_two_days_until("11:55")
      set_zone(chair, jakarta, "Asia/Makassar")
      for outsider in outsiders { _ = outsider.send(Server.board.on(tonight)) }
      expect viewing_of(jakarta) == "11:10 to 11:50"
      expect viewing_of(jakarta, next_month) == "10:10 to 10:50"
    },
    except: [sign_in_route],
  )
}

test "when a zone and a viewing time are edited at once, the new time goes by the new zone" {
  play(() => {
    (chair, maryam) = (plan_tonight(), member("maryam"))
    simulate(only: [], () => {
      _ = tasks.map_index(2, i => {
        if i == 0 {
          set_zone(chair, lagos, "UTC")
        } else {
          set_times(maryam, lagos, "19:05", "19:50")
        }
      })

      expect viewing_of(lagos) == "19:05 to 19:50"
    })
  })
}

// ## Any run of corrections

// None of these changes its clocks, so the model needs no zone tables.
table Place | zone: Str        | hours_ahead: Int {
  far_east  | "Asia/Tokyo"     | 9
  east      | "Asia/Riyadh"    | 3
  middle    | "Africa/Lagos"   | 1
  west      | "America/Bogota" | -5
}

// The first two overlap in taking reports, and in some zones so do the next two.
table Night | days_ahead: Int {
  first     | 0
  second    | 1
  third     | 3
  fourth    | 6
}

type Hours = Int where 1 <= it <= 30
type Step = correct(Place) | report(Night) | publish(Night) | wait(Hours)
type Steps = List<Step> where 10 <= it.size <= 25

// Every viewing is from 19:00 to 19:45 by the clock of the place that it was last timed for.
data Planned { date: Date, place: Place = :middle, is_decided: Bool = false }

fn Planned.starts_at(self) -> Moment { @date.start_of_day() + 1h * (19 - @place.hours_ahead) }
fn Planned.closes_at(self) -> Moment { @starts_at() + 45m + 48h }

fn Planned.stays_put(self, at: Moment) -> Bool { @is_decided or @starts_at() <= at }

fn may_correct(plans: [Planned], at: Moment) -> Bool {
  plans.all(plan => not plan.stays_put(at) or plan.closes_at() < at)
}

// The two sites are treated alike, except that only the first ever reports.
test "whenever a zone is corrected, the times that are shown are enforced, and tell of no report" (
  steps: Steps,
) {
  set_time_limit(3m)
  play(() => {
    var place = Place.middle, chair = signed_in("chair")
    var plans = Night.all.map(night => Planned { date: days_later(night.days_ahead) })
    twins = [add_site(chair, "Reporting", place.zone), add_site(chair, "Silent", place.zone)]
    for plan in plans {
      chair.send(Server.evenings.plan(plan.date, shawwal))
      for site_id in twins { set_times(chair, site_id, "19:00", "19:45", plan.date) }
    }

    for step in steps {
      now = Clock.now()
      var refusals = List<Text>(), expected = List<Text>()
      match step {
        :correct(corrected) => {
          for site_id in twins {
            set_zone(chair, site_id, corrected.zone) catch e { refusals.push(e.message) }
          }

          if corrected == place { continue }
          if may_correct(plans, now) {
            place = corrected
            for edit plan in plans {
              if not plan.stays_put(now) { plan.place = corrected }
            }
          } else {
            closings = plans.map(plan => plan.closes_at())
            after = closings.filter(at => now <= at and may_correct(plans, at + 1ms)).min()
            expected = List.filled(2, zone.format("after %R UTC on %-d March", after else never))
          }
        }
        :report(night) => {
          date = plans[Int(night)].date
          _ = chair.post_call(Server.reports.relay(date, twins[0], "Ali", :cloud, ""))
        }
        :publish(night) => {
          edit plan = plans[Int(night)]
          if now < plan.starts_at() { continue }
          chair.send(publishing(chair, date: plan.date))
          plan.is_decided = true
        }
        :wait(hours) => {
          wait(1h * hours)
          chair = signed_in("chair")
        }
      }

      saved_zone = copy chair.send(Server.sites.list())[0].details.zone
      for plan in plans {
        [reporting, silent] = anonymous()
            .send(Server.board.on(plan.date)).sites
            .sorted_by(it => it.id)
          else panic("both are observing")
        expect (reporting.starts_at, reporting.ends_at) == (silent.starts_at, silent.ends_at)
        if Clock.now() <= reporting.ends_at + 48h {
          clock = tzdata.load(saved_zone) else never
          expect clock.to_local(reporting.starts_at).time == reporting.starts
          expect clock.to_local(reporting.ends_at).time == reporting.ends
        }

        expect reporting.starts_at == plan.starts_at()
      }

      expect saved_zone == place.zone and refusals.size == expected.size
      for i, refusal in refusals { expect refusal.contains(expected[i]) }
    }
  })
}
