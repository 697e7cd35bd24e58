import calls { Edit, ExportCall, Seen }
import server/access_test { Customer }
import server/scenarios { TestClient, anonymous }
import server/two_worlds
import ./account
import ./actions {
  add_site, give_review, give_verdict, move_from_jakarta, publishing, put_question, report_id,
  review_and_judge, seen_at, send_report, set_times,
}
import ./board
import ./committee {
  days_later, invited, jakarta, lagos, member, observer_at, plan_tonight, shawwal, sign_in_route,
  signed_in, tonight, wait_until,
}
import ./evenings
import ./main { play }
import ./people
import ./questions
import ./records { Note, Verdict }
import ./reports
import ./reviews { ReviewDetails }
import ./screens { answers_for }
import ./verdicts

with scenarios

// This fails if an observer can see or change what's another site's, or if anyone can use what's
// above their role. It finds each export by itself. The tests below it cover the board and
// the list of evenings.
test "each route keeps sites apart, and each role in its place" {
  set_time_limit(5m)
  access_test.run(play_with_an_evening, set_up_site, [
    :shared("/_calls/reset/*"),
    :shared("/_calls/evenings/list"),
    :shared("/_calls/board/*"),
    // Every site numbers its reports from 1, so it's `site_id` that says whose one is.
    :shared_input("POST /_calls/reports/withdraw", "number"),
    :shared_input("POST /_calls/questions/answer", "number"),
  ])
}

// Each list says what a role may use, after `except`, so that a route that's added later is
// refused.
const not_for_observers = """
  /_calls/* except /_calls/account/* /_calls/reset/* /_calls/session /_calls/sign_out
  /_calls/board/* /_calls/evenings/list /_calls/reports/submit /_calls/reports/withdraw
  /_calls/questions/answer
  """

const only_for_chairs = """
  /_calls/decisions/* /_calls/reviews/* /_calls/verdicts/* /_calls/people/* except
  /_calls/reviews/give /_calls/people/list /_calls/people/invite /_calls/people/withdraw
  /_calls/people/set_disabled /_calls/people/post
  """

// As a scene starts, it's already evening in Auckland.
fn play_with_an_evening(scene: fn()) {
  play(() => {
    chair = signed_in("chair")
    chair.send(Server.evenings.plan(tonight, shawwal))
    for name in access_test.names {
      set_times(chair, add_site(chair, name, "Pacific/Auckland"), "20:00", "23:00")
    }

    // Yesterday's only site has finished, so that there's an evening to decide without waiting.
    (yesterday, suva) = (days_later(-1), add_site(chair, "Suva", "Pacific/Fiji"))
    chair.send(Server.evenings.plan(yesterday, shawwal))
    set_times(chair, suva, "18:30", "19:10", yesterday)
    chair.send(Server.reports.relay(yesterday, suva, "Ali", :cloud, ""))
    scene()
  })
}

// This is called for each of two sites, on one server.
fn set_up_site(name: Str) -> Customer {
  chair = signed_in("chair")
  site_id = (access_test.names.find(name) else never) + 1
  (observer, signed_out) = (observer_at(site_id, name), observer_at(site_id, "old-{name}"))
  expect signed_out.post("/_calls/sign_out", "").status() == 204
  ((clerk, _), (leaver, leaver_id)) =
    (invited("clerk-{name}", :member), invited("left-{name}", :member))

  send_report(observer, site_id, :cloud, note: "{name} had cloud")
  observer.send(Server.reports.withdraw(report_id(site_id)))
  send_report(observer, site_id, seen_at("20:30"), note: "{name} saw it")
  give_review(chair, report_id(site_id, 2))
  for _ in 0..2 {
    clerk.send(Server.questions.ask(report_id(site_id, 2), "Where, {name}?"))
  }

  observer.send(Server.questions.answer(report_id(site_id, 2), 1, "Over {name}'s hill"))
  chair.send(Server.evenings.plan(days_later(site_id), shawwal))
  chair.send(Server.evenings.delete(days_later(site_id), Seen.of(shawwal)))
  chair.send(publishing(chair, is_not_waiting: false, date: days_later(-1)))
  for verdict in [Verdict.accepted, :not_visible] {
    give_verdict(chair, report_id(site_id, 2), verdict)
  }

  Customer {
    people: [copy observer],
    staff: [copy chair, copy clerk],
    staff_only: [
      "/_calls/people/*", "/_calls/sites/*", "/_calls/viewings/*", "/_calls/reviews/*",
      "/_calls/decisions/*", "/_calls/reports/relay", "/_calls/evenings/plan",
      "/_calls/evenings/update", "/_calls/evenings/delete", "/_calls/questions/ask",
      "/_calls/verdicts/*",
    ],
    refused: [
      (signed_out, "/_calls/account/my_name"),
      (observer, not_for_observers),
      (clerk, only_for_chairs),
    ],
    leavers: [(leaver, chair.new_call(Server.people.set_disabled(leaver_id, true)))],
  }
}

// Each test from here on plays a scene twice, changing only a secret, and fails if any route then
// sends an outsider something different.

type Secret = sighting | clear_sky | cloud | phoned_in | withdrawal | marked_as_read

test "until the decision, no other observer or visitor can tell whether a site has reported" {
  set_time_limit(5m)
  secret = each(Secret.all)
  two_worlds.run(
    play,
    worlds => {
      chair = plan_tonight()
      (siti, bilal) = (observer_at(jakarta, "siti"), observer_at(lagos, "bilal"))
      decide_other_evenings(chair, siti)
      if secret is :withdrawal | :marked_as_read { send_report(siti, jakarta, seen_at("18:30")) }
      owner = if secret is :phoned_in | :marked_as_read { chair } else { siti }
      _ = worlds.secretly(
        owner: owner,
        outsiders: [bilal, anonymous()],
        () => owner.post_call(call_for(secret)),
      )

      probe(bilal)
    },
    except: [sign_in_route],
  )
}

fn call_for(secret: Secret) -> ExportCall<()> {
  note: Note = "Low in the west"
  match secret {
    :sighting => Server.reports.submit(tonight, jakarta, seen_at("18:30"), note)
    :clear_sky => Server.reports.submit(tonight, jakarta, :clear, note)
    :cloud => Server.reports.submit(tonight, jakarta, :cloud, note)
    :phoned_in => Server.reports.relay(tonight, jakarta, "Adi", seen_at("18:30"), note)
    :withdrawal => Server.reports.withdraw(report_id(jakarta))
    :marked_as_read => Server.reviews.mark_read(report_id(jakarta), Seen.of([]))
  }
}

// A decision for the day before or the day after mustn't unseal tonight's reports. This waits until
// 22:00 UTC, when it's noon on the day after in Kiritimati, and Los Angeles is still to come.
fn decide_other_evenings(chair: TestClient, siti: TestClient) {
  (yesterday, tomorrow) = (days_later(-1), days_later(1))
  for date in [yesterday, tomorrow] {
    chair.send(Server.evenings.plan(date, shawwal))
    set_times(chair, jakarta, "18:10", "18:50", date)
  }

  siti.send(Server.reports.submit(yesterday, jakarta, :cloud, ""))
  set_times(chair, add_site(chair, "Kiritimati", "Pacific/Kiritimati"), "12:00", "13:00", tomorrow)
  wait_until("22:00")
  for date in [yesterday, tomorrow] { chair.send(publishing(chair, date: date)) }
}

// Makes the calls that would give Jakarta's report away, if any did.
fn probe(bilal: TestClient) {
  _ = bilal.post_call(Server.reports.withdraw(report_id(jakarta)))
  for site_id in [jakarta, lagos] {
    _ = bilal.post_call(Server.reports.submit(tonight, site_id, :clear, ""))
  }

  _ = bilal.post_call(Server.account.rename(Edit.of("bilal", "Adi")))
  for outsider in [copy bilal, anonymous()] {
    _ = (outsider.send(Server.board.on(tonight)), outsider.send(Server.evenings.list()))
    _ = outsider.post_call(Server.evenings.delete(tonight, Seen.of(shawwal)))
    _ = outsider.post_call(Server.questions.answer(report_id(jakarta), 1, "Low"))
    _ = outsider.post_call(
      Server.verdicts.record(report_id(jakarta), Edit.of(none, some(:accepted)))
    )
  }
}

test "an observer who has been moved learns nothing more of their old site" {
  set_time_limit(5m)
  two_worlds.run(
    play,
    worlds => {
      (chair, adi) = (plan_tonight(), observer_at(jakarta, "adi"))
      siti = observer_at(jakarta, "siti")
      wait_until("18:40")
      send_report(adi, jakarta, :cloud)
      move_from_jakarta(chair, "adi", lagos)
      _ = worlds.secretly(owner: siti, outsiders: [adi], () => siti.post_call(call_for(:sighting)))

      _ = adi.post_call(Server.reports.withdraw(report_id(jakarta, 2)))
      adi.send(Server.reports.withdraw(report_id(jakarta)))
      probe(adi)
    },
    except: [sign_in_route],
  )
}

test "even after the decision, only the committee can tell what a review said" {
  set_time_limit(5m)
  two_worlds.run(play, worlds => {
    (chair, maryam, siti) = (plan_tonight(), member("maryam"), observer_at(jakarta, "siti"))
    wait_until("11:40")
    send_report(siti, jakarta, seen_at("18:30"))
    review_and_judge(chair, report_id(jakarta))
    doubt = Edit.of(none, some(ReviewDetails { opinion: :reject, reason: "It was Venus" }))
    _ = worlds.secretly(
      owner: maryam,
      outsiders: [siti, anonymous()],
      () => maryam.post_call(Server.reviews.give(report_id(jakarta), [], doubt)),
    )

    chair.send(publishing(chair))
    _ = siti.send(Server.board.on(tonight))
  })
}

test "nobody but the committee and the witness can tell that a question was asked or answered" {
  set_time_limit(5m)
  is_answer = each(false, true)
  two_worlds.run(
    play,
    worlds => {
      (chair, maryam) = (plan_tonight(), member("maryam"))
      (siti, dewi) = (observer_at(jakarta, "siti"), observer_at(jakarta, "dewi"))
      wait_until("11:20")
      send_report(siti, jakarta, seen_at("18:20"))
      answering = Server.questions.answer(report_id(jakarta), 1, "Up and to the left")
      asking = Server.questions.ask(report_id(jakarta), "Which way did the horns point?")
      if is_answer { put_question(maryam) }
      move_from_jakarta(chair, "siti", lagos)
      (owner, secret) = if is_answer { (siti, copy answering) } else { (maryam, copy asking) }
      outsiders = [dewi, anonymous()]
      _ = worlds.secretly(owner: owner, outsiders: outsiders, () => owner.post_call(secret))

      for is_decided in [false, true] {
        if is_decided {
          give_review(chair, report_id(jakarta), answers: answers_for(chair))
          give_verdict(chair, report_id(jakarta))
          chair.send(publishing(chair))
        }

        for outsider in outsiders {
          _ = (outsider.post_call(asking), outsider.post_call(answering))
          _ = outsider.send(Server.board.on(tonight))
        }
      }
    },
    except: [sign_in_route],
  )
}

test "nobody outside the committee can tell that a verdict was recorded, or has since changed" {
  set_time_limit(5m)
  (was, now): (Verdict?, Verdict) =
    each((none, :accepted), (none, :did_not_fit), (some(:did_not_fit), :accepted))
  two_worlds.run(
    play,
    worlds => {
      (chair, siti) = (plan_tonight(), observer_at(jakarta, "siti"))
      bilal = observer_at(lagos, "bilal")
      wait_until("11:20")
      send_report(siti, jakarta, seen_at("18:20"))
      give_review(chair, report_id(jakarta))
      if was is some(published) {
        give_verdict(chair, report_id(jakarta), published)
        chair.send(publishing(chair))
      }

      recording = Server.verdicts.record(report_id(jakarta), Edit.of(was, some(now)))
      outsiders = [siti, bilal, anonymous()]
      _ = worlds.secretly(owner: chair, outsiders: outsiders, () => chair.post_call(recording))
      for outsider in outsiders {
        _ = (outsider.post_call(recording), outsider.send(Server.board.on(tonight)))
        _ = outsider.send(Server.evenings.list())
      }
    },
    except: [sign_in_route],
  )
}

test "a witness can't tell which member asked" {
  set_time_limit(5m)
  two_worlds.run(play, worlds => {
    (chair, maryam, siti) = (plan_tonight(), member("maryam"), observer_at(jakarta, "siti"))
    wait_until("11:20")
    send_report(siti, jakarta, seen_at("18:20"))
    asking = Server.questions.ask(report_id(jakarta), "How high was it?")
    _ = worlds.secretly_either(
      owner: chair,
      outsiders: [copy siti],
      () => chair.post_call(asking),
      () => maryam.post_call(asking),
    )

    siti.send(Server.questions.answer(report_id(jakarta), 1, "Two fingers up"))
  })
}

test "only the committee can tell what someone's email address is" {
  set_time_limit(5m)
  two_worlds.run(play, worlds => {
    (chair, (bo, _)) = (signed_in("chair"), invited("bo"))
    _ = worlds.secretly_either(
      owner: chair,
      outsiders: [bo, anonymous()],
      () => chair.post_call(Server.people.invite("Ann", "ann@example.com", :observer)),
      () => chair.post_call(Server.people.invite("Ann", "amy@example.com", :observer)),
    )
  })
}
