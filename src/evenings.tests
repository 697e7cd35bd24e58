import test_tabs { css, open_tab }
import server/scenarios
import ./committee { days_later, invited, shawwal, signed_in, tonight }
import ./main { play }

with scenarios

test "a member plans an evening, and a visitor sees it listed" with test_tabs {
  play(() => {
    tab = invited("maryam", :member).0.open_tab("/evenings")
    tab.click("Plan an evening")
    tab.type("Date of the evening", "2027-03-08")
    tab.type("Month that may begin", "Shawwal")
    tab.type("Hijri year", "2027")
    tab.click("Plan it")
    expect tab.is_visible("Enter a Hijri year, such as 1448.")
    tab.type("Hijri year", "1448")
    tab.click("Plan it")

    visitor = open_tab("/evenings", browser: "visitor")
    expect visitor.texts(css("tbody td"))[..2] == ["Shawwal 1448", "Monday, March 8, 2027"]
    expect not visitor.is_visible("Plan an evening")
  })
}

test "an evening can't be in the past, years away, or on a date that has one" {
  play(() => {
    chair = signed_in("chair")
    chair.send(Server.evenings.plan(days_later(-1), shawwal))
    (days, reason) = each((-2, "already passed"), (-1, "already planned"), (732, "two years away"))
    expect chair.send(Server.evenings.plan(days_later(days), shawwal)) fails e
      and e.message.contains(reason)
  })
}

test "an evening isn't edited or deleted from a screen that's out of date" {
  play(() => {
    chair = signed_in("chair")
    chair.send(Server.evenings.plan(tonight, shawwal))
    patient = EveningDetails { ..shawwal, grace_minutes: 60 }
    _ = chair.send(Server.evenings.update(tonight, Edit.of(shawwal, patient)))
    expect chair.send(Server.evenings.update(tonight, Edit.of(shawwal, shawwal))) fails e
      and e.code == "changed_elsewhere"
    expect chair.send(Server.evenings.delete(tonight, Seen.of(shawwal))) fails e
      and e.code == "changed_elsewhere"
    chair.send(Server.evenings.delete(tonight, Seen.of(patient)))
    expect chair.send(Server.evenings.list()).is_empty()
  })
}
