import test_tabs { css }
import server/scenarios
import ./account { signed_in }
import ./main { play }
import ./people { invited }

with scenarios

test "a member's sites are listed" with test_tabs {
  play(() => {
    (member, _) = invited("maryam", :member)
    _ = member.send(Server.sites.add(SiteDetails { name: "Rabat", zone: "Africa/Casablanca" }))
    expect member.open_tab("/").texts(css("main li")) == ["Rabat"]
  })
}

test "a site needs a real time zone, and a name of its own" {
  play(() => {
    chair = signed_in("chair")
    _ = chair.send(Server.sites.add(SiteDetails { name: "Rabat", zone: "Africa/Casablanca" }))
    expect chair.send(Server.sites.add(SiteDetails { name: " rabat", zone: "UTC" })) fails e
      and e.message == "There's already a site with that name."
    expect chair.send(Server.sites.add(SiteDetails { name: "Fez", zone: "Africa/Fez" })) fails e
      and e.message == "Choose a time zone from the list."
  })
}
