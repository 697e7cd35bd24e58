import test_tabs { css, role }
import server/scenarios
import ./actions { add_site }
import ./committee { invited, observer_at, signed_in }
import ./main { play }

with scenarios

test "the sites are listed by name, each with its own observers" with test_tabs {
  play(() => {
    (member, _) = invited("maryam", :member)
    rabat = add_site(member, "Rabat", "Africa/Casablanca")
    lagos = add_site(member, "Lagos", "Africa/Lagos")
    _ = (observer_at(rabat, "zaid"), observer_at(lagos, "bilal"), observer_at(rabat, "omar"))
    tab = member.open_tab("/sites")
    expect tab.texts(css("tbody td")) == [
      "Lagos", "Africa/Lagos", "bilal", "Edit", "Rabat", "Africa/Casablanca", "omar, zaid", "Edit",
    ]
  })
}

test "a member adds a site, corrects its name and retires it" with test_tabs {
  play(() => {
    tab = invited("maryam", :member).0.open_tab("/sites")
    tab.click("Add a site")
    tab.type("Name", "Mount Wilsn")
    tab.type("Time zone", "los ang")
    tab.click("Save")
    expect tab.has_text(css("dialog"), "Choose a time zone from the list.")
    tab.type("Time zone", "los angeles")
    tab.click(role(:option, "America/Los_Angeles"))
    tab.click("Save")

    tab.click("Edit Mount Wilsn")
    tab.type("Name", "Mount Wilson")
    tab.click("Retired")
    tab.click("Save")
    expect tab.texts(css("tbody td"))[..2] == ["Mount Wilson Retired", "America/Los Angeles"]
  })
}

test "a site needs a real time zone, and a name of its own" {
  play(() => {
    chair = signed_in("chair")
    _ = add_site(chair, "Rabat", "Africa/Casablanca")
    expect add_site(chair, " rabat", "UTC") fails e
      and e.message == "There's already a site with that name."
    expect add_site(chair, "Fez", "Africa/Fez") fails e
      and e.message == "Choose a time zone from the list."
  })
}

test "spaces and characters that don't show don't make a new name for a site" {
  play(() => {
    chair = signed_in("chair")
    _ = add_site(chair, "Cape Town", "UTC")
    alike: List<SiteName> = [
      "Cape  Town",
      "Cape\u{a0}Town",
      "Cape Town\u{200f}",
      "Ca\u{200b}pe Town",
    ]
    for name in alike {
      expect add_site(chair, name, "UTC") fails e
        and e.message == "There's already a site with that name."
    }
  })
}
