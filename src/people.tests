import test_tabs { css }
import server/scenarios { anonymous, checkpoint }
import ./actions { add_site }
import ./committee { id_of, invited, mailed_code, signed_in }
import ./main { play }
import ./reset
import ./roles { Role }

test "a chair invites someone as a member, demotes them, and disables them"
    with scenarios, test_tabs {
  play(() => {
    (office, since) = (signed_in("chair").open_tab("/account"), checkpoint())
    office.click("People")
    office.click("Invite someone")
    office.type("Their name", "ann")
    office.type("Their email", "ann@example.com")
    office.type("Their role", "Committee member")
    office.click("Send invitation")
    anonymous().send(Server.reset.set_password(mailed_code("ann", since), "a-password"))

    ann = signed_in("ann")
    expect ann.send(Server.people.list()).size == 2
    office.click("Actions for ann")
    office.click("Make observer")
    office.click("Change role")
    expect ann.send(Server.people.list()) fails e and e.kind is :forbidden
    office.click("Actions for ann")
    office.click("Disable")
    expect ann.send(Server.people.list()) fails e and e.kind is :signed_out
  })
}

test "a member can't give a role, or change their equals or a chair" with scenarios {
  play(() => {
    ((ann, _), _) = (invited("ann", :member), invited("bo", :member))
    inviting = Server.people.invite("cy", "cy@example.com", :member)
    expect ann.send(inviting) fails e and e.kind is :forbidden
    for person in ann.send(Server.people.list()) {
      expect ann.send(Server.people.set_disabled(person.id, true)) fails e and e.kind is :forbidden
    }
  })
}

test "a chair can disable another, even the first, but not themselves" with scenarios {
  play(() => {
    ((ann, ann_id), first) = (invited("ann", :chair), signed_in("chair"))
    ann.send(Server.people.set_disabled(id_of(ann, "chair"), true))
    expect first.send(Server.people.list()) fails e and e.kind is :signed_out
    expect ann.send(Server.people.set_disabled(ann_id, true)) fails e and e.kind is :forbidden
  })
}

test "a member posts an observer to a site, and then moves them" with scenarios, test_tabs {
  play(() => {
    (member, _) = invited("maryam", :member)
    _ = (add_site(member, "Rabat", "UTC"), add_site(member, "Lagos", "UTC"))
    tab = member.open_tab("/people")
    tab.click("Invite someone")
    tab.type("Their name", "omar")
    tab.type("Their email", "omar@example.com")
    tab.type("Their site", "Lagos")
    tab.click("Send invitation")
    expect tab.has_text(css("tr", showing: "omar@example.com"), "Lagos")

    tab.click("Actions for omar")
    tab.click("Post to a site")
    tab.type("Their site", "Rabat")
    tab.click("Save")
    expect member.send(Server.sites.list()).map(site => site.observers.size) == [1, 0]
  })
}

test "someone who joins the committee loses their post, and can't be given one" with scenarios {
  play(() => {
    chair = signed_in("chair")
    rabat = add_site(chair, "Rabat", "UTC")
    (_, omar_id) = invited("omar", :observer, rabat)
    chair.send(Server.people.set_role(omar_id, :member))
    expect chair.send(Server.sites.list())[0].observers.is_empty()
    to_rabat = Edit.of(Post { site_id: none }, Post { site_id: rabat })
    expect chair.send(Server.people.post(omar_id, to_rabat)) fails e
      and e.message.contains("can't be posted")
  })
}

test "someone who is disabled while they're being posted gets no post" with scenarios, test_tabs {
  play(() => {
    (chair, (member, _), (_, omar_id)) =
      (signed_in("chair"), invited("maryam", :member), invited("omar"))
    _ = add_site(chair, "Rabat", "UTC")
    tab = member.open_tab("/people")
    tab.click("Actions for omar")
    tab.click("Post to a site")
    tab.type("Their site", "Rabat")
    chair.send(Server.people.set_disabled(omar_id, true))
    tab.click("Save")
    expect chair.send(Server.sites.list())[0].observers.is_empty()
    expect tab.has_text(css("dialog"), "has been disabled")
  })
}

type AccountChange = post | disable | enable | set_role(Role) | invite_again(Role) | withdraw
type AccountChanges = List<AccountChange> where 10 <= it.size <= 20

test "whatever is done to an account, only an observer who isn't disabled has a post" (
  has_accepted: Bool,
  changes: AccountChanges,
) with scenarios {
  set_time_limit(3m)
  play(() => {
    chair = signed_in("chair")
    rabat = add_site(chair, "Rabat", "UTC")
    if has_accepted {
      _ = invited("omar")
    } else {
      chair.send(Server.people.invite("omar", "omar@example.com", :observer))
    }

    id = id_of(chair, "omar")
    to_rabat = Edit.of(Post { site_id: none }, Post { site_id: rabat })
    for change in changes {
      reply = match change {
        :post => chair.post_call(Server.people.post(id, to_rabat))
        :disable | :enable => chair.post_call(Server.people.set_disabled(id, change is :disable))
        :set_role(role) => chair.post_call(Server.people.set_role(id, role))
        :invite_again(role) =>
          chair.post_call(Server.people.invite("omar", "omar@example.com", role, rabat))
        :withdraw => chair.post_call(Server.people.withdraw(id))
      }

      expect reply.status() < 500
      able = chair.send(Server.people.list())
        .filter(person => person.role is :observer and not person.is_disabled)
      posted = chair.send(Server.sites.list())[0].observers
      expect posted.all(name => able.any(person => person.name == name))
    }
  })
}
