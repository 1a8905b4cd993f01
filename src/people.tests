import calls { Edit }
import test_tabs
import server/scenarios { anonymous, checkpoint }
import ./main { play }
import ./people
import ./reset
import ./grid
import ./helpers/member { Member, accept, id_of, mailed_code, send_invitation, signed_in }

test "an admin invites someone as a lead, demotes them, and disables them"
    with scenarios, test_tabs {
  play(() => {
    (office, since) = (signed_in("admin").open_tab("/account"), checkpoint())
    office.click("People")
    office.type("Their name", "ann")
    office.type("Their email", "ann@example.com")
    office.type("Their role", "lead")
    office.click("Invite")
    accept(mailed_code("ann", since))

    ann = signed_in("ann")
    expect ann.send(Server.people.list()).size == 2
    office.click("Change ann@example.com")
    office.click("Make member")
    expect ann.send(Server.people.list()) fails e and e.kind is :forbidden
    office.click("Change ann@example.com")
    office.click("Disable…")
    office.click("Disable")
    expect ann.send(Server.people.list()) fails e and e.kind is :signed_out
  })
}

test "a lead can't give a role, or change their equals or an admin" with scenarios {
  play(() => {
    (ann, _) = (Member("ann", :lead).client, Member("bo", :lead))
    inviting = Server.people.invite("cy", "cy@example.com", :lead)
    expect ann.send(inviting) fails e and e.kind is :forbidden
    for person in ann.send(Server.people.list()) {
      expect ann.send(Server.people.set_disabled(person.id, true)) fails e and e.kind is :forbidden
    }
  })
}

test "an admin can disable another, even the first, but not themselves" with scenarios {
  play(() => {
    (ann, first) = (Member("ann", :admin), signed_in("admin"))
    ann.client.send(Server.people.set_disabled(id_of(first, "admin"), true))
    expect first.send(Server.people.list()) fails e and e.kind is :signed_out
    expect ann.client.send(Server.people.set_disabled(ann.id, true)) fails e
      and e.kind is :forbidden
  })
}

test "an invitation that's withdrawn leaves the team, and its link stops working"
    with scenarios, test_tabs {
  play(() => {
    admin = signed_in("admin")
    (code, tab) = (send_invitation(admin, "ann", :member), admin.open_tab("/people"))
    tab.click("Change ann@example.com")
    tab.click("Withdraw invitation")
    expect admin.send(Server.grid.whole()).people.size == 1
    expect accept(code) fails _
  })
}

test "inviting someone again doesn't rename a teammate, or bring back one who was disabled"
    with scenarios {
  play(() => {
    (admin, _) = (signed_in("admin"), Member("ann"))
    expect admin.send(Server.people.invite("amy", "ann@example.com", :member)) fails _
    admin.send(Server.people.invite("bo", "bo@example.com", :member))
    admin.send(Server.people.set_disabled(id_of(admin, "bo"), true))
    _ = admin.post_call(Server.people.invite("bo", "bo@example.com", :member))
    enabled = admin.send(Server.people.list()).filter(it => not it.is_disabled)
    expect enabled.map(it => it.name) == ["Admin", "ann"]
    expect admin.send(Server.grid.whole()).people.map(it => it.name) == ["Admin", "ann"]
  })
}

type AccountStep = invite | accept | withdraw | disable | enable | restart
type AccountSteps = List<AccountStep> where it.size <= 8

// A proof knows the tables that cover goes by, but not the accounts that they have to agree with.
test "the team is just those whose accounts aren't disabled, whatever is tried" (
  steps: AccountSteps,
) with scenarios {
  set_time_limit(5m)
  play(() => {
    (admin, since) = (signed_in("admin"), checkpoint())
    inviting = Server.people.invite("ann", "ann@example.com", :member)
    admin.send(inviting)
    var id = id_of(admin, "ann")
    for step in steps {
      match step {
        :invite => if admin.post_call(inviting).status() == 200 { id = id_of(admin, "ann") }
        :accept => _ =
          anonymous().post_call(Server.reset.set_password(mailed_code("ann", since), "a-password"))
        :withdraw => _ = admin.post_call(Server.people.withdraw(id))
        :disable => _ = admin.post_call(Server.people.set_disabled(id, true))
        :enable => _ = admin.post_call(Server.people.set_disabled(id, false))
        :restart => {
          scenarios.kill()
          scenarios.start([])
        }
      }

      enabled = admin.send(Server.people.list()).filter(it => not it.is_disabled)
      team = admin.send(Server.grid.whole()).people
      expect team.map(it => it.id).sorted() == enabled.map(it => it.id).sorted()
    }
  })
}

test "someone isn't enabled again while a teammate has their name" with scenarios {
  play(() => {
    (admin, sam, kim) = (signed_in("admin"), Member("sam"), Member("kim").client)
    admin.send(Server.people.set_disabled(sam.id, true))
    _ = kim.send(Server.account.rename(Edit.of("kim", "Sam")))
    enabling = Server.people.set_disabled(sam.id, false)
    expect admin.send(enabling) fails e
      and e.message
        == "Someone else in the team is now called sam. Ask them to add a surname or an initial first."
    expect admin.send(Server.people.list()).any(it => it.id == sam.id and it.is_disabled)
    _ = kim.send(Server.account.rename(Edit.of("Sam", "Sam K")))
    admin.send(enabling)
    expect admin.send(Server.grid.whole()).people.map(it => it.name) == ["Admin", "sam", "Sam K"]
  })
}

test "each admin who is added by ADMIN_EMAIL gets in, under a name of their own" with scenarios {
  play(() => {
    _ = Member("ann").client.send(Server.account.rename(Edit.of("ann", "admin 3")))
    for name in ["second", "third"] { scenarios.start(["ADMIN_EMAIL={name}@example.com"]) }
    expect signed_in("admin").send(Server.account.my_name()) == "Admin"
    expect signed_in("second").send(Server.account.my_name()) == "Admin 2"
    expect signed_in("third").send(Server.account.my_name()) == "Admin 4"
  })
}
