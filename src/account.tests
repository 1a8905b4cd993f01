import test_tabs { open_tab }
import server/scenarios { Reply, anonymous, checkpoint }
import ./main { play }
import ./people
import ./helpers/member { Member, mailed_code, signed_in }
import ./helpers/screens { sign_in_by_form }

fn post_join(name: Str, code: Text?) -> Reply {
  anonymous().post_call(Server.account.join(name, "{name}@example.com", "a-password", code))
}

test "signing in takes the right password, which its owner can change" with scenarios, test_tabs {
  play(() => {
    (_, tab) = (Member("ann"), open_tab("/"))
    sign_in_by_form(tab, "ann", "a-wrong-one")
    expect tab.is_visible("Those details don't match an account.")
    sign_in_by_form(tab, "ann", "a-password")
    tab.visit("/account")
    tab.type("Current password", "a-password")
    tab.type("New password", "another-password")
    tab.click("Change password")
    expect tab.is_visible("Your password has been changed.")
  })
}

test "nobody joins without the code that was mailed to their address" with scenarios {
  play(() => {
    since = checkpoint()
    _ = post_join("ann", none)
    code = if anyone_may_join { mailed_code("ann", since) } else { "" }
    refusal = if anyone_may_join { "That code is wrong" } else { "You need an invitation" }
    expect post_join("bo", code).contains(refusal)
    expect anonymous().send(Server.account.sign_in("bo@example.com", "a-password")) fails _
  })
}

test "people choose their own name, but no two teammates share one" with scenarios, test_tabs {
  play(() => {
    (_, admin) = (Member("sam"), signed_in("admin"))
    taken = "Someone in the team already has that name. Add a surname or an initial."
    tab = admin.open_tab("/account")
    tab.type("Your name", "Sam")
    tab.click("Save name")
    expect tab.is_visible(taken)
    tab.type("Your name", "Sam K")
    tab.click("Save name")
    expect admin.send(Server.account.my_name()) == "Sam K"
    expect admin.send(Server.people.invite("sam k", "k@example.com", :member)) fails e
      and e.message == taken
    expect admin.send(Server.people.list()).map(it => it.name) == ["Sam K", "sam"]
  })
}

test "a name has to show, and to look different from each teammate's" with scenarios {
  play(() => {
    (admin, bo) = (signed_in("admin"), Member("bo").client)
    admin.send(Server.people.invite("Sam K", "sam@example.com", :member))
    (name, refusal) = each(
      ("Sam  K", "Someone in the team already has that name. Add a surname or an initial."),
      ("\u{3164}", "That name wouldn't show properly. Type it again."),
    )
    expect bo.send(Server.account.rename(Edit.of("bo", name))) fails e and e.message == refusal
    expect admin.send(Server.people.invite(name, "k@example.com", :member)) fails e
      and e.message == refusal
  })
}
