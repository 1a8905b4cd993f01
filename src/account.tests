import test_tabs { css, open_tab }
import server/scenarios { anonymous, becomes_true, checkpoint, wait }
import ./main { play }
import ./people
import ./helpers/member { Member, send_invitation, signed_in }
import ./helpers/payroll_team { PayrollTeam }
import ./helpers/screens { sign_in_by_form }

test "signing in takes the right password, which its owner can change" with scenarios, test_tabs {
  play(() => {
    (_, tab) = (Member("ann"), open_tab("/"))
    sign_in_by_form(tab, "ann", "a-wrong-one")
    expect tab.is_visible("Those details don't match an account.")
    sign_in_by_form(tab, "ann", "a-password")
    tab.visit("/account")
    tab.type("Current password", "a-password")
    tab.type("New password", "another-password")
    tab.click("Change password")
    expect tab.is_visible("Your password has been changed.")
  })
}

test "a visitor can't create an account, on the page or by a direct request"
    with scenarios, test_tabs {
  play(() => {
    (lea, since, tab) = (PayrollTeam().lea, checkpoint(), open_tab("/"))
    expect tab.is_visible("New here? Ask your team lead to invite you.")
    expect tab.texts(css("a, button")) == ["Who Could Cover It", "Sign in", "Forgot your password?"]

    for code in [none, some(""), some("123456")] {
      joining = Server.account.join("Ed", "ed@example.com", "a-password", code)
      expect anonymous().send(joining) fails e
        and e.kind is :forbidden
        and e.message == "You need an invitation to join."
    }

    // A request that's written by hand also depends on the fields' names.
    by_hand = `{"name": "Ed", "email": "ed@example.com", "password": "a-password", "code": "1"}`
    expect anonymous().post("/_calls/account/join", by_hand).status() == 403

    expect anonymous().send(Server.account.sign_in("ed@example.com", "a-password")) fails _
    _ = send_invitation(lea, "Flo", :member)  // Other mail does go out.
    wait(20s)
    expect since.outgoing_calls("MAIL ed@example.com").is_empty()
  })
}

test "people choose their own name, but no two teammates share one" with scenarios, test_tabs {
  play(() => {
    (_, admin) = (Member("sam"), signed_in("admin"))
    taken = "Someone in the team already has that name. Add a surname or an initial."
    tab = admin.open_tab("/account")
    tab.type("Your name", "Sam")
    tab.click("Save name")
    expect tab.is_visible(taken)
    tab.type("Your name", "Sam K")
    tab.click("Save name")
    expect admin.send(Server.account.my_name()) == "Sam K"
    expect admin.send(Server.people.invite("sam k", "k@example.com", :member)) fails e
      and e.message == taken
    expect admin.send(Server.people.list()).map(it => it.name) == ["Sam K", "sam"]
  })
}

test "a name has to show, and to look different from each teammate's" with scenarios {
  play(() => {
    (admin, bo) = (signed_in("admin"), Member("bo").client)
    admin.send(Server.people.invite("Sam K", "sam@example.com", :member))
    (name, refusal) = each(
      ("Sam  K", "Someone in the team already has that name. Add a surname or an initial."),
      ("\u{3164}", "That name wouldn't show properly. Type it again."),
    )
    expect bo.send(Server.account.rename(Edit.of("bo", name))) fails e and e.message == refusal
    expect admin.send(Server.people.invite(name, "k@example.com", :member)) fails e
      and e.message == refusal
  })
}

test "a name that breaks two rules is told the first, and a name has up to 100 characters"
    with scenarios, test_tabs {
  play(() => {
    bo = PayrollTeam().bo.client
    tab = bo.open_tab("/account")
    longest = "a".repeat(100)
    attempts: List<(Text, Text)> = [
      ("\u{202e}Ann", "That name wouldn't show properly. Type it again."),
      ("{longest}a", "Enter a name of up to 100 characters."),
      (longest, "Your name has been saved."),
    ]
    for (name, answer) in attempts {
      expect bo.send(Server.account.my_name()) == "Bo"
      tab.type("Your name", name)
      tab.click("Save name")
      expect tab.is_visible(answer)
    }

    expect bo.send(Server.account.my_name()) == longest
  })
}

test "a session that ends hides its screen, and signing in again keeps what was typed"
    with scenarios, test_tabs {
  play(() => {
    cy = PayrollTeam().cy
    tab = cy.client.open_tab("/leave")
    tab.click("Book leave")
    tab.type("First day", "2027-03-15")
    tab.type("Last day", "2027-03-26")

    other = open_tab("/account", browser: "another")
    sign_in_by_form(other, "cy", "a-password")
    other.type("Current password", "a-password")
    other.type("New password", "another-password")
    other.click("Change password")
    expect becomes_true(1m, () => tab.is_visible("Your session has ended."))
    expect not tab.screen().contains("Leave") and not tab.screen().contains("First day")

    sign_in_by_form(tab, "cy", "another-password")
    expect tab.value("First day") == "2027-03-15" and tab.value("Last day") == "2027-03-26"
    tab.click("Book")
    expect tab.texts(css(".dates")) == ["15 to 26 March 2027"]
  })
}
