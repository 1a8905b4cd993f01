// Follows "Try it" in README.md, step by step. A scene starts on Monday 1 March 2027.
import test_tabs { css, open_tab, wait }
import server/scenarios { checkpoint }
import ./main { play }
import ./helpers/member { mailed_code }
import ./helpers/screens { sign_in_by_form, weak_spots }

test "the README's example leads to a weak spot, and then to a gap" with scenarios, test_tabs {
  set_time_limit(2m)
  play(() => {
    (own, since) = (open_tab("/"), checkpoint())
    sign_in_by_form(own, "admin", "a-password")
    own.click("Duties")
    own.click("Add a duty")
    own.type("Name", "Payroll")
    own.type("Capable people needed", "1")
    for target in ["Add duty", "Close", "My skills", "Payroll: Can teach", "People"] {
      own.click(target)
    }

    own.type("Their name", "Bo")
    own.type("Their email", "bo@example.com")
    own.click("Invite")

    bos = open_tab("/reset#{mailed_code("bo", since)}", browser: "private")
    bos.type("Password", "another-password")
    bos.click("Set password")
    bos.click("Sign in with it")
    sign_in_by_form(bos, "bo", "another-password")
    bos.click("I'd like to learn Payroll")

    own.click("Cover")
    expect weak_spots(own) == ["Payroll | Rests on one | Has 1, needs 1 | Bo | Admin"]

    own.click("Leave")
    own.click("Book leave")
    own.type("Whose leave", "Admin")
    own.type("First day", "2027-03-15")
    own.type("Last day", "2027-03-19")
    wait(1s)
    expect own.is_visible("Payroll: 5 working days")
    own.click("Book")

    own.click("Outlook")
    expect own.texts(css(".gap :is(h3, .badge, .name)")) == ["Payroll", "Uncovered", "Bo", "Admin"]
    own.click("Pair them for Payroll, 15 to 19 March 2027")
    expect own.is_visible("Bo is learning it from Admin.")
  })
}
