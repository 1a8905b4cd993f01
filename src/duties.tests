import test_tabs { css, open_tab }
import server/scenarios { TestClient, anonymous, kill, start, wait }
import ./account { join_by_form, joined, signed_in }
import ./main { play }
import ./state { DutyName, Needed }

with scenarios

// Returns the new duty's id.
pub fn add_duty(lead: TestClient, name: DutyName, needed: Needed) -> Text {
  lead.send(Server.duties.add(DutyDetails { name, needed }))
}

fn saved_details(user: TestClient) -> List<DutyDetails> {
  user.send(Server.duties.list()).map(duty => duty.details)
}

test "a lead adds several duties in a row, which are listed by name" with test_tabs {
  play(() => {
    lead = signed_in("admin")
    tab = lead.open_tab("/")
    tab.click("Add a duty")
    tab.type("Name", "Payroll")
    tab.type("How often", "Monthly")
    tab.type("Capable people needed", "3")
    tab.type("What it involves", "Pay everyone.")
    tab.click("Add duty")
    tab.type("Name", "backups")
    tab.click("Add duty")
    expect saved_details(lead) == [
      DutyDetails { name: "backups", cadence: :weekly, needed: 2, description: "" },
      DutyDetails { name: "Payroll", cadence: :monthly, needed: 3, description: "Pay everyone." },
    ]
  })
}

test "a duty needs somebody, and a name of its own" with test_tabs {
  play(() => {
    lead = signed_in("admin")
    _ = add_duty(lead, "Payroll", 1)
    tab = lead.open_tab("/")
    tab.click("Add a duty")
    tab.type("Name", " PAYROLL ")
    tab.type("Capable people needed", "0")
    tab.click("Add duty")
    expect tab.is_visible("Choose a number from 1 to 99.")
    tab.type("Capable people needed", "1")
    tab.click("Add duty")
    expect tab.is_visible("There's already a duty called “Payroll”.")
    expect saved_details(lead).size == 1
  })
}

test "a duty is added once whatever the network does, and outlasts a restart" with test_tabs {
  play(() => {
    lead = signed_in("admin")
    tab = lead.open_tab("/")
    tab.click("Add a duty")
    tab.type("Name", "Payroll")
    tab.set_network(each(:lost_request(1), :lost_reply(1), :repeat(5s)))
    tab.click("Add duty")
    wait(45s)
    expect tab.value("Name") == ""
    kill()
    start([])
    expect saved_details(lead).size == 1
  })
}

test "a member can't add a duty, and a visitor can't see any" with test_tabs {
  play(() => {
    ann = joined("ann")
    expect not ann.open_tab("/").is_visible("Add a duty")
    expect add_duty(ann, "Payroll", 1) fails e and e.kind is :forbidden
    expect anonymous().send(Server.duties.list()) fails e and e.kind is :signed_out
  })
}

test "a sign-out clears the duties from every tab" with test_tabs {
  play(() => {
    _ = add_duty(signed_in("admin"), "Payroll", 1)
    tab = open_tab("/")
    join_by_form(tab, "ann")
    expect tab.screen().contains("Payroll")
    open_tab("/").click("Sign out")
    expect tab.is_visible("Sign in") and not tab.screen().contains("Payroll")
  })
}
