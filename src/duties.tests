import test_tabs { css, open_tab }
import server/scenarios { TestClient, anonymous, becomes_true, kill, start, wait }
import ./main { play }
import ./people
import ./helpers/as_lead { add_duty }
import ./helpers/member { Member, signed_in }
import ./helpers/payroll_team { PayrollTeam }
import ./helpers/sample_team { SampleTeam }
import ./helpers/screens { sign_in_by_form }

with scenarios

fn saved_details(user: TestClient) -> List<DutyDetails> {
  user.send(Server.duties.list()).map(it => it.duty.details)
}

test "a lead adds several duties in a row, which are listed by name" with test_tabs {
  play(() => {
    lead = signed_in("admin")
    tab = lead.open_tab("/duties")
    tab.click("Add a duty")
    tab.type("Name", "Payroll")
    tab.type("How often", "Monthly")
    tab.type("Capable people needed", "3")
    tab.type("What it involves", "Pay everyone.")
    tab.click("Add duty")
    tab.type("Name", "backups")
    tab.click("Add duty")
    expect saved_details(lead) == [
      DutyDetails { name: "backups", cadence: :weekly, needed: 2, description: "" },
      DutyDetails { name: "Payroll", cadence: :monthly, needed: 3, description: "Pay everyone." },
    ]
  })
}

test "a duty needs somebody, and a name of its own" with test_tabs {
  play(() => {
    lead = signed_in("admin")
    _ = add_duty(lead, "Payroll", 1)
    tab = lead.open_tab("/duties")
    tab.click("Add a duty")
    tab.type("Name", " PAYROLL ")
    tab.type("Capable people needed", "0")
    tab.click("Add duty")
    expect tab.is_visible("Choose a number from 1 to 99.")
    tab.type("Capable people needed", "1")
    tab.click("Add duty")
    expect tab.is_visible("There's already a duty called “Payroll”.")
    expect saved_details(lead).size == 1
  })
}

test "a duty's name, description and need may each be at its limit, and no more" with test_tabs {
  set_time_limit(2m)
  play(() => {
    lea = PayrollTeam().lea
    tab = lea.open_tab("/duties")
    tab.click("Add a duty")
    for (letters, described_in, needed, answer) in [
      (80, 600, 99, "Added “{"n".repeat(80)}”."),
      (81, 600, 99, "Name the duty, in up to 80 characters."),
      (80, 601, 99, "Keep it to 600 characters."),
      (80, 600, 100, "Choose a number from 1 to 99."),
    ] {
      tab.type("Name", "n".repeat(letters))
      tab.type("What it involves", "d".repeat(described_in))
      tab.type("Capable people needed", "{needed}")
      tab.click("Add duty")
      expect tab.is_visible(answer)
    }

    expect saved_details(lea).map(it => "{it.name.size} {it.description.size} {it.needed}")
      == ["80 600 99", "7 0 1"]
  })
}

test "a duty's name has to show, and to look different from the others" {
  play(() => {
    lead = signed_in("admin")
    (_, rota) = (add_duty(lead, "Run payroll", 2), add_duty(lead, "Rota", 2))
    (name, refusal) = each(
      ("Run\u{a0}payroll", "There's already a duty called “Run payroll”."),
      ("\u{200e}", "That name wouldn't show properly. Type it again."),
    )
    expect add_duty(lead, name, 2) fails e and e.message == refusal
    renaming = Edit.of(DutyDetails { name: "Rota" }, DutyDetails { name })
    expect lead.send(Server.duties.update(rota, renaming)) fails e and e.message == refusal
  })
}

test "a duty is added once whatever the network does, and outlasts a restart" with test_tabs {
  play(() => {
    lead = signed_in("admin")
    tab = lead.open_tab("/duties")
    tab.click("Add a duty")
    tab.type("Name", "Payroll")
    tab.set_network(each(:lost_request(1), :lost_reply(1), :repeat(5s)))
    tab.click("Add duty")
    wait(45s)
    expect tab.value("Name") == ""
    kill()
    start([])
    expect saved_details(lead).size == 1
  })
}

test "a member can't add a duty, and a visitor can't see any" with test_tabs {
  play(() => {
    ann = Member("ann").client
    expect not ann.open_tab("/duties").is_visible("Add a duty")
    expect add_duty(ann, "Payroll", 1) fails e and e.kind is :forbidden
    expect anonymous().send(Server.duties.list()) fails e and e.kind is :signed_out
  })
}

test "a sign-out clears the duties from every tab" with test_tabs {
  play(() => {
    _ = add_duty(signed_in("admin"), "Payroll", 1)
    (_, tab) = (Member("ann"), open_tab("/duties"))
    sign_in_by_form(tab, "ann", "a-password")
    expect tab.screen().contains("Payroll")
    open_tab("/duties").click("Sign out")
    expect tab.is_visible("Sign in") and not tab.screen().contains("Payroll")
  })
}

test "a lead's edit doesn't overwrite another's until they say so" with test_tabs {
  play(() => {
    (admin, lee) = (signed_in("admin"), Member("lee", :lead).client)
    address = "/duties/{add_duty(admin, "Payroll", 1)}"
    (first, second) = (admin.open_tab(address), lee.open_tab(address))
    first.click("Edit")
    second.click("Edit")
    first.type("Capable people needed", "2")
    second.type("Capable people needed", "3")
    first.click("Save")
    second.click("Save")
    expect second.screen().contains("while you were editing")
    expect first.is_visible("Weekly · needs 2 people")
    wait(1s)
    second.click("Keep mine")
    second.click("Save")
    expect saved_details(admin)[0].needed == 3
  })
}

test "a lead retires a duty, and brings it back" with test_tabs {
  play(() => {
    lead = signed_in("admin")
    tab = lead.open_tab("/duties/{add_duty(lead, "Payroll", 1)}")
    tab.click("Retire")
    tab.click("Retire it")
    expect tab.address() == "/duties" and saved_details(lead).is_empty()
    expect add_duty(lead, "payroll", 1) fails e
      and e.message == "There's already a retired duty called “Payroll”."
    tab.click("Retired duties (1)")
    tab.click("Bring back Payroll")
    expect saved_details(lead).size == 1 and not tab.screen().contains("Retired")
  })
}

test "a duty isn't retired from a screen that's out of date, or renamed to another's name" {
  play(() => {
    lead = signed_in("admin")
    (id, _) = (add_duty(lead, "Payroll", 2), add_duty(lead, "Rota", 2))
    details = DutyDetails { name: "Payroll" }
    expect lead.send(Server.duties.update(id, Edit.of(details, DutyDetails {
      name: "rota",
    }))) fails e and e.message == "There's already a duty called “Rota”."

    _ = lead.send(Server.duties.update(id, Edit.of(details, DutyDetails { name: "Pensions" })))
    expect lead.send(Server.duties.retire(Seen.of(Duty { id, details }))) fails e
      and e.code == "changed_elsewhere"
  })
}

test "a member can't edit a duty, retire it or bring it back" with test_tabs {
  play(() => {
    (id, ann) = (add_duty(signed_in("admin"), "Payroll", 2), Member("ann").client)
    tab = ann.open_tab("/duties/{id}")
    expect tab.is_visible("Payroll") and not tab.is_visible("Edit") and not tab.is_visible("Retire")
    details = DutyDetails { name: "Payroll" }
    expect ann.send(Server.duties.update(id, Edit.of(details, details))) fails e
      and e.kind is :forbidden
    expect ann.send(Server.duties.retire(Seen.of(Duty { id, details }))) fails e
      and e.kind is :forbidden
    expect ann.send(Server.duties.bring_back(id)) fails e and e.kind is :forbidden
  })
}

test "the list shows leads and members the same cover for each duty" with test_tabs {
  play(() => {
    team = SampleTeam()
    for person in [team.lead, team.di.client] {
      tab = person.open_tab("/duties")
      expect tab.texts(css("tbody td")).chunks(5).map(row => row.join(" | ")) == [
        "Backups | Weekly | Ann | Has 1, needs 1 | Rests on one",
        "Invoices | Weekly | Ann and Bo | Has 2, needs 2 | Just enough",
        "Payroll | Weekly | Ann | Has 1, needs 2 | Short-handed",
        "Rota | Weekly | Ann, Bo and Cy | Has 3, needs 1 | Well covered",
        "Tax | Weekly | Nobody | Has 0, needs 1 | Uncovered",
      ]
      expect tab.count(css(".filled")) == 7 and tab.count(css(".missing")) == 2
    }
  })
}

test "a duty's screen shows a lead every rating, and a member just those that cover it"
    with test_tabs {
  play(() => {
    team = SampleTeam()
    tab = team.lead.open_tab("/duties/{team.payroll}")
    rungs = [1, 2, 3, 4, 5].map(n => tab.texts(css(".ladder > :nth-child({n}) .name")).join(" "))
    expect rungs == ["Ann", "", "Cy", "Bo", "Admin Di"]
    expect tab.texts(css(".ladder .row:has(.badge) .name")) == ["Bo", "Di"]
    expect team.di.client.open_tab("/duties/{team.payroll}").texts(css(".ladder .name")) == ["Ann"]
  })
}

test "someone whose account is disabled stops counting, on a screen that's already open"
    with test_tabs {
  play(() => {
    team = SampleTeam()
    tab = team.di.client.open_tab("/duties/{team.backups}")
    team.lead.send(Server.people.set_disabled(team.ann.id, true))
    expect becomes_true(5s, () => tab.is_visible("Uncovered"))
    team.lead.send(Server.people.set_disabled(team.ann.id, false))
    expect becomes_true(5s, () => tab.is_visible("Rests on one"))
  })
}
