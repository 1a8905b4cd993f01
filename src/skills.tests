import tasks
import test_tabs { css }
import server/scenarios { TestClient, anonymous, wait }
import ./duties
import ./main { play }
import ./helpers/as_lead { add_duty, retire_duty }
import ./helpers/member { Member, signed_in }
import ./helpers/sample_team { SampleTeam }

with scenarios

fn answers_of(person: TestClient) -> List<Answer> {
  person.send(Server.skills.mine()).map(skill => skill.answer)
}

test "a rating and a tick are saved apart, and only for whoever gave them" {
  play(() => {
    (lead, ann) = (signed_in("admin"), Member("ann").client)
    (payroll, _) = (add_duty(lead, "Payroll", 1), add_duty(lead, "Rota", 1))
    ann.send(Server.skills.ask_to_learn(payroll, true))
    ann.send(Server.skills.rate(payroll, :with_help))
    lead.send(Server.skills.rate(payroll, :teach))
    expect answers_of(ann) == [Answer { level: :with_help, wants_to_learn: true }, Answer {}]
    expect answers_of(lead) == [Answer { level: :teach }, Answer {}]
  })
}

test "nobody asks to learn what they can already do alone" {
  play(() => {
    (payroll, ann) = (add_duty(signed_in("admin"), "Payroll", 1), Member("ann").client)
    ann.send(Server.skills.rate(payroll, :alone))
    expect ann.send(Server.skills.ask_to_learn(payroll, true)) fails e
      and e.message == "You've said that you can already do this one alone."
  })
}

test "a retired duty can't be rated, and comes back with its ratings" {
  play(() => {
    (lead, ann) = (signed_in("admin"), Member("ann").client)
    payroll = add_duty(lead, "Payroll", 1)
    ann.send(Server.skills.rate(payroll, :alone))
    retire_duty(lead, payroll)
    expect answers_of(ann).is_empty()
    expect ann.send(Server.skills.rate(payroll, :teach)) fails e
      and e.message == "“Payroll” has been retired."
    lead.send(Server.duties.bring_back(payroll))
    expect answers_of(ann) == [Answer { level: :alone }]
  })
}

test "a visitor can't rate anything, and nobody can rate a made-up duty" {
  play(() => {
    lead = signed_in("admin")
    rating = Server.skills.rate(add_duty(lead, "Payroll", 1), :teach)
    expect anonymous().send(rating) fails e and e.kind is :signed_out
    expect lead.send(Server.skills.rate("made-up", :teach)) fails e and e.kind is :not_found
  })
}

test "ratings and ticks that arrive at the same time are all kept" {
  play(() => {
    payroll = add_duty(signed_in("admin"), "Payroll", 1)
    people = ["ann", "bo", "cy"].map(name => Member(name).client)
    changes = [Server.skills.rate(payroll, :with_help), Server.skills.ask_to_learn(payroll, true)]
    simulate(only: [], () => {
      _ = tasks.map_index(6, i => people[i / 2].post_call(changes[i % 2]))
    })

    for person in people {
      expect answers_of(person) == [Answer { level: :with_help, wants_to_learn: true }]
    }
  })
}

test "a rating that's sent again after a crash or a failed disk is saved" {
  play(() => {
    (payroll, ann) = (add_duty(signed_in("admin"), "Payroll", 1), Member("ann").client)
    same_call = ann.with_header("idempotency-key", "first-rating")
    _ = simulate(() => same_call.post_call(Server.skills.rate(payroll, :alone)))
    same_call.send(Server.skills.rate(payroll, :alone))
    expect answers_of(ann) == [Answer { level: :alone }]
  })
}

// ## Through the page

test "a member rates themselves, ticks a duty and takes a rating back" with test_tabs {
  play(() => {
    (lead, ann) = (signed_in("admin"), Member("ann").client)
    tab = ann.open_tab("/")
    expect tab.screen().contains("There's nothing to rate")
    _ = (add_duty(lead, "Backups", 1), add_duty(lead, "Payroll", 1), add_duty(lead, "Rota", 1))
    wait(3s)
    tab.click("Backups: Can teach")
    tab.click("Payroll: Unfamiliar")
    tab.click("I'd like to learn Rota")
    tab.reload()
    expect tab.texts(css("[aria-pressed=true]")) == ["Can teach", "Unfamiliar"]
    expect tab.texts(css(".progress")) == ["2 of 3 rated"]
    expect tab.is_checked("I'd like to learn Rota")
      and not tab.is_visible("I'd like to learn Backups")

    tab.click("Backups: Can teach")
    expect answers_of(ann)
      == [Answer {}, Answer { level: :unfamiliar }, Answer { wants_to_learn: true }]
  })
}

test "a rating shows at once, and goes back if it can't be saved" with test_tabs {
  play(() => {
    _ = add_duty(signed_in("admin"), "Payroll", 1)
    tab = Member("ann").client.open_tab("/my-skills")
    tab.set_network(:offline)
    tab.click("Payroll: Alone")
    expect tab.is_visible("You count as cover")
    wait(1m)
    expect tab.is_visible("Not rated") and tab.screen().contains("The server can't be reached")
  })
}

test "the last of two quick choices stands, on a bad network" with test_tabs {
  play(() => {
    (_, ann) = (add_duty(signed_in("admin"), "Payroll", 1), Member("ann").client)
    tab = ann.open_tab("/my-skills")
    tab.set_network(each(:late_request(5s), :lost_request(1), :lost_reply(1), :repeat(5s)))
    tab.click("Payroll: Alone")
    tab.set_network(:ok)
    tab.click("Payroll: With help")
    wait(45s)
    expect answers_of(ann) == [Answer { level: :with_help }]
  })
}

test "a double click on a rating doesn't take it back" with test_tabs {
  play(() => {
    (_, ann) = (add_duty(signed_in("admin"), "Payroll", 1), Member("ann").client)
    ann.open_tab("/my-skills").double_click("Payroll: Alone")
    expect answers_of(ann) == [Answer { level: :alone }]
  })
}

test "a member sees which duties need more people" with test_tabs {
  play(() => {
    tab = SampleTeam().di.client.open_tab("/my-skills")
    expect tab.texts(css(".skill:has(.warning) a")) == ["Backups", "Payroll", "Tax"]
  })
}
