// These read Payroll's two cards side by side: its weak spot on Cover, and its gap on Outlook. The
// team is the one in payroll_team.tests, and Ann books 15 to 26 March.
import test_tabs { css }
import server/scenarios
import ./duties
import ./main { play }
import ./helpers/as_lead { add_duty, pair_up, retire_duty, set_needed }
import ./helpers/days { march }
import ./helpers/payroll_team { PayrollTeam }

with scenarios, test_tabs

// `suggested` has each line of the card's suggestion.
data Card { seats: Text, filled: Int, empty: Int, suggested: List<Text> }

fn card_on(team: PayrollTeam, address: Str) -> Card {
  tab = team.lea.open_tab(address)
  within = "article:has(h3 a[href$='{team.payroll}'])"
  card = Card {
    seats: tab.texts(css("{within} .seats")).join(""),
    filled: tab.count(css("{within} .filled")),
    empty: tab.count(css("{within} .missing")),
    suggested: tab.texts(css("{within} .suggestion :is(.name, .note, p, button)")),
  }

  tab.close()
  card
}

test "both cards suggest the same pair, and draw up to eight seats" {
  set_time_limit(2m)
  play(() => {
    team = PayrollTeam()
    team.ann.books(march(15, 26))
    pair: List<Text> = ["Bo", "Not rated", "Ann", "Able to teach"]
    expect card_on(team, "/cover").suggested == pair + ["Pair them"]
    expect card_on(team, "/outlook").suggested == pair + ["10 shared days", "Pair them"]

    set_needed(team.lea, team.payroll, 8)
    expect card_on(team, "/cover") is Card { filled: 1, empty: 7, seats: "Has 1, needs 8", .. }
    expect card_on(team, "/outlook") is Card { filled: 0, empty: 8, seats: "Has 0, needs 8", .. }

    set_needed(team.lea, team.payroll, 9)
    expect card_on(team, "/cover") is Card { filled: 0, empty: 0, seats: "Has 1, needs 9", .. }
    expect card_on(team, "/outlook") is Card { filled: 0, empty: 0, seats: "Has 0, needs 9", .. }
  })
}

test "with no teacher, Cover still suggests a learner and Outlook doesn't, and neither can pair" {
  play(() => {
    team = PayrollTeam()
    team.ann.books(march(15, 26))
    team.ann.says(team.payroll, :alone)
    expect card_on(team, "/cover").suggested == ["Bo", "Not rated", "Nobody can teach it."]
    expect card_on(team, "/outlook").suggested == ["Nobody can teach it."]
  })
}

fn learners(team: PayrollTeam) -> List<Text> {
  ["/cover", "/outlook"].map(address => card_on(team, address).suggested[0])
}

test "a pairing keeps its learner from being suggested on either card, unless its duty is retired" {
  set_time_limit(2m)
  play(() => {
    team = PayrollTeam()
    team.ann.books(march(15, 26))
    team.cy.ticks(team.payroll)
    rota = add_duty(team.lea, "Rota", 1)
    team.di.says(rota, :teach)
    team.bo.ticks(rota)
    pair_up(team.lea, rota, team.bo, team.di)
    expect learners(team) == ["Cy", "Cy"]

    retire_duty(team.lea, rota)
    expect learners(team) == ["Bo", "Bo"]
    tab = team.lea.open_tab("/duties/{rota}")
    expect tab.is_visible("“Rota” has been retired.") and tab.is_visible("Go to the start")

    team.lea.send(Server.duties.bring_back(rota))
    expect learners(team) == ["Cy", "Cy"]
  })
}
