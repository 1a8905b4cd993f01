// These read the Cover screen back, against answers worked out by hand from sample_team.tests.
import test_tabs { BrowserTab, css }
import server/scenarios { becomes_true, wait }
import ./duties
import ./main { play }
import ./skills
import ./state { DutyDetails }
import ./training
import ./people
import ./helpers/as_lead { add_duty, pair_up, retire_duty }
import ./helpers/member { Member, signed_in }
import ./helpers/sample_team { SampleTeam }
import ./helpers/screens { weak_spots }

with scenarios, test_tabs

fn totals(tab: BrowserTab) -> List<Text> { tab.texts(css(".stats dt + dd")) }

test "a lead sees the weak spots, worst first, each with a learner and a teacher" {
  play(() => {
    tab = SampleTeam().lead.open_tab("/")
    expect weak_spots(tab) == [
      "Tax | Uncovered | Has 0, needs 1 | Nobody has asked to learn it. | Nobody can teach it.",
      "Payroll | Short-handed | Has 1, needs 2 | Bo | Ann",
      "Backups | Rests on one | Has 1, needs 1 | Bo | Ann",
    ]
    expect tab.texts(css(".learner .note")) == ["Unfamiliar", "Able with help"]
    expect tab.texts(css(".closest")) == [
      "Bo can do it with help, but hasn't asked to learn it.",
      "Cy can do it with help, but hasn't asked to learn it.",
    ]
  })
}

test "the totals and the lists beside the weak spots are right" {
  play(() => {
    tab = SampleTeam().lead.open_tab("/cover")
    expect totals(tab) == ["1", "1", "2", "2"]
    expect tab.is_visible("Including 1 short-handed") and tab.is_visible("Out of 5 duties")
    expect tab.texts(css(".key-people :is(strong, small)")) == ["Ann", "Payroll · Backups"]
    expect tab.texts(css(".covered :is(a, small)"))
      == ["Invoices", "Ann and Bo", "Rota", "Ann, Bo and Cy"]
    expect tab.texts(css(".still-to-rate li > *")).chunks(2).map(it => it.join(": "))
      == ["Admin: 5 not rated", "Ann: 1 not rated", "Cy: 1 not rated", "Di: 4 not rated"]
  })
}

test "the person on whom most duties rest is listed first" {
  play(() => {
    team = SampleTeam()
    team.lead.send(Server.skills.rate(team.tax, :alone))
    expect team.lead.open_tab("/cover").texts(css(".key-people strong")) == ["Ann", "Admin"]
  })
}

test "suggestions are shared out among equals, and the more frequent duty chooses first" {
  play(() => {
    team = SampleTeam()
    for id in [team.backups, team.payroll, team.tax] { retire_duty(team.lead, id) }
    audit = add_duty(team.lead, "Audit", 3)
    post =
      team.lead.send(Server.duties.add(DutyDetails { name: "Post", cadence: :daily, needed: 3 }))
    for id in [audit, post] {
      for teacher in [team.ann, team.bo] { teacher.says(id, :teach) }
      for learner in [team.cy, team.di] { learner.says(id, :with_help, wants_to_learn: true) }
    }

    expect weak_spots(team.lead.open_tab("/cover")) == [
      "Post | Short-handed | Has 2, needs 3 | Cy | Ann",
      "Audit | Short-handed | Has 2, needs 3 | Di | Bo",
    ]
  })
}

test "a new lead is told how to begin, and a member can't see the report" {
  play(() => {
    expect signed_in("admin").open_tab("/").is_visible("List the duties")
    ann = Member("ann").client
    expect ann.open_tab("/").texts(css("nav a")) == ["My skills", "Leave", "Duties"]
    expect ann.send(Server.report.without([])) fails e and e.kind is :forbidden
  })
}

test "a lead who is demoted loses the report that's open on their screen" {
  play(() => {
    team = SampleTeam()
    team.lead.send(Server.people.set_role(team.ann.id, :lead))
    tab = team.ann.client.open_tab("/cover")
    expect weak_spots(tab).size == 3
    team.lead.send(Server.people.set_role(team.ann.id, :member))
    expect becomes_true(1m, () => tab.is_visible("You don't have permission to do that."))
    expect weak_spots(tab).is_empty()
  })
}

test "someone who has left is off the Cover screen, until they're enabled again" {
  play(() => {
    team = SampleTeam()
    usual = team.lead.send(Server.report.without([]))
    for leaver in [team.ann, team.bo] {
      team.lead.send(Server.people.set_disabled(leaver.id, true))
    }

    tab = team.lead.open_tab("/cover")
    expect weak_spots(tab) == [
      "Backups | Uncovered | Has 0, needs 1 | Cy | Nobody can teach it.",
      "Invoices | Uncovered | Has 0, needs 2 | Nobody has asked to learn it. | Nobody can teach it.",
      "Payroll | Uncovered | Has 0, needs 2 | Di | Nobody can teach it.",
      "Tax | Uncovered | Has 0, needs 1 | Nobody has asked to learn it. | Nobody can teach it.",
      "Rota | Rests on one | Has 1, needs 1 | Di | Cy",
    ]
    expect not tab.screen().contains("Ann") and not tab.screen().contains("Bo")

    // A bookmark from before they left may still have them as away.
    expect team.lead.send(Server.report.without([team.ann.id]))
      == team.lead.send(Server.report.without([]))
    for leaver in [team.ann, team.bo] {
      team.lead.send(Server.people.set_disabled(leaver.id, false))
    }

    expect team.lead.send(Server.report.without([])) == usual
  })
}

// ## Absences

fn effects(tab: BrowserTab) -> List<Text> { tab.texts(css(".effects > *")) }

test "a lead sees what one absence would leave uncovered, and then a second" {
  play(() => {
    tab = SampleTeam().lead.open_tab("/cover")
    tab.click("Ann is away")
    expect effects(tab) == [
      "With Ann away",
      "Would go uncovered: Backups · Payroll",
      "Would be short-handed: Invoices",
      "Uncovered either way: Tax",
    ]
    expect totals(tab) == ["3", "1", "1", "1"]

    tab.click("Bo is away")
    expect effects(tab) == [
      "With Ann and Bo away",
      "Would go uncovered: Backups · Invoices · Payroll",
      "Would rest on one person: Rota",
      "Uncovered either way: Tax",
    ]
    no_ann = "Nobody can teach it but Ann, who would be away."
    expect weak_spots(tab) == [
      "Backups | Uncovered | Has 0, needs 1 | Cy | {no_ann}",
      "Invoices | Uncovered | Has 0, needs 2 | Nobody has asked to learn it. | Nobody can teach it.",
      "Payroll | Uncovered | Has 0, needs 2 | Di | {no_ann}",
      "Tax | Uncovered | Has 0, needs 1 | Nobody has asked to learn it. | Nobody can teach it.",
      "Rota | Rests on one | Has 1, needs 1 | Di | Cy",
    ]
    expect tab.is_visible("Weekly · Without Ann and Bo, only Cy can do it.")
    expect tab.texts(css(".key-people :is(strong, small)")) == ["Cy", "Rota"]
  })
}

test "someone who is away isn't called close, and a volunteer who is away is only mentioned" {
  play(() => {
    team = SampleTeam()
    tab = team.lead.open_tab("/cover?away={team.bo.id},{team.di.id}")
    only_cy = "Cy can do it with help, but hasn't asked to learn it."
    expect tab.texts(css(".weak-spot :is(h3, .closest)"))
      == ["Tax", "Invoices", only_cy, "Payroll", only_cy, "Backups"]
    expect tab.texts(css(".learner p")) == [
      "Nobody has asked to learn it.",
      "Nobody has asked to learn it.",
      "Nobody has asked to learn it but Bo and Di, who would be away.",
    ]
  })
}

test "a trial lasts through a reload, but is only in its own tab" {
  play(() => {
    lead = SampleTeam().lead
    tab = lead.open_tab("/cover")
    tab.click("Ann is away")
    tab.reload()
    expect totals(tab) == ["3", "1", "1", "1"]
    expect totals(lead.open_tab("/cover", browser: "phone")) == ["1", "1", "2", "2"]
    tab.click("Di is away")
    tab.click("Ann is away")
    expect effects(tab)
      == ["With Di away", "No new weak spots, and none gets worse.", "Uncovered either way: Tax"]
    tab.click("Bring everyone back")
    expect tab.address() == "/cover" and effects(tab).is_empty()
  })
}

test "two people who are picked quickly on a slow network are both away" {
  play(() => {
    tab = SampleTeam().lead.open_tab("/cover")
    tab.set_network(:late_request(3s), only: "report/without")
    tab.click("Ann is away")
    tab.click("Bo is away")
    expect tab.count(css("[aria-pressed=true]")) == 2
    wait(10s)  // The first reply arrives last, and mustn't replace the second.
    expect effects(tab).first() == "With Ann and Bo away"
  })
}

test "with everyone away nothing is covered, and an unknown id changes nothing" {
  play(() => {
    lead = SampleTeam().lead
    usual = lead.send(Server.report.without([]))
    expect lead.send(Server.report.without(["a stranger", ""])) == usual
    for finding in lead.send(Server.report.without(usual.people.map(it => it.id))).findings {
      expect finding.cover.status is :uncovered
      expect finding.suggestion == Suggestion { learner: none, teacher: none }
    }
  })
}

// ## Acting on a suggestion

test "a suggestion that's accepted becomes training, and frees the next for someone less busy" {
  play(() => {
    tab = SampleTeam().lead.open_tab("/cover")
    tab.click("Pair them for Backups")
    expect tab.texts(css(".under-way")) == ["Bo is learning it from Ann. Paired now."]
    expect weak_spots(tab)[1..] == [
      "Payroll | Short-handed | Has 1, needs 2 | Di | Ann",
      "Backups | Rests on one | Has 1, needs 1",
    ]
  })
}

test "learners are suggested until there are enough, or none is left" {
  play(() => {
    team = SampleTeam()
    audit = add_duty(team.lead, "Audit", 4)
    team.ann.says(audit, :teach)
    for learner in [team.bo, team.cy] { learner.says(audit, :with_help, wants_to_learn: true) }
    pair_up(team.lead, audit, team.bo, team.ann)
    tab = team.lead.open_tab("/cover")
    expect weak_spots(tab)[1] == "Audit | Short-handed | Has 1, needs 4 | Cy | Ann"
    tab.click("Pair them for Audit")
    expect weak_spots(tab)[1].ends_with("| Nobody else has asked to learn it. | Ann")
  })
}

test "a teacher who already has a learner is passed over for one who hasn't" {
  play(() => {
    team = SampleTeam()
    audit = add_duty(team.lead, "Audit", 3)
    for teacher in [team.bo, team.cy] { teacher.says(audit, :teach) }
    pair_up(team.lead, team.rota, team.di, team.bo)
    expect weak_spots(team.lead.open_tab("/cover"))[1]
      == "Audit | Short-handed | Has 2, needs 3 | Nobody has asked to learn it. | Cy"
  })
}

test "a teacher isn't passed over for a learner who is away" {
  play(() => {
    team = SampleTeam()
    audit = add_duty(team.lead, "Audit", 3)
    for teacher in [team.bo, team.cy] { teacher.says(audit, :teach) }
    pair_up(team.lead, team.rota, team.di, team.bo)
    expect weak_spots(team.lead.open_tab("/cover?away={team.di.id}"))[1]
      == "Audit | Short-handed | Has 2, needs 3 | Nobody has asked to learn it. | Bo"
  })
}

test "a pairing changes no suggestion while either of its people is away" {
  set_time_limit(2m)
  play(() => {
    team = SampleTeam()
    audit = add_duty(team.lead, "Audit", 3)
    for it in [team.ann, team.bo, team.cy] { it.says(audit, :teach) }
    team.di.says(audit, none, wants_to_learn: true)
    (duty_id, learner, teacher) = each(
      (team.backups, team.bo, team.ann),
      (team.payroll, team.di, team.ann),
      (team.rota, team.di, team.bo),
      (audit, team.di, team.cy),
    )

    var trials: List<List<Text>> = [[]]
    for person in [team.ann, team.bo, team.cy, team.di] {
      trials = trials + trials.map(away => away + [person.id])
    }

    trials.retain(away => away.has(learner.id) or away.has(teacher.id))
    unpaired = trials.map(away => suggested_names(team, away))
    pair_up(team.lead, duty_id, learner, teacher)
    for i, away in trials { expect suggested_names(team, away) == unpaired[i] }
  })
}

fn suggested_names(team: SampleTeam, away: [Text]) -> List<Text> {
  team.lead.send(Server.report.without(away)).findings
    .filter_map(it => it.suggestion)
    .map(it => "{it.learner?.name else "nobody"} from {it.teacher?.name else "nobody"}")
}

test "if a learner is away, another is suggested" {
  play(() => {
    team = SampleTeam()
    pair_up(team.lead, team.backups, team.bo, team.ann)
    tab = team.lead.open_tab("/cover?away={team.bo.id}")
    expect weak_spots(tab).last() == "Backups | Rests on one | Has 1, needs 1 | Cy | Ann"
  })
}

test "if a learner's teacher is away, another is suggested" {
  play(() => {
    team = SampleTeam()
    pair_up(team.lead, team.rota, team.di, team.bo)
    tab = team.lead.open_tab("/cover?away={team.ann.id},{team.bo.id}")
    expect weak_spots(tab).last() == "Rota | Rests on one | Has 1, needs 1 | Di | Cy"
    expect not tab.is_visible("Pair them for Rota")
  })
}

test "a suggestion isn't accepted once its learner has taken back their tick" {
  play(() => {
    team = SampleTeam()
    tab = team.lead.open_tab("/cover")
    tab.set_network(:late_request(2s))
    tab.click("Pair them for Backups")
    team.bo.client.send(Server.skills.ask_to_learn(team.backups, false))
    expect becomes_true(10s, () => tab.is_visible("Bo isn't asking to learn this duty."))
    expect becomes_true(10s, () => weak_spots(tab)[2].ends_with("| Cy | Ann"))
    expect team.lead.send(Server.training.list()).is_empty()
  })
}
