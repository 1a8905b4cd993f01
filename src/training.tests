import tasks
import test_tabs { css }
import server/scenarios { TestClient, kill, wait }
import ../share/answer { Level }
import ./duties
import ./main { play }
import ./people
import ./report
import ./skills
import ./helpers/as_lead { add_duty, pair_up, retire_duty }
import ./helpers/member { Member, signed_in }
import ./helpers/sample_team { SampleTeam }
import ./helpers/screens { weak_spots }

with scenarios

fn described(it: Training) -> Text {
  "{it.duty_name}: {it.learner.name} from {it.teacher.name}, {it.stage.name}"
}

fn seen_by(lead: TestClient) -> List<Text> { lead.send(Server.training.list()).map(described) }

fn own(member: Member) -> List<Text> {
  found = member.client.send(Server.training.mine())
  (found.learning + found.teaching).map(described)
}

test "a pairing is seen by the leads and its two people, and outlasts a restart" {
  play(() => {
    team = SampleTeam()
    pair_up(team.lead, team.payroll, team.bo, team.ann)
    kill()
    scenarios.start([])
    expect seen_by(team.lead) == ["Payroll: Bo from Ann, under_way"]
    expect own(team.ann) == seen_by(team.lead) and own(team.bo) == seen_by(team.lead)
    expect own(team.cy).is_empty()
    expect team.lead.send(Server.training.mine()) == OwnTraining { learning: [], teaching: [] }
    expect team.cy.client.send(Server.duties.one(team.payroll)).trainings.is_empty()
  })
}

test "only a willing learner and a teacher who are both in the team can be paired" {
  play(() => {
    team = SampleTeam()
    expect pair_up(team.lead, team.payroll, team.cy, team.ann) fails e
      and e.message == "Cy isn't asking to learn this duty."
    expect pair_up(team.lead, team.invoices, team.bo, team.ann) fails e
      and e.message == "Bo isn't asking to learn this duty."
    expect pair_up(team.lead, team.rota, team.di, team.ann) fails e
      and e.message == "Ann doesn't rate themselves as able to teach this duty."
    team.lead.send(Server.people.set_disabled(team.bo.id, true))
    expect pair_up(team.lead, team.rota, team.di, team.bo) fails e
      and e.message == "Bo has left the team."
    expect seen_by(team.lead).is_empty()
  })
}

test "a pairing follows its people's answers, and only the lead sees one that has ended" {
  play(() => {
    team = SampleTeam()
    pair_up(team.lead, team.backups, team.bo, team.ann)
    pair_up(team.lead, team.payroll, team.di, team.ann)
    pair_up(team.lead, team.rota, team.di, team.cy)
    team.bo.says(team.backups, :alone)
    team.di.client.send(Server.skills.ask_to_learn(team.payroll, false))
    team.cy.says(team.rota, :alone)
    expect seen_by(team.lead) == [
      "Backups: Bo from Ann, learned",
      "Payroll: Di from Ann, learner_stopped",
      "Rota: Di from Cy, needs_teacher",
    ]
    expect own(team.ann).is_empty()
    expect team.ann.client.send(Server.duties.one(team.payroll)).trainings.is_empty()

    pair_up(team.lead, team.rota, team.di, team.bo)
    expect own(team.di) == ["Rota: Di from Bo, under_way"]
  })
}

test "a learned pairing doesn't start again when its learner lowers their rating" {
  play(() => {
    team = SampleTeam()
    team.cy.says(team.payroll, :with_help, wants_to_learn: true)
    pair_up(team.lead, team.payroll, team.bo, team.ann)
    team.bo.says(team.payroll, :alone)
    team.bo.says(team.payroll, :unfamiliar)
    expect own(team.ann).is_empty() and own(team.bo).is_empty()
    findings = team.lead.send(Server.report.without([])).findings
    payroll = findings.first_where(it => it.cover.duty.id == team.payroll)
    expect payroll?.suggestion?.learner?.name == "Cy"
  })
}

test "a finished pairing changes no suggestion, and can be replaced with another teacher" {
  play(() => {
    team = SampleTeam()
    unpaired = team.lead.send(Server.report.without([]))
    for (duty_id, learner, teacher) in [
      (team.backups, team.bo, team.ann),
      (team.rota, team.di, team.bo),
    ] {
      pair_up(team.lead, duty_id, learner, teacher)
      learner.says(duty_id, :teach)
      learner.says(duty_id, :with_help)
      expect team.lead.send(Server.report.without([])) == unpaired
    }

    pair_up(team.lead, team.rota, team.di, team.cy)
    team.lead.send(Server.people.set_disabled(team.bo.id, true))
    expect seen_by(team.lead)
      == ["Backups: Bo from Ann, learner_stopped", "Rota: Di from Cy, under_way"]
    team.lead.send(Server.people.set_disabled(team.bo.id, false))
    team.lead.send(Server.people.set_disabled(team.ann.id, true))
    expect seen_by(team.lead)[0] == "Backups: Bo from Ann, needs_refresher"
  })
}

test "a pairing stops when either person leaves, and goes with a retired duty" {
  play(() => {
    team = SampleTeam()
    pair_up(team.lead, team.payroll, team.bo, team.ann)
    pair_up(team.lead, team.rota, team.di, team.bo)
    team.lead.send(Server.people.set_disabled(team.bo.id, true))
    expect seen_by(team.lead)
      == ["Payroll: Bo from Ann, learner_stopped", "Rota: Di from Bo, needs_teacher"]
    retire_duty(team.lead, team.payroll)
    expect seen_by(team.lead) == ["Rota: Di from Bo, needs_teacher"]
  })
}

test "of two leads who give a learner different teachers at once, the second is told" {
  play(() => {
    team = SampleTeam()
    team.lead.send(Server.people.set_role(team.ann.id, :lead))
    (leads, teachers) = ([team.lead, team.ann.client], [team.bo.id, team.cy.id])
    replies = simulate(only: [], () => tasks.map_index(2, i => {
      leads[i].post_call(Server.training.start(team.rota, team.di.id, teachers[i]))
    }))

    expect replies.count(it => it.status() == 200) == 1
    expect replies.count(it => it.contains("Di is already learning this from")) == 1
  })
}

test "a member can't start or remove a pairing, and nor can a lead remove one that has changed" {
  play(() => {
    team = SampleTeam()
    expect team.di.client.send(Server.training.start(team.rota, team.di.id, team.bo.id)) fails e
      and e.kind is :forbidden
    pair_up(team.lead, team.rota, team.di, team.bo)
    removal = Server.training.remove(Seen.of(team.lead.send(Server.training.list())[0]))
    expect team.di.client.send(removal) fails e and e.kind is :forbidden
    team.lead.send(removal)
    pair_up(team.lead, team.rota, team.di, team.cy)
    expect team.lead.send(removal) fails e and e.code == "changed_elsewhere"
  })
}

type Step = rate(Level?) | tick(Bool) | teach(Bool) | pair | remove
type Steps = List<Step> where it.size <= 6

test "a learner is in training only if they haven't been able since a lead paired them" (
  earlier: Steps,
  later: Steps,
) {
  set_time_limit(5m)
  play(() => {
    (lead, ann, bo) = (signed_in("admin"), Member("Ann"), Member("Bo"))
    payroll = add_duty(lead, "Payroll", 2)
    opening: List<Step> = [:teach(true), :tick(true), :pair]
    middle: List<Step> = [:rate(each(Level.alone, Level.teach, Level.with_help))]
    closing: List<Step> = [:rate(none), :tick(true), :teach(true)]
    var is_paired = false
    var has_learned = false
    var is_able = false
    var is_ticked = false
    var can_teach = false
    for step in opening + earlier + middle + later + closing {
      match step {
        :rate(level) => {
          bo.says(payroll, level)
          is_able = level is some(:alone | :teach)
          has_learned = has_learned or is_able
        }
        :tick(is_on) => if not (is_on and is_able) {
          bo.client.send(Server.skills.ask_to_learn(payroll, is_on))
          is_ticked = is_on
        }
        :teach(can) => {
          ann.says(payroll, if can { Level.teach } else { Level.alone })
          can_teach = can
        }
        :pair => if is_ticked and can_teach and not is_able {
          pair_up(lead, payroll, bo, ann)
          (is_paired, has_learned) = (true, false)
        }
        :remove => if is_paired {
          lead.send(Server.training.remove(Seen.of(lead.send(Server.training.list())[0])))
          is_paired = false
        }
      }

      is_training = is_paired and is_ticked and can_teach and not has_learned
      for person in [ann, bo] { expect own(person).is_empty() == not is_training }
      if is_paired and has_learned {
        stage = if is_able { "learned" } else { "needs_refresher" }
        expect seen_by(lead) == ["Payroll: Bo from Ann, {stage}"]
      }

      if not is_able {
        expect (lead.send(Server.report.without([])).findings[0].suggestion is none) == is_training
      }
    }
  })
}

// ## Through the page

test "a lead pairs two people, who both see it, until the learner can do it alone" with test_tabs {
  play(() => {
    team = SampleTeam()
    lead = team.lead.open_tab("/duties/{team.payroll}")
    expect lead.texts(css("option")) == ["Choose…", "Bo", "Di", "Choose…", "Ann"]
    lead.type("Learner", "Di")
    lead.type("Teacher", "Ann")
    lead.click("Pair them")
    expect lead.texts(css("option")) == ["Choose…", "Bo", "Choose…", "Ann"]
    lead.visit("/training")
    row = css(".training :is(.name, .note, a, .badge)")
    expect lead.texts(row) == ["Di", "with Ann", "Payroll", "Under way"]

    (ann, di) = (team.ann.client.open_tab("/"), team.di.client.open_tab("/"))
    expect ann.texts(css(".own-training p")) == ["You're teaching Payroll to Di."]
    expect di.texts(css(".own-training p")) == ["You're learning Payroll from Ann."]
    di.click("Payroll: Alone")
    wait(3s)
    expect ann.count(css(".own-training")) == 0
    expect lead.texts(row) == ["Di", "with Ann", "Payroll", "Learned"]
  })
}

test "finished training needs a refresher, until a lead pairs them afresh" with test_tabs {
  play(() => {
    (lead, ann, bo, cy) = (signed_in("admin"), Member("Ann"), Member("Bo"), Member("Cy"))
    payroll = add_duty(lead, "Payroll", 2)
    ann.says(payroll, :teach)
    bo.says(payroll, :unfamiliar, wants_to_learn: true)
    cy.says(payroll, :with_help, wants_to_learn: true)
    pair_up(lead, payroll, bo, ann)
    scenarios.move_clock(72h)
    tab = lead.open_tab("/cover")
    expect weak_spots(tab) == ["Payroll | Short-handed | Has 1, needs 2"]
    expect tab.texts(css(".under-way")) == ["Bo is learning it from Ann. Paired 3 days ago."]

    bo.says(payroll, :alone)
    tab.visit("/training")
    row = css(".training :is(time, .badge)")
    expect tab.texts(row) == ["3 days ago", "Learned"]
    kill()
    scenarios.start([])
    bo.says(payroll, :unfamiliar)
    tab.reload()
    expect tab.texts(row) == ["3 days ago", "Needs a refresher"]
    expect notices(ann).is_empty() and notices(bo).is_empty()
    tab.visit("/cover")
    expect weak_spots(tab) == ["Payroll | Short-handed | Has 1, needs 2 | Cy | Ann"]

    tab.visit("/duties/{payroll}")
    tab.type("Learner", "Bo")
    tab.type("Teacher", "Ann")
    tab.click("Pair them")
    tab.visit("/training")
    expect tab.texts(row) == ["now", "Under way"]
    expect notices(ann) == ["You're teaching Payroll to Bo."]
    expect notices(bo) == ["You're learning Payroll from Ann."]
    for (is_ticked, stage) in [(false, "Learner has stopped"), (true, "Under way")] {
      bo.client.send(Server.skills.ask_to_learn(payroll, is_ticked))
      tab.reload()
      expect tab.texts(css(".training .badge")) == [stage]
    }
  })
}

fn notices(member: Member) -> List<Text> {
  member.client.open_tab("/my-skills").texts(css(".own-training p"))
}

test "a rating that's replaced at once still finishes a pairing, which is listed before those under way"
    with test_tabs {
  play(() => {
    team = SampleTeam()
    for learner in [team.bo, team.cy] { pair_up(team.lead, team.backups, learner, team.ann) }
    pair_up(team.lead, team.payroll, team.bo, team.ann)
    team.cy.client.send(Server.skills.ask_to_learn(team.backups, false))
    tab = team.bo.client.open_tab("/my-skills")
    tab.set_network(:late_request(5s))
    for label in ["With help", "Alone", "Unfamiliar"] { tab.click("Payroll: {label}") }
    wait(45s)
    expect team.lead.open_tab("/training").texts(css(".training .badge"))
      == ["Learner has stopped", "Needs a refresher", "Under way"]
  })
}

test "a lead is asked before ending a pairing that's under way" with test_tabs {
  play(() => {
    team = SampleTeam()
    pair_up(team.lead, team.rota, team.di, team.bo)
    tab = team.lead.open_tab("/training")
    tab.click("Remove Di from Rota")
    tab.click("Cancel")
    expect own(team.di).size == 1
    tab.click("Remove Di from Rota")
    tab.click("End it")
    expect tab.is_visible("Nobody has been paired yet.") and own(team.di).is_empty()
  })
}
