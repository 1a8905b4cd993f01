// Compares Outlook with a slow, plain model on drawn teams. The model tries each day's leave on
// Cover, and every pair for every gap. Its days are numbers, as in drawn_team.tests.
import server/scenarios
import ../share/dates { Dates }
import ./duties
import ./handover { Handover, Plan }
import ./main { play }
import ./outlook { Gap }
import ./report { Finding }
import ./helpers/drawn_team { DrawnTeam, date_of }

with scenarios

// What Cover shows for a duty on each of a gap's days.
data Shortage { finding: Finding, first: Int, last: Int }

fn missing_from(finding: Finding) -> List<Text> {
  finding.absent.filter(it => it.answer.level is some(:alone | :teach)).map(it => it.name)
}

// Cover lists weak spots in order, so these come out in the order that the gaps should.
fn shortages(team: DrawnTeam) -> List<Shortage> {
  var found = List<Shortage>(), previous = -1
  for day in team.working_days(team.today, team.today + 731) {
    away = team.on_leave(day)
    findings: List<Finding> = if away.is_empty() {
      []
    } else {
      team.lead.send(Server.report.without(away)).findings
    }

    for finding in findings {
      if missing_from(finding).is_empty() or finding.cover.status is not :uncovered | :short {
        continue
      }

      match found.find_where(
        it => it.last == previous
          and it.finding.cover.duty == finding.cover.duty
          and missing_from(it.finding) == missing_from(finding)
      ) {
        some(i) => found[i].last = day
        none => found.push(Shortage { finding, first: day, last: day })
      }
    }

    previous = day
  }

  found.filter(it => it.first < team.today + 182)
}

fn shared_days(team: DrawnTeam, gap: Shortage, a: Str, b: Str) -> Int {
  team.working_days(team.today, gap.first - 1)
    .count(day => not team.on_leave(day).any(id => id == a or id == b))
}

fn stays(team: DrawnTeam, gap: Shortage, id: Str) -> Bool {
  team.working_days(gap.first, gap.last).all(day => not team.on_leave(day).has(id))
}

fn is_in_time(team: DrawnTeam, gap: Shortage, learner_id: Str, teacher_id: Str) -> Bool {
  shared_days(team, gap, learner_id, teacher_id) > 0 and stays(team, gap, learner_id)
}

fn plan(team: DrawnTeam, gap: Shortage) -> Plan {
  // in order of name
  ratings = team.lead.send(Server.duties.one(gap.finding.cover.duty.id)).ratings
  learners = ratings.filter(it => {
    it.answer.wants_to_learn
      and it.answer.level is not some(:alone | :teach)
      and not gap.finding.trainings.any(training => training.learner.id == it.person_id)
      and stays(team, gap, it.person_id)
  })

  teachers = ratings.filter(it => it.answer.level is some(:teach))
  if learners.is_empty() { return :no_free_learner }
  if teachers.is_empty() { return :no_teacher }

  busy = team.lead.send(Server.report.without([])).findings
    .flat_map(it => it.trainings)
    .flat_map(it => [it.learner.id, it.teacher.id])
  pairs = learners.flat_map(learner => teachers.map(teacher => Handover {
    learner,
    teacher,
    shared_days: shared_days(team, gap, learner.person_id, teacher.person_id),
  }))

  ranked = pairs.filter(it => it.shared_days > 0).sorted_by(it => [
    if it.learner.answer.level is some(:with_help) { 0 } else { 1 },
    -it.shared_days,
    busy.count(id => id == it.learner.person_id or id == it.teacher.person_id),
    ratings.find(it.learner) else panic("they're in the team"),
    ratings.find(it.teacher) else panic("they're in the team"),
  ])

  :suggested(ranked.first() else return :no_shared_day)
}

fn expected(team: DrawnTeam, gap: Shortage) -> Gap {
  (duty, count) = (gap.finding.cover.duty, gap.finding.cover.covering.size)
  are_in_time = gap.finding.trainings.map(it => is_in_time(team, gap, it.learner.id, it.teacher.id))
  Gap {
    duty_id: duty.id,
    duty_name: duty.details.name,
    dates: Dates { first: date_of(gap.first), last: date_of(gap.last) },
    status: gap.finding.cover.status,
    count,
    needed: duty.details.needed,
    missing: missing_from(gap.finding),
    plan: if are_in_time.count(it => it) >= duty.details.needed - count {
      none
    } else {
      plan(team, gap)
    },
    are_in_time,
  }
}

test "Outlook agrees with trying each day on Cover, and each pair by hand" {
  set_time_limit(5m)
  seed = each(0..100)
  play(() => {
    team = DrawnTeam(seed)
    found = team.lead.send(Server.outlook.from_today())
    expect found.gaps == shortages(team).map(it => expected(team, it))
  })
}
