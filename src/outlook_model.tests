// Compares Outlook and the warnings with a slow, plain model on drawn teams. The model tries each
// day's leave on Cover, and every pair for every gap. A day is a number here, where 0 is Monday
// 1 March 2027.
import random
import time { Date }
import server/scenarios { TestClient, move_clock }
import ../share/answer { Level }
import ../share/dates { Dates }
import ../share/weekday { Weekday }
import ./duties
import ./handover { Handover, Plan }
import ./main { play }
import ./outlook { Gap }
import ./people
import ./report { Finding }
import ./state { Calendar, DutyDetails }
import ./training
import ./warning { ShortDuty }
import ./leave
import ./helpers/as_lead { retire_duty, set_calendar }
import ./helpers/member { Member, signed_in }

with scenarios

data Holiday { id: Text, first: Int, last: Int }

data World {
  lead: TestClient,
  team: List<Member>,
  today: Int,
  weekdays: List<Int>,
  holidays: List<Holiday>,
}

fn date_of(day: Int) -> Date {
  Date.of(2027, 3, 1)?.plus_days(day) else panic("that's a date")
}

fn World.new(seed: Int) -> World {
  var dice = random.new(u64(seed)), holidays = List<Holiday>()
  (lead, team) =
    (signed_in("admin"), ["Di", "bo", "Flo", "Ann", "Ed", "Cy"].map(name => Member(name)))
  for member in team {
    // Leave crowds round the two ends of the period.
    for from in [0, 172] {
      var free: Int = from
      for _ in 0..dice.below(4) {
        first = free + dice.below(8)
        last = first + dice.below(6)
        holidays.push(Holiday { id: member.id, first, last })
        member.books(Dates { first: date_of(first), last: date_of(last) })
        free = last + 1
      }
    }
  }

  for name in ["Cash", "Audit", "backups"] {
    id = lead.send(Server.duties.add(DutyDetails {
      name,
      cadence: if dice.below(2) == 0 { :daily } else { :weekly },
      needed: 1 + dice.below(3),
    }))

    for member in team {
      member.says(id, Level.all.get(dice.below(5)), wants_to_learn: dice.below(4) > 0)
    }

    // Most of these are refused, since their people aren't suited.
    for _ in 0..12 {
      (learner, teacher) = (team[dice.below(team.size)], team[dice.below(team.size)])
      _ = lead.post_call(Server.training.start(id, learner.id, teacher.id))
    }

    team[dice.below(team.size)].says(id, Level.all.get(dice.below(5)))
    if dice.below(10) == 0 { retire_duty(lead, id) }
  }

  for member in team {
    if dice.below(10) == 0 { lead.send(Server.people.set_disabled(member.id, true)) }
  }

  weekdays: List<Int> = List.filled_by(1 + dice.below(12), _ => dice.below(7))
  set_calendar(lead, Calendar { working_days: weekdays.map(it => Weekday.all[it]) })
  today = dice.below(7)
  move_clock(24h * today)
  World { lead, team, today, weekdays, holidays }
}

fn World.working_days(self, first: Int, last: Int) -> List<Int> {
  List.filled_by(last + 1 - first, i => first + i).filter(day => @weekdays.has(day % 7))
}

fn World.on_leave(self, day: Int) -> List<Text> {
  @holidays.filter(it => it.first <= day <= it.last).map(it => it.id)
}

// What Cover shows for a duty on each of a gap's days.
data Shortage { finding: Finding, first: Int, last: Int }

fn missing_from(finding: Finding) -> List<Text> {
  finding.absent.filter(it => it.answer.level is some(:alone | :teach)).map(it => it.name)
}

// Cover lists weak spots in order, so these come out in the order that the gaps should.
fn World.shortages(self) -> List<Shortage> {
  var found = List<Shortage>(), previous = -1
  for day in @working_days(@today, @today + 731) {
    away = @on_leave(day)
    findings: List<Finding> = if away.is_empty() {
      []
    } else {
      @lead.send(Server.report.without(away)).findings
    }

    for finding in findings {
      if missing_from(finding).is_empty() or finding.cover.status is not :uncovered | :short {
        continue
      }

      match found.find_where(
        it => it.last == previous
          and it.finding.cover.duty == finding.cover.duty
          and missing_from(it.finding) == missing_from(finding)
      ) {
        some(i) => found[i].last = day
        none => found.push(Shortage { finding, first: day, last: day })
      }
    }

    previous = day
  }

  found.filter(it => it.first < @today + 182)
}

fn World.shared_days(self, gap: Shortage, a: Str, b: Str) -> Int {
  @working_days(@today, gap.first - 1)
    .count(day => not @on_leave(day).any(id => id == a or id == b))
}

fn World.stays(self, gap: Shortage, id: Str) -> Bool {
  @working_days(gap.first, gap.last).all(day => not @on_leave(day).has(id))
}

fn World.is_in_time(self, gap: Shortage, learner_id: Str, teacher_id: Str) -> Bool {
  @shared_days(gap, learner_id, teacher_id) > 0 and @stays(gap, learner_id)
}

fn World.plan(self, gap: Shortage) -> Plan {
  ratings = @lead.send(Server.duties.one(gap.finding.cover.duty.id)).ratings  // in order of name
  learners = ratings.filter(it => {
    it.answer.wants_to_learn
      and it.answer.level is not some(:alone | :teach)
      and not gap.finding.trainings.any(training => training.learner.id == it.person_id)
      and @stays(gap, it.person_id)
  })

  teachers = ratings.filter(it => it.answer.level is some(:teach))
  if learners.is_empty() { return :no_free_learner }
  if teachers.is_empty() { return :no_teacher }

  busy = @lead.send(Server.report.without([])).findings
    .flat_map(it => it.trainings)
    .flat_map(it => [it.learner.id, it.teacher.id])
  pairs = learners.flat_map(learner => teachers.map(teacher => Handover {
    learner,
    teacher,
    shared_days: @shared_days(gap, learner.person_id, teacher.person_id),
  }))

  ranked = pairs.filter(it => it.shared_days > 0).sorted_by(it => [
    if it.learner.answer.level is some(:with_help) { 0 } else { 1 },
    -it.shared_days,
    busy.count(id => id == it.learner.person_id or id == it.teacher.person_id),
    ratings.find(it.learner) else panic("they're in the team"),
    ratings.find(it.teacher) else panic("they're in the team"),
  ])

  :suggested(ranked.first() else return :no_shared_day)
}

fn World.expected(self, gap: Shortage) -> Gap {
  (duty, count) = (gap.finding.cover.duty, gap.finding.cover.covering.size)
  are_in_time = gap.finding.trainings.map(it => @is_in_time(gap, it.learner.id, it.teacher.id))
  Gap {
    duty_id: duty.id,
    duty_name: duty.details.name,
    dates: Dates { first: date_of(gap.first), last: date_of(gap.last) },
    status: gap.finding.cover.status,
    count,
    needed: duty.details.needed,
    missing: missing_from(gap.finding),
    plan: if are_in_time.count(it => it) >= duty.details.needed - count {
      none
    } else {
      @plan(gap)
    },
    are_in_time,
  }
}

test "Outlook agrees with trying each day on Cover, and each pair by hand" {
  set_time_limit(5m)
  seed = each(0..100)
  play(() => {
    world = World(seed)
    found = world.lead.send(Server.outlook.from_today())
    expect found.gaps == world.shortages().map(it => world.expected(it))
  })
}

// Tries each working day of some new leave on Cover, with or without everyone else's leave.
fn World.warning(self, wanted: Holiday, counts_others: Bool) -> List<ShortDuty> {
  var short = List<Text>()
  for day in @working_days(max(wanted.first, @today), wanted.last) {
    away: List<Text> = if counts_others { @on_leave(day) + [wanted.id] } else { [wanted.id] }
    for finding in @lead.send(Server.report.without(away)).findings {
      could_cover = finding.absent.any(
        it => it.person_id == wanted.id and it.answer.level is some(:alone | :teach)
      )
      if could_cover and finding.cover.status is :uncovered | :short {
        short.push(finding.cover.duty.id)
      }
    }
  }

  @lead.send(Server.duties.list()).filter(it => short.has(it.duty.id)).map(it => ShortDuty {
    id: it.duty.id,
    name: it.duty.details.name,
    days: short.count(id => id == it.duty.id),
  })
}

test "a warning agrees with booking the leave, and trying each of its days on Cover" {
  set_time_limit(5m)
  seed = each(0..40)
  play(() => {
    var world = World(seed), dice = random.new(u64(seed))
    present = world.lead.send(Server.leave.list()).map(it => it.person_id)
    for member in world.team.filter(it => present.has(it.id)) {
      for from in [-3, 170] {
        first = from + dice.below(20)
        wanted = Holiday { id: member.id, first, last: first + dice.below(12) - 1 }
        dates = Dates { first: date_of(wanted.first), last: date_of(wanted.last) }
        question = Server.warning.short_duties(member.id, dates, none)
        (for_lead, own) = (world.lead.send(question), member.client.send(question))
        if world.lead.post_call(Server.leave.book(member.id, dates)).status() == 200 {
          world.holidays.push(wanted)
          expect for_lead == world.warning(wanted, counts_others: true)
          expect own == world.warning(wanted, counts_others: false)
        } else {
          expect for_lead.is_empty() and own.is_empty()
        }
      }
    }
  })
}
