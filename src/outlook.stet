// The leads' view of the next half year: everyone's leave, and the gaps that it leaves in cover.
part outlook_spec
part proofs/outlook

import time { Date }
import server/backend { Now, Staff, User }
import ../share/dates { Dates }
import ../share/diary { Diary }
import ../share/status { Status }
import ./access
import ./access { Duty, Teammate }
import ./calendar
import ./cover { Rating }
import ./gaps { Run }
import ./handover { Choices, Plan, Timing }
import ./leave
import ./roles { Role }
import ./state { State }
import ./training { Training }
import ./workdays { WorkingDay }
import ./workload { Workload }

const days_covered = 182

// `missing` names those who could cover the duty but are on leave, and `count` is how many are
// left.
pub data Gap {
  duty_id: Text,
  duty_name: Text,
  dates: Dates,
  status: Status,
  count: Size,
  needed: Int,
  missing: List<Text>,
  are_in_time: List<Bool>,  // for each of the duty's `Outlook.trainings`, in order
  plan: Plan?,              // unless those that are in time would make up the shortfall
}

// `trainings` are the pairings under way. They're sent once, since a duty may have many gaps.
pub data Outlook { period: Dates, diaries: List<Diary>, trainings: List<Training>, gaps: List<Gap> }

export query from_today(lead: Staff, db: State, now: Now) -> Outlook {
  spec ids = access.team(db).map(it => it.id)
  claim succeeds and result.period.first == calendar.today(db.settings.calendar, now)
  claim succeeds and time.epoch_day(result.period.last) == time.epoch_day(result.period.first) + 181

  // `Staff` is always a lead, but a proof doesn't know that.
  claim if succeeds and lead.role >= Role.lead.rank() {
    are_right(result.gaps, db, ids, result.period, result.trainings)
  }

  claim if succeeds and lead.role >= Role.lead.rank() {
    every duty_id: Text { warns_of(result.gaps, db, ids, result.period, duty_id) }
  }

  // A lead is never told to count on a learner who will be away too, however far off that is.
  claim if succeeds and lead.role >= Role.lead.rank() {
    every gap in result.gaps {
      gap.keeps_its_learners(db, ids, result.trainings.filter(it => it.duty_id == gap.duty_id))
    }
  }

  (user, today) = (User.of_staff(lead), calendar.today(db.settings.calendar, now))
  last = today.plus_days(days_covered - 1) else panic("today is long before the year 9999")
  (period, diaries) = (Dates { first: today, last }, leave.diaries(db, user, today))
  reach = through_all_leave(period, diaries)
  days = workdays.within(reach, db.settings.calendar, diaries)
  (team, trainings) = (access.team(db), training.under_way(db, user))
  workload = Workload(trainings)

  // Sorts are stable, so gaps that begin together are in the order of weak spots.
  duties = access.duties(db).sorted_by(it => Int(it.details.cadence))
  by_duty = duties.map(duty => {
    ratings = access.ratings(db, user, team, duty.id)
    gaps_of(duty, period, days, ratings, trainings.filter(it => it.duty_id == duty.id), workload)
  })

  var found = by_duty.flatten()
  found.sort_by(it => (it.dates.first, Int(it.status)))

  proof days_are_right(db, user, period, reach, diaries, days)
  proof outlook_is_right(db, user, team, period, days, trainings, workload, duties, by_duty, found)
  Outlook { period, diaries, trainings, gaps: found }
}

// A gap may run on after the period, but not after the last of anyone's leave.
fn through_all_leave(period: Dates, diaries: [Diary]) -> Dates {
  claim takes_in(result, period, diaries)

  latest = diaries.flat_map(it => it.bookings).map(it => it.dates.last).max() else return period
  Dates { ..period, last: max(period.last, latest) }
}

// Returns those that begin in the period. `days` goes on after it, so that each has its true end.
fn gaps_of(
  duty: Duty,
  period: Dates,
  days: [WorkingDay],
  ratings: [Rating],
  trainings: [Training],
  workload: Workload,
) -> List<Gap> {
  proved require workdays.are_in_order(days)
  claim are_the_gaps(result, duty, period, days, ratings, trainings, workload)

  able = cover.covering(ratings, [])
  choices = Choices(days, ratings, trainings.map(it => it.learner.id), workload)
  timings = trainings.map(
    it => Timing(handover.days_off(days, it.learner.id), handover.days_off(days, it.teacher.id))
  )
  prove every i, it in trainings { timings[i].is_of(days, it.learner.id, it.teacher.id) } by {
    handover.counts_agree(days, it.learner.id, it.teacher.id, days.size)
  }

  runs = gaps.find(days, able, duty.details.needed).filter(it => days[it.start].date <= period.last)
  found = runs.map(run => Gap(duty, days, run, able, timings, choices))
  prove every i, it in found { it.is_for(duty, days, runs[i], ratings, trainings, workload) } by {
    gap_is_for(it, duty, days, runs[i], able, timings, choices, ratings, trainings, workload)
  }

  prove every i, run in runs {
    every j in run.start..run.end { found[i].dates.includes(days[j].date) }
  }

  found
}

fn Gap.new(
  duty: Duty,
  days: [WorkingDay],
  run: Run,
  able: [Rating],
  timings: [Timing],
  choices: Choices,
) -> Gap {
  claim result.is_made_from(duty, days, run, able, timings, choices)

  missing = able.filter(it => days[run.start].on_leave.has(it.person_id)).map(it => it.name)
  (count, needed) = (able.size - missing.size, duty.details.needed)
  are_in_time = timings.map(it => it.is_in_time(run))
  Gap {
    duty_id: duty.id,
    duty_name: duty.details.name,
    dates: Dates { first: days[run.start].date, last: days[run.end - 1].date },
    status: cover.status_of(count, needed),
    count,
    needed,
    missing,
    plan: if count + are_in_time.count(it => it) < needed { choices.plan(run) } else { none },
    are_in_time,
  }
}
