// The leads' view of the next half year: everyone's leave, and the gaps that it leaves in cover.
import server/backend { Now, Staff, User }
import ../share/dates { Dates }
import ../share/diary { Diary }
import ../share/status { Status }
import ./access
import ./access { Duty }
import ./calendar
import ./cover { Rating }
import ./gaps { Run, WorkingDay }
import ./handover { Choices, Plan, Timing }
import ./leave
import ./report
import ./state { Calendar, State }
import ./suggest { Workload }
import ./training { Training }

const days_covered = 182

// `missing` names those who could cover the duty but are on leave, and `count` is how many are
// left.
pub data Gap {
  duty_id: Text,
  duty_name: Text,
  dates: Dates,
  status: Status,
  count: Size,
  needed: Int,
  missing: List<Text>,
  are_in_time: List<Bool>,  // for each of the duty's `Outlook.trainings`, in order
  plan: Plan?,              // unless those that are in time would make up the shortfall
}

// `trainings` are the pairings under way. They're sent once, since a duty may have many gaps.
pub data Outlook { period: Dates, diaries: List<Diary>, trainings: List<Training>, gaps: List<Gap> }

export query from_today(lead: Staff, db: State, now: Now) -> Outlook {
  (user, today) = (User.of_staff(lead), calendar.today(db.settings.calendar, now))
  last = today.plus_days(days_covered - 1) else panic("today is long before the year 9999")
  (period, diaries) = (Dates { first: today, last }, leave.diaries(db, user, today))
  (days, team) = (working_days(period, db.settings.calendar, diaries), access.team(db))
  trainings = training.under_way(db, user)
  workload = report.workload_from(trainings)

  // Sorts are stable, so gaps that begin together are in the order of weak spots.
  var found = access.duties(db).sorted_by(it => Int(it.details.cadence)).flat_map(duty => {
    ratings = access.ratings(db, user, team, duty.id)
    gaps_of(duty, days, ratings, trainings.filter(it => it.duty_id == duty.id), workload)
  })

  found.sort_by(it => (it.dates.first, Int(it.status)))
  Outlook { period, diaries, trainings, gaps: found }
}

fn working_days(period: Dates, week: Calendar, diaries: [Diary]) -> List<WorkingDay> {
  period.first.through(period.last)
    .filter(date => week.working_days.any(it => it.number == date.weekday()))
    .map(date => WorkingDay { date, on_leave: Set.of(diary.ids_on_leave(diaries, date)) })
}

fn gaps_of(
  duty: Duty,
  days: [WorkingDay],
  ratings: [Rating],
  trainings: [Training],
  workload: Workload,
) -> List<Gap> {
  able = cover.covering(ratings, [])
  choices = Choices(days, ratings, trainings.map(it => it.learner.id), workload)
  timings = trainings.map(
    it => Timing(handover.days_off(days, it.learner.id), handover.days_off(days, it.teacher.id))
  )
  gaps.find(days, able, duty.details.needed)
    .map(run => Gap(duty, days, run, able, timings, choices))
}

fn Gap.new(
  duty: Duty,
  days: [WorkingDay],
  run: Run,
  able: [Rating],
  timings: [Timing],
  choices: Choices,
) -> Gap {
  missing = able.filter(it => days[run.start].on_leave.has(it.person_id)).map(it => it.name)
  (count, needed) = (able.size - missing.size, duty.details.needed)
  are_in_time = timings.map(it => it.is_in_time(run))
  Gap {
    duty_id: duty.id,
    duty_name: duty.details.name,
    dates: Dates { first: days[run.start].date, last: days[run.end - 1].date },
    status: cover.status_of(count, needed),
    count,
    needed,
    missing,
    plan: if count + are_in_time.count(it => it) < needed { choices.plan(run) } else { none },
    are_in_time,
  }
}
