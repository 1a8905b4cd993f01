// The leads' view of the next half year: everyone's leave, and the gaps that it leaves in cover.
import server/backend { Now, Staff, User }
import ../share/dates { Dates }
import ../share/diary { Diary }
import ../share/status { Status }
import ./access
import ./access { Duty }
import ./calendar
import ./cover { Rating }
import ./gaps { Run, WorkingDay }
import ./leave
import ./state { Calendar, State }

const days_covered = 182

// `missing` names those who could cover the duty but are on leave, and `count` is how many are
// left.
pub data Gap {
  duty_id: Text,
  duty_name: Text,
  dates: Dates,
  status: Status,
  count: Size,
  needed: Int,
  missing: List<Text>,
}

pub data Outlook { period: Dates, diaries: List<Diary>, gaps: List<Gap> }

export query from_today(lead: Staff, db: State, now: Now) -> Outlook {
  (user, today) = (User.of_staff(lead), calendar.today(db.settings.calendar, now))
  last = today.plus_days(days_covered - 1) else panic("today is long before the year 9999")
  (period, diaries) = (Dates { first: today, last }, leave.diaries(db, user, today))
  (days, team) = (working_days(period, db.settings.calendar, diaries), access.team(db))

  // Sorts are stable, so gaps that begin together are in the order of weak spots.
  duties = access.duties(db).sorted_by(it => Int(it.details.cadence))
  var found = duties.flat_map(duty => gaps_of(duty, access.ratings(db, user, team, duty.id), days))
  found.sort_by(it => (it.dates.first, Int(it.status)))
  Outlook { period, diaries, gaps: found }
}

fn working_days(period: Dates, week: Calendar, diaries: [Diary]) -> List<WorkingDay> {
  period.first.through(period.last)
    .filter(date => week.working_days.any(it => it.number == date.weekday()))
    .map(date => WorkingDay { date, on_leave: Set.of(diary.ids_on_leave(diaries, date)) })
}

fn gaps_of(duty: Duty, ratings: [Rating], days: [WorkingDay]) -> List<Gap> {
  able = cover.covering(ratings, [])
  gaps.find(days, able, duty.details.needed).map(run => Gap(duty, able, days, run))
}

fn Gap.new(duty: Duty, able: [Rating], days: [WorkingDay], run: Run) -> Gap {
  missing = able.filter(it => days[run.start].on_leave.has(it.person_id)).map(it => it.name)
  (count, needed) = (able.size - missing.size, duty.details.needed)
  Gap {
    duty_id: duty.id,
    duty_name: duty.details.name,
    dates: Dates { first: days[run.start].date, last: days[run.end - 1].date },
    status: cover.status_of(count, needed),
    count,
    needed,
    missing,
  }
}
