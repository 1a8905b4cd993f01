// The team's working days, and who is on leave on each. Outlook and the warnings both start here.
import time { Date }
import ../share/dates { Dates }
import ../share/diary { Diary }
import ./state { Calendar }

// `on_leave` has people's ids.
pub data WorkingDay { date: Date, on_leave: Set<Text> }

pub fn within(period: Dates, week: Calendar, diaries: [Diary]) -> List<WorkingDay> {
  claim are_made_from(result, period, week, diaries)
  claim result.map(it => it.date) == period.first.through(period.last)
    .filter(day => week.working_days.any(it => it.number == time.weekday_of(day)))

  period.first.through(period.last)
    .filter(date => week.working_days.any(it => it.number == date.weekday()))
    .map(date => WorkingDay { date, on_leave: Set.of(diary.ids_on_leave(diaries, date)) })
}

pub spec fn are_in_order(days: [WorkingDay]) -> Bool {
  every i, a in days {
    every j, b in days { (a.date < b.date) == (i < j) }
  }
}

pub spec fn are_made_from(
  days: [WorkingDay],
  period: Dates,
  week: Calendar,
  diaries: [Diary],
) -> Bool {
  are_in_order(days)
    and every day: Date {
      days.any(it => it.date == day)
        == (period.includes(day) and week.working_days.any(it => it.number == time.weekday_of(day)))
    }
    and every day in days {
      every id: Text {
        day.on_leave.has(id) == diaries.any(it => it.person_id == id and it.is_on_leave(day.date))
      }
    }
}
