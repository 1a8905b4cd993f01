// The duties that some leave would leave short, which its form shows before it's saved.
import server/backend { Now, User }
import ../share/dates { Dates }
import ./access
import ./calendar
import ./duties { DutyCover }
import ./gaps { WorkingDay }
import ./leave
import ./outlook
import ./state { State }

// `days` is how many working days it would be short on.
pub data ShortDuty { key id: Text, name: Text, days: Size }

// They're in the order of their names. `in_place_of` is the booking that's being changed, if any.
export query short_duties(
  user: User,
  db: State,
  now: Now,
  person_id: Text,
  dates: Dates,
  in_place_of: Text?,
) -> List<ShortDuty> {
  access.check_may_manage_leave(db, user, person_id)
  today = calendar.today(db.settings.calendar, now)
  others = access.leave_of(db, user, person_id).filter(it => in_place_of != it.id)
  leave.check_dates(dates, today, others) catch _ { return [] }

  // A member is given only their own diary, so their warning can't give away anyone else's leave.
  days = outlook.working_days(
    Dates { first: max(dates.first, today), last: dates.last },
    db.settings.calendar,
    leave.diaries(db, user, today),
  )

  duties.covers(db, user)
    .map(it => ShortDuty {
      id: it.duty.id,
      name: it.duty.details.name,
      days: days_short(it, person_id, days),
    })
    .filter(it => it.days > 0)
}

fn days_short(usual: DutyCover, person_id: Str, days: [WorkingDay]) -> Size {
  if not usual.covering.any(it => it.person_id == person_id) { return 0 }
  days.count(day => {
    left =
      usual.covering.count(it => it.person_id != person_id and not day.on_leave.has(it.person_id))
    left < usual.duty.details.needed
  })
}
