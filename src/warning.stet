// The duties that some leave would leave short, which its form shows before it's saved.
part warning_spec
part proofs/warning

import time { Date }
import server/backend { Now, User }
import ../share/dates { Dates }
import ../share/diary { Diary }
import ./access
import ./access { Duty }
import ./calendar
import ./cover { Rating }
import ./leave
import ./roles { Role }
import ./state { State }
import ./workdays { WorkingDay }

// `days` is how many working days it would be short on.
pub data ShortDuty { key id: Text, name: Text, days: Size }

// They're in the order of their names. `in_place_of` is the booking that's being changed, if any.
export query short_duties(
  user: User,
  db: State,
  now: Now,
  person_id: Text,
  dates: Dates,
  in_place_of: Text?,
) -> List<ShortDuty> {
  spec ids = access.team(db).map(it => it.id)
  spec from = calendar.today(db.settings.calendar, now)
  spec missed = days_missed(db, dates, from)
  claim succeeds == leave.may_manage(db, user, person_id)
  claim if succeeds {
    if leave.may_book(db, person_id, dates, from, in_place_of) {
      are_the_short_duties(result, db, ids, person_id, missed, user.role >= Role.lead.rank())
    } else {
      result.is_empty()
    }
  }

  // Nobody gives up their dates for a false alarm, whatever leave is hidden from them.
  claim if succeeds {
    every it in result {
      it.days <= missed.count(day => is_short_without(db, ids, it.id, person_id, day, true))
    }
  }

  access.check_may_manage_leave(db, user, person_id)
  today = calendar.today(db.settings.calendar, now)
  others = access.leave_of(db, user, person_id).filter(it => in_place_of != it.id)
  leave.check_dates(dates, today, others) catch _ { return [] }

  days = days_of(db, user, dates, today)
  found = short_on(db, user, person_id, days)
  proof none_is_false(found, db, ids, person_id, days.map(it => it.date), access.is_lead(user))
  found
}

// A member is given only their own diary, so their warning can't give away anyone else's leave.
fn days_of(db: State, user: User, dates: Dates, today: Date) -> List<WorkingDay> {
  claim result.map(it => it.date) == days_missed(db, dates, today)
  claim every it in result { is_as_seen(it, db, user) }

  period = Dates { first: max(dates.first, today), last: dates.last }
  diaries = leave.diaries(db, user, today)
  days = workdays.within(period, db.settings.calendar, diaries)
  proof days_are_as_seen(db, user, period, today, diaries, days)
  days
}

fn short_on(db: State, user: User, person_id: Str, days: [WorkingDay]) -> List<ShortDuty> {
  proved require leave.may_manage(db, user, person_id)
  proved require every it in days { is_as_seen(it, db, user) }
  spec ids = access.team(db).map(it => it.id)
  claim are_the_short_duties(
    result,
    db,
    ids,
    person_id,
    days.map(it => it.date),
    access.is_lead(user),
  )

  (team, duties) = (access.team(db), access.duties(db))
  counted = duties.map(duty => ShortDuty {
    id: duty.id,
    name: duty.details.name,
    days: days_short(access.ratings(db, user, team, duty.id), duty.details.needed, person_id, days),
  })

  prove every i, duty in duties {
    counted[i].days == days
      .map(it => it.date)
      .count(day => is_short_without(db, ids, duty.id, person_id, day, access.is_lead(user)))
  } by {
    count_is_right(db, user, ids, duty, access.ratings(db, user, team, duty.id), person_id, days)
  }

  prove counted.map(it => it.id) == duties.map(it => it.id)
  proof keeps_the_ids(
    counted,
    id => days
      .map(it => it.date)
      .any(day => is_short_without(db, ids, id, person_id, day, access.is_lead(user))),
  )
  counted.filter(it => it.days > 0)
}

fn days_short(ratings: [Rating], needed: Int, person_id: Str, days: [WorkingDay]) -> Size {
  claim result == days.count(day => falls_short(ratings, needed, person_id, day))

  able = cover.covering(ratings, [])
  if not able.any(it => it.person_id == person_id) { return 0 }
  days.count(day => {
    able.count(it => it.person_id != person_id and not day.on_leave.has(it.person_id)) < needed
  })
}
