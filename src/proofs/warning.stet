// The steps from a list of days and a duty's ratings to what `short_duties` claims about saved
// data.
part of warning

// It has the leave that `user` may see, and no other.
spec fn is_as_seen(day: WorkingDay, db: State, user: User) -> Bool {
  every id: Text {
    day.on_leave.has(id) == (leave.may_manage(db, user, id) and db.is_on_leave(id, day.date))
  }
}

proof fn days_are_as_seen(
  db: State,
  user: User,
  period: Dates,
  today: Date,
  diaries: [Diary],
  days: [WorkingDay],
) {
  require workdays.are_made_from(days, period, db.settings.calendar, diaries), today <= period.first
  require leave.are_the_diaries(diaries, db, user, today)
  claim every it in days { is_as_seen(it, db, user) }

  prove every day in days { today <= day.date }
  prove every it in diaries {
    every day in days {
      it.is_on_leave(day.date) == db.is_on_leave(it.person_id, day.date)
    }
  }
}

spec fn falls_short(ratings: [Rating], needed: Int, person_id: Str, day: WorkingDay) -> Bool {
  able = ratings.filter(it => it.answer.level is some(:alone | :teach))
  able.any(it => it.person_id == person_id)
    and able.count(it => it.person_id != person_id and not day.on_leave.has(it.person_id)) < needed
}

proof fn count_is_right(
  db: State,
  user: User,
  team: [Text],
  duty: Duty,
  ratings: [Rating],
  person_id: Str,
  days: [WorkingDay],
) {
  require access.are_the_ratings(ratings, db, duty.id, access.is_lead(user)),
    ratings.map(it => it.person_id) == team
  require db.duties.row(duty.id)
    == some(state.SavedDuty { details: duty.details, is_retired: false })
  require leave.may_manage(db, user, person_id), every it in days { is_as_seen(it, db, user) }
  claim days.count(day => falls_short(ratings, duty.details.needed, person_id, day))
    == days
      .map(it => it.date)
      .count(day => is_short_without(db, team, duty.id, person_id, day, access.is_lead(user)))

  prove every day in days {
    falls_short(ratings, duty.details.needed, person_id, day)
      == is_short_without(db, team, duty.id, person_id, day.date, access.is_lead(user))
  }
}

proof fn keeps_the_ids(counted: [ShortDuty], is_short: fn(Text) -> Bool) {
  require every it in counted { (it.days > 0) == is_short(it.id) }
  claim counted.filter(it => it.days > 0).map(it => it.id)
    == counted.map(it => it.id).filter(is_short)
}

// Leave that wasn't counted can only make a duty shorter.
proof fn none_is_false(
  found: [ShortDuty],
  db: State,
  team: [Text],
  person_id: Str,
  days: [Date],
  counts_leave: Bool,
) {
  require are_the_short_duties(found, db, team, person_id, days, counts_leave)
  claim every it in found {
    it.days <= days.count(day => is_short_without(db, team, it.id, person_id, day, true))
  }

  prove every it in found {
    every day in days {
      if is_short_without(db, team, it.id, person_id, day, counts_leave) {
        is_short_without(db, team, it.id, person_id, day, true)
      }
    }
  }
}
