// What a warning has to say, given what's saved. Only claims use this. `team` has the teammates'
// ids.
part of warning

// The working days of some leave, from today on.
pub spec fn days_missed(db: State, dates: Dates, today: Date) -> [Date] {
  max(dates.first, today)
    .through(dates.last)
    .filter(day => db.settings.calendar.working_days.any(it => it.number == time.weekday_of(day)))
}

// The person could cover the duty, and too few of the others would be left.
pub spec fn is_short_without(
  db: State,
  team: [Text],
  duty_id: Str,
  person_id: Str,
  day: Date,
  counts_leave: Bool,
) -> Bool {
  db.duties.row(duty_id) is some(duty)
    and not duty.is_retired
    and db.counts_as_cover(duty_id, person_id, [])
    and team.count(id => {
      db.counts_as_cover(duty_id, id, [])
        and id != person_id
        and not (counts_leave and db.is_on_leave(id, day))
    }) < duty.details.needed
}

// It has the duties that would be short on any of the days, in their usual order, each with its
// name and its count.
pub spec fn are_the_short_duties(
  found: [ShortDuty],
  db: State,
  team: [Text],
  person_id: Str,
  days: [Date],
  counts_leave: Bool,
) -> Bool {
  every it in found {
    db.duties.row(it.id) is some(duty)
      and duty.details.name == it.name
      and it.days > 0
      and it.days
        == days.count(day => is_short_without(db, team, it.id, person_id, day, counts_leave))
  }
    and found.map(it => it.id) == access.duties(db)
      .map(it => it.id)
      .filter(id => days.any(day => is_short_without(db, team, id, person_id, day, counts_leave)))
}
