// What Outlook has to say, given what's saved. Only claims use this. It goes by the tables and by
// dates, and not by the list of days that Outlook is made from. `team` has the teammates' ids.
part of outlook

spec fn is_working_day(db: State, day: Date) -> Bool {
  db.settings.calendar.working_days.any(it => it.number == time.weekday_of(day))
}

spec fn is_worked(db: State, period: Dates, day: Date) -> Bool {
  period.first <= day and day <= period.last and is_working_day(db, day)
}

// How many people Cover would count, if that day's leave were tried as away.
spec fn count_on(db: State, team: [Text], duty_id: Str, day: Date) -> Int {
  team.count(id => db.counts_as_cover(duty_id, id, []) and not db.is_on_leave(id, day))
}

spec fn is_short_on(db: State, team: [Text], duty_id: Str, day: Date) -> Bool {
  db.duties.row(duty_id) is some(duty)
    and not duty.is_retired
    and team.any(id => db.counts_as_cover(duty_id, id, []) and db.is_on_leave(id, day))
    and count_on(db, team, duty_id, day) < duty.details.needed
}

// The same people who could cover its duty are on leave on every working day from its first until
// `last`. This goes by neither the gap's own last day nor Outlook's.
spec fn Gap.lasts_until(self, db: State, team: [Text], last: Date) -> Bool {
  every day: Date {
    if is_working_day(db, day) and @dates.first <= day and day <= last {
      miss_the_same(db, team, @duty_id, @dates.first, day)
    }
  }
}

spec fn miss_the_same(db: State, team: [Text], duty_id: Str, a: Date, b: Date) -> Bool {
  every id in team {
    if db.counts_as_cover(duty_id, id, []) { db.is_on_leave(id, a) == db.is_on_leave(id, b) }
  }
}

spec fn Gap.has_true_end(self, db: State, team: [Text]) -> Bool {
  every day: Date {
    if is_working_day(db, day) and @dates.first <= day {
      (day <= @dates.last) == @lasts_until(db, team, day)
    }
  }
}

// It begins in the period, and leave makes its duty short on each of its working days, with just as
// many people as it says.
spec fn Gap.is_real(self, db: State, team: [Text], period: Dates) -> Bool {
  is_worked(db, period, @dates.first)
    and is_working_day(db, @dates.last)
    and @dates.first <= @dates.last
    and db.duties.row(@duty_id) is some(duty)
    and duty.details.needed == @needed
    and @status == (if @count == 0 { Status.uncovered } else { Status.short })
    and every day: Date {
      if is_worked(db, @dates, day) {
        is_short_on(db, team, @duty_id, day) and @count == count_on(db, team, @duty_id, day)
      }
    }
}

spec fn warns_of(found: [Gap], db: State, team: [Text], period: Dates, duty_id: Str) -> Bool {
  every day: Date {
    if is_worked(db, period, day) and is_short_on(db, team, duty_id, day) {
      found.any(it => it.duty_id == duty_id and it.dates.first <= day and day <= it.dates.last)
    }
  }
}

spec fn are_in_time(
  db: State,
  period: Dates,
  gap: Dates,
  learner_id: Str,
  teacher_id: Str,
) -> Bool {
  any day: Date {
    is_worked(db, period, day)
      and day < gap.first
      and not db.is_on_leave(learner_id, day)
      and not db.is_on_leave(teacher_id, day)
  }
    and every day: Date {
      if is_worked(db, gap, day) { not db.is_on_leave(learner_id, day) }
    }
}

spec fn Gap.fits(self, db: State, period: Dates, learner_id: Str, teacher_id: Str) -> Bool {
  learner = db.saved_answer(@duty_id, learner_id)
  db.is_present(learner_id, [])
    and db.is_present(teacher_id, [])
    and learner.wants_to_learn
    and learner.level is none | some(:unfamiliar | :with_help)
    and db.saved_answer(@duty_id, teacher_id).level is some(:teach)
    and not db.is_under_way(@duty_id, learner_id)
    and are_in_time(db, period, @dates, learner_id, teacher_id)
}

// `trainings` are the duty's. It has a plan unless those in time would make up its shortfall.
spec fn Gap.has_right_marks(self, db: State, period: Dates, trainings: [Training]) -> Bool {
  training.are_those_under_way(trainings, db, @duty_id)
    and @are_in_time.size == trainings.size
    and every i, it in trainings {
      @are_in_time[i] == are_in_time(db, period, @dates, it.learner.id, it.teacher.id)
    }
    and (@plan is none) == (@are_in_time.count(it => it) >= @needed - @count)
}

spec fn Gap.has_right_plan(self, db: State, period: Dates) -> Bool {
  match @plan {
    none => true
    some(:suggested(it)) => @fits(db, period, it.learner.person_id, it.teacher.person_id)
    else => every a: Text {
      every b: Text { not @fits(db, period, a, b) }
    }
  }
}

spec fn Gap.is_right(self, db: State, team: [Text], period: Dates, trainings: [Training]) -> Bool {
  opaque

  @is_real(db, team, period)
    and @has_true_end(db, team)
    and @has_right_marks(db, period, trainings)
    and @has_right_plan(db, period)
}

spec fn are_right(
  found: [Gap],
  db: State,
  team: [Text],
  period: Dates,
  trainings: [Training],
) -> Bool {
  every gap in found {
    gap.is_right(db, team, period, trainings.filter(it => it.duty_id == gap.duty_id))
  }
}

// `trainings` are the duty's.
spec fn Gap.counts_on(self, trainings: [Training], id: Str) -> Bool {
  (@plan is some(:suggested(it)) and it.learner.person_id == id)
    or any i, training in trainings { training.learner.id == id and @are_in_time.get(i) == true }
}

spec fn Gap.keeps_its_learners(self, db: State, team: [Text], trainings: [Training]) -> Bool {
  every id: Text {
    every day: Date {
      is_needed = is_working_day(db, day) and @dates.first <= day and @lasts_until(db, team, day)
      if @counts_on(trainings, id) and is_needed { not db.is_on_leave(id, day) }
    }
  }
}
