// The steps from what gaps.stet and handover.stet claim about a list of days to what `from_today`
// claims about saved data.
part of outlook

// They're the working days from the period's first on, until it's over and so is all leave.
spec fn are_the_days(days: [WorkingDay], db: State, period: Dates) -> Bool {
  workdays.are_in_order(days)
    and every it in days {
      is_working_day(db, it.date)
        and period.first <= it.date
        and every id: Text { it.on_leave.has(id) == db.is_on_leave(id, it.date) }
    }
    and every day: Date {
      if is_working_day(db, day) and period.first <= day {
        days.any(it => it.date == day) or is_after_all(day, days, db, period)
      }
    }
}

spec fn is_after_all(day: Date, days: [WorkingDay], db: State, period: Dates) -> Bool {
  period.last < day
    and every it in days { it.date < day }
    and every id: Text { not db.is_on_leave(id, day) }
}

spec fn takes_in(reach: Dates, period: Dates, diaries: [Diary]) -> Bool {
  reach.first == period.first and period.last <= reach.last and every diary in diaries {
    every it in diary.bookings { it.dates.last <= reach.last }
  }
}

proof fn days_are_right(
  db: State,
  user: User,
  period: Dates,
  reach: Dates,
  diaries: [Diary],
  days: [WorkingDay],
) {
  require takes_in(reach, period, diaries)
  require workdays.are_made_from(days, reach, db.settings.calendar, diaries)
  require leave.are_the_diaries(diaries, db, user, period.first)
  claim if access.is_lead(user) { are_the_days(days, db, period) }

  if not access.is_lead(user) { return }
  prove every it in days { is_worked(db, reach, it.date) }
  prove every it in diaries {
    every day in days {
      it.is_on_leave(day.date) == db.is_on_leave(it.person_id, day.date)
    }
  }
}

spec fn Gap.is_made_from(
  self,
  duty: Duty,
  days: [WorkingDay],
  run: Run,
  able: [Rating],
  timings: [Timing],
  choices: Choices,
) -> Bool {
  @duty_id == duty.id
    and @needed == duty.details.needed
    and @dates == Dates { first: days[run.start].date, last: days[run.end - 1].date }
    and @count == able.count(it => not days[run.start].on_leave.has(it.person_id))
    and @status == cover.status_of(@count, @needed)
    and @are_in_time == timings.map(it => it.is_in_time(run))
    and (@plan is none) == (@are_in_time.count(it => it) >= @needed - @count)
    and if @plan is some(plan) { choices.lead_to(plan, run) }
}

spec fn Gap.is_for(
  self,
  duty: Duty,
  days: [WorkingDay],
  run: Run,
  ratings: [Rating],
  trainings: [Training],
  workload: Workload,
) -> Bool {
  able = ratings.filter(it => it.answer.level is some(:alone | :teach))
  run.is_gap(days, able, duty.details.needed)
    and @duty_id == duty.id
    and @needed == duty.details.needed
    and @dates == Dates { first: days[run.start].date, last: days[run.end - 1].date }
    and @count == able.count(it => not days[run.start].on_leave.has(it.person_id))
    and @status == cover.status_of(@count, @needed)
    and @are_in_time.size == trainings.size
    and every i, it in trainings {
      @are_in_time[i] == handover.are_in_time(days, run, it.learner.id, it.teacher.id)
    }
    and (@plan is none) == (@are_in_time.count(it => it) >= @needed - @count)
    and if @plan is some(plan) {
      plan.is_right(days, run, ratings, trainings.map(it => it.learner.id), workload)
    }
}

proof fn gap_is_for(
  gap: Gap,
  duty: Duty,
  days: [WorkingDay],
  run: Run,
  able: [Rating],
  timings: [Timing],
  choices: Choices,
  ratings: [Rating],
  trainings: [Training],
  workload: Workload,
) {
  require able == ratings.filter(it => it.answer.level is some(:alone | :teach))
  require run.is_gap(days, able, duty.details.needed), timings.size == trainings.size
  require every i, it in trainings { timings[i].is_of(days, it.learner.id, it.teacher.id) }
  require choices.are_for(days, ratings, trainings.map(it => it.learner.id), workload)
  require gap.is_made_from(duty, days, run, able, timings, choices)
  claim gap.is_for(duty, days, run, ratings, trainings, workload)

  prove every i, it in trainings {
    timings[i].is_in_time(run) == handover.are_in_time(days, run, it.learner.id, it.teacher.id)
  }

  if gap.plan is some(plan) {
    learning = trainings.map(it => it.learner.id)
    handover.plan_is_right(choices, plan, days, run, ratings, learning, workload)
  }
}

spec fn are_the_gaps(
  found: [Gap],
  duty: Duty,
  period: Dates,
  days: [WorkingDay],
  ratings: [Rating],
  trainings: [Training],
  workload: Workload,
) -> Bool {
  able = ratings.filter(it => it.answer.level is some(:alone | :teach))
  every it in found {
    it.dates.first <= period.last
      and any run: Run { it.is_for(duty, days, run, ratings, trainings, workload) }
  }
    and every day in days {
      if day.date <= period.last and gaps.is_short(day, able, duty.details.needed) {
        found.any(it => it.dates.includes(day.date))
      }
    }
}

proof fn cover_agrees(db: State, team: [Text], duty: Duty, ratings: [Rating], day: WorkingDay) {
  require access.are_the_ratings(ratings, db, duty.id, true),
    ratings.map(it => it.person_id) == team
  require db.duties.row(duty.id)
    == some(state.SavedDuty { details: duty.details, is_retired: false })
  require every id: Text { day.on_leave.has(id) == db.is_on_leave(id, day.date) }

  spec able = ratings.filter(it => it.answer.level is some(:alone | :teach))
  claim able.count(it => not day.on_leave.has(it.person_id))
    == count_on(db, team, duty.id, day.date)
  claim gaps.is_short(day, able, duty.details.needed) == is_short_on(db, team, duty.id, day.date)
}

proof fn timing_agrees(
  db: State,
  period: Dates,
  days: [WorkingDay],
  run: Run,
  gap: Dates,
  a: Str,
  b: Str,
) {
  require are_the_days(days, db, period), run.end <= days.size
  require gap.first == days[run.start].date, gap.last == days[run.end - 1].date
  require gap.first <= period.last
  claim handover.are_in_time(days, run, a, b) == are_in_time(db, period, gap, a, b)

  prove (handover.shared_days(days[..run.start], a, b) > 0)
    == any i in 0..run.start { not days[i].on_leave.has(a) and not days[i].on_leave.has(b) }
  prove every i, it in days {
    is_worked(db, gap, it.date) == (run.start <= i < run.end)
      and (it.date < gap.first) == (i < run.start)
  }

  prove every day: Date {
    if is_worked(db, gap, day) { days.any(it => it.date == day) }
  }
}

proof fn end_is_true(
  db: State,
  team: [Text],
  period: Dates,
  duty: Duty,
  days: [WorkingDay],
  run: Run,
  ratings: [Rating],
  gap: Gap,
) {
  spec able = ratings.filter(it => it.answer.level is some(:alone | :teach))

  require are_the_days(days, db, period), run.is_gap(days, able, duty.details.needed)
  require access.are_the_ratings(ratings, db, duty.id, true),
    ratings.map(it => it.person_id) == team
  require gap.duty_id == duty.id,
    gap.dates == Dates { first: days[run.start].date, last: days[run.end - 1].date }

  claim gap.has_true_end(db, team)

  prove every it in days {
    gaps.miss_the_same(days[run.start], it, able)
      == miss_the_same(db, team, duty.id, gap.dates.first, it.date)
  }

  prove gap.lasts_until(db, team, gap.dates.last)

  // The next working day is either the one that ended the run, or after all leave.
  prove every day: Date {
    if is_after_all(day, days, db, period) {
      not miss_the_same(db, team, duty.id, gap.dates.first, day)
    }
  }

  prove every i, it in days {
    if run.end <= i { not gap.lasts_until(db, team, it.date) }
  }
}

proof fn gap_is_right(
  db: State,
  team: [Text],
  period: Dates,
  duty: Duty,
  days: [WorkingDay],
  run: Run,
  ratings: [Rating],
  trainings: [Training],
  workload: Workload,
  gap: Gap,
) {
  require are_the_days(days, db, period), training.are_those_under_way(trainings, db, duty.id)
  require access.are_the_ratings(ratings, db, duty.id, true),
    ratings.map(it => it.person_id) == team
  require db.duties.row(duty.id)
    == some(state.SavedDuty { details: duty.details, is_retired: false })
  require gap.is_for(duty, days, run, ratings, trainings, workload), gap.dates.first <= period.last
  claim gap.is_right(db, team, period, trainings)

  able = ratings.filter(it => it.answer.level is some(:alone | :teach))
  prove every i in run.start..run.end {
    is_short_on(db, team, duty.id, days[i].date)
      and gap.count == count_on(db, team, duty.id, days[i].date)
  } by {
    cover_agrees(db, team, duty, ratings, days[i])
    prove able.count(it => not days[run.start].on_leave.has(it.person_id))
      == able.count(it => not days[i].on_leave.has(it.person_id))
  }

  prove every i, it in days {
    is_worked(db, gap.dates, it.date) == (run.start <= i < run.end)
  }

  prove every day: Date {
    if is_worked(db, gap.dates, day) { days.any(it => it.date == day) }
  }

  prove gap.is_real(db, team, period)
  proof end_is_true(db, team, period, duty, days, run, ratings, gap)
  prove every a: Text {
    every b: Text {
      handover.are_in_time(days, run, a, b) == are_in_time(db, period, gap.dates, a, b)
    }
  } by {
    timing_agrees(db, period, days, run, gap.dates, a, b)
  }

  prove gap.has_right_marks(db, period, trainings)
  learning = trainings.map(it => it.learner.id)
  prove every id: Text { learning.has(id) == db.is_under_way(duty.id, id) }
  prove every a in ratings {
    every b in ratings {
      handover.fits(days, run, learning, a, b) == gap.fits(db, period, a.person_id, b.person_id)
    }
  }

  prove gap.has_right_plan(db, period)
}

proof fn gaps_are_right(
  db: State,
  team: [Text],
  period: Dates,
  duty: Duty,
  days: [WorkingDay],
  ratings: [Rating],
  trainings: [Training],
  workload: Workload,
  found: [Gap],
) {
  require are_the_days(days, db, period), training.are_those_under_way(trainings, db, duty.id)
  require access.are_the_ratings(ratings, db, duty.id, true),
    ratings.map(it => it.person_id) == team
  require db.duties.row(duty.id)
    == some(state.SavedDuty { details: duty.details, is_retired: false })
  require are_the_gaps(found, duty, period, days, ratings, trainings, workload)
  claim warns_of(found, db, team, period, duty.id)
  claim every it in found {
    it.duty_id == duty.id and it.is_right(db, team, period, trainings)
  }

  prove every it in found {
    every run: Run {
      if it.is_for(duty, days, run, ratings, trainings, workload) {
        it.is_right(db, team, period, trainings)
      }
    }
  } by {
    gap_is_right(db, team, period, duty, days, run, ratings, trainings, workload, it)
  }

  prove every day in days {
    if day.date <= period.last and is_short_on(db, team, duty.id, day.date) {
      found.any(it => it.dates.includes(day.date))
    }
  } by {
    cover_agrees(db, team, duty, ratings, day)
  }
}

proof fn none_is_lost(
  db: State,
  team: [Text],
  period: Dates,
  trainings: [Training],
  duties: [Duty],
  by_duty: [List<Gap>],
  found: [Gap],
) {
  require is_permutation(found, by_duty.flat_map(it => it)), by_duty.size == duties.size
  require every id: Text {
    if db.is_current_duty(id) { duties.any(it => it.id == id) }
  }

  require every i, duty in duties {
    are_right(by_duty[i], db, team, period, trainings)
      and warns_of(by_duty[i], db, team, period, duty.id)
  }

  claim are_right(found, db, team, period, trainings)
  claim every duty_id: Text { warns_of(found, db, team, period, duty_id) }

  prove every duty in duties {
    warns_of(by_duty.flat_map(it => it), db, team, period, duty.id)
  }

  prove every duty in duties { warns_of(found, db, team, period, duty.id) }
}

proof fn learners_are_kept(
  gap: Gap,
  db: State,
  team: [Text],
  period: Dates,
  trainings: [Training],
) {
  require gap.is_right(db, team, period, trainings)
  claim gap.keeps_its_learners(db, team, trainings)

  prove gap.has_true_end(db, team)
    and gap.has_right_marks(db, period, trainings)
    and gap.has_right_plan(db, period)
}

// `by_duty` has what `gaps_of` found for each of `duties`, and `found` has all of those in any
// order.
proof fn outlook_is_right(
  db: State,
  user: User,
  team: [Teammate],
  period: Dates,
  days: [WorkingDay],
  trainings: [Training],
  workload: Workload,
  duties: [Duty],
  by_duty: [List<Gap>],
  found: [Gap],
) {
  spec ids = team.map(it => it.id)

  require access.is_the_team(team, db), is_permutation(duties, access.duties(db))
  require is_permutation(found, by_duty.flat_map(it => it)), by_duty.size == duties.size
  require if access.is_lead(user) { are_the_days(days, db, period) }
  require identical(trainings, training.under_way(db, user))
  require every i, duty in duties {
    own = trainings.filter(it => it.duty_id == duty.id)
    access.ratings(db, user, team, duty.id) returns _
      and are_the_gaps(
        by_duty[i],
        duty,
        period,
        days,
        access.ratings(db, user, team, duty.id),
        own,
        workload,
      )
  }

  claim if access.is_lead(user) {
    are_right(found, db, ids, period, trainings)
      and every duty_id: Text { warns_of(found, db, ids, period, duty_id) }
      and every gap in found {
        gap.keeps_its_learners(db, ids, trainings.filter(it => it.duty_id == gap.duty_id))
      }
  }

  if not access.is_lead(user) { return }
  prove every i, duty in duties {
    are_right(by_duty[i], db, ids, period, trainings)
      and warns_of(by_duty[i], db, ids, period, duty.id)
  } by {
    gaps_are_right(
      db,
      ids,
      period,
      duty,
      days,
      access.ratings(db, user, team, duty.id),
      trainings.filter(it => it.duty_id == duty.id),
      workload,
      by_duty[i],
    )
  }

  none_is_lost(db, ids, period, trainings, duties, by_duty, found)
  prove every gap in found {
    gap.keeps_its_learners(db, ids, trainings.filter(it => it.duty_id == gap.duty_id))
  } by {
    learners_are_kept(gap, db, ids, period, trainings.filter(it => it.duty_id == gap.duty_id))
  }
}
