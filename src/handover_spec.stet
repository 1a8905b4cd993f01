// What a gap's plan has to be. Only claims use this. It counts each pair's days afresh, and doesn't
// go by a Timing.
part of handover

pub spec fn shared_days(days: [WorkingDay], a: Str, b: Str) -> Int {
  days.count(it => not it.on_leave.has(a) and not it.on_leave.has(b))
}

pub spec fn is_free(days: [WorkingDay], gap: Run, id: Str) -> Bool {
  every i in gap.start..gap.end { not days[i].on_leave.has(id) }
}

pub spec fn are_in_time(days: [WorkingDay], gap: Run, learner_id: Str, teacher_id: Str) -> Bool {
  shared_days(days[..gap.start], learner_id, teacher_id) > 0 and is_free(days, gap, learner_id)
}

pub spec fn may_learn(it: Rating, learning: [Text]) -> Bool {
  it.answer.wants_to_learn
    and it.answer.level is none | some(:unfamiliar | :with_help)
    and not learning.has(it.person_id)
}

pub spec fn fits(
  days: [WorkingDay],
  gap: Run,
  learning: [Text],
  learner: Rating,
  teacher: Rating,
) -> Bool {
  may_learn(learner, learning)
    and teacher.answer.level is some(:teach)
    and are_in_time(days, gap, learner.person_id, teacher.person_id)
}

spec fn combined_workload(workload: Workload, a: Rating, b: Rating) -> Int {
  workload.of(a.person_id) + workload.of(b.person_id)
}

// `earlier` is the days before the gap.
spec fn Handover.is_as_good_as(
  self,
  learner: Rating,
  teacher: Rating,
  earlier: [WorkingDay],
  workload: Workload,
) -> Bool {
  is_close = @learner.answer.level is some(:with_help)
  if is_close != (learner.answer.level is some(:with_help)) { return is_close }
  theirs = shared_days(earlier, learner.person_id, teacher.person_id)
  if @shared_days != theirs { return @shared_days > theirs }
  combined_workload(workload, @learner, @teacher) <= combined_workload(workload, learner, teacher)
}

// It's the best pair that fits, or if none does, the first reason that applies.
pub spec fn Plan.is_right(
  self,
  days: [WorkingDay],
  gap: Run,
  ratings: [Rating],
  learning: [Text],
  workload: Workload,
) -> Bool {
  has_learner = any it in ratings { may_learn(it, learning) and is_free(days, gap, it.person_id) }
  has_teacher = any it in ratings { it.answer.level is some(:teach) }
  match self {
    :no_free_learner => not has_learner
    :no_teacher => has_learner and not has_teacher
    :no_shared_day => has_learner and has_teacher and every a in ratings {
      every b in ratings { not fits(days, gap, learning, a, b) }
    }
    :suggested(it) => ratings.has(it.learner)
      and ratings.has(it.teacher)
      and fits(days, gap, learning, it.learner, it.teacher)
      and it.shared_days
        == shared_days(days[..gap.start], it.learner.person_id, it.teacher.person_id)
      and every a in ratings {
        every b in ratings {
          if fits(days, gap, learning, a, b) { it.is_as_good_as(a, b, days[..gap.start], workload) }
        }
      }
  }
}
