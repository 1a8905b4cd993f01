// The steps from what's worked out once for a duty to what handover_spec.stet asks of a gap's plan.
part of handover

spec fn count_shared(a: [Bool], b: [Bool], until: Int) -> Int {
  range_list(0, until).count(i => not a[i] and not b[i])
}

pub proof fn counts_agree(days: [WorkingDay], a: Str, b: Str, until: Int) {
  require 0 <= until <= days.size
  claim every i in 0..=until {
    count_shared(days.map(it => it.on_leave.has(a)), days.map(it => it.on_leave.has(b)), i)
      == shared_days(days[..i], a, b)
  }

  if until > 0 { counts_agree(days, a, b, until - 1) }
}

pub spec fn Timing.is_of(self, days: [WorkingDay], learner_id: Str, teacher_id: Str) -> Bool {
  @is_learner_off == days.map(it => it.on_leave.has(learner_id))
    and @shared_before.size == days.size
    and every i, it in @shared_before { it == shared_days(days[..i], learner_id, teacher_id) }
}

spec fn Candidate.is_of(self, days: [WorkingDay], workload: Workload) -> Bool {
  @is_off == days.map(it => it.on_leave.has(@rating.person_id))
    and @pairings == workload.of(@rating.person_id)
}

spec fn Pair.joins(self, learner: Candidate, teacher: Candidate) -> Bool {
  @learner == learner.rating
    and @teacher == teacher.rating
    and @pairings == learner.pairings + teacher.pairings
    and @timing.is_learner_off == learner.is_off
    and @timing.shared_before.size == learner.is_off.size
    and every i, it in @timing.shared_before {
      it == count_shared(learner.is_off, teacher.is_off, i)
    }
}

proof fn pairs_are_right(
  learners: [Candidate],
  teachers: [Candidate],
  pairs: [Pair],
  days: [WorkingDay],
  workload: Workload,
) {
  require every it in learners { it.is_of(days, workload) }
  require every it in teachers { it.is_of(days, workload) }
  require every it in pairs {
    any a in learners {
      any b in teachers { it.joins(a, b) }
    }
  }

  claim every it in pairs {
    it.timing.is_of(days, it.learner.person_id, it.teacher.person_id)
      and it.pairings == combined_workload(workload, it.learner, it.teacher)
  }

  prove every it in pairs {
    it.timing.is_of(days, it.learner.person_id, it.teacher.person_id)
  } by {
    counts_agree(days, it.learner.person_id, it.teacher.person_id, days.size)
  }
}

pub spec fn Choices.are_for(
  self,
  days: [WorkingDay],
  ratings: [Rating],
  learning: [Text],
  workload: Workload,
) -> Bool {
  opaque

  identical(@learners.map(it => it.rating), ratings.filter(it => may_learn(it, learning)))
    and every it in @learners {
      it.is_off == days.map(day => day.on_leave.has(it.rating.person_id))
    }
    and @teachers.is_empty() == not ratings.any(it => it.answer.level is some(:teach))
    and every it in @pairs {
      ratings.has(it.learner)
        and may_learn(it.learner, learning)
        and ratings.has(it.teacher)
        and it.teacher.answer.level is some(:teach)
        and it.timing.is_of(days, it.learner.person_id, it.teacher.person_id)
        and it.pairings == combined_workload(workload, it.learner, it.teacher)
    }
    and every a in ratings {
      every b in ratings {
        if may_learn(a, learning) and b.answer.level is some(:teach) {
          @pairs.any(it => it.learner == a and it.teacher == b)
        }
      }
    }
}

pub spec fn Choices.lead_to(self, plan: Plan, gap: Run) -> Bool {
  has_learner = @learners.any(it => works_through(it.is_off, gap))
  match plan {
    :no_free_learner => not has_learner
    :no_teacher => has_learner and @teachers.is_empty()
    :no_shared_day => has_learner
      and not @teachers.is_empty()
      and every it in @pairs { not it.timing.is_in_time(gap) }
    :suggested(chosen) => any best in @pairs {
      best.learner == chosen.learner
        and best.teacher == chosen.teacher
        and best.timing.shared_before[gap.start] == chosen.shared_days
        and best.timing.is_in_time(gap)
        and every it in @pairs { best.rank(gap) <= it.rank(gap) }
    }
  }
}

pub proof fn plan_is_right(
  choices: Choices,
  plan: Plan,
  days: [WorkingDay],
  gap: Run,
  ratings: [Rating],
  learning: [Text],
  workload: Workload,
) {
  require choices.are_for(days, ratings, learning, workload),
    gap.end <= days.size,
    choices.lead_to(plan, gap)
  claim plan.is_right(days, gap, ratings, learning, workload)

  prove every it in choices.learners {
    works_through(it.is_off, gap) == is_free(days, gap, it.rating.person_id)
  }

  prove every it in choices.pairs {
    it.timing.is_in_time(gap) == are_in_time(days, gap, it.learner.person_id, it.teacher.person_id)
  }
}
