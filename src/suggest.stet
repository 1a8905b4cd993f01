// Who should learn a duty, and from whom. These are pure functions. `unavailable` has the ids of
// the people who mustn't be chosen, such as those who are away.
import ../share/answer { Level }
import ./cover { Rating }
import ./workload { Workload }

pub data Suggestion { learner: Rating?, teacher: Rating? }

pub fn pair(ratings: [Rating], unavailable: [Text], workload: Workload) -> Suggestion {
  claim is_right_learner(result.learner, ratings, unavailable)
  claim is_right_teacher(result.teacher, ratings, unavailable)

  Suggestion {
    learner: best_learner(ratings, unavailable, workload),
    teacher: best_teacher(ratings, unavailable, workload),
  }
}

spec fn may_learn(rating: Rating, unavailable: [Text]) -> Bool {
  rating.answer.wants_to_learn
    and rating.answer.level is none | some(:unfamiliar | :with_help)
    and not unavailable.has(rating.person_id)
}

spec fn may_teach(rating: Rating, unavailable: [Text]) -> Bool {
  rating.answer.level is some(:teach) and not unavailable.has(rating.person_id)
}

spec fn is_closer(a: Level?, b: Level?) -> Bool {
  (a, b) is (some(:with_help), none | some(:unfamiliar))
}

// Somebody is chosen if anyone could be, and nobody who could be is closer.
pub spec fn is_right_learner(choice: Rating?, ratings: [Rating], unavailable: [Text]) -> Bool {
  chosen = choice else return every it in ratings { not may_learn(it, unavailable) }
  ratings.has(chosen) and may_learn(chosen, unavailable) and every other in ratings {
    if may_learn(other, unavailable) { not is_closer(other.answer.level, chosen.answer.level) }
  }
}

pub spec fn is_right_teacher(choice: Rating?, ratings: [Rating], unavailable: [Text]) -> Bool {
  chosen = choice else return every it in ratings { not may_teach(it, unavailable) }
  ratings.has(chosen) and may_teach(chosen, unavailable)
}

fn best_learner(ratings: [Rating], unavailable: [Text], workload: Workload) -> Rating? {
  claim is_right_learner(result, ratings, unavailable)

  willing =
    ratings.filter(it => it.answer.is_willing_learner() and not unavailable.has(it.person_id))
  willing.min_by(it => (steps_to_go(it.answer.level), workload.of(it.person_id)))
}

// An unanswered rating counts for nothing, so it's as far off as an unfamiliar one.
table steps_to_go(level: Level?) -> Int {
  none or some(:unfamiliar)    => 2
  some(:with_help)             => 1
  some(:alone) or some(:teach) => 0
}

fn best_teacher(ratings: [Rating], unavailable: [Text], workload: Workload) -> Rating? {
  claim is_right_teacher(result, ratings, unavailable)

  able = ratings.filter(it => it.answer.can_teach() and not unavailable.has(it.person_id))
  able.min_by(it => workload.of(it.person_id))
}
