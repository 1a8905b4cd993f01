// Who could learn a duty before one of its gaps, and from whom. These are pure functions. `days` is
// always the working days from today on, in order.
part handover_spec
part proofs/handover

import ./cover { Rating }
import ./gaps { Run }
import ./workdays { WorkingDay }
import ./workload { Workload }

// When a learner and a teacher are at work. It's worked out once for all of a duty's gaps.
// `shared_before[i]` is how many days they share before `days[i]`.
pub data Timing { is_learner_off: List<Bool>, shared_before: List<Int> }

pub fn Timing.new(is_learner_off: [Bool], is_teacher_off: [Bool]) -> Timing {
  require is_learner_off.size == is_teacher_off.size
  claim result.is_learner_off == is_learner_off and result.shared_before.size == is_learner_off.size
  claim every i, it in result.shared_before {
    it == count_shared(is_learner_off, is_teacher_off, i)
  }

  var shared_before = List<Int>(), shared = 0
  for i in 0..is_learner_off.size {
    invariant shared_before.size == i and shared == count_shared(is_learner_off, is_teacher_off, i)
    invariant every j, it in shared_before { it == count_shared(is_learner_off, is_teacher_off, j) }

    shared_before.push(shared)
    if not is_learner_off[i] and not is_teacher_off[i] { shared += 1 }
  }

  Timing { is_learner_off, shared_before }
}

pub fn Timing.is_in_time(self, gap: Run) -> Bool {
  @shared_before[gap.start] > 0 and works_through(@is_learner_off, gap)
}

// Says for each day whether this person is on leave.
pub fn days_off(days: [WorkingDay], id: Str) -> List<Bool> { days.map(it => it.on_leave.has(id)) }

fn works_through(is_off: [Bool], gap: Run) -> Bool { not is_off[gap.start..gap.end].has(true) }

pub data Handover { learner: Rating, teacher: Rating, shared_days: Int }
pub type Plan = suggested(Handover) | no_free_learner | no_teacher | no_shared_day

data Candidate { rating: Rating, is_off: List<Bool>, pairings: Int }
data Pair { learner: Rating, teacher: Rating, timing: Timing, pairings: Int }

// Those who could be paired for a duty. `pairs` goes by the learner's name, and then the teacher's.
pub type Choices { learners: List<Candidate>, teachers: List<Candidate>, pairs: List<Pair> }

// `ratings` is in the order of names, and `learning` has the ids of those who are paired already.
pub fn Choices.new(
  days: [WorkingDay],
  ratings: [Rating],
  learning: [Text],
  workload: Workload,
) -> Choices {
  claim result.are_for(days, ratings, learning, workload)

  learners = ratings
    .filter(it => it.answer.is_willing_learner() and not learning.has(it.person_id))
    .map(it => Candidate(days, it, workload))
  teachers = ratings.filter(it => it.answer.can_teach()).map(it => Candidate(days, it, workload))
  pairs = learners.flat_map(learner => teachers.map(teacher => Pair(learner, teacher)))
  prove every a in learners {
    every b in teachers {
      pairs.any(it => it.learner == a.rating and it.teacher == b.rating)
    }
  }

  prove every it in ratings {
    (not may_learn(it, learning) or learners.any(a => a.rating == it))
      and (not it.answer.can_teach() or teachers.any(b => b.rating == it))
  }

  proof pairs_are_right(learners, teachers, pairs, days, workload)
  Choices { learners, teachers, pairs }
}

fn Candidate.new(days: [WorkingDay], rating: Rating, workload: Workload) -> Candidate {
  Candidate {
    rating,
    is_off: days_off(days, rating.person_id),
    pairings: workload.of(rating.person_id),
  }
}

fn Pair.new(learner: Candidate, teacher: Candidate) -> Pair {
  claim result.joins(learner, teacher)

  Pair {
    learner: learner.rating,
    teacher: teacher.rating,
    timing: Timing(learner.is_off, teacher.is_off),
    pairings: learner.pairings + teacher.pairings,
  }
}

pub fn Choices.plan(self, gap: Run) -> Plan {
  claim @lead_to(result, gap)

  if not @learners.any(it => works_through(it.is_off, gap)) { return :no_free_learner }
  if @teachers.is_empty() { return :no_teacher }
  match @pairs.min_by(it => it.rank(gap)) {
    some(best) if best.timing.is_in_time(gap) => :suggested(Handover {
      learner: best.learner,
      teacher: best.teacher,
      shared_days: best.timing.shared_before[gap.start],
    })
    else => :no_shared_day
  }
}

// The lowest is preferred.
fn Pair.rank(self, gap: Run) -> (Bool, Bool, Int, Int) {
  (
    not @timing.is_in_time(gap),
    @learner.answer.level is not some(:with_help),
    -@timing.shared_before[gap.start],
    @pairings,
  )
}
