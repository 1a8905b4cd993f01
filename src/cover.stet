// Who counts as cover for a duty, and whether that's enough. These are pure functions, and `away`
// is always the ids of the people who are absent.
import ../share/answer { Answer, Level }
import ../share/status { Status }

// One person's answer for one duty.
pub data Rating { key person_id: Text, name: Text, answer: Answer }

pub fn covering(ratings: [Rating], away: [Text]) -> List<Rating> {
  claim result == ratings.filter(it => {
    not away.has(it.person_id)
      and (it.answer.level == some(Level.alone) or it.answer.level == some(Level.teach))
  })

  // Nobody is counted twice.
  claim if ratings.all_distinct(it => it.person_id) { result.all_distinct(it => it.person_id) }

  // A lead is never told to rely on someone who is away, or who hasn't answered.
  claim every it in result { not away.has(it.person_id) and it.answer.level is not none }

  ratings.filter(it => not away.has(it.person_id) and it.answer.can_cover())
}

// Those who are present and one step from covering the duty, whether or not they want to.
pub fn closest(ratings: [Rating], away: [Text]) -> List<Rating> {
  ratings.filter(it => not away.has(it.person_id) and it.answer.level is some(:with_help))
}

pub fn status_of(count: Size, needed: Int) -> Status {
  claim (result is :uncovered) == (count == 0)
  claim (result is :short) == (0 < count < needed)
  claim (result is :one_person) == (count == 1 and needed <= 1)
  claim result.is_weak == (count < needed or count <= 1)

  // A duty that's called well covered still has enough people after any one absence.
  claim (result is :spare) == (count - 1 >= max(needed, 1))

  match count {
    0 => :uncovered
    _ if count < needed => :short
    1 => :one_person
    _ if count == needed => :just_enough
    else => :spare
  }
}

// How many more capable people it would take for a duty not to be a weak spot.
pub fn people_wanted(count: Size, needed: Int) -> Int {
  claim (result > 0) == status_of(count, needed).is_weak

  max(max(needed, 2) - count, 0)
}
