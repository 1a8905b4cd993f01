// When leave leaves a duty with too few people. These are pure functions. `days` is always the
// working days from today on, in order, and `able` is those who could cover the duty.
import time { Date }
import ./cover { Rating }

// `on_leave` has people's ids.
pub data WorkingDay { date: Date, on_leave: Set<Text> }

// It stands for `days[start..end]`.
pub data Run { start: Size, end: Size } where start < end

pub fn find(days: [WorkingDay], able: [Rating], needed: Int) -> List<Run> {
  absences = days.map(day => able.map(it => day.on_leave.has(it.person_id)))
  equal_runs(absences).filter(run => {
    missing = absences[run.start].count(is_absent => is_absent)
    missing > 0 and able.size - missing < needed
  })
}

// Cuts the days wherever the absences change.
fn equal_runs(absences: [List<Bool>]) -> List<Run> {
  var runs = List<Run>(), start: Size = 0
  for i in 0..absences.size {
    end = i + 1
    if end == absences.size or absences[end] != absences[i] {
      runs.push(Run { start, end })
      start = end
    }
  }

  runs
}
