// When leave leaves a duty with too few people. These are pure functions. `days` is always the
// working days from today on, in order, and `able` is those who could cover the duty.
import ./cover { Rating }
import ./workdays { WorkingDay }

// It stands for `days[start..end]`.
pub data Run { start: Size, end: Size } where start < end

pub spec fn is_short(day: WorkingDay, able: [Rating], needed: Int) -> Bool {
  able.any(it => day.on_leave.has(it.person_id))
    and able.count(it => not day.on_leave.has(it.person_id)) < needed
}

pub spec fn miss_the_same(a: WorkingDay, b: WorkingDay, able: [Rating]) -> Bool {
  every it in able { a.on_leave.has(it.person_id) == b.on_leave.has(it.person_id) }
}

// The same people are missed on each of its days, and not on the day before or the day after.
pub spec fn Run.is_gap(self, days: [WorkingDay], able: [Rating], needed: Int) -> Bool {
  @end <= days.size
    and every i in @start..@end {
      is_short(days[i], able, needed) and miss_the_same(days[@start], days[i], able)
    }
    and (@start == 0 or not miss_the_same(days[@start], days[@start - 1], able))
    and (@end == days.size or not miss_the_same(days[@start], days[@end], able))
}

pub fn find(days: [WorkingDay], able: [Rating], needed: Int) -> List<Run> {
  claim every it in result { it.is_gap(days, able, needed) }
  claim result.all_distinct(it => it.start)

  // A lead is never left unwarned of a day on which leave makes the duty short.
  claim every i, day in days {
    if is_short(day, able, needed) { result.any(it => it.start <= i < it.end) }
  }

  absences = days.map(day => able.map(it => day.on_leave.has(it.person_id)))
  prove every i, a in days {
    every j, b in days { (absences[i] == absences[j]) == miss_the_same(a, b, able) }
  }

  prove every i, day in days {
    absences[i].count(is_absent => is_absent)
        == able.size - able.count(it => not day.on_leave.has(it.person_id))
      and (absences[i].count(is_absent => is_absent) > 0)
        == able.any(it => day.on_leave.has(it.person_id))
  }

  equal_runs(absences).filter(run => {
    missing = absences[run.start].count(is_absent => is_absent)
    missing > 0 and able.size - missing < needed
  })
}

spec fn are_runs_until(runs: [Run], absences: [List<Bool>], until: Int) -> Bool {
  runs.all_distinct(it => it.start)
    and every i in 0..until { runs.any(it => it.start <= i < it.end) }
    and every it in runs {
      it.end <= until
        and every i in it.start..it.end { absences[i] == absences[it.start] }
        and (it.start == 0 or absences[it.start - 1] != absences[it.start])
        and (it.end == absences.size or absences[it.end] != absences[it.start])
    }
}

// Cuts the days wherever the absences change.
fn equal_runs(absences: [List<Bool>]) -> List<Run> {
  claim are_runs_until(result, absences, absences.size)

  var runs = List<Run>(), start: Size = 0
  for i in 0..absences.size {
    invariant start <= i and are_runs_until(runs, absences, start)
    invariant every j in start..=i { j == absences.size or absences[j] == absences[start] }
    invariant if i == absences.size {
      start == i
    } else {
      start == 0 or absences[start - 1] != absences[start]
    }

    end = i + 1
    if end == absences.size or absences[end] != absences[i] {
      runs.push(Run { start, end })
      start = end
    }
  }

  runs
}
