// How busy each person is with training. Cover and Outlook use it to share the work among equals.
import ./training { Training }

// How many pairings each person is part of, by id.
pub type Workload { counts: Map<Text, Int> = Map() }

pub fn Workload.new(trainings: [Training]) -> Workload {
  claim every id: Text {
    result.of(id)
      == trainings.count(it => it.learner.id == id) + trainings.count(it => it.teacher.id == id)
  }

  var workload = Workload {}
  for it in trainings {
    workload.add(it.learner.id)
    workload.add(it.teacher.id)
  }

  workload
}

pub fn Workload.of(self, person_id: Str) -> Int { @counts.get(person_id) else 0 }

// Counts one more pairing for this person.
pub fn Workload.add(edit self, person_id: Str) {
  claim every id: Text {
    @of(id) == (old self).of(id) + (if id == person_id { 1 } else { 0 })
  }

  @counts.get_or_insert(person_id, 0) += 1
}
