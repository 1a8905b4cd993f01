// How a pairing is going. It isn't saved, but follows from whether it has been finished, and from
// what its two people say now.
pub table Stage   | label: Str            | tone: Literal {
  needs_teacher   | "Needs a new teacher" | "warning"
  learner_stopped | "Learner has stopped" | "warning"
  needs_refresher | "Needs a refresher"   | "warning"
  under_way       | "Under way"           | "primary"
  learned         | "Learned"             | "success"
}
