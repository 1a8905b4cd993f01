// How well a duty is covered, from worst to best. A weak spot is a duty that has fewer people than
// it needs, or that rests on one.
pub table Status | label: Str     | tone: Literal | is_weak: Bool {
  uncovered      | "Uncovered"    | "danger"      | true
  short          | "Short-handed" | "danger"      | true
  one_person     | "Rests on one" | "warning"     | true
  just_enough    | "Just enough"  | "neutral"     | false
  spare          | "Well covered" | "success"     | false
}
