// What a person says about one duty. The server and the page both go by these definitions.
import json { Json }

pub table Level | label: Str       | short_label: Str {
  unfamiliar    | "Unfamiliar"     | "Unfamiliar"
  with_help     | "Able with help" | "With help"
  alone         | "Able alone"     | "Alone"
  teach         | "Able to teach"  | "Can teach"
}

// `level` is none until they've rated themselves.
pub data Answer { level: Level? = none, wants_to_learn: Bool = false }

pub Level is Json
pub Answer is Json

pub fn Answer.can_cover(self) -> Bool {
  claim result == (@level == some(Level.alone) or @level == some(Level.teach))

  @level is some(:alone | :teach)
}

pub fn Answer.can_teach(self) -> Bool { @level is some(:teach) }

// A tick is kept once they can cover the duty, so that a slip of the hand can be taken back, but
// it no longer means anything.
pub fn Answer.is_willing_learner(self) -> Bool { @wants_to_learn and not @can_cover() }

pub fn Answer.described(self) -> Text {
  rating = @level?.label else "Not rated"
  if @is_willing_learner() { "{rating} (wants to learn)" } else { rating }
}
