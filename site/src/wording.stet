// Phrases that several screens use.
import ../../src/state { DutyDetails }

pub fn requirement(details: DutyDetails) -> Text {
  "{details.cadence.label} · needs {details.needed.with_noun("person", "people")}"
}
