// Phrases that several screens use.
import ../../src/cover { Rating }
import ../../src/state { DutyDetails }

pub fn requirement(details: DutyDetails) -> Text {
  "{details.cadence.label} · needs {details.needed.with_noun("person", "people")}"
}

// Gives "Ann", "Ann and Bo" or "Ann, Bo and Cy".
pub fn listed(words: [Text]) -> Text {
  if words.size <= 1 { return words.join("") }
  "{words[..words.size - 1].join(", ")} and {words[words.size - 1]}"
}

expect listed([]) == "" and listed(["Ann"]) == "Ann"
expect listed(["Ann", "Bo", "Cy"]) == "Ann, Bo and Cy"

pub fn names(ratings: [Rating]) -> Text { listed(ratings.map(it => it.name)) }
