// Ratings for the tests of pure functions, in which a person's id is their name.
import /share/answer { Answer, Level }
import ../cover { Rating }

pub fn rated(name: Str, level: Level?, wants_to_learn: Bool = false) -> Rating {
  Rating { person_id: name, name, answer: Answer { level, wants_to_learn } }
}
