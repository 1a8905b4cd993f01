import ./helpers/ratings { rated }

// Everyone in `busy` is part of one pairing already.
fn suggested(ratings: [Rating], away: [Text] = [], busy: [Text] = []) -> Text {
  var workload = Workload([])
  for id in busy { workload.add(id) }
  found = pair(ratings, away, workload)
  "{found.learner?.name else "nobody"} from {found.teacher?.name else "nobody"}"
}

fn keen(name: Str, level: Level?) -> Rating { rated(name, level, wants_to_learn: true) }

test "someone who hasn't asked is never the learner, however close they are" {
  expect suggested([rated("ann", :teach), rated("bo", :with_help)]) == "nobody from ann"
  expect suggested([rated("bo", :with_help), keen("cy", none)]) == "cy from nobody"
}

test "someone who can do it alone is neither a learner nor a teacher" {
  expect suggested([keen("ann", :alone)]) == "nobody from nobody"
}

test "the closest learner comes first, even if they're busier" {
  ratings = [keen("ann", :unfamiliar), keen("bo", :with_help)]
  expect suggested(ratings, busy: ["bo"]) == "bo from nobody"
}

test "of equals, the one who is present and least busy is chosen, and else the first" {
  ratings = [rated("ann", :teach), rated("bo", :teach), keen("cy", none), keen("di", :unfamiliar)]
  expect suggested(ratings) == "cy from ann"
  expect suggested(ratings, busy: ["ann", "cy"]) == "di from bo"
  expect suggested(ratings, away: ["ann", "cy"], busy: ["bo", "di"]) == "di from bo"
  expect suggested(ratings, away: ["ann", "bo", "cy", "di"]) == "nobody from nobody"
}

expect suggested([]) == "nobody from nobody"
