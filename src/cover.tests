import ./helpers/ratings { rated }

fn one_of_each() -> List<Rating> {
  [
    rated("ann", :teach),
    rated("bo", :alone),
    rated("cy", :with_help),
    rated("di", :unfamiliar, wants_to_learn: true),
    rated("ed", none, wants_to_learn: true),
  ]
}

fn names(ratings: [Rating]) -> Text { ratings.map(it => it.name).join(" ") }

test "cover is just those who are present, and can do it alone or teach it" {
  expect names(covering(one_of_each(), [])) == "ann bo"
  expect names(covering(one_of_each(), ["ann", "cy"])) == "bo"
  expect names(covering(one_of_each(), ["bo", "a stranger", "bo"])) == "ann"
  expect covering(one_of_each(), ["bo", "ann"]).is_empty() and covering([], []).is_empty()
}

test "the closest are those who are present, and can do it with help" {
  expect names(closest(one_of_each(), [])) == "cy"
  expect closest(one_of_each(), ["cy"]).is_empty()
}

fn statuses(needed: Int) -> List<Status> { [0, 1, 2, 3].map(count => status_of(count, needed)) }

expect statuses(1) == [Status.uncovered, :one_person, :spare, :spare]
expect statuses(2) == [Status.uncovered, :short, :just_enough, :spare]
expect statuses(3) == [Status.uncovered, :short, :short, :just_enough]

expect people_wanted(0, 1) == 2 and people_wanted(1, 4) == 3 and people_wanted(3, 2) == 0
