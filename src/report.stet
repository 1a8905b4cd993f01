// The lead's report on the team's weak spots, with any set of people away.
part report_spec
part proofs/report

import server/backend { Staff, User }
import ./access
import ./access { Teammate }
import ./cover { Rating }
import ./duties { DutyCover }
import ./roles { Role }
import ./state { State }
import ./suggest { Suggestion }
import ./training { Training }
import ./workload { Workload }

// `absent` has the answers of those who are away. A weak spot has a suggestion, unless enough
// people are already learning it.
pub data Finding {
  cover: DutyCover,
  absent: List<Rating>,
  closest: List<Rating>,
  trainings: List<Training>,
  suggestion: Suggestion?,
}

// `sole_duties` names the duties that they cover, and nobody else who is present does.
pub data Standing { key id: Text, name: Text, is_away: Bool, sole_duties: List<Text>, unrated: Int }

// The most urgent findings come first.
pub data Report { findings: List<Finding>, people: List<Standing> }

data Assessed { cover: DutyCover, ratings: List<Rating> }

// An id in `away` that isn't a teammate's is ignored, as in a bookmark from before someone left.
export query without(lead: Staff, db: State, away: List<Text>) -> Report {
  claim succeeds and result.lists_the_team(db, away)
  claim succeeds and duties.are_the_covers(result.findings.map(it => it.cover), db, away)
  claim succeeds and every it in result.people {
    it.has_right_sole_duties(result.findings.map(finding => finding.cover))
  }

  // `Staff` is always a lead, but a proof doesn't know that.
  claim if succeeds and lead.role >= Role.lead.rank() {
    every it in result.findings { it.has_right_suggestion(db, away) }
  }

  claim if succeeds and lead.role >= Role.lead.rank() {
    every it in result.findings {
      it.has_right_absent(db, away) and it.has_right_closest(db, away)
    }
  }

  (user, team) = (User.of_staff(lead), access.team(db))
  var assessed = access.duties(db).map(duty => {
    ratings = access.ratings(db, user, team, duty.id)
    Assessed { cover: DutyCover(duty, ratings, away), ratings }
  })

  prove every it in assessed { it.is_as_saved(db, away, access.is_lead(user)) }
  prove duties.are_the_covers(assessed.map(it => it.cover), db, away)
  assessed.sort_by(it => (Int(it.cover.status), Int(it.cover.duty.details.cadence)))
  prove every it in assessed { it.is_as_saved(db, away, access.is_lead(user)) }
  prove duties.are_the_covers(assessed.map(it => it.cover), db, away)
  found = findings(assessed, away, training.under_way(db, user))
  prove every i, it in found {
    if access.is_lead(user) { it.has_right_suggestion(db, away) }
  } by {
    suggestion_is_right(db, away, assessed[i], it)
  }

  prove every i, it in found {
    if access.is_lead(user) {
      it.has_right_absent(db, away) and it.has_right_closest(db, away)
    }
  } by {
    people_are_right(db, away, assessed[i], it)
  }

  Report { findings: found, people: team.map(person => standing(person, assessed, away)) }
}

fn findings(assessed: [Assessed], away: [Text], under_way: [Training]) -> List<Finding> {
  claim identical(result.map(it => it.cover), assessed.map(it => it.cover))
  claim every i, it in result {
    identical(it.trainings, under_way.filter(other => other.duty_id == it.cover.duty.id))
      and is_right_suggestion(it.suggestion, assessed[i], away, it.trainings)
  }

  claim every i, it in result { it.picks_people_from(assessed[i].ratings, away) }

  var found = List<Finding>(), workload = Workload(unaffected(under_way, away))
  for duty in assessed {
    trainings = under_way.filter(it => it.duty_id == duty.cover.duty.id)
    found.push(Finding {
      cover: duty.cover,
      absent: duty.ratings.filter(it => away.has(it.person_id)),
      closest: cover.closest(duty.ratings, away),
      suggestion: next_suggestion(duty, away, trainings, edit workload),
      trainings,
    })
  }

  found
}

// A pairing is no help while either of its people is away, and keeps neither of them busy.
fn unaffected(trainings: [Training], away: [Text]) -> List<Training> {
  trainings.filter(it => not away.has(it.learner.id) and not away.has(it.teacher.id))
}

spec fn is_helpful(it: Training, away: [Text]) -> Bool {
  not away.has(it.learner.id) and not away.has(it.teacher.id)
}

// A duty gets a suggestion if it would still be weak once its learners could do it. That has a
// learner and a teacher if there's one who is present, and isn't learning it already.
spec fn is_right_suggestion(
  given: Suggestion?,
  duty: Assessed,
  away: [Text],
  trainings: [Training],
) -> Bool {
  helpful = trainings.filter(it => is_helpful(it, away))
  stays_weak = duty.cover.covering.size + helpful.size < max(duty.cover.duty.details.needed, 2)
  pair = given else return not stays_weak
  unavailable = away + helpful.map(it => it.learner.id)
  stays_weak
    and suggest.is_right_learner(pair.learner, duty.ratings, unavailable)
    and suggest.is_right_teacher(pair.teacher, duty.ratings, unavailable)
}

// A suggestion adds to its people's workload, so that the next one goes to someone else if it can.
fn next_suggestion(
  duty: Assessed,
  away: [Text],
  trainings: [Training],
  edit workload: Workload,
) -> Suggestion? {
  claim is_right_suggestion(result, duty, away, trainings)

  going_on = unaffected(trainings, away)
  wanted = cover.people_wanted(duty.cover.covering.size, duty.cover.duty.details.needed)
  if going_on.size >= wanted { return none }

  suggestion = suggest.pair(duty.ratings, away + going_on.map(it => it.learner.id), workload)
  if suggestion.learner is some(it) { workload.add(it.person_id) }
  if suggestion.teacher is some(it) { workload.add(it.person_id) }
  suggestion
}

fn standing(person: Teammate, assessed: [Assessed], away: [Text]) -> Standing {
  claim result.has_right_sole_duties(assessed.map(it => it.cover))

  sole = assessed.filter(it => it.cover.covering is [only] and only.person_id == person.id)
  unrated = assessed.count(
    duty => duty.ratings.any(it => it.person_id == person.id and it.answer.level is none)
  )
  Standing {
    id: person.id,
    name: person.name,
    is_away: away.has(person.id),
    sole_duties: sole.map(it => it.cover.duty.details.name),
    unrated,
  }
}
