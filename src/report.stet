// The lead's report on the team's weak spots, with any set of people away.
import server/backend { Staff, User }
import ./access
import ./access { Duty, Teammate }
import ./cover { Rating }
import ./duties { DutyCover }
import ./state { State }
import ./suggest { Suggestion, Workload }

// `absent` has the answers of those who are away. Only a weak spot has a suggestion.
pub data Finding {
  cover: DutyCover,
  absent: List<Rating>,
  closest: List<Rating>,
  suggestion: Suggestion? = none,
}

// `sole_duties` names the duties that they cover, and nobody else who is present does.
pub data Standing { key id: Text, name: Text, is_away: Bool, sole_duties: List<Text>, unrated: Int }

// The most urgent findings come first.
pub data Report { findings: List<Finding>, people: List<Standing> }

data Assessed { cover: DutyCover, ratings: List<Rating> }

// An id in `away` that isn't a teammate's is ignored, as in a bookmark from before someone left.
export query without(lead: Staff, db: State, away: List<Text>) -> Report {
  (user, team) = (User.of_staff(lead), access.team(db))
  var assessed = access.duties(db).map(duty => {
    ratings = access.ratings(db, user, team, duty.id)
    Assessed { cover: DutyCover(duty, ratings, away), ratings }
  })

  assessed.sort_by(it => (Int(it.cover.status), Int(it.cover.duty.details.cadence)))
  Report {
    findings: findings(assessed, away),
    people: team.map(person => standing(person, assessed, away)),
  }
}

fn findings(assessed: [Assessed], away: [Text]) -> List<Finding> {
  var found = List<Finding>(), workload = Workload()
  for duty in assessed {
    var finding = Finding {
      cover: duty.cover,
      absent: duty.ratings.filter(it => away.has(it.person_id)),
      closest: cover.closest(duty.ratings, away),
    }

    if duty.cover.status.is_weak {
      finding.suggestion = next_suggestion(duty.ratings, away, edit workload)
    }

    found.push(finding)
  }

  found
}

// A suggestion adds to its people's workload, so that the next one goes to someone else if it can.
fn next_suggestion(ratings: [Rating], unavailable: [Text], edit workload: Workload) -> Suggestion {
  suggestion = suggest.pair(ratings, unavailable, workload)
  if suggestion.learner is some(it) { workload.get_or_insert(it.person_id, 0) += 1 }
  if suggestion.teacher is some(it) { workload.get_or_insert(it.person_id, 0) += 1 }
  suggestion
}

fn standing(person: Teammate, assessed: [Assessed], away: [Text]) -> Standing {
  sole = assessed.filter(it => it.cover.covering is [only] and only.person_id == person.id)
  unrated = assessed.count(
    duty => duty.ratings.any(it => it.person_id == person.id and it.answer.level is none)
  )
  Standing {
    id: person.id,
    name: person.name,
    is_away: away.has(person.id),
    sole_duties: sole.map(it => it.cover.duty.details.name),
    unrated,
  }
}
