// The lead's report on the team's weak spots.
import server/backend { Staff, User }
import ./access
import ./access { Duty, Teammate }
import ./cover { Rating }
import ./duties { DutyCover }
import ./state { State }
import ./suggest { Suggestion, Workload }

// Only a weak spot has a suggestion.
pub data Finding { cover: DutyCover, closest: List<Rating>, suggestion: Suggestion? }

// `sole_duties` names the duties that nobody else covers.
pub data Standing { key id: Text, name: Text, sole_duties: List<Text>, unrated: Int }

// The most urgent findings come first.
pub data Report { findings: List<Finding>, people: List<Standing> }

data Assessed { cover: DutyCover, ratings: List<Rating> }

export query current(lead: Staff, db: State) -> Report {
  (user, team) = (User.of_staff(lead), access.team(db))
  var assessed =
    access.duties(db).map(duty => Assessed(duty, access.ratings(db, user, team, duty.id)))
  assessed.sort_by(it => (Int(it.cover.status), Int(it.cover.duty.details.cadence)))
  Report { findings: findings(assessed), people: team.map(person => standing(person, assessed)) }
}

fn Assessed.new(duty: Duty, take ratings: List<Rating>) -> Assessed {
  Assessed { cover: DutyCover(duty, ratings), ratings }
}

// Each suggestion adds to its people's workload, so that the next one goes to someone else if it
// can.
fn findings(assessed: [Assessed]) -> List<Finding> {
  var found = List<Finding>(), workload = Workload()
  for duty in assessed {
    suggestion = if duty.cover.status.is_weak {
      some(suggest.pair(duty.ratings, [], workload))
    } else {
      none
    }

    if suggestion?.learner is some(learner) { workload.get_or_insert(learner.person_id, 0) += 1 }
    if suggestion?.teacher is some(teacher) { workload.get_or_insert(teacher.person_id, 0) += 1 }
    found.push(Finding { cover: duty.cover, closest: cover.closest(duty.ratings, []), suggestion })
  }

  found
}

fn standing(person: Teammate, assessed: [Assessed]) -> Standing {
  sole = assessed.filter(it => it.cover.covering is [only] and only.person_id == person.id)
  unrated = assessed.count(
    duty => duty.ratings.any(it => it.person_id == person.id and it.answer.level is none)
  )
  Standing {
    id: person.id,
    name: person.name,
    sole_duties: sole.map(it => it.cover.duty.details.name),
    unrated,
  }
}
