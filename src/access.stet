// Who may see and do what. Queries and mutations get their rows from these functions, and don't
// test the user themselves. An export that's only for leads says so by taking `Staff`.
import calls
import extra/text_order
import server/backend { User }
import ../share/answer { Answer }
import ../share/stage { Stage }
import ./cover { Rating }
import ./roles { Role }
import ./state { DutyDetails, Pairing, State }

pub fn is_lead(user: User) -> Bool { user.role >= Role.lead.rank() }

// ## People

pub data Teammate { key id: Text, name: Text }

// Everyone whose account isn't disabled, in the order of their names.
pub fn team(db: State) -> List<Teammate> {
  var found = db.names.all().map(row => Teammate { id: row.key(), name: row.value() })
  found.retain(it => not db.departures.has(it.id))
  text_order.sort_by(edit found, it => it.name)
  found
}

pub fn teammate(db: State, id: Str) -> Teammate {
  name = db.names.get(id) else fail calls.not_found("There's no such person in the team.")
  if db.departures.has(id) { fail calls.invalid("{name} has left the team.") }
  Teammate { id, name }
}

// ## Duties
// Everyone in the team may see every duty.

pub data Duty { key id: Text, details: DutyDetails }

// Returns the current duties, or else the retired ones, in the order of their names.
pub fn duties(db: State, is_retired: Bool = false) -> List<Duty> {
  var found = List<Duty>()
  for row in db.duties.all() {
    saved = row.value()
    if saved.is_retired == is_retired { found.push(Duty { id: row.key(), details: saved.details }) }
  }

  text_order.sort_by(edit found, it => it.details.name)
  found
}

// Returns a current duty. Nothing can be done with a retired one, except to bring it back.
pub fn duty(db: State, id: Str) -> Duty {
  saved = db.duties.get(id) else fail calls.not_found("There's no such duty.")
  if saved.is_retired {
    fail calls.not_found("“{saved.details.name}” has been retired.")
  }

  Duty { id, details: saved.details }
}

// ## Answers

// Returns as much of a person's answer as `user` may see. Another member only learns whether they
// can do the duty alone or teach it, and anything less looks like no answer at all.
pub fn answer_of(db: State, user: User, duty_id: Str, person_id: Str) -> Answer {
  claim if user.role < Role.lead.rank() and user.id != person_id {
    not result.wants_to_learn and result.level is none | some(:alone | :teach)
  }

  // What isn't hidden is what the person saved.
  spec saved = db.saved_answer(duty_id, person_id)
  claim if user.role >= Role.lead.rank() or user.id == person_id { result == saved }
  claim if saved.level is some(:alone | :teach) { result.level == saved.level }

  // Nobody is shown with a rating that they didn't give.
  claim result.level is none or result.level == saved.level

  whole = db.whole_answer(duty_id, person_id)
  if is_lead(user) or user.id == person_id { return whole }
  if whole.can_cover() { Answer { level: whole.level } } else { Answer {} }
}

// Each teammate's answer for a duty, as far as `user` may see it.
pub fn ratings(db: State, user: User, teammates: [Teammate], duty_id: Str) -> List<Rating> {
  teammates.map(it => Rating {
    person_id: it.id,
    name: it.name,
    answer: answer_of(db, user, duty_id, it.id),
  })
}

// ## Pairings

pub data ShownPairing { learner_id: Text, pairing: Pairing, stage: Stage }

// A pairing gives away a wish to learn, so a member sees only their own, and only while it's under
// way.
pub spec fn may_see_pairing(db: State, user: User, duty_id: Str, learner_id: Str) -> Bool {
  pairing = db.saved_pairing(duty_id, learner_id) else return false
  user.role >= Role.lead.rank()
    or (db.is_under_way(duty_id, learner_id)
      and (user.id == learner_id or user.id == pairing.teacher_id))
}

pub spec fn ShownPairing.is_as_saved(self, db: State, duty_id: Str) -> Bool {
  db.saved_pairing(duty_id, @learner_id) == some(@pairing)
    and (@stage is :under_way) == db.is_under_way(duty_id, @learner_id)
}

pub fn pairing_of(db: State, user: User, duty_id: Str, learner_id: Str) -> ShownPairing? {
  claim if user.role < Role.lead.rank() and result is some(shown) {
    shown.stage is :under_way and (user.id == learner_id or user.id == shown.pairing.teacher_id)
  }

  claim (result is not none) == may_see_pairing(db, user, duty_id, learner_id)
  claim if result is some(shown) {
    shown.learner_id == learner_id and shown.is_as_saved(db, duty_id)
  }

  pairing = try db.pairing(duty_id, learner_id)
  current = stage_of(db, duty_id, learner_id, pairing.teacher_id)
  is_own = user.id == learner_id or user.id == pairing.teacher_id
  if not is_lead(user) and not (is_own and current is :under_way) { return none }
  ShownPairing { learner_id, pairing, stage: current }
}

// Those of a duty's pairings that `user` may see.
pub fn pairings_of(db: State, user: User, duty_id: Str) -> List<ShownPairing> {
  claim every it in result {
    may_see_pairing(db, user, duty_id, it.learner_id) and it.is_as_saved(db, duty_id)
  }

  claim every id: Text {
    if may_see_pairing(db, user, duty_id, id) { result.any(it => it.learner_id == id) }
  }

  claim result.all_distinct(it => it.learner_id)

  db.paired_learners(duty_id).filter_map(id => pairing_of(db, user, duty_id, id))
}

fn stage_of(db: State, duty_id: Str, learner_id: Str, teacher_id: Str) -> Stage {
  (learner, teacher) = (db.whole_answer(duty_id, learner_id), db.whole_answer(duty_id, teacher_id))
  if db.departures.has(learner_id) { return :learner_stopped }
  if learner.can_cover() { return :learned }
  if not learner.wants_to_learn { return :learner_stopped }
  if teacher.can_teach() and not db.departures.has(teacher_id) {
    :under_way
  } else {
    :needs_teacher
  }
}
