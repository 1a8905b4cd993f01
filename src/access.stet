// Who may see and do what. Queries and mutations get their rows from these functions, and don't
// test the user themselves. An export that's only for leads says so by taking `Staff`.
import calls
import extra/text_order
import server/backend { User }
import ../share/answer { Answer }
import ../share/diary { Booking }
import ../share/stage { Stage }
import ./cover { Rating }
import ./roles { Role }
import ./state { DutyDetails, Pairing, SavedDuty, State }

pub fn is_lead(user: User) -> Bool { user.role >= Role.lead.rank() }

// ## People

pub data Teammate { key id: Text, name: Text }

pub spec fn is_the_team(people: [Teammate], db: State) -> Bool {
  people.all_distinct(it => it.id)
    and every it in people {
      db.is_present(it.id, []) and db.names.row(it.id) is some(name) and name == it.name
    }
    and every id: Text {
      if db.is_present(id, []) { people.any(it => it.id == id) }
    }
}

// Everyone whose account isn't disabled, in the order of their names.
pub fn team(db: State) -> List<Teammate> {
  claim is_the_team(result, db)

  var found = db.names.all().to_list().map(((id, name)) => Teammate { id, name })
  prove found.all_distinct(it => it.id)
  prove every it in found { db.names.row(it.id) is some(name) and name == it.name }
  prove every id: Text {
    if db.is_present(id, []) { found.any(it => it.id == id) }
  }

  found.retain(it => not db.departures.has(it.id))
  prove is_the_team(found, db)
  text_order.sort_by(edit found, it => it.name)
  found
}

pub fn teammate(db: State, id: Str) -> Teammate {
  name = db.names.get(id) else fail calls.not_found("There's no such person in the team.")
  if db.departures.has(id) { fail calls.invalid("{name} has left the team.") }
  Teammate { id, name }
}

// ## Duties
// Everyone in the team may see every duty.

pub data Duty { key id: Text, details: DutyDetails }

// Returns the current duties, or else the retired ones, in the order of their names.
pub fn duties(db: State, is_retired: Bool = false) -> List<Duty> {
  claim result.all_distinct(it => it.id)
  claim every it in result {
    db.duties.row(it.id) == some(SavedDuty { details: it.details, is_retired })
  }

  claim every id: Text {
    if db.duties.row(id)?.is_retired == some(is_retired) { result.any(it => it.id == id) }
  }

  rows = db.duties.all().to_list().filter(((_, saved)) => saved.is_retired == is_retired)
  prove every id: Text {
    if db.duties.row(id)?.is_retired == some(is_retired) { rows.any(it => it.0 == id) }
  }

  var found = rows.map(((id, saved)) => Duty { id, details: saved.details })
  prove found.all_distinct(it => it.id)

  text_order.sort_by(edit found, it => it.details.name)
  found
}

// Returns a current duty. Nothing can be done with a retired one, except to bring it back.
pub fn duty(db: State, id: Str) -> Duty {
  saved = db.duties.get(id) else fail calls.not_found("There's no such duty.")
  if saved.is_retired {
    fail calls.not_found("“{saved.details.name}” has been retired.")
  }

  Duty { id, details: saved.details }
}

// ## Answers

pub spec fn visible_answer(db: State, user: User, duty_id: Str, person_id: Str) -> Answer {
  saved = db.saved_answer(duty_id, person_id)
  if user.role >= Role.lead.rank() or user.id == person_id { return saved }
  Answer {
    level: if saved.level is some(:alone | :teach) { saved.level } else { none },
    wants_to_learn: false,
  }
}

// Returns as much of a person's answer as `user` may see. Another member only learns whether they
// can do the duty alone or teach it, and anything less looks like no answer at all.
pub fn answer_of(db: State, user: User, duty_id: Str, person_id: Str) -> Answer {
  claim if user.role < Role.lead.rank() and user.id != person_id {
    not result.wants_to_learn and result.level is none | some(:alone | :teach)
  }

  // What isn't hidden is what the person saved.
  spec saved = db.saved_answer(duty_id, person_id)
  claim if user.role >= Role.lead.rank() or user.id == person_id { result == saved }
  claim if saved.level is some(:alone | :teach) { result.level == saved.level }

  claim result == visible_answer(db, user, duty_id, person_id)

  // Nobody is shown with a rating that they didn't give.
  claim result.level is none or result.level == saved.level

  whole = db.whole_answer(duty_id, person_id)
  if is_lead(user) or user.id == person_id { return whole }
  if whole.can_cover() { Answer { level: whole.level } } else { Answer {} }
}

// There's one for each teammate, and for nobody else. Even if some of the answers are hidden, they
// show truly who can cover the duty.
pub spec fn are_the_ratings(shown: [Rating], db: State, duty_id: Str, are_whole: Bool) -> Bool {
  shown.all_distinct(it => it.person_id)
    and every id: Text {
      if db.is_present(id, []) { shown.any(it => it.person_id == id) }
    }
    and every it in shown { is_as_saved(it, db, duty_id, are_whole) }
}

pub spec fn is_as_saved(shown: Rating, db: State, duty_id: Str, is_whole: Bool) -> Bool {
  saved = db.saved_answer(duty_id, shown.person_id)
  may_be_hidden = not is_whole and saved.level is not some(:alone | :teach)
  db.is_present(shown.person_id, [])
    and db.names.row(shown.person_id) is some(name)
    and name == shown.name
    and (shown.answer.level == saved.level or (may_be_hidden and shown.answer.level is none))
    and (shown.answer == saved or not is_whole)
}

// Each teammate's answer for a duty, as far as `user` may see it.
pub fn ratings(db: State, user: User, teammates: [Teammate], duty_id: Str) -> List<Rating> {
  proved require is_the_team(teammates, db)
  claim are_the_ratings(result, db, duty_id, user.role >= Role.lead.rank())
  claim result.map(it => it.person_id) == teammates.map(it => it.id)
  claim every it in result { it.answer == visible_answer(db, user, duty_id, it.person_id) }

  teammates.map(it => Rating {
    person_id: it.id,
    name: it.name,
    answer: answer_of(db, user, duty_id, it.id),
  })
}

// ## Pairings

pub data ShownPairing { learner_id: Text, pairing: Pairing, stage: Stage }

// A pairing gives away a wish to learn, so a member sees only their own, and only while it's under
// way.
pub spec fn may_see_pairing(db: State, user: User, duty_id: Str, learner_id: Str) -> Bool {
  pairing = db.saved_pairing(duty_id, learner_id) else return false
  user.role >= Role.lead.rank()
    or (db.is_under_way(duty_id, learner_id)
      and (user.id == learner_id or user.id == pairing.teacher_id))
}

pub spec fn ShownPairing.is_as_saved(self, db: State, duty_id: Str) -> Bool {
  db.saved_pairing(duty_id, @learner_id) == some(@pairing)
    and db.is_at_stage(duty_id, @learner_id, @stage)
}

pub fn pairing_of(db: State, user: User, duty_id: Str, learner_id: Str) -> ShownPairing? {
  claim if user.role < Role.lead.rank() and result is some(shown) {
    shown.stage is :under_way and (user.id == learner_id or user.id == shown.pairing.teacher_id)
  }

  claim (result is not none) == may_see_pairing(db, user, duty_id, learner_id)
  claim if result is some(shown) {
    shown.learner_id == learner_id and shown.is_as_saved(db, duty_id)
  }

  pairing = try db.pairing(duty_id, learner_id)
  current = stage_of(db, duty_id, learner_id, pairing)
  is_own = user.id == learner_id or user.id == pairing.teacher_id
  if not is_lead(user) and not (is_own and current is :under_way) { return none }
  ShownPairing { learner_id, pairing, stage: current }
}

// Those of a duty's pairings that `user` may see.
pub fn pairings_of(db: State, user: User, duty_id: Str) -> List<ShownPairing> {
  claim every it in result {
    may_see_pairing(db, user, duty_id, it.learner_id) and it.is_as_saved(db, duty_id)
  }

  claim every id: Text {
    if may_see_pairing(db, user, duty_id, id) { result.any(it => it.learner_id == id) }
  }

  claim every i in 0..result.size {
    every j in 0..i { result[j].learner_id < result[i].learner_id }
  }

  db.paired_learners(duty_id).filter_map(id => pairing_of(db, user, duty_id, id))
}

fn stage_of(db: State, duty_id: Str, learner_id: Str, pairing: Pairing) -> Stage {
  // A lead is told that someone has learned a duty only on that person's word.
  claim (result is :learned)
    == (db.departures.row(learner_id) is none
      and db.saved_answer(duty_id, learner_id).level is some(:alone | :teach))

  teacher_id = pairing.teacher_id
  (learner, teacher) = (db.whole_answer(duty_id, learner_id), db.whole_answer(duty_id, teacher_id))
  if db.departures.has(learner_id) { return :learner_stopped }
  if learner.can_cover() { return :learned }
  if pairing.is_finished { return :needs_refresher }
  if not learner.wants_to_learn { return :learner_stopped }
  if teacher.can_teach() and not db.departures.has(teacher_id) {
    :under_way
  } else {
    :needs_teacher
  }
}

// ## Leave

pub fn may_manage_leave(user: User, person_id: Str) -> Bool {
  is_lead(user) or user.id == person_id
}

// This looks at no leave, so its refusal can't give any away.
pub fn check_may_manage_leave(db: State, user: User, person_id: Str) {
  if not may_manage_leave(user, person_id) {
    fail calls.forbidden("Only a lead can change someone else's leave.")
  }

  _ = teammate(db, person_id)
}

// To another member, everyone looks as if they had booked nothing.
pub fn leave_of(db: State, user: User, person_id: Str) -> List<Booking> {
  claim if user.role < Role.lead.rank() and user.id != person_id {
    result.is_empty()
  } else {
    db.are_the_bookings(result, person_id)
  }

  if may_manage_leave(user, person_id) { db.bookings(person_id) } else { [] }
}
