// The pairings of a learner with a teacher that a lead has agreed to.
import calls { Seen }
import server/backend { Staff, Tx, User }
import ../share/stage { Stage }
import ./access
import ./access { Duty, ShownPairing, Teammate }
import ./account
import ./roles { Role }
import ./state { Pairing, State }

pub data Training {
  duty_id: Text,
  duty_name: Text,
  learner: Teammate,
  teacher: Teammate,
  started_at: Moment,
  stage: Stage,
}

pub spec fn Training.is_as_saved(self, db: State) -> Bool {
  pairing = db.saved_pairing(@duty_id, @learner.id) else return false
  pairing.teacher_id == @teacher.id
    and pairing.started_at == @started_at
    and db.is_at_stage(@duty_id, @learner.id, @stage)
    and has_own_name(@learner, db)
    and has_own_name(@teacher, db)
}

spec fn has_own_name(person: Teammate, db: State) -> Bool {
  name = db.names.row(person.id) else return person.name.is_empty()
  name == person.name
}

// Each of the duty's pairings that's under way is there once, and nothing else is.
pub spec fn are_those_under_way(shown: [Training], db: State, duty_id: Str) -> Bool {
  shown.all_distinct(it => it.learner.id)
    and every it in shown {
      it.duty_id == duty_id and it.stage is :under_way and it.is_as_saved(db)
    }
    and every id: Text {
      if db.is_under_way(duty_id, id) { shown.any(it => it.learner.id == id) }
    }
}

spec fn has_pairing(shown: [Training], duty_id: Str, learner_id: Str) -> Bool {
  shown.any(it => it.duty_id == duty_id and it.learner.id == learner_id)
}

// Each pairing of a current duty that `user` may see is there once, and nothing else is.
spec fn are_those_visible(shown: [Training], db: State, user: User) -> Bool {
  shown.all_distinct(it => (it.duty_id, it.learner.id))
    and every it in shown {
      db.is_current_duty(it.duty_id)
        and it.is_as_saved(db)
        and access.may_see_pairing(db, user, it.duty_id, it.learner.id)
    }
    and every duty_id: Text {
      every id: Text {
        if db.is_current_duty(duty_id) and access.may_see_pairing(db, user, duty_id, id) {
          has_pairing(shown, duty_id, id)
        }
      }
    }
}

fn Training.new(db: State, duty: Duty, shown: ShownPairing) -> Training {
  ShownPairing { learner_id, pairing, stage } = shown
  Training {
    duty_id: duty.id,
    duty_name: duty.details.name,
    learner: Teammate { id: learner_id, name: account.name_of(db, learner_id) },
    teacher: Teammate { id: pairing.teacher_id, name: account.name_of(db, pairing.teacher_id) },
    started_at: pairing.started_at,
    stage,
  }
}

// Returns none if there's no such pairing, or if `user` may not see it.
fn find(db: State, user: User, duty: Duty, learner_id: Str) -> Training? {
  Training(db, duty, try access.pairing_of(db, user, duty.id, learner_id))
}

pub fn for_duty(db: State, user: User, duty: Duty) -> List<Training> {
  claim result.all_distinct(it => it.learner.id)
  claim every it in result {
    it.duty_id == duty.id
      and it.is_as_saved(db)
      and access.may_see_pairing(db, user, duty.id, it.learner.id)
  }

  claim every id: Text {
    if access.may_see_pairing(db, user, duty.id, id) { result.any(it => it.learner.id == id) }
  }

  access.pairings_of(db, user, duty.id).map(shown => Training(db, duty, shown))
}

fn visible_to(db: State, user: User) -> List<Training> {
  claim are_those_visible(result, db, user)

  current = access.duties(db)
  found = current.flat_map(duty => for_duty(db, user, duty))
  proof none_is_repeated(current, duty => for_duty(db, user, duty))
  found
}

proof fn none_is_repeated(duties: [Duty], trainings_of: fn(Duty) -> List<Training>) {
  require duties.all_distinct(it => it.id)
  require every duty in duties {
    trainings_of(duty).all_distinct(it => it.learner.id)
      and trainings_of(duty).all(it => it.duty_id == duty.id)
  }

  claim duties.flat_map(trainings_of).all_distinct(it => (it.duty_id, it.learner.id))

  if duties.size > 0 { none_is_repeated(duties[..duties.size - 1], trainings_of) }
}

pub fn under_way(db: State, user: User) -> List<Training> {
  claim every id: Text {
    if user.role >= Role.lead.rank() and db.is_current_duty(id) {
      are_those_under_way(result.filter(it => it.duty_id == id), db, id)
    }
  }

  visible_to(db, user).filter(it => it.stage is :under_way)
}

export query list(lead: Staff, db: State) -> List<Training> {
  claim succeeds and are_those_visible(result, db, User.of_staff(lead))

  visible_to(db, User.of_staff(lead))
}

pub data OwnTraining { learning: List<Training>, teaching: List<Training> }

export query mine(user: User, db: State) -> OwnTraining {
  claim succeeds and every it in result.learning {
    it.learner.id == user.id and it.stage is :under_way and it.is_as_saved(db)
  }

  claim succeeds and every it in result.teaching {
    it.teacher.id == user.id and it.stage is :under_way and it.is_as_saved(db)
  }

  // None of their own is left out.
  claim succeeds and every duty_id: Text {
    every id: Text {
      if db.is_current_duty(duty_id) and db.is_under_way(duty_id, id) {
        (id != user.id or has_pairing(result.learning, duty_id, id))
          and (db.saved_pairing(duty_id, id)?.teacher_id != user.id
            or has_pairing(result.teaching, duty_id, id))
      }
    }
  }

  current = under_way(db, user)
  OwnTraining {
    learning: current.filter(it => it.learner.id == user.id),
    teaching: current.filter(it => it.teacher.id == user.id),
  }
}

// They're both in the team and suited, and the learner isn't learning it from someone else.
spec fn may_start(db: State, duty_id: Str, learner_id: Str, teacher_id: Str) -> Bool {
  learner = db.saved_answer(duty_id, learner_id)
  db.is_current_duty(duty_id)
    and db.is_present(learner_id, [])
    and db.is_present(teacher_id, [])
    and learner.wants_to_learn
    and learner.level is none | some(:unfamiliar | :with_help)
    and db.saved_answer(duty_id, teacher_id).level is some(:teach)
    and (not db.is_under_way(duty_id, learner_id)
      or db.saved_pairing(duty_id, learner_id)?.teacher_id == teacher_id)
}

spec fn keeps_other_pairings(before: State, after: State, duty_id: Str, learner_id: Str) -> Bool {
  every duty: Text {
    every learner: Text {
      if duty != duty_id or learner != learner_id {
        after.saved_pairing(duty, learner) == before.saved_pairing(duty, learner)
      }
    }
  }
}

// A suggestion may have been on the lead's screen for a while, so this checks both people afresh.
export mutation start(
  lead: Staff,
  edit db: State,
  edit tx: Tx,
  duty_id: Text,
  learner_id: Text,
  teacher_id: Text,
) {
  claim if lead.role >= Role.lead.rank() {
    succeeds == may_start(old db, duty_id, learner_id, teacher_id)
  }

  claim if succeeds {
    db.is_under_way(duty_id, learner_id)
      and db.saved_pairing(duty_id, learner_id)?.teacher_id == teacher_id
  }

  // One that has finished or stopped is replaced, date and all.
  claim if succeeds and not (old db).is_under_way(duty_id, learner_id) {
    db.saved_pairing(duty_id, learner_id) == some(Pairing { teacher_id, started_at: tx.now })
  }

  claim keeps_other_pairings(old db, db, duty_id, learner_id)

  (user, duty) = (User.of_staff(lead), access.duty(db, duty_id))
  (learner, teacher) = (access.teammate(db, learner_id), access.teammate(db, teacher_id))
  if not access.answer_of(db, user, duty_id, learner_id).is_willing_learner() {
    fail calls.invalid("{learner.name} isn't asking to learn this duty.")
  }

  if not access.answer_of(db, user, duty_id, teacher_id).can_teach() {
    fail calls.invalid("{teacher.name} doesn't rate themselves as able to teach this duty.")
  }

  if find(db, user, duty, learner_id) is some(earlier) and earlier.stage is :under_way {
    if earlier.teacher.id == teacher_id { return }
    fail calls.invalid("{learner.name} is already learning this from {earlier.teacher.name}.")
  }

  db.save_pairing(duty_id, learner_id, Pairing { teacher_id, started_at: tx.now })
}

export mutation remove(lead: Staff, edit db: State, seen: Seen<Training>) {
  claim if succeeds and lead.role >= Role.lead.rank() {
    db.saved_pairing(seen.value.duty_id, seen.value.learner.id) is none
  }

  claim keeps_other_pairings(old db, db, seen.value.duty_id, seen.value.learner.id)

  (duty, learner_id) = (access.duty(db, seen.value.duty_id), seen.value.learner.id)
  current = find(db, User.of_staff(lead), duty, learner_id) else return
  seen.check_unchanged(current)
  db.remove_pairing(duty.id, learner_id)
}
