// A person's own ratings, and the duties that they'd like to learn. No export here takes a person's
// id, so each can only act for whoever calls it.
import calls
import server/backend { Tx, User }
import ../share/answer { Answer, Level }
import ./access
import ./duties { DutyCover }
import ./state { State }

// It comes with the duty's cover, so that people can see where learning would help most.
pub data Skill { cover: DutyCover, answer: Answer }

export query mine(user: User, db: State) -> List<Skill> {
  claim succeeds and duties.are_the_covers(result.map(it => it.cover), db, [])
  claim succeeds and every it in result { it.answer == db.saved_answer(it.cover.duty.id, user.id) }

  duties.covers(db, user)
    .map(cover => Skill { answer: access.answer_of(db, user, cover.duty.id, user.id), cover })
}

// A `level` of none takes the rating back.
export mutation rate(user: User, edit db: State, edit tx: Tx, duty_id: Text, level: Level?) {
  claim succeeds == (old db).is_current_duty(duty_id)
  claim if succeeds {
    db.saved_answer(duty_id, user.id) == Answer { ..(old db).saved_answer(duty_id, user.id), level }
  }

  claim every other: Text {
    if other != duty_id {
      db.saved_answer(other, user.id) == (old db).saved_answer(other, user.id)
    }
  }

  claim if succeeds {
    db.has_finished(duty_id, user.id)
      == ((old db).has_finished(duty_id, user.id)
        or ((old db).saved_pairing(duty_id, user.id) is not none
          and level is some(:alone | :teach)))
  }

  // Someone who has learned a duty can't put themselves back in training for it.
  claim if (old db).saved_answer(duty_id, user.id).level is some(:alone | :teach) {
    not db.is_under_way(duty_id, user.id)
  }

  saved = own_answer(db, user, duty_id)
  save_own_answer(edit db, user, tx, duty_id, Answer { ..saved, level })
}

export mutation ask_to_learn(
  user: User,
  edit db: State,
  edit tx: Tx,
  duty_id: Text,
  wants_to_learn: Bool,
) {
  spec earlier = (old db).saved_answer(duty_id, user.id)
  claim succeeds
    == ((old db).is_current_duty(duty_id)
      and not (wants_to_learn and earlier.level is some(:alone | :teach)))
  claim if succeeds {
    db.saved_answer(duty_id, user.id) == Answer { ..earlier, wants_to_learn }
  }

  claim every other: Text {
    if other != duty_id {
      db.saved_answer(other, user.id) == (old db).saved_answer(other, user.id)
    }
  }

  claim db.has_finished(duty_id, user.id) == (old db).has_finished(duty_id, user.id)

  saved = own_answer(db, user, duty_id)
  if wants_to_learn and saved.can_cover() {
    fail calls.invalid("You've said that you can already do this one alone.")
  }

  save_own_answer(edit db, user, tx, duty_id, Answer { ..saved, wants_to_learn })
}

fn own_answer(db: State, user: User, duty_id: Str) -> Answer {
  access.answer_of(db, user, access.duty(db, duty_id).id, user.id)
}

fn save_own_answer(edit db: State, user: User, tx: Tx, duty_id: Str, given: Answer) {
  require tx.user_id == user.id  // The server sees to this, but a proof doesn't know that.

  if given.can_cover() or access.answer_of(db, user, duty_id, user.id).can_cover() {
    db.finish_any_pairing(duty_id, user.id)
  }

  db.save_answer(duty_id, user.id, given)
}
