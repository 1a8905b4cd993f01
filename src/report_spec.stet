// What the lead's report has to say, given what's saved and who is away. Only claims use this. It
// goes by the tables themselves, and not by the lookups that the report is made from.
part of report

// Each teammate is listed once, and is away only if the lead said so.
spec fn Report.lists_the_team(self, db: State, away: [Text]) -> Bool {
  access.is_the_team(@people.map(it => Teammate { id: it.id, name: it.name }), db)
    and every it in @people { it.is_away == away.has(it.id) }
}

// The duties that rest on someone are those that they cover, and nobody else does.
spec fn Standing.has_right_sole_duties(self, covers: [DutyCover]) -> Bool {
  every name: Text {
    @sole_duties.has(name) == any it in covers {
      it.duty.details.name == name and it.covering.size == 1 and it.covering[0].person_id == @id
    }
  }
}

// The page tells what a trial takes away from these, so one that's missing would hide a loss.
spec fn Finding.has_right_absent(self, db: State, away: [Text]) -> Bool {
  every it in @absent {
    away.has(it.person_id) and access.is_as_saved(it, db, @cover.duty.id, true)
  }
    and every id: Text {
      if db.is_present(id, []) and away.has(id) { @absent.any(it => it.person_id == id) }
    }
}

spec fn is_close(db: State, duty_id: Str, id: Str, away: [Text]) -> Bool {
  db.is_present(id, away) and db.saved_answer(duty_id, id).level is some(:with_help)
}

spec fn Finding.has_right_closest(self, db: State, away: [Text]) -> Bool {
  duty_id = @cover.duty.id
  every it in @closest {
    is_close(db, duty_id, it.person_id, away) and access.is_as_saved(it, db, duty_id, true)
  }
    and every id: Text {
      if is_close(db, duty_id, id, away) { @closest.any(it => it.person_id == id) }
    }
}

// Their pairing is under way, and neither of its people is away.
spec fn is_learning(db: State, duty_id: Str, id: Str, away: [Text]) -> Bool {
  pairing = db.saved_pairing(duty_id, id) else return false
  db.is_under_way(duty_id, id) and not away.has(id) and not away.has(pairing.teacher_id)
}

spec fn may_learn(db: State, duty_id: Str, id: Str, away: [Text]) -> Bool {
  saved = db.saved_answer(duty_id, id)
  db.is_present(id, away)
    and saved.wants_to_learn
    and saved.level is none | some(:unfamiliar | :with_help)
    and not is_learning(db, duty_id, id, away)
}

spec fn may_teach(db: State, duty_id: Str, id: Str, away: [Text]) -> Bool {
  db.is_present(id, away) and db.saved_answer(duty_id, id).level is some(:teach)
}

// Whether the duty would still be a weak spot once those who are learning it could do it.
spec fn Finding.stays_weak(self, db: State, away: [Text]) -> Bool {
  learning = @trainings.count(it => is_learning(db, @cover.duty.id, it.learner.id, away))
  @cover.covering.size + learning < max(@cover.duty.details.needed, 2)
}

// There's a learner if anyone could be, and it's one who can do it with help if any of them can.
spec fn Finding.has_right_learner(self, db: State, away: [Text]) -> Bool {
  duty_id = @cover.duty.id
  pair = @suggestion else return true
  chosen = pair.learner else return every id: Text { not may_learn(db, duty_id, id, away) }
  may_learn(db, duty_id, chosen.person_id, away)
    and access.is_as_saved(chosen, db, duty_id, true)
    and every id: Text {
      if may_learn(db, duty_id, id, away)
          and db.saved_answer(duty_id, id).level is some(:with_help) {
        chosen.answer.level is some(:with_help)
      }
    }
}

spec fn Finding.has_right_teacher(self, db: State, away: [Text]) -> Bool {
  duty_id = @cover.duty.id
  pair = @suggestion else return true
  chosen = pair.teacher else return every id: Text { not may_teach(db, duty_id, id, away) }
  may_teach(db, duty_id, chosen.person_id, away) and access.is_as_saved(chosen, db, duty_id, true)
}

spec fn Finding.has_right_suggestion(self, db: State, away: [Text]) -> Bool {
  training.are_those_under_way(@trainings, db, @cover.duty.id)
    and (@suggestion is not none) == @stays_weak(db, away)
    and @has_right_learner(db, away)
    and @has_right_teacher(db, away)
}
