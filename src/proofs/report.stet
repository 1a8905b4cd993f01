// The steps from what `findings` claims about its lists to what `without` claims about saved data.
part of report

spec fn Assessed.is_as_saved(self, db: State, away: [Text], is_whole: Bool) -> Bool {
  @cover.is_right(db, away) and access.are_the_ratings(@ratings, db, @cover.duty.id, is_whole)
}

proof fn suggestion_is_right(db: State, away: [Text], duty: Assessed, finding: Finding) {
  require duty.is_as_saved(db, away, true), identical(finding.cover, duty.cover)
  require training.are_those_under_way(finding.trainings, db, duty.cover.duty.id)
  require is_right_suggestion(finding.suggestion, duty, away, finding.trainings)
  claim finding.has_right_suggestion(db, away)

  duty_id = duty.cover.duty.id
  prove every it in finding.trainings {
    is_helpful(it, away) == is_learning(db, duty_id, it.learner.id, away)
  }

  prove (finding.suggestion is not none) == finding.stays_weak(db, away)

  learners = finding.trainings.filter(it => is_helpful(it, away)).map(it => it.learner.id)
  prove every id: Text { learners.has(id) == is_learning(db, duty_id, id, away) }
  prove every id: Text {
    (away + learners).has(id) == (away.has(id) or is_learning(db, duty_id, id, away))
  }

  prove finding.has_right_learner(db, away)
  prove finding.has_right_teacher(db, away)
}

spec fn Finding.picks_people_from(self, ratings: [Rating], away: [Text]) -> Bool {
  identical(@absent, ratings.filter(it => away.has(it.person_id)))
    and identical(
      @closest,
      ratings.filter(it => not away.has(it.person_id) and it.answer.level is some(:with_help)),
    )
}

proof fn people_are_right(db: State, away: [Text], duty: Assessed, finding: Finding) {
  require duty.is_as_saved(db, away, true), identical(finding.cover, duty.cover)
  require finding.picks_people_from(duty.ratings, away)
  claim finding.has_right_absent(db, away) and finding.has_right_closest(db, away)
}
