// The team's recurring duties, which a lead keeps.
import calls { Edit, Seen }
import server/backend { Staff, Tx, User }
import ../share/status { Status }
import ./access
import ./access { Duty }
import ./cover { Rating }
import ./naming
import ./state { DutyDetails, SavedDuty, State }
import ./training { Training }

pub data DutyCover { duty: Duty, covering: List<Rating>, status: Status }

pub fn DutyCover.new(duty: Duty, ratings: [Rating], away: [Text] = []) -> DutyCover {
  covering = cover.covering(ratings, away)
  DutyCover { duty, status: cover.status_of(covering.size, duty.details.needed), covering }
}

// It's for a current duty, and has each person who counts as cover once, and nobody else.
pub spec fn DutyCover.is_right(self, db: State, away: [Text]) -> Bool {
  db.duties.row(@duty.id) == some(SavedDuty { details: @duty.details, is_retired: false })
    and @covering.all_distinct(it => it.person_id)
    and every it in @covering {
      db.counts_as_cover(@duty.id, it.person_id, away)
        and access.is_as_saved(it, db, @duty.id, false)
    }
    and every id: Text {
      if db.counts_as_cover(@duty.id, id, away) { @covering.any(it => it.person_id == id) }
    }
    and @status == cover.status_of(@covering.size, @duty.details.needed)
}

// Each current duty is there once, with the right cover.
pub spec fn are_the_covers(shown: [DutyCover], db: State, away: [Text]) -> Bool {
  shown.all_distinct(it => it.duty.id)
    and every it in shown { it.is_right(db, away) }
    and every id: Text {
      if db.is_current_duty(id) { shown.any(it => it.duty.id == id) }
    }
}

export query list(user: User, db: State) -> List<DutyCover> {
  claim succeeds and are_the_covers(result, db, [])

  covers(db, user)
}

pub fn covers(db: State, user: User) -> List<DutyCover> {
  claim are_the_covers(result, db, [])

  team = access.team(db)
  access.duties(db).map(duty => DutyCover(duty, access.ratings(db, user, team, duty.id)))
}

pub data DutyPage { cover: DutyCover, ratings: List<Rating>, trainings: List<Training> }

export query one(user: User, db: State, id: Text) -> DutyPage {
  claim succeeds == db.is_current_duty(id)
  claim if succeeds { result.cover.duty.id == id and result.cover.is_right(db, []) }
  claim if succeeds {
    access.are_the_ratings(result.ratings, db, id, access.is_lead(user))
  }

  duty = access.duty(db, id)
  ratings = access.ratings(db, user, access.team(db), id)
  trainings = training.for_duty(db, user, duty)
  DutyPage { cover: DutyCover(duty, ratings), ratings, trainings }
}

export query retired(_lead: Staff, db: State) -> List<Duty> { access.duties(db, is_retired: true) }

spec fn saves_only(
  before: State,
  after: State,
  id: Str,
  details: DutyDetails,
  is_retired: Bool,
) -> Bool {
  after.duties.row(id) == some(SavedDuty { details, is_retired })
    and after.duties.differs_only_at(before.duties, id)
}

export mutation add(_lead: Staff, edit db: State, edit tx: Tx, details: DutyDetails) -> Text {
  claim if succeeds { saves_only(old db, db, result, details, false) }

  id = tx.new_id()
  check_name_is_free(db, details.name, id)
  db.duties.insert(id, SavedDuty { details })
  id
}

export mutation update(
  _lead: Staff,
  edit db: State,
  id: Text,
  change: Edit<DutyDetails>,
) -> DutyDetails {
  claim if succeeds { saves_only(old db, db, id, result, false) }
  claim if succeeds {
    (old db).duties.row(id) is some(saved)
      and change.over(saved.details) returns typed
      and typed == result
  }

  details = change.over(access.duty(db, id).details)
  check_name_is_free(db, details.name, id)
  db.duties.put(id, SavedDuty { details })
  details
}

export mutation retire(_lead: Staff, edit db: State, seen: Seen<Duty>) {
  claim if succeeds {
    (old db).duties.row(seen.value.id) is some(saved)
      and saves_only(old db, db, seen.value.id, saved.details, true)
  }

  duty = access.duty(db, seen.value.id)
  seen.check_unchanged(duty)
  db.duties.put(duty.id, SavedDuty { details: duty.details, is_retired: true })
}

export mutation bring_back(_lead: Staff, edit db: State, id: Text) {
  claim if succeeds {
    (old db).duties.row(id) is some(saved) and saves_only(old db, db, id, saved.details, false)
  }

  is_found = db.duties.update(id, duty => { duty.is_retired = false })
  if not is_found { fail calls.not_found("There's no such duty.") }
}

fn check_name_is_free(db: State, name: Str, own_id: Str) {
  namesakes = db.duties.all_with_key(it => it.name, naming.key_of(name)).to_list()
  (_, other) = namesakes.first_where(((id, _)) => id != own_id) else return
  kind = if other.is_retired { "retired duty" } else { "duty" }
  fail calls.invalid("There's already a {kind} called “{other.details.name}”.", field: "name")
}
