// Booked leave. Members keep their own, and leads anyone's.
import calls { Edit, Seen }
import time { Date }
import server/backend { Now, Staff, Tx, User }
import ../share/dates { Dates }
import ../share/diary { Booking, Diary }
import ./access
import ./access { Teammate }
import ./calendar
import ./roles { Role }
import ./state { State }

const most_days_ahead = 730

export query list(user: User, db: State, now: Now) -> List<Diary> {
  claim succeeds and are_the_diaries(result, db, user, calendar.today(db.settings.calendar, now))

  diaries(db, user, calendar.today(db.settings.calendar, now))
}

export query off_today(lead: Staff, db: State, now: Now) -> List<Teammate> {
  today = calendar.today(db.settings.calendar, now)
  diaries(db, User.of_staff(lead), today)
    .filter(it => it.is_on_leave(today))
    .map(it => Teammate { id: it.person_id, name: it.name })
}

// It has just those of its person's bookings that aren't over.
pub spec fn is_as_saved(shown: Diary, db: State, today: Date) -> Bool {
  every it in shown.bookings {
    db.saved_leave(shown.person_id, it.id) == some(it.dates) and today <= it.dates.last
  }
    and every id: Text {
      if db.saved_leave(shown.person_id, id) is some(dates) and today <= dates.last {
        shown.bookings.any(it => it.id == id)
      }
    }
}

pub spec fn are_the_diaries(shown: [Diary], db: State, user: User, today: Date) -> Bool {
  every it in shown {
    may_manage(db, user, it.person_id) and is_as_saved(it, db, today)
  }
    and every id: Text {
      if may_manage(db, user, id) { shown.any(it => it.person_id == id) }
    }
}

// There's one for each teammate whose leave `user` may see, in the order of their names.
pub fn diaries(db: State, user: User, today: Date) -> List<Diary> {
  claim are_the_diaries(result, db, user, today)

  access.team(db).filter(it => access.may_manage_leave(user, it.id)).map(person => Diary {
    person_id: person.id,
    name: person.name,
    bookings: access.leave_of(db, user, person.id)
      .filter(it => it.dates.last >= today)
      .sorted_by(it => it.dates.first),
  })
}

pub spec fn may_manage(db: State, user: User, person_id: Str) -> Bool {
  db.is_present(person_id, []) and (user.id == person_id or user.role >= Role.lead.rank())
}

pub spec fn may_book(
  db: State,
  person_id: Str,
  dates: Dates,
  today: Date,
  in_place_of: Text?,
) -> Bool {
  dates.first <= dates.last
    and today <= dates.last
    and time.epoch_day(dates.last) <= time.epoch_day(today) + 730
    and every id: Text {
      if in_place_of != id and db.saved_leave(person_id, id) is some(other) {
        other.last < dates.first or dates.last < other.first
      }
    }
}

// Nothing happens to any other booking, or to what a rating, a tick or a stage follows from.
spec fn changes_only(before: State, after: State, person_id: Str, id: Str, dates: Dates?) -> Bool {
  identical(after.departures, before.departures) and every a: Text {
    every b: Text {
      after.saved_leave(a, b)
          == (if a == person_id and b == id { dates } else { before.saved_leave(a, b) })
        and after.saved_answer(a, b) == before.saved_answer(a, b)
        and after.saved_pairing(a, b) == before.saved_pairing(a, b)
    }
  }
}

// The server sees to this, but a proof doesn't know that.
fn is_made_by(tx: Tx, user: User) -> Bool { tx.user_id == user.id and tx.role >= user.role }

export mutation book(
  user: User,
  edit db: State,
  edit tx: Tx,
  person_id: Text,
  dates: Dates,
) -> Text {
  require is_made_by(tx, user)
  spec today = calendar.today((old db).settings.calendar, (old tx).now)
  claim succeeds
    == (may_manage(old db, user, person_id) and may_book(old db, person_id, dates, today, none))
  claim if succeeds { changes_only(old db, db, person_id, result, dates) }

  access.check_may_manage_leave(db, user, person_id)
  check_dates(
    dates,
    calendar.today(db.settings.calendar, tx.now),
    access.leave_of(db, user, person_id),
  )
  id = tx.new_id()
  db.save_leave(person_id, id, dates)
  id
}

export mutation update(
  user: User,
  edit db: State,
  edit tx: Tx,
  person_id: Text,
  id: Text,
  change: Edit<Dates>,
) -> Dates {
  require is_made_by(tx, user)
  spec today = calendar.today((old db).settings.calendar, (old tx).now)
  claim if succeeds {
    may_manage(old db, user, person_id) and may_book(old db, person_id, result, today, id)
  }

  claim if succeeds { changes_only(old db, db, person_id, id, result) }
  claim if succeeds {
    (old db).saved_leave(person_id, id) is some(saved)
      and change.over(saved) returns typed
      and typed == result
  }

  access.check_may_manage_leave(db, user, person_id)
  booked = access.leave_of(db, user, person_id)
  current = booked.first_where(it => it.id == id)
    else fail calls.not_found("That leave has been cancelled.")
  dates = change.over(current.dates)
  check_dates(dates, calendar.today(db.settings.calendar, tx.now), booked.filter(it => it.id != id))
  db.save_leave(person_id, id, dates)
  dates
}

export mutation cancel(user: User, edit db: State, edit tx: Tx, seen: Seen<Booking>) {
  require is_made_by(tx, user)
  claim if succeeds { may_manage(old db, user, seen.value.person_id) }
  claim if succeeds {
    changes_only(old db, db, seen.value.person_id, seen.value.id, none)
  }

  Booking { id, person_id, .. } = seen.value
  access.check_may_manage_leave(db, user, person_id)
  current = access.leave_of(db, user, person_id).first_where(it => it.id == id) else return
  seen.check_unchanged(current)
  db.remove_leave(person_id, id)
}

pub fn check_dates(dates: Dates, today: Date, others: [Booking]) {
  if dates.last < dates.first {
    fail calls.invalid("Leave can't end before it starts.", field: "last")
  }

  if dates.last < today {
    fail calls.invalid("Leave can't end before today.", field: "last")
  }

  if time.days_between(today, dates.last) > most_days_ahead {
    fail calls.invalid(
      "Leave can't end more than {most_days_ahead} days after today.",
      field: "last",
    )
  }

  if others.first_where(it => it.dates.overlaps(dates)) is some(other) {
    fail calls.invalid("That overlaps the leave booked for {other.dates.described()}.")
  }
}
