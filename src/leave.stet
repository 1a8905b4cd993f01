// Booked leave. Members keep their own, and leads anyone's.
import calls { Edit, Seen }
import time { Date }
import server/backend { Now, Staff, Tx, User }
import ../share/dates { Dates }
import ../share/diary { Booking, Diary }
import ./access
import ./access { Teammate }
import ./calendar
import ./state { State }

const most_days_ahead = 730

export query list(user: User, db: State, now: Now) -> List<Diary> {
  diaries(db, user, calendar.today(db.settings.calendar, now))
}

export query off_today(lead: Staff, db: State, now: Now) -> List<Teammate> {
  today = calendar.today(db.settings.calendar, now)
  diaries(db, User.of_staff(lead), today)
    .filter(it => it.is_on_leave(today))
    .map(it => Teammate { id: it.person_id, name: it.name })
}

// There's one for each teammate whose leave `user` may see, in the order of their names.
pub fn diaries(db: State, user: User, today: Date) -> List<Diary> {
  access.team(db).filter(it => access.may_manage_leave(user, it.id)).map(person => Diary {
    person_id: person.id,
    name: person.name,
    bookings: access.leave_of(db, user, person.id)
      .filter(it => it.dates.last >= today)
      .sorted_by(it => it.dates.first),
  })
}

export mutation book(
  user: User,
  edit db: State,
  edit tx: Tx,
  person_id: Text,
  dates: Dates,
) -> Text {
  require tx.user_id == user.id and tx.role == user.role

  access.check_may_manage_leave(db, user, person_id)
  check_dates(
    dates,
    calendar.today(db.settings.calendar, tx.now),
    access.leave_of(db, user, person_id),
  )
  id = tx.new_id()
  db.save_leave(person_id, id, dates)
  id
}

export mutation update(
  user: User,
  edit db: State,
  edit tx: Tx,
  person_id: Text,
  id: Text,
  change: Edit<Dates>,
) -> Dates {
  require tx.user_id == user.id and tx.role == user.role

  access.check_may_manage_leave(db, user, person_id)
  booked = access.leave_of(db, user, person_id)
  current = booked.first_where(it => it.id == id)
    else fail calls.not_found("That leave has been cancelled.")
  dates = change.over(current.dates)
  check_dates(dates, calendar.today(db.settings.calendar, tx.now), booked.filter(it => it.id != id))
  db.save_leave(person_id, id, dates)
  dates
}

export mutation cancel(user: User, edit db: State, edit tx: Tx, seen: Seen<Booking>) {
  require tx.user_id == user.id and tx.role == user.role

  Booking { id, person_id, .. } = seen.value
  access.check_may_manage_leave(db, user, person_id)
  current = access.leave_of(db, user, person_id).first_where(it => it.id == id) else return
  seen.check_unchanged(current)
  db.remove_leave(person_id, id)
}

fn check_dates(dates: Dates, today: Date, others: [Booking]) {
  if dates.last < dates.first {
    fail calls.invalid("Leave can't end before it starts.", field: "last")
  }

  if dates.last < today {
    fail calls.invalid("Leave can't end before today.", field: "last")
  }

  if time.days_between(today, dates.last) > most_days_ahead {
    fail calls.invalid(
      "Leave can't end more than {most_days_ahead} days after today.",
      field: "last",
    )
  }

  if others.first_where(it => it.dates.overlaps(dates)) is some(other) {
    fail calls.invalid("That overlaps the leave booked for {other.dates.described()}.")
  }
}
