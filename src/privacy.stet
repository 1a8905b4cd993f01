// Proves that a member's queries don't depend on any answer, pairing or leave that they may not
// see. Nothing calls this code. Each function asks the same of two states that look alike to the
// member, and compares the replies. Add one for each new query of theirs that reads any of those.
import time { Date }
import server/backend { Now, User }
import ../share/dates { Dates }
import ./access
import ./calendar
import ./duties
import ./leave
import ./roles { Role }
import ./skills
import ./state { State }
import ./training
import ./warning { ShortDuty }

spec fn look_alike(a: State, b: State, user: User) -> Bool {
  user.role < Role.lead.rank()
    and identical(a.names, b.names)
    and identical(a.departures, b.departures)
    and identical(a.duties, b.duties)
    and every duty_id: Text {
      every id: Text {
        access.visible_answer(a, user, duty_id, id) == access.visible_answer(b, user, duty_id, id)
          and visible_pairing(a, user, duty_id, id) == visible_pairing(b, user, duty_id, id)
      }
    }
}

spec fn visible_pairing(db: State, user: User, duty_id: Str, id: Str) -> state.Pairing? {
  if access.may_see_pairing(db, user, duty_id, id) { db.saved_pairing(duty_id, id) } else { none }
}

type Outcome<T, E> = replied(T) | refused(E)

// A refusal could give a secret away too, so it's compared like a reply.
fn outcome<T, E>(ask: fn() -> T fails E) -> Outcome<T, E> {
  :replied(ask() catch refusal { return :refused(refusal) })
}

pub fn same_duty_list(a: State, b: State, user: User) -> ProofOnly<Bool> fails nothing {
  proved require look_alike(a, b, user)
  claim result

  (from_a, from_b) = (outcome(() => duties.list(user, a)), outcome(() => duties.list(user, b)))
  proof_only(identical(from_a, from_b))
}

pub fn same_duty_page(a: State, b: State, user: User, id: Text) -> ProofOnly<Bool> fails nothing {
  proved require look_alike(a, b, user)
  claim result

  proof same_pairings(a, b, user, id)
  prove identical(access.team(a), access.team(b))
  (from_a, from_b) =
    (outcome(() => duties.one(user, a, id)), outcome(() => duties.one(user, b, id)))
  proof_only(identical(from_a, from_b))
}

pub fn same_own_skills(a: State, b: State, user: User) -> ProofOnly<Bool> fails nothing {
  proved require look_alike(a, b, user)
  claim result

  (covers_a, covers_b) = (duties.covers(a, user), duties.covers(b, user))
  prove identical(access.team(a), access.team(b))
  prove identical(access.duties(a), access.duties(b))
  prove covers_a.size == covers_b.size
  prove every i, it in covers_a { identical(it, covers_b[i]) }
  (from_a, from_b) = (outcome(() => skills.mine(user, a)), outcome(() => skills.mine(user, b)))
  proof_only(identical(from_a, from_b))
}

pub fn same_own_training(a: State, b: State, user: User) -> ProofOnly<Bool> fails nothing {
  proved require look_alike(a, b, user)
  claim result

  (from_a, from_b) = (outcome(() => training.mine(user, a)), outcome(() => training.mine(user, b)))
  prove every duty in access.duties(a) {
    identical(training.for_duty(a, user, duty), training.for_duty(b, user, duty))
  } by {
    same_pairings(a, b, user, duty.id)
  }

  prove identical(training.under_way(a, user), training.under_way(b, user))
  proof_only(identical(from_a, from_b))
}

pub fn same_own_leave(a: State, b: State, user: User, now: Now) -> ProofOnly<Bool> fails nothing {
  proved require look_alike(a, b, user) and identical(a.settings, b.settings)
  proved require identical(a.bookings(user.id), b.bookings(user.id))
  claim result

  prove identical(access.team(a), access.team(b))
  (from_a, from_b) =
    (outcome(() => leave.list(user, a, now)), outcome(() => leave.list(user, b, now)))
  proof_only(identical(from_a, from_b))
}

pub fn same_warning(
  a: State,
  b: State,
  user: User,
  now: Now,
  person_id: Text,
  dates: Dates,
  id: Text?,
) -> ProofOnly<Bool> fails nothing {
  proved require look_alike(a, b, user) and identical(a.settings, b.settings)
  proved require identical(a.bookings(user.id), b.bookings(user.id))
  claim result

  prove identical(access.team(a), access.team(b))
  prove identical(access.duties(a), access.duties(b))
  from_a = outcome(() => warning.short_duties(user, a, now, person_id, dates, id))
  from_b = outcome(() => warning.short_duties(user, b, now, person_id, dates, id))
  if from_a is :replied(x) and from_b is :replied(y) {
    today = calendar.today(a.settings.calendar, now)
    team = access.team(a).map(it => it.id)
    prove a.are_the_bookings(a.bookings(user.id), user.id)
      and b.are_the_bookings(b.bookings(user.id), user.id)
    prove every key: Text {
      a.saved_leave(person_id, key) == b.saved_leave(person_id, key)
    }

    prove if leave.may_book(a, person_id, dates, today, id) { identical(x, y) } by {
      same_short_duties(a, b, user, team, person_id, warning.days_missed(a, dates, today), x, y)
    }
  }

  proof_only(identical(from_a, from_b))
}

proof fn same_short_duties(
  a: State,
  b: State,
  user: User,
  team: [Text],
  person_id: Str,
  days: [Date],
  x: [ShortDuty],
  y: [ShortDuty],
) {
  require look_alike(a, b, user)
  require warning.are_the_short_duties(x, a, team, person_id, days, false)
  require warning.are_the_short_duties(y, b, team, person_id, days, false)
  claim identical(x, y)

  prove every duty_id: Text {
    every id: Text {
      a.counts_as_cover(duty_id, id, []) == b.counts_as_cover(duty_id, id, [])
    }
  }

  prove every duty_id: Text {
    every day in days {
      warning.is_short_without(a, team, duty_id, person_id, day, false)
        == warning.is_short_without(b, team, duty_id, person_id, day, false)
    }
  }

  prove identical(access.duties(a), access.duties(b))

  filter_same(
    access.duties(a).map(it => it.id),
    id => days.any(day => warning.is_short_without(a, team, id, person_id, day, false)),
    id => days.any(day => warning.is_short_without(b, team, id, person_id, day, false)),
  )
  prove x.map(it => it.id) == y.map(it => it.id)
  prove every i, it in x { identical(it, y[i]) }
}

proof fn same_pairings(a: State, b: State, user: User, id: Str) {
  require look_alike(a, b, user)
  claim if access.pairings_of(a, user, id) returns x and access.pairings_of(b, user, id) returns y {
    identical(x, y)
  }

  if access.pairings_of(a, user, id) returns x and access.pairings_of(b, user, id) returns y {
    same_members_sorted(x, y, (p, q) => p.learner_id < q.learner_id)
  }
}
