// A team whose answers, pairings, leave and week are drawn from a seed, for the slow models. A day
// is a number here, where 0 is Monday 1 March 2027.
import random
import time { Date }
import server/scenarios { TestClient, move_clock }
import /share/answer { Level }
import /share/dates { Dates }
import /share/weekday { Weekday }
import ../duties
import ../people
import ../state { Calendar, DutyDetails }
import ../training
import ./as_lead { retire_duty, set_calendar }
import ./member { Member, signed_in }

pub data Holiday { id: Text, first: Int, last: Int }

pub data DrawnTeam {
  lead: TestClient,
  members: List<Member>,
  today: Int,
  weekdays: List<Int>,
  holidays: List<Holiday>,
}

pub fn date_of(day: Int) -> Date {
  Date.of(2027, 3, 1)?.plus_days(day) else panic("that's a date")
}

pub fn DrawnTeam.new(seed: Int) -> DrawnTeam {
  var dice = random.new(u64(seed)), holidays = List<Holiday>()
  (lead, members) =
    (signed_in("admin"), ["Di", "bo", "Flo", "Ann", "Ed", "Cy"].map(name => Member(name)))
  for member in members {
    // Leave crowds round the two ends of the period.
    for from in [0, 172] {
      var free: Int = from
      for _ in 0..dice.below(4) {
        first = free + dice.below(8)
        last = first + dice.below(6)
        holidays.push(Holiday { id: member.id, first, last })
        member.books(Dates { first: date_of(first), last: date_of(last) })
        free = last + 1
      }
    }
  }

  for name in ["Cash", "Audit", "backups"] {
    id = lead.send(Server.duties.add(DutyDetails {
      name,
      cadence: if dice.below(2) == 0 { :daily } else { :weekly },
      needed: 1 + dice.below(3),
    }))

    for member in members {
      member.says(id, Level.all.get(dice.below(5)), wants_to_learn: dice.below(4) > 0)
    }

    // Most of these are refused, since their people aren't suited.
    for _ in 0..12 {
      (learner, teacher) = (members[dice.below(members.size)], members[dice.below(members.size)])
      _ = lead.post_call(Server.training.start(id, learner.id, teacher.id))
    }

    members[dice.below(members.size)].says(id, Level.all.get(dice.below(5)))
    if dice.below(10) == 0 { retire_duty(lead, id) }
  }

  for member in members {
    if dice.below(10) == 0 { lead.send(Server.people.set_disabled(member.id, true)) }
  }

  weekdays: List<Int> = List.filled_by(1 + dice.below(12), _ => dice.below(7))
  set_calendar(lead, Calendar { working_days: weekdays.map(it => Weekday.all[it]) })
  today = dice.below(7)
  move_clock(24h * today)
  DrawnTeam { lead, members, today, weekdays, holidays }
}

pub fn DrawnTeam.working_days(self, first: Int, last: Int) -> List<Int> {
  List.filled_by(last + 1 - first, i => first + i).filter(day => @weekdays.has(day % 7))
}

pub fn DrawnTeam.on_leave(self, day: Int) -> List<Text> {
  @holidays.filter(it => it.first <= day <= it.last).map(it => it.id)
}
