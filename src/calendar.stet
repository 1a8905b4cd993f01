// The team's working weekdays, and the time zone that decides what "today" is.
import calls { Edit }
import time { Date }
import tzdata
import server/backend { Staff }
import ../share/weekday { Weekday }
import ./state { Calendar, State }

export query settings(_lead: Staff, db: State) -> Calendar { db.settings.calendar }

export query time_zones(_lead: Staff) -> List<Text> { tzdata.names() }

export mutation update(_lead: Staff, edit db: State, change: Edit<Calendar>) -> Calendar {
  given = change.over(db.settings.calendar)
  if tzdata.load(given.time_zone) is none {
    fail calls.invalid("Choose a known time zone, such as Europe/London.", field: "time_zone")
  }

  db.settings.calendar = Calendar {
    ..given,
    working_days: Weekday.all.filter(it => given.working_days.has(it)),
  }

  db.settings.calendar
}

pub fn today(calendar: Calendar, now: Moment) -> Date {
  zone = tzdata.load(calendar.time_zone) else panic("only a known time zone is saved")
  zone.to_local(now).date
}
