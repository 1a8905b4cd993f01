// A person's booked leave. The server and the page both go by these definitions.
import time { Date }
import ./dates { Dates }

pub data Booking { key id: Text, person_id: Text, dates: Dates }

// It has the leave that isn't over yet, earliest first.
pub data Diary { key person_id: Text, name: Text, bookings: List<Booking> }

pub fn Diary.is_on_leave(self, day: Date) -> Bool { @bookings.any(it => it.dates.includes(day)) }

pub fn ids_on_leave(diaries: [Diary], day: Date) -> List<Text> {
  claim every id: Text {
    result.has(id) == diaries.any(it => it.person_id == id and it.is_on_leave(day))
  }

  diaries.filter(it => it.is_on_leave(day)).map(it => it.person_id)
}
