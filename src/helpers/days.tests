// Short ways to write the dates of some leave.
import time { Date }
import /share/dates { Dates }

pub fn between(first: Str, last: Str) -> Dates {
  Dates {
    first: Date.parse(first) else panic("not a date"),
    last: Date.parse(last) else panic("not a date"),
  }
}

pub fn march(first: Int, last: Int) -> Dates {
  between("2027-03-{first.zero_pad(2)}", "2027-03-{last.zero_pad(2)}")
}
