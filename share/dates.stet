import time { Date }

// A stretch of days, which includes both of its ends.
pub data Dates { first: Date, last: Date }

pub fn Dates.includes(self, day: Date) -> Bool { @first <= day and day <= @last }

pub fn Dates.overlaps(self, other: Dates) -> Bool { @first <= other.last and other.first <= @last }

// The month and the year are only said once if they're the same at both ends.
pub fn Dates.described(self) -> Text {
  if @first == @last { return in_full(@last) }
  if @first.year != @last.year { return "{in_full(@first)} to {in_full(@last)}" }
  if @first.month != @last.month { return "{day_and_month(@first)} to {in_full(@last)}" }
  "{@first.day} to {in_full(@last)}"
}

fn day_and_month(day: Date) -> Text { "{day.day} {time.month_names[day.month - 1]}" }

fn in_full(day: Date) -> Text { "{day_and_month(day)} {day.year}" }
