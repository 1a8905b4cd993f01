// The days of the week. `number` is what `Date.weekday` gives.
pub table Weekday | label: Str  | number: Int {
  monday          | "Monday"    | 1
  tuesday         | "Tuesday"   | 2
  wednesday       | "Wednesday" | 3
  thursday        | "Thursday"  | 4
  friday          | "Friday"    | 5
  saturday        | "Saturday"  | 6
  sunday          | "Sunday"    | 7
}
