// How often a duty comes round.
pub table Cadence | label: Str {
  daily           | "Daily"
  weekly          | "Weekly"
  monthly         | "Monthly"
  quarterly       | "Quarterly"
  yearly          | "Yearly"
  as_needed       | "As needed"
}
