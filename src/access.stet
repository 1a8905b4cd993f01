// Who may see and do what. Queries and mutations get their rows from these functions, and don't
// test the user themselves. An export that's only for leads says so by taking `Staff`.
import calls
import extra/text_order
import ./state { DutyDetails, State }

// ## Duties
// Everyone in the team may see every duty.

pub data Duty { key id: Text, details: DutyDetails }

// Returns the current duties, or else the retired ones, in the order of their names.
pub fn duties(db: State, is_retired: Bool = false) -> List<Duty> {
  var found = List<Duty>()
  for row in db.duties.all() {
    saved = row.value()
    if saved.is_retired == is_retired { found.push(Duty { id: row.key(), details: saved.details }) }
  }

  text_order.sort_by(edit found, it => it.details.name)
  found
}

// Returns a current duty. Nothing can be done with a retired one, except to bring it back.
pub fn duty(db: State, id: Str) -> Duty {
  saved = db.duties.get(id) else fail calls.not_found("There's no such duty.")
  if saved.is_retired {
    fail calls.not_found("“{saved.details.name}” has been retired.")
  }

  Duty { id, details: saved.details }
}
