// Who may see and do what. Queries and mutations get their rows from these functions, and don't
// test the user themselves. An export that's only for leads says so by taking `Staff`.
import extra/text_order
import server/backend { User }
import ./state { DutyDetails, State }

// ## Duties
// Everyone in the team may see every duty.

pub data Duty { key id: Text, details: DutyDetails }

// Returns the duties in the order of their names.
pub fn duties(db: State, _user: User) -> List<Duty> {
  var found = db.duties.all().map(row => Duty { id: row.key(), details: row.value().details })
  text_order.sort_by(edit found, duty => duty.details.name)
  found
}
