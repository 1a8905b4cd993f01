// The team's recurring duties, which a lead keeps.
import calls
import unicode
import server/backend { Staff, Tx, User }
import ./access
import ./access { Duty }
import ./state { DutyDetails, SavedDuty, State }

export query list(user: User, db: State) -> List<Duty> { access.duties(db, user) }

export mutation add(_lead: Staff, edit db: State, edit tx: Tx, details: DutyDetails) -> Text {
  id = tx.new_id()
  check_name_is_free(db, details.name, id)
  db.duties.insert(id, SavedDuty { details })
  id
}

fn check_name_is_free(db: State, name: Str, own_id: Str) {
  (id, other) = db.duties.find(it => it.name, unicode.name_key(name)) else return
  if id == own_id { return }
  fail calls.invalid("There's already a duty called “{other.details.name}”.", field: "name")
}
