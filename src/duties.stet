// The team's recurring duties, which a lead keeps.
import calls { Edit, Seen }
import unicode
import server/backend { Staff, Tx, User }
import ./access
import ./access { Duty }
import ./state { DutyDetails, SavedDuty, State }

export query list(_user: User, db: State) -> List<Duty> { access.duties(db) }

export query one(_user: User, db: State, id: Text) -> Duty { access.duty(db, id) }

export query retired(_lead: Staff, db: State) -> List<Duty> { access.duties(db, is_retired: true) }

export mutation add(_lead: Staff, edit db: State, edit tx: Tx, details: DutyDetails) -> Text {
  id = tx.new_id()
  check_name_is_free(db, details.name, id)
  db.duties.insert(id, SavedDuty { details })
  id
}

export mutation update(
  _lead: Staff,
  edit db: State,
  id: Text,
  change: Edit<DutyDetails>,
) -> DutyDetails {
  details = change.over(access.duty(db, id).details)
  check_name_is_free(db, details.name, id)
  db.duties.put(id, SavedDuty { details })
  details
}

export mutation retire(_lead: Staff, edit db: State, seen: Seen<Duty>) {
  duty = access.duty(db, seen.value.id)
  seen.check_unchanged(duty)
  db.duties.put(duty.id, SavedDuty { details: duty.details, is_retired: true })
}

export mutation bring_back(_lead: Staff, edit db: State, id: Text) {
  is_found = db.duties.update(id, duty => { duty.is_retired = false })
  if not is_found { fail calls.not_found("There's no such duty.") }
}

fn check_name_is_free(db: State, name: Str, own_id: Str) {
  (id, other) = db.duties.find(it => it.name, unicode.name_key(name)) else return
  if id == own_id { return }
  kind = if other.is_retired { "retired duty" } else { "duty" }
  fail calls.invalid("There's already a {kind} called “{other.details.name}”.", field: "name")
}
