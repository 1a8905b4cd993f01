// What a lead does to set a scene.
import calls { Edit, Seen }
import server/scenarios { TestClient }
import ../calendar
import ../duties
import ../state { Calendar, DutyDetails, DutyName, Needed }
import ../training
import ./member { Member }

// Returns the new duty's id.
pub fn add_duty(lead: TestClient, name: DutyName, needed: Needed) -> Text {
  lead.send(Server.duties.add(DutyDetails { name, needed }))
}

pub fn set_needed(lead: TestClient, id: Str, needed: Needed) {
  saved = lead.send(Server.duties.one(id)).cover.duty.details
  _ = lead.send(Server.duties.update(id, Edit.of(saved, DutyDetails { ..saved, needed })))
}

pub fn retire_duty(lead: TestClient, id: Str) {
  lead.send(Server.duties.retire(Seen.of(lead.send(Server.duties.one(id)).cover.duty)))
}

pub fn pair_up(lead: TestClient, duty_id: Str, learner: Member, teacher: Member) {
  lead.send(Server.training.start(duty_id, learner.id, teacher.id))
}

pub fn set_calendar(lead: TestClient, wanted: Calendar) {
  _ = lead.send(Server.calendar.update(Edit.of(lead.send(Server.calendar.settings()), wanted)))
}
