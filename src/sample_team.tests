// The team that the screens are read back against. A star marks a wish to learn.
//
//             needs   Ann     Bo           Cy            Di
//   Backups   1       teach   help*        unfamiliar*
//   Invoices  2       alone   alone*       help
//   Payroll   2       teach   unfamiliar*  help          *
//   Rota      1       alone   teach        teach         help*
//   Tax       1               help
import calls { Edit, Seen }
import server/scenarios { TestClient }
import ../share/answer { Level }
import ../share/dates { Dates }
import ../share/diary { Booking }
import ./account { signed_in }
import ./duties { add_duty }
import ./leave
import ./people { invited }
import ./skills

pub data Member { client: TestClient, id: Text }

pub data SampleTeam {
  lead: TestClient,
  ann: Member,
  bo: Member,
  cy: Member,
  di: Member,
  backups: Text,
  invoices: Text,
  payroll: Text,
  rota: Text,
  tax: Text,
}

pub fn Member.new(name: Str) -> Member {
  (client, id) = invited(name)
  Member { client, id }
}

pub fn Member.says(self, duty_id: Str, level: Level?, wants_to_learn: Bool = false) {
  if wants_to_learn { @client.send(Server.skills.ask_to_learn(duty_id, true)) }
  @client.send(Server.skills.rate(duty_id, level))
}

pub fn Member.books(self, dates: Dates) { _ = @client.send(Server.leave.book(@id, dates)) }

pub fn Member.next_leave(self) -> Booking { @client.send(Server.leave.list())[0].bookings[0] }

pub fn Member.moves_next_leave(self, dates: Dates) {
  booking = @next_leave()
  _ = @client.send(Server.leave.update(@id, booking.id, Edit.of(booking.dates, dates)))
}

pub fn Member.cancels_next_leave(self) { @client.send(Server.leave.cancel(Seen.of(@next_leave()))) }

// People and duties are added out of order, so that a list that isn't sorted shows up.
pub fn SampleTeam.new() -> SampleTeam {
  lead = signed_in("admin")
  (di, bo, ann, cy) = (Member("Di"), Member("Bo"), Member("Ann"), Member("Cy"))

  rota = add_duty(lead, "Rota", 1)
  ann.says(rota, :alone)
  bo.says(rota, :teach)
  cy.says(rota, :teach)
  di.says(rota, :with_help, wants_to_learn: true)

  backups = add_duty(lead, "Backups", 1)
  ann.says(backups, :teach)
  bo.says(backups, :with_help, wants_to_learn: true)
  cy.says(backups, :unfamiliar, wants_to_learn: true)

  tax = add_duty(lead, "Tax", 1)
  bo.says(tax, :with_help)

  payroll = add_duty(lead, "Payroll", 2)
  ann.says(payroll, :teach)
  bo.says(payroll, :unfamiliar, wants_to_learn: true)
  cy.says(payroll, :with_help)
  di.says(payroll, none, wants_to_learn: true)

  invoices = add_duty(lead, "Invoices", 2)
  ann.says(invoices, :alone)
  bo.says(invoices, :alone, wants_to_learn: true)
  cy.says(invoices, :with_help)

  SampleTeam { lead, ann, bo, cy, di, backups, invoices, payroll, rota, tax }
}
