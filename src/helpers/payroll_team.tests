// The smallest team that has a suggestion, on Monday 1 March 2027. Lea is a lead, and nobody has
// leave. Payroll needs 1. Ann can teach it, and Bo has ticked it without rating himself.
import server/scenarios { TestClient }
import ./as_lead { add_duty }
import ./member { Member }

pub data PayrollTeam {
  lea: TestClient,
  ann: Member,
  bo: Member,
  cy: Member,
  di: Member,
  payroll: Text,
}

pub fn PayrollTeam.new() -> PayrollTeam {
  lea = Member("Lea", :lead).client
  (ann, bo, cy, di) = (Member("Ann"), Member("Bo"), Member("Cy"), Member("Di"))
  payroll = add_duty(lea, "Payroll", 1)
  ann.says(payroll, :teach)
  bo.ticks(payroll)
  PayrollTeam { lea, ann, bo, cy, di, payroll }
}
