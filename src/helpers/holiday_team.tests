// The team that leave and Outlook are read back against, on Monday 1 March 2027. Lea is a lead, and
// Ann has usually booked 15 to 26 March. A star marks a wish to learn.
//
//             needs   Ann     Bo      Cy            Di
//   Invoices  2       alone   alone                 alone
//   Payroll   1       teach   help*   unfamiliar*
//   Tax       1
import server/scenarios { TestClient }
import /share/dates { Dates }
import ./as_lead { add_duty }
import ./days { march }
import ./member { Member }

pub data HolidayTeam {
  lea: TestClient,
  ann: Member,
  bo: Member,
  cy: Member,
  di: Member,
  invoices: Text,
  payroll: Text,
  tax: Text,
}

pub fn HolidayTeam.new(
  anns_leave: Dates? = march(15, 26),
  has_cy_ticked: Bool = true,
) -> HolidayTeam {
  lea = Member("Lea", :lead).client
  (di, bo, ann, cy) = (Member("Di"), Member("Bo"), Member("Ann"), Member("Cy"))
  (payroll, tax, invoices) =
    (add_duty(lea, "Payroll", 1), add_duty(lea, "Tax", 1), add_duty(lea, "Invoices", 2))
  ann.says(payroll, :teach)
  bo.says(payroll, :with_help, wants_to_learn: true)
  cy.says(payroll, :unfamiliar, wants_to_learn: has_cy_ticked)
  for member in [ann, bo, di] { member.says(invoices, :alone) }
  if anns_leave is some(dates) { ann.books(dates) }
  HolidayTeam { lea, ann, bo, cy, di, invoices, payroll, tax }
}
