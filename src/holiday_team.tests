// The team that leave and Outlook are read back against, on Monday 1 March 2027. Lea is a lead, and
// Ann has booked 15 to 26 March. A star marks a wish to learn.
//
//             needs   Ann     Bo      Cy            Di
//   Invoices  2       alone   alone                 alone
//   Payroll   1       teach   help*   unfamiliar*
//   Tax       1
import time { Date }
import server/scenarios { TestClient }
import ../share/dates { Dates }
import ./duties { add_duty }
import ./people { invited }
import ./sample_team { Member }

pub data HolidayTeam {
  lea: TestClient,
  ann: Member,
  bo: Member,
  cy: Member,
  di: Member,
  invoices: Text,
  payroll: Text,
  tax: Text,
}

pub fn HolidayTeam.new() -> HolidayTeam {
  (lea, _) = invited("Lea", :lead)
  (di, bo, ann, cy) = (Member("Di"), Member("Bo"), Member("Ann"), Member("Cy"))
  (payroll, tax, invoices) =
    (add_duty(lea, "Payroll", 1), add_duty(lea, "Tax", 1), add_duty(lea, "Invoices", 2))
  ann.says(payroll, :teach)
  bo.says(payroll, :with_help, wants_to_learn: true)
  cy.says(payroll, :unfamiliar, wants_to_learn: true)
  for member in [ann, bo, di] { member.says(invoices, :alone) }
  ann.books(march(15, 26))
  HolidayTeam { lea, ann, bo, cy, di, invoices, payroll, tax }
}

pub fn between(first: Str, last: Str) -> Dates {
  Dates {
    first: Date.parse(first) else panic("not a date"),
    last: Date.parse(last) else panic("not a date"),
  }
}

pub fn march(first: Int, last: Int) -> Dates {
  between("2027-03-{first.zero_pad(2)}", "2027-03-{last.zero_pad(2)}")
}
