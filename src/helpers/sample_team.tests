// The team that the screens are read back against. A star marks a wish to learn.
//
//             needs   Ann     Bo           Cy            Di
//   Backups   1       teach   help*        unfamiliar*
//   Invoices  2       alone   alone*       help
//   Payroll   2       teach   unfamiliar*  help          *
//   Rota      1       alone   teach        teach         help*
//   Tax       1               help
import server/scenarios { TestClient }
import ./as_lead { add_duty }
import ./member { Member, signed_in }

pub data SampleTeam {
  lead: TestClient,
  ann: Member,
  bo: Member,
  cy: Member,
  di: Member,
  backups: Text,
  invoices: Text,
  payroll: Text,
  rota: Text,
  tax: Text,
}

// People and duties are added out of order, so that a list that isn't sorted shows up.
pub fn SampleTeam.new() -> SampleTeam {
  lead = signed_in("admin")
  (di, bo, ann, cy) = (Member("Di"), Member("Bo"), Member("Ann"), Member("Cy"))

  rota = add_duty(lead, "Rota", 1)
  ann.says(rota, :alone)
  bo.says(rota, :teach)
  cy.says(rota, :teach)
  di.says(rota, :with_help, wants_to_learn: true)

  backups = add_duty(lead, "Backups", 1)
  ann.says(backups, :teach)
  bo.says(backups, :with_help, wants_to_learn: true)
  cy.says(backups, :unfamiliar, wants_to_learn: true)

  tax = add_duty(lead, "Tax", 1)
  bo.says(tax, :with_help)

  payroll = add_duty(lead, "Payroll", 2)
  ann.says(payroll, :teach)
  bo.says(payroll, :unfamiliar, wants_to_learn: true)
  cy.says(payroll, :with_help)
  di.says(payroll, none, wants_to_learn: true)

  invoices = add_duty(lead, "Invoices", 2)
  ann.says(invoices, :alone)
  bo.says(invoices, :alone, wants_to_learn: true)
  cy.says(invoices, :with_help)

  SampleTeam { lead, ann, bo, cy, di, backups, invoices, payroll, rota, tax }
}
