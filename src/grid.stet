// Everyone's answer for every duty, for a lead to look over or take away.
import csv
import server/backend { Staff, User }
import server/http { Request }
import server/sheets
import ./access
import ./access { Teammate }
import ./cover { Rating }
import ./duties { DutyCover }
import ./roles { Role }
import ./state { database, State }

// A row's `ratings` are in the same order as the grid's `people`.
pub data GridRow { cover: DutyCover, ratings: List<Rating> }
pub data Grid { people: List<Teammate>, rows: List<GridRow> }

spec fn Grid.is_right(self, db: State) -> Bool {
  access.is_the_team(@people, db)
    and duties.are_the_covers(@rows.map(it => it.cover), db, [])
    and every row in @rows {
      access.are_the_ratings(row.ratings, db, row.cover.duty.id, true)
        and row.ratings.map(it => it.person_id) == @people.map(it => it.id)
    }
}

fn Grid.new(db: State, user: User) -> Grid {
  claim if user.role >= Role.lead.rank() { result.is_right(db) }

  people = access.team(db)
  rows = access.duties(db).map(duty => {
    ratings = access.ratings(db, user, people, duty.id)
    prove DutyCover(duty, ratings).is_right(db, [])
    GridRow { cover: DutyCover(duty, ratings), ratings }
  })

  prove duties.are_the_covers(rows.map(it => it.cover), db, [])
  Grid { people, rows }
}

export query whole(lead: Staff, db: State) -> Grid {
  claim if lead.role >= Role.lead.rank() { succeeds and result.is_right(db) }

  Grid(db, User.of_staff(lead))
}

pub fn download(lead: Staff, request: Request) -> http.Response {
  database.read(
    request,
    db => sheets.download("skills.csv", as_sheet(Grid(db, User.of_staff(lead)))),
  )
}

fn as_sheet(grid: Grid) -> csv.Writer {
  headings: List<Text> = ["Duty", "How often", "Needs", "Has", "Status"]

  // Without this, a spreadsheet would read a name such as 1-1 as a date. Counts stay numbers.
  formats = List.filled(headings.size + grid.people.size, csv.ColumnFormat.words)
  var sheet = csv.Writer.for_people(',', formats)
  sheet.write_row(headings + grid.people.map(it => it.name))
  for row in grid.rows {
    details = row.cover.duty.details
    about: List<Text> = [
      details.name,
      details.cadence.label,
      "{details.needed}",
      "{row.cover.covering.size}",
      row.cover.status.label,
    ]
    sheet.write_row(about + row.ratings.map(it => it.answer.described()))
  }

  sheet
}
