// The grid as it's printed. Paper can't scroll, so it has a table for every few people.
import browser
import extra/data_table { Query }
import ../../src/access { Teammate }
import ../../src/grid { Grid }
import ./grid_table { GridTable }

// This many fit across A4 in portrait, in a compact table, with room for a long first name.
const people_per_table = 6

// `query` has the order of the duties.
pub view GridOnPaper(whole: Grid, query: Query) {
  var is_printing = false

  // These tables draw every cell at once, so they're only made while the page is being printed.
  task follow_printer {
    window.on_beforeprint(_ => @is_printing = true)
    window.on_afterprint(_ => @is_printing = false)
  }

  if @is_printing {
    for people in whole.people.chunks(people_per_table).list() key people[0].id {
      <PrintedTable whole={whole} people={people} query={query}/>
    }
  }
}

view PrintedTable(whole: Grid, people: List<Teammate>, query: Query) {
  live rows = grid_table.rows(whole)

  // A table without pages draws just the rows in view, so this has one page that holds them all.
  live one_page = query.with_page_size(max(@rows.size, 1))
  live table =
    data_table.table(@rows, row => row.id, grid_table.columns(people, :compact), @one_page)

  <div class="on-paper"><GridTable table={@table} whole={whole} density={:compact}/></div>
}
