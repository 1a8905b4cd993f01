// The grid as a screen shows it, in one table that scrolls both ways.
import browser
import extra/data_table { Query }
import ../../src/grid { Grid }
import ./grid_table { Density, GridTable }
import ./scroll_hint { ScrollHint }

// With fewer pixels than this, only a compact table has room for three people.
const least_roomy_width = 560

// `query` has the order of the duties, which a press on a heading changes.
pub view GridOnScreen(whole: Grid, edit query: Query) {
  var width = least_roomy_width
  live density: Density = if @width < least_roomy_width { :compact } else { :roomy }
  live rows = grid_table.rows(whole)
  live columns = grid_table.columns(whole.people, @density)
  live table = data_table.table(
    @rows,
    row => row.id,
    @columns,
    @query,
    is_paged: false,
    on.query: @query = value,
  )

  fn follow_width(element: HTMLElement) {
    @width = element.client_width

    // It has no width while it's hidden for printing, and has to come back as it was.
    ResizeObserver(_ => if element.client_width > 0 { @width = element.client_width })
      .observe(element)
  }

  <div class="on-screen" on.mount={follow_width(element)}>
    if data_table.total_width(@columns.filter(it => not it.hidden)) > @width {
      <ScrollHint whole="{whole.people.size} people"/>
    }
    <GridTable table={@table} whole={whole} density={@density}/>
  </div>
}
