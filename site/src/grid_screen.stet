// The whole team at a glance, with a row for each duty and a column for each person.
import browser
import fields
import extra/data_table { Query }
import widgets/tooltips
import ../../share/answer { Answer, Level }
import ../../share/status { Status }
import ../../src/access { Teammate }
import ../../src/grid { Grid }
import ./layout { Shell }
import ./marks { LearnMark, LevelMark, StatusBadge }
import ./scroll_hint { ScrollHint }

view GridScreen() at "/grid" in Shell {
  live whole = await Server.grid.whole()

  <title>"Skills grid"</title>
  <header>
    <hgroup>
      <h1>"Skills grid"</h1><p>"What everyone has said. Only the shaded answers count as cover."</p>
    </hgroup>
    <a class="button" href="/skills.csv" download="skills.csv">"Download as CSV"</a>
  </header>
  <Legend/>
  <GridTables whole={@whole}/>
  <tooltips.Tooltips/>
}

view Legend() {
  <div class="row legend muted">
    for level in Level.all { <span><LevelMark level={level}/>{level.label}</span> }
    <span><LearnMark/>"Wants to learn"</span>
    <span>"– Not rated"</span>
  </div>
}

data TableRow { id: Text, name: Text, status: Status }

TableRow is fields.Fields

// With fewer pixels than this, a status goes under its duty's name, to leave room for three people.
const full_layout_width = 560

// A person's column has their id as its field.
fn columns(people: [Teammate], is_narrow: Bool) -> List<data_table.Column> {
  (duty_width, person_width): (data_table.Width, data_table.Width) = if is_narrow {
    (120, 72)
  } else {
    (170, 80)
  }

  about: List<data_table.Column> = [
    data_table.column("name", "Duty", width: duty_width, cell_class: "wrap"),
    data_table.column("status", "Status", hidden: is_narrow, width: 124),
  ]
  about + people.map(it => data_table.column(it.id, it.name, width: person_width, has_data: false))
}

// This many fit across A4 in portrait, with room for a long first name.
const people_per_printed_table = 6

// A screen has one table, which scrolls. Paper can't, so it has a table for every few people.
view GridTables(whole: Grid) {
  var width = full_layout_width
  var is_printing = false
  var query = Query {}  // So that paper has the screen's order.
  live is_narrow = @width < full_layout_width
  live shown_columns = columns(whole.people, @is_narrow).filter(it => not it.hidden)

  fn follow_device(element: HTMLElement) {
    @width = element.client_width

    // It has no width while it's hidden for printing, and has to come back as it was.
    ResizeObserver(_ => if element.client_width > 0 { @width = element.client_width })
      .observe(element)
    window.on_beforeprint(_ => @is_printing = true)
    window.on_afterprint(_ => @is_printing = false)
  }

  <div class="on-screen" class.narrow-grid={@is_narrow} on.mount={follow_device(element)}>
    if data_table.total_width(@shown_columns) > @width {
      <ScrollHint whole="{whole.people.size} people"/>
    }
    <GridTable
      whole={whole}
      people={whole.people}
      is_narrow={@is_narrow}
      query={@query}
      is_paged={false}
      on.query={@query = value}
    />
  </div>
  if @is_printing {
    for people in whole.people.chunks(people_per_printed_table).list() key people[0].id {
      <div class="on-paper narrow-grid">
        // An unpaged table draws just the rows in view, so this has one page that holds them all.
        <GridTable
          whole={whole}
          people={people}
          is_narrow={true}
          query={@query.with_page_size(max(whole.rows.size, 1))}
          is_paged={true}
        />
      </div>
    }
  }
}

view GridTable(
  whole: Grid,
  people: List<Teammate>,
  is_narrow: Bool,
  query: Query,
  is_paged: Bool,
  on.query: Query,
) {
  live rows = whole.rows.map(row => TableRow {
    id: row.cover.duty.id,
    name: row.cover.duty.details.name,
    status: row.cover.status,
  })

  live ratings = Map.of(whole.rows, row => (row.cover.duty.id, row.ratings))
  live table = data_table.table(
    @rows,
    row => row.id,
    columns(people, is_narrow),
    query,
    is_paged: is_paged,
    on.query: on.query(value),
  )

  <data_table.Table
    table={@table}
    label="Skills grid"
    empty="No duties are listed yet."
    cards={false}
    class="pin-first skills-grid"
  >
    view cell(row, field) {
      match field {
        "name" => <div class="duty">
          <a class="title" href="/duties/{row.id}">{row.name}</a>
          if is_narrow { <StatusBadge status={row.status}/> }
        </div>
        "status" => <StatusBadge status={row.status}/>
        else => <AnswerCell
          given={
            @ratings.get(row.id)?.first_where(it => it.person_id == field)?.answer else Answer {}
          }
        />
      }
    }
  </data_table.Table>
}

view AnswerCell(given: Answer) {
  <span
    class="answer"
    class.counts={given.can_cover()}
    role="img"
    aria-label={given.described()}
    data-tip={given.described()}
  >
    if given.level is some(level) { <LevelMark level={level}/> } else { "–" }
    if given.is_willing_learner() { <LearnMark/> }
  </span>
}
