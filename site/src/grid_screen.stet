// The whole team at a glance, with a row for each duty and a column for each person.
import fields
import extra/data_table
import widgets/tooltips
import ../../share/answer { Answer, Level }
import ../../share/status { Status }
import ../../src/access { Teammate }
import ../../src/grid { Grid }
import ./layout { Shell }
import ./marks { LearnMark, LevelMark, StatusBadge }

view GridScreen() at "/grid" in Shell {
  live whole = await Server.grid.whole()

  <title>"Skills grid"</title>
  <header>
    <hgroup>
      <h1>"Skills grid"</h1><p>"What everyone has said. Only the shaded answers count as cover."</p>
    </hgroup>
    <a class="button" href="/skills.csv" download="skills.csv">"Download as CSV"</a>
  </header>
  <Legend/>
  <GridTable whole={@whole}/>
  <tooltips.Tooltips/>
}

view Legend() {
  <div class="row legend muted">
    for level in Level.all { <span><LevelMark level={level}/>{level.label}</span> }
    <span><LearnMark/>"Wants to learn"</span>
    <span>"– Not rated"</span>
  </div>
}

data TableRow { id: Text, name: Text, status: Status }

TableRow is fields.Fields

// A person's column has their id as its field.
fn columns(people: [Teammate]) -> List<data_table.Column> {
  about: List<data_table.Column> = [
    data_table.column("name", "Duty", width: 170, cell_class: "wrap"),
    data_table.column("status", "Status", width: 124),
  ]
  about + people.map(it => data_table.column(it.id, it.name, width: 80, has_data: false))
}

view GridTable(whole: Grid) {
  live rows = whole.rows.map(row => TableRow {
    id: row.cover.duty.id,
    name: row.cover.duty.details.name,
    status: row.cover.status,
  })

  live ratings = Map.of(whole.rows, row => (row.cover.duty.id, row.ratings))
  live table = data_table.table(@rows, row => row.id, columns(whole.people), is_paged: false)

  <data_table.Table
    table={@table}
    label="Skills grid"
    empty="No duties are listed yet."
    cards={false}
    class="pin-first skills-grid"
  >
    view cell(row, field) {
      match field {
        "name" => <a class="title" href="/duties/{row.id}">{row.name}</a>
        "status" => <StatusBadge status={row.status}/>
        else => <AnswerCell
          given={
            @ratings.get(row.id)?.first_where(it => it.person_id == field)?.answer else Answer {}
          }
        />
      }
    }
  </data_table.Table>
}

view AnswerCell(given: Answer) {
  <span
    class="answer"
    class.counts={given.can_cover()}
    role="img"
    aria-label={given.described()}
    data-tip={given.described()}
  >
    if given.level is some(level) { <LevelMark level={level}/> } else { "–" }
    if given.is_willing_learner() { <LearnMark/> }
  </span>
}
