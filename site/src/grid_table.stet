// A table of duties by people. The grid's screen and its printout are both drawn with it.
import fields
import extra/data_table
import ../../share/answer { Answer }
import ../../share/status { Status }
import ../../src/access { Teammate }
import ../../src/grid { Grid }
import ./marks { LearnMark, LevelMark, StatusBadge }

// A compact table has each status under its duty's name, which leaves more room for people.
pub table Density | duty_width: data_table.Width | person_width: data_table.Width {
  roomy           | 170                          | 80
  compact         | 120                          | 72
}

pub data TableRow { id: Text, name: Text, status: Status }

pub TableRow is fields.Fields

pub fn rows(whole: Grid) -> List<TableRow> {
  whole.rows.map(row => TableRow {
    id: row.cover.duty.id,
    name: row.cover.duty.details.name,
    status: row.cover.status,
  })
}

// A person's column has their id as its field.
pub fn columns(people: [Teammate], density: Density) -> List<data_table.Column> {
  about: List<data_table.Column> = [
    data_table.column("name", "Duty", width: density.duty_width, cell_class: "wrap"),
    data_table.column("status", "Status", hidden: density is :compact, width: 124),
  ]
  about + people.map(
    it => data_table.column(it.id, it.name, width: density.person_width, has_data: false)
  )
}

// `table` is made from `rows` and `columns`, with the same grid and density.
pub view GridTable(table: data_table.table<TableRow>, whole: Grid, density: Density) {
  live ratings = Map.of(whole.rows, row => (row.cover.duty.id, row.ratings))

  <data_table.Table
    table={table}
    label="Skills grid"
    empty="No duties are listed yet."
    cards={false}
    class="pin-first skills-grid"
    class.compact={density is :compact}
  >
    view cell(row, field) {
      match field {
        "name" => <div class="duty">
          <a class="title" href="/duties/{row.id}">{row.name}</a>
          if density is :compact { <StatusBadge status={row.status}/> }
        </div>
        "status" => <StatusBadge status={row.status}/>
        else => <AnswerCell
          given={
            @ratings.get(row.id)?.first_where(it => it.person_id == field)?.answer else Answer {}
          }
        />
      }
    }
  </data_table.Table>
}

view AnswerCell(given: Answer) {
  <span
    class="answer"
    class.counts={given.can_cover()}
    role="img"
    aria-label={given.described()}
    data-tip={given.described()}
  >
    if given.level is some(level) { <LevelMark level={level}/> } else { "–" }
    if given.is_willing_learner() { <LearnMark/> }
  </span>
}
