// The duties as a table to search, sort and filter.
import fields
import extra/data_table { DataTable, FilterOption }
import ../../share/cadence { Cadence }
import ../../share/status { Status }
import ../../src/duties { DutyCover }
import ./marks { Seats, StatusBadge }
import ./wording

data DutyRow {
  id: Text,
  name: Text,
  cadence: Cadence,
  count: Int,
  needed: Int,
  people: Text,
  status: Status,
}

DutyRow is fields.Fields

fn DutyRow.new(cover: DutyCover) -> DutyRow {
  details = cover.duty.details
  DutyRow {
    id: cover.duty.id,
    name: details.name,
    cadence: details.cadence,
    count: cover.covering.size,
    needed: details.needed,
    people: if cover.covering.is_empty() { "Nobody" } else { wording.names(cover.covering) },
    status: cover.status,
  }
}

fn columns() -> List<data_table.Column> {
  cadences = Cadence.all.map(it => FilterOption { value: it.name, label: it.label })
  statuses = Status.all.map(it => FilterOption { value: it.name, label: it.label })
  [
    data_table.column("name", "Duty", cell_class: "wrap"),
    data_table.column("cadence", "How often", options: cadences),
    data_table.column("people", "Who can do it", sortable: false, cell_class: "wrap wide-only"),
    data_table.column("count", "Cover", searchable: false),
    data_table.column("status", "Status", options: statuses, cell_class: "card-top"),
  ]
}

pub view DutyTable(covers: List<DutyCover>) {
  live rows = covers.map(cover => DutyRow(cover))
  live table = data_table.table(@rows, row => row.id, columns())

  <DataTable table={@table} label="Duties">
    view cell(row, field) {
      match field {
        "name" => <a class="title row-link" href="/duties/{row.id}">{row.name}</a>
        "count" => <Seats count={row.count} needed={row.needed}/>
        "status" => <StatusBadge status={row.status}/>
        else => "{@table.cell_text(row, field)}"
      }
    }
  </DataTable>
}
