// Booked leave. A member sees their own, and a lead everyone's.
import calls
import fields
import icons { Icon }
import time { Date }
import extra/data_table
import widgets/dialog
import ../../share/diary { Booking, Diary }
import ../../src/account
import ../../src/leave
import ./layout { Shell }
import ./leave_forms { BookLeaveDialog, ChangeLeaveDialog }

view LeaveScreen() at "/leave" in Shell {
  live is_lead = await Server.account.is_lead()
  live diaries = await Server.leave.list()
  var is_booking = false
  var changing_id: Text? = none

  <title>"Leave"</title>
  <header>
    <hgroup>
      <h1>"Leave"</h1>
      <p>
        if @is_lead {
          "Everyone's booked leave. A member sees only their own."
        } else {
          "Only you and the leads can see your leave."
        }
      </p>
    </hgroup>
    <button class="primary" on.click={@is_booking = true}>
      <Icon name={icons.plus}/>"Book leave"
    </button>
  </header>
  <LeaveTable diaries={@diaries} has_names={@is_lead} on.change={@changing_id = value}/>
  if @is_booking {
    <BookLeaveDialog diaries={@diaries} on.close={@is_booking = false}/>
  }
  for diary in @diaries {
    for booking in diary.bookings if booking.id == @changing_id {
      <ChangeLeaveDialog name={diary.name} booking={booking} on.close={@changing_id = none}/>
    }
  }
}

data TableRow { id: Text, name: Text, first: Date }

TableRow is fields.Fields

// `on.change` is given the id of the booking to change.
view LeaveTable(diaries: List<Diary>, has_names: Bool, on.change: Text) {
  live bookings = Map.of(diaries.flat_map(it => it.bookings), it => (it.id, it))
  live rows = diaries.flat_map(diary => diary.bookings.map(it => TableRow {
    id: it.id,
    name: diary.name,
    first: it.dates.first,
  }))

  live columns = [
    data_table.column("name", "Person", hidden: not has_names, cell_class: "wrap"),
    data_table.column("first", "Dates", cell_class: "wrap", searchable: false),
    data_table.actions_column("Change or cancel", width: 180),
  ]
  live table = data_table.table(@rows, row => row.id, @columns, default_sort: "first")

  if has_names { <data_table.Search table={@table} label="Search by name"/> }
  <data_table.Table table={@table} label="Booked leave" empty="No leave is booked.">
    view cell(row, field) {
      booking = @bookings.get(row.id) else return
      match field {
        "name" => <span class="name">{row.name}</span>
        "first" => <span class="dates">{booking.dates.described()}</span>
        else => <LeaveButtons name={row.name} booking={booking} on.change={on.change(row.id)}/>
      }
    }
  </data_table.Table>
  if @table.page_count > 1 { <data_table.Footer table={@table}/> }
}

view LeaveButtons(name: Text, booking: Booking, on.change) {
  live decision = calls.deciding_on(booking)
  live which = "{name}'s leave, {booking.dates.described()}"

  <button class="ghost small" aria-label="Change {@which}" on.click={on.change()}>"Change"</button>
  <button
    class="ghost small"
    aria-label="Cancel {@which}"
    on.click={
      if await dialog.confirm(
        "Cancel {@which}?",
        accept: "Cancel the leave",
        decline: "Keep it",
        is_destructive: true,
      ) {
        await Server.leave.cancel(@decision.seen)
      }
    }
  >
    "Cancel"
  </button>
}
