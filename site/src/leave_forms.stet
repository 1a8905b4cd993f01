// The forms for booking leave and changing it.
import editing { Draft }
import widgets/dialog
import ../../share/dates { Dates }
import ../../share/diary { Booking, Diary }
import ../../src/leave
import ./layout { Field }
import ./leave_warning { LeaveWarning }

// `diaries` are those that the user may book in. A member has just their own, so isn't asked whose.
pub view BookLeaveDialog(diaries: List<Diary>, on.close) {
  var chosen_id = ""
  var draft = Draft<Dates>.blank()
  live whose = if diaries is [own] {
    some(own)
  } else {
    diaries.first_where(it => it.person_id == @chosen_id)
  }

  <dialog.Dialog class="leave-dialog" aria-label="New leave" on.close={on.close()}>
    <h2>"New leave"</h2>
    <form
      edits={edit @draft}
      key="new"
      on.submit={
        _ = await Server.leave.book(form)
        on.close()
      }
    >
      if diaries is [own] {
        <input type="hidden" name="person_id" value={own.person_id}/>
      } else {
        <div>
          <label>
            "Whose leave"
            <select name="person_id" required on.change={@chosen_id = value}>
              <option value="">"Choose…"</option>
              for it in diaries { <option value={it.person_id}>{it.name}</option> }
            </select>
          </label>
        </div>
      }
      <DateFields dates={edit @draft}/>
      <footer>
        <button type="button" on.click={on.close()}>"Close"</button>
        <button class="primary">"Book"</button>
      </footer>
    </form>
    <div class="warning-room">
      if @whose is some(diary) and @draft.value() is some(dates) {
        <LeaveWarning person_id={diary.person_id} dates={dates}/>
      }
    </div>
  </dialog.Dialog>
}

pub view ChangeLeaveDialog(name: Text, booking: Booking, on.close) {
  var draft = Draft.of(booking.dates)

  <dialog.Dialog class="leave-dialog" aria-label="Change leave" on.close={on.close()}>
    <h2>"Change {name}'s leave"</h2>
    <form
      edits={edit @draft}
      key={booking.id}
      on.submit={
        await Server.leave.update(booking.person_id, booking.id, form)
        on.close()
      }
    >
      <DateFields dates={edit @draft}/>
      <footer>
        <button type="button" on.click={on.close()}>"Close"</button>
        <button class="primary">"Save"</button>
      </footer>
    </form>
    <div class="warning-room">
      if @draft.value() is some(dates) {
        <LeaveWarning person_id={booking.person_id} dates={dates} in_place_of={booking.id}/>
      }
    </div>
  </dialog.Dialog>
}

// The form and its warning both read this draft, which has no value if a field would be refused.
view DateFields(edit dates: Draft<Dates>) {
  <div class="both-days">
    <Field label="First day" type="date" value={edit @dates.first} required/>
    <Field label="Last day" type="date" value={edit @dates.last} required/>
  </div>
}
