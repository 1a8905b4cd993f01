// The forms for booking leave and changing it.
import editing { Draft }
import time { Date }
import widgets/dialog
import ../../share/dates { Dates }
import ../../share/diary { Booking, Diary }
import ../../src/leave
import ./layout { Field }
import ./leave_warning { LeaveWarning }

// `diaries` are those that the user may book in. A member has just their own, so isn't asked whose.
pub view BookLeaveDialog(diaries: List<Diary>, on.close) {
  var chosen_id = ""
  var first: Date? = none
  var last: Date? = none
  live whose = if diaries is [own] {
    some(own)
  } else {
    diaries.first_where(it => it.person_id == @chosen_id)
  }

  <dialog.Dialog class="leave-dialog" aria-label="New leave" on.close={on.close()}>
    <h2>"New leave"</h2>
    <form
      on.submit={
        // allow(unchecked-edit): it only adds, and the hidden field says whose leave it is
        _ = await Server.leave.book(form)
        on.close()
      }
    >
      if diaries is [own] {
        <input type="hidden" name="person_id" value={own.person_id}/>
      } else {
        <div>
          <label>
            "Whose leave"
            <select name="person_id" required on.change={@chosen_id = value}>
              <option value="">"Choose…"</option>
              for it in diaries { <option value={it.person_id}>{it.name}</option> }
            </select>
          </label>
        </div>
      }
      <div class="both-days">
        <Field
          label="First day"
          name="first"
          type="date"
          required
          on.input={@first = Date.parse(value)}
        />
        <Field
          label="Last day"
          name="last"
          type="date"
          required
          on.input={@last = Date.parse(value)}
        />
      </div>
      <footer>
        <button type="button" on.click={on.close()}>"Close"</button>
        <button class="primary">"Book"</button>
      </footer>
    </form>
    <div class="warning-room">
      if @whose is some(diary) and @first is some(first) and @last is some(last) {
        <LeaveWarning person_id={diary.person_id} dates={Dates { first, last }}/>
      }
    </div>
  </dialog.Dialog>
}

pub view ChangeLeaveDialog(name: Text, booking: Booking, on.close) {
  var draft = Draft.of(booking.dates)

  <dialog.Dialog class="leave-dialog" aria-label="Change leave" on.close={on.close()}>
    <h2>"Change {name}'s leave"</h2>
    <form
      edits={edit @draft}
      key={booking.id}
      on.submit={
        await Server.leave.update(booking.person_id, booking.id, form)
        on.close()
      }
    >
      <div class="both-days">
        <Field label="First day" type="date" value={edit @draft.first} required/>
        <Field label="Last day" type="date" value={edit @draft.last} required/>
      </div>
      <footer>
        <button type="button" on.click={on.close()}>"Close"</button>
        <button class="primary">"Save"</button>
      </footer>
    </form>
    <div class="warning-room">
      if @draft.value() is some(dates) {
        <LeaveWarning person_id={booking.person_id} dates={dates} in_place_of={booking.id}/>
      }
    </div>
  </dialog.Dialog>
}
