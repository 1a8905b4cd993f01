// The forms for booking leave and changing it.
import editing { Draft }
import widgets/dialog
import ../../share/diary { Booking, Diary }
import ../../src/leave
import ./layout { Field }

// `diaries` are those that the user may book in. A member has just their own, so isn't asked whose.
pub view BookLeaveDialog(diaries: List<Diary>, on.close) {
  <dialog.Dialog aria-label="New leave" on.close={on.close()}>
    <h2>"New leave"</h2>
    <form
      on.submit={
        // allow(unchecked-edit): it only adds, and the hidden field says whose leave it is
        _ = await Server.leave.book(form)
        on.close()
      }
    >
      if diaries is [own] {
        <input type="hidden" name="person_id" value={own.person_id}/>
      } else {
        <div>
          <label>
            "Whose leave"
            <select name="person_id" required>
              <option value="">"Choose…"</option>
              for it in diaries { <option value={it.person_id}>{it.name}</option> }
            </select>
          </label>
        </div>
      }
      <Field label="First day" name="first" type="date" required/>
      <Field label="Last day" name="last" type="date" required/>
      <footer>
        <button type="button" on.click={on.close()}>"Close"</button>
        <button class="primary">"Book"</button>
      </footer>
    </form>
  </dialog.Dialog>
}

pub view ChangeLeaveDialog(name: Text, booking: Booking, on.close) {
  var draft = Draft.of(booking.dates)

  <dialog.Dialog aria-label="Change leave" on.close={on.close()}>
    <h2>"Change {name}'s leave"</h2>
    <form
      edits={edit @draft}
      key={booking.id}
      on.submit={
        await Server.leave.update(booking.person_id, booking.id, form)
        on.close()
      }
    >
      <Field label="First day" type="date" value={edit @draft.first} required/>
      <Field label="Last day" type="date" value={edit @draft.last} required/>
      <footer>
        <button type="button" on.click={on.close()}>"Close"</button>
        <button class="primary">"Save"</button>
      </footer>
    </form>
  </dialog.Dialog>
}
