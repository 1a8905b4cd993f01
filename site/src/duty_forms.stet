// The forms with which a lead describes a duty.
import editing { Draft }
import widgets/dialog
import widgets/toasts
import ../../share/cadence { Cadence }
import ../../src/access { Duty }
import ../../src/duties
import ../../src/state { DutyDetails }
import ./layout { Field }

// It stays open after each duty, since a lead usually has several to enter.
pub view NewDutyDialog(on.close) {
  var draft = Draft<DutyDetails>.blank()

  <dialog.Dialog aria-label="New duty" on.close={on.close()}>
    <h2>"New duty"</h2>
    <form
      edits={edit @draft}
      key="new-duty"
      on.submit={
        name = @draft.name.text()
        _ = await Server.duties.add(form)
        toasts.show("Added “{name}”.", kind: :success)
        form.reset()
        Window.focus("duty-name")
      }
    >
      <DutyFields details={edit @draft}/>
      <footer>
        <button type="button" on.click={on.close()}>"Close"</button>
        <button class="primary">"Add duty"</button>
      </footer>
    </form>
  </dialog.Dialog>
}

pub view EditDutyDialog(duty: Duty, on.close) {
  var draft = Draft.of(duty.details)

  <dialog.Dialog aria-label="Edit duty" on.close={on.close()}>
    <h2>"Edit duty"</h2>
    <form
      edits={edit @draft}
      key={duty.id}
      on.submit={
        await Server.duties.update(duty.id, form)
        on.close()
      }
    >
      <DutyFields details={edit @draft}/>
      <p class="muted">
        "Everyone's ratings stay. If it has become a different job, add a new duty."
      </p>
      <footer>
        <button type="button" on.click={on.close()}>"Cancel"</button>
        <button class="primary">"Save"</button>
      </footer>
    </form>
  </dialog.Dialog>
}

view DutyFields(edit details: Draft<DutyDetails>) {
  <Field
    label="Name"
    id="duty-name"
    value={edit @details.name}
    required
    autofocus
    autocomplete="off"
  />
  <div class="field-pair">
    <label>
      "How often"
      <select value={edit @details.cadence}>
        for cadence in Cadence.all { <option value={cadence.name}>{cadence.label}</option> }
      </select>
    </label>
    <Field label="Capable people needed" type="number" value={edit @details.needed} required/>
  </div>
  <div>
    <label>
      "What it involves"
      <textarea
        value={edit @details.description}
        placeholder="Optional. Say what doing it alone means, so that everyone rates the same thing."
      ></textarea>
    </label>
  </div>
}
