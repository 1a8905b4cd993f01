// The form in which a lead sets the team's working days and its time zone.
import editing { Draft }
import text_search
import widgets/combobox
import widgets/dialog
import ../../share/weekday { Weekday }
import ../../src/calendar
import ../../src/state { Calendar }

pub view CalendarDialog(saved: Calendar, on.close) {
  var draft = Draft.of(saved)
  var search = ""
  live zones = Server.calendar.time_zones()
  live matches = @zones.map(names => names.filter(it => is_match(it, @search)).map(option))

  <dialog.Dialog aria-label="Team calendar" on.close={on.close()}>
    <h2>"Team calendar"</h2>
    <form
      edits={edit @draft}
      key="calendar"
      on.submit={
        await Server.calendar.update(form)
        on.close()
      }
    >
      <fieldset name="working_days">
        <legend>"Working days"</legend>
        for day in Weekday.all {
          <label>
            <input type="checkbox" value={day.name} checked={edit @draft.working_days}/>{day.label}
          </label>
        }
      </fieldset>
      <div>
        <label>
          "Time zone"
          <combobox.SelectField
            value={edit @draft.time_zone}
            options={@matches}
            saved={option(saved.time_zone)}
            not_an_option="Choose a known time zone, such as Europe/London."
            on.search={@search = value}
          />
          <small>"It decides what today's date is."</small>
        </label>
      </div>
      <footer>
        <button type="button" on.click={on.close()}>"Cancel"</button>
        <button class="primary">"Save"</button>
      </footer>
    </form>
  </dialog.Dialog>
}

fn option(zone: Text) -> combobox.Option { combobox.Option { value: zone, label: zone } }

// "new york" finds America/New_York.
fn is_match(zone: Str, search: Str) -> Bool { text_search.contains(zone, search.replace(" ", "_")) }
