// The warning in the forms for leave. It only reads, and the forms don't wait for it.
import ../../share/dates { Dates }
import ../../src/account
import ../../src/warning

// `in_place_of` is the id of the booking that's being changed.
pub view LeaveWarning(person_id: Text, dates: Dates, in_place_of: Text? = none) {
  live found = Server.warning.short_duties(person_id, dates, in_place_of)
  live is_lead = Server.account.is_lead()

  // A screen reader only announces a status that was there before its text came.
  <div class="announced" role="status">
    if @found is some(duties) and not duties.is_empty() {
      <div class="alert warning short-duties" tabindex="0">
        <strong>"This would leave duties short"</strong>
        <ul>
          for it in duties {
            <li>"{it.name}: {it.days.with_noun("working day", "working days")}"</li>
          }
        </ul>
        if @is_lead == false {
          <small>"Other people's leave is private, so it isn't counted."</small>
        }
      </div>
    }
  </div>
}
