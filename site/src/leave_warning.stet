// The warning in the forms for leave. It only reads, and the forms don't wait for it.
import tab
import ../../share/dates { Dates }
import ../../src/account
import ../../src/warning { ShortDuty }

// `in_place_of` is the id of the booking that's being changed.
pub view LeaveWarning(person_id: Text, dates: Dates, in_place_of: Text? = none) {
  var duties: List<ShortDuty> = []
  live is_lead = Server.account.is_lead()  // The screen has this already, so it's never loading.

  // This isn't a live query, since Stet won't send a form that edits a draft while one is loading.
  task follow {
    run while tab.visible
    restart on person_id, dates, in_place_of

    @duties = []
    await sleep(100ms)  // A date that's being typed changes at each key.
    loop {
      // As with a live query, a failure shows no warning, and the layout tells of an outage.
      @duties = await Server.warning.short_duties(person_id, dates, in_place_of) catch _ { [] }
      await sleep(2s)
    }
  }

  // A screen reader only announces a status that was there before its text came.
  <div class="announced" role="status">
    if not @duties.is_empty() {
      <div class="alert warning short-duties" tabindex="0">
        <strong>"This would leave duties short"</strong>
        <ul>
          for it in @duties {
            <li>"{it.name}: {it.days.with_noun("working day", "working days")}"</li>
          }
        </ul>
        if @is_lead == false {
          <small>"Other people's leave is private, so it isn't counted."</small>
        }
      </div>
    }
  </div>
}
