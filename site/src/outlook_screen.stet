// What booked leave will do to the team's cover. It's only for leads.
import icons { Icon }
import ../../share/diary
import ../../src/calendar
import ../../src/outlook
import ./calendar_form { CalendarDialog }
import ./gap_card { GapCard }
import ./layout { Shell }
import ./timeline { Timeline }

view OutlookScreen() at "/outlook" in Shell {
  live found = await Server.outlook.from_today()
  live settings = await Server.calendar.settings()
  var is_editing = false

  <title>"Outlook"</title>
  <header>
    <hgroup>
      <h1>"Outlook"</h1><p>"{@found.period.described()}, going by today's ratings."</p>
    </hgroup>
    <button on.click={@is_editing = true}>
      <Icon name={icons.settings}/>"Working days and time zone"
    </button>
  </header>
  if @is_editing {
    <CalendarDialog saved={@settings} on.close={@is_editing = false}/>
  }
  <section>
    <h2>"Who is on leave"</h2>
    <Timeline period={@found.period} diaries={@found.diaries}/>
  </section>
  <section>
    <h2>"Gaps"</h2>
    if @found.gaps.is_empty() {
      <p class="empty">"There are no gaps in this period."</p>
    }
    <div>
      for gap in @found.gaps key "{gap.duty_id} {gap.dates.first}" row_height 220 {
        <GapCard
          gap={gap}
          trainings={@found.trainings.filter(it => it.duty_id == gap.duty_id)}
          away={diary.ids_on_leave(@found.diaries, gap.dates.first)}
        />
      }
    </div>
  </section>
}
