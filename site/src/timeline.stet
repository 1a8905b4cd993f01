// Everyone's leave in a period, with a row for each person who has any, and a column for each day.
import browser
import time { Date }
import widgets/tooltips
import ../../share/dates { Dates }
import ../../share/diary { Diary }
import ./scroll_hint { ScrollHint }

pub view Timeline(period: Dates, diaries: List<Diary>) {
  live rows = diaries.filter(diary => diary.bookings.any(it => it.dates.overlaps(period)))
  live day_count = time.days_between(period.first, period.last) + 1
  var is_cut_off = false

  fn follow_width(element: HTMLElement) {
    @is_cut_off = element.scroll_width > element.client_width
    ResizeObserver(_ => @is_cut_off = element.scroll_width > element.client_width).observe(element)
  }

  if @rows.is_empty() {
    <p class="empty">"No leave is booked in this period."</p>
  } else {
    if @is_cut_off { <ScrollHint whole="{@day_count} days"/> }
    <div
      class="timeline"
      role="region"
      aria-label="Timeline of leave"
      tabindex="0"
      style.--days={@day_count}
      on.mount={follow_width(element)}
    >
      <div class="scale" aria-hidden="true">
        <div class="lane"><span></span><Scale period={period}/></div>
      </div>
      for diary in @rows {
        <div class="lane">
          <span class="name">{diary.name}</span>
          <div class="days">
            for it in diary.bookings if it.dates.overlaps(period) {
              label = "{diary.name}: {it.dates.described()}"
              <Stretch
                dates={it.dates}
                period={period}
                class="bar"
                role="img"
                aria-label={label}
                data-tip={label}
              />
            }
          </div>
        </div>
      }
    </div>
    <tooltips.Tooltips/>
  }
}

// The months, and under them each Monday's date.
view Scale(period: Dates) {
  <div class="days">
    for month in period.first.year_month().through(period.last.year_month()) key "{month}" {
      <Stretch
        dates={Dates { first: month.first_day(), last: month.last_day() }}
        period={period}
        class="month"
      >
        {time.month_names[month.month - 1].first_bytes(3)}
      </Stretch>
    }
    for day in period.first.through(period.last) if day.weekday() == 1 key "{day}" {
      <Stretch dates={Dates { first: day, last: day }} period={period} class="monday">
        {day.day}
      </Stretch>
    }
  </div>
}

// It spans the columns of those of its days that are in the period.
view Stretch(dates: Dates, period: Dates, children: view(), ...span) {
  live start = time.days_between(period.first, max(dates.first, period.first)) + 1
  live end = time.days_between(period.first, min(dates.last, period.last)) + 2

  <span style.grid-column="{@start} / {@end}" ...>children()</span>
}
