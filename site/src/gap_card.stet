// The card for one gap in a duty's cover.
import ../../src/outlook { Gap }
import ./marks { Seats, StatusBadge }
import ./wording

// `away` has the ids of everyone who is on leave on the gap's first day.
pub view GapCard(gap: Gap, away: List<Text>) {
  live which = "{gap.duty_name}, {gap.dates.described()}"

  <article class="card stack gap">
    <div class="row">
      <h3><a class="title" href="/duties/{gap.duty_id}">{gap.duty_name}</a></h3>
      <StatusBadge status={gap.status}/>
      <span class="end"><Seats count={gap.count} needed={gap.needed}/></span>
    </div>
    <div class="row">
      <p class="situation">
        <strong>{gap.dates.described()}</strong>", without {wording.listed(gap.missing)}"
      </p>
      <a class="end" href="/cover?away={away.join(",")}" aria-label="Try it on Cover: {@which}">
        "Try it on Cover"
      </a>
    </div>
  </article>
}
