// The card for one gap in a duty's cover, and the handover that could be made before it.
import icons { Icon }
import ../../src/handover { Handover }
import ../../src/outlook { Gap }
import ../../src/training { Training }
import ./marks { PersonTag, Seats, StatusBadge }
import ./wording

// `trainings` are the duty's. `away` has the ids of everyone on leave on the gap's first day.
pub view GapCard(gap: Gap, trainings: List<Training>, away: List<Text>) {
  live which = "{gap.duty_name}, {gap.dates.described()}"

  <article class="card stack gap">
    <div class="row">
      <h3><a class="title" href="/duties/{gap.duty_id}">{gap.duty_name}</a></h3>
      <StatusBadge status={gap.status}/>
      <span class="end"><Seats count={gap.count} needed={gap.needed}/></span>
    </div>
    <div class="row">
      <p class="situation">
        <strong>{gap.dates.described()}</strong>", without {wording.listed(gap.missing)}"
      </p>
      <a class="end" href="/cover?away={away.join(",")}" aria-label="Try it on Cover: {@which}">
        "Try it on Cover"
      </a>
    </div>
    for i, it in trainings key it.learner.id {
      <p class="row under-way">
        <Icon name={icons.graduation_cap}/>
        <span>"{it.learner.name} is learning it from {it.teacher.name}."</span>
        if not gap.are_in_time[i] { <span class="badge warning">"Not in time"</span> }
      </p>
    }
    if gap.plan is some(plan) {
      <div class="plan">
        match plan {
          :suggested(pair) => <SuggestedHandover pair={pair} duty_id={gap.duty_id} which={@which}/>
          :no_free_learner => <p>"No willing learner is free."</p>
          :no_teacher => <p>"Nobody can teach it."</p>
          :no_shared_day => <p>"No shared day is left."</p>
        }
      </div>
    }
  </article>
}

view SuggestedHandover(pair: Handover, duty_id: Text, which: Text) {
  <div>
    <small class="muted">"Suggested learner"</small>
    <PersonTag name={pair.learner.name} note={pair.learner.answer.level?.label else "Not rated"}/>
  </div>
  <div>
    <small class="muted">"Suggested teacher"</small>
    <PersonTag name={pair.teacher.name} note="Able to teach"/>
  </div>
  <div>
    <small class="muted">"Before the gap"</small>
    <p>{pair.shared_days.with_noun("shared day", "shared days")}</p>
  </div>
  <button
    class="primary small"
    aria-label="Pair them for {which}"
    on.click={await Server.training.start(duty_id, pair.learner.person_id, pair.teacher.person_id)}
  >
    "Pair them"
  </button>
}
