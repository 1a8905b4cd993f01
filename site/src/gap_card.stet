// The card for one gap in a duty's cover, and the handover that could be made before it.
import ../../src/handover { Handover }
import ../../src/outlook { Gap }
import ../../src/training { Training }
import ./card_parts {
  CardHeading, PairButton, PairingLine, SuggestedLearner, SuggestedTeacher, SuggestionBox,
  SuggestionPart,
}
import ./wording

// `trainings` are the duty's. `away` has the ids of everyone on leave on the gap's first day.
pub view GapCard(gap: Gap, trainings: List<Training>, away: List<Text>) {
  live which = "{gap.duty_name}, {gap.dates.described()}"

  <article class="card stack gap">
    <CardHeading
      duty_id={gap.duty_id}
      name={gap.duty_name}
      status={gap.status}
      count={gap.count}
      needed={gap.needed}
    />
    <div class="row">
      <p class="situation">
        <strong>{gap.dates.described()}</strong>", without {wording.listed(gap.missing)}"
      </p>
      <a
        class="end try-it"
        href="/cover?away={away.join(",")}"
        aria-label="Try it on Cover: {@which}"
      >
        "Try it on Cover"
      </a>
    </div>
    for i, it in trainings key it.learner.id {
      // A row wraps, so the badge can go under a long line.
      <PairingLine training={it} class="row">
        if not gap.are_in_time[i] { <span class="badge warning">"Not in time"</span> }
      </PairingLine>
    }
    if gap.plan is some(plan) {
      <SuggestionBox>
        match plan {
          :suggested(pair) => <SuggestedHandover pair={pair} duty_id={gap.duty_id} which={@which}/>
          :no_free_learner => <p>"No willing learner is free."</p>
          :no_teacher => <p>"Nobody can teach it."</p>
          :no_shared_day => <p>"No shared day is left."</p>
        }
      </SuggestionBox>
    }
  </article>
}

view SuggestedHandover(pair: Handover, duty_id: Text, which: Text) {
  <SuggestedLearner learner={pair.learner}/>
  <SuggestedTeacher teacher={pair.teacher}/>
  <SuggestionPart label="Before the gap">
    <p>{pair.shared_days.with_noun("shared day", "shared days")}</p>
  </SuggestionPart>
  <PairButton duty_id={duty_id} learner={pair.learner} teacher={pair.teacher} which={which}/>
}
