// The card for one weak spot: who covers it now, and who could be trained.
import ../../src/cover { Rating }
import ../../src/report { Finding }
import ../../src/suggest { Suggestion }
import ./marks { PersonTag, Seats, StatusBadge }
import ./wording

pub view WeakSpot(finding: Finding) {
  live duty = finding.cover.duty
  live unasked = finding.closest.filter(it => not it.answer.wants_to_learn)

  <article class="card stack weak-spot" data-tone={finding.cover.status.tone}>
    <div class="row">
      <h3><a class="title" href="/duties/{@duty.id}">{@duty.details.name}</a></h3>
      <StatusBadge status={finding.cover.status}/>
      <span class="end">
        <Seats count={finding.cover.covering.size} needed={@duty.details.needed}/>
      </span>
    </div>
    <p class="situation">
      <span class="muted">"{@duty.details.cadence.label} · "</span>{situation(finding)}
    </p>
    if finding.suggestion is some(suggestion) { <SuggestedPair suggestion={suggestion}/> }
    if not @unasked.is_empty() {
      <p class="muted closest">
        "{wording.names(@unasked)} can do it with help, but {if @unasked.size == 1 { "hasn't" } else { "haven't" }} asked to learn it."
      </p>
    }
  </article>
}

fn situation(finding: Finding) -> Text {
  covering = finding.cover.covering
  if covering.is_empty() {
    "Nobody can do it alone."
  } else {
    "Only {wording.names(covering)} can do it."
  }
}

view SuggestedPair(suggestion: Suggestion) {
  <div class="pair">
    <div class="learner">
      <small>"Suggested learner"</small>
      if suggestion.learner is some(learner) {
        <PersonTag name={learner.name} note={starting_point(learner)}/>
      } else {
        <p>"Nobody has asked to learn it."</p>
      }
    </div>
    <div class="teacher">
      <small>"Suggested teacher"</small>
      if suggestion.teacher is some(teacher) {
        <PersonTag name={teacher.name} note="Able to teach"/>
      } else {
        <p>"Nobody can teach it."</p>
      }
    </div>
  </div>
}

fn starting_point(learner: Rating) -> Text { learner.answer.level?.label else "Not rated" }
