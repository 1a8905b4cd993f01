// The card for one weak spot: who covers it now, and who could be trained.
import ../../src/cover { Rating }
import ../../src/report { Finding }
import ../../src/suggest { Suggestion }
import ./marks { PersonTag, Seats, StatusBadge }
import ./wording

pub view WeakSpot(finding: Finding) {
  live duty = finding.cover.duty
  live unasked = finding.closest.filter(it => not it.answer.wants_to_learn)

  <article class="card stack weak-spot" data-tone={finding.cover.status.tone}>
    <div class="row">
      <h3><a class="title" href="/duties/{@duty.id}">{@duty.details.name}</a></h3>
      <StatusBadge status={finding.cover.status}/>
      <span class="end">
        <Seats count={finding.cover.covering.size} needed={@duty.details.needed}/>
      </span>
    </div>
    <p class="situation">
      <span class="muted">"{@duty.details.cadence.label} · "</span>{situation(finding)}
    </p>
    if finding.suggestion is some(suggestion) {
      <SuggestedPair suggestion={suggestion} absent={finding.absent}/>
    }
    if not @unasked.is_empty() {
      <p class="muted closest">
        "{wording.names(@unasked)} can do it with help, but {if @unasked.size == 1 { "hasn't" } else { "haven't" }} asked to learn it."
      </p>
    }
  </article>
}

fn situation(finding: Finding) -> Text {
  (covering, missed) = (finding.cover.covering, finding.absent.filter(it => it.answer.can_cover()))
  match (covering.is_empty(), missed.is_empty()) {
    (true, true) => "Nobody can do it alone."
    (false, true) => "Only {wording.names(covering)} can do it."
    (true, false) => "Without {wording.names(missed)}, nobody can do it alone."
    (false, false) => "Without {wording.names(missed)}, only {wording.names(covering)} can do it."
  }
}

view SuggestedPair(suggestion: Suggestion, absent: List<Rating>) {
  <div class="pair">
    <div class="learner">
      <small>"Suggested learner"</small>
      if suggestion.learner is some(learner) {
        <PersonTag name={learner.name} note={starting_point(learner)}/>
      } else {
        <p>
          {nobody("has asked to learn it", absent.filter(it => it.answer.is_willing_learner()))}
        </p>
      }
    </div>
    <div class="teacher">
      <small>"Suggested teacher"</small>
      if suggestion.teacher is some(teacher) {
        <PersonTag name={teacher.name} note="Able to teach"/>
      } else {
        <p>{nobody("can teach it", absent.filter(it => it.answer.can_teach()))}</p>
      }
    </div>
  </div>
}

fn starting_point(learner: Rating) -> Text { learner.answer.level?.label else "Not rated" }

// If the right person is only away, the lead could still arrange something before they go.
fn nobody(who: Str, absent: [Rating]) -> Text {
  if absent.is_empty() {
    "Nobody {who}."
  } else {
    "Nobody {who} but {wording.names(absent)}, who would be away."
  }
}
