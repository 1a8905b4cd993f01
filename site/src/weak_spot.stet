// The card for one weak spot: who covers it now, and who could be trained.
import icons { Icon }
import widgets/relative_time { RelativeTime }
import ../../src/cover { Rating }
import ../../src/report { Finding }
import ../../src/suggest { Suggestion }
import ../../src/training
import ./marks { PersonTag, Seats, StatusBadge }
import ./wording

pub view WeakSpot(finding: Finding) {
  live duty = finding.cover.duty
  live unasked = finding.closest.filter(it => not it.answer.wants_to_learn)

  <article class="card stack weak-spot" data-tone={finding.cover.status.tone}>
    <div class="row">
      <h3><a class="title" href="/duties/{@duty.id}">{@duty.details.name}</a></h3>
      <StatusBadge status={finding.cover.status}/>
      <span class="end">
        <Seats count={finding.cover.covering.size} needed={@duty.details.needed}/>
      </span>
    </div>
    <p class="situation">
      <span class="muted">"{@duty.details.cadence.label} · "</span>{situation(finding)}
    </p>
    for it in finding.trainings key it.learner.id {
      <p class="under-way">
        <Icon name={icons.graduation_cap}/>
        <span>
          "{it.learner.name} is learning it from {it.teacher.name}. "
          <span class="muted">"Paired " <RelativeTime at={it.started_at} is_past={true}/> "."</span>
        </span>
      </p>
    }
    if finding.suggestion is some(suggestion) {
      <SuggestedPair suggestion={suggestion} finding={finding}/>
    }
    if not @unasked.is_empty() {
      <p class="muted closest">
        "{wording.names(@unasked)} can do it with help, but {if @unasked.size == 1 { "hasn't" } else { "haven't" }} asked to learn it."
      </p>
    }
  </article>
}

fn situation(finding: Finding) -> Text {
  (covering, missed) = (finding.cover.covering, finding.absent.filter(it => it.answer.can_cover()))
  match (covering.is_empty(), missed.is_empty()) {
    (true, true) => "Nobody can do it alone."
    (false, true) => "Only {wording.names(covering)} can do it."
    (true, false) => "Without {wording.names(missed)}, nobody can do it alone."
    (false, false) => "Without {wording.names(missed)}, only {wording.names(covering)} can do it."
  }
}

view SuggestedPair(suggestion: Suggestion, finding: Finding) {
  <div class="pair">
    <div class="learner">
      <small>"Suggested learner"</small>
      if suggestion.learner is some(learner) {
        <PersonTag name={learner.name} note={learner.answer.level?.label else "Not rated"}/>
      } else {
        <p>{why_no_learner(finding)}</p>
      }
    </div>
    <div class="teacher">
      <small>"Suggested teacher"</small>
      if suggestion.teacher is some(teacher) {
        <PersonTag name={teacher.name} note="Able to teach"/>
      } else {
        <p>
          "Nobody can teach it{apart_from(finding.absent.filter(it => it.answer.can_teach()))}."
        </p>
      }
    </div>
    <span class="accept">
      if suggestion.learner is some(learner)
          and suggestion.teacher is some(teacher)
          and not finding.trainings.any(it => it.learner.id == learner.person_id) {
        duty = finding.cover.duty
        <button
          class="primary small"
          aria-label="Pair them for {duty.details.name}"
          on.click={await Server.training.start(duty.id, learner.person_id, teacher.person_id)}
        >
          "Pair them"
        </button>
      }
    </span>
  </div>
}

fn why_no_learner(finding: Finding) -> Text {
  paired = finding.trainings.map(it => it.learner.id)
  absent =
    finding.absent.filter(it => it.answer.is_willing_learner() and not paired.has(it.person_id))
  nobody = if paired.is_empty() { "Nobody" } else { "Nobody else" }
  "{nobody} has asked to learn it{apart_from(absent)}."
}

// If the right person is only away, the lead could still arrange something before they go.
fn apart_from(absent: [Rating]) -> Text {
  if absent.is_empty() { "" } else { " but {wording.names(absent)}, who would be away" }
}
