// The card for one weak spot: who covers it now, and who could be trained.
import widgets/relative_time { RelativeTime }
import ../../src/cover { Rating }
import ../../src/report { Finding }
import ../../src/suggest { Suggestion }
import ./card_parts {
  CardHeading, PairButton, PairingLine, SuggestedLearner, SuggestedTeacher, SuggestionBox,
}
import ./wording

pub view WeakSpot(finding: Finding) {
  live duty = finding.cover.duty
  live unasked = finding.closest.filter(it => not it.answer.wants_to_learn)

  <article class="card stack weak-spot" data-tone={finding.cover.status.tone}>
    <CardHeading
      duty_id={@duty.id}
      name={@duty.details.name}
      status={finding.cover.status}
      count={finding.cover.covering.size}
      needed={@duty.details.needed}
    />
    <p class="situation">
      <span class="muted">"{@duty.details.cadence.label} · "</span>{situation(finding)}
    </p>
    for it in finding.trainings key it.learner.id {
      <PairingLine training={it}>
        view remark() {
          " "
          <span class="muted">"Paired " <RelativeTime at={it.started_at} is_past={true}/> "."</span>
        }
      </PairingLine>
    }
    if finding.suggestion is some(suggestion) {
      <SuggestedPair suggestion={suggestion} finding={finding}/>
    }
    if not @unasked.is_empty() {
      <p class="muted closest">
        "{wording.names(@unasked)} can do it with help, but {if @unasked.size == 1 { "hasn't" } else { "haven't" }} asked to learn it."
      </p>
    }
  </article>
}

fn situation(finding: Finding) -> Text {
  (covering, missed) = (finding.cover.covering, finding.absent.filter(it => it.answer.can_cover()))
  match (covering.is_empty(), missed.is_empty()) {
    (true, true) => "Nobody can do it alone."
    (false, true) => "Only {wording.names(covering)} can do it."
    (true, false) => "Without {wording.names(missed)}, nobody can do it alone."
    (false, false) => "Without {wording.names(missed)}, only {wording.names(covering)} can do it."
  }
}

// Unlike a gap, a weak spot may suggest just one of the two.
view SuggestedPair(suggestion: Suggestion, finding: Finding) {
  <SuggestionBox>
    <SuggestedLearner learner={suggestion.learner} why_nobody={why_no_learner(finding)}/>
    <SuggestedTeacher teacher={suggestion.teacher} why_nobody={why_no_teacher(finding)}/>
    <span class="accept">
      if suggestion.learner is some(learner)
          and suggestion.teacher is some(teacher)
          and not finding.trainings.any(it => it.learner.id == learner.person_id) {
        duty = finding.cover.duty
        <PairButton
          duty_id={duty.id}
          learner={learner}
          teacher={teacher}
          which={duty.details.name}
        />
      }
    </span>
  </SuggestionBox>
}

fn why_no_learner(finding: Finding) -> Text {
  paired = finding.trainings.map(it => it.learner.id)
  absent =
    finding.absent.filter(it => it.answer.is_willing_learner() and not paired.has(it.person_id))
  nobody = if paired.is_empty() { "Nobody" } else { "Nobody else" }
  "{nobody} has asked to learn it{apart_from(absent)}."
}

fn why_no_teacher(finding: Finding) -> Text {
  "Nobody can teach it{apart_from(finding.absent.filter(it => it.answer.can_teach()))}."
}

// If the right person is only away, the lead could still arrange something before they go.
fn apart_from(absent: [Rating]) -> Text {
  if absent.is_empty() { "" } else { " but {wording.names(absent)}, who would be away" }
}
