// Pairings as a lead sees them, and the form for a new one.
import calls
import widgets/dialog
import widgets/relative_time { RelativeTime }
import ../../src/cover { Rating }
import ../../src/training { Training }
import ./marks { PersonTag }

pub view TrainingList(trainings: List<Training>) {
  <ul class="list">
    for it in trainings.sorted_by(training => Int(training.stage))
        key "{it.duty_id} {it.learner.id}" {
      <TrainingRow shown={it}/>
    }
  </ul>
}

view TrainingRow(shown: Training) {
  live decision = calls.deciding_on(shown)

  <li class="training">
    <PersonTag name={shown.learner.name} note="with {shown.teacher.name}"/>
    <div>
      <a class="title" href="/duties/{shown.duty_id}">{shown.duty_name}</a>
      <small>"Paired " <RelativeTime at={shown.started_at} is_past={true}/></small>
    </div>
    <span class="badge {shown.stage.tone}">{shown.stage.label}</span>
    <button
      class="ghost small"
      aria-label="Remove {shown.learner.name} from {shown.duty_name}"
      on.click={
        if shown.stage is :under_way {
          question = "End {shown.learner.name}'s training with {shown.teacher.name}?"
          if not await dialog.confirm(question, accept: "End it", is_destructive: true) { return }
        }

        await Server.training.remove(@decision.seen)
      }
    >
      "Remove"
    </button>
  </li>
}

// For a lead who wants another pair than the one that's suggested. `trainings` are this duty's.
pub view PairForm(duty_id: Text, ratings: List<Rating>, trainings: List<Training>) {
  live paired = trainings.filter(it => it.stage is :under_way).map(it => it.learner.id)
  live learners =
    ratings.filter(it => it.answer.is_willing_learner() and not @paired.has(it.person_id))
  live teachers = ratings.filter(it => it.answer.can_teach())

  if @learners.is_empty() {
    <p class="muted">"Nobody is waiting to learn it."</p>
  } else if @teachers.is_empty() {
    <p class="muted">
      "There's someone who'd like to learn it, but nobody in the team can teach it."
    </p>
  } else {
    <form
      class="pair-form"
      on.submit={
        await Server.training.start(duty_id, form)
        form.reset()
      }
    >
      <PersonSelect label="Learner" name="learner_id" choices={@learners}/>
      <PersonSelect label="Teacher" name="teacher_id" choices={@teachers}/>
      <button class="primary">"Pair them"</button>
    </form>
  }
}

view PersonSelect(label: Str, choices: List<Rating>, ...select) {
  <div>
    <label>
      {label}
      <select required ...>
        <option value="">"Choose…"</option>
        for choice in choices { <option value={choice.person_id}>{choice.name}</option> }
      </select>
    </label>
  </div>
}
