// Where a person rates themselves. Each choice shows at once, and is saved in the background.
import icons { Icon }
import ../../share/answer { Answer, Level }
import ../../src/skills { Skill }
import ../../src/training { OwnTraining }
import ./layout { Shell }
import ./marks { LevelMark }

view SkillsScreen() at "/my-skills" in Shell {
  live mine = await Server.skills.mine()
  live own_training = await Server.training.mine()
  live rated = @mine.count(skill => skill.answer.level is not none)

  <title>"My skills"</title>
  <header>
    <hgroup>
      <h1>"My skills"</h1>
      <p>"If it landed on you tomorrow, how would you get on? Only you can change these."</p>
    </hgroup>
    if not @mine.is_empty() {
      <label class="progress">
        "{@rated} of {@mine.size} rated" <progress value={@rated} max={@mine.size}></progress>
      </label>
    }
  </header>
  <TrainingNotice own={@own_training}/>
  if @mine.is_empty() {
    <p class="empty">"There's nothing to rate until a lead has listed the team's duties."</p>
  } else {
    <ul class="list">
      for skill in @mine key skill.cover.duty.id { <SkillRow skill={skill}/> }
    </ul>
    <p class="muted">
      "Your teammates can see what you can do alone or teach. The rest is only for you and the leads, though a teacher sees whom they've been paired with. To take a rating back, press it again."
    </p>
  }
}

view TrainingNotice(own: OwnTraining) {
  if own.learning.size + own.teaching.size > 0 {
    <div class="alert primary own-training">
      <Icon name={icons.graduation_cap}/>
      <div>
        for it in own.learning key it.duty_id {
          <p>"You're learning " <strong>{it.duty_name}</strong> " from {it.teacher.name}."</p>
        }
        for it in own.teaching key "{it.duty_id} {it.learner.id}" {
          <p>"You're teaching " <strong>{it.duty_name}</strong> " to {it.learner.name}."</p>
        }
      </div>
    </div>
  }
}

view SkillRow(skill: Skill) {
  live id = skill.cover.duty.id
  live details = skill.cover.duty.details
  live shown = Answer {
    level: if Server.skills.rate.pending_for(@id) is some(call) {
      call.level
    } else {
      skill.answer.level
    },
    wants_to_learn: Server.skills.ask_to_learn.pending_for(@id)?.wants_to_learn
      else skill.answer.wants_to_learn,
  }

  // Pressing the chosen level takes it back, but the second half of a double click mustn't.
  fn press(level: Level, click_count: Int) {
    is_taken_back = @shown.level == level and click_count < 2
    Server.skills.rate(@id, if is_taken_back { none } else { level })
  }

  <li class="skill">
    <div>
      <a class="title" href="/duties/{@id}">{@details.name}</a>
      if @shown.level is none { <span class="badge primary">"Not rated"</span> }
      if skill.cover.status.is_weak { <span class="badge warning">"Needs more people"</span> }
      <small>
        {@details.cadence.label}
        if not @details.description.is_blank() { " · {@details.description}" }
      </small>
    </div>
    <div class="segmented" role="group" aria-label="Your rating for {@details.name}">
      for level in Level.all {
        <button
          aria-label="{@details.name}: {level.short_label}"
          aria-pressed={@shown.level == level}
          on.click={press(level, event.click_count)}
        >
          <LevelMark level={level}/>{level.short_label}
        </button>
      }
    </div>
    if @shown.can_cover() {
      <span class="muted">"You count as cover"</span>
    } else {
      <label>
        <input
          type="checkbox"
          aria-label="I'd like to learn {@details.name}"
          checked={@shown.wants_to_learn}
          on.change={Server.skills.ask_to_learn(@id, checked)}
        />
        "I'd like to learn"
      </label>
    }
  </li>
}
