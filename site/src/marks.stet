// The small drawings that several screens use. Each has words beside it, or a label.
import avatar { Avatar }
import icons { Icon }
import ../../share/answer { Level }
import ../../share/status { Status }

// A circle that fills up as the level rises.
pub view LevelMark(level: Level) {
  <span class="level-mark {level.name}" aria-hidden="true"></span>
}

pub view LearnMark() { <span class="learn-mark"><Icon name={icons.hand}/></span> }

pub view StatusBadge(status: Status) { <span class="badge {status.tone}">{status.label}</span> }

// With more than this, nobody could count them at a glance.
const most_seats_drawn = 8

// A filled seat for each capable person, and an empty one for each that's missing.
pub view Seats(count: Int, needed: Int) {
  live total = max(count, needed)

  <span class="seats">
    if @total <= most_seats_drawn {
      for i in 0..@total {
        <i class={if i < count { "filled" } else { "missing" }}></i>
      }
    }
    <span>"Has {count}, needs {needed}"</span>
  </span>
}

pub view PersonTag(name: Str, note: Str = "") {
  <span class="person">
    <Avatar name={name} aria-hidden="true"/>
    <span>
      <span class="name">{name}</span>
      if not note.is_empty() { <small class="note">{note}</small> }
    </span>
  </span>
}
