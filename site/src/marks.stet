// The small drawings that several screens use. Each has words beside it, or a label.
import ../../share/answer { Level }

// A circle that fills up as the level rises.
pub view LevelMark(level: Level) {
  <span class="level-mark {level.name}" aria-hidden="true"></span>
}
