// What a weak spot's card on Cover and a gap's card on Outlook have in common.
import icons { Icon }
import ../../share/status { Status }
import ../../src/cover { Rating }
import ../../src/training { Training }
import ./marks { PersonTag, Seats, StatusBadge }

// `count` is how many can cover the duty.
pub view CardHeading(duty_id: Text, name: Text, status: Status, count: Int, needed: Int) {
  <div class="row">
    <h3><a class="title" href="/duties/{duty_id}">{name}</a></h3>
    <StatusBadge status={status}/>
    <span class="end"><Seats count={count} needed={needed}/></span>
  </div>
}

// A pairing that's under way. `remark` carries on its sentence, and `children` stand beside that.
pub view PairingLine(training: Training, remark: view() = view() {}, children: view(), ...p) {
  <p class="under-way" ...>
    <Icon name={icons.graduation_cap}/>
    <span>"{training.learner.name} is learning it from {training.teacher.name}." remark()</span>
    children()
  </p>
}

// The shaded box at the foot of a card, which holds the views below.
pub view SuggestionBox(children: view()) { <div class="suggestion">children()</div> }

pub view SuggestionPart(label: Str, children: view(), ...div) {
  <div class="part" ...><small class="muted">{label}</small> children()</div>
}

// `why_nobody` is shown if there's no learner.
pub view SuggestedLearner(learner: Rating?, why_nobody: Str = "") {
  <SuggestionPart label="Suggested learner" class="learner">
    <Chosen person={learner} why_nobody={why_nobody}/>
  </SuggestionPart>
}

pub view SuggestedTeacher(teacher: Rating?, why_nobody: Str = "") {
  <SuggestionPart label="Suggested teacher">
    <Chosen person={teacher} why_nobody={why_nobody}/>
  </SuggestionPart>
}

view Chosen(person: Rating?, why_nobody: Str) {
  if person is some(it) {
    <PersonTag name={it.name} note={it.answer.level?.label else "Not rated"}/>
  } else {
    <p>{why_nobody}</p>
  }
}

// `which` tells it from the screen's other buttons, for someone who can't see which card it's on.
pub view PairButton(duty_id: Text, learner: Rating, teacher: Rating, which: Text) {
  <button
    class="primary small"
    aria-label="Pair them for {which}"
    on.click={await Server.training.start(duty_id, learner.person_id, teacher.person_id)}
  >
    "Pair them"
  </button>
}
