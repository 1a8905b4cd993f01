// What a visitor sees: what the app is for, and the form to sign in.
import ../../share/answer { Level }
import ./marks { LevelMark }
import ./sign_in { SignInForm }

pub view Welcome() {
  <div class="welcome">
    <div class="stack">
      <p class="question">"If someone were off tomorrow, who could cover it?"</p>
      <p class="muted">
        "Say how well you know each of your team's duties, and which you'd like to learn. Your lead can then see what rests on one person, and find you a teacher."
      </p>
      <div class="levels">
        for level in Level.all {
          <span class="row"><LevelMark level={level}/>{level.label}</span>
        }
      </div>
    </div>
    <SignInForm/>
  </div>
}
