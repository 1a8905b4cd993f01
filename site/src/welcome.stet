// What a visitor sees: what the app is for, and the form to sign in.
import ../../share/answer { Level }
import ./layout { Brand }
import ./marks { LevelMark }
import ./sign_in { SignInForm }

// It takes the place of the Shell, whose queries a visitor is refused, so it has its own <main>.
pub view Welcome() {
  <main class="welcome entrance">
    <div class="stack">
      <Brand/>
      <p class="question">"If someone were off tomorrow, who could cover it?"</p>
      <p class="muted">
        "Say how well you know each of your team's duties, and which you'd like to learn. Your lead can then see what rests on one person, and find you a teacher."
      </p>
      <div class="levels">
        for level in Level.all {
          <span class="row"><LevelMark level={level}/>{level.label}</span>
        }
      </div>
    </div>
    <SignInForm/>
  </main>
}
