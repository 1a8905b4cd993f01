// Every pairing in the team, with those that need the lead's attention first.
import ../../src/training
import ./layout { Shell }
import ./training_list { TrainingList }

view TrainingScreen() at "/training" in Shell {
  live trainings = await Server.training.list()

  <title>"Training"</title>
  <header>
    <hgroup>
      <h1>"Training"</h1>
      <p>"Who is learning what. It's done when the learner says that they can do it alone."</p>
    </hgroup>
  </header>
  if @trainings.is_empty() {
    <div class="empty">
      <p>"Nobody has been paired yet."</p>
      <a class="button" href="/cover">"See the suggestions"</a>
    </div>
  } else {
    <TrainingList trainings={@trainings}/>
  }
}
