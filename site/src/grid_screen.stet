// The whole team at a glance, with a row for each duty and a column for each person.
import extra/data_table { Query }
import widgets/tooltips
import ../../share/answer { Level }
import ../../src/grid
import ./grid_on_paper { GridOnPaper }
import ./grid_on_screen { GridOnScreen }
import ./layout { Shell }
import ./marks { LearnMark, LevelMark }

view GridScreen() at "/grid" in Shell {
  live whole = await Server.grid.whole()
  var query = Query {}  // It's kept here so that paper has the screen's order.

  <title>"Skills grid"</title>
  <header>
    <hgroup>
      <h1>"Skills grid"</h1><p>"What everyone has said. Only the shaded answers count as cover."</p>
    </hgroup>
    <a class="button" href="/skills.csv" download="skills.csv">"Download as CSV"</a>
  </header>
  <Legend/>
  <GridOnScreen whole={@whole} query={edit @query}/>
  <GridOnPaper whole={@whole} query={@query}/>
  <tooltips.Tooltips/>
}

view Legend() {
  <div class="row legend muted">
    for level in Level.all { <span><LevelMark level={level}/>{level.label}</span> }
    <span><LearnMark/>"Wants to learn"</span>
    <span>"– Not rated"</span>
  </div>
}
