// The team sorted by how well they know one duty, from those who teach it downwards.
import ../../share/answer { Level }
import ../../src/cover { Rating }
import ./marks { LevelMark, PersonTag }

// The server tells a member nothing about the lower rungs, so those are only drawn for a lead.
pub view Ladder(ratings: List<Rating>, has_lower_rungs: Bool) {
  <dl class="ladder">
    <Rung level={:teach} ratings={ratings} class="counts"/>
    <Rung level={:alone} ratings={ratings} class="counts"/>
    if has_lower_rungs {
      <Rung level={:with_help} ratings={ratings}/>
      <Rung level={:unfamiliar} ratings={ratings}/>
      <Rung level={none} ratings={ratings}/>
    }
  </dl>
}

view Rung(level: Level?, ratings: List<Rating>, ...div) {
  live people = ratings.filter(it => it.answer.level == level)

  <div ...>
    <dt>
      if level is some(rated) { <LevelMark level={rated}/> {rated.label} } else { "Not rated" }
    </dt>
    <dd>
      if @people.is_empty() { <span class="muted">"Nobody"</span> }
      for rating in @people {
        <span class="row">
          <PersonTag name={rating.name}/>
          if rating.answer.is_willing_learner() {
            <span class="badge primary">"Wants to learn"</span>
          }
        </span>
      }
    </dd>
  </div>
}
