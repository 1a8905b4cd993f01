// The list of duties, which everyone sees and a lead adds to.
import icons { Icon }
import ../../src/account
import ../../src/duties
import ./duty_forms { NewDutyDialog }
import ./layout { Shell }

view DutiesScreen() at "/" in Shell {
  live is_lead = await Server.account.is_lead()
  live listed = await Server.duties.list()
  var is_adding = false

  <title>"Duties"</title>
  <header>
    <hgroup><h1>"Duties"</h1><p>"The work that keeps coming round, and who can do it."</p></hgroup>
    if @is_lead {
      <button class="primary" on.click={@is_adding = true}>
        <Icon name={icons.plus}/>"Add a duty"
      </button>
    }
  </header>
  if @is_adding { <NewDutyDialog on.close={@is_adding = false}/> }
  <ul class="list">
    for duty in @listed { <li>"{duty.details.name} needs {duty.details.needed}"</li> }
  </ul>
}
