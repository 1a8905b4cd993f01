// The list of duties, which everyone sees and a lead adds to.
import icons { Icon }
import ../../src/account
import ../../src/duties
import ./duty_forms { NewDutyDialog }
import ./duty_table { DutyTable }
import ./layout { Shell }

view DutiesScreen() at "/duties" in Shell {
  live is_lead = await Server.account.is_lead()
  live listed = await Server.duties.list()
  var is_adding = false

  <title>"Duties"</title>
  <header>
    <hgroup><h1>"Duties"</h1><p>"The work that keeps coming round, and who can do it."</p></hgroup>
    if @is_lead {
      <button class="primary" on.click={@is_adding = true}>
        <Icon name={icons.plus}/>"Add a duty"
      </button>
    }
  </header>
  if @is_adding { <NewDutyDialog on.close={@is_adding = false}/> }
  if @listed.is_empty() {
    <p class="empty">
      "No duties are listed yet. A duty is anything that has to keep happening, such as running the payroll or opening up."
    </p>
  } else {
    <DutyTable covers={@listed}/>
  }
  if @is_lead { <RetiredDuties/> }
}

view RetiredDuties() {
  live retired = Server.duties.retired()

  if @retired is some(found) and not found.is_empty() {
    <details class="retired">
      <summary>"Retired duties ({found.size})"</summary>
      <ul class="list">
        for duty in found {
          <li>
            <div>{duty.details.name}</div>
            <button
              class="small"
              aria-label="Bring back {duty.details.name}"
              on.click={await Server.duties.bring_back(duty.id)}
            >
              "Bring back"
            </button>
          </li>
        }
      </ul>
    </details>
  }
}
