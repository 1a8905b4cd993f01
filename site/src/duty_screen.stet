// One duty, and where each person stands with it.
import calls
import icons { Icon }
import router
import widgets/dialog
import ../../src/access { Duty }
import ../../src/account
import ../../src/duties
import ./duty_forms { EditDutyDialog }
import ./ladder { Ladder }
import ./layout { Shell }
import ./marks { Seats, StatusBadge }
import ./training_list { PairForm, TrainingList }
import ./wording

view DutyScreen(id: Text) at "/duties/{id}" in Shell {
  live is_lead = await Server.account.is_lead()
  live page = await Server.duties.one(id)
  live duty = @page.cover.duty
  live details = @duty.details

  <title>{@details.name}</title>
  <header>
    <hgroup><h1>{@details.name}</h1><p>{wording.requirement(@details)}</p></hgroup>
    if @is_lead { <DutyButtons duty={@duty}/> }
  </header>
  if not @details.description.is_blank() { <p class="description">{@details.description}</p> }
  <section>
    <header>
      <h2>"Who could cover it"</h2>
      <Seats count={@page.cover.covering.size} needed={@details.needed}/>
      <StatusBadge status={@page.cover.status}/>
    </header>
    <Ladder ratings={@page.ratings} has_lower_rungs={@is_lead}/>
  </section>
  if @is_lead {
    <section>
      <h2>"Training"</h2>
      if not @page.trainings.is_empty() { <TrainingList trainings={@page.trainings}/> }
      <PairForm duty_id={id} ratings={@page.ratings} trainings={@page.trainings}/>
    </section>
  }
}

view DutyButtons(duty: Duty) {
  live decision = calls.deciding_on(duty)
  var is_editing = false

  <div class="row">
    <button on.click={@is_editing = true}><Icon name={icons.pencil}/>"Edit"</button>
    <button
      class="ghost"
      on.click={
        detail = "It will stop counting. Everyone's ratings are kept, in case you bring it back."
        if await dialog.confirm(
          "Retire “{duty.details.name}”?",
          detail: detail,
          accept: "Retire it",
        ) {
          await Server.duties.retire(@decision.seen)
          router.push("/duties")
        }
      }
    >
      <Icon name={icons.archive}/>"Retire"
    </button>
  </div>
  if @is_editing {
    <EditDutyDialog duty={duty} on.close={@is_editing = false}/>
  }
}
