// Where a lead marks people as away, and reads what that would change.
import avatar { Avatar }
import ../../share/status { Status }
import ../../src/access { Teammate }
import ../../src/report { Finding, Report }
import ./wording

// `away` is the choice as it's made, and `found` catches up with it when the server replies.
pub view Absences(
  found: Report,
  off_today: List<Teammate>,
  away: List<Text>,
  on.change: List<Text>,
) {
  live absent = found.people.filter(it => it.is_away).map(it => it.name)

  <div class="card stack absences">
    <div class="row">
      <h2>"What if they were away?"</h2>
      if not away.is_empty() {
        <button class="link end" on.click={on.change([])}>"Bring everyone back"</button>
      }
    </div>
    <div class="row" role="group" aria-label="Who is away">
      for person in found.people {
        is_away = away.has(person.id)
        <button
          class="teammate"
          aria-label="{person.name} is away"
          aria-pressed={is_away}
          on.click={on.change(
            if is_away { away.filter(id => id != person.id) } else { away + [person.id] }
          )}
        >
          <Avatar name={person.name} aria-hidden="true"/><span>{person.name}</span>
        </button>
      }
    </div>
    if not off_today.is_empty() {
      untried = off_today.map(it => it.id).filter(id => not away.has(id))
      <div class="row off-today">
        <p>
          "{wording.listed(off_today.map(it => it.name))} {if off_today.size == 1 { "is" } else { "are" }} on leave today."
        </p>
        <button class="small" disabled={untried.is_empty()} on.click={on.change(away + untried)}>
          "Try them as away"
        </button>
      </div>
    }
    <div role="status">
      if @absent.is_empty() {
        <p class="muted">
          "Pick any number of people. It's only a trial, so nothing is saved and nobody is told."
        </p>
      } else {
        <Effects absent={@absent} findings={found.findings}/>
      }
    </div>
  </div>
}

view Effects(absent: List<Text>, findings: List<Finding>) {
  live hit = findings.filter(it => it.cover.status.is_weak and has_lost_cover(it))

  <div class="effects">
    <strong>"With {wording.listed(absent)} away"</strong>
    if @hit.is_empty() { <p>"No new weak spots, and none gets worse."</p> }
    <Effect label="Would go uncovered" status={:uncovered} among={@hit}/>
    <Effect label="Would be short-handed" status={:short} among={@hit}/>
    <Effect label="Would rest on one person" status={:one_person} among={@hit}/>
    <Effect
      label="Uncovered either way"
      status={:uncovered}
      among={findings.filter(it => not has_lost_cover(it))}
    />
  </div>
}

fn has_lost_cover(finding: Finding) -> Bool { finding.absent.any(it => it.answer.can_cover()) }

view Effect(label: Str, status: Status, among: List<Finding>) {
  live names = among.filter(it => it.cover.status == status).map(it => it.cover.duty.details.name)

  if not @names.is_empty() {
    <p><span class={status.tone}>"{label}: "</span>{@names.join(" · ")}</p>
  }
}
