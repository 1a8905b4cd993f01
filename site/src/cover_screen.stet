// The lead's main screen, which shows where the team is thin and what to do about it.
import ../../share/status { Status }
import ../../src/leave
import ../../src/report { Finding }
import ./absences { Absences }
import ./cover_asides { CoveredDuties, KeyPeople, StillToRate }
import ./layout { Shell }
import ./weak_spot { WeakSpot }

// `away` is in the address, as ids with commas between them, so a trial can be bookmarked or sent
// to another lead.
view CoverScreen(edit away: Text = "") at "/cover" in Shell {
  live found = await Server.report.without(ids_in(@away))
  live off_today = await Server.leave.off_today()

  <title>"Cover"</title>
  <header>
    <hgroup><h1>"Cover"</h1><p>"Where the team is thin, and who could step in."</p></hgroup>
  </header>
  if @found.findings.is_empty() {
    <GettingStarted/>
  } else {
    <Absences
      found={@found}
      off_today={@off_today}
      away={ids_in(@away)}
      on.change={@away = value.join(",")}
    />
    <Totals findings={@found.findings}/>
    <div class="with-aside">
      <WeakSpots findings={@found.findings.filter(it => it.cover.status.is_weak)}/>
      <div class="stack asides">
        <KeyPeople people={@found.people}/>
        <CoveredDuties findings={@found.findings}/>
        <StillToRate people={@found.people}/>
      </div>
    </div>
  }
}

fn ids_in(text: Str) -> List<Text> {
  text.split(',').list().filter(id => not id.is_empty()).map(id => Text(id))
}

view Totals(findings: List<Finding>) {
  live on_one = findings.count(it => it.cover.covering.size == 1)
  live also_short = @on_one - count_with(findings, :one_person)

  <dl class="stats">
    <Total label="Uncovered" count={count_with(findings, :uncovered)} status={:uncovered}>
      "Nobody can do it alone"
    </Total>
    <Total label="Short-handed" count={count_with(findings, :short)} status={:short}>
      "Some can, but too few"
    </Total>
    <Total label="Resting on one person" count={@on_one} status={:one_person}>
      if @also_short > 0 {
        "Including {@also_short} short-handed"
      } else {
        "One absence from uncovered"
      }
    </Total>
    <Total
      label="Covered"
      count={findings.count(it => not it.cover.status.is_weak)}
      status={:spare}
    >
      "Out of {findings.size.with_noun("duty", "duties")}"
    </Total>
  </dl>
}

view Total(label: Str, count: Int, status: Status, children: view()) {
  <div>
    <dt>{label}</dt>
    <dd class={if count > 0 { status.tone } else { "muted" }}>
      {count}
    </dd>
    <dd>children()</dd>
  </div>
}

fn count_with(findings: [Finding], wanted: Status) -> Int {
  findings.count(it => it.cover.status == wanted)
}

view WeakSpots(findings: List<Finding>) {
  <section>
    <h2>"Weak spots"</h2>
    if findings.is_empty() {
      <p class="empty">"Every duty has the people it needs, and none rests on one person."</p>
    }
    for finding in findings key finding.cover.duty.id { <WeakSpot finding={finding}/> }
  </section>
}

view GettingStarted() {
  <ol class="steps">
    <li class="card stack">
      <h2>"List the duties"</h2>
      <p class="muted">
        "Write down the work that keeps coming round, and how many capable people each needs."
      </p>
      <a class="button primary" href="/duties">"Go to Duties"</a>
    </li>
    <li class="card stack">
      <h2>"Invite the team"</h2>
      <p class="muted">
        "Each person gets a link, rates themselves and ticks what they'd like to learn."
      </p>
      <a class="button" href="/people">"Go to People"</a>
    </li>
    <li class="card stack">
      <h2>"Rate yourself too"</h2>
      <p class="muted">
        "Then come back here to see the weak spots, and to try out who could be away."
      </p>
      <a class="button" href="/my-skills">"Go to My skills"</a>
    </li>
  </ol>
}
