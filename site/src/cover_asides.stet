// The short lists beside the weak spots. Each is left out when it would be empty.
import avatar { Avatar }
import ../../src/report { Finding, Standing }
import ./marks { StatusBadge }
import ./wording

pub view KeyPeople(people: List<Standing>) {
  live key_people =
    people.filter(it => not it.sole_duties.is_empty()).sorted_by(it => -Int(it.sole_duties.size))

  if not @key_people.is_empty() {
    <section class="key-people">
      <h2>"The only one who can"</h2>
      <ul class="list">
        for person in @key_people {
          <li>
            <Avatar name={person.name} aria-hidden="true"/>
            <div><strong>{person.name}</strong><small>{person.sole_duties.join(" · ")}</small></div>
          </li>
        }
      </ul>
    </section>
  }
}

pub view CoveredDuties(findings: List<Finding>) {
  live covers = findings.map(it => it.cover).filter(it => not it.status.is_weak)

  if not @covers.is_empty() {
    <section class="covered">
      <h2>"Covered"</h2>
      <ul class="list">
        for cover in @covers key cover.duty.id {
          <li>
            <div>
              <a class="title" href="/duties/{cover.duty.id}">{cover.duty.details.name}</a>
              <small>{wording.names(cover.covering)}</small>
            </div>
            <StatusBadge status={cover.status}/>
          </li>
        }
      </ul>
    </section>
  }
}

pub view StillToRate(people: List<Standing>) {
  if people.any(it => it.unrated > 0) {
    <section class="still-to-rate">
      <h2>"Still to answer"</h2>
      <p class="muted">
        "A missing rating counts for nothing, so you may have more cover than this shows."
      </p>
      <ul class="list">
        for person in people if person.unrated > 0 {
          <li><div>{person.name}</div><span class="muted">"{person.unrated} not rated"</span></li>
        }
      </ul>
    </section>
  }
}
