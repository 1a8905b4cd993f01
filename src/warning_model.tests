// Compares the warnings with a slow, plain model on drawn teams. Its days are numbers, as in
// drawn_team.tests.
import random
import server/scenarios
import ../share/dates { Dates }
import ./duties
import ./main { play }
import ./report
import ./warning { ShortDuty }
import ./leave
import ./helpers/drawn_team { DrawnTeam, Holiday, date_of }

with scenarios

// Tries each working day of some new leave on Cover, with or without everyone else's leave.
fn expected(team: DrawnTeam, wanted: Holiday, counts_others: Bool) -> List<ShortDuty> {
  var short = List<Text>()
  for day in team.working_days(max(wanted.first, team.today), wanted.last) {
    away: List<Text> = if counts_others { team.on_leave(day) + [wanted.id] } else { [wanted.id] }
    for finding in team.lead.send(Server.report.without(away)).findings {
      could_cover = finding.absent.any(
        it => it.person_id == wanted.id and it.answer.level is some(:alone | :teach)
      )
      if could_cover and finding.cover.status is :uncovered | :short {
        short.push(finding.cover.duty.id)
      }
    }
  }

  team.lead.send(Server.duties.list()).filter(it => short.has(it.duty.id)).map(it => ShortDuty {
    id: it.duty.id,
    name: it.duty.details.name,
    days: short.count(id => id == it.duty.id),
  })
}

test "a warning agrees with booking the leave, and trying each of its days on Cover" {
  set_time_limit(5m)
  seed = each(0..40)
  play(() => {
    var team = DrawnTeam(seed), dice = random.new(u64(seed))
    present = team.lead.send(Server.leave.list()).map(it => it.person_id)
    for member in team.members.filter(it => present.has(it.id)) {
      for from in [-3, 170] {
        first = from + dice.below(20)
        wanted = Holiday { id: member.id, first, last: first + dice.below(12) - 1 }
        dates = Dates { first: date_of(wanted.first), last: date_of(wanted.last) }
        question = Server.warning.short_duties(member.id, dates, none)
        (for_lead, own) = (team.lead.send(question), member.client.send(question))
        if team.lead.post_call(Server.leave.book(member.id, dates)).status() == 200 {
          team.holidays.push(wanted)
          expect for_lead == expected(team, wanted, counts_others: true)
          expect own == expected(team, wanted, counts_others: false)
        } else {
          expect for_lead.is_empty() and own.is_empty()
        }
      }
    }
  })
}
