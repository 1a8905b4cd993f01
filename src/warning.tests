// These ask the server for warnings, against answers worked out by hand from holiday_team.tests.
// warning_forms.tests has what the forms do with them.
import server/scenarios { TestClient, move_clock }
import ./main { play }
import ./people
import ./state { Calendar }
import ./helpers/as_lead { pair_up, retire_duty, set_calendar, set_needed }
import ./helpers/days { between, march }
import ./helpers/holiday_team { HolidayTeam }
import ./helpers/member { Member }

with scenarios

fn warned(client: TestClient, whose: Member, dates: Dates, in_place_of: Text? = none) -> Text {
  client.send(Server.warning.short_duties(whose.id, dates, in_place_of))
    .map(it => "{it.name} {it.days}")
    .join(", ")
}

fn own_warning(member: Member, dates: Dates) -> Text { warned(member.client, member, dates) }

test "a warning counts the working days from today on, even beyond Outlook's" {
  play(() => {
    HolidayTeam { lea, ann, .. } = HolidayTeam(anns_leave: none)
    expect own_warning(ann, march(15, 26)) == "Payroll 10"
    expect own_warning(ann, march(20, 21)) == ""
    expect own_warning(ann, between("2027-02-25", "2027-03-02")) == "Payroll 2"
    expect own_warning(ann, between("0001-01-01", "2027-03-01")) == "Payroll 1"
    expect own_warning(ann, between("2027-12-06", "2027-12-17")) == "Payroll 10"
    expect warned(lea, ann, between("2027-03-01", "2029-02-28")) == "Payroll 523"

    set_calendar(lea, Calendar { working_days: Calendar {}.working_days + [:saturday] })
    expect own_warning(ann, march(20, 21)) == "Payroll 1"
  })
}

test "a warning goes by today's date in the team's time zone" {
  play(() => {
    HolidayTeam { lea, ann, .. } = HolidayTeam(anns_leave: none)
    move_clock(8h)
    expect own_warning(ann, march(1, 5)) == "Payroll 5"
    set_calendar(lea, Calendar { time_zone: "Asia/Tokyo" })
    expect own_warning(ann, march(1, 5)) == "Payroll 4"
    expect own_warning(ann, march(1, 1)) == ""
  })
}

test "a lead's warning counts other people's leave, and nobody who has left" {
  play(() => {
    HolidayTeam { lea, ann, cy, di, .. } = HolidayTeam()
    later = between("2027-03-29", "2027-04-02")
    expect warned(lea, di, march(18, 30)) == "Invoices 7"
    expect warned(lea, cy, march(18, 30)) == "" and warned(lea, di, later) == ""
    lea.send(Server.people.set_disabled(ann.id, true))
    expect warned(lea, di, later) == "Invoices 5" and own_warning(di, later) == "Invoices 5"
    expect warned(lea, ann, later) fails e and e.message == "Ann has left the team."
  })
}

test "a member's warning counts nobody else's leave, and they can't ask for another's" {
  play(() => {
    HolidayTeam { lea, ann, di, .. } = HolidayTeam()
    expect own_warning(di, march(18, 30)) == ""
    di.books(march(8, 9))
    expect warned(lea, ann, march(8, 12)) == "Invoices 2, Payroll 5"
    expect own_warning(ann, march(8, 12)) == "Payroll 5"
    expect warned(di.client, ann, march(8, 12)) fails e and e.kind is :forbidden
  })
}

test "a warning has the current duties in order of name, and a learner isn't cover" {
  play(() => {
    HolidayTeam { lea, ann, bo, invoices, payroll, .. } = HolidayTeam(anns_leave: none)
    set_needed(lea, invoices, 3)
    expect own_warning(ann, march(15, 19)) == "Invoices 5, Payroll 5"
    retire_duty(lea, invoices)
    pair_up(lea, payroll, bo, ann)
    expect own_warning(ann, march(15, 19)) == "Payroll 5"
    bo.says(payroll, :alone)
    expect own_warning(ann, march(15, 19)) == ""
  })
}

test "dates that would be refused get no warning, and a change may overlap what it replaces" {
  play(() => {
    ann = HolidayTeam().ann
    id = ann.next_leave().id
    ann.books(march(8, 9))
    for dates in [
      march(9, 12),
      between("2027-04-09", "2027-04-08"),
      between("2027-02-22", "2027-02-26"),
      between("2029-02-26", "2029-03-01"),
      between("0001-01-01", "9999-12-31"),
    ] {
      expect own_warning(ann, dates) == "" and warned(ann.client, ann, dates, in_place_of: id) == ""
    }

    expect own_warning(ann, march(26, 30)) == ""
    expect warned(ann.client, ann, march(26, 30), in_place_of: id) == "Payroll 3"
  })
}
