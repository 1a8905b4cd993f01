import tasks
import test_tabs { css }
import server/scenarios { TestClient, kill, move_clock, start, wait }
import ./main { play }
import ./people
import ./report
import ./helpers/days { between, march }
import ./helpers/holiday_team { HolidayTeam }
import ./helpers/member { Member, id_of, signed_in }
import ./helpers/payroll_team { PayrollTeam }
import ./helpers/screens { weak_spots }

with scenarios

fn seen_by(client: TestClient) -> List<Text> {
  client.send(Server.leave.list())
    .flat_map(diary => diary.bookings.map(it => "{diary.name}: {it.dates.described()}"))
}

test "a member keeps their own leave and a lead anyone's, and it outlasts a restart" {
  play(() => {
    team = HolidayTeam()
    id = team.lea.send(Server.leave.book(team.di.id, march(20, 23)))
    _ = team.lea.send(Server.leave.update(team.di.id, id, Edit.of(march(20, 23), march(22, 22))))
    team.ann.moves_next_leave(between("2027-03-16", "2027-04-02"))
    kill()
    start([])
    expect seen_by(team.lea) == ["Ann: 16 March to 2 April 2027", "Di: 22 March 2027"]
    expect seen_by(team.di.client) == ["Di: 22 March 2027"]
    team.di.cancels_next_leave()
    team.lea.send(Server.leave.cancel(Seen.of(team.ann.next_leave())))
    expect seen_by(team.lea).is_empty()
  })
}

test "leave that overlaps, or ends too early or too late, is refused with the reason" {
  play(() => {
    ann = HolidayTeam().ann
    other_id = ann.client.send(Server.leave.book(ann.id, march(8, 9)))
    overlaps = "That overlaps the leave booked for 15 to 26 March 2027."
    for (dates, reason) in [
      (march(26, 30), overlaps),
      (march(12, 15), overlaps),
      (march(14, 27), overlaps),
      (between("2027-04-09", "2027-04-08"), "Leave can't end before it starts."),
      (between("2027-02-22", "2027-02-26"), "Leave can't end before today."),
      (between("2029-02-28", "2029-03-01"), "Leave can't end more than 730 days after today."),
    ] {
      expect ann.client.send(Server.leave.book(ann.id, dates)) fails e and e.message == reason
      change = Server.leave.update(ann.id, other_id, Edit.of(march(8, 9), dates))
      expect ann.client.send(change) fails e and e.message == reason
    }

    ann.books(march(27, 30))
    ann.books(between("2027-02-25", "2027-03-01"))
    ann.books(between("2029-02-28", "2029-02-28"))
    expect seen_by(ann.client) == [
      "Ann: 25 February to 1 March 2027",
      "Ann: 8 to 9 March 2027",
      "Ann: 15 to 26 March 2027",
      "Ann: 27 to 30 March 2027",
      "Ann: 28 February 2029",
    ]
  })
}

test "leave is listed until it's over, and can't be overlapped even then" {
  play(() => {
    bo = HolidayTeam().bo
    bo.books(march(1, 2))
    move_clock(38h)
    expect seen_by(bo.client) == ["Bo: 1 to 2 March 2027"]
    move_clock(1h)
    expect seen_by(bo.client).is_empty()
    expect bo.books(march(2, 3)) fails e
      and e.message == "That overlaps the leave booked for 1 to 2 March 2027."
  })
}

test "a member can't book, change or cancel another's leave" {
  play(() => {
    team = HolidayTeam()
    (bo, hers) = (team.bo.client, team.ann.next_leave())
    expect bo.send(Server.leave.book(team.ann.id, march(1, 2))) fails e and e.kind is :forbidden
    change = Server.leave.update(team.ann.id, hers.id, Edit.of(hers.dates, march(1, 2)))
    expect bo.send(change) fails e and e.kind is :forbidden
    expect bo.send(Server.leave.cancel(Seen.of(hers))) fails e and e.kind is :forbidden

    // Nor can he reach it by calling it his own.
    as_his = Server.leave.update(team.bo.id, hers.id, Edit.of(hers.dates, march(1, 2)))
    expect bo.send(as_his) fails e and e.kind is :not_found
    bo.send(Server.leave.cancel(Seen.of(Booking { ..hers, person_id: team.bo.id })))
    expect seen_by(team.lea) == ["Ann: 15 to 26 March 2027"]
  })
}

test "leave that has changed since it was shown isn't changed or cancelled" {
  play(() => {
    team = HolidayTeam()
    shown = team.ann.next_leave()
    team.ann.moves_next_leave(march(15, 19))
    change = Server.leave.update(team.ann.id, shown.id, Edit.of(shown.dates, march(1, 2)))
    expect team.lea.send(change) fails e and e.code == "changed_elsewhere"
    expect team.lea.send(Server.leave.cancel(Seen.of(shown))) fails e
      and e.code == "changed_elsewhere"
    expect seen_by(team.lea) == ["Ann: 15 to 19 March 2027"]
  })
}

test "of a member and a lead who book overlapping leave at once, the second is told" {
  play(() => {
    bo = Member("Bo")
    callers = [bo.client, signed_in("admin")]
    replies = simulate(only: [], () => tasks.map_index(2, i => {
      callers[i].post_call(Server.leave.book(bo.id, march(8 + i, 9 + i)))
    }))

    expect replies.count(it => it.status() == 200) == 1
    expect replies.count(it => it.contains("That overlaps")) == 1
  })
}

test "a disabled person's leave is hidden, and stays as it is, until they're enabled" {
  play(() => {
    team = HolidayTeam()
    hers = team.ann.next_leave()
    team.lea.send(Server.people.set_disabled(team.ann.id, true))
    expect seen_by(team.lea).is_empty()
    expect team.lea.send(Server.leave.book(team.ann.id, march(1, 2))) fails e
      and e.message == "Ann has left the team."
    expect team.lea.send(Server.leave.cancel(Seen.of(hers))) fails e
      and e.message == "Ann has left the team."
    team.lea.send(Server.people.set_disabled(team.ann.id, false))
    expect seen_by(team.lea) == ["Ann: 15 to 26 March 2027"]
  })
}

test "an invitee's leave goes when their invitation is withdrawn, or its sender is disabled" {
  is_by_hand = each(true, false)
  play(() => {
    (admin, lea) = (signed_in("admin"), Member("Lea", :lead).client)
    invitation = Server.people.invite("Ed", "ed@example.com", :member)
    lea.send(invitation)
    _ = lea.send(Server.leave.book(id_of(lea, "ed"), march(8, 9)))
    expect seen_by(lea) == ["Ed: 8 to 9 March 2027"]
    if is_by_hand {
      lea.send(Server.people.withdraw(id_of(lea, "ed")))
    } else {
      admin.send(Server.people.set_disabled(id_of(admin, "Lea"), true))
    }

    admin.send(invitation)
    expect seen_by(admin).is_empty()
  })
}

// ## The screen

test "a member books, changes and cancels leave, and is told why any is refused" with test_tabs {
  play(() => {
    tab = HolidayTeam().bo.client.open_tab("/leave")
    expect tab.is_visible("No leave is booked.")
    tab.click("Book leave")
    tab.type("First day", "2027-12-24")
    tab.type("Last day", "2027-12-23")
    tab.click("Book")
    expect tab.is_visible("Leave can't end before it starts.")
    tab.type("Last day", "2028-01-03")
    tab.click("Book")
    expect tab.texts(css("tbody :is(.name, .dates)")) == ["24 December 2027 to 3 January 2028"]

    tab.click("Change Bo's leave, 24 December 2027 to 3 January 2028")
    tab.type("Last day", "2029-03-01")
    tab.click("Save")
    expect tab.is_visible("Leave can't end more than 730 days after today.")
    tab.type("Last day", "2027-12-31")
    tab.click("Save")
    tab.click("Cancel Bo's leave, 24 to 31 December 2027")
    tab.click("Cancel the leave")
    expect tab.is_visible("No leave is booked.")
  })
}

test "a lead books leave for someone else, and sees everyone's, earliest first" with test_tabs {
  play(() => {
    tab = HolidayTeam().lea.open_tab("/leave")
    tab.click("Book leave")
    tab.type("Whose leave", "Di")
    tab.type("First day", "2027-03-08")
    tab.type("Last day", "2027-03-16")
    tab.click("Book")
    expect tab.texts(css("tbody :is(.name, .dates)"))
      == ["Di", "8 to 16 March 2027", "Ann", "15 to 26 March 2027"]
  })
}

test "a lead searches the bookings by name" with test_tabs {
  play(() => {
    PayrollTeam { lea, ann, di, .. } = PayrollTeam()
    ann.books(march(15, 26))
    di.books(march(18, 19))
    tab = lea.open_tab("/leave")
    tab.type("Search by name", "di")
    wait(1s)
    expect tab.texts(css("tbody :is(.name, .dates)")) == ["Di", "18 to 19 March 2027"]
  })
}

// ## Cover

test "Cover names whoever is on leave today, and only counts them as away when it's asked to"
    with test_tabs {
  play(() => {
    team = HolidayTeam()
    (usual, sheet) = (team.lea.send(Server.report.without([])), team.lea.get("/skills.csv").body)
    expect team.lea.open_tab("/cover").count(css(".off-today")) == 0
    move_clock(24h * 16)
    expect team.lea.send(Server.report.without([])) == usual
    expect team.lea.get("/skills.csv").body == sheet

    tab = team.lea.open_tab("/cover")
    expect tab.is_visible("Ann is on leave today.")
    expect weak_spots(tab)[1] == "Payroll | Rests on one | Has 1, needs 1 | Bo | Ann"
    tab.click("Cy is away")
    tab.click("Try them as away")
    expect weak_spots(tab)[0].starts_with("Payroll | Uncovered | Has 0, needs 1")
    expect tab.is_visible("With Ann and Cy away") and tab.is_disabled("Try them as away")

    team.di.books(march(17, 17))
    tab.reload()
    expect tab.is_visible("Ann and Di are on leave today.")
  })
}
