// These read Outlook back, against answers worked out by hand from holiday_team.tests.
import test_tabs { BrowserTab, css }
import server/scenarios { kill, move_clock, start }
import ./duties
import ./main { play }
import ./people
import ./state { DutyDetails }
import ./helpers/as_lead { pair_up, retire_duty, set_needed }
import ./helpers/days { between, march }
import ./helpers/holiday_team { HolidayTeam }
import ./helpers/payroll_team { PayrollTeam }
import ./helpers/screens { a4_sheets, weak_spots }

with scenarios, test_tabs

// Gives the text of these parts of each gap's card.
fn cards(team: HolidayTeam, parts: Str) -> List<Text> {
  tab = team.lea.open_tab("/outlook")
  tab.resize(1280, 3000)  // Only the cards in view are drawn.
  found = List.filled_by(tab.count(css(".gap")), i => {
    tab.texts(css(".gap:nth-of-type({i + 1}) :is(h3, {parts})")).join(" | ")
  })

  expect tab.is_visible("There are no gaps in this period.") == found.is_empty()
  tab.close()
  found
}

fn shown_gaps(team: HolidayTeam) -> List<Text> { cards(team, "h3 + .badge, .seats, .situation") }

const payroll_gap = "Payroll | Uncovered | Has 0, needs 1 | 15 to 26 March 2027, without Ann"

test "a gap runs over working days, for as long as the same people are missing" {
  set_time_limit(2m)
  play(() => {
    team = HolidayTeam()
    expect shown_gaps(team) == [payroll_gap]
    _ = team.lea.send(Server.leave.book(team.di.id, march(20, 23)))
    kill()
    start([])
    expect shown_gaps(team) == [
      payroll_gap,
      "Invoices | Short-handed | Has 1, needs 2 | 22 to 23 March 2027, without Ann and Di",
    ]
    expect plans(team)[1] == "Invoices | 22 to 23 March 2027 | No willing learner is free."

    set_needed(team.lea, team.invoices, 3)
    expect shown_gaps(team) == [
      payroll_gap,
      "Invoices | Short-handed | Has 2, needs 3 | 15 to 19 March 2027, without Ann",
      "Invoices | Short-handed | Has 1, needs 3 | 22 to 23 March 2027, without Ann and Di",
      "Invoices | Short-handed | Has 2, needs 3 | 24 to 26 March 2027, without Ann",
    ]
  })
}

test "a gap's link tries everyone who is on leave on its first day, whatever they can do" {
  play(() => {
    team = HolidayTeam()
    team.di.books(march(20, 23))
    team.cy.books(march(12, 15))
    for (gap, tried) in [
      ("Invoices, 22 to 23", "Ann and Di"), ("Payroll, 15 to 26", "Ann and Cy"),
    ] {
      tab = team.lea.open_tab("/outlook")
      tab.click("Try it on Cover: {gap} March 2027")
      expect tab.is_visible("With {tried} away")
    }
  })
}

test "gaps that begin together are in the order of weak spots, and a retired duty has none" {
  play(() => {
    team = HolidayTeam()
    for details in [
      DutyDetails { name: "Audit", cadence: :daily, needed: 2 },
      DutyDetails { name: "Watering", cadence: :daily, needed: 1 },
      DutyDetails { name: "backups", needed: 1 },
    ] {
      id = team.lea.send(Server.duties.add(details))
      team.ann.says(id, :alone)
      if details.needed == 2 { team.bo.says(id, :alone) }
    }

    team.ann.says(team.tax, :alone)
    retire_duty(team.lea, team.tax)
    expect cards(team, "h3") == ["Watering", "backups", "Payroll", "Audit"]
  })
}

test "a disabled person's leave makes no gap until they're enabled" {
  play(() => {
    team = HolidayTeam()
    team.lea.send(Server.people.set_disabled(team.ann.id, true))
    expect shown_gaps(team).is_empty()
    expect weak_spots(team.lea.open_tab("/cover"))[0].starts_with("Payroll | Uncovered")
    team.lea.send(Server.people.set_disabled(team.ann.id, false))
    expect shown_gaps(team) == [payroll_gap]
  })
}

test "a member can't get Outlook, or ask who is on leave today" {
  play(() => {
    bo = HolidayTeam().bo.client
    expect bo.send(Server.outlook.from_today()) fails e and e.kind is :forbidden
    expect bo.send(Server.leave.off_today()) fails e and e.kind is :forbidden
    expect bo.open_tab("/outlook").is_visible("You don't have permission to do that.")
  })
}

// ## Handovers

fn plans(team: HolidayTeam) -> List<Text> {
  cards(team, ".situation strong, .under-way > span, .suggestion :is(.name, p)")
}

test "a handover goes to the closest learner who is in time, with the most shared days" {
  set_time_limit(2m)
  play(() => {
    team = HolidayTeam()
    expect plans(team) == ["Payroll | 15 to 26 March 2027 | Bo | Ann | 10 shared days"]
    team.bo.books(march(26, 26))
    expect plans(team) == [
      "Payroll | 15 to 26 March 2027 | Cy | Ann | 10 shared days",
      "Invoices | 26 March 2027 | No willing learner is free.",
    ]
    team.bo.moves_next_leave(march(1, 11))
    expect plans(team) == ["Payroll | 15 to 26 March 2027 | Bo | Ann | 1 shared day"]
    team.bo.moves_next_leave(march(1, 12))
    expect plans(team) == ["Payroll | 15 to 26 March 2027 | Cy | Ann | 10 shared days"]

    team.bo.cancels_next_leave()
    team.di.says(team.payroll, :teach)
    expect plans(team).is_empty()
    team.di.books(march(10, 26))
    invoices = "Invoices | 15 to 26 March 2027 | No willing learner is free."
    expect plans(team) == ["Payroll | 15 to 26 March 2027 | Bo | Ann | 10 shared days", invoices]
    team.ann.books(march(1, 5))
    expect plans(team) == ["Payroll | 15 to 26 March 2027 | Bo | Di | 7 shared days", invoices]
  })
}

test "a pairing closes no gap, and only stands in for a suggestion while it's in time" {
  set_time_limit(2m)
  play(() => {
    team = HolidayTeam()
    team.lea.open_tab("/outlook").click("Pair them for Payroll, 15 to 26 March 2027")
    expect shown_gaps(team) == [payroll_gap]
    expect plans(team) == ["Payroll | 15 to 26 March 2027 | Bo is learning it from Ann."]

    team.bo.books(march(17, 17))
    expect plans(team) == [
      "Payroll | 15 to 26 March 2027 | Bo is learning it from Ann. | Not in time | Cy | Ann | 10 shared days",
      "Invoices | 17 March 2027 | No willing learner is free.",
    ]
    expect team.lea.open_tab("/training").texts(css(".training .badge")) == ["Under way"]

    team.bo.says(team.payroll, :alone)
    expect shown_gaps(team) == [
      "Payroll | Uncovered | Has 0, needs 1 | 17 March 2027, without Ann and Bo",
      "Invoices | Short-handed | Has 1, needs 2 | 17 March 2027, without Ann and Bo",
    ]
  })
}

test "among equals it's the pair with the fewest pairings, and then the first by name" {
  set_time_limit(2m)
  play(() => {
    team = HolidayTeam()
    for teacher in [team.di, team.ann] { teacher.says(team.tax, :teach) }
    for learner in [team.cy, team.bo] { learner.says(team.tax, none, wants_to_learn: true) }
    team.di.books(march(15, 26))
    expect plans(team)[1] == "Tax | 15 to 26 March 2027 | Bo | Ann | 10 shared days"
    pair_up(team.lea, team.payroll, team.bo, team.ann)
    expect plans(team)[1] == "Tax | 15 to 26 March 2027 | Cy | Di | 10 shared days"
  })
}

test "if no pair fits, a gap gives the first reason that applies" {
  set_time_limit(2m)
  play(() => {
    team = HolidayTeam(anns_leave: march(1, 2))
    expect plans(team) == ["Payroll | 1 to 2 March 2027 | No shared day is left."]
    team.ann.says(team.payroll, :alone)
    expect plans(team) == ["Payroll | 1 to 2 March 2027 | Nobody can teach it."]
    for learner in [team.bo, team.cy] { learner.books(march(2, 2)) }
    expect plans(team)[0] == "Payroll | 1 to 2 March 2027 | No willing learner is free."
  })
}

// ## The calendar

test "a day that isn't worked doesn't break a gap, and Outlook's heading has 182 days" {
  set_time_limit(2m)
  play(() => {
    team = HolidayTeam(anns_leave: march(15, 19))
    team.ann.books(march(22, 26))
    team.ann.books(between("2027-08-23", "2027-09-10"))
    expect plans(team) == [
      "Payroll | 15 to 26 March 2027 | Bo | Ann | 10 shared days",
      "Payroll | 23 August to 10 September 2027 | Bo | Ann | 115 shared days",
    ]

    tab = team.lea.open_tab("/outlook")
    expect tab.is_visible("1 March to 29 August 2027, going by today's ratings.")
    tab.click("Working days and time zone")
    tab.click("Saturday")
    tab.click("Save")
    expect plans(team) == [
      "Payroll | 15 to 19 March 2027 | Bo | Ann | 12 shared days",
      "Payroll | 22 to 26 March 2027 | Bo | Ann | 13 shared days",
      "Payroll | 23 August to 10 September 2027 | Bo | Ann | 140 shared days",
    ]
  })
}

test "the form says why a week with no working day or an unknown time zone is refused" {
  play(() => {
    tab = HolidayTeam().lea.open_tab("/outlook")
    tab.click("Working days and time zone")
    for day in ["Monday", "Tuesday", "Wednesday", "Thursday", "Friday"] { tab.click(day) }
    tab.click("Save")
    expect tab.is_visible("Choose at least one working day.")
    tab.click("Sunday")
    tab.type(css("[role=combobox]"), "Mars/Olympus")
    tab.click("Save")
    expect tab.is_visible("Choose a known time zone, such as Europe/London.")
  })
}

test "a time zone is found by its city, typed with a space" {
  play(() => {
    tab = PayrollTeam().lea.open_tab("/outlook")
    tab.click("Working days and time zone")
    tab.type(css("[role=combobox]"), "new york")
    expect tab.texts(css("[role=option]")) == ["America/New_York"]
  })
}

test "Outlook begins on today's date in the team's time zone" {
  set_time_limit(2m)
  play(() => {
    team = HolidayTeam()
    move_clock(24h * 11 + 3h)  // It's noon in UTC, on Friday 12 March.
    expect plans(team) == ["Payroll | 15 to 26 March 2027 | Bo | Ann | 1 shared day"]
    tab = team.lea.open_tab("/outlook")
    tab.click("Working days and time zone")
    tab.type(css("[role=combobox]"), "auck")
    tab.click("Pacific/Auckland")
    tab.click("Save")
    tab.close()
    expect plans(team) == ["Payroll | 15 to 26 March 2027 | No shared day is left."]
    expect team.bo.books(march(12, 12)) fails e and e.message == "Leave can't end before today."

    move_clock(24h * 4)
    expect plans(team) == ["Payroll | 17 to 26 March 2027 | No shared day is left."]
    expect team.lea.send(Server.leave.off_today()).map(it => it.name) == ["Ann"]

    move_clock(24h * 10)  // It's 27 March there, but 26 March in UTC.
    expect plans(team).is_empty() and team.lea.send(Server.leave.off_today()).is_empty()
    expect team.lea.open_tab("/leave").is_visible("No leave is booked.")
  })
}

// ## Gaps that run on after the 182 days, the last of which is Sunday 29 August

test "a gap runs to its true end, and its learner has to be there until then" {
  set_time_limit(2m)
  play(() => {
    team = HolidayTeam(anns_leave: between("2027-08-27", "2027-09-10"), has_cy_ticked: false)
    gap = "Payroll | 27 August to 10 September 2027"
    expect cards(team, ".situation") == ["{gap}, without Ann"]
    expect plans(team) == ["{gap} | Bo | Ann | 129 shared days"]

    team.bo.books(between("2027-08-30", "2027-09-10"))
    expect plans(team) == ["{gap} | No willing learner is free."]
    tab = team.lea.open_tab("/outlook")
    expect tab.is_visible("1 March to 29 August 2027, going by today's ratings.")
    expect tab.texts(css(".lane .name")) == ["Ann"] and bars(tab) == ["180 to 182"]
    tab.close()

    pair_up(team.lea, team.payroll, team.bo, team.ann)
    paired = "{gap} | Bo is learning it from Ann."
    expect plans(team) == ["{paired} | Not in time | No willing learner is free."]
    team.bo.moves_next_leave(between("2027-09-13", "2027-09-17"))
    expect plans(team) == [paired]
  })
}

test "a gap may last as long as any leave, and ends when others are missing" {
  play(() => {
    team = HolidayTeam(anns_leave: between("2027-08-27", "2029-02-28"), has_cy_ticked: false)
    team.di.books(between("2027-08-23", "2027-09-03"))
    expect cards(team, ".situation") == [
      "Payroll | 27 August 2027 to 28 February 2029, without Ann",
      "Invoices | 27 August to 3 September 2027, without Ann and Di",
    ]
  })
}

test "a gap runs on through a booking that begins after the 182 days" {
  play(() => {
    team = HolidayTeam(anns_leave: between("2027-08-27", "2027-08-27"), has_cy_ticked: false)
    team.ann.books(between("2027-08-30", "2027-09-03"))
    team.ann.books(between("2027-09-07", "2027-09-10"))
    expect cards(team, ".situation") == ["Payroll | 27 August to 3 September 2027, without Ann"]
  })
}

test "a gap isn't listed until its first working day is among the 182" {
  play(() => {
    team = HolidayTeam(anns_leave: between("2027-08-28", "2027-09-10"), has_cy_ticked: false)
    expect shown_gaps(team).is_empty()
    move_clock(24h)
    expect cards(team, ".situation") == ["Payroll | 30 August to 10 September 2027, without Ann"]
  })
}

// ## The timeline

// Measures the first and last day of each bar, where today is 1.
fn bars(tab: BrowserTab) -> List<Text> {
  track = tab.bounding_box(css(".scale .days"))
  tab.bounding_boxes(css(".bar")).map(bar => {
    (from, length) = ((bar.x - track.x) / track.width * 182.0, bar.width / track.width * 182.0)
    "{(from + 1.0).to_fixed(0)} to {(from + length).to_fixed(0)}"
  })
}

test "the timeline draws the part of each teammate's leave that's in the period" {
  play(() => {
    team = HolidayTeam()
    team.di.books(between("2027-08-23", "2027-09-10"))
    team.di.books(between("2027-02-25", "2027-03-01"))
    team.cy.books(between("2027-08-30", "2027-08-31"))
    tab = team.lea.open_tab("/outlook")
    expect tab.texts(css(".month")) == ["Mar", "Apr", "May", "Jun", "Jul", "Aug"]
    expect tab.texts(css(".lane .name")) == ["Ann", "Di"]
    expect bars(tab) == ["15 to 26", "1 to 1", "176 to 182"]
    expect tab.attribute(css(".bar + .bar"), "aria-label") == "Di: 23 August to 10 September 2027"

    for member in [team.ann, team.di] { team.lea.send(Server.people.set_disabled(member.id, true)) }
    tab.reload()
    expect tab.is_visible("No leave is booked in this period.")
  })
}

// ## On a phone

fn scrolls_sideways(tab: BrowserTab) -> Bool {
  ["html", "main", ".shell > header nav"].any(it => tab.overflows_horizontally(css(it)))
}

test "on a phone, a member books and cancels leave" {
  play(() => {
    tab = HolidayTeam().ann.client.open_tab("/")
    tab.resize(390, 800)
    tab.click("Leave")
    tab.click("Book leave")
    tab.type("First day", "2027-12-24")
    tab.type("Last day", "2028-02-28")
    expect not tab.overflows_horizontally(css("dialog[open]"))
    tab.click("Book")
    expect not scrolls_sideways(tab) and not tab.overflows_horizontally(css(":has(> table)"))
    tab.click("Cancel Ann's leave, 24 December 2027 to 28 February 2028")
    tab.click("Cancel the leave")
    expect tab.texts(css(".dates")) == ["15 to 26 March 2027"]
  })
}

test "on a phone, a lead pairs a gap and has every screen in reach, and only the timeline scrolls" {
  play(() => {
    tab = HolidayTeam().lea.open_tab("/")
    tab.resize(390, 800)
    links = tab.bounding_boxes(css("nav a"))
    expect links.size == 8 and links.all(it => it.x >= 0.0 and it.x + it.width <= 390.0)
    for screen in [
      "Grid", "Training", "My skills", "Leave", "Duties", "People", "Cover", "Outlook",
    ] {
      tab.click(css("nav a", text: screen))
      expect tab.texts(css("nav a[aria-current]")) == [screen] and not scrolls_sideways(tab)
    }

    expect tab.overflows_horizontally(css(".timeline"))
      and not tab.overflows_horizontally(css(".gap"))
    tab.click("Pair them for Payroll, 15 to 26 March 2027")
    expect tab.is_visible("Bo is learning it from Ann.")
  })
}

test "the timeline says that it has more to the side, but only while it has" {
  play(() => {
    team = HolidayTeam()
    team.di.books(between("2027-08-02", "2027-08-20"))
    (tab, hint) = (team.lea.open_tab("/leave"), "Scroll sideways to see all 182 days")
    tab.resize(390, 800)
    tab.click("Outlook")
    expect tab.is_visible(hint) and not scrolls_sideways(tab)
    tab.resize(1280, 800)
    expect not tab.is_visible(hint) and not tab.overflows_horizontally(css(".timeline"))
    tab.resize(1000, 800)
    expect tab.is_visible(hint) and tab.overflows_horizontally(css(".timeline"))

    for member in [team.ann, team.di] { member.cancels_next_leave() }
    expect test_tabs.becomes_true(5s, () => tab.is_visible("No leave is booked in this period."))
    expect not tab.is_visible(hint)
  })
}

// ## On paper

test "a printed timeline has all of its days, even if it was scrolled in a narrow window" {
  set_time_limit(2m)
  play(() => {
    team = HolidayTeam()
    team.di.books(between("2027-08-02", "2027-08-27"))
    tab = team.lea.open_tab("/outlook")
    for (width, height) in a4_sheets {
      tab.resize(390, 800)
      tab.scroll_by(css(".timeline"), 2000.0, 0.0)
      tab.set_printing(true)
      tab.resize(width, height)

      (names, days) =
        (tab.bounding_box(css(".scale .lane > span")), tab.bounding_box(css(".scale .days")))
      expect names.x >= 0.0 and days.x >= names.x + names.width - 0.1
      expect days.x + days.width <= F64(width) and not tab.overflows_horizontally(css(".timeline"))
      expect tab.texts(css(".month")) == ["Mar", "Apr", "May", "Jun", "Jul", "Aug"]
      expect bars(tab) == ["15 to 26", "155 to 180"]
      tab.set_printing(false)
    }
  })
}
