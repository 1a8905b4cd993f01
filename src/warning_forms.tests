// These read the warning back from the two forms for leave, with the team in holiday_team.tests.
import test_server { NetworkMode }
import test_tabs { BoundingBox, BrowserTab, css, wait }
import server/scenarios { TestClient, move_clock }
import ../share/dates { Dates }
import ../share/weekday { Weekday }
import ./leave
import ./main { play }
import ./outlook
import ./state { Calendar, DutyName }
import ./helpers/as_lead { add_duty, set_calendar, set_needed }
import ./helpers/days { between, march }
import ./helpers/holiday_team { HolidayTeam }

with scenarios, test_tabs

// The form for new leave, and the one for changing Ann's only booking.
table Form | button: Str {
  booking  | "Book"
  changing | "Save"
}

// Ann has leave only if the form is for changing it.
fn Form.team(self) -> HolidayTeam {
  if self is :booking { HolidayTeam(anns_leave: none) } else { HolidayTeam() }
}

fn Form.open(self, client: TestClient) -> BrowserTab {
  tab = client.open_tab("/leave")
  @open_in(tab)
  tab
}

fn Form.open_in(self, tab: BrowserTab) {
  tab.click(if self is :booking { "Book leave" } else { css(`[aria-label^="Change Ann's leave"]`) })
}

fn is_open(tab: BrowserTab) -> Bool { tab.count(css("dialog[open]")) > 0 }

fn fill_in(tab: BrowserTab, dates: Dates) {
  tab.type("First day", "{dates.first}")
  tab.type("Last day", "{dates.last}")
}

fn shown(tab: BrowserTab) -> List<Text> {
  wait(200ms)  // It's asked for once the typing has paused.
  lines = tab.texts(css(".short-duties li"))
  expect tab.count(css("dialog [role=status] > *")) == min(lines.size, 1)
  lines
}

// ## What a warning says

fn gaps_seen_by(lead: TestClient) -> List<Text> {
  lead.send(Server.outlook.from_today()).gaps.map(it => "{it.duty_name}: {it.dates.described()}")
}

const only_own_leave = "Other people's leave is private, so it isn't counted."

test "seeing a warning saves nothing, and one press books in spite of it" {
  play(() => {
    HolidayTeam { lea, ann, .. } = HolidayTeam(anns_leave: none)
    tab = Form.booking.open(ann.client)
    fill_in(tab, march(15, 26))
    expect shown(tab) == ["Payroll: 10 working days"] and tab.is_visible(only_own_leave)
    tab.click("Close")
    expect lea.send(Server.leave.list()).all(it => it.bookings.is_empty())
    expect gaps_seen_by(lea).is_empty()

    Form.booking.open_in(tab)
    expect shown(tab).is_empty()
    fill_in(tab, march(15, 26))
    tab.click("Book")
    expect tab.texts(css(".dates")) == ["15 to 26 March 2027"]
    expect gaps_seen_by(lea) == ["Payroll: 15 to 26 March 2027"]
  })
}

test "the warning follows the dates, the settings and the duties" {
  play(() => {
    HolidayTeam { lea, ann, invoices, .. } = HolidayTeam(anns_leave: none)
    tab = Form.booking.open(ann.client)
    fill_in(tab, between("2027-02-25", "2027-03-02"))
    expect shown(tab) == ["Payroll: 2 working days"]
    tab.type("First day", "")
    expect shown(tab).is_empty()
    fill_in(tab, march(20, 21))
    expect shown(tab).is_empty()

    set_calendar(lea, Calendar { working_days: Calendar {}.working_days + [:saturday] })
    set_needed(lea, invoices, 3)
    wait(5s)
    expect shown(tab) == ["Invoices: 1 working day", "Payroll: 1 working day"]
  })
}

test "a lead's warning follows whose leave it is" {
  play(() => {
    tab = Form.booking.open(HolidayTeam().lea)
    fill_in(tab, march(18, 30))
    expect shown(tab).is_empty()
    tab.type("Whose leave", "Di")
    expect shown(tab) == ["Invoices: 7 working days"] and not tab.is_visible(only_own_leave)
    tab.type("Whose leave", "Cy")
    expect shown(tab).is_empty()
  })
}

test "the form for changing leave warns at once, and follows its dates" {
  play(() => {
    ann = HolidayTeam().ann
    tab = Form.changing.open(ann.client)
    expect shown(tab) == ["Payroll: 10 working days"]
    tab.type("Last day", "")
    expect shown(tab).is_empty()
    tab.type("Last day", "2027-03-17")
    expect shown(tab) == ["Payroll: 3 working days"]
    tab.click("Close")
    expect ann.next_leave().dates == march(15, 26)

    Form.changing.open_in(tab)
    tab.type("Last day", "2027-03-17")
    tab.click("Save")
    expect ann.next_leave().dates == march(15, 17)
  })
}

// ## Dates that a form refuses

test "dates that would be refused show nothing until they're sent" {
  play(() => {
    tab = Form.booking.open(HolidayTeam().ann.client)
    tab.type("First day", "2027-04-09")
    expect shown(tab).is_empty()
    for (dates, reason) in [
      (between("2027-04-09", "2027-04-08"), "Leave can't end before it starts."),
      (march(26, 30), "That overlaps the leave booked for 15 to 26 March 2027."),
      (between("2029-02-26", "2029-03-01"), "Leave can't end more than 730 days after today."),
    ] {
      fill_in(tab, dates)
      expect shown(tab).is_empty() and not tab.is_visible(reason)
      tab.click("Book")
      expect shown(tab).is_empty() and tab.is_visible(reason)
    }
  })
}

test "a year that isn't in full gets no warning, though leave may begin in the past" {
  play(() => {
    ann = HolidayTeam(anns_leave: none).ann
    tab = Form.booking.open(ann.client)
    fill_in(tab, between("0027-03-15", "2027-03-26"))
    expect shown(tab).is_empty()
    tab.click("Book")
    expect tab.is_visible("Enter the year in full.") and shown(tab).is_empty()

    tab.type("First day", "2027-03-15")
    expect shown(tab) == ["Payroll: 10 working days"]
    fill_in(tab, between("2026-12-14", "2027-03-02"))
    expect shown(tab) == ["Payroll: 2 working days"]
    tab.click("Book")
    expect ann.next_leave().dates == between("2026-12-14", "2027-03-02")
  })
}

// Ann alone can do Payroll, and every day is worked, so any leave that's accepted makes it short.
test "each form warns of just those dates that it then accepts" {
  set_time_limit(5m)
  form = each(Form.booking, Form.changing)
  first_year = each(
    "0001",
    "0027",
    "0099",
    "0100",
    "0202",
    "0999",
    "1000",
    "1899",
    "2026",
    "2027",
    "2028",
    "9999",
  )
  last_day = each("", "0027-03-26", "2027-02-26", "2027-03-26", "2029-03-01")
  play(() => {
    HolidayTeam { lea, ann, .. } = form.team()

    set_calendar(lea, Calendar { working_days: Weekday.all })
    tab = form.open(ann.client)
    tab.type("First day", "{first_year}-02-15")
    tab.type("Last day", last_day)

    was_warned = not shown(tab).is_empty()
    tab.click(form.button)
    is_refused = is_open(tab)
    expect was_warned == not is_refused and shown(tab).is_empty()
  })
}

test "a warning goes if its dates come to be refused while the form is open" {
  is_overlapped = each(true, false)
  play(() => {
    ann = HolidayTeam(anns_leave: none).ann
    tab = Form.booking.open(ann.client)
    fill_in(tab, march(1, 1))
    expect shown(tab) == ["Payroll: 1 working day"]
    if is_overlapped { ann.books(march(1, 2)) } else { move_clock(15h) }
    wait(5s)
    expect shown(tab).is_empty()
  })
}

// ## A warning costs no press

test "a warning that's late or lost holds up neither form, and the old one doesn't stand in for it" {
  set_time_limit(5m)
  (form, is_by_lead, is_by_key) =
    (each(Form.booking, Form.changing), each(false, true), each(false, true))
  faults: List<NetworkMode> = [
    :late_request(20s),
    :late_reply(20s),
    :lost_request(100),
    :lost_reply(100),
  ]
  (is_first_warning, fault) = (each(false, true), faults[each(0..4)])
  play(() => {
    HolidayTeam { lea, ann, .. } = form.team()
    tab = (if is_by_lead { lea } else { ann.client }).open_tab("/leave")
    if is_first_warning { tab.set_network(fault, only: "short_duties") }
    form.open_in(tab)
    if form is :booking {
      if is_by_lead { tab.type("Whose leave", "Ann") }
      fill_in(tab, march(15, 26))
    }

    if not is_first_warning {
      expect shown(tab) == ["Payroll: 10 working days"]
      tab.set_network(fault, only: "short_duties")
      tab.type("Last day", "2027-03-17")
    }

    expect shown(tab).is_empty()
    if is_by_key { tab.press_in("Last day", "enter") } else { tab.click(form.button) }

    last = if is_first_warning { 26 } else { 17 }
    expect not is_open(tab) and ann.next_leave().dates == march(15, last)
    expect tab.texts(css(".dates")) == ["15 to {last} March 2027"]
    wait(30s)
    expect ann.next_leave().dates == march(15, last)
  })
}

// Changes the last day, and holds a button down from before the warning comes until after it has.
fn press_as_warning_comes(tab: BrowserTab, last_day: Str, button: Str, expected: Str) {
  tab.set_network(:late_reply(600ms), only: "short_duties")
  tab.type("Last day", last_day)
  tab.hover(button)
  tab.pointer_down()
  expect shown(tab).is_empty()
  wait(600ms)
  expect shown(tab) == [expected]
  tab.pointer_up()
}

test "a press on Book or Save counts once, though a warning comes in the middle of it" {
  set_time_limit(2m)
  width = each(1280, 390)
  play(() => {
    tab = Form.booking.open(HolidayTeam(anns_leave: none).ann.client)
    tab.resize(width, 800)
    tab.type("First day", "2027-03-15")
    press_as_warning_comes(tab, "2027-03-26", "Book", "Payroll: 10 working days")
    expect tab.texts(css(".dates")) == ["15 to 26 March 2027"]

    Form.changing.open_in(tab)
    press_as_warning_comes(tab, "2027-03-17", "Save", "Payroll: 3 working days")
    expect tab.texts(css(".dates")) == ["15 to 17 March 2027"]
  })
}

// ## Where a warning is drawn

fn controls(tab: BrowserTab) -> List<BoundingBox> {
  tab.bounding_boxes(css("dialog[open] :is(input, select, button)"))
}

// It's wholly inside the window, and isn't scrolled out of the dialog or the warning.
fn is_in_view(tab: BrowserTab, target: Str, window_height: Int) -> Bool {
  frames = tab.bounding_boxes(css("dialog[open], .short-duties"))
  box = tab.bounding_box(target)
  box.y >= 0.0
    and box.y + box.height <= F64(window_height)
    and frames.all(it => box.y >= it.y and box.y + box.height <= it.y + it.height)
}

// The form is open, with a first day of Saturday 20 March. Its warning comes, changes and goes.
fn try_warnings(tab: BrowserTab, duty_count: Int, window_height: Int) {
  tab.type("Last day", "2027-03-21")
  expect shown(tab).is_empty()
  places = controls(tab)
  for (last_day, days) in [("2027-04-02", "10 working days"), ("2027-03-22", "1 working day")] {
    tab.type("Last day", last_day)
    expect shown(tab).size == duty_count and shown(tab).last() == "Payroll: {days}"
    expect controls(tab) == places
    expect is_in_view(tab, css(".short-duties strong"), window_height)

    tab.scroll_by(css(".short-duties"), 0.0, 5000.0)
    expect is_in_view(tab, css(".short-duties li:last-child"), window_height)
    expect controls(tab) == places
  }

  tab.type("Last day", "2027-03-21")
  expect shown(tab).is_empty() and controls(tab) == places
}

test "no warning moves a control in either form, and each starts in view and can be read to its end" {
  set_time_limit(5m)
  (is_by_lead, duty_count) = (each(false, true), each(1, 30))
  play(() => {
    HolidayTeam { lea, ann, .. } = HolidayTeam(anns_leave: none)
    for n in 1..duty_count { ann.says(add_duty(lea, "Duty {n}", 1), :alone) }
    tab = (if is_by_lead { lea } else { ann.client }).open_tab("/leave")
    for (width, height) in [(1280, 800), (390, 800), (1280, 544), (320, 568), (844, 390)] {
      tab.resize(width, height)
      Form.booking.open_in(tab)
      if is_by_lead { tab.type("Whose leave", "Ann") }
      tab.type("First day", "2027-03-20")
      try_warnings(tab, duty_count, height)
      tab.click("Book")
      expect tab.texts(css(".dates")) == ["20 to 21 March 2027"]

      Form.changing.open_in(tab)
      try_warnings(tab, duty_count, height)
      tab.click("Close")
      tab.click("Cancel Ann's leave, 20 to 21 March 2027")
      tab.click("Cancel the leave")
    }
  })
}

test "on a phone, a long warning can be read to its end, and the leave booked" {
  play(() => {
    HolidayTeam { lea, ann, .. } = HolidayTeam(anns_leave: none)
    for n in 10..39 {
      name = DutyName.of("{n}{"W".repeat(n * 2)}") else panic("that's up to 80 characters")
      ann.says(add_duty(lea, name, 1), :alone)
    }

    tab = Form.booking.open(ann.client)
    tab.resize(390, 800)
    fill_in(tab, march(15, 26))
    expect shown(tab).size == 30
    for part in ["html", "dialog[open]", ".short-duties"] {
      expect not tab.overflows_horizontally(css(part))
    }

    tab.scroll_by(css(".short-duties"), 0.0, 5000.0)
    for target in [css(".short-duties li:last-child"), "Book"] {
      box = tab.bounding_box(target)
      expect box.y >= 0.0 and box.y + box.height <= 800.0
    }

    tab.click("Book")
    expect ann.next_leave().dates == march(15, 26)
  })
}
