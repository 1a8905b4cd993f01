import test_tabs { BrowserTab, css }
import server/scenarios { anonymous }
import ./main { play }
import ./people
import ./helpers/as_lead { add_duty }
import ./helpers/member { Member, signed_in }
import ./helpers/sample_team { SampleTeam }
import ./helpers/screens { a4_sheets }

with scenarios

// Reads one cell's drawing, in the notation of sample_team.tests. A shaded cell has a plus.
fn drawn(tab: BrowserTab, duty_id: Str, person: Int) -> Text {
  cell = "tr:has(a[href$='{duty_id}']) td:nth-child({person + 3})"
  marks = [
    ("unfamiliar", "unfamiliar"), ("with_help", "help"), ("alone", "alone"), ("teach", "teach"),
    ("learn-mark", "*"), ("counts", "+"),
  ]
  marks.filter(it => tab.count(css("{cell} .{it.0}")) > 0).map(it => it.1).join("")
}

test "the grid draws each answer under the right person" with test_tabs {
  play(() => {
    team = SampleTeam()
    tab = team.lead.open_tab("/grid")
    expect tab.texts(css("thead th")) == ["Duty", "Status", "Admin", "Ann", "Bo", "Cy", "Di"]
    rows = [team.backups, team.invoices, team.payroll].map(
      id => List.filled_by(5, person => drawn(tab, id, person)).join(",")
    )
    expect rows
      == [",teach+,help*,unfamiliar*,", ",alone+,alone+,help,", ",teach+,unfamiliar*,help,*"]
  })
}

// Counts those that are wholly within the grid's width.
fn count_in_view(tab: BrowserTab, selector: Str) -> Int {
  frame = tab.bounding_box(css(".skills-grid"))
  tab.bounding_boxes(css(selector))
    .count(it => it.x >= frame.x and it.x + it.width <= frame.x + frame.width)
}

test "the people's columns are equally wide, and at least three show beside a duty and its status"
    with test_tabs {
  set_time_limit(2m)
  play(() => {
    tab = SampleTeam().lead.open_tab("/grid")
    for (width, shown) in [(1280, 5), (600, 3), (390, 3)] {
      tab.resize(width, 800)
      widths = tab.bounding_boxes(css("thead th")).reversed()[..5].map(it => it.width)
      expect widths.all(it => (it - widths[0]).abs() < 0.1)
      expect count_in_view(tab, "tbody a") == 5 and count_in_view(tab, "tbody .badge") == 5
      expect count_in_view(tab, ".answer") == 5 * shown
      expect tab.is_visible("Scroll sideways to see all 5 people") == (shown < 5)
      expect not tab.overflows_horizontally(css("html"))
    }
  })
}

test "on a phone, a duty stays in view while twelve people scroll past it" with test_tabs {
  set_time_limit(2m)
  play(() => {
    lead = SampleTeam().lead
    for name in ["Ed", "Flo", "Gus", "Hal", "Ivy", "Jo", "Kim"] {
      lead.send(Server.people.invite(name, "{name}@example.com", :member))
    }

    tab = lead.open_tab("/training")
    tab.resize(390, 800)
    tab.click("Grid")
    expect tab.is_visible("Scroll sideways to see all 12 people")
    expect count_in_view(tab, ".answer") == 15 and count_in_view(tab, "td:last-child .answer") == 0
    duties_at = tab.bounding_boxes(css("tbody a"))
    tab.scroll_by(css(".skills-grid"), 1000.0, 0.0)
    expect count_in_view(tab, "td:last-child .answer") == 5
    expect tab.bounding_boxes(css("tbody a")) == duties_at
  })
}

test "the download has every answer, and nothing that a spreadsheet would run" {
  play(() => {
    team = SampleTeam()
    _ = add_duty(team.lead, "=1+1", 1)
    sheet = team.lead.get("/skills.csv")
    expect sheet.contains("Duty,How often,Needs,Has,Status,Admin,Ann,Bo,Cy,Di")
    expect sheet.contains(
      "Payroll,Weekly,2,1,Short-handed,Not rated,Able to teach,Unfamiliar (wants to learn),Able with help,Not rated (wants to learn)"
    )
    expect sheet.contains("'=1+1")
  })
}

test "the download keeps a spreadsheet from reading a name as a date or a number" {
  play(() => {
    lead = signed_in("admin")
    _ = (
      add_duty(lead, "1-1", 2),
      add_duty(lead, "1:1", 2),
      add_duty(lead, "24/7", 2),
      Member("007").client,
    )
    sheet = lead.get("/skills.csv").body.replace("\"", "")
    expect sheet.contains("Status,'007,Admin")
    for name in ["1-1", "1:1", "24/7"] { expect sheet.contains("\n'{name},Weekly,2,0,Uncovered,") }
  })
}

test "only a lead gets the grid or its download" {
  play(() => {
    ann = Member("ann").client
    expect ann.send(Server.grid.whole()) fails e and e.kind is :forbidden
    expect ann.get("/skills.csv").status() == 403 and anonymous().get("/skills.csv").status() == 401
  })
}

// ## On paper

test "a printed grid has all of 40 people, each with a name on one line" with test_tabs {
  set_time_limit(2m)
  play(() => {
    lead = signed_in("admin")
    (payroll, tax) = (add_duty(lead, "Payroll", 1), add_duty(lead, "Tax", 1))
    names = List.filled_by(38, n => "Christophe{Char(u8(n / 10 + 97))}{Char(u8(n % 10 + 97))}")
    for n, name in names { Member(name).says(payroll, none, wants_to_learn: n % 2 == 0) }
    Member("Zelda").says(tax, :alone)

    tab = signed_in("admin").open_tab("/grid")  // Each invitation signed in, so `lead` has lapsed.
    for (width, height) in a4_sheets {
      tab.set_printing(true)
      tab.resize(width, height)
      headings = tab.texts(css("thead th"))
      expect headings.filter(it => it != "Duty" and it != "Status") == ["Admin"] + names + ["Zelda"]
      boxes = tab.bounding_boxes(css("thead th"))
      expect boxes.all(it => it.x >= 0.0 and it.x + it.width <= F64(width) and it.height < 45.0)

      (zelda, hers) = (boxes[boxes.size - 1], tab.bounding_box(css(".counts")))
      expect zelda.x <= hers.x and hers.x + hers.width <= zelda.x + zelda.width
      expect tab.texts(css("tr:has(.counts) a")) == ["Tax"]
      tab.set_printing(false)
    }
  })
}

test "a printed grid has the screen's order, and leaves the screen as it was" with test_tabs {
  play(() => {
    lead = SampleTeam().lead
    for name in ["Ed", "Flo"] {
      lead.send(Server.people.invite(name, "{name}@example.com", :member))
    }

    tab = lead.open_tab("/grid")
    tab.resize(600, 800)
    tab.click("Status")
    tab.scroll_by(css(".skills-grid"), 100.0, 0.0)
    (duties, places) = (tab.texts(css("tbody a")), tab.bounding_boxes(css(".answer")))
    expect duties != duties.sorted()

    tab.set_printing(true)
    expect tab.texts(css("thead tr")) == ["Duty Admin Ann Bo Cy Di Ed", "Duty Flo"]
    expect tab.texts(css("tbody a")) == duties + duties
    tab.set_printing(false)
    expect tab.texts(css("tbody a")) == duties and tab.bounding_boxes(css(".answer")) == places
  })
}
