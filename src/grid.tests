import test_tabs { BrowserTab, css }
import server/scenarios { anonymous }
import ./account { joined, signed_in }
import ./duties { add_duty }
import ./main { play }
import ./sample_team { SampleTeam }

with scenarios

// Reads one cell's drawing, in the notation of sample_team.tests. A shaded cell has a plus.
fn drawn(tab: BrowserTab, duty_id: Str, person: Int) -> Text {
  cell = "tr:has(a[href$='{duty_id}']) td:nth-child({person + 3})"
  marks = [
    ("unfamiliar", "unfamiliar"), ("with_help", "help"), ("alone", "alone"), ("teach", "teach"),
    ("learn-mark", "*"), ("counts", "+"),
  ]
  marks.filter(it => tab.count(css("{cell} .{it.0}")) > 0).map(it => it.1).join("")
}

test "the grid draws each answer under the right person" with test_tabs {
  play(() => {
    team = SampleTeam()
    tab = team.lead.open_tab("/grid")
    expect tab.texts(css("thead th")) == ["Duty", "Status", "Admin", "Ann", "Bo", "Cy", "Di"]
    rows = [team.backups, team.invoices, team.payroll].map(
      id => List.filled_by(5, person => drawn(tab, id, person)).join(",")
    )
    expect rows
      == [",teach+,help*,unfamiliar*,", ",alone+,alone+,help,", ",teach+,unfamiliar*,help,*"]
  })
}

test "the download has every answer, and nothing that a spreadsheet would run" {
  play(() => {
    team = SampleTeam()
    _ = add_duty(team.lead, "=1+1", 1)
    sheet = team.lead.get("/skills.csv")
    expect sheet.contains("Duty,How often,Needs,Has,Status,Admin,Ann,Bo,Cy,Di")
    expect sheet.contains(
      "Payroll,Weekly,2,1,Short-handed,Not rated,Able to teach,Unfamiliar (wants to learn),Able with help,Not rated (wants to learn)"
    )
    expect sheet.contains("'=1+1")
  })
}

test "the download keeps a spreadsheet from reading a name as a date or a number" {
  play(() => {
    lead = signed_in("admin")
    _ = (
      add_duty(lead, "1-1", 2),
      add_duty(lead, "1:1", 2),
      add_duty(lead, "24/7", 2),
      joined("007"),
    )
    sheet = lead.get("/skills.csv").body.replace("\"", "")
    expect sheet.contains("Status,'007,Admin")
    for name in ["1-1", "1:1", "24/7"] { expect sheet.contains("\n'{name},Weekly,2,0,Uncovered,") }
  })
}

test "only a lead gets the grid or its download" {
  play(() => {
    ann = joined("ann")
    expect ann.send(Server.grid.whole()) fails e and e.kind is :forbidden
    expect ann.get("/skills.csv").status() == 403 and anonymous().get("/skills.csv").status() == 401
  })
}
