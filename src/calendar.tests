import server/scenarios { kill, start }
import ./main { play }
import ./helpers/member { Member, signed_in }

test "today is the date in the team's time zone" {
  noon = time.parse("2027-03-12T12:00:00Z") else panic("that's a time")
  expect "{today(Calendar {}, noon + 11h)}" == "2027-03-12"
  auckland = Calendar { time_zone: "Pacific/Auckland" }
  expect "{today(auckland, noon - 61m)} {today(auckland, noon - 1h)}" == "2027-03-12 2027-03-13"
}

test "only a lead changes the settings, which outlast a restart" with scenarios {
  play(() => {
    (lead, usual) = (
      signed_in("admin"),
      Calendar {
        working_days: [:monday, :tuesday, :wednesday, :thursday, :friday],
        time_zone: "UTC",
      },
    )
    expect lead.send(Server.calendar.settings()) == usual
    wanted = Calendar { working_days: [:sunday, :monday, :sunday], time_zone: "Asia/Tokyo" }
    change = Server.calendar.update(Edit.of(usual, wanted))
    expect Member("bo").client.send(change) fails e and e.kind is :forbidden
    _ = lead.send(change)
    kill()
    start([])
    expect lead.send(Server.calendar.settings())
      == Calendar { ..wanted, working_days: [:monday, :sunday] }
  })
}

test "a week with no working day is refused, and so is an unknown time zone" with scenarios {
  play(() => {
    lead = signed_in("admin")
    on_mars = Edit.of(Calendar {}, Calendar { time_zone: "Mars/Olympus" })
    expect lead.send(Server.calendar.update(on_mars)) fails e
      and e.message == "Choose a known time zone, such as Europe/London."
    idle = lead.post("/_calls/calendar/update", `{"change":{"was":{},"now":{"working_days":[]}}}`)
    expect idle.contains("Choose at least one working day.")
    expect lead.send(Server.calendar.settings()) == Calendar {}
  })
}
