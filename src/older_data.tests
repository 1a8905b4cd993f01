// Opens data that was saved before invitations had senders, pairings were marked as finished, or
// there was any leave.
import test_tabs { css }
import server/members
import server/private_rows { Private }
import server/rules
import server/saved_state
import server/scenarios
import server/store
import ../share/answer { Answer }
import ./calendar
import ./leave
import ./main
import ./people
import ./roles { Role }
import ./skills
import ./state { Calendar, DutyDetails, DutyIndexes, SavedDuty, UserName }
import ./helpers/member { id_of, signed_in }

data OlderPairing { teacher_id: Text, started_at: Moment }

type OlderState {
  names: store.Table<Text, UserName> = store.Table(),
  departures: store.Table<Text, Moment> = store.Table(),
  duties: store.Table<Text, SavedDuty, store.InMemory, DutyIndexes> = store.Table(),
  answers: store.Table<(Text, Text), Private<Answer>> = store.Table(),
  pairings: store.Table<(Text, Text), OlderPairing> = store.Table(),
}

OlderState is store.Tables

OlderState is saved_state.Stored {
  keeps_members = true
  keeps_jobs = true
  fn rules(_before: OlderState, _after: OlderState, edit _tx: saved_state.Tx) {}
}

const older = saved_state.Database<OlderState>.new()

fn OlderState.add(
  edit self,
  edit tx: saved_state.Tx,
  name: UserName,
  password: members.PasswordHash,
  role: Role,
) -> Text {
  id = members.add_account(edit tx, "{name.lower_ascii()}@example.com", password, older).id
  members.set_role(edit tx, id, role.rank(), members.allowed_by_app(), older)
  @names.put(id, name)
  id
}

// Bo has learned the payroll from Ann, and Dee has yet to accept Di's invitation.
fn save_older_data() -> u8 {
  with saved_state.Store = older.open(state.store_options) {
    password = members.hash_password("a-password", older)
    older.change(rules.no_caller(), (db, tx) => {
      for name in ["Admin", "Di"] { _ = db.add(edit tx, name, password, :admin) }
      _ = db.add(edit tx, "Dee", members.no_password(), :member)
      ann = db.add(edit tx, "Ann", password, :member)
      bo = db.add(edit tx, "Bo", password, :member)
      db.duties.put("payroll", SavedDuty { details: DutyDetails { name: "Payroll" } })
      db.answers.put(("payroll", ann), Private(ann, Answer { level: :teach }))
      db.answers.put(("payroll", bo), Private(bo, Answer { level: :alone, wants_to_learn: true }))
      db.pairings.put(("payroll", bo), OlderPairing { teacher_id: ann, started_at: tx.now })
    })
  }

  0
}

fn play_on_older_data(scene: fn()) {
  scenarios.run(main.main, autostart: false, other_programs: _ => save_older_data(), () => {
    expect scenarios.run_command("", program: "older").exit_code == 0
    scenarios.start([])
    scene()
  })
}

test "an older pairing that was learned stays finished" with scenarios, test_tabs {
  play_on_older_data(() => {
    tab = signed_in("admin").open_tab("/training")
    expect tab.texts(css(".training .badge")) == ["Learned"]
    signed_in("bo").send(Server.skills.rate("payroll", none))
    tab.reload()
    expect tab.texts(css(".training .badge")) == ["Needs a refresher"]
  })
}

test "an older invitation has no sender, and stays, until someone changes its role"
    with scenarios, test_tabs {
  play_on_older_data(() => {
    admin = signed_in("admin")
    admin.send(Server.people.set_disabled(id_of(admin, "di"), true))
    tab = admin.open_tab("/people")
    pending = css(".account:has(.warning) :is(.name, .sender)")
    expect tab.texts(pending) == ["Dee"]
    tab.click("Change dee@example.com")
    tab.click("Make lead")
    expect tab.texts(pending) == ["Dee", "Invited by Admin"]
  })
}

test "older data has no leave, and the initial settings" with scenarios {
  play_on_older_data(() => {
    admin = signed_in("admin")
    expect admin.send(Server.leave.list()).map(it => it.bookings.size) == [0, 0, 0, 0, 0]
    expect admin.send(Server.calendar.settings()) == Calendar {}
  })
}
