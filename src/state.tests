// These tests break each rule in `State.rules` on purpose. The mutations never do, so nothing else
// would notice if a rule were weakened or removed.

import ../share/answer { Level }
import ./helpers/days { march }

fn duty_called(name: DutyName) -> SavedDuty { SavedDuty { details: DutyDetails { name } } }

// Ann can teach the payroll, and Bo is learning it from her. Cy would like to as well. Di hasn't
// asked to, and Ed has learned it since he asked, and has booked leave. Another Ann has left.
fn sample_state() -> State {
  var sample = State {}
  sample.duties.insert("payroll", duty_called("Payroll"))
  answers: List<(Text, Answer)> = [
    ("ann", Answer { level: :teach }),
    ("bo", Answer { level: :with_help, wants_to_learn: true }),
    ("cy", Answer { wants_to_learn: true }),
    ("di", Answer { level: :with_help }),
    ("ed", Answer { level: :alone, wants_to_learn: true }),
  ]

  for (id, given) in answers { sample.answers.insert(("payroll", id), Private(id, given)) }
  for id in ["ann", "bo", "cy", "di", "ed", "someone who hasn't answered"] {
    sample.names.insert(id, id)
  }

  sample.names.insert("a leaver", "ann")
  sample.departures.insert("a leaver", Moment.epoch())
  force_pairing(edit sample, "bo", "ann")
  sample.save_leave("ed", "spring", march(15, 26))
  sample
}

fn force_pairing(edit db: State, learner_id: Str, teacher_id: Str) {
  db.pairings.put(("payroll", learner_id), Pairing { teacher_id, started_at: Moment.epoch() })
}

// Returns whether the rules let `user_id` make this edit to the sample.
fn is_allowed(user_id: Str, role: Role, make_edit: fn(edit State)) -> Bool {
  before = sample_state()
  var after = copy before, tx = saved_state.fake_tx(user_id, Moment.epoch(), role.rank())
  make_edit(edit after)
  saved_state.run_rules(before, after, edit tx)
  tx.broken_rule is none
}

test "only a lead can set someone else's name" {
  expect is_allowed("ann", :member, db => db.names.put("ann", "Ann"))
  expect not is_allowed("bo", :member, db => db.names.put("ann", "Ann"))
  expect is_allowed("bo", :lead, db => db.names.put("ann", "Ann"))
}

test "nobody takes a teammate's name, or comes back under it" {
  id = each("ann", "bo", "a newcomer")
  expect is_allowed(id, :admin, db => db.names.put(id, "ANN")) == (id == "ann")
  expect not is_allowed("bo", :admin, db => db.departures.remove("a leaver"))
  expect is_allowed("bo", :admin, db => {
    db.names.put("ann", "Ann K")
    db.departures.remove("a leaver")
  })
}

// What can come along with a name that's pasted or mistyped. A browser draws a run of these as one
// space if any of them is a gap, and otherwise as nothing.
table Stray          | typed: Str | is_gap: Bool {
  space              | " "        | true
  tab                | "\t"       | true
  new_line           | "\n"       | true
  no_break_space     | "\u{a0}"   | true
  thin_space         | "\u{2009}" | true
  null               | "\u{0}"    | false
  soft_hyphen        | "\u{ad}"   | false
  zero_width_space   | "\u{200b}" | false
  direction_mark     | "\u{200e}" | false
  variation_selector | "\u{fe0f}" | false
  byte_order_mark    | "\u{feff}" | false
}

// Returns whether a person, and then a duty, may be given `name` while another is called `taken`.
fn may_be_called(name: Str, taken: DutyName) -> (Bool, Bool) {
  short = DutyName.of(name) else return (false, false)
  (
    is_allowed("lee", :lead, db => {
      db.names.put("ann", taken)
      db.names.put("bo", short)
    }),
    is_allowed("lee", :lead, db => {
      db.duties.put("retired", SavedDuty { ..duty_called(taken), is_retired: true })
      db.duties.put("new", duty_called(short))
    }),
  )
}

type Strays = List<Stray> where it.size <= 10

test "a name is judged by how it looks" (ends: Strays, in_word: Strays, between: Strays) {
  (padding, gap) = (ends.map(it => it.typed).join(""), between.map(it => it.typed).join(""))
  unseen = in_word.filter(it => not it.is_gap).map(it => it.typed).join("")
  name: Text = "{padding}ZOE{unseen}\u{308}{gap}k{padding}"
  has_gap = between.any(it => it.is_gap)
  expect may_be_called(name, "Zoë K") == (not has_gap, not has_gap)
  expect may_be_called(name, "Zoëk") == (has_gap, has_gap)
  expect may_be_called(name, "Zoe K") == (true, true)
  expect may_be_called(padding, "Zoë K") == (false, false)
}

test "a name can be in any script, but can't turn the text after it backwards" {
  expect may_be_called(each("李娜", "שרה", "علی\u{200c}رضا", "🦊"), "Sam") == (true, true)
  expect may_be_called("\u{202e}maS", "Sam") == (false, false)
}

test "only a lead says who has left the team" {
  expect is_allowed("bo", :lead, db => db.departures.put("ann", Moment.epoch()))
  expect not is_allowed("bo", :member, db => db.departures.put("ann", Moment.epoch()))
}

test "someone with an account is in the team unless it's disabled" {
  (is_disabled, had_left, keeps_name) = (each(false, true), each(false, true), each(true, false))
  var before = State {}, tx = saved_state.fake_tx("lee", Moment.epoch(), Role.lead.rank())
  id = members.add_account(edit tx, "ann@example.com", members.no_password(), database).id
  if is_disabled {
    members.disable(edit tx, id, members.allowed_by_app(), database)
  }

  before.names.insert(id, "Ann")
  if had_left { before.departures.insert(id, Moment.epoch()) }

  var after = copy before
  if had_left { after.departures.remove(id) } else { after.departures.put(id, Moment.epoch()) }
  if not keeps_name { after.names.remove(id) }
  saved_state.run_rules(before, after, edit tx)
  expect (tx.broken_rule is none) == (keeps_name and is_disabled != had_left)
}

fn add_invitee(edit tx: saved_state.Tx, email: Str) -> Text {
  members.add_account(edit tx, email, members.no_password(), database).id
}

test "whoever gives an invitation its role is its sender" {
  var after = State {}, tx = saved_state.fake_tx("lee", Moment.epoch(), Role.admin.rank())
  dee = add_invitee(edit tx, "dee@example.com")
  members.set_role(edit tx, dee, Role.admin.rank(), members.allowed_by_app(), database)
  if each(false, true) { after.senders.put(dee, "someone else") }
  saved_state.run_rules(State {}, after, edit tx)
  expect tx.broken_rule?.text() == "whoever gives an invitation its role is its sender"
}

test "an invitation lasts only while its sender could still send it" {
  var before = State {}, tx = saved_state.fake_tx("lee", Moment.epoch(), Role.admin.rank())
  (member, dee) = (add_invitee(edit tx, "di@example.com"), add_invitee(edit tx, "dee@example.com"))
  is_new = each(true, false)
  before.names.put(member, "Di")
  if not is_new { before.senders.put(dee, member) }

  var after = copy before
  if is_new {
    after.senders.put(dee, member)
  } else {
    members.disable(edit tx, member, members.allowed_by_app(), database)
    after.departures.put(member, Moment.epoch())
  }

  saved_state.run_rules(before, after, edit tx)
  expect tx.broken_rule?.text() == "an invitation lasts only while its sender could still send it"
}

test "a sender has to be enabled, and to have a role that could send the invitation" {
  (role, invited_as, is_disabled) = (
    each(Role.member, Role.lead, Role.admin),
    each(Role.member, Role.lead, Role.admin),
    each(false, true),
  )
  var tx = saved_state.fake_tx("lee", Moment.epoch(), Role.admin.rank())
  (di, dee) = (add_invitee(edit tx, "di@example.com"), add_invitee(edit tx, "dee@example.com"))
  members.set_role(edit tx, di, role.rank(), members.allowed_by_app(), database)
  members.set_role(edit tx, dee, invited_as.rank(), members.allowed_by_app(), database)
  if is_disabled {
    members.disable(edit tx, di, members.allowed_by_app(), database)
  }

  expect could_still_send(tx.members, di, dee)
    == (not is_disabled and (role, invited_as) is (:admin, _) | (:lead, :member))
}

test "only a lead changes the duties" {
  role = each(Role.member, Role.lead, Role.admin)
  may = role != :member
  expect is_allowed("ann", role, db => db.duties.put("rota", duty_called("Rota"))) == may
  expect is_allowed("ann", role, db => db.duties.put("payroll", duty_called("Pay"))) == may
  expect is_allowed("ann", role, db => db.duties.remove("payroll")) == may
}

test "nobody changes someone else's ratings or ticks, whatever their role" {
  (user_id, role) = (each("ann", "bo"), each(Role.member, Role.lead, Role.admin))
  may = user_id == "ann"
  changed = Private(user_id, Answer { wants_to_learn: true })
  expect is_allowed(user_id, role, db => db.answers.put(("payroll", "ann"), changed)) == may
  expect is_allowed(user_id, role, db => db.answers.put(("rota", "ann"), changed)) == may
  expect is_allowed(user_id, role, db => db.answers.remove(("payroll", "ann"))) == may
}

test "nobody saves an answer as someone else's" {
  expect not is_allowed(
    "bo",
    :admin,
    db => db.answers.put(("payroll", "bo"), Private("ann", Answer {})),
  )
}

test "only a lead pairs people" {
  role = each(Role.member, Role.lead)
  expect is_allowed("cy", role, db => force_pairing(edit db, "cy", "ann")) == (role is :lead)
  expect is_allowed("bo", role, db => db.pairings.remove(("payroll", "bo"))) == (role is :lead)
}

fn finish(edit db: State, level: Level?) {
  db.save_answer("payroll", "bo", Answer { level, wants_to_learn: true })
  db.finish_any_pairing("payroll", "bo")
}

test "a learner may finish their pairing, and change nothing else about it" {
  expect is_allowed("bo", :member, db => finish(edit db, :alone))
  changed = each(
    Pairing { teacher_id: "ed", started_at: Moment.epoch(), is_finished: true },
    Pairing { teacher_id: "ann", started_at: Moment.epoch() + 1h, is_finished: true },
  )

  expect not is_allowed("bo", :member, db => {
    finish(edit db, :alone)
    db.save_pairing("payroll", "bo", changed)
  })

  expect not is_allowed("ed", :member, db => db.save_pairing("payroll", "ed", changed))
}

test "a pairing is finished only by its learner's rating" {
  expect not is_allowed("bo", :member, db => finish(edit db, :unfamiliar))
  expect not is_allowed(each("ann", "bo"), :admin, db => db.finish_any_pairing("payroll", "bo"))
}

test "a learner who has been able has finished their pairing" {
  able = Answer { level: each(Level.alone, Level.teach) }
  expect not is_allowed("bo", :member, db => db.save_answer("payroll", "bo", able))

  // Older data has such a rating beside a pairing that isn't marked.
  var before = sample_state(), tx = saved_state.fake_tx("bo", Moment.epoch())
  before.save_answer("payroll", "bo", able)
  var after = copy before
  after.save_answer("payroll", "bo", Answer {})
  saved_state.run_rules(before, after, edit tx)
  expect tx.broken_rule is not none
}

test "a pairing starts with a willing learner and a teacher" {
  other = each("di", "ed", "someone who hasn't answered")
  expect not is_allowed("lee", :lead, db => force_pairing(edit db, other, "ann"))
  expect not is_allowed("lee", :lead, db => force_pairing(edit db, each("bo", "cy"), other))
}

test "a pairing starts with two current teammates" {
  (person, has_left) = (each("cy", "ann", "di"), each(true, false))
  may = is_allowed("lee", :lead, db => {
    if has_left { db.departures.put(person, Moment.epoch()) } else { db.names.remove(person) }
    force_pairing(edit db, "cy", "ann")
  })

  expect may == (person == "di")
}

test "only a lead changes the settings" {
  role = each(Role.member, Role.lead)
  expect is_allowed("bo", role, db => { db.settings.calendar.time_zone = "Asia/Tokyo" })
    == (role is :lead)
}

test "only a lead changes someone else's leave" {
  (id, role) = (each("ed", "bo"), each(Role.member, Role.lead))
  may = id == "ed" or role is :lead
  expect is_allowed(id, role, db => db.save_leave("ed", "new", march(1, 2))) == may
  expect is_allowed(id, role, db => db.save_leave("ed", "spring", march(15, 16))) == may
  expect is_allowed(id, role, db => db.remove_leave("ed", "spring")) == may
}

test "nobody's leave overlaps their other leave" {
  id = each("ed", "bo")
  expect is_allowed("lee", :lead, db => db.save_leave(id, "new", march(26, 30))) == (id == "bo")
}

test "leave goes with its person" {
  expect not is_allowed("lee", :lead, db => db.save_leave("a stranger", "new", march(1, 2)))
  expect not is_allowed("lee", :lead, db => db.names.remove("ed"))
  expect is_allowed("lee", :lead, db => {
    db.names.remove("ed")
    db.remove_all_leave("ed")
  })
}
