// The rules that every change has to pass, with a function for each subject. All of them are
// checked as each change is made, and each `proved require` also has the prover show that no
// mutation breaks its rule. If a change breaks several, its caller is told of the first.
part of state

pub State is saved_state.Stored {
  keeps_members = true
  keeps_jobs = true
  staff_role = Role.lead.rank()  // The lowest rank for an export that takes `Staff`.

  // This runs after every change, whichever mutation or job made it. If a rule is broken, nothing
  // is saved.
  fn rules(before: State, after: State, edit tx: saved_state.Tx) {
    // A new table won't compile until it's listed here, as a reminder to give it rules.
    State {
      names: _,
      departures: _,
      senders: _,
      duties: _,
      settings,
      answers: _,
      pairings: _,
      leave: _,
    } = after

    guard_names(before, after, edit tx)
    guard_team(before, after, edit tx)
    guard_invitations(before, after, edit tx)
    guard_duties(before, after, edit tx)
    guard_answers(before, after, edit tx)
    guard_pairing_starts(before, after, edit tx)
    guard_pairing_finishes(before, after, edit tx)
    guard_leave(before, after, edit tx)

    // This one stays here. Stet only passes the others' `proved require` lines on to the mutations
    // if this function has one of its own.
    kept_settings = tx.keeps_rule(
      "only a lead changes the settings",
      is_by_lead(tx) or settings == before.settings,
    )
    proved require kept_settings
  }
}

fn is_by_lead(tx: saved_state.Tx) -> Bool { tx.role >= Role.lead.rank() }

const unreadable_name: Literal = "That name wouldn't show properly. Type it again."

// ## People

fn guard_names(before: State, after: State, edit tx: saved_state.Tx) {
  State { names, departures, .. } = after

  only_own_name = names.all_changes(before.names, (id, _, _) => id == tx.user_id)
  tx.guard_rule("only a lead can set someone else's name", only_own_name or is_by_lead(tx))

  are_readable = names.all_new_values(before.names, name => name, name => naming.is_readable(name))
  tx.guard_rule("a name can be read", are_readable, message: unreadable_name)

  // The screens show people only by name, so a lead couldn't tell two Sams apart.
  names_differ = names.all_changes(before.names, (id, _, _) => not after.has_namesake(id))
    and departures.all_changes(before.departures, (id, _, _) => not after.has_namesake(id))
  tx.guard_rule(
    "nobody takes a teammate's name, or comes back under it",
    names_differ,
    message: "Someone in the team already has that name. Add a surname or an initial.",
  )
}

fn State.has_namesake(self, id: Str) -> Bool {
  not @departures.has(id) and @names.get(id) is some(name) and @is_name_taken(name, id)
}

fn guard_team(before: State, after: State, edit tx: saved_state.Tx) {
  State { names, departures, .. } = after

  same_departures = departures.all_changes(before.departures, (_, _, _) => false)
  kept_departures =
    tx.keeps_rule("only a lead says who has left the team", is_by_lead(tx) or same_departures)
  proved require kept_departures

  agrees_with_accounts = names.all_changes(
    before.names,
    (id, _, _) => after.agrees_with_account(tx.members, id),
  )
    and departures.all_changes(
      before.departures,
      (id, _, _) => after.agrees_with_account(tx.members, id),
    )
  tx.guard_rule("someone with an account is in the team unless it's disabled", agrees_with_accounts)
}

fn State.agrees_with_account(self, accounts: members.Members, id: Str) -> Bool {
  account = accounts.get(id) else return true
  @names.has(id) and @departures.has(id) == account.disabled
}

// ## Invitations

fn guard_invitations(before: State, after: State, edit tx: saved_state.Tx) {
  State { senders, departures, .. } = after

  // Sending an invitation sets its role too.
  senders_are_recorded = tx.members.new_roles().all(it => {
    tx.members.get(it.id)?.invited != true or senders.get(it.id) == tx.user_id
  })

  tx.guard_rule("whoever gives an invitation its role is its sender", senders_are_recorded)

  // Most changes can't affect any sender, and needn't go through every invitation.
  affects_no_sender = tx.members.new_roles().is_empty()
    and senders.all_changes(before.senders, (_, _, _) => false)
    and departures.all_changes(before.departures, (_, _, _) => false)
  senders_could_still_send = affects_no_sender
    or senders.all().to_list().all(((id, sender_id)) => could_still_send(tx.members, sender_id, id))
  tx.guard_rule(
    "an invitation lasts only while its sender could still send it",
    senders_could_still_send,
  )
}

fn could_still_send(accounts: members.Members, sender_id: Str, invitee_id: Str) -> Bool {
  sender = accounts.get(sender_id) else return false
  invitee = accounts.get(invitee_id) else return false
  invitee.invited
    and not sender.disabled
    and roles.with_rank(sender.role).may_invite(roles.with_rank(invitee.role))
}

// ## Duties

fn guard_duties(before: State, after: State, edit tx: saved_state.Tx) {
  duties = after.duties

  are_readable = duties.all_new_values(
    before.duties,
    duty => duty.details.name,
    name => naming.is_readable(name),
  )
  tx.guard_rule("a name can be read", are_readable, message: unreadable_name)

  names_differ = duties.all_new_values(
    before.duties,
    duty => duty.details.name,
    name => duties.count_by(it => it.name, naming.key_of(name)) == 1,
  )
  tx.guard_rule("no duty takes another's name", names_differ)

  same_duties = duties.all_changes(before.duties, (_, _, _) => false)
  kept_duties = tx.keeps_rule("only a lead changes the duties", is_by_lead(tx) or same_duties)
  proved require kept_duties
}

// ## Answers

fn guard_answers(before: State, after: State, edit tx: saved_state.Tx) {
  only_own_answers = after.answers.all_changes(before.answers, (key, _, _) => key.1 == tx.user_id)
    and after.answers.all_new_values(before.answers, row => row.owner, id => id == tx.user_id)
  kept_answers = tx.keeps_rule("nobody changes someone else's ratings or ticks", only_own_answers)
  proved require kept_answers
}

// ## Pairings

fn guard_pairing_starts(before: State, after: State, edit tx: saved_state.Tx) {
  State { names, departures, pairings, .. } = after

  only_finishes_own = pairings.all_changes(before.pairings, (key, earlier, later) => {
    key.1 == tx.user_id and only_finishes(earlier, later)
  })

  kept_pairings = tx.keeps_rule(
    "apart from its learner finishing it, only a lead changes a pairing",
    is_by_lead(tx) or only_finishes_own,
  )
  proved require kept_pairings

  have_willing_learner_and_teacher = pairings.all_changes(
    before.pairings,
    ((duty_id, learner_id), earlier, later) => {
      pairing = later else return true
      if only_finishes(earlier, later) { return true }
      after.whole_answer(duty_id, learner_id)
          is Answer { level: none | some(:unfamiliar | :with_help), wants_to_learn: true }
        and after.whole_answer(duty_id, pairing.teacher_id).level is some(:teach)
    },
  )

  kept_learner_and_teacher = tx.keeps_rule(
    "a pairing starts with a willing learner and a teacher",
    have_willing_learner_and_teacher,
  )
  proved require kept_learner_and_teacher

  have_two_teammates = pairings.all_changes(before.pairings, ((_, learner_id), earlier, later) => {
    pairing = later else return true
    if only_finishes(earlier, later) { return true }
    names.has(learner_id)
      and not departures.has(learner_id)
      and names.has(pairing.teacher_id)
      and not departures.has(pairing.teacher_id)
  })

  kept_teammates = tx.keeps_rule("a pairing starts with two current teammates", have_two_teammates)
  proved require kept_teammates
}

// Together these say that a pairing is marked as finished just when its learner has been able.
fn guard_pairing_finishes(before: State, after: State, edit tx: saved_state.Tx) {
  State { answers, pairings, .. } = after

  only_the_able_finish = pairings.all_changes(before.pairings, ((duty_id, id), earlier, later) => {
    later?.is_finished != true
      or (id == tx.user_id
        and only_finishes(earlier, later)
        and is_or_was_able(before, after, duty_id, id))
  })

  kept_only_the_able =
    tx.keeps_rule("a pairing is finished only by its learner's rating", only_the_able_finish)
  proved require kept_only_the_able

  all_the_able_finish = answers.all_changes(before.answers, ((duty_id, id), _, later) => {
    // An answer can only be read if it's under its owner's id.
    if later is some(row) and row.owner != id { return false }
    pairing = pairings.get((duty_id, id)) else return true
    pairing.is_finished or not is_or_was_able(before, after, duty_id, id)
  })

  kept_all_the_able =
    tx.keeps_rule("a learner who has been able has finished their pairing", all_the_able_finish)
  proved require kept_all_the_able
}

// Whether a change marks a pairing as finished, and does nothing else to it.
fn only_finishes(earlier: Pairing?, later: Pairing?) -> Bool {
  earlier is some(pairing) and later == Pairing { ..pairing, is_finished: true }
}

fn is_or_was_able(before: State, after: State, duty_id: Str, person_id: Str) -> Bool {
  before.whole_answer(duty_id, person_id).level is some(:alone | :teach)
    or after.whole_answer(duty_id, person_id).level is some(:alone | :teach)
}

// ## Leave

fn guard_leave(before: State, after: State, edit tx: saved_state.Tx) {
  State { names, leave, .. } = after

  only_own_leave = leave.all_changes(before.leave, (key, _, _) => key.0 == tx.user_id)
  kept_leave =
    tx.keeps_rule("only a lead changes someone else's leave", is_by_lead(tx) or only_own_leave)
  proved require kept_leave

  none_overlaps = leave.all_changes(before.leave, ((person_id, id), _, later) => {
    saved = later else return true
    after.bookings(person_id).all(it => it.id == id or not it.dates.overlaps(saved.dates))
  })

  tx.guard_rule("nobody's leave overlaps their other leave", none_overlaps)

  each_has_its_person = leave.all_changes(
    before.leave,
    (key, _, later) => later is none or names.has(key.0),
  ) and names.all_changes(before.names, (id, _, _) => names.has(id) or leave.count_under(id) == 0)
  tx.guard_rule("leave goes with its person", each_has_its_person)
}
