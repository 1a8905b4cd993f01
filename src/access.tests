import calls { Edit, Seen }
import server/access_test { Customer }
import server/scenarios { Reply, TestClient, anonymous }
import server/two_worlds
import ../share/answer { Level }
import ../share/diary { Booking }
import ./leave
import ./main { play }
import ./people
import ./skills
import ./state { DutyName }
import ./training
import ./warning
import ./account
import ./helpers/as_lead { add_duty, pair_up }
import ./helpers/days { march }
import ./helpers/member { Member, id_of, signed_in }

// This fails if a member can see or change what's another's, or use what's only for leads. It finds
// each export by itself, so the list has just what the app is meant to share.
test "each route keeps users apart" with scenarios {
  set_time_limit(5m)
  access_test.run(play, set_up_users, [
    :shared("/_calls/account/join"),
    :shared("/_calls/reset/*"),
    :shared("/_calls/duties/list /_calls/duties/one"),
    :shared_input("/_calls/skills/*", "duty_id"),
    :shared_reply("/_calls/skills/mine"),  // It has the duties, and who covers them.
  ])
}

// A warning has too many combinations of inputs for two_worlds to try, so the scenes ask for one.
fn ask_for_warning(outsider: TestClient, person_id: Str) {
  _ = outsider.post_call(Server.warning.short_duties(person_id, march(20, 30), none))
}

// The test above lets a `:shared` route send anything. This one plays a scene twice, changing only
// a secret, and fails if any route then sends an outsider something different.
test "only a lead can tell what a member's email address is" with scenarios {
  set_time_limit(5m)
  two_worlds.run(play, worlds => {
    (admin, bo) = (signed_in("admin"), Member("bo"))
    _ = worlds.secretly_either(
      owner: admin,
      outsiders: [bo.client, anonymous()],
      () => admin.post_call(Server.people.invite("Ann", "ann@example.com", :member)),
      () => admin.post_call(Server.people.invite("Ann", "amy@example.com", :member)),
    )

    // two_worlds can't make up this call by itself here.
    invitee = admin.send(Server.people.list()).filter(it => it.is_invited)[0]
    for outsider in [bo.client, anonymous()] {
      _ = outsider.post_call(Server.people.withdraw(invitee.id))
      for id in [bo.id, invitee.id] { ask_for_warning(outsider, id) }
    }
  })
}

test "a member can't tell that another needs help, wants to learn or is being taught"
    with scenarios {
  set_time_limit(5m)
  two_worlds.run(play, worlds => {
    (lead, ann, cy) = (signed_in("admin"), Member("ann"), Member("cy"))
    (payroll, bo) = (add_duty(lead, "Payroll", 3), Member("bo"))
    for teacher in [bo, cy] { teacher.says(payroll, :teach) }
    _ = worlds.secretly(owner: ann.client, outsiders: [bo.client, anonymous()], () => {
      ann.says(payroll, :with_help)
      ann.ticks(payroll)
      lead.post_call(Server.training.start(payroll, ann.id, cy.id))
    })

    for outsider in [bo.client, anonymous()] { ask_for_warning(outsider, bo.id) }
  })
}

// Ann has asked to learn the payroll, and Bo can teach it.
data Classroom { lead: TestClient, ann: Member, bo: Member, payroll: Text }

fn Classroom.new(is_paired: Bool = false) -> Classroom {
  (lead, ann, bo) = (signed_in("admin"), Member("ann"), Member("bo"))
  payroll = add_duty(lead, "Payroll", 3)
  ann.says(payroll, none, wants_to_learn: true)
  bo.says(payroll, :teach)
  if is_paired { pair_up(lead, payroll, ann, bo) }
  Classroom { lead, ann, bo, payroll }
}

fn Classroom.ann_rates(self, level: Level?) -> Reply {
  @ann.client.post_call(Server.skills.rate(@payroll, level))
}

fn Classroom.ann_unticks(self) -> Reply {
  @ann.client.post_call(Server.skills.ask_to_learn(@payroll, false))
}

test "a member can't tell someone who is unfamiliar from someone who hasn't answered"
    with scenarios {
  set_time_limit(5m)
  two_worlds.run(play, worlds => {
    (payroll, ann) = (add_duty(signed_in("admin"), "Payroll", 3), Member("ann").client)
    bo = Member("bo")
    _ = worlds.secretly(
      owner: ann,
      outsiders: [bo.client],
      () => ann.post_call(Server.skills.rate(payroll, :unfamiliar)),
    )
    ask_for_warning(bo.client, bo.id)
  })
}

test "a tick that's kept under 'able alone' is hidden, even from a former teacher" with scenarios {
  set_time_limit(5m)
  is_paired = each(false, true)
  two_worlds.run(play, worlds => {
    room = Classroom(is_paired: is_paired)
    expect room.ann_rates(:alone).status() == 200
    _ = worlds.secretly(
      owner: room.ann.client,
      outsiders: [room.bo.client],
      () => room.ann_unticks(),
    )
    ask_for_warning(room.bo.client, room.bo.id)
  })
}

test "a teacher can't tell how their learner rates themselves" with scenarios {
  set_time_limit(5m)
  level = each(Level.unfamiliar, Level.with_help)
  two_worlds.run(play, worlds => {
    room = Classroom(is_paired: true)
    _ = worlds.secretly(
      owner: room.ann.client,
      outsiders: [room.bo.client],
      () => room.ann_rates(level),
    )
    ask_for_warning(room.bo.client, room.bo.id)
  })
}

test "a teacher can't tell what else their learner is learning" with scenarios {
  set_time_limit(5m)
  two_worlds.run(play, worlds => {
    room = Classroom(is_paired: true)
    (rota, cy) = (add_duty(room.lead, "Rota", 3), Member("cy"))
    for teacher in [room.bo, cy] { teacher.says(rota, :teach) }
    _ = worlds.secretly(owner: room.ann.client, outsiders: [room.bo.client], () => {
      room.ann.says(rota, :unfamiliar, wants_to_learn: true)
      room.lead.post_call(Server.training.start(rota, room.ann.id, cy.id))
    })

    ask_for_warning(room.bo.client, room.bo.id)
  })
}

test "a teacher can't tell whether a pairing that has stopped is still in the leads' list"
    with scenarios {
  set_time_limit(5m)
  two_worlds.run(play, worlds => {
    room = Classroom(is_paired: true)
    expect room.ann_unticks().status() == 200
    removal = Server.training.remove(Seen.of(room.lead.send(Server.training.list())[0]))
    _ = worlds.secretly(
      owner: room.lead,
      outsiders: [room.bo.client],
      () => room.lead.post_call(removal),
    )
    ask_for_warning(room.bo.client, room.bo.id)

    // two_worlds can't make up this call by itself here.
    expect room.bo.client.send(Server.account.rename(Edit.of("bo", "Bo K"))) == "Bo K"
  })
}

test "a member can't tell whether another has booked leave, or when, even from a refusal"
    with scenarios {
  set_time_limit(5m)
  books_in_both = each(false, true)
  two_worlds.run(play, worlds => {
    room = Classroom(is_paired: true)
    (ann, bo) = (room.ann, room.bo)
    bo.books(march(1, 2))
    (booking, other) =
      (Server.leave.book(ann.id, march(15, 26)), Server.leave.book(ann.id, march(1, 5)))
    reply = if books_in_both {
      worlds.secretly_either(
        owner: ann.client,
        outsiders: [bo.client],
        () => ann.client.post_call(booking),
        () => ann.client.post_call(other),
      )
    } else {
      worlds.secretly(
        owner: ann.client,
        outsiders: [bo.client],
        () => ann.client.post_call(booking),
      )
    }

    hers = Booking { id: reply.body.replace("\"", ""), person_id: ann.id, dates: march(15, 26) }
    for person_id in [ann.id, bo.id] {
      ask_for_warning(bo.client, person_id)
      _ = bo.client.post_call(Server.leave.book(person_id, march(20, 30)))
      _ = bo.client.post_call(
        Server.leave.update(person_id, hers.id, Edit.of(hers.dates, march(8, 9)))
      )
      _ = bo.client.post_call(Server.leave.cancel(Seen.of(Booking { ..hers, person_id })))
    }
  })
}

test "a member can't tell from a warning that another has booked leave" with scenarios {
  set_time_limit(5m)
  two_worlds.run(play, worlds => {
    (ann, bo) = (Member("ann"), Member("bo"))
    payroll = add_duty(signed_in("admin"), "Payroll", 1)
    for member in [ann, bo] { member.says(payroll, :alone) }
    reply = worlds.secretly(
      owner: ann.client,
      outsiders: [bo.client],
      () => ann.client.post_call(Server.leave.book(ann.id, march(15, 26))),
    )

    for person_id in [ann.id, bo.id] {
      for in_place_of in [none, some(reply.body.replace("\"", ""))] {
        _ = bo.client.post_call(Server.warning.short_duties(person_id, march(20, 30), in_place_of))
      }
    }
  })
}

// List what a lower role may use after `except`, so that a route that's added later is refused too.
const only_for_admins = """
  /_calls/people/* except /_calls/people/list /_calls/people/invite /_calls/people/withdraw
  /_calls/people/set_disabled /_calls/people/would_withdraw
  """

// This is called for each of two users, on one server. If the test can't make an export work, it
// prints a line to add here, and a release waits for that.
fn set_up_users(name: Str) -> Customer {
  (user, signed_out, admin) = (Member(name), Member("old-{name}").client, signed_in("admin"))
  expect signed_out.post("/_calls/sign_out", "").status() == 204
  (clerk, leaver) = (Member("clerk-{name}", :lead).client, Member("left-{name}", :lead))
  duty_id = add_duty(admin, DutyName.of("Duty of {name}") else panic("that's a short name"), 2)
  user.says(duty_id, :with_help, wants_to_learn: true)
  user.books(march(15, 26))
  leaver.says(duty_id, :teach)
  pair_up(admin, duty_id, user, leaver)
  clerk.send(Server.people.invite("new-{name}", "new-{name}@example.com", :member))
  admin.send(Server.people.withdraw(id_of(admin, "new-{name}")))
  Customer {
    people: [user.client],
    staff: [copy admin, copy clerk],  // They may see every user's data.
    staff_only: [
      "/_calls/people/*",
      "/_calls/grid/* /skills.csv",
      "/_calls/report/*",
      "/_calls/outlook/*",
      "/_calls/calendar/*",
      "/_calls/leave/off_today",
      "/_calls/training/* except /_calls/training/mine",
      "/_calls/duties/* except /_calls/duties/list /_calls/duties/one",
    ],
    refused: [(signed_out, "/_calls/account/my_name"), (clerk, only_for_admins)],
    leavers: [(leaver.client, admin.new_call(Server.people.set_disabled(leaver.id, true)))],
  }
}
