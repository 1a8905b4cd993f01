// What leads and admins do to other people's accounts. Each can change those of a lower rank, and
// admins can also demote or disable each other. Nobody can change their own, so an admin is always
// left.
//
// Nothing here sets a password or an address, since whoever can do that can sign in as anyone, and
// read what's private to them. People choose their own passwords, by a link that's mailed to them.
import calls
import server/backend { After, Staff, Tx }
import server/members
import server/password_reset
import ./account
import ./account { UserName }
import ./account_mail
import ./roles
import ./roles { Role }
import ./state { database, State }

// A new server has nobody to send an invitation, so its first admin comes from the settings. If no
// admin can sign in, a new ADMIN_EMAIL adds another, who can then disable the old ones.
pub fn add_first_admin() {
  members.add_admin_from_env_with(
    "ADMIN_EMAIL",
    "ADMIN_PASSWORD",
    database,
    Role.admin.rank(),
    (draft, admin) => {
      draft.state.names.insert(admin.id, free_admin_name(draft.state, admin.id))
    },
  )
}

// Gives "Admin", or if that's taken, "Admin 2" and so on.
fn free_admin_name(db: State, id: Str) -> UserName {
  var name: Text = "Admin", number = 1
  while db.is_name_taken(name, id) {
    number += 1
    name = "Admin {number}"
  }

  UserName.of(name) else panic("a word and a number are a short name")
}

pub data Person {
  key id: Text,
  name: Text,
  email: Text,
  role: Role,
  is_invited: Bool,
  sender_name: Text?,  // of their pending invitation, if that's known
  is_disabled: Bool,
  may_change: Bool,
}

export query list(staff: Staff) -> List<Person> {
  db = database.state()
  database.members().list().items.map(member => Person {
    id: member.id,
    name: account.name_of(db, member.id),
    email: member.name,
    role: roles.with_rank(member.role),
    is_invited: member.invited,
    sender_name: db.senders.get(member.id).map(id => account.name_of(db, id)),
    is_disabled: member.disabled,
    may_change: member.role < staff.role
      or (member.role == staff.role and staff.role >= Role.admin.rank() and member.id != staff.id),
  })
}

// Adds a member, and mails them a link. Until they've used it, inviting them again sends a new one.
// Checking the mail settings needs a port, which a transaction can't use. So this returns `After`,
// and Invitation's `save` is the transaction.
export mutation invite(_: Staff, name: UserName, email: Text, role: Role) -> After<Invitation, ()> {
  account_mail.check_can_send()
  After(Invitation { name, email, role })
}

data Invitation { name: UserName, email: Text, role: Role }

Invitation is backend.Change {
  fn save(self, staff: Staff, edit db: State, edit tx: Tx) {
    if not roles.with_rank(staff.role).may_invite(@role) {
      fail calls.forbidden("You aren't allowed to do that.")
    }

    member = password_reset.invite(edit tx, @email, members.as_staff(staff), database)
    members.set_role(edit tx, member.id, @role.rank(), members.as_staff(staff), database)
    db.names.put(member.id, @name)
    db.senders.put(member.id, staff.id)
  }
}

// Removes someone who hasn't accepted, which ends their link and frees their address.
export mutation withdraw(staff: Staff, edit db: State, edit tx: Tx, id: Text) {
  claim every other: Text {
    if succeeds {
      db.is_present(other, []) == (other != id and (old db).is_present(other, []))
    }
  }

  remove_invitees(staff, edit db, edit tx, [id])
}

pub fn remove_invitees(staff: Staff, edit db: State, edit tx: Tx, ids: [Text]) {
  claim before members.withdraw_invitation(id: removed) { ids.has(removed) }
  claim if succeeds { withdraws_only(old db, db, ids) }

  for done, id in ids {
    invariant withdraws_only(old db, db, ids[..done])

    members.withdraw_invitation(edit tx, id, members.as_staff(staff), database)
    db.names.remove(id)
    db.departures.remove(id)
    db.senders.remove(id)
    db.remove_all_leave(id)
  }
}

// The ids of those who have a pending invitation from this sender.
fn invitees_of(db: State, sender_id: Str) -> List<Text> {
  db.senders.all().keys().filter(id => db.senders.get(id) == sender_id)
}

// Those of them whom the sender couldn't invite with this role.
fn invitees_beyond(db: State, accounts: members.Members, sender_id: Str, role: Role) -> List<Text> {
  claim every id: Text {
    result.has(id) == (db.senders.row(id) == sender_id and is_beyond(accounts, id, role))
  }

  invitees_of(db, sender_id).filter(id => {
    // A query reads the accounts after the tables, so one may have just been withdrawn.
    accounts.get(id) is some(invitee) and not role.may_invite(roles.with_rank(invitee.role))
  })
}

// Names those whose invitations would be withdrawn if someone were given this role. A `role` of
// none asks the same about disabling them.
export query would_withdraw(_: Staff, id: Text, role: Role?) -> List<Text> {
  db = database.state()
  invitees = match role {
    some(given) => invitees_beyond(db, database.members(), id, given)
    none => invitees_of(db, id)
  }

  invitees.map(invitee_id => account.name_of(db, invitee_id))
}

spec fn is_withdrawn(db: State, id: Str) -> Bool {
  db.names.row(id) is none
    and db.departures.row(id) is none
    and db.senders.row(id) is none
    and every booking: Text { db.saved_leave(id, booking) is none }
}

spec fn is_untouched(before: State, after: State, id: Str) -> Bool {
  after.names.row(id) == before.names.row(id)
    and after.departures.row(id) == before.departures.row(id)
    and after.senders.row(id) == before.senders.row(id)
    and every booking: Text {
      after.saved_leave(id, booking) == before.saved_leave(id, booking)
    }
}

spec fn withdraws_only(before: State, after: State, ids: [Text]) -> Bool {
  every id: Text {
    if ids.has(id) { is_withdrawn(after, id) } else { is_untouched(before, after, id) }
  }
}

// A member can invite nobody, and a lead only members.
spec fn is_beyond(accounts: members.Members, invitee_id: Str, role: Role) -> Bool {
  invitee = accounts.get(invitee_id) else return false
  role is :member or (role is :lead and invitee.role >= Role.lead.rank())
}

export mutation set_role(staff: Staff, edit db: State, edit tx: Tx, id: Text, role: Role) {
  claim every other: Text {
    if succeeds and other != id {
      if (old db).senders.row(other) == id and is_beyond((old tx).members, other, role) {
        is_withdrawn(db, other)
      } else {
        is_untouched(old db, db, other)
      }
    }
  }

  roles.check_at_least(staff.role, :admin)
  invitees = invitees_beyond(db, tx.members, id, role)
  remove_invitees(staff, edit db, edit tx, invitees)
  if tx.members.get(id) is some(member) and member.invited {
    if member.role == role.rank() { return }  // Only a change of role makes a new sender.
    db.senders.put(id, staff.id)
  }

  members.set_role(edit tx, id, role.rank(), members.as_staff(staff), database)
}

// For someone who has left. They're signed out and can't sign in. Their ratings stay, but count for
// nothing. Their pending invitations are withdrawn.
export mutation set_disabled(
  staff: Staff,
  edit db: State,
  edit tx: Tx,
  id: Text,
  is_disabled: Bool,
) {
  claim if succeeds { db.departures.has(id) == is_disabled }
  claim every other: Text {
    if succeeds and other != id {
      if is_disabled and (old db).senders.row(other) == id {
        is_withdrawn(db, other)
      } else {
        is_untouched(old db, db, other)
      }
    }
  }

  claim if succeeds and is_disabled { members.disable(id: id) returned _ }
  claim if succeeds and not is_disabled { members.enable(id: id) returned _ }
  claim before members.disable(id: shut) { shut == id and is_disabled }
  claim before members.enable(id: opened) { opened == id and not is_disabled }

  if is_disabled {
    members.disable(edit tx, id, members.as_staff(staff), database)
    invitees = invitees_of(db, id)
    remove_invitees(staff, edit db, edit tx, invitees)
    db.departures.put(id, tx.now)
  } else {
    members.enable(edit tx, id, members.as_staff(staff), database)
    name = account.name_of(db, id)
    if db.is_name_taken(name, id) {
      fail calls.invalid(
        "Someone else in the team is now called {name}. Ask them to add a surname or an initial first."
      )
    }

    db.departures.remove(id)
  }
}
