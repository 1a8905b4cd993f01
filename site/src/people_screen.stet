// The leads' list of accounts. For anyone else the query is refused, and they get the error page.
import icons { Icon }
import widgets/dialog
import widgets/menus
import widgets/toasts
import ../../src/account
import ../../src/people { Person }
import ../../src/roles { Role }
import ./layout { Field, Shell }
import ./marks { PersonTag }
import ./wording

view PeopleScreen() at "/people" in Shell {
  live everyone = await Server.people.list()
  live is_admin = await Server.account.is_admin()

  <title>"People"</title>
  <header>
    <hgroup>
      <h1>"People"</h1><p>"When someone leaves, disable them, and they stop counting as cover."</p>
    </hgroup>
  </header>
  <div class="with-aside">
    <ul class="list">
      for person in @everyone { <PersonRow person={person} is_admin={@is_admin}/> }
    </ul>
    <InviteForm is_admin={@is_admin}/>
  </div>
}

view InviteForm(is_admin: Bool) {
  <form
    class="card"
    on.submit={
      await Server.people.invite(form)
      form.reset()
      toasts.show("Their invitation is on its way.", kind: :success)
    }
  >
    <h2>"Invite someone"</h2>
    <Field label="Their name" name="name" required autocomplete="off"/>
    <Field label="Their email" name="email" type="email" required autocomplete="off"/>
    <label>
      "Their role"
      <select name="role">
        for role in Role.all.filter(it => is_admin or it is :member) key role {
          <option value={role}>{role.name}</option>
        }
      </select>
    </label>
    if is_admin {
      <p class="muted">
        "A lead keeps the duties and sees every rating. An admin also gives roles, and can demote or disable you."
      </p>
    }
    <button class="primary">"Invite"</button>
  </form>
}

view PersonRow(person: Person, is_admin: Bool) {
  <li tabindex="-1" class="account">
    <div>
      <PersonTag name={person.name} note={person.email}/>
      if person.sender_name is some(sender) { <small class="sender">"Invited by {sender}"</small> }
    </div>
    if person.is_disabled { <span class="badge danger">"disabled"</span> }
    if person.is_invited { <span class="badge warning">"invited"</span> }
    <span class="badge" class.primary={person.role != :member}>{person.role.name}</span>
    <PersonMenu person={person} is_admin={is_admin}/>
  </li>
}

view PersonMenu(person: Person, is_admin: Bool) {
  // These are actions of the row's, since a menu's item has gone by the time that it's answered.
  action disable() {
    skip if running

    if await is_agreed(person, none) { await Server.people.set_disabled(person.id, true) }
  }

  action give_role(role: Role) {
    queue if running

    if await is_agreed(person, role) { await Server.people.set_role(person.id, role) }
  }

  <menus.Menu
    class="ghost icon"
    aria-label="Change {person.email}"
    disabled={not person.may_change}
  >
    view label() { <Icon name={icons.ellipsis}/> }
    for role in Role.all.filter(it => is_admin and it != person.role) key role {
      <menus.MenuItem on.click={give_role(role)}>"Make {role.name}"</menus.MenuItem>
    }
    if person.is_disabled {
      <menus.MenuItem on.click={Server.people.set_disabled(person.id, false)}>
        "Enable"
      </menus.MenuItem>
    } else {
      <menus.MenuItem on.click={disable()}>"Disable…"</menus.MenuItem>
    }
    if person.is_invited {
      <menus.MenuItem on.click={Server.people.withdraw(person.id)}>
        "Withdraw invitation"
      </menus.MenuItem>
    }
  </menus.Menu>
}

// Asks before giving someone a role, or with none, before disabling them. If they invite more
// people meanwhile it asks again, but only once, so that they can't put off their own removal.
fn is_agreed(person: Person, role: Role?) -> Bool {
  named = await Server.people.would_withdraw(person.id, role)
  if role is not none and named.is_empty() { return true }
  if not await ask(person, role, named) { return false }
  latest = await Server.people.would_withdraw(person.id, role)
  latest.all(name => named.has(name)) or await ask(person, role, latest)
}

fn ask(person: Person, role: Role?, invitees: [Text]) -> Bool {
  var details = List<Text>()
  if role is none {
    details.push(
      "They'll be signed out, and will stop counting as cover. You can enable them again."
    )
  }

  if not invitees.is_empty() {
    invitations = if invitees.size == 1 { "invitation" } else { "invitations" }
    details.push("Their {invitations} to {wording.listed(invitees)} will be withdrawn for good.")
  }

  (question, accept): (Text, Text) = match role {
    some(given) => ("Make {person.name} a {given.name}?", "Make {given.name}")
    none => ("Disable {person.name}?", "Disable")
  }

  await dialog.confirm(question, detail: details.join(" "), accept: accept, is_destructive: true)
}
