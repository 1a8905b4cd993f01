// What becomes of an invitation when its sender is disabled, or given a lower role.
import tasks
import test_tabs { BrowserTab, css }
import server/scenarios { TestClient, anonymous, checkpoint }
import ./main { play }
import ./people
import ./reset
import ./roles { Role }
import ./grid
import ./account
import ./helpers/member { Member, accept, id_of, send_invitation, signed_in }

with scenarios

test "an admin who is disabled or demoted can't come back through a second address" {
  play(() => {
    (admin, di) = (signed_in("admin"), Member("Di", :admin))
    code = send_invitation(di.client, "Dee", :admin)
    admin.send(
      each(Server.people.set_disabled(di.id, true), Server.people.set_role(di.id, :member))
    )
    expect accept(code) fails e and e.code == "bad-link"
  })
}

test "an invitation that's sent or opened as its sender is removed isn't left pending" {
  set_time_limit(2m)
  play(() => {
    (admin, di) = (signed_in("admin"), Member("Di", :admin))
    code = send_invitation(di.client, "Dee", :admin)
    removal = each(Server.people.set_disabled(di.id, true), Server.people.set_role(di.id, :lead))
    together = [
      admin.new_call(removal),
      anonymous().new_call(Server.reset.set_password(code, "a-password")),
      di.client.new_call(Server.people.invite("Ed", "ed@example.com", :admin)),
    ]
    replies = simulate(only: [], () => tasks.map_index(3, i => together[i].send()))
    everyone = admin.send(Server.people.list())
    expect replies[0].status() == 200 and not everyone.any(it => it.is_invited)
    expect everyone.any(it => it.name == "Dee") == (replies[1].status() == 200)
  })
}

// ## Through the page

fn senders(tab: BrowserTab) -> List<Text> {
  tab.texts(css(".account:has(.sender) :is(.name, .sender)")).chunks(2).map(it => it.join(": "))
}

fn choose_for_di(tab: BrowserTab, item: Str) {
  tab.click("Change di@example.com")
  tab.click(item)
}

fn is_asked(tab: BrowserTab, about: Str) -> Bool {
  tab.texts(css("dialog")).any(it => it.contains("Their {about} will be withdrawn for good."))
}

test "disabling someone withdraws just their pending invitations, for good" with test_tabs {
  play(() => {
    (admin, di) = (signed_in("admin"), Member("Di", :admin).client)
    (dee_code, _) = (send_invitation(di, "Dee", :admin), send_invitation(di, "Ed", :member))
    accept(send_invitation(di, "Flo", :member))
    ed_code = send_invitation(admin, "Ed", :member)
    tab = admin.open_tab("/people")
    expect senders(tab) == ["Dee: Invited by Di", "Ed: Invited by Admin"]
    choose_for_di(tab, "Disable…")
    expect is_asked(tab, "invitation to Dee")
    tab.click("Disable")
    expect tab.texts(css(".account .name")) == ["Admin", "Di", "Ed", "Flo"]
    expect admin.send(Server.grid.whole()).people.map(it => it.name) == ["Admin", "Ed", "Flo"]
    expect accept(dee_code) fails e and e.code == "bad-link"

    scenarios.move_clock(1h)  // Nobody is mailed again soon after their last link.
    since = checkpoint()
    anonymous().send(Server.reset.send_link("dee@example.com"))
    scenarios.wait(20s)
    expect since.outgoing_calls("MAIL dee@example.com").is_empty()

    accept(ed_code)
    for name in ["Ed", "Flo"] {
      expect signed_in(name).send(Server.account.my_name()) == name
    }

    choose_for_di(tab, "Enable")
    expect tab.texts(css(".account .name")) == ["Admin", "Di", "Ed", "Flo"]
    expect accept(dee_code) fails e and e.code == "bad-link"
    accept(send_invitation(admin, "Dee", :member))
  })
}

test "lowering a role asks first, and withdraws what the new role couldn't send" with test_tabs {
  play(() => {
    (admin, di, lea) =
      (signed_in("admin"), Member("Di", :admin).client, Member("Lea", :lead).client)
    _ = (send_invitation(di, "Gus", :lead), send_invitation(di, "Hal", :member))
    _ = send_invitation(lea, "Ivy", :member)
    di.send(Server.people.set_role(id_of(di, "Ivy"), :admin))
    scenarios.kill()
    scenarios.start([])
    (tab, everyone) = (admin.open_tab("/people"), admin.send(Server.people.list()))
    expect senders(tab) == ["Gus: Invited by Di", "Hal: Invited by Di", "Ivy: Invited by Di"]

    choose_for_di(tab, "Make lead")
    tab.click("Cancel")
    expect admin.send(Server.people.list()) == everyone

    choose_for_di(tab, "Make lead")
    expect is_asked(tab, "invitations to Gus and Ivy")
    tab.click("Make lead")
    expect senders(tab) == ["Hal: Invited by Di"]

    choose_for_di(tab, "Make member")
    expect is_asked(tab, "invitation to Hal")
    tab.click("Make member")
    choose_for_di(tab, "Make admin")
    expect di.send(Server.account.is_admin())
    expect tab.texts(css(".account .name")) == ["Admin", "Di", "Lea"]
  })
}

test "an invitation that's sent during the question is named too, but can't put off a disabling"
    with test_tabs {
  play(() => {
    (admin, di) = (signed_in("admin"), Member("Di", :lead).client)
    tab = admin.open_tab("/people")
    choose_for_di(tab, "Disable…")
    expect not tab.screen().contains("withdrawn")
    _ = send_invitation(di, "Ed", :member)
    tab.click("Disable")
    expect is_asked(tab, "invitation to Ed")
    _ = send_invitation(di, "Flo", :member)
    tab.click("Disable")
    expect tab.is_visible("disabled") and tab.texts(css(".account .name")) == ["Admin", "Di"]
  })
}

// ## Against a plain model

type Sender = di | lea
type Invitee = gus | hal | ivy

type Step =
  | invite(Sender, Invitee, Role)
  | change_role(Sender, Invitee, Role)
  | disable_invitee(Invitee)
  | open_link(Invitee)
  | give_role(Sender, Role)
  | set_disabled(Sender, Bool)

type Steps = List<Step> where it.size <= 8

data Pending { sender: Sender, role: Role, code: Text, is_disabled: Bool = false }
data Model { pending: Map<Invitee, Pending> = Map(), joined: List<Invitee> = [] }

table could_send(sender: Role, invited_as: Role) -> Bool {
  :admin | _       => true
  :lead  | :member => true
  _      | _       => false
}

// Takes a step on the server, and works out what that should do to the invitations.
fn Model.follow(edit self, admin: TestClient, step: Step) {
  match step {
    :invite(sender, invitee, role) => {
      client = signed_in_unless_disabled(admin, sender) else return
      code = send_invitation(client, invitee.name, role) catch _ { return }
      @pending[invitee] = Pending { sender, role, code }
    }
    :change_role(sender, invitee, role) => {
      client = signed_in_unless_disabled(admin, sender) else return
      earlier = copy @pending.get(invitee) else return
      reply = client.post_call(Server.people.set_role(id_of(admin, invitee.name), role))
      if reply.status() == 200 and role != earlier.role {
        @pending[invitee] = Pending { ..earlier, sender, role }
      }
    }
    :disable_invitee(invitee) => if edit @pending.get(invitee) is some(it) {
      admin.send(Server.people.set_disabled(id_of(admin, invitee.name), true))
      it.is_disabled = true
    }
    :open_link(invitee) => if @pending.get(invitee) is some(it) and not it.is_disabled {
      accept(it.code)
      _ = @pending.swap_remove(invitee)
      @joined.push(invitee)
    }
    :give_role(sender, role) => {
      admin.send(Server.people.set_role(id_of(admin, sender.name), role))
      @expect_withdrawn(it => it.sender == sender and not could_send(role, it.role))
    }
    :set_disabled(sender, is_disabled) => {
      admin.send(Server.people.set_disabled(id_of(admin, sender.name), is_disabled))
      @expect_withdrawn(it => it.sender == sender and is_disabled)
    }
  }
}

fn signed_in_unless_disabled(admin: TestClient, sender: Sender) -> TestClient? {
  everyone = admin.send(Server.people.list())
  if everyone.any(it => it.name == sender.name and it.is_disabled) { return none }
  signed_in(sender.name)
}

fn Model.expect_withdrawn(edit self, is_withdrawn: fn(Pending) -> Bool) {
  for it in @pending.values().filter(is_withdrawn) {
    expect accept(it.code) fails e and e.code == "bad-link"
  }

  @pending.retain((_, it) => not is_withdrawn(it))
}

test "an invitation lasts just as long as its sender could send it, whatever is tried" (
  steps: Steps,
) {
  set_time_limit(5m)
  play(() => {
    (admin, _, _) = (signed_in("admin"), Member("di", :admin), Member("lea", :admin))
    opening: List<Step> = [
      :invite(:di, :gus, :admin), :invite(:di, :hal, :member), :invite(:lea, :ivy, :lead),
    ]
    var model = Model {}
    for step in opening + steps + Invitee.all.map(it => Step.open_link(it)) {
      model.follow(admin, step)
      everyone = admin.send(Server.people.list())
      for invitee in Invitee.all {
        listed = everyone.first_where(it => it.name == invitee.name)
        expect (listed?.is_invited == true) == model.pending.has(invitee)
        expect listed?.sender_name == model.pending.get(invitee).map(it => Text(it.sender.name))
        expect (listed?.is_invited == false) == model.joined.has(invitee)
      }

      team = admin.send(Server.grid.whole()).people.map(it => it.id)
      expect team.sorted() == everyone.filter(it => not it.is_disabled).map(it => it.id).sorted()
    }
  })
}
