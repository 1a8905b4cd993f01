// What becomes of an invitation when its sender is disabled, or given a lower role.
import server/scenarios { TestClient, anonymous, checkpoint }
import ./account { mailed_code, signed_in }
import ./main { play }
import ./people { invited }
import ./reset
import ./roles { Role }

with scenarios

// Returns the code in the link that they're mailed.
fn send_invitation(sender: TestClient, name: Str, role: Role) -> Text {
  since = checkpoint()
  sender.send(Server.people.invite(name, "{name.lower_ascii()}@example.com", role))
  mailed_code(name, since)
}

fn accept(code: Str) {
  anonymous().send(Server.reset.set_password(code, "a-password"))
}

test "an admin who is disabled or demoted can't come back through a second address" {
  play(() => {
    (admin, (di, di_id)) = (signed_in("admin"), invited("Di", :admin))
    code = send_invitation(di, "Dee", :admin)
    admin.send(
      each(Server.people.set_disabled(di_id, true), Server.people.set_role(di_id, :member))
    )
    expect accept(code) fails e and e.code == "bad-link"
  })
}
