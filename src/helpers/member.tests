// The people in a scene. `Member("Ann")` adds one, and `signed_in("admin")` is the admin whom
// `play` starts with. Everyone's address is their name at example.com, and their password is
// "a-password".
//
// `Server.FILE.NAME(…)` makes the call that the page would. A client's `send` sends it and returns
// the result, or fails as it would on the page. `post_call` returns the whole reply.
import calls { Edit, Seen }
import server/scenarios {
  Checkpoint, TestClient, anonymous, as_user, becomes_true, checkpoint, last_as_reply,
}
import /share/answer { Level }
import /share/dates { Dates }
import /share/diary { Booking }
import ../account
import ../leave
import ../people
import ../reset
import ../roles { Role }
import ../skills

pub data Member { client: TestClient, id: Text }

// The admin invites them, and they accept and sign in.
pub fn Member.new(name: Str, role: Role = :member) -> Member {
  admin = signed_in("admin")
  accept(send_invitation(admin, name, role))
  Member { client: signed_in(name), id: id_of(admin, name) }
}

pub fn signed_in(name: Str) -> TestClient {
  signing_in = Server.account.sign_in("{name}@example.com", "a-password")
  as_user(name).with_login(anonymous().post_call(signing_in))
}

pub fn id_of(staff: TestClient, name: Str) -> Text {
  everyone = staff.send(Server.people.list())
  copy (everyone.first_where(it => it.email == address_of(name)) else panic("not listed")).id
}

fn address_of(name: Str) -> Text { "{name.lower_ascii()}@example.com" }

// ## The steps of `Member.new`, for tests that are about invitations

// Returns the code in the link that they're mailed.
pub fn send_invitation(sender: TestClient, name: Str, role: Role) -> Text {
  since = checkpoint()
  sender.send(Server.people.invite(name, address_of(name), role))
  mailed_code(name, since)
}

pub fn accept(code: Str) {
  anonymous().send(Server.reset.set_password(code, "a-password"))
}

// Returns the code in the newest mail to them, which starts with a link that ends in it.
pub fn mailed_code(name: Str, since: Checkpoint) -> Text {
  to_them: Text = "MAIL {address_of(name)}"
  expect becomes_true(20s, () => not since.outgoing_calls(to_them).is_empty())
  link = copy last_as_reply(since.outgoing_calls(to_them)).body.lines()[0]
  Text(link.cut('#').1 else panic("the link has a code"))
}

// ## What a member does

pub fn Member.ticks(self, duty_id: Str) { @client.send(Server.skills.ask_to_learn(duty_id, true)) }

pub fn Member.says(self, duty_id: Str, level: Level?, wants_to_learn: Bool = false) {
  if wants_to_learn { @ticks(duty_id) }
  @client.send(Server.skills.rate(duty_id, level))
}

pub fn Member.books(self, dates: Dates) { _ = @client.send(Server.leave.book(@id, dates)) }

pub fn Member.next_leave(self) -> Booking { @client.send(Server.leave.list())[0].bookings[0] }

pub fn Member.moves_next_leave(self, dates: Dates) {
  booking = @next_leave()
  _ = @client.send(Server.leave.update(@id, booking.id, Edit.of(booking.dates, dates)))
}

pub fn Member.cancels_next_leave(self) { @client.send(Server.leave.cancel(Seen.of(@next_leave()))) }
