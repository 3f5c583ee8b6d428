// The people in a scene. Sam is always the first admin. Sue, Sid and Sol are seniors, and Ann, Bo,
// Cy and the rest begin as trainees unless the scene says otherwise.
//
// Each is a client, whose `send` makes a call as the page would, and returns the result or fails.
// Its `post_call` returns the whole reply.
import test_tabs { BrowserTab }
import server/scenarios {
  Checkpoint, TestClient, anonymous, as_user, becomes_true, checkpoint, last_as_reply,
}
import ../account
import ../people
import ../reset
import ../roles { Role }

pub fn signed_in(name: Str) -> TestClient {
  signing_in = Server.account.sign_in("{name}@example.com", "a-password")
  as_user(name).with_login(anonymous().post_call(signing_in))
}

// This is Sam. The screens call him "Admin", since he hasn't chosen a name.
pub fn admin() -> TestClient { signed_in("sam") }

pub fn sign_in_by_form(tab: BrowserTab, name: Str, password: Str) {
  tab.type("Email", "{name}@example.com")
  tab.type("Password", password)
  tab.click("Sign in")
}

pub fn id_of(person: TestClient) -> Text { person.send(Server.account.me()).id }

// Someone who hasn't accepted yet. `code` is from the link that they were mailed.
pub data Invitee { name: Text, id: Text, code: Text }

pub fn invited(inviter: TestClient, name: Str, role: Role = :trainee) -> Invitee {
  since = checkpoint()
  inviter.send(Server.people.invite(name, "{name}@example.com", role))
  everyone = inviter.send(Server.people.list())
  listed = everyone.first_where(it => it.email == "{name}@example.com") else panic("not listed")
  Invitee { name, id: listed.id, code: mailed_code(name, since) }
}

pub fn Invitee.accept(self) -> TestClient {
  anonymous().send(Server.reset.set_password(@code, "a-password"))
  signed_in(@name)
}

pub fn joined(name: Str, role: Role = :trainee) -> TestClient {
  invited(admin(), name, role).accept()
}

pub fn senior(name: Str) -> TestClient { joined(name, :senior) }

// This is written out again, so that a slip in share/refusals.stet is noticed.
pub const barred_reason =
  "You were a senior and could see this match's reference list, so you can't log it."

// Gives them the role, and then makes them a trainee again.
pub fn spell_as(role: Role, person: TestClient) {
  sam = admin()
  for given in [role, :trainee] { sam.send(Server.people.set_role(id_of(person), given)) }
}

// Returns the code in the newest mail to them, which starts with that or with a link that ends in
// it.
pub fn mailed_code(name: Str, since: Checkpoint) -> Text {
  to_them: Text = "MAIL {name.lower_ascii()}@example.com"
  expect becomes_true(20s, () => not since.outgoing_calls(to_them).is_empty())
  line = copy last_as_reply(since.outgoing_calls(to_them)).body.lines()[0]
  Text(line.cut('#').1 else line)
}
