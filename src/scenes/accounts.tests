// Getting an account, and signing in with it.
//
// `Server.FILE.NAME(…)` makes the call that the page would. A client's `send` sends it and returns
// the result, or fails as it would on the page. `post_call` returns the whole reply.
import test_tabs { BrowserTab }
import server/scenarios {
  Checkpoint, TestClient, anonymous, as_user, becomes_true, checkpoint, last_as_reply,
}
import ../../share/roles { Role }
import ../account
import ../people
import ../reset
import ./team { Worker }

// Someone whom the admin has invited, and who has joined. For their id too, use `Worker`.
// This makes no `Invitee`, since access.tests only takes an id for theirs if they see it first.
pub fn joined(name: Str, role: Role = :cleaner) -> TestClient {
  accept(name, invite(signed_in("admin"), name, role, name.lower_ascii()))
}

// The settings in `play` add an admin, who is `signed_in("admin")`.
pub fn signed_in(name: Str) -> TestClient {
  signing_in = Server.account.sign_in("{name}@example.com", "a-password")
  as_user(name).with_login(anonymous().post_call(signing_in))
}

pub fn sign_in_by_form(tab: BrowserTab, name: Str, password: Str) {
  tab.type("Email", "{name}@example.com")
  tab.type("Password", password)
  tab.click("Sign in")
}

// ## Invitations

// Someone who has been mailed a link, and hasn't followed it. `mailbox` is what's before the @.
pub data Invitee { id: Text, mailbox: Text, code: Text }

pub fn Invitee.new(
  sender: TestClient,
  name: Str,
  role: Role = :cleaner,
  at: Str? = none,
) -> Invitee {
  mailbox = at else name.lower_ascii()
  code = invite(sender, name, role, mailbox)
  Invitee { id: id_of(sender, mailbox), mailbox, code }
}

pub fn Invitee.joins(self) -> Worker { Worker { client: accept(@mailbox, @code), id: @id } }

// For a supervisor to record their work. They can't send anything yet.
pub fn Invitee.as_worker(self) -> Worker { Worker { client: anonymous(), id: @id } }

// Returns the code in their link.
fn invite(sender: TestClient, name: Str, role: Role, mailbox: Str) -> Text {
  since = checkpoint()
  sender.send(Server.people.invite(name, "{mailbox}@example.com", role))
  mailed_code(mailbox, since)
}

fn accept(mailbox: Str, code: Str) -> TestClient {
  anonymous().send(Server.reset.set_password(code, "a-password"))
  signed_in(mailbox)
}

// Returns the code in the newest mail to them, which starts with a link that ends in it.
pub fn mailed_code(name: Str, since: Checkpoint) -> Text {
  to_them: Text = "MAIL {name.lower_ascii()}@example.com"
  expect becomes_true(20s, () => not since.outgoing_calls(to_them).is_empty())
  line = copy last_as_reply(since.outgoing_calls(to_them)).body.lines()[0]
  Text(line.cut('#').1 else panic("that's a link"))
}

pub fn id_of(staff: TestClient, name: Str) -> Text {
  everyone = staff.send(Server.people.list())
  copy (everyone.first_where(it => it.email == "{name.lower_ascii()}@example.com")
    else panic("not listed")).id
}
