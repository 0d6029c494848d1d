// Plays random invitations, disablings and changes of role, while the mail relay comes and goes.
// Whatever the server accepts is applied to a plain model of NOTES.md, which then says who is
// disabled and who can join.
import random
import server/scenarios { Checkpoint, TestClient, anonymous, checkpoint, set_peer, wait }
import ../share/roles { Role }
import ./main { play }
import ./people
import ./reset
import ./scenes/accounts { id_of, mailed_code, signed_in }
import ./scenes/team { Worker }

// Disabling someone by hand ends a link that's been mailed, but not one that's still queued.
type Link = good | doubtful | lapsed

data Account {
  name: Text,
  id: Text,
  role: Role,
  is_disabled: Bool = false,
  has_joined: Bool = false,
  sender: Text? = none,
  link: Link = :good,
}

table could_invite(sender: Role, invitee: Role) -> Bool {
  :admin      | _        => true
  :supervisor | :cleaner => true
  _           | _        => false
}

// Returns the names of those whom it disables.
fn end_invitations(edit accounts: List<Account>, sender: Account) -> List<Text> {
  var names = List<Text>()
  for edit account in accounts {
    if account.has_joined or account.sender != sender.name { continue }
    if sender.is_disabled or not could_invite(sender.role, account.role) {
      if not account.is_disabled { names.push(account.name) }
      account.is_disabled = true
      account.link = :lapsed
    }
  }

  names.sorted()
}

fn any_role(edit rng: random.Rng) -> Role { Role.all[rng.below(Role.all.size)] }

fn invite(edit accounts: List<Account>, edit rng: random.Rng, sender: Str, client: TestClient) {
  (name, role) = ("new{rng.below(5)}", any_role(edit rng))
  client.send(Server.people.invite(name, "{name}@example.com", role)) catch _ { return }
  accounts.retain(account => account.name != name)
  accounts.push(Account { name, id: id_of(client, name), role, sender })
}

fn set_role(edit accounts: List<Account>, at: Int, role: Role, client: TestClient) {
  told = client.send(Server.people.set_role(accounts[at].id, role)) catch _ { return }
  is_demoted = Int(role) < Int(accounts[at].role)
  accounts[at].role = role
  disabled = if is_demoted { end_invitations(edit accounts, copy accounts[at]) } else { [] }
  expect told.sorted() == disabled
}

fn set_disabled(edit accounts: List<Account>, at: Int, is_disabled: Bool, client: TestClient) {
  told = client.send(Server.people.set_disabled(accounts[at].id, is_disabled)) catch _ { return }
  accounts[at].is_disabled = is_disabled
  if is_disabled and accounts[at].link is :good { accounts[at].link = :doubtful }
  disabled = if is_disabled { end_invitations(edit accounts, copy accounts[at]) } else { [] }
  expect told.sorted() == disabled
}

// They ask for a reset too, and follow the last link that they were ever sent.
fn try_to_join(edit account: Account, began: Checkpoint) {
  set_peer("smtp", :ok)
  anonymous().send(Server.reset.send_link("{account.name}@example.com"))
  wait(2m)
  account.has_joined = not began.outgoing_calls("MAIL {account.name}@example.com").is_empty()
    and anonymous()
        .post_call(Server.reset.set_password(mailed_code(account.name, began), "a-password"))
        .status()
      == 200

  if account.is_disabled or account.link is :lapsed { expect not account.has_joined }
  if account.link is :good { expect account.has_joined }
}

test "nobody joins once their sender has lost the right to invite them, and nobody else is stopped"
    with scenarios {
  set_time_limit(3m)
  seed = each(0..24)
  play(() => {
    var accounts: List<Account> = ["eve", "kim", "sam"].map(name => {
      Account { name, id: Worker(name, :admin).id, role: :admin, has_joined: true }
    })

    (admin, began) = (signed_in("admin"), checkpoint())
    var rng = random.new(seed)
    for _ in 0..50 {
      staff = accounts.filter(it => it.has_joined and not it.is_disabled and it.role != :cleaner)
      actor = rng.choice(staff)?.name else "admin"
      client = if rng.below(2) == 0 { signed_in(actor) } else { copy admin }
      at = rng.below(accounts.size)
      match rng.below(12) {
        0..=2 => invite(edit accounts, edit rng, actor, signed_in(actor))
        3..=5 => set_role(edit accounts, at, any_role(edit rng), client)
        6..=9 => set_disabled(edit accounts, at, not accounts[at].is_disabled, client)
        10 => set_peer("smtp", :down, optional: true)
        else => if not accounts[at].has_joined { try_to_join(edit accounts[at], began) }
      }

      listed = admin.send(Server.people.list()).filter(it => it.is_disabled).map(it => it.name)
      expect listed.sorted() == accounts.filter(it => it.is_disabled).map(it => it.name).sorted()
    }

    for edit account in accounts {
      _ = admin.send(Server.people.set_disabled(account.id, false))
      account.is_disabled = false
    }

    for edit account in accounts {
      if not account.has_joined { try_to_join(edit account, began) }
    }
  })
}
