// What supervisors and admins do to other people's accounts. Each can change those of a lower rank,
// and admins can also demote or disable each other. Nobody can change their own, so an admin is
// always left.
//
// Nothing here sets a password or an address, since whoever can do that can sign in as anyone, and
// read what's private to them. People choose their own passwords, by a link that's mailed to them.
import calls
import fields
import unicode
import server/backend { After, Staff, Tx }
import server/members
import server/password_reset
import ../share/roles
import ../share/roles { Role }
import ./account
import ./account { Named, UserName }
import ./account_mail
import ./invitations
import ./spelling
import ./state { database, SentInvitation, State }

// If the role went to whoever joined first, a stranger could take over a new server. If no admin
// can sign in, a new ADMIN_EMAIL adds another, who can then disable the old ones.
pub fn add_first_admin() {
  members.add_admin_from_env_with(
    "ADMIN_EMAIL",
    "ADMIN_PASSWORD",
    database,
    Role.admin.rank(),
    (draft, admin) => {
      draft.state.names.insert(admin.id, admin_name(draft.state, admin.id))
    },
  )
}

fn admin_name(db: State, id: Str) -> UserName {
  var name = "Admin", number = 1
  while not db.is_name_free(id, name) {
    number += 1
    name = "Admin {number}"
  }

  name
}

pub data Person {
  key id: Text,
  name: Text,
  email: Text,
  role: Role,
  is_invited: Bool,
  is_disabled: Bool,
  may_change: Bool,
}

pub Person is fields.Fields

export query list(staff: Staff) -> List<Person> {
  database.members().list().items.map(member => Person {
    id: member.id,
    name: account.name_of(database.state(), member.id),
    email: member.name,
    role: roles.with_rank(member.role),
    is_invited: member.invited,
    is_disabled: member.disabled,
    may_change: member.role < staff.role
      or (member.role == staff.role and staff.role >= Role.admin.rank() and member.id != staff.id),
  })
}

export query names(_: Staff, db: State) -> List<Named> {
  db.names.all().keys().map(id => Named(db, id)).sorted_by(person => unicode.lower(person.name))
}

// Adds a member, and mails them a link. Until they've used it, inviting them again sends a new one.
// Checking the mail settings needs a port, which a transaction can't use. So this returns `After`,
// and Invitation's `save` is the transaction.
export mutation invite(_: Staff, name: UserName, email: Text, role: Role) -> After<Invitation, ()> {
  account_mail.check_can_send()
  After(Invitation { name, email, role })
}

data Invitation { name: UserName, email: Text, role: Role }

Invitation is backend.Change {
  fn save(self, staff: Staff, edit db: State, edit tx: Tx) {
    roles.check_may_invite(staff.role, @role)

    // This comes first so that a refusal says whose address it is. The library's own, for someone
    // who is disabled or of a higher rank, names nobody.
    if tx.members.by_name(@email) is some(holder) and holder.invited {
      check_is_same_person(db, holder.id, @name)
    }

    member = password_reset.invite(edit tx, @email, members.as_staff(staff), database)

    // The proof that no account becomes another's needs this, as it can't tell that `member` is the
    // `holder` above.
    check_is_same_person(db, member.id, @name)
    members.set_role(edit tx, member.id, @role.rank(), members.as_staff(staff), database)
    if not db.is_name_free(member.id, @name) {
      fail calls.invalid("Someone has that name already. Add a surname.", field: "name")
    }

    db.names.put(member.id, @name)
    db.invitations.put(member.id, SentInvitation { sender: tx.user_id })
  }
}

// Inviting an address again keeps its account, with all that's recorded for it.
fn check_is_same_person(db: State, id: Str, name: Str) {
  claim if succeeds and db.names.row(id) is some(saved) {
    spelling.key_of(saved) == spelling.key_of(name)
  }

  if db.names.get(id) is some(saved) and spelling.key_of(saved) != spelling.key_of(name) {
    fail calls.invalid(
      "{saved} has been invited at that address. Each person needs their own.",
      field: "email",
    )
  }
}

// Removes someone who hasn't accepted, which ends their link and frees their address.
export mutation withdraw(staff: Staff, edit db: State, edit tx: Tx, id: Text) {
  members.withdraw_invitation(edit tx, id, members.as_staff(staff), database)
  if has_records(db, id) {
    fail calls.invalid("Rooms, tips or cash have been recorded for them, so disable them instead.")
  }

  db.names.remove(id)
  db.invitations.remove(id)
}

fn has_records(db: State, id: Str) -> Bool {
  db.cleanings.all_by(it => it.cleaner).under(id).count() > 0
    or db.tips.all_by(it => it.finder).under(id).count() > 0
    or db.ledgers.count_by(it => it.person, id) > 0
}

// Returns the names of those whom a demotion has disabled.
export mutation set_role(
  staff: Staff,
  edit db: State,
  edit tx: Tx,
  id: Text,
  role: Role,
) -> List<Text> {
  roles.check_at_least(staff.role, :admin)
  is_demotion = tx.members.get(id) is some(member) and role.rank() < member.role
  members.set_role(edit tx, id, role.rank(), members.as_staff(staff), database)
  if is_demotion { invitations.end_those_from(edit db, edit tx, id) } else { [] }
}

// For someone who has left. They're signed out and can't sign in, and their rows stay. Returns the
// names of those who were disabled with them.
export mutation set_disabled(
  staff: Staff,
  edit db: State,
  edit tx: Tx,
  id: Text,
  is_disabled: Bool,
) -> List<Text> {
  if is_disabled {
    members.disable(edit tx, id, members.as_staff(staff), database)
    invitations.end_those_from(edit db, edit tx, id)
  } else {
    members.enable(edit tx, id, members.as_staff(staff), database)
    []
  }
}
