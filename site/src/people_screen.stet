// The supervisors' list of accounts. For anyone else the query is refused, and they get the error
// page.
import icons { Icon }
import locale
import extra/data_table
import widgets/menus
import widgets/toasts
import ../../share/roles { Role }
import ../../src/account
import ../../src/people { Person }
import ./layout { Field, Shell }

view PeopleScreen() at "/people" in Shell {
  live everyone = await Server.people.list()
  live me = await Server.account.me()
  live columns = [
    data_table.column("name", "Name"),
    data_table.column("email", "Email"),
    data_table.column("role", "Role"),
    data_table.actions_column("Actions"),
  ]
  live table = data_table.table(@everyone, person => person.id, @columns, default_sort: "name")

  <title>"People"</title>
  <h1>"People"</h1>
  <div class="columns">
    <section class="wide">
      <data_table.DataTable table={@table} label="People" class="in-pane">
        view cell(person, field) {
          match field {
            "name" => <Name person={person}/>
            "role" => "{role_label(person.role)}"
            "actions" => <Actions person={person} is_admin={@me.is_admin}/>
            else => "{person.email}"
          }
        }
      </data_table.DataTable>
    </section>
    <section>
      <InviteForm own_role={if @me.is_admin { :admin } else { :supervisor }}/>
    </section>
  </div>
}

table role_label(role: Role) -> Str {
  :cleaner    => "Cleaner"
  :supervisor => "Supervisor"
  :admin      => "Admin"
}

view Name(person: Person) {
  "{person.name} "
  if person.is_invited { <span class="badge warning">"Invited"</span> }
  if person.is_disabled { <span class="badge">"Disabled"</span> }
}

// This stays until it's dismissed, since nobody asked for these people to be disabled.
fn tell_of_disabled(names: List<Text>, why: Str) {
  if names.is_empty() { return }
  verb = if names.size == 1 { "was" } else { "were" }
  toasts.show(
    "{locale.list(names)} {verb} {why} and they hadn't joined.",
    kind: :warning,
    duration: 0s,
  )
}

view Actions(person: Person, is_admin: Bool) {
  fn set_role(role: Role) {
    others = await Server.people.set_role(person.id, role)
    tell_of_disabled(others, "disabled, since {person.name} could no longer invite them")
  }

  fn set_disabled(is_disabled: Bool) {
    others = await Server.people.set_disabled(person.id, is_disabled)
    tell_of_disabled(others, "disabled too, since {person.name} invited them")
  }

  <menus.Menu class="ghost icon" aria-label="Actions for {person.name}">
    view label() { <Icon name={icons.ellipsis}/> }
    <menus.MenuLink href="/day?person={person.id}">"See their rooms"</menus.MenuLink>
    <menus.MenuLink href="/tips?person={person.id}">"See their tips"</menus.MenuLink>
    if person.may_change {
      for role in Role.all.filter(it => is_admin and it != person.role) key role {
        <menus.MenuItem on.click={await set_role(role)}>"Make {role.name}"</menus.MenuItem>
      }
      <menus.MenuItem on.click={await set_disabled(not person.is_disabled)}>
        if person.is_disabled { "Enable" } else { "Disable" }
      </menus.MenuItem>
      if person.is_invited {
        <menus.MenuItem on.click={await Server.people.withdraw(person.id)}>
          "Withdraw invitation"
        </menus.MenuItem>
      }
    }
  </menus.Menu>
}

view InviteForm(own_role: Role) {
  <form
    class="card"
    key={1}
    on.submit={
      await Server.people.invite(form)
      form.reset()
      toasts.show("They've been emailed a link to choose a password.", kind: :success)
    }
  >
    <h2>"Invite someone"</h2>
    <Field label="Their name" name="name" required autocomplete="off"/>
    <Field label="Their email" name="email" type="email" required autocomplete="off"/>
    <label>
      "Their role"
      <select name="role">
        for role in Role.all.filter(it => own_role.may_invite(it)) key role {
          <option value={role}>{role_label(role)}</option>
        }
      </select>
    </label>
    if own_role.may_invite(:admin) {
      <p class="muted">"An admin can demote or disable any other admin, including you."</p>
    }
    <button class="primary">"Invite"</button>
  </form>
}
