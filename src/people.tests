import test_tabs { css }
import server/scenarios { anonymous, checkpoint, kill, start }
import ./main { play }
import ./people
import ./reset
import ./sheet
import ./scenes/accounts { Invitee, id_of, joined, mailed_code, signed_in }
import ./scenes/stories { first_week }
import ./scenes/team { Team, team_on }

test "an admin invites someone as a supervisor, demotes them, and disables them"
    with scenarios, test_tabs {
  play(() => {
    (office, since) = (signed_in("admin").open_tab("/account"), checkpoint())
    office.click("People")
    office.type("Their name", "ann")
    office.type("Their email", "ann@example.com")
    office.type("Their role", "supervisor")
    office.click("Invite")
    anonymous().send(Server.reset.set_password(mailed_code("ann", since), "a-password"))

    ann = signed_in("ann")
    expect ann.send(Server.people.list()).size == 2
    office.click("Actions for ann")
    office.click("Make cleaner")
    expect ann.send(Server.people.list()) fails e and e.kind is :forbidden
    office.click("Actions for ann")
    office.click("Disable")
    expect ann.send(Server.people.list()) fails e and e.kind is :signed_out
  })
}

test "the form offers just the roles that its user may invite" with scenarios, test_tabs {
  play(() => {
    offered = css("select[name=role] option")
    expect joined("Sam", :supervisor).open_tab("/people").texts(offered) == ["Cleaner"]
    expect signed_in("admin").open_tab("/people").texts(offered)
      == ["Cleaner", "Supervisor", "Admin"]
  })
}

test "a supervisor can't give a role, or change their equals or an admin" with scenarios {
  play(() => {
    (ann, _) = (joined("ann", :supervisor), joined("bo", :supervisor))
    inviting = Server.people.invite("cy", "cy@example.com", :supervisor)
    expect ann.send(inviting) fails e and e.kind is :forbidden
    for person in ann.send(Server.people.list()) {
      expect ann.send(Server.people.set_disabled(person.id, true)) fails e and e.kind is :forbidden
    }
  })
}

test "an admin can disable another, even the first, but not themselves" with scenarios {
  play(() => {
    (ann, first) = (joined("ann", :admin), signed_in("admin"))
    _ = ann.send(Server.people.set_disabled(id_of(ann, "admin"), true))
    expect first.send(Server.people.list()) fails e and e.kind is :signed_out
    expect ann.send(Server.people.set_disabled(id_of(ann, "ann"), true)) fails e
      and e.kind is :forbidden
  })
}

test "two people can't have the same name, though one can be invited again" with scenarios {
  play(() => {
    admin = signed_in("admin")
    for _ in 0..2 {
      admin.send(Server.people.invite("Maria", "maria@example.com", :cleaner))
    }

    expect admin.send(Server.people.invite("MARIA", "m2@example.com", :cleaner)) fails e
      and e.message == "Someone has that name already. Add a surname."
    expect admin.send(Server.people.list()).size == 2
  })
}

test "nor can they have names that differ only in what a screen doesn't show" with scenarios {
  play(() => {
    admin = signed_in("admin")
    admin.send(Server.people.invite("Maria Silva", "maria@example.com", :cleaner))
    lookalike = each("Maria  Silva", "Maria\u{a0}Silva", "\u{202a}Maria Silva\u{202c}")
    expect admin.send(Server.people.invite(lookalike, "m2@example.com", :cleaner)) fails e
      and e.message == "Someone has that name already. Add a surname."
  })
}

test "a disabled person's name stays taken" with scenarios {
  play(() => {
    (cy, admin) = (team_on(1).cy, signed_in("admin"))
    _ = admin.send(Server.people.set_disabled(cy.id, true))
    expect admin.send(Server.people.invite("cy", "other@example.com", :cleaner)) fails e
      and e.message == "Someone has that name already. Add a surname."
  })
}

test "each admin that the settings add gets a name of their own" with scenarios {
  play(() => {
    signed_in("admin").send(Server.people.invite("admin 2", "ann@example.com", :cleaner))
    kill()
    start(["ADMIN_EMAIL=next@example.com"])
    expect signed_in("next").send(Server.people.names()).map(person => person.name)
      == ["Admin", "admin 2", "Admin 3"]
  })
}

test "an invitation can't be withdrawn while work is recorded under it" with scenarios {
  play(() => {
    sam = team_on(1).sam.client
    di = Invitee(sam, "Di").as_worker()
    sam.send(di.tick("101", 1))
    expect sam.send(Server.people.withdraw(di.id)) fails e
      and e.message.contains("disable them instead")
    sam.send(di.tick("101", 1, is_done: false))
    sam.send(Server.people.withdraw(di.id))
    expect sam.send(di.tick("101", 1)) fails e and e.message == "That person isn't on the team."
  })
}

test "an invitation's link stops working if it's withdrawn, or its person is disabled"
    with scenarios {
  play(() => {
    admin = signed_in("admin")
    di = Invitee(admin, "Di")
    if each(true, false) {
      admin.send(Server.people.withdraw(di.id))
    } else {
      _ = admin.send(Server.people.set_disabled(di.id, true))
    }

    expect anonymous().send(Server.reset.set_password(di.code, "a-password")) fails e
      and e.message == "This link has been used or has expired."
  })
}

test "a cleaner who has left is locked out, but is still owed their share" with scenarios {
  play(() => {
    Team { sam, ana, .. } = first_week()
    _ = sam.client.send(Server.people.set_disabled(ana.id, true))
    expect ana.due() fails e and e.kind is :signed_out
    line = copy sam.client.send(Server.sheet.week_of(none)).totals.lines[0]
    expect line.name == "Ana" and line.due == 11.33
  })
}
