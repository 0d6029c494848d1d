// Whose an invitation is, and when it ends.
import tasks
import test_tabs { BrowserTab, css }
import server/scenarios {
  Checkpoint, TestClient, anonymous, checkpoint, kill, set_peer, start, wait,
}
import ../share/roles { Role }
import ./account
import ./main { play }
import ./people
import ./reset
import ./sheet
import ./workday
import ./scenes/accounts { Invitee, id_of, mailed_code, signed_in }
import ./scenes/days { march }
import ./scenes/team { Team, Worker, closing_call, team_on }

with scenarios

fn names_listed(staff: TestClient) -> List<Text> {
  staff.send(Server.people.list()).map(person => person.name)
}

fn is_quiet(since: Checkpoint) -> Bool {
  wait(1m)
  since.outgoing_calls("MAIL").is_empty()
}

// ## One person to an address

const dis_address = "Di has been invited at that address. Each person needs their own."

test "a second person can't be invited at an address, so the first keeps her share" {
  play(() => {
    Team { sam, bo, .. } = team_on(8)
    di = Invitee(sam.client, "Di", at: "office")
    sam.enters_stay("101", 1, 4)
    sam.client.send(di.as_worker().tick("101", 2))
    bo.cleans("101", [4])
    bo.finds(30.00, "101", 4)
    sam.client.send(closing_call(sam, 1))

    since = checkpoint()
    for sender in [copy sam.client, signed_in("admin")] {
      expect sender.send(Server.people.invite("Ed", "Office@example.com", :cleaner)) fails e
        and e.message == dis_address
    }

    expect is_quiet(since)
    expect names_listed(sam.client) == ["Admin", "Sam", "Ana", "Bo", "Cy", "Di"]
    lines = sam.client.send(Server.sheet.week_of(march(1))).totals.lines
    expect lines.map(line => "{line.name} {line.due}") == ["Bo -10.00", "Di 10.00"]
    expect di.joins().due() == 10.00
  })
}

test "nor if nothing is recorded for her, though she can be invited again" with test_tabs {
  set_time_limit(2m)
  play(() => {
    sam = Worker("Sam", :supervisor).client
    first = Invitee(sam, "Di")
    office = sam.open_tab("/people")
    office.type("Their name", "Ed")
    office.type("Their email", "di@example.com")
    office.click("Invite")
    expect office.texts(css(".field-error")) == [dis_address]

    again = Invitee(sam, each("di", " DI\u{a0}"), at: "di")
    expect again.id == first.id and again.code != first.code and names_listed(sam).size == 3
    sam.send(Server.people.withdraw(again.id))
    expect Invitee(sam, "Ed", at: "di").joins().id != first.id
    expect names_listed(sam) == ["Admin", "Sam", "Ed"]
  })
}

test "the refusal names her whatever her role, and even if she's disabled or her link is old" {
  play(() => {
    (admin, sam) = (signed_in("admin"), Worker("Sam", :supervisor).client)
    di = Invitee(admin, "Di", each(Role.cleaner, :admin))
    if each(false, true) { _ = admin.send(Server.people.set_disabled(di.id, true)) }
    wait(each(0s, 24h * 8))
    for name in ["Ed", "Sam"] {
      expect sam.send(Server.people.invite(name, "di@example.com", :cleaner)) fails e
        and e.message == dis_address
    }
  })
}

test "of two people who are invited at one address at once, one is refused" {
  play(() => {
    senders = [signed_in("admin"), Worker("Sam", :supervisor).client]
    names: List<Text> = ["Di", "Ed"]
    replies = tasks.map_index(2, i => {
      senders[i].post_call(Server.people.invite(names[i], "office@example.com", :cleaner))
    })

    expect replies.count(reply => reply.status() == 200) == 1
    first = replies.find_where(reply => reply.status() == 200) else panic("one got through")
    expect names_listed(senders[0]) == ["Admin", "Sam", copy names[first]]
  })
}

// ## When its sender loses the right to send it

const dead_link = "This link has been used or has expired."

fn names_disabled(staff: TestClient) -> List<Text> {
  staff.send(Server.people.list()).filter(person => person.is_disabled).map(person => person.name)
}

// Picks this from someone's menu on the People screen, and returns what the screen then says.
fn told_after(office: BrowserTab, name: Str, action: Str) -> List<Text> {
  office.visit("/people")
  office.click("Actions for {name}")
  office.click(action)
  office.texts(css("[data-kind=warning]")).map(toast => toast.replace(" ×", ""))
}

fn Invitee.is_kept_out(self) -> Bool {
  wait(15m)  // A reset is ignored for ten minutes after the last mail.
  since = checkpoint()
  anonymous().send(Server.reset.send_link("{@mailbox}@example.com"))
  is_quiet(since)
    and anonymous().post_call(Server.reset.set_password(@code, "a-password")).contains(dead_link)
}

test "disabling someone disables those whom they invited, unless they've joined" with test_tabs {
  set_time_limit(2m)
  play(() => {
    (sam, eve) = (team_on(1).sam, Worker("Eve", :admin))
    (eva, di) = (Invitee(eve.client, "Eva", :admin), Invitee(eve.client, "Di"))
    sam.client.send(di.as_worker().tick("101", 1))
    _ = Invitee(eve.client, "Flo").joins()
    kill()
    start([])

    office = signed_in("admin").open_tab("/people")
    expect told_after(office, "Eve", "Disable")
      == ["Eva and Di were disabled too, since Eve invited them and they hadn't joined."]
    expect names_disabled(sam.client) == ["Eve", "Eva", "Di"]
    expect eva.is_kept_out() and di.is_kept_out()
    expect told_after(office, "Eve", "Enable").is_empty()
    expect names_disabled(sam.client) == ["Eva", "Di"]
    expect eva.is_kept_out() and di.is_kept_out()
    expect signed_in("flo").send(Server.account.me()).name == "Flo"

    _ = sam.client.send(Server.people.set_disabled(di.id, false))
    expect di.is_kept_out()
    doors = Invitee(sam.client, "Di").joins().client.send(Server.workday.of(none, none)).doors
    expect doors.filter(door => door.is_done).map(door => door.room) == ["101"]
  })
}

test "demoting someone disables those whom they could no longer invite" with test_tabs {
  set_time_limit(2m)
  play(() => {
    (sam, eve) = (Worker("Sam", :supervisor).client, Worker("Eve", :admin).client)
    eva = Invitee(eve, "Eva", :admin)
    for name in ["Di", "Flo"] { _ = Invitee(eve, name) }
    flo = Invitee(sam, "Flo")

    office = signed_in("admin").open_tab("/people")
    expect told_after(office, "Eve", "Make supervisor")
      == ["Eva was disabled, since Eve could no longer invite them and they hadn't joined."]
    expect names_disabled(sam) == ["Eva"] and eva.is_kept_out()
    expect told_after(office, "Eve", "Make cleaner")
      == ["Di was disabled, since Eve could no longer invite them and they hadn't joined."]
    expect names_disabled(sam) == ["Eva", "Di"]
    expect flo.joins().client.send(Server.account.me()).name == "Flo"
  })
}

test "an invitation outlasts a higher role for its person" {
  play(() => {
    di = Invitee(team_on(1).sam.client, "Di")
    expect signed_in("admin").send(Server.people.set_role(di.id, :supervisor)).is_empty()
    me = di.joins().client.send(Server.account.me())
    expect me.is_supervisor and not me.is_admin
  })
}

test "an invitation that the relay held up doesn't come back when its person is enabled" {
  play(() => {
    (admin, eve) = (signed_in("admin"), Worker("Eve", :admin))
    set_peer("smtp", :down)
    eve.client.send(Server.people.invite("Eva", "eva@example.com", :admin))
    _ = admin.send(Server.people.set_disabled(eve.id, true))
    _ = admin.send(Server.people.set_disabled(id_of(admin, "eva"), false))

    since = checkpoint()
    set_peer("smtp", :ok)
    joining = Server.reset.set_password(mailed_code("eva", since), "a-password")
    expect anonymous().send(joining) fails e
      and e.message == "This invitation has ended. Ask a supervisor for a new one."
    expect Invitee(admin, "Eva").joins().client.send(Server.account.me()).name == "Eva"
  })
}

test "a supervisor who disables a former admin also disables an invitee who outranks them" {
  play(() => {
    (admin, sam, eve) = (signed_in("admin"), Worker("Sam", :supervisor), Worker("Eve", :admin))
    eva = Invitee(eve.client, "Eva", :admin)
    expect admin.send(Server.people.set_role(eve.id, :cleaner)) == ["Eva"]
    _ = admin.send(Server.people.set_disabled(eva.id, false))
    expect sam.client.send(Server.people.set_disabled(eve.id, true)) == ["Eva"]
  })
}

test "an invitation that's been withdrawn doesn't get in the way of disabling its sender" {
  play(() => {
    sam = Worker("Sam", :supervisor)
    sam.client.send(Server.people.withdraw(Invitee(sam.client, "Di").id))
    expect signed_in("admin").send(Server.people.set_disabled(sam.id, true)).is_empty()
  })
}

test "an invitation that races its sender's removal is either refused or ended" {
  play(() => {
    (admin, eve) = (signed_in("admin"), Worker("Eve", :admin))
    (first, is_demoted) = (each(0, 1), each(false, true))
    _ = tasks.map_index(2, i => match (i == first, is_demoted) {
      (true, _) => eve.client.post_call(Server.people.invite("Eva", "eva@example.com", :admin))
      (false, true) => admin.post_call(Server.people.set_role(eve.id, :supervisor))
      (false, false) => admin.post_call(Server.people.set_disabled(eve.id, true))
    })

    expect admin.send(Server.people.list())
      .all(person => person.is_disabled or not person.is_invited)
  })
}
