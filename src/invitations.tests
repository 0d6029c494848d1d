// Whose an invitation is, and when it ends.
import tasks
import test_tabs { css }
import server/scenarios { Checkpoint, TestClient, anonymous, checkpoint, wait }
import ./account { mailed_code, signed_in }
import ./closing { closing_call }
import ./main { play }
import ./people { id_of }
import ./reset
import ./roles { Role }
import ./sharing { march }
import ./sheet
import ./team { Team, Worker, team_on }

with scenarios

// Someone who has been mailed a link, and hasn't followed it. `mailbox` is what's before the @.
data Invitee { id: Text, mailbox: Text, code: Text }

fn Invitee.new(sender: TestClient, name: Str, role: Role = :cleaner, at: Str? = none) -> Invitee {
  (mailbox, since) = (at else name.lower_ascii(), checkpoint())
  sender.send(Server.people.invite(name, "{mailbox}@example.com", role))
  Invitee { id: id_of(sender, mailbox), mailbox, code: mailed_code(mailbox, since) }
}

fn Invitee.joins(self) -> Worker {
  anonymous().send(Server.reset.set_password(@code, "a-password"))
  Worker { client: signed_in(@mailbox), id: @id }
}

fn Invitee.as_worker(self) -> Worker { Worker { client: anonymous(), id: @id } }

fn names_listed(staff: TestClient) -> List<Text> {
  staff.send(Server.people.list()).map(person => person.name)
}

fn is_quiet(since: Checkpoint) -> Bool {
  wait(1m)
  since.outgoing_calls("MAIL").is_empty()
}

// ## One person to an address

const dis_address = "Di has been invited at that address. Each person needs their own."

test "a second person can't be invited at an address, so the first keeps her share" {
  play(() => {
    Team { sam, bo, .. } = team_on(8)
    di = Invitee(sam.client, "Di", at: "office")
    sam.enters_stay("101", 1, 4)
    sam.client.send(di.as_worker().tick("101", 2))
    bo.cleans("101", [4])
    bo.finds(30.00, "101", 4)
    sam.client.send(closing_call(sam, 1))

    since = checkpoint()
    for sender in [copy sam.client, signed_in("admin")] {
      expect sender.send(Server.people.invite("Ed", "Office@example.com", :cleaner)) fails e
        and e.message == dis_address
    }

    expect is_quiet(since)
    expect names_listed(sam.client) == ["Admin", "Sam", "Ana", "Bo", "Cy", "Di"]
    lines = sam.client.send(Server.sheet.week_of(march(1))).totals.lines
    expect lines.map(line => "{line.name} {line.due}") == ["Bo -10.00", "Di 10.00"]
    expect di.joins().due() == 10.00
  })
}

test "nor if nothing is recorded for her, though she can be invited again" with test_tabs {
  play(() => {
    sam = Worker("Sam", :supervisor).client
    first = Invitee(sam, "Di")
    office = sam.open_tab("/people")
    office.type("Their name", "Ed")
    office.type("Their email", "di@example.com")
    office.click("Invite")
    expect office.texts(css(".field-error")) == [dis_address]

    again = Invitee(sam, each("di", " DI\u{a0}"), at: "di")
    expect again.id == first.id and again.code != first.code and names_listed(sam).size == 3
    sam.send(Server.people.withdraw(again.id))
    expect Invitee(sam, "Ed", at: "di").joins().id != first.id
    expect names_listed(sam) == ["Admin", "Sam", "Ed"]
  })
}

test "the refusal names her whatever her role, and even if she's disabled or her link is old" {
  play(() => {
    (admin, sam) = (signed_in("admin"), Worker("Sam", :supervisor).client)
    di = Invitee(admin, "Di", each(Role.cleaner, :admin))
    if each(false, true) { admin.send(Server.people.set_disabled(di.id, true)) }
    wait(each(0s, 24h * 8))
    for name in ["Ed", "Sam"] {
      expect sam.send(Server.people.invite(name, "di@example.com", :cleaner)) fails e
        and e.message == dis_address
    }
  })
}

test "of two people who are invited at one address at once, one is refused" {
  play(() => {
    senders = [signed_in("admin"), Worker("Sam", :supervisor).client]
    names: List<Text> = ["Di", "Ed"]
    replies = tasks.map_index(2, i => {
      senders[i].post_call(Server.people.invite(names[i], "office@example.com", :cleaner))
    })

    expect replies.count(reply => reply.status() == 200) == 1
    first = replies.find_where(reply => reply.status() == 200) else panic("one got through")
    expect names_listed(senders[0]) == ["Admin", "Sam", copy names[first]]
  })
}
