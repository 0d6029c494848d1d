import tasks
import test_tabs { css }
import server/scenarios { becomes_true, wait }
import ./closing { closed_week, closed_with_one_tip, closing_call }
import ./main { play }
import ./sharing { march }
import ./team { Team, Worker, first_week }
import ./sheet

with scenarios

fn cash_of(supervisor: Worker, person: Worker) -> Cash {
  all = supervisor.client.send(Server.sheet.week_of(march(1))).cash
  copy (all.first_where(cash => cash.person_id == person.id) else panic("nothing is due"))
}

test "a supervisor ticks off the cash, and each cleaner sees that theirs is done" with test_tabs {
  play(() => {
    Team { sam, ana, cy, .. } = closed_week()
    office = sam.client.open_tab("/settle")
    office.click("Week of Mar 1")
    phone = ana.client.open_tab("/tips?week=2027-03-01")
    expect phone.texts(css(".note")) == ["This week is closed. Ask a supervisor for the cash."]

    office.click("Mark Cy as handed in")
    expect office.texts(css(".stats dd")) == ["€36.00", "€6.00", "€12.00"]
    office.click("Mark Ana as paid")
    expect office.texts(css(".stats dd")) == ["€36.00", "€6.00", "€0.67"]
    expect becomes_true(10s, () => phone.texts(css(".verdict")) == ["You received €11.33"])
    expect phone.texts(css(".note")) == ["Sam ticked this off on Mar 8, 2027."]
    expect cy.client.open_tab("/tips?week=2027-03-01").texts(css(".verdict"))
      == ["You handed in €6.00"]

    expect not office.is_visible("Reopen")
    office.click("Undo for Ana")
    expect office.texts(css(".stats dd")) == ["€36.00", "€6.00", "€12.00"]
  })
}

test "a cleaner is reminded of an earlier week until its cash has changed hands" with test_tabs {
  play(() => {
    Team { sam, cy, .. } = first_week()
    tab = cy.client.open_tab("/tips")
    reminders = css(".other-weeks li :is(a, small, b)")
    expect tab.texts(reminders).is_empty()
    tab.close()

    wait(24h)
    monday = cy.client.open_tab("/tips")
    expect monday.texts(reminders) == ["Week of Mar 1", "Not closed yet", "Hand in €6.00"]
    sam.client.send(closing_call(sam, 1))
    expect becomes_true(
      10s,
      () => monday.texts(reminders) == ["Week of Mar 1", "Closed", "Hand in €6.00"],
    )
    sam.client.send(Server.handovers.set_done(Seen.of(cash_of(sam, cy)), true))
    expect becomes_true(10s, () => monday.texts(reminders).is_empty())
  })
}

test "of two supervisors who pay someone at once, one is stopped, and no cleaner can do it" {
  play(() => {
    Team { sam, ana, .. } = closed_week()
    supervisors = [copy sam, Worker("Tam", :supervisor)]
    paying = Server.handovers.set_done(Seen.of(cash_of(sam, ana)), true)
    expect ana.client.send(paying) fails e and e.kind is :forbidden

    replies = tasks.map_index(2, i => supervisors[i].client.post_call(paying))
    expect replies.count(reply => reply.status() == 200) == 1
    expect replies.count(reply => reply.contains("Someone has just changed this.")) == 1
  })
}

test "a week can't be reopened once cash has changed hands, nor an old amount paid after it is" {
  play(() => {
    Team { sam, ana, .. } = closed_week()
    paying = Server.handovers.set_done(Seen.of(cash_of(sam, ana)), true)
    sam.client.send(paying)
    expect sam.client.send(Server.closing.reopen(march(1))) fails e
      and e.message.starts_with("Some of that week's cash has changed hands.")

    sam.client.send(Server.handovers.set_done(Seen.of(cash_of(sam, ana)), false))
    sam.client.send(Server.closing.reopen(march(1)))
    expect sam.client.send(paying) fails e and e.kind is :not_found
    ana.cleans("102", [3])
    sam.client.send(closing_call(sam, 1))
    expect sam.client.send(paying) fails e and e.code == "changed_elsewhere"
    expect cash_of(sam, ana).due == 12.83
  })
}

// ## Reopening a week whose cash has changed hands

test "someone who was paid, and turns out to be due more, gets just the rest" with test_tabs {
  play(() => {
    Team { sam, ana, .. } = closed_with_one_tip()
    office = sam.client.open_tab("/settle?week=2027-03-01")
    office.click("Mark Ana as paid")
    office.click("Mark Bo as handed in")
    sam.client.send(Server.closing.reopen(march(1)))
    sam.client.send(ana.tick("101", 3))
    sam.client.send(closing_call(sam, 1))
    expect ana.client.open_tab("/tips?week=2027-03-01").texts(css(".verdict"))
      == ["You receive €5.00"]
  })
}
