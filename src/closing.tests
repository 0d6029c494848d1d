import calls { Edit }
import tasks
import test_tabs { css }
import server/scenarios { becomes_true, kill, start, wait }
import ./main { play }
import ./stays
import ./tips
import ./scenes/chart { stays_shown }
import ./scenes/days { in_march, march }
import ./scenes/stories { closed_week, first_week }
import ./scenes/team { Team, closing_call, found_by }

with scenarios

test "a supervisor closes a week once it's over, and only once" {
  play(() => {
    Team { sam, ana, .. } = first_week()
    call = closing_call(sam, 1)
    expect sam.client.send(call) fails e
      and e.message == "A week can't be closed until its Sunday is over."
    wait(15h)
    expect ana.client.send(call) fails e and e.kind is :forbidden
    sam.client.send(call)
    expect sam.client.send(call) fails e and e.message == "That week has been closed already."
    expect ana.client.send(Server.closing.reopen(march(1))) fails e and e.kind is :forbidden

    kill()
    start([])
    expect ana.due(1) == 11.33 and ana.due(8) == 0.00
  })
}

test "a week isn't closed on figures that have changed since they were seen" {
  play(() => {
    Team { sam, ana, .. } = first_week()
    wait(24h)
    call = closing_call(sam, 1)
    ana.cleans("102", [3])
    expect sam.client.send(call) fails e and e.message.starts_with("The figures have changed")
  })
}

test "a tick that races a closing is either counted or refused" {
  play(() => {
    Team { sam, ana, .. } = first_week()
    wait(24h)
    (close, tick) = (closing_call(sam, 1), ana.tick("102", 3))
    simulate(only: [], () => {
      saved = tasks.map_index(3, i => {
        reply = if i == 0 { ana.client.post_call(tick) } else { sam.client.post_call(close) }
        reply.status() == 200
      })

      expect saved.count(it => it) == 1
      expect ana.due() == if saved[0] { 12.83 } else { 11.33 }
    })
  })
}

test "a week is closed whole or not at all, even if the server crashes or its disk fails" {
  set_time_limit(3m)
  play(() => {
    Team { sam, ana, .. } = first_week()
    wait(24h)
    (same_call, close) =
      (sam.client.with_header("idempotency-key", "closing"), closing_call(sam, 1))
    _ = simulate(() => same_call.post_call(close))
    same_call.send(close)
    shown = sam.client.send(Server.sheet.week_of(march(1)))
    expect shown.tips.size == 3
      and shown.cash.map(cash => cash.left).sorted() == [-6.00, -6.00, 0.67, 11.33]
    expect ana.due(1) == 11.33 and ana.due(8) == 0.00
  })
}

test "nobody can change a settled tip, its stay or its cleanings" {
  play(() => {
    Team { sam, ana, cy, .. } = closed_week()
    for call in [ana.tick("101", 4), ana.tick("101", 2, is_done: false)] {
      expect ana.client.send(call) fails e and e.message.contains("Ask a supervisor")
      expect sam.client.send(call) fails e and e.message.contains("has been settled")
    }

    removing = Server.tips.remove(found_by(cy, 5)[0].id)
    for worker in [copy cy, copy sam] {
      expect worker.client.send(removing) fails e and e.message.contains("has been settled")
    }

    stay = copy stays_shown(sam.client)[0]
    moving = Server.stays.update(stay.id, Edit.of(stay.details, in_march("103", 1, 5)))
    expect sam.client.send(moving) fails e and e.message.contains("has been settled")
    expect sam.client.send(Server.stays.remove(Seen.of(stay))) fails e
      and e.message.contains("has been settled")
  })
}

test "a stay that goes on past a closed week is still open to its cleaners" {
  play(() => {
    Team { sam, ana, .. } = closed_week()
    sam.enters_stay("103", 5, 8)
    ana.cleans("103", [6])
    sam.finds(3.00, "103", 8)
    expect ana.due(8) == 3.00
  })
}

test "what's recorded after its week was closed counts in the next, and only there" {
  play(() => {
    Team { sam, ana, bo, cy } = closed_week()
    bo.finds(3.00, "101", 7)
    sam.enters_stay("103", 1, 2)
    expect cy.cleans("103", [2]) fails e and e.message.contains("Ask a supervisor")
    sam.client.send(cy.tick("103", 2))
    ana.finds(5.00, "103", 2)
    expect [ana.due(1), bo.due(1), cy.due(1)] == [11.33, 0.67, -6.00]
    expect [ana.due(8), bo.due(8), cy.due(8)] == [-4.00, -1.00, 5.00]

    wait(24h * 7)
    sam.client.send(closing_call(sam, 8))
    expect [ana.due(1), ana.due(8), ana.due(15)] == [11.33, -4.00, 0.00]
    expect sam.client.send(Server.closing.reopen(march(1))) fails e
      and e.message == "Only the latest closed week can be reopened."
  })
}

test "weeks are closed in order, but one with no tips may be skipped" {
  play(() => {
    Team { sam, .. } = first_week()
    wait(24h * 15)
    expect sam.client.send(closing_call(sam, 15)) fails e
      and e.message == "Close the week of March 1 first."
    sam.client.send(closing_call(sam, 1))
    sam.client.send(closing_call(sam, 15))
    expect sam.client.send(closing_call(sam, 8)) fails e
      and e.message == "That week has been closed already."
  })
}

test "a reopened week can be corrected and closed again" {
  play(() => {
    Team { sam, ana, .. } = closed_week()
    sam.client.send(Server.closing.reopen(march(1)))
    expect sam.client.send(Server.closing.reopen(march(1))) fails e
      and e.message == "That week is open already."
    ana.cleans("102", [3])
    sam.client.send(closing_call(sam, 1))
    expect ana.due(1) == 12.83
  })
}

// ## Through the page

test "on Monday a supervisor is led to last week, closes it, and cleaners see that" with test_tabs {
  play(() => {
    Team { sam, ana, .. } = first_week()
    wait(24h)
    (office, phone) = (sam.client.open_tab("/settle"), ana.client.open_tab("/tips?week=2027-03-01"))
    expect office.is_visible("The week of Mar 1 hasn't been closed yet.")
    expect phone.is_visible("So far. This can change until a supervisor closes the week.")

    office.click("Go to that week")
    office.click("Close the week")
    office.click("Close it")
    expect office.is_visible("This week is closed, so its shares are final.")
    expect becomes_true(10s, () => phone.has_text(css(".note"), "This week is closed"))

    office.click("Reopen")
    office.click("Reopen it")
    expect office.is_visible("Close the week")
  })
}

test "the screens stop offering what a closed week no longer allows" with test_tabs {
  play(() => {
    Team { sam, cy, .. } = closed_week()
    phone = cy.client.open_tab("/day?day=2027-03-05")
    expect phone.texts(css(".door:disabled b")) == ["101"]
    expect phone.is_visible("Settled") and not phone.is_visible("Remove €20.00 in room 101")

    office = sam.client.open_tab("/stays?week=2027-03-01")
    expect office.count(css(".stay.settled")) == 3
    office.click("Stay in 102 from Tue, Mar 2 to Thu, Mar 4")
    expect office.has_text(css("dialog"), "has been settled") and not office.is_visible("Save stay")
  })
}
