import calls { ExportCall }
import tasks
import test_tabs { BrowserTab, css }
import server/scenarios { becomes_true, kill, start, wait }
import ./closing
import ./main { play }
import ./people
import ./sheet
import ./statement
import ./tips
import ./scenes/accounts { Invitee, signed_in }
import ./scenes/days { march }
import ./scenes/stories { closed_week, closed_with_one_tip, first_week }
import ./scenes/tables { cells }
import ./scenes/team { Team, Worker, changing_hotel, closing_call, found_by }

with scenarios

fn cash_of(supervisor: Worker, person: Worker) -> Cash {
  all = supervisor.client.send(Server.sheet.week_of(march(1))).cash
  copy (all.first_where(cash => cash.person_id == person.id) else panic("nothing is due"))
}

fn paying_cash(supervisor: Worker, person: Worker) -> ExportCall<()> {
  Server.handovers.tick_off(Seen.of(cash_of(supervisor, person)))
}

fn undoing_cash(supervisor: Worker, person: Worker) -> ExportCall<()> {
  Server.handovers.undo(Seen.of(cash_of(supervisor, person)))
}

test "a supervisor ticks off the cash, and each cleaner sees that theirs is done" with test_tabs {
  play(() => {
    Team { sam, ana, cy, .. } = closed_week()
    office = sam.client.open_tab("/settle")
    office.click("Week of Mar 1")
    phone = ana.client.open_tab("/tips?week=2027-03-01")
    expect phone.texts(css(".note")) == ["This week is closed. Ask a supervisor for the cash."]

    office.click("Mark Cy as handed in")
    expect office.texts(css(".stats dd")) == ["€36.00", "€6.00", "€12.00"]
    office.click("Mark Ana as paid")
    expect office.texts(css(".stats dd")) == ["€36.00", "€6.00", "€0.67"]
    expect becomes_true(10s, () => phone.texts(css(".verdict")) == ["You received €11.33"])
    expect phone.texts(css(".note"))
      == ["Sam ticked off €11.33 received on Mar 8, 2027.", "This week is closed."]
    expect cy.client.open_tab("/tips?week=2027-03-01").texts(css(".verdict"))
      == ["You handed in €6.00"]

    expect office.is_visible("Reopen")
    office.click("Undo €11.33 for Ana")
    office.click("Undo it")
    expect office.texts(css(".stats dd")) == ["€36.00", "€6.00", "€12.00"]
  })
}

test "cash can't be ticked off for the week that's being left" with test_tabs {
  set_time_limit(2m)
  play(() => {
    office = closed_with_one_tip().sam.client.open_tab("/settle?week=2027-03-01")
    office.set_network(:offline)
    office.click(each("Previous week", "Back to today"))
    expect office.is_disabled("Mark Bo as handed in") and office.is_disabled("Reopen")
    office.click("Go back")
    expect office.is_enabled("Mark Bo as handed in")
  })
}

test "a cleaner is reminded of an earlier week until its cash has changed hands" with test_tabs {
  play(() => {
    Team { sam, cy, .. } = first_week()
    tab = cy.client.open_tab("/tips")
    reminders = css(".other-weeks li :is(a, small, b)")
    expect tab.texts(reminders).is_empty()
    tab.close()

    wait(24h)
    monday = cy.client.open_tab("/tips")
    expect monday.texts(reminders) == ["Week of Mar 1", "Not closed yet", "Hand in €6.00"]
    sam.client.send(closing_call(sam, 1))
    expect becomes_true(
      10s,
      () => monday.texts(reminders) == ["Week of Mar 1", "Closed", "Hand in €6.00"],
    )
    sam.client.send(paying_cash(sam, cy))
    expect becomes_true(10s, () => monday.texts(reminders).is_empty())
  })
}

test "a statement says which way the cash goes, before it's ticked off and after" with test_tabs {
  set_time_limit(2m)
  play(() => {
    Team { sam, ana, bo, .. } = closed_with_one_tip()
    expect ana.client.open_tab("/tips").texts(css(".other-weeks li :is(a, b)"))
      == ["Week of Mar 1", "Receive €10.00"]

    anas = sam.client.open_tab("/tips?week=2027-03-01&person={ana.id}")
    bos = sam.client.open_tab("/tips?week=2027-03-01&person={bo.id}")
    expect anas.texts(css(".verdict")) == ["Ana is to receive €10.00"]
    expect bos.texts(css(".verdict")) == ["Bo is to hand in €10.00"]
    expect bos.texts(css(".note")) == ["This week is closed. Give the cash to a supervisor."]

    for person in [ana, bo] { sam.client.send(paying_cash(sam, person)) }
    wait(10s)
    expect anas.texts(css(".verdict")) == ["Ana received €10.00"]
    expect bos.texts(css(".verdict")) == ["Bo handed in €10.00"]
  })
}

test "of two supervisors who pay someone at once, one is stopped, and no cleaner can do it" {
  play(() => {
    Team { sam, ana, .. } = closed_week()
    supervisors = [copy sam, Worker("Tam", :supervisor)]
    paying = paying_cash(sam, ana)
    expect ana.client.send(paying) fails e and e.kind is :forbidden

    replies = tasks.map_index(2, i => supervisors[i].client.post_call(paying))
    expect replies.count(reply => reply.status() == 200) == 1
    expect replies.count(reply => reply.contains("Someone has just changed this.")) == 1
  })
}

test "an old amount can't be paid once its week has been reopened" {
  play(() => {
    Team { sam, ana, .. } = closed_week()
    paying = paying_cash(sam, ana)
    sam.client.send(paying)
    sam.client.send(undoing_cash(sam, ana))
    sam.client.send(Server.closing.reopen(march(1)))
    expect sam.client.send(paying) fails e and e.kind is :not_found
    ana.cleans("102", [3])
    sam.client.send(closing_call(sam, 1))
    expect sam.client.send(paying) fails e and e.code == "changed_elsewhere"
    expect cash_of(sam, ana).left == 12.83
  })
}

test "a supervisor who undoes their own cash is left a note too" {
  play(() => {
    sam = closed_week().sam
    sam.client.send(paying_cash(sam, sam))
    sam.client.send(undoing_cash(sam, sam))
    notes = sam.client.send(Server.statement.of(march(1), none)).corrections
    expect notes.map(note => note.change) == [:handover_undone(-6.00)]
  })
}

// ## Asking before an undo

fn notes_to(worker: Worker) -> List<Text> {
  notes = worker.client.send(Server.statement.of(march(1), none)).corrections
  notes.filter(note => note.change is :handover_undone(_)).map(note => note.by)
}

test "a second tap asks before it undoes a payment, and is told if that has changed"
    with test_tabs {
  set_time_limit(2m)
  play(() => {
    Team { sam, bo, .. } = closed_with_one_tip()
    phone = sam.client.open_tab("/settle?week=2027-03-01")
    phone.resize(390, 800)
    phone.tap("Mark Bo as handed in")
    wait(500ms)
    phone.tap("Undo €10.00 for Bo")
    expect cash_of(sam, bo).left == 0.00
    expect phone.is_visible("Undo the €10.00 that Bo handed in?")
    phone.tap("Cancel")
    expect cash_of(sam, bo).left == 0.00 and notes_to(bo).is_empty()

    phone.tap("Undo €10.00 for Bo")
    signed_in("admin").send(undoing_cash(sam, bo))
    has_heard = each(false, true)
    if has_heard { wait(5s) }
    phone.tap("Undo it")
    expect phone.has_text(css("body"), if has_heard { "has changed" } else { "just changed" })
    expect cash_of(sam, bo).left == -10.00 and notes_to(bo) == ["Admin"]

    phone.tap("Mark Bo as handed in")
    expect cash_of(sam, bo).left == 0.00
  })
}

test "Escape declines to undo it" with test_tabs {
  set_time_limit(2m)
  play(() => {
    Team { sam, bo, .. } = closed_with_one_tip()
    office = sam.client.open_tab("/settle?week=2027-03-01")
    office.click("Mark Bo as handed in")
    office.click("Undo €10.00 for Bo")
    expect office.is_visible("Undo the €10.00 that Bo handed in?")
    office.press("escape")
    expect not office.is_visible("Undo the €10.00 that Bo handed in?")
    expect cash_of(sam, bo).handovers == [-10.00] and notes_to(bo).is_empty()
  })
}

type Meddling = none_at_all | undo | tick_off | reopen | pay_another

// Returns whether it has changed Ana's cash. The server may refuse it, which changes nothing.
fn meddle(team: Team, meddling: Meddling) -> Bool {
  (Team { sam, ana, bo, .. }, admin) = (team, signed_in("admin"))
  if sam.client.send(Server.sheet.week_of(march(1))).cash.is_empty() { return false }
  match meddling {
    :none_at_all => false
    :undo => admin.post_call(undoing_cash(sam, ana)).status() == 200
    :tick_off => admin.post_call(paying_cash(sam, ana)).status() == 200
    :reopen => admin.post_call(Server.closing.reopen(march(1))).status() == 200
    :pay_another => {
      _ = admin.post_call(paying_cash(sam, bo))
      false
    }
  }
}

test "cash is undone only by an answer about that very cash, whatever happens meanwhile"
    with test_tabs {
  set_time_limit(5m)
  meddlings = [each(Meddling.all), each(Meddling.none_at_all, :undo, :tick_off)]
  (is_part_paid, hears_of_changes) = (each(false, true), each(true, false))
  play(() => {
    team = paid_and_reopened()
    Team { sam, ana, .. } = team
    if is_part_paid { sam.client.send(ana.tick("101", 3)) }
    sam.client.send(closing_call(sam, 1))
    office = sam.client.open_tab("/settle?week=2027-03-01")
    office.click("Undo €10.00 for Ana")
    expect notes_to(ana).is_empty()

    if not hears_of_changes { office.set_network(:offline) }
    has_changed = meddlings.map(meddling => meddle(team, meddling)).has(true)
    if hears_of_changes { wait(2s) } else { office.set_network(:ok) }
    office.click("Undo it")
    expect notes_to(ana).has("Sam") != has_changed
    is_told = ["just changed", "has changed", "been reopened"].any(
      words => office.has_text(css("body"), words)
    )
    expect is_told == has_changed
  })
}

// ## Reopening a week whose cash has changed hands

// Ana has received 10.00 and Bo has handed in 10.00, and the week is open again.
fn paid_and_reopened() -> Team {
  team = closed_with_one_tip()
  for person in [copy team.ana, copy team.bo] {
    team.sam.client.send(paying_cash(team.sam, person))
  }

  team.sam.client.send(Server.closing.reopen(march(1)))
  team
}

// Each row's person, what's due, what has changed hands and what's left.
fn cash_rows(office: BrowserTab) -> List<Text> {
  cells(office, "Balances").map(row => "{row[0]} | {row[3..6].join(" | ")}")
}

// The headline of this worker's statement for the first week, and then the same three figures.
fn envelope(worker: Worker) -> Text {
  tab = worker.client.open_tab("/tips?week=2027-03-01")
  texts = tab.texts(css(".verdict")) + tab.texts(css(".envelope dd"))[2..]
  tab.close()
  texts.join(" | ")
}

fn reminders(worker: Worker) -> List<Money> {
  worker.client.send(Server.statement.of(none, none)).other_weeks.map(other => other.left)
}

test "someone who was paid, and turns out to be due more, gets just the rest" with test_tabs {
  set_time_limit(2m)
  play(() => {
    Team { sam, ana, bo, .. } = paid_and_reopened()
    sam.client.send(ana.tick("101", 3))
    expect reminders(ana) == [5.00] and reminders(bo) == [-5.00]
    sam.client.send(closing_call(sam, 1))
    kill()
    start([])

    office = sam.client.open_tab("/settle?week=2027-03-01")
    anas = "€15.00 to receive | €10.00 received | €5.00 to receive"
    bos = "€15.00 to hand in | €10.00 handed in | €5.00 to hand in"
    expect cash_rows(office) == ["Ana | {anas}", "Bo | {bos}"]
    expect office.texts(css(".stats dd")) == ["€30.00", "€5.00", "€5.00"]
    expect envelope(ana) == "You receive €5.00 | {anas}"
    expect envelope(bo) == "You hand in €5.00 | {bos}"
    expect not office.is_visible("Worth a look")  // Sam's tick for Ana isn't late.

    office.click("Mark Ana as paid")
    expect envelope(ana) == "You received €15.00 | €15.00 to receive | €15.00 received | Nothing"
    expect reminders(ana).is_empty()

    office.click("Undo €5.00 for Ana")
    expect office.is_visible("Undo the €5.00 that Ana received?")
    office.click("Undo it")
    expect cash_rows(office)[0] == "Ana | {anas}" and envelope(ana) == "You receive €5.00 | {anas}"
    expect ana.client.open_tab("/tips").texts(css(".corrections li")) == [
      "Sam undid €5.00 received for the week of Mar 1.",
      "Sam recorded a cleaning of room 101 on Wed, Mar 3.",
    ]
  })
}

test "someone who was paid and no longer has a share stays listed, and hands it back"
    with test_tabs {
  play(() => {
    Team { sam, ana, bo, cy } = paid_and_reopened()
    sam.client.send(ana.tick("101", 2, is_done: false))
    sam.client.send(cy.tick("101", 2))
    office = sam.client.open_tab("/settle?week=2027-03-01")
    listed: List<Text> = [
      "Ana | Nothing | €10.00 received | €10.00 to hand in",
      "Bo | €10.00 to hand in | €10.00 handed in | Nothing",
      "Cy | €10.00 to receive | Nothing | €10.00 to receive",
    ]
    expect cash_rows(office) == listed and office.count(css("#balances td button")) == 0

    office.click("Close the week")
    office.click("Close it")
    expect cash_rows(office) == listed
    expect office.texts(css("#balances td button"))
      == ["Mark as handed in", "Undo €10.00", "Undo €10.00", "Mark as paid"]
    expect sam.client.send(paying_cash(sam, bo)) fails e
      and e.message == "Nothing is left to tick off."
    expect reminders(ana) == [-10.00] and reminders(bo).is_empty() and reminders(cy) == [10.00]

    office.click("Mark Ana as handed in")
    expect envelope(ana) == "Nothing to hand in or receive | Nothing | Nothing | Nothing"
    expect cash_of(sam, ana).handovers == [10.00, -10.00]
  })
}

test "cash can't be undone while its week is open, and counts once it's closed again" {
  play(() => {
    Team { sam, ana, bo, .. } = closed_with_one_tip()
    sam.client.send(paying_cash(sam, bo))
    undoing = undoing_cash(sam, bo)
    sam.client.send(Server.closing.reopen(march(1)))
    expect sam.client.send(undoing) fails e
      and e.message == "That week has been reopened. Close it again first."

    sam.client.send(ana.tick("101", 3))
    sam.client.send(closing_call(sam, 1))
    expect cash_of(sam, ana).left == 15.00 and cash_of(sam, bo).left == -5.00
  })
}

test "a reopened week with cash has to be closed again first, even with no tip left"
    with test_tabs {
  play(() => {
    Team { sam, ana, bo, .. } = paid_and_reopened()
    sam.client.send(Server.tips.remove(found_by(bo, 4)[0].id))
    wait(24h * 7)
    expect sam.client.send(closing_call(sam, 8)) fails e
      and e.message == "Close the week of March 1 first."
    expect reminders(ana) == [-10.00] and reminders(bo) == [10.00]

    for week in [1, 8] { sam.client.send(closing_call(sam, week)) }
    expect cash_rows(sam.client.open_tab("/settle?week=2027-03-01")) == [
      "Ana | Nothing | €10.00 received | €10.00 to hand in",
      "Bo | Nothing | €10.00 handed in | €10.00 to receive",
    ]

    expect signed_in("admin").send(changing_hotel(currency: :gbp)) fails e and e.field == "currency"
  })
}

test "an invitation can't be withdrawn once cash has changed hands under it" {
  play(() => {
    sam = paid_and_reopened().sam
    di = Invitee(sam.client, "Di").as_worker()
    sam.client.send(di.tick("101", 3))
    sam.client.send(closing_call(sam, 1))
    sam.client.send(paying_cash(sam, di))
    sam.client.send(Server.closing.reopen(march(1)))
    sam.client.send(di.tick("101", 3, is_done: false))
    expect sam.client.send(Server.people.withdraw(di.id)) fails e
      and e.message.contains("disable them instead")
  })
}

test "of two supervisors who undo at once, one is stopped, so only the latest handover goes" {
  play(() => {
    Team { sam, ana, .. } = paid_and_reopened()
    sam.client.send(ana.tick("101", 3))
    sam.client.send(closing_call(sam, 1))
    sam.client.send(paying_cash(sam, ana))
    (supervisors, undoing) = ([copy sam, Worker("Tam", :supervisor)], undoing_cash(sam, ana))
    expect ana.client.send(undoing) fails e and e.kind is :forbidden

    replies = tasks.map_index(2, i => supervisors[i].client.post_call(undoing))
    expect replies.count(reply => reply.status() == 200) == 1
    expect cash_of(sam, ana).handovers == [10.00]
  })
}

test "a handover that races a reopening is either kept or refused" {
  play(() => {
    Team { sam, ana, .. } = closed_with_one_tip()
    calls_made = [paying_cash(sam, ana), Server.closing.reopen(march(1))]
    first = each(0, 1)
    statuses = tasks.map_index(2, i => sam.client.post_call(calls_made[(first + i) % 2]).status())
    sam.client.send(closing_call(sam, 1))
    expect cash_of(sam, ana).left == if statuses[first] == 200 { 0.00 } else { 10.00 }
  })
}
