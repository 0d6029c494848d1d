import test_tabs { css }
import server/scenarios { kill, start, wait }
import ./main { play }
import ./tips
import ./scenes/accounts { signed_in }
import ./scenes/days { march }
import ./scenes/stories { closed_with_one_tip, first_week, three_checkouts }
import ./scenes/tables { column, rows }
import ./scenes/team { Team, Worker, changing_hotel, closing_call, found_by, team_on }

with scenarios, test_tabs

test "the sheet has everyone's balance, and what's collected is what's paid out" {
  play(() => {
    team = first_week()
    team.ana.finds(4.00, "104", 7)  // It has no stay, so it mustn't be counted.
    tab = team.sam.client.open_tab("/settle")
    expect tab.texts(css(".stats dt")) == ["3 tips", "To collect", "To pay out"]
    expect tab.texts(css(".stats dd")) == ["€36.00", "€12.00", "€12.00"]
    expect column(tab, "Balances", 1) == ["Ana", "Bo", "Cy", "Sam"]
    expect column(tab, "Balances", 2) == ["€0.00", "€10.00", "€20.00", "€6.00"]
    expect column(tab, "Balances", 3) == ["€11.33", "€10.67", "€14.00", "€0.00"]
    expect column(tab, "Balances", 4)
      == ["Receives €11.33", "Receives €0.67", "Hands in €6.00", "Hands in €6.00"]
    expect tab.texts(css("#counted .outcome b")) == ["€6.00", "€20.00", "€10.00"]
    expect tab.texts(css("#carried-over .what b")) == ["Room 104"]

    tab.click("Cy")
    expect tab.texts(css(".verdict")) == ["Cy is to hand in €6.00"]
    expect team.ana.client.send(Server.sheet.week_of(none)) fails e and e.kind is :forbidden
  })
}

test "the sheet points out what looks wrong, and links to where it can be put right" {
  play(() => {
    team = first_week()
    expect team.sam.client.send(Server.sheet.week_of(none)).doubts.is_empty()

    team.sam.enters_stay("103", 1, 2)
    team.ana.finds(1.00, "103", 2)
    team.sam.client.send(team.cy.tick("102", 4, is_done: false))
    team.ana.cleans("101", [7])
    team.ana.finds(10.00, "101", 7)
    team.bo.finds(2.00, "104", 7)
    tab = team.sam.client.open_tab("/settle")
    expect tab.texts(css(".doubts :is(b, b + small)")).chunks(2).map(row => row.join(": ")) == [
      "Room 102, Thu, Mar 4: Nobody has recorded the checkout cleaning.",
      "Room 101, Sun, Mar 7: The same tip may have been recorded twice.",
      "Room 101, Sun, Mar 7: More than one person recorded this cleaning.",
      "Room 103, Tue, Mar 2: A tip was found, but its stay has no cleanings.",
      "Room 104, Sun, Mar 7: A tip was found, but no stay covers that day.",
    ]

    tab.click(css(".doubts li:nth-child(4) a:first-child"))
    expect tab.is_visible("Ana's rooms") and tab.is_visible("€1.00 in room 103")
  })
}

test "someone who ticks a room to look at its tip, and takes that back, is pointed out" {
  play(() => {
    Team { sam, ana, bo, cy } = first_week()
    sam.enters_stay("103", 2, 3)
    sam.enters_stay("103", 1, 2)
    ana.cleans("103", [2])
    ana.finds(2.00, "103", 2)
    for (worker, room) in [(ana, "102"), (bo, "102"), (cy, "102"), (bo, "103")] {
      worker.cleans(room, [3])
      worker.client.send(worker.tick(room, 3, is_done: false))
    }

    // Cy ticks 102 again, and only the earlier stay in 103 had a tip when Bo's was taken back.
    cy.cleans("102", [3])
    cy.cleans("103", [3])
    cy.finds(1.00, "103", 3)
    tab = sam.client.open_tab("/settle")
    expect tab.texts(css(".doubts a:first-child")).sorted() == ["Ana's day", "Bo's day"]
    expect tab.texts(css(".doubts small")).all(text => text.starts_with("A tick was taken back"))
  })
}

test "a tick that's taken back while the week is being closed is still pointed out" {
  play(() => {
    Team { sam, ana, .. } = first_week()
    wait(24h)
    tab = sam.client.open_tab("/settle?week=2027-03-01")
    tab.click("Close the week")
    ana.cleans("102", [3])
    ana.client.send(ana.tick("102", 3, is_done: false))
    tab.click("Close it")
    expect tab.is_visible("This week is closed, so its shares are final.")
    expect tab.texts(css(".doubts a:first-child")) == ["Ana's day"]
  })
}

// ## Late ticks and take-backs

test "someone who ticks past days to fish for a tip is pointed out, even after the closing" {
  play(() => {
    Team { sam, bo, cy, .. } = three_checkouts()
    wait(24h)
    for room in ["101", "102", "103"] { cy.cleans(room, [2, 3, 4]) }
    for room in ["102", "103"] {
      for day in 2..=4 { cy.client.send(cy.tick(room, day, is_done: false)) }
    }

    for is_closed in [false, true] {
      if is_closed {
        wait(48h)
        sam.client.send(closing_call(sam, 1))
      }

      office = sam.client.open_tab("/settle?week=2027-03-01")
      expect column(office, "Balances", 3) == ["€36.00", "€54.00"]
      expect rows(office, "Late ticks")
        == ["Cy | 101 | Tue, Mar 2", "Cy | 101 | Wed, Mar 3", "Cy | 101 | Thu, Mar 4"]
      expect office.texts(css(".take-backs li")) == ["Cy took back 6 ticks late."]
      office.close()

      for address in ["/tips?week=2027-03-01", "/day?day=2027-03-03"] {
        phone = bo.client.open_tab(address)
        if address.starts_with("/tips") { phone.click(css("#counted summary")) }
        words = phone.screen().lower_ascii()
        expect words.contains("cy")
          and not ["late", "took", "taken"].any(word => words.contains(word))
        phone.close()
      }
    }
  })
}

test "a tick or a take-back is late from midnight in the hotel's time zone" {
  play(() => {
    Team { sam, cy, .. } = three_checkouts()

    // It's just after 09:00 UTC, and midnight is at 15:00 in Tokyo, or 05:00 in New York.
    (time_zone, to_midnight) = each(("Asia/Tokyo", 6h), ("America/New_York", 20h))
    _ = signed_in("admin").send(changing_hotel(time_zone: time_zone))
    wait(to_midnight - 1m)
    for room in ["101", "102", "103"] { cy.cleans(room, [5]) }
    cy.client.send(cy.tick("102", 5, is_done: false))

    wait(2m)
    cy.client.send(cy.tick("103", 5, is_done: false))
    sam.cleans("101", [5])
    kill()
    start([])
    office = sam.client.open_tab("/settle")
    expect office.texts(css(".take-backs li")) == ["Cy took back 1 tick late."]
    expect rows(office, "Late ticks") == ["Sam | 101 | Fri, Mar 5"]
  })
}

test "a late take-back counts in its tick's week, until the tick is put back" {
  play(() => {
    Team { sam, cy, .. } = three_checkouts()
    wait(24h * 4)

    // Room 104 has no stay. Sam takes back one of these, and so that one isn't Cy's doing.
    cy.cleans("104", [5, 6, 7, 8])
    for day in [6, 7, 8] { cy.client.send(cy.tick("104", day, is_done: false)) }
    sam.client.send(cy.tick("104", 5, is_done: false))
    expect take_backs(sam, 1) == [2] and take_backs(sam, 8) == [1]

    cy.cleans("104", [7])
    sam.client.send(cy.tick("104", 7, is_done: false))
    expect take_backs(sam, 1) == [1]
    office = sam.client.open_tab("/settle?week=2027-03-01")
    expect office.is_visible("First see 1 thing worth a look, below.")
  })
}

test "a late take-back from a stay with a tip is pointed out both ways, until it's put back" {
  set_time_limit(2m)
  play(() => {
    Team { sam, ana, bo, .. } = team_on(2)
    sam.enters_stay("101", 1, 4)
    ana.cleans("101", [2])
    wait(48h)
    bo.cleans("101", [4])
    bo.finds(30.00, "101", 4)
    ana.client.send(ana.tick("101", 2, is_done: false))
    office = sam.client.open_tab("/settle")
    expect office.texts(css(".doubts :is(b, b + small)"))
      == ["Room 101, Tue, Mar 2", "A tick was taken back after the stay's tip was found."]
    expect office.texts(css(".take-backs li")) == ["Ana took back 1 tick late."]
    expect column(office, "Balances", 1) == ["Bo"] and column(office, "Balances", 4) == ["Even"]

    sam.client.send(ana.tick("101", 2))
    office.reload()
    expect not office.is_visible("Worth a look") and column(office, "Balances", 1) == ["Ana", "Bo"]
    expect column(office, "Balances", 4) == ["Receives €10.00", "Hands in €10.00"]
  })
}

fn take_backs(supervisor: Worker, day: Int) -> List<Int> {
  supervisor.client.send(Server.sheet.week_of(march(day))).late_take_backs.map(it => it.count)
}

// ## Removed tips

fn removed_in(supervisor: Worker, day: Int) -> List<Text> {
  office = supervisor.client.open_tab("/settle?week={march(day)}")
  listed = rows(office, "Removed tips")
  office.close()
  listed
}

test "a tip that its finder removes is listed, even after the closing, and counts for nobody" {
  set_time_limit(2m)
  play(() => {
    Team { sam, bo, .. } = three_checkouts()
    wait(24h)
    bo.client.send(Server.tips.remove(found_by(bo, 5)[0].id))
    bo.finds(9.00, "101", 5)
    bo.finds(5.00, "103", 6)  // It has no stay, so it waits.
    expect removed_in(sam, 1) == ["Bo | 101 | Fri, Mar 5 | €90.00"]

    wait(48h)
    sam.client.send(closing_call(sam, 1))
    wait(24h)
    bo.client.send(Server.tips.remove(found_by(bo, 6)[0].id))
    expect removed_in(sam, 1) == ["Bo | 101 | Fri, Mar 5 | €90.00"]
    expect removed_in(sam, 8) == ["Bo | 103 | Sat, Mar 6 | €5.00"]

    own = bo.client.send(Server.statement.of(march(1), none))
    expect (own.found, own.earned) == (9.00, 9.00)
    lines = sam.client.send(Server.sheet.week_of(march(1))).totals.lines
    expect lines.map(line => (line.found, line.earned)) == [(9.00, 9.00)]
  })
}

test "a removed tip is listed in the week that it was counting in, and keeps its currency" {
  play(() => {
    Team { sam, ana, .. } = team_on(6)
    sam.enters_stay("101", 5, 9)
    ana.cleans("101", [6])
    ana.finds(4.00, "101", 6)
    ana.client.send(Server.tips.remove(found_by(ana, 6)[0].id))

    _ = signed_in("admin").send(changing_hotel(currency: :gbp))
    expect removed_in(sam, 1).is_empty()
      and removed_in(sam, 8) == ["Ana | 101 | Sat, Mar 6 | €4.00"]
  })
}

test "a waiting tip isn't listed in a closed week, even if the hotel's clock goes back into it" {
  play(() => {
    Team { sam, ana, .. } = team_on(8)
    ana.finds(4.00, "101", 6)
    sam.client.send(closing_call(sam, 1))

    // It's just after 09:00 UTC on Monday, which is still Sunday there.
    _ = signed_in("admin").send(changing_hotel(time_zone: "Pacific/Honolulu"))

    ana.client.send(Server.tips.remove(found_by(ana, 6)[0].id))
    expect [1, 8].map(day => sam.client.send(Server.sheet.week_of(march(day))).removed_tips.size)
      == [0, 1]
  })
}

test "the removed tips are a plain table, on a laptop and on a phone" {
  play(() => {
    Team { sam, bo, .. } = three_checkouts()
    bo.finds(9_999.99, "102", 5)
    bo.client.send(Server.tips.remove(found_by(bo, 5)[1].id))
    office = sam.client.open_tab("/settle")
    for width in [1280, 1440, 360] {
      office.resize(width, 800)
      cells = office.bounding_boxes(css("#removed-tips tbody tr > *"))
      expect cells.size == 4 and cells.all(cell => cell.y == cells[0].y)
      expect cells[3].x + cells[3].width < F64(width)
      expect not office.is_visible(css("#removed-tips select"))
    }
  })
}

// ## Tips that are recorded twice

test "a tip that's recorded again after its week is closed is pointed out, and still counts" {
  play(() => {
    Team { sam, bo, .. } = closed_with_one_tip()
    wait(24h)
    bo.finds(20.00, "101", 4)
    bo.finds(30.00, "101", 3)
    expect sam.client.send(Server.sheet.week_of(march(8))).doubts.is_empty()

    bo.finds(30.00, "101", 4)
    office = sam.client.open_tab("/settle?week=2027-03-08")
    expect office.texts(css(".doubts :is(b, b + small)"))
      == ["Room 101, Thu, Mar 4", "The same tip may have been recorded twice."]
    expect column(office, "Balances", 2) == ["€0.00", "€80.00"]
    expect sam.client.send(Server.sheet.week_of(march(1))).doubts.is_empty()
  })
}

// ## A flood

test "however much one cleaner gives the sheet to point out, it's drawn a page at a time" {
  set_time_limit(2m)
  play(() => {
    Team { sam, cy, .. } = team_on(28)
    for room in ["101", "102", "103", "104"] {
      sam.enters_stay(room, 1, 28)
      cy.finds(1.00, room, 28)
      for day in 2..=28 {
        cy.cleans(room, [day])
        if day > 13 { cy.client.send(cy.tick(room, day, is_done: false)) }
      }
    }

    for _ in 0..30 { cy.finds(2.00, "101", 27) }
    for tip in found_by(cy, 27) { cy.client.send(Server.tips.remove(tip.id)) }

    // There are 64 doubts, which are 15 ticks and the checkout in each room.
    office = sam.client.open_tab("/settle")
    listed = [css(".doubts li"), css("#late-ticks tbody tr"), css("#removed-tips tbody tr")]
    expect listed.map(row => office.count(row)) == [25, 25, 25]
    for _ in 0..2 { office.click(css("#doubt-pages button:last-child")) }
    expect office.count(listed[0]) == 14
    expect office.texts(css(".doubts b")).last() == "Room 104, Sun, Mar 28"
  })
}
