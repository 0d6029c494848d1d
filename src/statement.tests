import calls { Edit }
import test_tabs { css }
import server/scenarios { becomes_true, wait }
import ./main { play }
import ./sheet
import ./stays
import ./tips
import ./scenes/chart { stays_shown }
import ./scenes/days { in_march, march }
import ./scenes/stories { first_week }
import ./scenes/team { Team, Worker, found_by, team_on }

with scenarios

test "each cleaner is told what to hand in or receive" with test_tabs {
  play(() => {
    team = first_week()
    for (worker, verdict, earned, found) in [
      (team.ana, "You receive €11.33", "€11.33", "€0.00"),
      (team.bo, "You receive €0.67", "€10.67", "€10.00"),
      (team.cy, "You hand in €6.00", "€14.00", "€20.00"),
      (team.sam, "You hand in €6.00", "€0.00", "€6.00"),
    ] {
      tab = worker.client.open_tab("/tips")
      expect tab.texts(css(".verdict")) == [verdict]
      expect tab.texts(css(".envelope dd")) == [earned, found]

      tab.click("Next week")
      expect tab.texts(css(".verdict")) == ["Nothing to hand in or receive"]
      expect tab.is_visible("No tips from this week's checkouts.")
    }
  })
}

test "a tip opens to show who cleaned on each day, and each one's share" with test_tabs {
  play(() => {
    tab = first_week().ana.client.open_tab("/tips")
    expect tab.texts(css("#counted .what > *")) == [
      "Room 101 · Fri, Mar 5",
      "€20.00 found by Cy",
      "Room 101 · Sun, Mar 7",
      "€10.00 found by Bo",
    ]
    expect tab.texts(css("#counted .outcome b")) == ["€8.00", "€3.33"]

    tab.click(css("details:first-child summary"))
    expect tab.texts(css("[open] .stay-days small")) == ["Tue 2", "Wed 3", "Thu 4", "Fri 5 ×2"]
    expect tab.texts(css("[open] .stay-days span")) == ["Ana", "Ana", "Bo", "Cy"]
    expect tab.texts(css("[open] .shares li > *")).chunks(3).map(line => line.join(" "))
      == ["Cy 2 of 5 points €8.00", "Bo 1 of 5 points €4.00", "Ana 2 of 5 points €8.00"]
  })
}

test "each tip shows its own stay, which is sent once however many tips it has" with test_tabs {
  play(() => {
    Team { sam, ana, bo, .. } = first_week()
    bo.finds(1.00, "101", 6)

    // Ana has no part in the tip from room 102, whoever asks for her statement.
    for viewer in [copy ana, sam] {
      stays = viewer.client.send(Server.statement.of(none, ana.id)).stays
      expect stays.map(card => card.stay) == [in_march("101", 1, 5), in_march("101", 5, 7)]
    }

    tab = ana.client.open_tab("/tips")
    for row in [2, 3] { tab.click(css("details:nth-child({row}) summary")) }
    expect tab.texts(css("[open] .stay-days span")) == ["Ana", "Bo", "Ana", "Bo"]
  })
}

fn amounts_seen(viewer: Worker, person: Worker) -> Text {
  shown = viewer.client.send(Server.statement.of(none, person.id))
  (shown.tips + shown.carried_over).map(tip => Text("{tip.amount}")).join(" ")
}

test "a statement has only the tips that its person found or shares in" {
  play(() => {
    team = first_week()
    team.bo.finds(1.00, "104", 7)
    for (worker, amounts) in [
      (team.ana, "20.00 10.00"),
      (team.bo, "20.00 10.00 1.00"),
      (team.cy, "6.00 20.00"),
      (team.sam, "6.00"),
    ] {
      expect amounts_seen(worker, worker) == amounts and amounts_seen(team.sam, worker) == amounts
    }

    expect amounts_seen(team.ana, team.cy) fails e and e.kind is :forbidden

    // Ana shares in Cy's tip, but that doesn't let her remove it.
    removing = Server.tips.remove(found_by(team.cy, 5)[0].id)
    expect team.ana.client.send(removing) fails e and e.kind is :forbidden
  })
}

test "a tip waits for its stay and for a cleaning, and is then shared" with test_tabs {
  play(() => {
    team = team_on(4)
    team.ana.finds(9.00, "101", 4)
    tab = team.ana.client.open_tab("/tips")
    expect tab.texts(css("#carried-over .outcome")) == ["No stay yet"] and team.ana.due() == 0.00

    team.sam.enters_stay("101", 2, 4)
    expect becomes_true(10s, () => tab.texts(css("#carried-over .outcome")) == ["No cleanings"])

    team.bo.cleans("101", [3])
    expect becomes_true(10s, () => tab.texts(css("#counted .outcome")) == ["No share"])
    expect tab.texts(css(".verdict")) == ["You hand in €9.00"] and team.bo.due() == 9.00
    expect not tab.is_visible("Not counted yet")
  })
}

test "a tip that's left mid-stay is shared over the whole stay, in the week of checkout" {
  play(() => {
    team = team_on(9)
    team.sam.enters_stay("101", 5, 9)
    team.ana.cleans("101", [6])
    team.ana.finds(12.00, "101", 6)
    team.bo.cleans("101", [9])
    expect team.ana.due(1) == 0.00 and team.ana.due(8) == -8.00 and team.bo.due(8) == 8.00
    expect team.bo.client.send(Server.statement.of(march(1), none)).carried_over.size == 1
  })
}

test "shares follow a correction to a stay's dates" {
  play(() => {
    team = first_week()
    stay = copy stays_shown(team.sam.client)[2]
    _ = team.sam.client.send(
      Server.stays.update(stay.id, Edit.of(stay.details, in_march("102", 1, 4)))
    )

    // Ana's cleaning on the 2nd is now one of the stay's four points.
    expect team.ana.due() == 12.83 and team.cy.due() == -7.50
  })
}

test "a week's list has nothing from the week before, and no reminder of one that's still running" {
  play(() => {
    Team { sam, ana, bo, .. } = first_week()
    wait(48h)
    sam.enters_stay("103", 7, 9)
    ana.cleans("103", [9])
    bo.finds(4.00, "103", 9)
    this_week = ana.client.send(Server.statement.of(march(9), none))
    expect this_week.tips.size == 1 and this_week.carried_over.is_empty()
    expect this_week.other_weeks == [Reminder { week: march(1), left: 11.33, is_closed: false }]
    expect ana.client.send(Server.statement.of(march(1), none)).other_weeks.is_empty()
  })
}

test "a tip that's waiting for its guest to leave says which week it will count in" with test_tabs {
  play(() => {
    Team { sam, ana, .. } = first_week()
    sam.enters_stay("103", 5, 9)
    ana.cleans("103", [6])
    ana.finds(4.00, "103", 6)
    tab = ana.client.open_tab("/tips")
    tab.click(css("#counted details:first-child summary"))
    tab.click(css("#carried-over summary"))
    expect tab.texts(css("[open] .working > p")) == ["It counts in the week of Mar 8."]

    // Its checkout hasn't come, so nobody has missed that cleaning.
    expect sam.client.send(Server.sheet.week_of(none)).doubts.is_empty()
  })
}

test "of a pair who tie for a spare cent, whoever was invited first gets it" {
  play(() => {
    Team { sam, cy, .. } = team_on(2)
    al = Worker("Al")
    sam.enters_stay("101", 1, 2)
    for worker in each([copy al, copy cy], [copy cy, copy al]) { worker.cleans("101", [2]) }
    sam.finds(5.01, "101", 2)
    expect cy.due() == 2.51 and al.due() == 2.50
  })
}
