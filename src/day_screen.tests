// Moving between days and people on a slow signal.
import test_tabs { BrowserTab, css }
import server/scenarios { wait }
import ./cleanings { rooms_done }
import ./main { play }
import ./sharing { march }
import ./statement
import ./team { Team, Worker, team_on }
import ./tips { found_by }
import ./workday

with scenarios, test_tabs

const friday = "Fri, Mar 5: 0 rooms"

fn slow_down(tab: BrowserTab) { tab.set_network(:late_reply(2s), only: "workday/of") }

// A test can't click what's disabled, and nor can a person.
fn try_to_click(tab: BrowserTab, target: Str) {
  if tab.is_enabled(target) { tab.click(target) }
}

fn ticked(tab: BrowserTab) -> List<Text> { tab.texts(css(".door[aria-pressed=true] b")) }

fn has_nothing(worker: Worker) -> Bool {
  days = worker.client.send(Server.workday.of(none, none)).week
  days.all(day => day.rooms_done == 0)
    and found_by(worker, 6).is_empty()
    and worker.client.send(Server.statement.of(none, none)).corrections.is_empty()
}

test "a tap just after picking another day is saved for neither" {
  play(() => {
    Team { sam, ana, cy, .. } = team_on(6)
    sam.enters_stay("103", 1, 6)
    ana.cleans("103", [2])
    cy.cleans("103", [6])
    cy.finds(30.00, "103", 6)
    tab = cy.client.open_tab("/day")
    slow_down(tab)
    tab.click(friday)
    try_to_click(tab, "Room 103")
    wait(5s)
    expect rooms_done(cy, 6) == ["103"] and rooms_done(cy, 5).is_empty()
    expect ana.due() == 10.00 and tab.is_visible("Friday, March 5, 2027")

    tab.set_network(:late_request(2s))
    for room in ["103", "104"] { tab.click("Room {room}") }
    expect ticked(tab) == ["103", "104"] and rooms_done(cy, 5).is_empty()
    wait(10s)
    expect ana.due() == 7.50 and cy.client.send(Server.statement.of(none, none)).earned == 22.50
  })
}

test "nor is a tick or a tip saved just after picking another person or week" {
  play(() => {
    Team { sam, ana, bo, .. } = team_on(6)
    tab = sam.client.open_tab("/day?person={ana.id}")
    tab.type("Room", "103")
    tab.type("Amount (EUR)", "5.00")
    slow_down(tab)
    if each(true, false) { tab.type("Person", "Bo") } else { tab.click("Previous week") }
    for target in ["Room 103", "Record tip"] { try_to_click(tab, target) }
    wait(10s)
    expect has_nothing(ana) and has_nothing(bo) and tab.is_enabled("Room 103")
  })
}

test "if what was picked never loads, there's a way back" {
  play(() => {
    Team { sam, ana, .. } = team_on(6)
    tab = sam.client.open_tab("/day?person={ana.id}")
    tab.set_network(:offline)
    match each(0..3) {
      0 => tab.click(friday)
      1 => tab.click("Previous week")
      else => tab.type("Person", "Bo")
    }

    wait(each(0s, 2m))
    expect tab.is_disabled("Room 103")
    tab.click("Go back")
    tab.click("Room 103")
    expect ticked(tab) == ["103"] and not tab.is_visible("Go back")
    tab.set_network(:ok)
    wait(20s)
    expect rooms_done(ana, 6) == ["103"] and tab.is_visible("Ana's rooms")
    expect tab.is_visible("Saturday, March 6, 2027")
  })
}
