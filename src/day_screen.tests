// Moving between days and people on a slow signal.
import random
import test_tabs { BrowserTab, css }
import time { Date }
import web
import server/scenarios { wait }
import ./main { play }
import ./statement
import ./workday
import ./scenes/days { march }
import ./scenes/team { Team, Worker, found_by, rooms_done, team_on }

with scenarios, test_tabs

const friday = "Fri, Mar 5: 0 rooms"

fn slow_down(tab: BrowserTab) { tab.set_network(:late_reply(2s), only: "workday/of") }

// A test can't click what's disabled, and nor can a person.
fn try_to_click(tab: BrowserTab, target: Str) {
  if tab.is_enabled(target) { tab.click(target) }
}

fn ticked(tab: BrowserTab) -> List<Text> { tab.texts(css(".door[aria-pressed=true] b")) }

fn has_nothing(worker: Worker) -> Bool {
  days = worker.client.send(Server.workday.of(none, none)).week
  days.all(day => day.rooms_done == 0)
    and found_by(worker, 6).is_empty()
    and worker.client.send(Server.statement.of(none, none)).corrections.is_empty()
}

test "a tap just after picking another day is saved for neither" {
  play(() => {
    Team { sam, ana, cy, .. } = team_on(6)
    sam.enters_stay("103", 1, 6)
    ana.cleans("103", [2])
    cy.cleans("103", [6])
    cy.finds(30.00, "103", 6)
    tab = cy.client.open_tab("/day")
    slow_down(tab)
    tab.click(friday)
    try_to_click(tab, "Room 103")
    wait(5s)
    expect rooms_done(cy, 6) == ["103"] and rooms_done(cy, 5).is_empty()
    expect ana.due() == 10.00 and tab.is_visible("Friday, March 5, 2027")

    tab.set_network(:late_request(2s))
    for room in ["103", "104"] { tab.click("Room {room}") }
    expect ticked(tab) == ["103", "104"] and rooms_done(cy, 5).is_empty()
    wait(10s)
    expect ana.due() == 7.50 and cy.client.send(Server.statement.of(none, none)).earned == 22.50
  })
}

test "nor is a tick or a tip saved just after picking another person or week" {
  play(() => {
    Team { sam, ana, bo, .. } = team_on(6)
    tab = sam.client.open_tab("/day?person={ana.id}")
    tab.type("Room", "103")
    tab.type("Amount (EUR)", "5.00")
    slow_down(tab)
    if each(true, false) { tab.type("Person", "Bo") } else { tab.click("Previous week") }
    for target in ["Room 103", "Record tip"] { try_to_click(tab, target) }
    wait(10s)
    expect has_nothing(ana) and has_nothing(bo) and tab.is_enabled("Room 103")
  })
}

test "nor after a link or Back, or a pick that's made while another screen loads" {
  play(() => {
    cy = team_on(6).cy
    tab = cy.client.open_tab("/day?day=2027-03-04")
    slow_down(tab)
    tab.click("My rooms")
    expect tab.is_disabled("Room 103")
    wait(5s)
    tab.click("Room 101")

    slow_down(tab)
    tab.back()
    expect tab.is_disabled("Room 103")
    tab.click("Go back")
    wait(5s)
    expect ticked(tab) == ["101"]

    tab.set_network(:late_reply(2s), only: "statement/of")
    tab.click("My tips")
    tab.click(friday)
    expect tab.is_disabled("Room 103")
    tab.click("Go back")
    wait(5s)
    expect tab.is_enabled("Room 103") and tab.is_visible("Saturday, March 6, 2027")
  })
}

test "nor can a tip be removed meanwhile, and the rooms keep their places on a phone" {
  set_time_limit(2m)
  play(() => {
    cy = team_on(6).cy
    cy.finds(30.00, "103", 6)
    tab = cy.client.open_tab("/day")
    tab.resize(360, 800)
    place = tab.bounding_box("Room 101")
    slow_down(tab)
    tab.click(friday)
    expect tab.is_disabled("Remove €30.00 in room 103") and tab.bounding_box("Room 101") == place
    expect not tab.bounding_box(css(".waiting")).overlaps(place)
  })
}

test "if what was picked never loads, there's a way back" {
  play(() => {
    Team { sam, ana, .. } = team_on(6)
    tab = sam.client.open_tab("/day?person={ana.id}")
    tab.set_network(:offline)
    match each(0..3) {
      0 => tab.click(friday)
      1 => tab.click("Previous week")
      else => tab.type("Person", "Bo")
    }

    wait(each(0s, 2m))
    expect tab.is_disabled("Room 103")
    tab.click("Go back")
    tab.click("Room 103")
    expect ticked(tab) == ["103"] and not tab.is_visible("Go back")
    tab.set_network(:ok)
    wait(20s)
    expect rooms_done(ana, 6) == ["103"] and tab.is_visible("Ana's rooms")
    expect ticked(tab) == ["103"] and tab.is_visible("Saturday, March 6, 2027")
  })
}

test "a screen on which today was picked moves on at midnight, and so do its taps" {
  set_time_limit(2m)
  play(() => {
    cy = team_on(6).cy
    wait(14h + 30m)  // It was just after 09:00.
    tab = cy.client.open_tab("/day")
    tab.click(friday)
    tab.click("Sat, Mar 6: 0 rooms")
    expect tab.is_visible("Saturday, March 6, 2027")
    wait(40m)
    expect tab.is_visible("Sunday, March 7, 2027")
    tab.click("Room 103")
    expect rooms_done(cy, 7) == ["103"] and rooms_done(cy, 6).is_empty()
  })
}

// ## Any picks and taps, at any speed

// The address follows each pick at once, whatever the screen still shows.
fn last_picked(tab: BrowserTab, own_id: Str) -> (Text, Date) {
  query = Map.of(web.query_pairs(tab.address()), pair => pair)
  (query.get("person") else own_id, Date.parse(query.get("day") else "") else march(10))
}

fn pick(tab: BrowserTab, edit rng: random.Rng) {
  tab.set_network(:late_reply(500ms * rng.below(4)), only: "workday/of", optional: true)
  shows_this_week = not tab.is_visible("Back to today")
  match rng.below(7) {
    0 | 1 => try_to_click(tab, css(".days button:nth-child({1 + rng.below(3)})"))
    2 | 3 => tab.type("Person", if rng.below(2) == 0 { "Ana" } else { "Sam" })
    4 => tab.click(if shows_this_week { "Previous week" } else { "Back to today" })
    5 => tab.click(css("nav a", text: "My rooms"))
    else => if tab.is_visible("Go back") { tab.click("Go back") }
  }
}

test "a tick or a tip is saved only for the day and person last picked" {
  set_time_limit(3m)
  seed = each(0..8)
  play(() => {
    Team { sam, ana, .. } = team_on(10)
    tab = sam.client.open_tab("/day")
    var rng = random.new(seed), ticks = Set<(Text, Date)>(), tips = List<(Text, Date)>()
    for _ in 0..40 {
      picked = last_picked(tab, sam.id)
      match rng.below(6) {
        0 | 1 => pick(tab, edit rng)
        2 | 3 => if tab.is_enabled("Room 103") {
          tab.click("Room 103")
          if ticks.has(picked) { _ = ticks.swap_remove(picked) } else { _ = ticks.add(picked) }
        }
        4 => if tab.is_enabled("Record tip") {
          tab.type("Room", "101")
          tab.type("Amount (EUR)", "5")
          tab.press_in("Record tip", "enter")  // The last tip's toast may be over it.
          tips.push(picked)
        }
        else => wait(1s)
      }
    }

    wait(10s)
    expect tab.is_enabled("Room 103")
    for worker in [sam, ana] {
      for day in 1..=10 {
        key = (copy worker.id, march(day))
        expect rooms_done(worker, day).size == Int(ticks.has(key))
        expect found_by(worker, day).size == tips.count(tip => tip == key)
      }
    }
  })
}
