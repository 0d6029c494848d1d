import tasks
import test_tabs { css }
import server/scenarios { anonymous, becomes_true, kill, start, wait }
import ../share/calendar { step }
import ./main { play }
import ./workday
import ./scenes/days { march }
import ./scenes/team { Team, rooms_done, team_on }

with scenarios

test "a cleaner ticks today's rooms and yesterday's, and takes one back" with test_tabs {
  play(() => {
    ana = team_on(3).ana
    tab = ana.client.open_tab("/")
    for room in ["101", "102", "103", "102"] { tab.click("Room {room}") }
    expect tab.texts(css(".door[aria-pressed=true] b")) == ["101", "103"]

    tab.click("Tue, Mar 2: 0 rooms")
    tab.click("Room 104")
    expect tab.is_visible("Tue, Mar 2: 1 room") and tab.is_visible("Wed, Mar 3: 2 rooms")
    expect rooms_done(ana, 3) == ["101", "103"] and rooms_done(ana, 2) == ["104"]

    expect tab.is_disabled("Thu, Mar 4: 0 rooms")
    tab.click("Previous week")
    expect tab.is_visible("Sunday, February 28, 2027")
  })
}

test "each room says whose stay it counts for, and who else has done it" with test_tabs {
  play(() => {
    team = team_on(3)
    team.sam.enters_stay("101", 1, 3)
    team.sam.enters_stay("101", 3, 5)
    team.sam.enters_stay("102", 2, 4)
    team.sam.enters_stay("103", 3, 4)
    tab = team.ana.client.open_tab("/day")
    expect tab.texts(css(".guest")) == ["Checkout ×2", "Staying", "No stay yet", "No stay yet"]

    team.bo.cleans("102", [2, 3])
    expect becomes_true(10s, () => tab.texts(css(".others")) == ["By Bo"])
    tab.click("Room 102")
    expect tab.texts(css(".others")) == ["With Bo"]
  })
}

test "a tick is saved once on a bad signal, and goes back if it can't be saved" with test_tabs {
  play(() => {
    ana = team_on(1).ana
    tab = ana.client.open_tab("/day")
    tab.set_network(each(:lost_request(1), :lost_reply(1), :repeat(5s)))
    tab.click("Room 101")
    wait(45s)
    tab.set_network(:offline)
    tab.click("Room 102")
    expect tab.texts(css(".door[aria-pressed=true] b")) == ["101", "102"]
    wait(1m)
    expect tab.texts(css(".door[aria-pressed=true] b")) == ["101"]
    expect tab.has_text(css("body"), "The server can't be reached")
    expect rooms_done(ana, 1) == ["101"]
  })
}

test "nobody but a supervisor can add or remove another's cleaning" with test_tabs {
  play(() => {
    team = team_on(2)
    team.ana.cleans("101", [2])
    for call in [team.ana.tick("101", 2, is_done: false), team.ana.tick("102", 2)] {
      expect team.bo.client.send(call) fails e and e.kind is :forbidden
      expect anonymous().send(call) fails e and e.kind is :signed_out
    }

    team.bo.client.send(team.bo.tick("101", 2, is_done: false))
    expect rooms_done(team.ana, 2) == ["101"]
    expect team.bo.client.send(Server.workday.of(none, team.ana.id)) fails e
      and e.kind is :forbidden

    tab = team.sam.client.open_tab("/day")
    tab.type("Person", "Ana")
    expect tab.is_visible("Ana's rooms")
    tab.click("Room 101")
    tab.click("Room 102")
    expect rooms_done(team.ana, 2) == ["102"] and rooms_done(team.sam, 2).is_empty()
  })
}

test "a cleaning needs a real room and a day that has come" {
  play(() => {
    ana = team_on(2).ana
    expect ana.cleans("101", [3]) fails e and e.message == "March 3 hasn't come yet."
    expect ana.cleans("999", [2]) fails e and e.message == "There's no room 999."
  })
}

test "a cleaner can tick a day two years back, and only a supervisor an earlier one" {
  play(() => {
    Team { sam, ana, .. } = team_on(1)
    oldest = Cleaning { room: "101", day: step(march(1), -730), cleaner: ana.id }
    ana.client.send(Server.cleanings.set_done(oldest, true))

    older = Cleaning { ..oldest, day: step(march(1), -731) }
    expect ana.client.send(Server.cleanings.set_done(older, true)) fails e
      and e.message == "That's too long ago. Ask a supervisor to record it."
    sam.client.send(Server.cleanings.set_done(older, true))
    ana.client.send(Server.cleanings.set_done(older, false))
  })
}

test "cleaners who tick one room at the same time are all recorded, through a restart" {
  play(() => {
    team = team_on(2)
    cleaners = [team.ana, team.bo, team.cy]
    _ = tasks.map_index(6, i => cleaners[i % 3].cleans("101", [2]))
    kill()
    start([])
    doors = team.sam.client.send(Server.workday.of(none, none)).doors
    expect doors[0].also_done_by.sorted() == ["Ana", "Bo", "Cy"]
    expect team.sam.client.send(Server.rooms.remove("101")) fails e
      and e.message.contains("can't be removed")
  })
}
