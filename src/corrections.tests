import test_tabs { css }
import server/scenarios { wait }
import ./main { play }
import ./statement
import ./tips
import ./scenes/days { march }
import ./scenes/stories { first_week }
import ./scenes/team { Team, found_by }

with scenarios

test "a cleaner is told of each change that a supervisor makes to their records" with test_tabs {
  play(() => {
    Team { sam, cy, .. } = first_week()
    sam.client.send(cy.tick("101", 5))  // It's ticked already, so this changes nothing.
    sam.client.send(cy.tick("102", 3, is_done: false))
    sam.client.send(cy.tick("103", 3))
    sam.client.send(Server.tips.remove(found_by(cy, 5)[0].id))
    sam.client.send(Server.tips.add(cy.id, march(5), "101", 2.00))
    expect cy.client.open_tab("/tips").texts(css(".corrections li")) == [
      "Sam recorded €2.00 found in room 101 on Fri, Mar 5.",
      "Sam removed €20.00 found in room 101 on Fri, Mar 5.",
      "Sam recorded a cleaning of room 103 on Wed, Mar 3.",
      "Sam removed a cleaning of room 102 on Wed, Mar 3.",
    ]
  })
}

test "a late change is listed in its own week and the one it was made in, for that person alone" {
  play(() => {
    Team { sam, ana, cy, .. } = first_week()
    wait(24h * 8)
    sam.client.send(cy.tick("102", 3, is_done: false))
    listed =
      [1, 8, 15].map(day => cy.client.send(Server.statement.of(march(day), none)).corrections.size)
    expect listed == [1, 0, 1]
    expect ana.client.send(Server.statement.of(march(1), none)).corrections.is_empty()
  })
}
