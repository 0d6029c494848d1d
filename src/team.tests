// A hotel with a small team, for the scenes in the other files.
import calls { ExportCall }
import server/scenarios { TestClient, wait }
import ../share/money { Money, TipAmount }
import ./account { signed_in }
import ./cleanings { Cleaning }
import ./people { invited }
import ./rooms
import ./sharing { march }
import ./stays { in_march }
import ./roles
import ./tips
import ./statement

pub data Worker { client: TestClient, id: Text }

// Sam is a supervisor, and the rest are cleaners.
pub data Team { sam: Worker, ana: Worker, bo: Worker, cy: Worker }

// Opens a hotel with rooms 101 to 104, and waits for the morning of this day in March. The first is
// a Monday.
pub fn team_on(day: Int) -> Team {
  signed_in("admin").send(Server.rooms.add("101-104"))
  team = Team {
    sam: Worker("Sam", :supervisor),
    ana: Worker("Ana"),
    bo: Worker("Bo"),
    cy: Worker("Cy"),
  }

  wait(24h * (day - 1))
  team
}

pub fn Worker.new(name: Str, role: roles.Role = :cleaner) -> Worker {
  (client, id) = invited(name, role)
  Worker { client, id }
}

pub fn Worker.enters_stay(self, room: Str, check_in: Int, check_out: Int) {
  @client.send(Server.stays.add(in_march(room, check_in, check_out)))
}

// The call that records one of this worker's cleanings, whoever sends it.
pub fn Worker.tick(self, room: Str, day: Int, is_done: Bool = true) -> ExportCall<()> {
  Server.cleanings.set_done(Cleaning { room, day: march(day), cleaner: @id }, is_done)
}

pub fn Worker.cleans(self, room: Str, days: [Int]) {
  for day in days { @client.send(@tick(room, day)) }
}

pub fn Worker.finds(self, amount: TipAmount, room: Str, day: Int) {
  @client.send(Server.tips.add(@id, march(day), room, amount))
}

// Plays the first week of March up to Sunday. These are its tips, worked out by hand:
//
//   Room  Stay    Cleaned by              Tip              Ana    Bo     Cy
//   101   1 to 5  Ana, Ana, Bo, Cy (×2)   20.00 to Cy      8.00   4.00   8.00
//   101   5 to 7  Ana, Bo (×2)            10.00 to Bo      3.33   6.67
//   102   2 to 4  Cy, Cy (×2)              6.00 to Sam                   6.00
//
// So Ana receives 11.33 and Bo 0.67, while Cy and Sam each hand in 6.00. Ana also cleaned 102
// before its guest came.
pub fn first_week() -> Team {
  team = team_on(7)
  Team { sam, ana, bo, cy } = team
  sam.enters_stay("101", 1, 5)
  sam.enters_stay("101", 5, 7)
  sam.enters_stay("102", 2, 4)
  ana.cleans("101", [2, 3, 6])
  ana.cleans("102", [2])
  bo.cleans("101", [4, 7])
  cy.cleans("101", [5])
  cy.cleans("102", [3, 4])
  cy.finds(20.00, "101", 5)
  bo.finds(10.00, "101", 7)
  sam.finds(6.00, "102", 4)
  team
}

// What this worker is told that they're due for the week of this day in March.
pub fn Worker.due(self, day: Int = 1) -> Money {
  @client.send(Server.statement.of(march(day), none)).due
}

// Rooms 101 to 103 each have a stay from the 1st to the 5th. On the 5th, Bo does all three
// checkouts, and finds 90.00 in room 101.
pub fn three_checkouts() -> Team {
  team = team_on(5)
  for room in ["101", "102", "103"] {
    team.sam.enters_stay(room, 1, 5)
    team.bo.cleans(room, [5])
  }

  team.bo.finds(90.00, "101", 5)
  team
}
