// A hotel with a small team, for the scenes in the other files.
import calls { ExportCall }
import server/scenarios { TestClient, wait }
import ../share/money { TipAmount }
import ./account { signed_in }
import ./cleanings { Cleaning }
import ./people { invited }
import ./rooms
import ./sharing { march }
import ./stays { in_march }
import ./roles
import ./tips

pub data Worker { client: TestClient, id: Text }

// Sam is a supervisor, and the rest are cleaners.
pub data Team { sam: Worker, ana: Worker, bo: Worker, cy: Worker }

// Opens a hotel with rooms 101 to 104, and waits for the morning of this day in March. The first is
// a Monday.
pub fn team_on(day: Int) -> Team {
  signed_in("admin").send(Server.rooms.add("101-104"))
  team = Team {
    sam: Worker("Sam", :supervisor),
    ana: Worker("Ana"),
    bo: Worker("Bo"),
    cy: Worker("Cy"),
  }

  wait(24h * (day - 1))
  team
}

pub fn Worker.new(name: Str, role: roles.Role = :cleaner) -> Worker {
  (client, id) = invited(name, role)
  Worker { client, id }
}

pub fn Worker.enters_stay(self, room: Str, check_in: Int, check_out: Int) {
  @client.send(Server.stays.add(in_march(room, check_in, check_out)))
}

// The call that records one of this worker's cleanings, whoever sends it.
pub fn Worker.tick(self, room: Str, day: Int, is_done: Bool = true) -> ExportCall<()> {
  Server.cleanings.set_done(Cleaning { room, day: march(day), cleaner: @id }, is_done)
}

pub fn Worker.cleans(self, room: Str, days: [Int]) {
  for day in days { @client.send(@tick(room, day)) }
}

pub fn Worker.finds(self, amount: TipAmount, room: Str, day: Int) {
  @client.send(Server.tips.add(@id, march(day), room, amount))
}
