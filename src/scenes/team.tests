// A hotel with a small team, what its people do, and what they're then told.
import calls { Edit, ExportCall, Seen }
import server/scenarios { TestClient, wait }
import ../../share/money { Currency, Money, TipAmount }
import ../../share/roles { Role }
import ../account
import ../cleanings { Cleaning }
import ../closing
import ../hotel { Details }
import ../rooms
import ../sheet
import ../statement
import ../stays
import ../tips
import ../workday { OwnTip }
import ./accounts { joined, signed_in }
import ./days { in_march, march }

pub data Worker { client: TestClient, id: Text }

// Sam is a supervisor, and the rest are cleaners.
pub data Team { sam: Worker, ana: Worker, bo: Worker, cy: Worker }

// Opens a hotel with rooms 101 to 104, and waits for the morning of this day in March. The first is
// a Monday.
pub fn team_on(day: Int) -> Team {
  signed_in("admin").send(Server.rooms.add("101-104"))
  team = Team {
    sam: Worker("Sam", :supervisor),
    ana: Worker("Ana"),
    bo: Worker("Bo"),
    cy: Worker("Cy"),
  }

  wait(24h * (day - 1))
  team
}

pub fn Worker.new(name: Str, role: Role = :cleaner) -> Worker { with_id(joined(name, role)) }

// The one whom the settings add, for a scene that needs a second supervisor.
pub fn the_admin() -> Worker { with_id(signed_in("admin")) }

fn with_id(client: TestClient) -> Worker {
  Worker { id: client.send(Server.account.me()).id, client }
}

// ## What they do

pub fn Worker.enters_stay(self, room: Str, check_in: Int, check_out: Int) {
  @client.send(Server.stays.add(in_march(room, check_in, check_out)))
}

// The call that records one of this worker's cleanings, whoever sends it.
pub fn Worker.tick(self, room: Str, day: Int, is_done: Bool = true) -> ExportCall<()> {
  Server.cleanings.set_done(Cleaning { room, day: march(day), cleaner: @id }, is_done)
}

pub fn Worker.cleans(self, room: Str, days: [Int]) {
  for day in days { @client.send(@tick(room, day)) }
}

pub fn Worker.finds(self, amount: TipAmount, room: Str, day: Int) {
  @client.send(Server.tips.add(@id, march(day), room, amount))
}

// The call that closes the week of this day in March, with the totals as they are now.
pub fn closing_call(supervisor: Worker, day: Int) -> ExportCall<()> {
  Server.closing.close(Seen.of(supervisor.client.send(Server.sheet.week_of(march(day))).totals))
}

// The call that changes these of the hotel's details from what they are now, and leaves the rest.
pub fn changing_hotel(
  name: Text? = none,
  currency: Currency? = none,
  time_zone: Text? = none,
) -> ExportCall<Details> {
  saved = signed_in("admin").send(Server.hotel.details())
  Server.hotel.update(Edit.of(saved, Details {
    name: name else saved.name,
    currency: currency else saved.currency,
    time_zone: time_zone else saved.time_zone,
  }))
}

// ## What they're told

// What this worker is told that they're due for the week of this day in March.
pub fn Worker.due(self, day: Int = 1) -> Money {
  @client.send(Server.statement.of(march(day), none)).due
}

pub fn earned(workers: [Worker], day: Int = 1) -> List<Money> {
  workers.map(worker => worker.client.send(Server.statement.of(march(day), none)).earned)
}

pub fn rooms_done(worker: Worker, day: Int) -> List<Text> {
  doors = worker.client.send(Server.workday.of(march(day), none)).doors
  doors.filter(door => door.is_done).map(door => door.room)
}

pub fn found_by(worker: Worker, day: Int) -> List<OwnTip> {
  worker.client.send(Server.workday.of(march(day), none)).tips
}
