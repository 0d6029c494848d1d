import ../share/list_picks { lines_of }
import ./state { Room }

test "of two rooms that an early release let read alike, a line goes to the one that it names" {
  var db = State {}
  for name in ["OLD MILL", "OLD  MILL"] { db.rooms.put(name, Room {}) }
  name = each("Old Mill", "Old  Mill")
  plan = Plan(db, lines_of("Room,Arrival,Departure\n{name},2027-03-01,2027-03-02"))
  expect plan.added.map(stay => stay.room) == [unicode.upper(name)]
}
