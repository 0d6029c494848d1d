import ./state { Room }
import ./scenes/lists { as_sent, line }

test "of two rooms that an early release let read alike, a line goes to the one that it names" {
  var db = State {}
  for name in ["OLD MILL", "OLD  MILL"] { db.rooms.put(name, Room {}) }
  name = each("Old Mill", "Old  Mill")
  plan = Plan(db, as_sent([line(name, 1, 2)]))
  expect plan.added.map(stay => stay.room) == [unicode.upper(name)]
}
