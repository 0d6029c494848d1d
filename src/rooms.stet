// The hotel's rooms, which supervisors keep and everyone may see.
import calls
import server/backend { Staff, User }
import ../share/room_names
import ./spelling
import ./state { Room, State }

pub type RoomList = Text where it.size <= 1_000, "Add fewer rooms at a time."

pub fn in_order(db: State) -> List<Text> {
  db.rooms.all().keys().sorted_by(name => room_names.sort_key(name))
}

export query list(_: User, db: State) -> List<Text> { in_order(db) }

// Rooms that are there already are left as they are.
export mutation add(_: Staff, edit db: State, names: RoomList) {
  parsed = room_names.parse_list(names) else fail calls.invalid(
    "Write rooms like 101-112, 201, Loft. A name can have 12 characters, and a range 200 rooms.",
    field: "names",
  )

  var known = Set.of(db.rooms.all().keys().map(name => spelling.key_of(name)))
  for name in parsed {
    if known.add(spelling.key_of(name)) { db.rooms.put(name, Room {}) }
  }
}

export mutation remove(_: Staff, edit db: State, room: Text) {
  if is_in_use(db, room) {
    fail calls.invalid("Room {room} can't be removed, since things have been recorded for it.")
  }

  db.rooms.remove(room)
}

fn is_in_use(db: State, room: Str) -> Bool {
  db.stays.all_by(it => it.checkout).under(room).count() > 0
    or db.cleanings.count_under(room) > 0
    or db.tips.all_by(it => it.place).under(room).count() > 0
}

pub fn check_exists(db: State, room: Str) {
  if not db.rooms.has(room) { fail calls.invalid("There's no room {room}.", field: "room") }
}
