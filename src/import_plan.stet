// What the lines of the front desk's list would do to the saved stays. Each line is judged against
// the whole list and the stays as they were, and never against what another line has done.
import time
import unicode
import ../share/list_picks { Line }
import ../share/room_names
import ./sharing { Stay }
import ./spelling
import ./state { State }
import ./stays { max_nights }

pub type Reason =
  | unknown_room
  | unreadable_arrival
  | unreadable_departure
  | wrong_length
  | clashes
  | replaces_settled
  | removes_settled

pub data Skipped { number: Int, reason: Reason }

// A stay that's both cancelled and in a new one's way is only among the removed.
pub data Plan {
  added: List<Stay>,
  replaced: List<Stay>,
  removed: List<Stay>,
  unchanged: Int,
  skipped: List<Skipped>,
}

pub fn Plan.new(db: State, lines: [Line]) -> Plan {
  rooms = Map.of(db.rooms.all().keys(), name => (spelling.key_of(name), name))
  readings = lines.map(line => Reading(db, rooms, line))
  listed = Set.of(readings.filter_map(reading => reading.as_stay()))
  clashes = clashing(listed)

  var added = Set<Stay>(), in_the_way = Set<Stay>(), removed = Set<Stay>()
  var unchanged = Set<Stay>(), skipped = List<Skipped>()
  for at, reading in readings {
    match Effect(db, reading, listed, clashes) {
      :adds(stay, others) => {
        _ = added.add(stay)
        for other in others { _ = in_the_way.add(other) }
      }
      :removes(stay) => _ = removed.add(stay)
      :keeps(stay) => _ = unchanged.add(stay)
      :skips(reason) => skipped.push(Skipped { number: lines[at].number, reason })
      :nothing => {}
    }
  }

  Plan {
    added: in_order(added),
    replaced: in_order(in_the_way).filter(stay => not removed.has(stay)),
    removed: in_order(removed),
    unchanged: unchanged.size,
    skipped,
  }
}

// Each new stay's id is `id_prefix` and a number.
pub fn Plan.carry_out(self, edit db: State, id_prefix: Str) {
  for stay in @replaced + @removed {
    for id in db.ids_of_stays_on(stay.room, stay.check_out) { db.stays.remove(id) }
  }

  for at, stay in @added { db.stays.insert("{id_prefix}-{at}", stay) }
}

fn in_order(stays: Set<Stay>) -> List<Stay> {
  stays.keys().sorted_by(stay => (room_names.sort_key(stay.room), stay.check_in))
}

// ## One line by itself

type Reading = stay(Stay) | cancellation(Stay) | unusable(Reason)

// `rooms` has each room's name under the key of its spelling.
fn Reading.new(db: State, rooms: Map<Text, Text>, line: Line) -> Reading {
  // An early release let two rooms read alike, so an exact name comes first.
  name = unicode.upper(line.room)
  room = (if db.rooms.has(name) { some(name) } else { rooms.get(spelling.key_of(name)) })
    else return :unusable(:unknown_room)

  check_in = line.arrival else return :unusable(:unreadable_arrival)
  check_out = line.departure else return :unusable(:unreadable_departure)
  if check_out <= check_in or time.days_between(check_in, check_out) > max_nights {
    return :unusable(:wrong_length)
  }

  stay = Stay { room, check_in, check_out }
  if line.is_cancelled { :cancellation(stay) } else { :stay(stay) }
}

fn Reading.as_stay(self) -> Stay? {
  if self is :stay(stay) { stay } else { none }
}

// ## One line among the others

type Effect =
  | adds(Stay, in_the_way: List<Stay>)
  | removes(Stay)
  | keeps(Stay)
  | skips(Reason)
  | nothing

fn Effect.new(db: State, reading: Reading, listed: Set<Stay>, clashes: Set<Stay>) -> Effect {
  match reading {
    :unusable(reason) => :skips(reason)
    :cancellation(stay) => {
      if listed.has(stay) or db.stay_on(stay.room, stay.check_out) != stay { return :nothing }
      if db.has_settled_tip(stay) { :skips(:removes_settled) } else { :removes(stay) }
    }
    :stay(stay) => {
      if clashes.has(stay) { return :skips(:clashes) }
      if db.stay_on(stay.room, stay.check_out) == stay { return :keeps(stay) }
      others = db.stays_overlapping(stay).values()
      if others.any(other => db.has_settled_tip(other)) { return :skips(:replaces_settled) }
      :adds(stay, others)
    }
  }
}

// Returns those of these stays that share a night with another of them.
fn clashing(stays: Set<Stay>) -> Set<Stay> {
  // Whoever arrives while a room is taken clashes with the guest who leaves it last.
  var found = Set<Stay>(), last_to_leave = Map<Text, Stay>()
  for stay in stays.keys().sorted_by(stay => stay.check_in) {
    if last_to_leave.get(stay.room) is some(earlier) and stay.check_in < earlier.check_out {
      _ = found.add(earlier)
      _ = found.add(stay)
      if stay.check_out <= earlier.check_out { continue }
    }

    last_to_leave[stay.room] = stay
  }

  found
}
