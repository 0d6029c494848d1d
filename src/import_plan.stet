// What the lines of the front desk's list would do to the saved stays. Each line is judged against
// the whole list and the stays as they were, and never against what another line has done.
part import_plan_claims

import time
import unicode
import ../share/list_picks { Line }
import ../share/room_names
import ./sharing { Stay }
import ./spelling
import ./state { State }
import ./stays { max_nights }

pub type Reason =
  | extra_cells
  | unknown_room
  | unreadable_arrival
  | unreadable_departure
  | wrong_length
  | clashes
  | replaces_settled
  | removes_settled

pub data Skipped { number: Int, reason: Reason }

// A stay that's both cancelled and in a new one's way is only among the removed.
pub data Plan {
  added: List<Stay>,
  replaced: List<Stay>,
  removed: List<Stay>,
  unchanged: Int,
  skipped: List<Skipped>,
}

pub fn Plan.new(db: State, lines: [Line]) -> Plan {
  claim if db.has_stays_apart() {
    result.follows_the_rules(db, read_all(db.rooms.all().keys(), lines))
  }

  claim if db.has_stays_apart() { result.fits(db) }

  plan_for(db, read_all(db.rooms.all().keys(), lines), lines.map(line => line.number))
}

fn plan_for(db: State, readings: [Reading], numbers: [Int]) -> Plan {
  claim if db.has_stays_apart() { result.follows_the_rules(db, readings) }
  claim result.added.all_distinct(stay => stay)

  listed = stays_among(readings)
  clashes = clashing(listed)

  var added = Set<Stay>(), in_the_way = Set<Stay>(), removed = Set<Stay>()
  var unchanged = Set<Stay>(), skipped = List<Skipped>()
  for at, reading in readings {
    invariant every stay: Stay {
      if db.has_stays_apart() {
        added.has(stay) == (readings[..at].has(:stay(stay)) and is_new(db, readings, stay))
      }
    }

    invariant every stay: Stay {
      if db.has_stays_apart() {
        removed.has(stay)
          == (readings[..at].has(:cancellation(stay)) and is_removed(db, readings, stay))
      }
    }

    invariant every stay: Stay {
      if db.has_stays_apart() {
        in_the_way.has(stay)
          == (db.has_stay(stay) and (any other in added { other.overlaps(stay) }))
      }
    }

    match Effect(db, reading, listed, clashes) {
      :adds(stay, others) => {
        _ = added.add(stay)
        in_the_way.add_all(others)
      }
      :removes(stay) => _ = removed.add(stay)
      :keeps(stay) => _ = unchanged.add(stay)
      :skips(reason) => skipped.push(Skipped { number: numbers[at], reason })
      :nothing => {}
    }
  }

  Plan {
    added: in_order(added),
    replaced: in_order(in_the_way).filter(stay => not removed.has(stay)),
    removed: in_order(removed),
    unchanged: unchanged.size,
    skipped,
  }
}

pub fn Plan.changes_a_stay(self) -> Bool {
  not (@added.is_empty() and @replaced.is_empty() and @removed.is_empty())
}

// Each new stay's id is `id_prefix` and a number.
pub fn Plan.carry_out(self, edit db: State, id_prefix: Str) {
  claim if (old db).has_stays_apart() { @leads(old db, db) }
  claim if (old db).has_stays_apart() and @fits(old db) { db.has_stays_apart() }
  claim identical(db, State { ..old db, stays: db.stays })

  remove_stays(edit db, @replaced + @removed)
  add_stays(edit db, @added, id_prefix)
}

fn remove_stays(edit db: State, stays: [Stay]) {
  claim every id: Text {
    db.stays.row(id)
      == if (old db).stays.row(id) is some(saved) and not stays.has(saved) {
        some(saved)
      } else {
        none
      }
  }

  claim identical(db, State { ..old db, stays: db.stays })

  for stay in stays {
    for id in db.ids_of_stays_on(stay.room, stay.check_out) {
      if db.stays.get(id) == stay { db.stays.remove(id) }
    }
  }
}

fn add_stays(edit db: State, stays: [Stay], id_prefix: Str) {
  claim every stay: Stay {
    db.has_stay(stay) == ((old db).has_stay(stay) or stays.has(stay))
  }

  claim if (old db).has_stays_apart() and have_room(old db, stays) { db.has_stays_apart() }
  claim identical(db, State { ..old db, stays: db.stays })

  for at, stay in stays {
    invariant every other: Stay {
      db.has_stay(other) == ((old db).has_stay(other) or stays[..at].has(other))
    }

    invariant if (old db).has_stays_apart() and have_room(old db, stays) { db.has_stays_apart() }

    db.stays.insert("{id_prefix}-{at}", stay)
  }
}

pub fn in_order(stays: Set<Stay>) -> List<Stay> {
  claim every stay: Stay { result.has(stay) == stays.has(stay) }
  claim result.all_distinct(stay => stay)

  stays.keys().sorted_by(stay => (room_names.sort_key(stay.room), stay.check_in))
}

// ## One line by itself

type Reading = stay(Stay) | cancellation(Stay) | unusable(Reason)

fn read_all(rooms: [Text], lines: [Line]) -> List<Reading> {
  (names, by_spelling) = (Set.of(rooms), Map.of(rooms, name => (spelling.key_of(name), name)))
  lines.map(line => Reading(names, by_spelling, line))
}

fn Reading.new(names: Set<Text>, by_spelling: Map<Text, Text>, line: Line) -> Reading {
  if line.has_extra_cells { return :unusable(:extra_cells) }

  // An early release let two rooms read alike, so an exact name comes first.
  name = unicode.upper(line.room)
  room = (if names.has(name) { some(name) } else { by_spelling.get(spelling.key_of(name)) })
    else return :unusable(:unknown_room)

  check_in = line.arrival else return :unusable(:unreadable_arrival)
  check_out = line.departure else return :unusable(:unreadable_departure)
  if check_out <= check_in or time.days_between(check_in, check_out) > max_nights {
    return :unusable(:wrong_length)
  }

  stay = Stay { room, check_in, check_out }
  if line.is_cancelled { :cancellation(stay) } else { :stay(stay) }
}

fn stays_among(readings: [Reading]) -> Set<Stay> {
  claim every stay: Stay { result.has(stay) == readings.has(:stay(stay)) }

  var listed = Set<Stay>()
  for reading in readings {
    if reading is :stay(stay) { _ = listed.add(stay) }
  }

  listed
}

// ## One line among the others

type Effect =
  | adds(Stay, in_the_way: Set<Stay>)
  | removes(Stay)
  | keeps(Stay)
  | skips(Reason)
  | nothing

fn Effect.new(db: State, reading: Reading, listed: Set<Stay>, clashes: Set<Stay>) -> Effect {
  claim if result is :adds(stay, others) {
    reading == :stay(stay)
      and (every other: Stay {
        if db.has_stays_apart() {
          others.has(other) == (db.has_stay(other) and stay.overlaps(other))
        }
      })
  }

  claim if result is :removes(stay) { reading == :cancellation(stay) }
  claim if db.has_stays_apart() and reading is :stay(stay) {
    (result is :adds(_, _)) == (not clashes.has(stay) and may_add(db, stay))
  }

  claim if db.has_stays_apart() and reading is :cancellation(stay) {
    (result is :removes(_))
      == (not listed.has(stay) and db.has_stay(stay) and not db.has_settled_tip(stay))
  }

  match reading {
    :unusable(reason) => :skips(reason)
    :cancellation(stay) => {
      if listed.has(stay) or db.stay_on(stay.room, stay.check_out) != stay { return :nothing }
      if db.has_settled_tip(stay) { :skips(:removes_settled) } else { :removes(stay) }
    }
    :stay(stay) => {
      if clashes.has(stay) { return :skips(:clashes) }
      if db.stay_on(stay.room, stay.check_out) == stay { return :keeps(stay) }
      others = db.stays_overlapping(stay)
      if others.any(other => db.has_settled_tip(other)) { return :skips(:replaces_settled) }
      :adds(stay, others)
    }
  }
}

// Returns those of these stays that share a night with another of them.
pub fn clashing(stays: Set<Stay>) -> Set<Stay> {
  claim every stay: Stay {
    result.has(stay)
      == (stays.has(stay) and (any other in stays { other != stay and stay.overlaps(other) }))
  }

  // Whoever arrives while a room is taken clashes with the guest who leaves it last.
  var found = Set<Stay>(), last_to_leave = Map<Text, Stay>()
  arrivals = stays.keys().sorted_by(stay => stay.check_in)
  for at, stay in arrivals {
    invariant every room, last in last_to_leave { last.room == room and arrivals[..at].has(last) }
    invariant every done in arrivals[..at] {
      last_to_leave.get(done.room) is some(last) and done.check_out <= last.check_out
    }

    invariant every one in found {
      stays.has(one) and (any other in stays { other != one and one.overlaps(other) })
    }

    invariant every one in arrivals[..at] {
      every other in arrivals[..at] {
        if other != one and one.overlaps(other) { found.has(one) }
      }
    }

    if last_to_leave.get(stay.room) is some(earlier) and stay.check_in < earlier.check_out {
      _ = found.add(earlier)
      _ = found.add(stay)
      if stay.check_out <= earlier.check_out { continue }
    }

    last_to_leave[stay.room] = stay
  }

  found
}
