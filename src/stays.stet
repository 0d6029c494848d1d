// The stays that a supervisor enters.
import calls { Edit, Seen }
import fields
import time { Date }
import server/backend { Staff, Tx }
import ../share/calendar { in_words }
import ./rooms
import ./sharing { Stay }
import ./state { State }

pub data StayDetails { room: Text, check_in: Date, check_out: Date }

pub StayDetails is fields.Fields

pub data ShownStay { key id: Text, details: StayDetails, is_settled: Bool }

pub fn StayDetails.new(stay: Stay) -> StayDetails {
  StayDetails { room: stay.room, check_in: stay.check_in, check_out: stay.check_out }
}

pub fn ShownStay.new(db: State, id: Str, stay: Stay) -> ShownStay {
  ShownStay { id, details: StayDetails(stay), is_settled: db.has_settled_tip(stay) }
}

export mutation add(_: Staff, edit db: State, edit tx: Tx, details: StayDetails) {
  id = tx.new_id()
  db.stays.insert(id, checked(db, id, details))
}

export mutation update(
  _: Staff,
  edit db: State,
  id: Text,
  change: Edit<StayDetails>,
) -> StayDetails {
  was = changeable(db, id)
  details = change.over(StayDetails(was))
  db.stays.put(id, checked(db, id, details))
  if details != StayDetails(was) { db.imported_stays.remove(was) }
  details
}

export mutation remove(_: Staff, edit db: State, seen: Seen<ShownStay>) {
  id = seen.value.id
  stay = changeable(db, id)
  seen.check_unchanged(ShownStay(db, id, stay))
  db.stays.remove(id)
  db.imported_stays.remove(stay)
}

fn changeable(db: State, id: Str) -> Stay {
  stay = db.stays.get(id) else fail calls.not_found("That stay has been removed.")
  if lock_on(db, stay) is some(reason) { fail calls.invalid(reason) }
  stay
}

// Returns why not even a supervisor may change this stay or its cleanings, or none if they may.
pub fn lock_on(db: State, stay: Stay) -> Text? {
  if not db.has_settled_tip(stay) { return none }
  "A tip from that stay has been settled. Reopen its week to change it."
}

// A longer one is far more likely to be a slip in the year.
pub const max_nights = 366

// Returns the stay to save under `id`, or says what's wrong with it.
fn checked(db: State, id: Str, details: StayDetails) -> Stay {
  StayDetails { room, check_in, check_out } = details
  rooms.check_exists(db, room)
  if check_out <= check_in {
    fail calls.invalid("Checkout has to be after the day of arrival.", field: "check_out")
  }

  if time.days_between(check_in, check_out) > max_nights {
    fail calls.invalid("That's more than a year. Check the dates.", field: "check_out")
  }

  stay = Stay { room, check_in, check_out }
  if db.stay_in_the_way(id, stay) is some(other) {
    fail calls.invalid(
      "Room {room} already has a guest from {in_words(other.check_in)} to {in_words(other.check_out)}."
    )
  }

  stay
}
