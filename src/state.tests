// These tests break each rule on purpose. The mutations never do, so nothing else would notice if a
// rule were weakened or removed.

import ./sharing { march }

fn stay_in(room: Str, check_in: Int, check_out: Int) -> Stay {
  Stay { room, check_in: march(check_in), check_out: march(check_out) }
}

fn sample_state() -> State {
  var db = State {}
  db.stays.insert("first", stay_in("101", 1, 3))
  db.cleanings.insert(("101", march(3), "ana"), Tick {})
  db
}

// Returns the name of the rule that stops `user_id` from making this edit, if one does. Sam is a
// supervisor, and everyone else is a cleaner.
fn broken_rule(user_id: Str, make_edit: fn(edit State)) -> Text? {
  before = sample_state()
  role = if user_id == "sam" { Role.supervisor } else { Role.cleaner }
  var after = copy before, tx = saved_state.fake_tx(user_id, march(9).start_of_day(), role.rank())
  make_edit(edit after)
  saved_state.run_rules(before, after, edit tx)
  tx.broken_rule.map(error => Text("{error.text()}"))
}

test "only a supervisor can set someone else's name" {
  expect broken_rule(each("ana", "sam"), db => db.names.put("ana", "Ana")) is none
  expect broken_rule("bo", db => db.names.put("ana", "Ana"))
    == "only a supervisor can set someone else's name"
}

test "only a supervisor keeps the rooms" {
  expect broken_rule("sam", db => db.rooms.put("102", Room {})) is none
  expect broken_rule("ana", db => db.rooms.put("102", Room {}))
    == "only a supervisor keeps the rooms"
}

test "only an admin changes the hotel's details" {
  expect broken_rule(each("ana", "sam"), db => db.hotel.name = "Mine")
    == "only an admin changes the hotel's details"
}

test "only a supervisor keeps the stays" {
  expect broken_rule("sam", db => db.stays.remove("first")) is none
  expect broken_rule("ana", db => db.stays.remove("first")) == "only a supervisor keeps the stays"
}

test "no two stays in a room share a night" {
  expect broken_rule("sam", db => db.stays.put("next", stay_in("101", 3, 5))) is none
  expect broken_rule("sam", db => db.stays.put("next", stay_in("101", 2, 5)))
    == "no two stays in a room share a night"
}

test "a cleaner can't alter another's cleanings" {
  rule = "a cleaner can't alter another's cleanings"
  expect broken_rule(each("ana", "sam"), db => db.cleanings.remove(("101", march(3), "ana")))
    is none
  expect broken_rule("bo", db => db.cleanings.remove(("101", march(3), "ana"))) == rule
  expect broken_rule("bo", db => db.cleanings.put(("102", march(3), "ana"), Tick {})) == rule
}

test "nothing is recorded for a day that hasn't come" {
  rule = "nothing is recorded for a day that hasn't come"
  expect broken_rule("bo", db => db.cleanings.put(("101", march(9), "bo"), Tick {})) is none
  expect broken_rule("bo", db => db.cleanings.put(("101", march(10), "bo"), Tick {})) == rule
}
