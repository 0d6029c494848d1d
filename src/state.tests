// These tests break each rule on purpose. The mutations never do, so nothing else would notice if a
// rule were weakened or removed.

// Returns the name of the rule that stops `user_id` from making this edit, if one does. Sam is a
// supervisor, and everyone else is a cleaner.
fn broken_rule(user_id: Str, make_edit: fn(edit State)) -> Text? {
  before = State {}
  role = if user_id == "sam" { Role.supervisor } else { Role.cleaner }
  var after = copy before, tx = saved_state.fake_tx(user_id, Moment.epoch(), role.rank())
  make_edit(edit after)
  saved_state.run_rules(before, after, edit tx)
  tx.broken_rule.map(error => Text("{error.text()}"))
}

test "only a supervisor can set someone else's name" {
  expect broken_rule(each("ana", "sam"), db => db.names.put("ana", "Ana")) is none
  expect broken_rule("bo", db => db.names.put("ana", "Ana"))
    == "only a supervisor can set someone else's name"
}

test "only a supervisor keeps the rooms" {
  expect broken_rule("sam", db => db.rooms.put("102", Room {})) is none
  expect broken_rule("ana", db => db.rooms.put("102", Room {}))
    == "only a supervisor keeps the rooms"
}

test "only an admin changes the hotel's details" {
  expect broken_rule(each("ana", "sam"), db => db.hotel.name = "Mine")
    == "only an admin changes the hotel's details"
}
