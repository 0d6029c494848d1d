import ./scenes/days { march }

fn monday_to_friday() -> Stay {
  Stay { room: "101", check_in: march(1), check_out: march(5) }
}

fn by(cleaner: Str, day: Int, room: Str = "101") -> Cleaning {
  Cleaning { room, day: march(day), cleaner }
}

fn shared(tip: TipAmount, cleanings: [Cleaning]) -> Text {
  shares = share_out(tip, monday_to_friday(), cleanings) else return "nobody"
  shares.map(share => Text("{share.cleaner} {share.amount}")).join(", ")
}

test "the checkout cleaning counts double" {
  week = [by("ana", 2), by("ana", 3), by("bo", 4), by("cy", 5)]
  expect shared(20.00, week) == "cy 8.00, bo 4.00, ana 8.00"
}

test "the day of arrival, a later day and another room don't count" {
  others = [by("bo", 1), by("cy", 6), by("di", 3, room: "102")]
  expect shared(5.00, others) == "nobody"
  expect shared(5.00, others.list() + [by("ana", 3)]) == "ana 5.00"
  expect shared(5.00, []) == "nobody"
}

test "a pair who clean a room together each count in full" {
  expect shared(10.00, [by("ana", 5), by("bo", 5), by("cy", 2)]) == "ana 4.00, bo 4.00, cy 2.00"
}

test "a spare cent goes to whoever lost most by rounding, and then to whoever cleaned last" {
  expect shared(10.00, [by("ana", 2), by("bo", 5)]) == "bo 6.67, ana 3.33"
  expect shared(5.00, [by("ana", 2), by("bo", 5)]) == "bo 3.33, ana 1.67"
  expect shared(10.00, [by("bo", 3), by("cy", 4), by("ana", 2)]) == "cy 3.34, bo 3.33, ana 3.33"
  expect shared(0.01, [by("ana", 2), by("bo", 3)]) == "bo 0.01, ana 0.00"
}

test "of those who tie and last cleaned on one day, the lowest id gets the spare cent" {
  pair = each([by("ana", 5), by("bo", 5)], [by("bo", 5), by("ana", 5)])
  expect shared(5.01, pair) == "ana 2.51, bo 2.50"

  // A cleaning that doesn't count for the stay doesn't break a tie either.
  expect shared(5.01, pair.list() + [by("bo", 6), by("bo", 5, room: "102")]) == "ana 2.51, bo 2.50"
}
