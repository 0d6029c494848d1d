import sim

// The lines of a list whose headings say which column is which.
pub fn lines_of(text: Str) -> Lines {
  list = stay_list.split(text) catch _ { panic("that isn't a list") }
  LastPicks {}.offer(list.headings).lines(list) catch _ { panic("that list needs picks") }
}

fn picks(room: Int?, arrival: Int?, departure: Int?, status: Int? = none) -> Picks {
  Picks { room, arrival, departure, status, order: none }
}

test "a line has the picked cells, and nothing from the others" {
  expect lines_of("Guest,DEPARTURE,room,Arrival\nJo Li,2027-03-04 11:00, loft ,soon") == [
    Line {
      number: 2,
      room: "loft",
      arrival: none,
      departure: Date.of(2027, 3, 4),
      is_cancelled: false,
      has_extra_cells: false,
    },
  ]
}

test "a line with anything beyond the headings sends no cell, and needs no order for its dates" {
  line = each("Li, Jo,101,1/3/2027,4/3/2027", "Jo,101,1/3/2027,4/3/2027,,,x,")
  expect lines_of("Guest,Room,Arrival,Departure\n{line}") == [
    Line {
      number: 2,
      room: "",
      arrival: none,
      departure: none,
      is_cancelled: false,
      has_extra_cells: true,
    },
  ]
}

test "empty cells beyond the headings aren't extra, and nor is one under a blank heading" {
  text = each("Room,Arrival,Departure\n101,,,, ,\"\"", "Room,Arrival,Departure,\n101,,,late")
  expect lines_of(text).map(line => (line.room, line.has_extra_cells)) == [("101", false)]
}

test "just four statuses cancel a line, in any capitals" {
  (status, cancels) = each(
    ("CANCELLED", true),
    ("Canceled", true),
    ("No\u{a0}Show", true),
    (" no-SHOW ", true),
    ("", false),
    ("In house", false),
    ("Not cancelled", false),
    ("noshow", false),
  )

  expect lines_of("Room,Arrival,Departure,Status\n101,,,{status}")[0].is_cancelled == cancels
}

test "a list isn't read until its columns are picked, and its dates' order if they need one" {
  list = stay_list.split("Zimmer;Anreise;Abreise\n102;2027-03-02;13/03/2027")
  expect picks(none, 1, 2).lines(list) fails Unpicked.room
  expect picks(0, none, 2).lines(list) fails Unpicked.arrival
  expect picks(0, 1, none).lines(list) fails Unpicked.departure
  expect picks(0, 1, 2).lines(list) fails Unpicked.order
  expect Picks { ..picks(0, 1, 2), order: :day_first }.lines(list)[0].departure
    == Date.of(2027, 3, 13)
}

test "any picks are offered again for the same headings" (names: List<Text>, order: DateOrder?) {
  headings = names + ["Room", "", "", "Status", "status", "ß".repeat(150)]
  chosen = List.filled_by(4, _ => Sim.below(headings.size))
  last = Picks { ..picks(chosen[0], chosen[1], chosen[2], each(none, some(chosen[3]))), order }
  expect last.to_keep(headings).offer(headings) == last
}

test "a pick follows its heading, and other lists go by the usual names" {
  last = picks(0, 1, 2).to_keep(["Zimmer", "Datum", "Datum"])
  expect last.offer(["Gast", "Datum", "Room", "Datum", "ZIMMER"]) == picks(4, 1, 3)
  expect last.offer(["Status", "Arrival", "Room", "Leaves"]) == picks(2, 1, none, 0)
}
