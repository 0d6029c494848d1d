import server/scenarios { wait }
import ../share/list_picks { lines_of }
import ./closing { closed_with_one_tip }
import ./import_plan { Reason }
import ./main { play }
import ./rooms
import ./sharing { march }
import ./stays { in_march, stays_shown }
import ./team { Team, Worker, team_on }

with scenarios

// A line of a list, with days in March.
pub fn line(room: Str, arrival: Int, departure: Int, status: Str = "") -> Text {
  "{room},{march(arrival)},{march(departure)},{status}"
}

pub fn list_of(lines: [Text]) -> Text { "Room,Arrival,Departure,Status\n{lines.join("\n")}" }

pub fn preview_of(supervisor: Worker, lines: [Text]) -> Preview {
  supervisor.client.send(Server.imports.preview(lines_of(list_of(lines))))
}

// How many stays are new, replaced, removed and unchanged, and how many lines are skipped.
fn counts(shown: Preview) -> List<Int> {
  [shown.added.size, shown.replaced.size, shown.removed.size, shown.unchanged, shown.skipped.size]
}

fn reasons(shown: Preview) -> List<(Int, Reason)> {
  shown.skipped.map(skipped => (skipped.number, skipped.reason))
}

fn faulty_lines() -> List<Text> {
  [
    line("999", 1, 3),
    "101,2027-02-30,2027-03-03",
    line("101", 3, 3),
    line("102", 1, 4),
    line("102", 3, 5),
    line("102", 5, 7),
    line("103", 1, 3),
  ]
}

test "each skipped line has its number and its reason, and a preview saves nothing" {
  play(() => {
    sam = team_on(1).sam
    shown = preview_of(sam, faulty_lines())
    expect reasons(shown) == [
      (2, :unknown_room),
      (3, :unreadable_arrival),
      (4, :wrong_length),
      (5, :clashes),
      (6, :clashes),
    ]

    expect shown.added == [in_march("102", 5, 7), in_march("103", 1, 3)]
    expect stays_shown(sam.client).is_empty()
  })
}

test "a room is matched however it reads, and a stay that's listed twice counts once" {
  play(() => {
    sam = team_on(1).sam
    sam.client.send(Server.rooms.add("Loft, Zoë 2, 9, Işık"))
    names: [Str] = [
      "loft",
      "LOFT",
      "zoe\u{308}\u{a0} 2\u{200b}",
      "9",
      "101",
      "ışık\u{200b}",
      "09",
      "",
    ]
    shown = preview_of(sam, names.map(name => line(name, 2, 3)))
    expect shown.added.map(stay => stay.room) == ["9", "101", "IŞIK", "LOFT", "ZOË 2"]
    expect reasons(shown) == [(8, :unknown_room), (9, :unknown_room)]
  })
}

test "a line is 1 to 366 nights, and one that isn't gets in no other's way" {
  play(() => {
    shown = preview_of(team_on(1).sam, [
      "101,2027-03-01,2028-03-01",
      "102,2027-03-01,2028-03-02",
      line("102", 2, 3),
      line("103", 3, 2, status: "cancelled"),
      "103,2027-03-01",
      "104,0000-01-01,0000-01-02",
      "104,9999-12-30,9999-12-31",
    ])

    expect reasons(shown) == [(3, :wrong_length), (5, :wrong_length), (6, :unreadable_departure)]
    expect shown.added.map(stay => stay.room) == ["101", "102", "104", "104"]
  })
}

test "every line that shares a night with another is skipped, even one that's saved already" {
  play(() => {
    sam = team_on(1).sam
    sam.enters_stay("101", 2, 3)
    shown = preview_of(sam, [
      line("101", 2, 3),
      line("101", 2, 3, status: "cancelled"),
      line("101", 5, 6),
      line("101", 1, 9),
      line("101", 5, 6),
      line("101", 9, 10),
    ])

    expect shown.skipped.map(skipped => skipped.number) == [2, 4, 5, 6]
    expect counts(shown) == [1, 0, 0, 0, 4]
  })
}

test "a stay that's cancelled and in a new one's way is counted once, as removed" {
  play(() => {
    sam = team_on(1).sam
    for (arrival, departure) in [(1, 3), (3, 5), (5, 7)] {
      sam.enters_stay("101", arrival, departure)
    }

    shown = preview_of(sam, [line("101", 2, 5), line("101", 1, 3, status: "canceled")])
    expect (shown.removed, shown.replaced) == ([in_march("101", 1, 3)], [in_march("101", 3, 5)])
  })
}

test "a settled stay is unchanged by its own line, and any that would alter it is skipped" {
  play(() => {
    sam = closed_with_one_tip().sam
    expect counts(preview_of(sam, [line("101", 1, 4)])) == [0, 0, 0, 1, 0]
    expect reasons(preview_of(sam, [line("101", 1, 4, status: "cancelled")]))
      == [(2, :removes_settled)]

    // The skipped line doesn't replace the unsettled stay either.
    sam.enters_stay("101", 4, 6)
    shown = preview_of(sam, [line("101", 3, 6)])
    expect reasons(shown) == [(2, :replaces_settled)] and counts(shown) == [0, 0, 0, 0, 1]
  })
}
