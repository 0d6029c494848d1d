import tasks
import server/scenarios { kill, start }
import ./main { play }
import ./rooms
import ./stays
import ./scenes/accounts { signed_in }
import ./scenes/chart { charted, stays_shown }
import ./scenes/days { in_march }
import ./scenes/lists { faulty_lines, importing, line, preview_of, preview_sizes, reasons }
import ./scenes/stories { closed_with_one_tip }
import ./scenes/team { Team, team_on }

with scenarios

test "each skipped line has its number and its reason, and a preview saves nothing" {
  play(() => {
    sam = team_on(1).sam
    shown = preview_of(sam, faulty_lines())
    expect reasons(shown) == [
      (2, :unknown_room),
      (3, :unreadable_arrival),
      (4, :wrong_length),
      (5, :clashes),
      (6, :clashes),
    ]

    expect shown.added == [in_march("102", 5, 7), in_march("103", 1, 3)]
    expect stays_shown(sam.client).is_empty()
  })
}

test "a room is matched however it reads, and a stay that's listed twice counts once" {
  play(() => {
    sam = team_on(1).sam
    sam.client.send(Server.rooms.add("Loft, Zoë 2, 9, Işık"))
    names: [Str] = [
      "loft",
      "LOFT",
      "zoe\u{308}\u{a0} 2\u{200b}",
      "9",
      "101",
      "ışık\u{200b}",
      "09",
      "",
    ]
    shown = preview_of(sam, names.map(name => line(name, 2, 3)))
    expect shown.added.map(stay => stay.room) == ["9", "101", "IŞIK", "LOFT", "ZOË 2"]
    expect reasons(shown) == [(8, :unknown_room), (9, :unknown_room)]
  })
}

test "a line is 1 to 366 nights, and one that isn't gets in no other's way" {
  play(() => {
    shown = preview_of(team_on(1).sam, [
      "101,2027-03-01,2028-03-01",
      "102,2027-03-01,2028-03-02",
      line("102", 2, 3),
      line("103", 3, 2, status: "cancelled"),
      "103,2027-03-01",
      "104,0000-01-01,0000-01-02",
      "104,9999-12-30,9999-12-31",
    ])

    expect reasons(shown) == [(3, :wrong_length), (5, :wrong_length), (6, :unreadable_departure)]
    expect shown.added.map(stay => stay.room) == ["101", "102", "104", "104"]
  })
}

test "a line with extra cells neither clashes with another, nor cancels or keeps a saved stay" {
  play(() => {
    sam = team_on(1).sam
    for room in ["102", "103"] { sam.enters_stay(room, 1, 3) }
    shown = preview_of(sam, [
      line("101", 1, 3) + ",extra",
      line("101", 2, 4),
      line("102", 1, 3, status: "cancelled") + ",extra",
      line("103", 1, 3) + ",extra",
      line("103", 1, 3, status: "cancelled"),
    ])

    expect reasons(shown) == [(2, :extra_cells), (4, :extra_cells), (5, :extra_cells)]
    expect (shown.added, shown.removed) == ([in_march("101", 2, 4)], [in_march("103", 1, 3)])
  })
}

test "every line that shares a night with another is skipped, even one that's saved already" {
  play(() => {
    sam = team_on(1).sam
    sam.enters_stay("101", 2, 3)
    shown = preview_of(sam, [
      line("101", 2, 3),
      line("101", 2, 3, status: "cancelled"),
      line("101", 5, 6),
      line("101", 1, 9),
      line("101", 5, 6),
      line("101", 9, 10),
    ])

    expect shown.skipped.map(skipped => skipped.number) == [2, 4, 5, 6]
    expect preview_sizes(shown) == [1, 0, 0, 0, 4]
  })
}

test "a stay that's cancelled and in a new one's way is counted once, as removed" {
  play(() => {
    sam = team_on(1).sam
    for (arrival, departure) in [(1, 3), (3, 5), (5, 7)] {
      sam.enters_stay("101", arrival, departure)
    }

    shown = preview_of(sam, [line("101", 2, 5), line("101", 1, 3, status: "canceled")])
    expect (shown.removed, shown.replaced) == ([in_march("101", 1, 3)], [in_march("101", 3, 5)])
  })
}

test "a settled stay is unchanged by its own line, and any that would alter it is skipped" {
  play(() => {
    sam = closed_with_one_tip().sam
    expect preview_sizes(preview_of(sam, [line("101", 1, 4)])) == [0, 0, 0, 1, 0]
    expect reasons(preview_of(sam, [line("101", 1, 4, status: "cancelled")]))
      == [(2, :removes_settled)]

    // The skipped line doesn't replace the unsettled stay either.
    sam.enters_stay("101", 4, 6)
    shown = preview_of(sam, [line("101", 3, 6)])
    expect reasons(shown) == [(2, :replaces_settled)] and preview_sizes(shown) == [0, 0, 0, 0, 1]
  })
}

// ## Confirming

test "the lines that aren't skipped go in, in either order, and are kept through a restart" {
  lines = each(faulty_lines(), faulty_lines().reversed())
  play(() => {
    sam = team_on(1).sam
    sam.client.send(importing(sam, lines))
    kill()
    start([])
    expect charted(sam) == [in_march("102", 5, 7), in_march("103", 1, 3)]
    expect signed_in("admin").send(Server.imports.last_picks()).order == :day_first

    saved = stays_shown(sam.client)
    expect preview_sizes(preview_of(sam, lines)) == [0, 0, 0, 2, 5]
    sam.client.send(importing(sam, lines))
    expect stays_shown(sam.client) == saved
  })
}

test "a cleaner is refused a preview, an import and the picks" {
  play(() => {
    Team { sam, ana, .. } = team_on(1)
    expect preview_of(ana, [line("101", 1, 4)]) fails e and e.kind is :forbidden
    expect ana.client.send(importing(sam, [line("101", 1, 4)])) fails e and e.kind is :forbidden
    expect ana.client.send(Server.imports.last_picks()) fails e and e.kind is :forbidden
    expect charted(sam).is_empty()
  })
}

test "a change to the stays or the rooms stops an import just if it alters the preview" {
  play(() => {
    sam = team_on(1).sam
    lines = [line("101", 1, 4), line("105", 1, 4)]
    call = importing(sam, lines)
    sam.enters_stay("101", 3, 5)
    expect sam.client.send(call) fails e and e.code == "changed_elsewhere"

    second_call = importing(sam, lines)
    sam.client.send(Server.rooms.add("105"))
    expect sam.client.send(second_call) fails e and e.code == "changed_elsewhere"
    expect charted(sam) == [in_march("101", 3, 5)]
    expect sam.client.send(Server.imports.last_picks()) == LastPicks {}

    // The stay that's in the way is entered again, with a new id.
    third_call = importing(sam, lines)
    sam.client.send(Server.stays.remove(Seen.of(stays_shown(sam.client)[0])))
    for (arrival, departure) in [(3, 5), (5, 6)] { sam.enters_stay("101", arrival, departure) }
    sam.client.send(third_call)
    expect charted(sam) == [in_march("101", 1, 4), in_march("101", 5, 6), in_march("105", 1, 4)]
  })
}

test "of several imports that clash and are confirmed at once, just one goes in, and whole" {
  play(() => {
    sam = team_on(1).sam
    confirmations =
      [2, 3, 4, 5].map(day => importing(sam, [line("101", 1, day), line("102", 1, day)]))
    replies = tasks.map_index(4, i => sam.client.post_call(confirmations[i]))
    expect replies.count(reply => reply.status() == 200) == 1
    day = 2 + (replies.find_where(reply => reply.status() == 200) else panic("one went in"))
    expect charted(sam) == [in_march("101", 1, day), in_march("102", 1, day)]
  })
}
