import tasks
import server/scenarios
import ./board
import ./main { play }
import ./sheet
import ./tips
import ./scenes/accounts { signed_in }
import ./scenes/chart { charted }
import ./scenes/days { in_march, march }
import ./scenes/lists { importing, line, preview_of, preview_sizes, reasons, tips_of }
import ./scenes/stories { extended_stay, tipped_mid_stay }
import ./scenes/team { Team, closing_call, earned, found_by, team_on }

with scenarios

test "a tip follows the stay that replaces its own, and a tick in another room doesn't stop that" {
  play(() => {
    Team { sam, ana, bo, cy } = extended_stay()
    shown = preview_of(sam, [line("101", 1, 6)])
    expect preview_sizes(shown) == [1, 2, 0, 0, 0]
    expect tips_of(shown.tips) == ["Bo 30.00 in week 1 => Ana 15.00, Bo 15.00 in week 1"]
    expect earned([ana, bo]) == [0.00, 30.00]

    call = importing(sam, [line("101", 1, 6)])
    cy.cleans("102", [3])
    cy.finds(5.00, "102", 3)

    // Nor does a tip that's recorded again, and looks just as it did.
    bo.client.send(Server.tips.remove(found_by(bo, 6)[0].id))
    bo.finds(30.00, "101", 6)
    sam.client.send(call)
    expect earned([ana, bo]) == [15.00, 15.00]
    expect charted(sam) == [in_march("101", 1, 6), in_march("102", 1, 3)]
  })
}

test "a tick that alters a previewed share stops the import" {
  play(() => {
    Team { sam, cy, .. } = extended_stay()
    (saved, call) = (charted(sam), importing(sam, [line("101", 1, 6)]))
    cy.cleans("101", [3])
    expect sam.client.send(call) fails e and e.code == "changed_elsewhere"
    expect charted(sam) == saved
    expect tips_of(preview_of(sam, [line("101", 1, 6)]).tips)
      == ["Bo 30.00 in week 1 => Ana 12.86, Bo 12.86, Cy 4.28 in week 1"]
  })
}

test "a tip that's shared as it was, or goes on waiting, isn't listed and stops nothing" {
  play(() => {
    Team { sam, ana, bo, cy } = team_on(6)
    sam.enters_stay("101", 1, 4)
    ana.cleans("101", [2])
    bo.cleans("101", [3])
    ana.finds(10.00, "101", 2)
    cy.finds(7.00, "102", 2)
    lines = [line("101", 1, 6), line("102", 1, 3)]
    expect preview_of(sam, lines).tips.is_empty()

    // They'd now have two points each in place of one, and Bo would no longer come first.
    call = importing(sam, lines)
    ana.cleans("101", [5])
    bo.cleans("101", [5])
    sam.client.send(call)
    expect earned([ana, bo]) == [5.00, 5.00]
  })
}

test "a stay that's split in two leaves its tip with the first guest" {
  play(() => {
    Team { sam, ana, bo, .. } = tipped_mid_stay()
    lines = [line("101", 1, 3), line("101", 3, 5)]
    shown = preview_of(sam, lines)
    expect preview_sizes(shown) == [2, 1, 0, 0, 0]
    expect tips_of(shown.tips) == ["Ana 4.80, Bo 7.20 in week 1 => Ana 12.00 in week 1"]
    sam.client.send(importing(sam, lines))
    expect earned([ana, bo]) == [12.00, 0.00]
  })
}

test "a no-show's stay is removed, its tip waits and its ticks stay" {
  play(() => {
    Team { sam, ana, bo, .. } = tipped_mid_stay()
    lines = [line("101", 1, 5, status: "No show")]
    shown = preview_of(sam, lines)
    expect preview_sizes(shown) == [0, 0, 1, 0, 0]
    expect tips_of(shown.tips) == ["Ana 4.80, Bo 7.20 in week 1 => waits"]
    sam.client.send(importing(sam, lines))
    expect charted(sam).is_empty() and earned([ana, bo]) == [0.00, 0.00]
    mornings = sam.client.send(Server.board.week_of(none)).rooms[0].mornings
    expect mornings.flat_map(morning => morning.cleaners) == ["Ana", "Ana", "Bo", "Bo"]
  })
}

test "a cancelled line does nothing if another lists that stay, or if its dates differ" {
  play(() => {
    Team { sam, ana, bo, .. } = tipped_mid_stay()
    lists: List<List<Text>> = [
      [line("101", 1, 5, status: "cancelled"), line("101", 1, 5)],
      [line("101", 1, 4, status: "cancelled"), line("101", 2, 5, status: "cancelled")],
    ]

    expect lists.map(lines => preview_sizes(preview_of(sam, lines)))
      == [[0, 0, 0, 1, 0], [0, 0, 0, 0, 0]]
    for lines in lists { sam.client.send(importing(sam, lines)) }
    expect charted(sam) == [in_march("101", 1, 5)] and earned([ana, bo]) == [4.80, 7.20]
  })
}

test "a tip that stops waiting counts in the first open week, and the closed one is as it was" {
  play(() => {
    Team { sam, ana, bo, cy } = team_on(8)
    sam.enters_stay("101", 1, 4)
    for room in ["101", "102"] { ana.cleans(room, [2]) }
    bo.cleans("101", [4])
    bo.finds(30.00, "101", 4)
    cy.cleans("102", [3])
    cy.finds(9.00, "102", 3)
    sam.client.send(closing_call(sam, 1))
    closed = sam.client.send(Server.sheet.week_of(march(1)))

    lines = [line("101", 1, 5), line("102", 1, 3)]
    shown = preview_of(sam, lines)
    expect reasons(shown) == [(2, :replaces_settled)]
    expect tips_of(shown.tips) == ["waits => Ana 3.00, Cy 6.00 in week 8"]
    sam.client.send(importing(sam, lines))
    expect earned([ana, cy], day: 8) == [3.00, 6.00] and (ana.due(1), bo.due(1)) == (10.00, -10.00)
    expect sam.client.send(Server.sheet.week_of(march(1))) == closed
  })
}

// On the 9th, room 101's guest turns out to have stayed on from the 7th.
fn stayed_on() -> Team {
  team = team_on(9)
  team.sam.enters_stay("101", 5, 7)
  team.ana.cleans("101", [6, 7])
  team.ana.finds(8.00, "101", 6)
  team.bo.cleans("101", [8, 9])
  team
}

test "a tip moves to its new checkout's week, unless its own is closed first" {
  play(() => {
    sam = stayed_on().sam
    lines = [line("101", 5, 9)]
    expect tips_of(preview_of(sam, lines).tips)
      == ["Ana 8.00 in week 1 => Ana 3.20, Bo 4.80 in week 8"]
    call = importing(sam, lines)
    signed_in("admin").send(closing_call(sam, 1))
    expect sam.client.send(call) fails e and e.code == "changed_elsewhere"
    expect charted(sam) == [in_march("101", 5, 7)]
    expect reasons(preview_of(sam, lines)) == [(2, :replaces_settled)]
  })
}

test "of an import, a closing and a tick that race, just what was agreed to is saved" {
  play(() => {
    Team { sam, ana, bo, cy } = stayed_on()
    calls = [importing(sam, [line("101", 5, 9)]), closing_call(sam, 1), cy.tick("101", 9)]
    saved = simulate(only: [], () => tasks.map_index(3, i => {
      sam.client.post_call(calls[i]).status() == 200
    }))

    expect saved[0] != saved[1] and saved[2]
    expect earned([ana, bo], day: 1) == if saved[0] { [0.00, 0.00] } else { [8.00, 0.00] }
    expect earned([ana, bo], day: 8) == if saved[0] { [2.28, 3.43] } else { [0.00, 0.00] }
  })
}

test "a list goes in whole or not at all, even if the server crashes or its disk fails" {
  set_time_limit(3m)
  play(() => {
    sam = extended_stay().sam
    before = charted(sam)
    call = importing(sam, [line("101", 1, 6), line("102", 1, 3, status: "cancelled")])
    same_call = sam.client.with_header("idempotency-key", "importing")
    _ = simulate(() => same_call.post_call(call))
    expect charted(sam) == [in_march("101", 1, 6)] or charted(sam) == before
    same_call.send(call)
    expect charted(sam) == [in_march("101", 1, 6)]
  })
}
