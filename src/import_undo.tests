import calls { Edit }
import tasks
import server/scenarios { kill, start, wait }
import ../share/list_picks { LastPicks }
import ./board
import ./closing
import ./imports
import ./main { play }
import ./rooms
import ./sheet
import ./stays
import ./scenes/chart { charted, on_chart }
import ./scenes/days { in_march, march }
import ./scenes/lists {
  importing, line, preview_of, preview_sizes, tips_of, undo_shown, undoing_import,
}
import ./scenes/stories {
  extended_stay, first_four, imported_under_a_tip, mistaken_import, mistaken_list,
}
import ./scenes/team { Team, Worker, closing_call, earned, team_on, the_admin }

with scenarios

fn undo_of(supervisor: Worker) -> UndoPreview { undo_shown(supervisor) else panic("there's one") }

fn change_by_hand(supervisor: Worker, was: StayDetails, wanted: StayDetails) {
  _ = supervisor.client.send(
    Server.stays.update(on_chart(supervisor.client, was).id, Edit.of(was, wanted))
  )
}

fn remove_by_hand(supervisor: Worker, details: StayDetails) {
  supervisor.client.send(Server.stays.remove(Seen.of(on_chart(supervisor.client, details))))
}

test "an undo is shown first, and then puts back the stays and shares, and leaves the rest" {
  play(() => {
    Team { sam, ana, bo, .. } = mistaken_import()
    shown = undo_of(sam)
    expect shown.going == [in_march("101", 1, 6), in_march("104", 2, 5)]
    expect shown.returning == first_four()[..3] and shown.stuck.is_empty()
    expect tips_of(shown.tips) == ["Ana 15.00, Bo 15.00 in week 1 => Bo 30.00 in week 1"]
    expect charted(sam) == [in_march("101", 1, 6), in_march("103", 1, 3), in_march("104", 2, 5)]
    expect earned([ana, bo]) == [15.00, 15.00]

    sam.client.send(undoing_import(sam))
    expect charted(sam) == first_four() and earned([ana, bo]) == [0.00, 30.00]
    mornings = sam.client.send(Server.board.week_of(none)).rooms[0].mornings
    expect mornings.flat_map(morning => morning.cleaners) == ["Ana", "Ana", "Ana", "Bo", "Bo"]
    expect sam.client.send(Server.imports.last_picks()) == LastPicks { order: :day_first }
  })
}

test "any supervisor can undo it after a restart, however long after, but only once" {
  play(() => {
    _ = mistaken_import()
    kill()
    start([])
    wait(24h * 400)
    office = the_admin()
    made = undo_of(office).made
    expect (made.by, made.day, made.time.hour) == ("Sam", march(6), 9)

    call = undoing_import(office)
    office.client.send(call)
    expect office.client.send(call) fails e and e.kind is :not_found
    kill()
    start([])
    expect undo_shown(office) is none and charted(office) == first_four()
    expect office.client.send(Server.board.week_of(none)).last_import is none

    expect preview_sizes(preview_of(office, mistaken_list())) == [2, 2, 1, 1, 0]
    office.client.send(importing(office, mistaken_list()))
    office.client.send(undoing_import(office))
    expect charted(office) == first_four()
  })
}

test "a cleaner is refused the sight of an undo, and the undo" {
  play(() => {
    Team { sam, ana, .. } = mistaken_import()
    expect undo_shown(ana) fails e and e.kind is :forbidden
    expect ana.client.send(Server.board.week_of(none)) fails e and e.kind is :forbidden
    expect ana.client.send(undoing_import(sam)) fails e and e.kind is :forbidden
    expect undo_of(sam).going.size == 2
  })
}

test "a tick or a stay that alters nothing shown doesn't stop an undo" {
  play(() => {
    Team { sam, cy, .. } = mistaken_import()
    call = undoing_import(sam)
    cy.cleans("103", [3])
    sam.enters_stay("104", 5, 6)
    sam.client.send(call)
    expect charted(sam) == first_four() + [in_march("104", 5, 6)]
  })
}

test "a tick that alters a shown share stops it, and so does another import" {
  play(() => {
    Team { sam, cy, .. } = mistaken_import()
    (saved, call) = (charted(sam), undoing_import(sam))
    cy.cleans("101", [5])
    expect sam.client.send(call) fails e and e.code == "changed_elsewhere"
    expect tips_of(undo_of(sam).tips)
      == ["Ana 12.86, Bo 12.86, Cy 4.28 in week 1 => Bo 22.50, Cy 7.50 in week 1"]

    (second_call, office) = (undoing_import(sam), the_admin())
    office.client.send(importing(office, [line("102", 8, 9)]))
    expect sam.client.send(second_call) fails e and e.code == "changed_elsewhere"
    shown = undo_of(sam)
    expect (shown.made.by, shown.going) == ("Admin", [in_march("102", 8, 9)])
    expect shown.returning.is_empty() and charted(sam) == saved
  })
}

test "only the last import that changed a stay is undone" {
  play(() => {
    sam = team_on(1).sam
    expect undo_shown(sam) is none
    expect sam.client.send(Server.import_undo.confirm(Seen.of(""))) fails e and e.kind is :not_found
    for room in ["101", "102"] { sam.client.send(importing(sam, [line(room, 1, 3)])) }
    _ = preview_of(sam, [line("103", 1, 3)])
    sam.client.send(importing(sam, [line("102", 1, 3)]))
    expect undo_of(sam).going == [in_march("102", 1, 3)]
    sam.client.send(undoing_import(sam))
    expect charted(sam) == [in_march("101", 1, 3)] and undo_shown(sam) is none
  })
}

test "a stay that's been changed, removed or added by hand is left as it is now" {
  play(() => {
    sam = team_on(1).sam
    sam.client.send(importing(sam, [line("101", 1, 3), line("102", 1, 3), line("103", 1, 3)]))
    change_by_hand(sam, in_march("101", 1, 3), in_march("101", 1, 4))
    remove_by_hand(sam, in_march("102", 1, 3))
    sam.enters_stay("104", 1, 2)
    shown = undo_of(sam)
    expect shown.going == [in_march("103", 1, 3)] and shown.stuck.is_empty()
    sam.client.send(undoing_import(sam))
    expect charted(sam) == [in_march("101", 1, 4), in_march("104", 1, 2)]
  })
}

test "so is one that's changed back or entered again, but not one that's only saved as it is" {
  play(() => {
    sam = team_on(1).sam
    sam.client.send(importing(sam, [line("101", 1, 3), line("102", 1, 3), line("103", 1, 3)]))
    change_by_hand(sam, in_march("101", 1, 3), in_march("101", 1, 4))
    change_by_hand(sam, in_march("101", 1, 4), in_march("101", 1, 3))
    remove_by_hand(sam, in_march("102", 1, 3))
    sam.enters_stay("102", 1, 3)
    change_by_hand(sam, in_march("103", 1, 3), in_march("103", 1, 3))
    sam.client.send(undoing_import(sam))
    expect charted(sam) == [in_march("101", 1, 3), in_march("102", 1, 3)]
  })
}

test "a tip whose stay goes waits again" {
  play(() => {
    Team { sam, ana, cy, .. } = imported_under_a_tip()
    expect earned([ana, cy]) == [3.00, 6.00]
    expect tips_of(undo_of(sam).tips) == ["Ana 3.00, Cy 6.00 in week 1 => waits"]
    sam.client.send(undoing_import(sam))
    expect (ana.due(), cy.due()) == (0.00, 0.00)
  })
}

// ## What an undo can't put back

fn stuck_in(shown: UndoPreview) -> List<(StayDetails, Obstacle)> {
  shown.stuck.map(it => (it.details, it.obstacle))
}

test "a settled stay is kept, those that it replaced stay away, and its week is as it was" {
  play(() => {
    sam = mistaken_import().sam
    wait(48h)
    stale = undoing_import(sam)
    sam.client.send(closing_call(sam, 1))
    expect sam.client.send(stale) fails e and e.code == "changed_elsewhere"

    (shown, closed) = (undo_of(sam), sam.client.send(Server.sheet.week_of(march(1))))
    expect (shown.going, shown.returning) == ([in_march("104", 2, 5)], [in_march("102", 1, 3)])
    expect shown.tips.is_empty()
      and stuck_in(shown) == [
        (in_march("101", 1, 6), :settled),
        (in_march("101", 1, 4), :nights_taken),
        (in_march("101", 4, 6), :nights_taken),
      ]

    sam.client.send(undoing_import(sam))
    expect charted(sam) == [in_march("101", 1, 6), in_march("102", 1, 3), in_march("103", 1, 3)]
    expect sam.client.send(Server.sheet.week_of(march(1))) == closed
  })
}

test "reopening its week lets the whole import be undone" {
  play(() => {
    sam = mistaken_import().sam
    wait(48h)
    sam.client.send(closing_call(sam, 1))
    sam.client.send(Server.closing.reopen(march(1)))
    sam.client.send(undoing_import(sam))
    expect charted(sam) == first_four()
  })
}

test "a tip whose stay comes back into a closed week counts in the first open one" {
  play(() => {
    Team { sam, bo, .. } = extended_stay()
    sam.client.send(importing(sam, [line("101", 4, 6, status: "cancelled")]))
    wait(48h)
    sam.client.send(closing_call(sam, 1))
    expect tips_of(undo_of(sam).tips) == ["waits => Bo 30.00 in week 8"]
    sam.client.send(undoing_import(sam))
    expect earned([bo], day: 1) == [0.00] and earned([bo], day: 8) == [30.00]
  })
}

test "a stay doesn't come back over one that was changed or added by hand, or a second time" {
  play(() => {
    sam = mistaken_import().sam
    change_by_hand(sam, in_march("101", 1, 6), in_march("101", 1, 4))
    sam.enters_stay("102", 2, 5)
    shown = undo_of(sam)
    expect shown.returning == [in_march("101", 4, 6)]
    expect stuck_in(shown) == [(in_march("102", 1, 3), :nights_taken)]
    sam.client.send(undoing_import(sam))
    expect charted(sam) == first_four()[..2] + [in_march("102", 2, 5), in_march("103", 1, 3)]
  })
}

test "nor does it come back to a room that's been removed, unless that's added again" {
  is_added_again = each(false, true)
  play(() => {
    sam = mistaken_import().sam
    sam.client.send(Server.rooms.remove("102"))
    expect stuck_in(undo_of(sam)) == [(in_march("102", 1, 3), :room_removed)]
    if is_added_again { sam.client.send(Server.rooms.add("102")) }
    sam.client.send(undoing_import(sam))
    expect sam.client.send(Server.rooms.list()).has("102") == is_added_again

    sam.client.send(Server.rooms.add("102"))
    expect charted(sam) == first_four().filter(stay => is_added_again or stay.room != "102")
  })
}

// ## At the same time

test "of two undos, an import and a closing that race, just what was agreed to is saved" {
  play(() => {
    Team { sam, ana, .. } = mistaken_import()
    wait(48h)
    (before, office) = (charted(sam), the_admin())
    calls = [
      (copy sam.client, undoing_import(sam)),
      (copy office.client, undoing_import(office)),
      (copy sam.client, importing(sam, [line("104", 2, 6)])),
      (copy office.client, closing_call(office, 1)),
    ]

    saved = simulate(only: [], () => tasks.map_index(4, i => {
      calls[i].0.post_call(calls[i].1).status() == 200
    }))

    if saved[0] or saved[1] {
      expect saved.count(it => it) == 1 and charted(sam) == first_four() and ana.due() == 0.00
    } else {
      expect saved[2] and saved[3] and ana.due() == 15.00
      expect charted(sam) == before[..2] + [in_march("104", 2, 6)]
    }
  })
}

test "an undo is made whole or not at all, even if the server crashes or its disk fails" {
  set_time_limit(3m)
  play(() => {
    sam = mistaken_import().sam
    (before, call) = (charted(sam), undoing_import(sam))
    same_call = sam.client.with_header("idempotency-key", "undoing")
    _ = simulate(() => same_call.post_call(call))
    expect charted(sam) == if undo_shown(sam) is none { first_four() } else { before }
    same_call.send(call)
    expect charted(sam) == first_four() and undo_shown(sam) is none
  })
}
