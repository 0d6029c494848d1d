import calls { Edit, ExportCall }
import server/scenarios { kill, start, wait }
import ../share/list_picks { LastPicks }
import ./account { signed_in }
import ./board
import ./import_tips { earned, extended_stay, tips_of }
import ./imports { charted, counts, importing, line, preview_of }
import ./main { play }
import ./stays { ShownStay, in_march, stays_shown }
import ./team { Team, Worker, team_on }
import ./sharing

with scenarios

pub fn undo_shown(supervisor: Worker) -> UndoPreview? {
  supervisor.client.send(Server.import_undo.preview())?.shown
}

fn undo_of(supervisor: Worker) -> UndoPreview { undo_shown(supervisor) else panic("there's one") }

// The call that confirms the undo, with its preview as it is now.
pub fn undoing(supervisor: Worker) -> ExportCall<()> {
  proposal = supervisor.client.send(Server.import_undo.preview()) else panic("there's one")
  Server.import_undo.confirm(Seen.of(proposal.fingerprint))
}

fn admin() -> Worker {
  client = signed_in("admin")
  Worker { id: client.send(Server.account.me()).id, client }
}

fn on_chart(supervisor: Worker, details: StayDetails) -> ShownStay {
  copy (stays_shown(supervisor.client).first_where(it => it.details == details) else panic("shown"))
}

fn change_by_hand(supervisor: Worker, was: StayDetails, wanted: StayDetails) {
  _ = supervisor.client.send(
    Server.stays.update(on_chart(supervisor, was).id, Edit.of(was, wanted))
  )
}

fn remove_by_hand(supervisor: Worker, details: StayDetails) {
  supervisor.client.send(Server.stays.remove(Seen.of(on_chart(supervisor, details))))
}

pub fn first_four() -> List<StayDetails> {
  [in_march("101", 1, 4), in_march("101", 4, 6), in_march("102", 1, 3), in_march("103", 1, 3)]
}

fn mistaken_list() -> List<Text> {
  [line("101", 1, 6), line("102", 1, 3, status: "cancelled"), line("103", 1, 3), line("104", 2, 5)]
}

// Bo had all of the 30.00 that he found in room 101, until Sam's import gave Ana half.
pub fn mistaken_import() -> Team {
  team = extended_stay()
  team.sam.enters_stay("103", 1, 3)
  team.sam.client.send(importing(team.sam, mistaken_list()))
  team
}

test "an undo is shown first, and then puts back the stays and shares, and leaves the rest" {
  play(() => {
    Team { sam, ana, bo, .. } = mistaken_import()
    shown = undo_of(sam)
    expect shown.going == [in_march("101", 1, 6), in_march("104", 2, 5)]
    expect shown.returning == first_four()[..3] and shown.stuck.is_empty()
    expect tips_of(shown.tips) == ["Ana 15.00, Bo 15.00 in week 1 => Bo 30.00 in week 1"]
    expect charted(sam) == [in_march("101", 1, 6), in_march("103", 1, 3), in_march("104", 2, 5)]
    expect earned([ana, bo]) == [15.00, 15.00]

    sam.client.send(undoing(sam))
    expect charted(sam) == first_four() and earned([ana, bo]) == [0.00, 30.00]
    mornings = sam.client.send(Server.board.week_of(none)).rooms[0].mornings
    expect mornings.flat_map(morning => morning.cleaners) == ["Ana", "Ana", "Ana", "Bo", "Bo"]
    expect sam.client.send(Server.imports.last_picks()) == LastPicks { order: :day_first }
  })
}

test "any supervisor can undo it after a restart, however long after, but only once" {
  play(() => {
    _ = mistaken_import()
    kill()
    start([])
    wait(24h * 400)
    office = admin()
    made = undo_of(office).made
    expect (made.by, made.day, made.time.hour) == ("Sam", sharing.march(6), 9)

    call = undoing(office)
    office.client.send(call)
    expect office.client.send(call) fails e and e.kind is :not_found
    kill()
    start([])
    expect undo_shown(office) is none and charted(office) == first_four()
    expect office.client.send(Server.board.week_of(none)).last_import is none

    expect counts(preview_of(office, mistaken_list())) == [2, 2, 1, 1, 0]
    office.client.send(importing(office, mistaken_list()))
    office.client.send(undoing(office))
    expect charted(office) == first_four()
  })
}

test "a cleaner is refused the sight of an undo, and the undo" {
  play(() => {
    Team { sam, ana, .. } = mistaken_import()
    expect undo_shown(ana) fails e and e.kind is :forbidden
    expect ana.client.send(Server.board.week_of(none)) fails e and e.kind is :forbidden
    expect ana.client.send(undoing(sam)) fails e and e.kind is :forbidden
    expect undo_of(sam).going.size == 2
  })
}

test "a tick or a stay that alters nothing shown doesn't stop an undo" {
  play(() => {
    Team { sam, cy, .. } = mistaken_import()
    call = undoing(sam)
    cy.cleans("103", [3])
    sam.enters_stay("104", 5, 6)
    sam.client.send(call)
    expect charted(sam) == first_four() + [in_march("104", 5, 6)]
  })
}

test "a tick that alters a shown share stops it, and so does another import" {
  play(() => {
    Team { sam, cy, .. } = mistaken_import()
    (saved, call) = (charted(sam), undoing(sam))
    cy.cleans("101", [5])
    expect sam.client.send(call) fails e and e.code == "changed_elsewhere"
    expect tips_of(undo_of(sam).tips)
      == ["Ana 12.86, Bo 12.86, Cy 4.28 in week 1 => Bo 22.50, Cy 7.50 in week 1"]

    (second_call, office) = (undoing(sam), admin())
    office.client.send(importing(office, [line("102", 8, 9)]))
    expect sam.client.send(second_call) fails e and e.code == "changed_elsewhere"
    shown = undo_of(sam)
    expect (shown.made.by, shown.going) == ("Admin", [in_march("102", 8, 9)])
    expect shown.returning.is_empty() and charted(sam) == saved
  })
}

test "only the last import that changed a stay is undone" {
  play(() => {
    sam = team_on(1).sam
    expect undo_shown(sam) is none
    expect sam.client.send(Server.import_undo.confirm(Seen.of(""))) fails e and e.kind is :not_found
    for room in ["101", "102"] { sam.client.send(importing(sam, [line(room, 1, 3)])) }
    _ = preview_of(sam, [line("103", 1, 3)])
    sam.client.send(importing(sam, [line("102", 1, 3)]))
    expect undo_of(sam).going == [in_march("102", 1, 3)]
    sam.client.send(undoing(sam))
    expect charted(sam) == [in_march("101", 1, 3)] and undo_shown(sam) is none
  })
}

test "a stay that's been changed, removed or added by hand is left as it is now" {
  play(() => {
    sam = team_on(1).sam
    sam.client.send(importing(sam, [line("101", 1, 3), line("102", 1, 3), line("103", 1, 3)]))
    change_by_hand(sam, in_march("101", 1, 3), in_march("101", 1, 4))
    remove_by_hand(sam, in_march("102", 1, 3))
    sam.enters_stay("104", 1, 2)
    shown = undo_of(sam)
    expect shown.going == [in_march("103", 1, 3)] and shown.stuck.is_empty()
    sam.client.send(undoing(sam))
    expect charted(sam) == [in_march("101", 1, 4), in_march("104", 1, 2)]
  })
}

test "so is one that's changed back or entered again, but not one that's only saved as it is" {
  play(() => {
    sam = team_on(1).sam
    sam.client.send(importing(sam, [line("101", 1, 3), line("102", 1, 3), line("103", 1, 3)]))
    change_by_hand(sam, in_march("101", 1, 3), in_march("101", 1, 4))
    change_by_hand(sam, in_march("101", 1, 4), in_march("101", 1, 3))
    remove_by_hand(sam, in_march("102", 1, 3))
    sam.enters_stay("102", 1, 3)
    change_by_hand(sam, in_march("103", 1, 3), in_march("103", 1, 3))
    sam.client.send(undoing(sam))
    expect charted(sam) == [in_march("101", 1, 3), in_march("102", 1, 3)]
  })
}

// Cy's 9.00 waited for a stay, until Sam's import gave Ana 3.00 and Cy 6.00 of it.
pub fn imported_under_a_tip() -> Team {
  team = team_on(3)
  team.ana.cleans("102", [2])
  team.cy.cleans("102", [3])
  team.cy.finds(9.00, "102", 3)
  team.sam.client.send(importing(team.sam, [line("102", 1, 3)]))
  team
}

test "a tip whose stay goes waits again" {
  play(() => {
    Team { sam, ana, cy, .. } = imported_under_a_tip()
    expect earned([ana, cy]) == [3.00, 6.00]
    expect tips_of(undo_of(sam).tips) == ["Ana 3.00, Cy 6.00 in week 1 => waits"]
    sam.client.send(undoing(sam))
    expect (ana.due(), cy.due()) == (0.00, 0.00)
  })
}
