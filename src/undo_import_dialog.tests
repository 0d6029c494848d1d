// Undoing the last import from the Stays screen.
import test_tabs { BrowserTab, css }
import server/scenarios { wait }
import ../share/calendar { step }
import ./main { play }
import ./rooms
import ./scenes/chart { charted }
import ./scenes/days { in_march, march }
import ./scenes/lists { importing, line, list_of, preview_of, undoing_import }
import ./scenes/stories { first_four, imported_under_a_tip, mistaken_import }
import ./scenes/tables { rows }
import ./scenes/team { Team, Worker, closing_call, team_on, the_admin }

with scenarios, test_tabs

fn previewing_undo(supervisor: Worker) -> BrowserTab {
  tab = supervisor.client.open_tab("/stays?week=2027-03-01")
  tab.click("Undo import")
  tab
}

// Going, coming back and stuck.
fn undo_figures(tab: BrowserTab) -> Text { tab.texts(css("#undo .stats dd")).join(" ") }

const found = "Room 101 · Sat, Mar 6 €30.00 found by Bo"

test "the stays and tips that would change are shown, and nothing does until it's confirmed" {
  play(() => {
    sam = mistaken_import().sam
    tab = previewing_undo(sam)
    expect undo_figures(tab) == "2 3"
    expect rows(tab, "Stays that would go")
      == ["101 | Mar 1, 2027 | Mar 6, 2027", "104 | Mar 2, 2027 | Mar 5, 2027"]
    expect rows(tab, "Stays that would come back") == [
      "101 | Mar 1, 2027 | Mar 4, 2027",
      "101 | Mar 4, 2027 | Mar 6, 2027",
      "102 | Mar 1, 2027 | Mar 3, 2027",
    ]

    expect rows(tab, "Tips that would change")
      == ["{found} | Ana €15.00 Bo €15.00 Week of Mar 1 | Bo €30.00 Week of Mar 1"]
    tab.resize(360, 800)
    expect tab.bounding_boxes(css("#undo td")).all(cell => cell.x + cell.width < 360.0)
    tab.click("Cancel")
    expect tab.count(css(".board .stay")) == 3

    tab.click("Undo import")
    tab.click("Undo it")
    expect tab.is_visible("The import is undone.") and not tab.is_visible("Undo import")
    expect tab.count(css(".board .stay")) == 4 and charted(sam) == first_four()
  })
}

test "a list that only cancels a stay can be imported, and that can be undone" {
  set_time_limit(2m)
  play(() => {
    sam = team_on(1).sam
    sam.enters_stay("101", 1, 4)
    tab = sam.client.open_tab("/stays")
    tab.click("Import a list")
    tab.paste("Paste the front desk's list", list_of([line("101", 1, 4, status: "Cancelled")]))
    tab.click("Preview")
    expect tab.texts(css("#import .stats dd")) == ["0", "0", "1", "0", "0"]
    expect tab.texts(css("#import h3")) == ["Removed stays"]
    tab.click("Import")
    expect tab.count(css(".board .stay")) == 0

    tab.click("Undo import")
    expect undo_figures(tab) == "0 1"
    tab.click("Undo it")
    expect tab.is_visible("Stay in 101 from Mon, Mar 1 to Thu, Mar 4")
    expect charted(sam) == [in_march("101", 1, 4)]
  })
}

test "a preview that's out of date undoes nothing, and gives way to the new one" {
  play(() => {
    Team { sam, cy, .. } = mistaken_import()
    (tab, saved) = (previewing_undo(sam), charted(sam))
    cy.cleans("101", [5])
    wait(5s)
    tab.click("Undo it")
    expect tab.has_text(css("#undo [role=alert]"), "nothing was undone") and charted(sam) == saved
    expect rows(tab, "Tips that would change") == [
      "{found} | Ana €12.86 Bo €12.86 Cy €4.28 Week of Mar 1 | Bo €22.50 Cy €7.50 Week of Mar 1",
    ]

    // Neither a tick elsewhere nor a lost reply is taken for another change.
    cy.cleans("103", [3])
    tab.set_network(:lost_reply(1), only: "import_undo/confirm")
    tab.click("Undo it")
    expect scenarios.becomes_true(10s, () => tab.is_visible("The import is undone."))
    expect cy.due() == 7.50
  })
}

test "if another import has come since, its undo is shown, and if that's been done, none is" {
  play(() => {
    (sam, office) = (mistaken_import().sam, the_admin())
    (tab, saved) = (previewing_undo(sam), charted(sam))
    office.client.send(importing(office, [line("102", 8, 9)]))
    wait(5s)
    tab.click("Undo it")
    expect tab.has_text(css("#undo p.muted"), "Last import by Admin") and undo_figures(tab) == "1 0"
    expect rows(tab, "Stays that would go") == ["102 | Mar 8, 2027 | Mar 9, 2027"]

    office.client.send(undoing_import(office))
    wait(5s)
    tab.click("Undo it")
    expect tab.is_visible("The last import has already been undone.")
    expect tab.count(css("#undo")) == 0 and charted(sam) == saved
  })
}

test "it says that a tip will wait, and has nothing to confirm once that tip is settled" {
  play(() => {
    sam = imported_under_a_tip().sam
    first = previewing_undo(sam)
    expect rows(first, "Tips that would change")
      == ["Room 102 · Wed, Mar 3 €9.00 found by Cy | Ana €3.00 Cy €6.00 Week of Mar 1 | Waits"]

    first.close()
    wait(24h * 5)
    sam.client.send(closing_call(sam, 1))
    tab = previewing_undo(sam)
    expect undo_figures(tab) == "0 0 1" and tab.is_visible("Undoing would change no stay.")
    expect tab.texts(css("#undo footer button")) == ["Close"]
  })
}

test "it lists what can't be undone with the reasons, and fits a phone" {
  play(() => {
    sam = mistaken_import().sam
    wait(48h)
    sam.client.send(closing_call(sam, 1))
    sam.client.send(Server.rooms.remove("102"))
    tab = previewing_undo(sam)
    taken = "It can't come back, since it shares a night with a stay that's kept."
    expect undo_figures(tab) == "1 0 4"
      and rows(tab, "What can't be undone") == [
        "101 | Mar 1, 2027 to Mar 6, 2027 | It can't go unless its tip's week is reopened.",
        "101 | Mar 1, 2027 to Mar 4, 2027 | {taken}",
        "101 | Mar 4, 2027 to Mar 6, 2027 | {taken}",
        "102 | Mar 1, 2027 to Mar 3, 2027 | It can't come back, since its room has been removed.",
      ]

    tab.resize(360, 800)
    expect tab.bounding_boxes(css("#undo td")).all(cell => cell.x + cell.width < 360.0)
    tab.click("Cancel")
    expect not tab.overflows_horizontally(css("html"))
  })
}

// 25 stays of three nights in each of 200 rooms.
fn full_house(first_day: Int) -> List<Text> {
  List.filled_by(5_000, i => {
    arrival = step(march(first_day), i / 200 * 3)
    "{101 + i % 200},{arrival},{step(arrival, 3)}"
  })
}

test "5,000 stays that were each moved by a day are drawn a page at a time, and all come back" {
  set_time_limit(3m)
  play(() => {
    sam = team_on(1).sam
    sam.client.send(Server.rooms.add("101-300"))
    for first_day in [1, 2] { sam.client.send(importing(sam, full_house(first_day))) }
    tab = previewing_undo(sam)
    expect undo_figures(tab) == "5,000 5,000" and rows(tab, "Stays that would come back").size == 25
    tab.click("Undo it")
    expect tab.is_visible("The import is undone.")
    expect preview_of(sam, full_house(1)).unchanged == 5_000
    expect preview_of(sam, full_house(2)).unchanged == 0
  })
}
