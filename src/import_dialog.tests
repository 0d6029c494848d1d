// Importing a list from the Stays screen.
import test_tabs { BrowserTab, css }
import server/scenarios { checkpoint, count_writes_containing, kill, start }
import ../share/calendar
import ./main { play }
import ./rooms
import ./scenes/accounts { signed_in }
import ./scenes/chart { charted }
import ./scenes/days { in_march, march }
import ./scenes/lists { faulty_lines, line, list_of, preview_of }
import ./scenes/stories { extended_stay, tipped_mid_stay }
import ./scenes/tables { rows }
import ./scenes/team { Team, Worker, team_on }

with scenarios, test_tabs

const paste_field = "Paste the front desk's list"
const order_field = "Dates with slashes or points"

fn pasting(supervisor: Worker, text: Str) -> BrowserTab {
  tab = supervisor.client.open_tab("/stays?week=2027-03-01")
  tab.click("Import a list")
  tab.paste(paste_field, text)
  tab
}

fn previewing_list(supervisor: Worker, text: Str) -> BrowserTab {
  tab = pasting(supervisor, text)
  tab.click("Preview")
  tab
}

fn choose_file(tab: BrowserTab, contents: [u8]) {
  tab.add_file("stays.csv", "text/csv", contents)
  tab.type(css("#import input[type=file]"), "stays.csv")
}

// New, replaced, removed, unchanged and skipped.
fn import_figures(tab: BrowserTab) -> Text { tab.texts(css("#import .stats dd")).join(" ") }

const first_list = """
  Guest,Room,Arrival,Departure,Status
  "Guest, First",101,2027-03-01,2027-03-04,Checked out
  Second guest,101,2027-03-04 15:00,2027-03-06 11:00,In house
  Third guest, loft ,2027-03-02,2027-03-03,
  Fourth guest,LOFT,2027-03-02,2027-03-03,
  Fifth guest,102,2027-03-01,2027-03-03,CANCELLED
  """

test "a pasted list is previewed and imported, and its guests' names aren't saved or logged" {
  play(() => {
    (sam, began) = (team_on(1).sam, checkpoint())
    sam.client.send(Server.rooms.add("Loft"))
    tab = previewing_list(sam, first_list)
    expect import_figures(tab) == "3 0 0 0 0"
      and charted(sam).is_empty()
      and warnings(tab).is_empty()
    expect rows(tab, "New stays") == [
      "101 | Mar 1, 2027 | Mar 4, 2027",
      "101 | Mar 4, 2027 | Mar 6, 2027",
      "LOFT | Mar 2, 2027 | Mar 3, 2027",
    ]

    tab.click("Import")
    expect tab.is_visible("The list is imported.") and tab.count(css(".board .stay")) == 3
    kill()
    start([])
    expect charted(sam) == [in_march("101", 1, 4), in_march("101", 4, 6), in_march("LOFT", 2, 3)]

    again = previewing_list(sam, first_list)
    expect import_figures(again) == "0 0 0 3 0" and again.is_visible("There's nothing to do.")
    expect again.texts(css("#import footer button")).last() == "Close"
    expect count_writes_containing("Second guest") == 0 and not began.was_logged("Second guest")
  })
}

test "nor is a name that's in the column picked for the room" {
  play(() => {
    (sam, began) = (team_on(1).sam, checkpoint())
    tab = previewing_list(sam, list_of([line("101", 1, 4), line("Second guest", 1, 4)]))
    tab.click("Import")
    expect charted(sam) == [in_march("101", 1, 4)]
    expect count_writes_containing("Second guest") == 0 and not began.was_logged("Second guest")
  })
}

test "the browser doesn't keep a pasted list, as it does other typing" {
  play(() => {
    tab = pasting(team_on(1).sam, first_list)
    scenarios.wait(5s)
    tab.hide()
    on_device = [test_tabs.TabStorageArea.local, :session].flat_map(area => {
      tab.stored_keys(area).filter_map(key => tab.stored(area, key))
    })

    expect not on_device.join(" ").contains("Second guest")
  })
}

const german_file =
  "\u{feff}Zimmer;Anreise;Abreise\r\n102;02.03.2027;03.03.2027\r\n103;13/03/2027;15/03/2027\r\n"

test "a file's columns and the order of its dates are picked, and offered to the next supervisor" {
  play(() => {
    sam = team_on(1).sam
    tab = pasting(sam, "")
    choose_file(tab, german_file)
    tab.click("Preview")
    expect tab.is_visible("Pick the column that has the room.")
    for (field, heading) in [("Room", "Zimmer"), ("Arrival", "Anreise"), ("Departure", "Abreise")] {
      tab.type(field, heading)
    }

    tab.click("Preview")
    expect tab.is_visible("Pick whether these dates have the day or the month first.")
    tab.type(order_field, "month_first")
    tab.click("Preview")
    expect rows(tab, "New stays") == ["102 | Feb 3, 2027 | Mar 3, 2027"]
    expect rows(tab, "Skipped lines") == ["3 | 103 | Its arrival can't be read as a date."]

    tab.click("Back")
    tab.type(order_field, "day_first")
    tab.click("Preview")
    expect import_figures(tab) == "2 0 0 0 0"
    tab.click("Import")
    expect tab.is_visible("Stay in 102 from Tue, Mar 2 to Wed, Mar 3")
    tab.click("Next week")
    expect tab.is_visible("Stay in 103 from Sat, Mar 13 to Mon, Mar 15")

    office = signed_in("admin").open_tab("/stays")
    office.click("Import a list")
    choose_file(office, german_file)
    expect office.texts(css("#import option:checked"))
      == ["Zimmer", "Anreise", "Abreise", "Not picked", "Day first, as in 31/03/2027"]
    office.click("Preview")
    expect import_figures(office) == "0 0 0 2 0"
  })
}

test "the preview gives each skipped line's number and reason" {
  play(() => {
    tab = previewing_list(team_on(1).sam, list_of(faulty_lines()))
    expect import_figures(tab) == "2 0 0 0 5"
    expect rows(tab, "Skipped lines") == [
      "2 | 999 | The hotel has no such room.",
      "3 | 101 | Its arrival can't be read as a date.",
      "4 | 101 | It isn't 1 to 366 nights.",
      "5 | 102 | It shares a night with another line in that room.",
      "6 | 102 | It shares a night with another line in that room.",
    ]
  })
}

test "a line with more cells than headings is skipped, unless they're empty" {
  play(() => {
    tab = previewing_list(team_on(1).sam, """
      Room,Arrival,Departure,Guest,Status
      101,2027-03-01,2027-03-03,Guest, First,Cancelled
      101,2027-03-02,2027-03-04,Second guest,In house,,
      """)

    expect import_figures(tab) == "1 0 0 0 1"
    expect rows(tab, "Skipped lines") == ["2 |  | It has more cells than there are headings."]
    expect rows(tab, "New stays") == ["101 | Mar 2, 2027 | Mar 4, 2027"]
  })
}

fn warnings(tab: BrowserTab) -> List<Text> { tab.texts(css("#import .line-breaks")) }

fn four_guests(second: Str, third: Str) -> Text {
  """
    Guest|Room|Arrival|Departure
    First guest|101|2027-03-01|2027-03-04
    {second}|102|2027-03-01|2027-03-04
    {third}|103|2027-03-01|2027-03-04
    Fourth guest|104|2027-03-01|2027-03-04
    """.replace("|", "\t")
}

const swallowed = "so a stray quotation mark may have swallowed the lines after it."

test "the preview warns of a line that ditto marks have run into the next" {
  set_time_limit(2m)
  play(() => {
    sam = team_on(1).sam
    tab = previewing_list(sam, four_guests(`"`, `"`))
    expect warnings(tab) == ["Check line 3 It has a line break inside quotation marks, {swallowed}"]
    expect import_figures(tab) == "3 0 0 0 0"
    if each(true, false) {
      tab.click("Import")
      expect charted(sam) == ["101", "103", "104"].map(room => in_march(room, 1, 4))
    } else {
      tab.click("Back")
      tab.type(paste_field, four_guests("Second guest", "Third guest"))
      tab.click("Preview")
      expect import_figures(tab) == "4 0 0 0 0" and warnings(tab).is_empty()
    }
  })
}

test "it warns of the headings and of a skipped line too, above the stays and in a new preview" {
  set_time_limit(2m)
  play(() => {
    sam = team_on(1).sam
    tab = previewing_list(sam, """
      "Guest's
      name",Room,Arrival,Departure
      "Guest, First",101,2027-03-01,2027-03-04
      Second guest,102,2027-03-01,2027-03-04,"Late
      "
      """)

    sam.enters_stay("101", 2, 3)
    tab.click("Import")
    expect tab.has_text(css("#import"), "nothing was imported")
      and import_figures(tab) == "1 1 0 0 1"
    expect warnings(tab)
      == ["Check lines 1 and 3 Each has a line break inside quotation marks, {swallowed}"]
    expect tab.bounding_box(css(".line-breaks")).y < tab.bounding_box(css("#import .stats")).y
  })
}

test "a list that can't be split, or a file that isn't text, can't be previewed" {
  play(() => {
    tab = pasting(team_on(1).sam, list_of([line("101", 1, 4), `"102,2027-03-01`]))
    expect tab.is_visible("Line 3 can't be split into cells. Check its quotation marks.")
    expect not tab.is_visible("Preview")
    choose_file(tab, "PK\u{3}\u{4}\0\0")
    expect tab.is_visible("That file couldn't be read as text. Save it as CSV first.")
    tab.click("Paste instead")
    tab.type(paste_field, list_of([]))
    tab.click("Preview")
    expect import_figures(tab) == "0 0 0 0 0"
  })
}

test "a preview that's out of date imports nothing, and gives way to the new one" {
  play(() => {
    Team { sam, ana, cy, .. } = extended_stay()
    tab = previewing_list(sam, list_of([line("101", 1, 6)]))
    found = "Room 101 · Sat, Mar 6 €30.00 found by Bo | Bo €30.00 Week of Mar 1"
    expect import_figures(tab) == "1 2 0 0 0"
    expect rows(tab, "Replaced stays")
      == ["101 | Mar 1, 2027 | Mar 4, 2027", "101 | Mar 4, 2027 | Mar 6, 2027"]
    expect rows(tab, "Tips that would change") == ["{found} | Ana €15.00 Bo €15.00 Week of Mar 1"]

    cy.cleans("101", [3])
    tab.click("Import")
    expect tab.has_text(css("#import [role=alert]"), "nothing was imported")
    expect charted(sam).size == 3
    expect rows(tab, "Tips that would change")
      == ["{found} | Ana €12.86 Bo €12.86 Cy €4.28 Week of Mar 1"]

    // Neither a tick elsewhere nor a lost reply is taken for another change.
    cy.cleans("102", [3])
    tab.set_network(:lost_reply(1), only: "imports/confirm")
    tab.click("Import")
    expect scenarios.becomes_true(10s, () => tab.is_visible("The list is imported."))
    expect ana.due() == 12.86
  })
}

test "the preview says that a removed stay's tip will wait, and fits a phone" {
  play(() => {
    tab = previewing_list(tipped_mid_stay().sam, list_of([line("101", 1, 5, status: "No show")]))
    expect rows(tab, "Removed stays") == ["101 | Mar 1, 2027 | Mar 5, 2027"]
    expect rows(tab, "Tips that would change")
      == ["Room 101 · Wed, Mar 3 €12.00 found by Ana | Ana €4.80 Bo €7.20 Week of Mar 1 | Waits"]

    tab.resize(360, 800)
    expect tab.bounding_boxes(css("#import td")).all(cell => cell.x + cell.width < 360.0)
  })
}

test "each of the preview's tables turns its own pages" {
  set_time_limit(2m)
  play(() => {
    lines = ["999", "101"].flat_map(room => List.filled_by(30, i => line(room, i + 1, i + 2)))
    tab = previewing_list(team_on(1).sam, list_of(lines))
    tab.click(css("[aria-label='Pages of skipped lines'] button", text: "2"))
    expect rows(tab, "Skipped lines")
      == List.filled_by(5, i => "{27 + i} | 999 | The hotel has no such room.")
    new_stays = rows(tab, "New stays")
    expect new_stays.size == 25 and new_stays[0] == "101 | Mar 1, 2027 | Mar 2, 2027"
  })
}

test "5,000 stays go in whole and are drawn a page at a time, and 5,001 are refused" {
  set_time_limit(3m)
  play(() => {
    sam = team_on(1).sam
    lines = List.filled_by(5_001, i => {
      arrival = calendar.step(march(1), i / 4)
      "{101 + i % 4},{arrival},{calendar.step(arrival, 1)}"
    })

    refused = pasting(sam, list_of(lines))
    expect refused.is_visible("That list has more than 5,000 lines. Import a shorter one.")
    expect not refused.is_visible("Preview")
    tab = previewing_list(sam, list_of(lines[..5_000]))
    expect import_figures(tab) == "5,000 0 0 0 0" and rows(tab, "New stays").size == 25
    tab.click("Import")
    expect preview_of(sam, lines[..5_000]).unchanged == 5_000
  })
}
