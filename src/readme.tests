// README.md's example, step by step. Change the two together.
import test_tabs { BrowserTab, css }
import server/scenarios { wait }
import ./main { play }
import ./scenes/accounts { signed_in }
import ./scenes/tables { rows }

fn open_screen(tab: BrowserTab, name: Str) { tab.click(css("nav a", text: name)) }

test "the example works on every day of the week" with scenarios, test_tabs {
  set_time_limit(3m)
  days_after_monday = each(0..7)
  play(() => {
    wait(24h * days_after_monday)
    tab = signed_in("admin").open_tab("/")
    open_screen(tab, "Hotel")
    tab.type("Rooms to add", "101")
    tab.click("Add rooms")

    open_screen(tab, "People")
    for name in ["Ana", "Bo"] {
      tab.type("Their name", name)
      tab.type("Their email", "{name.lower_ascii()}@example.com")
      tab.click("Invite")
    }

    open_screen(tab, "Stays")
    tab.click("Previous week")
    tab.click("Add a stay")
    expect tab.value("Arrives") == "2027-02-22"
    tab.type("Checks out", "2027-02-25")
    tab.click("Save stay")

    open_screen(tab, "My rooms")
    tab.type("Person", "Ana")
    tab.click("Previous week")
    tab.click("Tue, Feb 23: 0 rooms")
    tab.click("Room 101")

    tab.type("Person", "Bo")
    tab.click("Thu, Feb 25: 0 rooms")
    tab.click("Room 101")
    tab.type("Room", "101")
    tab.type("Amount (EUR)", "30.00")
    tab.click("Record tip")

    open_screen(tab, "Settle up")
    tab.click("Go to that week")
    expect rows(tab, "Balances")
      == ["Ana | €0.00 | €10.00 | Receives €10.00", "Bo | €30.00 | €20.00 | Hands in €10.00"]

    tab.click("Close the week")
    tab.click("Close it")
    tab.click("Mark Bo as handed in")
    tab.click("Mark Ana as paid")
    expect tab.texts(css("#balances .badge")) == ["Done", "Done"]
  })
}
