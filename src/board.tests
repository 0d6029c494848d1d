import test_tabs { css }
import server/scenarios
import ./main { play }
import ./scenes/stories { first_week }

with scenarios, test_tabs

test "the board shows who cleaned each room on each day, and its tips" {
  play(() => {
    team = first_week()
    team.ana.cleans("101", [7])
    team.ana.finds(2.50, "101", 7)
    tab = team.sam.client.open_tab("/")
    expect tab.texts(css("[aria-label='Room 101'] .cleaners"))
      == ["Ana", "Ana", "Bo", "Cy", "Ana", "Ana, Bo"]
    expect tab.texts(css(".tip")) == ["€20.00", "€12.50", "€6.00"]

    // Ana's cleaning before the guest came to 102 is the only one outside a stay, on Tuesday
    // morning.
    expect tab.texts(css(".outside .cleaners")) == ["Ana"]
    expect tab.attribute(css(".outside"), "style") == "grid-column-start: 4;"

    tab.click("Next week")
    expect tab.count(css(".recorded")) == 0
  })
}
