// What every screen has to do, whoever opens it and however.
import test_tabs { css }
import server/scenarios
import ./main { play }
import ./rooms
import ./scenes/accounts { signed_in }
import ./scenes/stories { closed_week }
import ./scenes/team { team_on }

with scenarios, test_tabs

const screens: List<Href> = [
  "/day?day=2027-03-05",
  "/tips?week=2027-03-01",
  "/stays?week=2027-03-01",
  "/settle?week=2027-03-01",
  "/people",
  "/hotel",
]

test "each screen fits a phone, a tablet and a laptop" {
  set_time_limit(2m)
  play(() => {
    tab = closed_week().sam.client.open_tab("/")
    for width in [360, 768, 1024, 1280] {
      tab.resize(width, 800)
      for address in screens {
        tab.visit(address)
        expect tab.count(css("h1")) == 1 and not tab.overflows_horizontally(css("html"))
      }
    }
  })
}

test "a cleaner isn't offered a supervisor's screens, and is refused them" {
  play(() => {
    tab = team_on(1).ana.client.open_tab("/")
    expect tab.texts(css("nav a")) == ["My rooms", "My tips"]
    for address in screens[2..] {
      tab.visit(address)
      expect tab.is_visible("Go to the first screen")
    }
  })
}

test "a new hotel's screens say what to do first, even at the ends of the calendar" {
  play(() => {
    tab = signed_in("admin").open_tab("/")
    expect tab.is_visible("adding the hotel's rooms")
    for date in ["0000-01-01", "9999-12-31"] {
      for screen in ["day", "tips", "stays", "settle"] {
        tab.visit("/{screen}?day={date}&week={date}")
        tab.click("Previous week")
        tab.click("Next week")
        tab.click("Back to today")
      }
    }

    tab.visit("/day")
    expect tab.is_visible("A supervisor has to add the hotel's rooms first.")
  })
}

test "in a large hotel, a cleaner finds a room by typing its number" {
  play(() => {
    team = team_on(1)
    team.sam.client.send(Server.rooms.add("201-230, 301-330"))
    tab = team.ana.client.open_tab("/day")
    expect tab.texts(css(".floor h3")) == ["Floor 1", "Floor 2", "Floor 3"]
    tab.type("Find a room", "17")
    expect tab.texts(css(".door b")) == ["217", "317"]
  })
}
