import test_tabs
import server/scenarios { wait }
import ./main { play }
import ./workday
import ./scenes/accounts { joined, signed_in }
import ./scenes/team { changing_hotel }

with scenarios

test "an admin names the hotel and sets its clock, which decides what day it is" with test_tabs {
  play(() => {
    admin = signed_in("admin")
    tab = admin.open_tab("/hotel")
    tab.type("Hotel's name", "The Larches")
    tab.type("Currency", "gbp")
    tab.type("Time zone", "Pacific/Honolulu")
    tab.click("Save")
    expect admin.send(Server.hotel.details())
      == Details { name: "The Larches", currency: :gbp, time_zone: "Pacific/Honolulu" }

    // A scene starts just after 09:00 UTC on March 1, which is an hour before midnight there.
    expect "{admin.send(Server.workday.of(none, none)).today}" == "2027-02-28"
    wait(1h)
    expect "{admin.send(Server.workday.of(none, none)).today}" == "2027-03-01"
  })
}

test "only an admin changes the hotel's details, and only to a real time zone" {
  play(() => {
    sam = joined("Sam", :supervisor)
    expect sam.send(changing_hotel(name: "Sam's")) fails e and e.kind is :forbidden
    expect signed_in("admin").send(changing_hotel(time_zone: "Mars/Olympus")) fails e
      and e.message == "Choose a time zone from the list."
  })
}
