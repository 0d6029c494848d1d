import test_tabs
import server/scenarios { wait }
import ./main { play }
import ./workday
import ./scenes/accounts { invited, signed_in }

with scenarios

test "an admin names the hotel and sets its clock, which decides what day it is" with test_tabs {
  play(() => {
    admin = signed_in("admin")
    tab = admin.open_tab("/hotel")
    tab.type("Hotel's name", "The Larches")
    tab.type("Currency", "gbp")
    tab.type("Time zone", "Pacific/Honolulu")
    tab.click("Save")
    expect admin.send(Server.hotel.details())
      == Details { name: "The Larches", currency: :gbp, time_zone: "Pacific/Honolulu" }

    // A scene starts just after 09:00 UTC on March 1, which is an hour before midnight there.
    expect "{admin.send(Server.workday.of(none, none)).today}" == "2027-02-28"
    wait(1h)
    expect "{admin.send(Server.workday.of(none, none)).today}" == "2027-03-01"
  })
}

test "only an admin changes the hotel's details, and only to a real time zone" {
  play(() => {
    (sam, _) = invited("Sam", :supervisor)
    saved = sam.send(Server.hotel.details())
    renaming = Server.hotel.update(Edit.of(saved, Details { ..saved, name: "Sam's" }))
    expect sam.send(renaming) fails e and e.kind is :forbidden

    moving = Server.hotel.update(Edit.of(saved, Details { ..saved, time_zone: "Mars/Olympus" }))
    expect signed_in("admin").send(moving) fails e
      and e.message == "Choose a time zone from the list."
  })
}
