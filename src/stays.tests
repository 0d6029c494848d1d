import tasks
import test_tabs { BrowserTab, css }
import server/scenarios { TestClient }
import ./main { play }
import ./rooms
import ./scenes/accounts { joined, signed_in }
import ./scenes/chart { stays_shown }
import ./scenes/days { in_march }

with scenarios

fn with_rooms() -> TestClient {
  admin = signed_in("admin")
  admin.send(Server.rooms.add("101-102"))
  admin
}

test "a supervisor enters a stay from the board, extends it, and removes it" with test_tabs {
  play(() => {
    admin = with_rooms()
    tab = admin.open_tab("/stays")
    tab.click("Add a stay in 102 from Tue, Mar 2")
    tab.type("Checks out", "2027-03-05")
    tab.click("Save stay")
    tab.click("Stay in 102 from Tue, Mar 2 to Fri, Mar 5")
    tab.type("Checks out", "2027-03-09")
    tab.click("Save stay")
    expect stays_shown(admin).map(stay => stay.details) == [in_march("102", 2, 9)]

    tab.click("Next week")
    expect tab.is_visible("Mar 8 – Mar 14, 2027")
    tab.click("Stay in 102 from Tue, Mar 2 to Tue, Mar 9")
    tab.click("Remove stay")
    tab.click("Remove")
    expect tab.count(css(".stay")) == 0 and stays_shown(admin).is_empty()
  })
}

// Returns the grid lines that a part of the board is drawn between, as in "3 / 11".
fn lines_of(tab: BrowserTab, label: Str) -> Text {
  style = tab.attribute(label, "style") else ""
  (style.cut(':').1 else "").replace(";", "").trim()
}

test "a bar runs from the evening of arrival to the morning of checkout, cut to the week"
    with test_tabs {
  play(() => {
    admin = with_rooms()
    admin.send(Server.stays.add(in_march("101", 6, 9)))
    tab = admin.open_tab("/stays")
    label = "Stay in 101 from Sat, Mar 6 to Tue, Mar 9"
    expect lines_of(tab, "Add a stay in 101 from Sat, Mar 6") == "12"
    expect lines_of(tab, label) == "13 / 16"
    tab.click("Next week")
    expect lines_of(tab, label) == "2 / 5"
    expect tab.is_disabled("Add a stay in 101 from Mon, Mar 8")
    expect not tab.is_disabled("Add a stay in 101 from Tue, Mar 9")
  })
}

test "dates that are backwards, or that clash, are explained" with test_tabs {
  play(() => {
    admin = with_rooms()
    admin.send(Server.stays.add(in_march("101", 3, 6)))
    tab = admin.open_tab("/stays")
    tab.click("Add a stay")
    for (check_out, message) in [
      ("2027-03-01", "Checkout has to be after the day of arrival."),
      ("2072-03-02", "That's more than a year. Check the dates."),
      ("2027-03-04", "Room 101 already has a guest from March 3 to March 6."),
    ] {
      tab.type("Checks out", check_out)
      tab.click("Save stay")
      expect tab.has_text(css("dialog"), message)
    }
  })
}

test "a guest may arrive on the day that another leaves, but two never share a night" {
  play(() => {
    admin = with_rooms()
    for stay in [in_march("101", 3, 6), in_march("101", 6, 7), in_march("101", 1, 3)] {
      admin.send(Server.stays.add(stay))
    }

    for (check_in, check_out) in [(3, 6), (4, 5), (2, 4), (5, 9), (1, 20)] {
      expect admin.send(Server.stays.add(in_march("101", check_in, check_out))) fails e
        and e.message.contains("already has a guest")
    }

    first = copy stays_shown(admin)[0]
    extending = Edit.of(first.details, in_march("101", 1, 4))
    expect admin.send(Server.stays.update(first.id, extending)) fails e
      and e.message.contains("already has a guest")
    expect admin.send(Server.stays.add(in_march("999", 1, 2))) fails e
      and e.message == "There's no room 999."
    expect admin.send(Server.rooms.remove("101")) fails e and e.message.contains("can't be removed")
  })
}

test "of several clashing stays that are entered at once, just one is saved" {
  play(() => {
    admin = with_rooms()
    replies = tasks.map_index(4, i => admin.post_call(Server.stays.add(in_march("101", i + 1, 6))))
    expect replies.count(reply => reply.status() == 200) == 1 and stays_shown(admin).size == 1
  })
}

test "a stay can't be changed from a screen that's out of date, or by a cleaner" {
  play(() => {
    (admin, ana) = (with_rooms(), joined("Ana"))
    admin.send(Server.stays.add(in_march("101", 1, 3)))
    seen = copy stays_shown(admin)[0]
    updating = Server.stays.update(seen.id, Edit.of(seen.details, in_march("101", 1, 4)))
    removing = Server.stays.remove(Seen.of(seen))
    expect ana.send(updating) fails e and e.kind is :forbidden
    expect ana.send(removing) fails e and e.kind is :forbidden
    expect ana.send(Server.stays.add(in_march("102", 1, 3))) fails e and e.kind is :forbidden

    _ = admin.send(updating)
    expect admin.send(updating) fails e and e.code == "changed_elsewhere"
    expect admin.send(removing) fails e and e.code == "changed_elsewhere"
  })
}
