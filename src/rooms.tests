import test_tabs { css }
import server/scenarios { anonymous }
import ./main { play }
import ./scenes/accounts { joined, signed_in }

with scenarios

test "a supervisor adds rooms by the range, and removes one" with test_tabs {
  play(() => {
    tab = signed_in("admin").open_tab("/hotel")
    expect tab.is_visible("There are no rooms yet.")
    tab.type("Rooms to add", "201, 101-103, 101")
    tab.click("Add rooms")
    tab.click("Remove room 102")
    expect tab.texts(css(".room-list li")) == ["101", "103", "201"]

    tab.type("Rooms to add", "310-301")
    tab.click("Add rooms")
    expect tab.has_text(css(".field-error"), "Write rooms like 101-112")
  })
}

test "a cleaner can see the rooms but not change them, and a stranger can do neither" {
  play(() => {
    signed_in("admin").send(Server.rooms.add("101"))
    ana = joined("Ana")
    expect ana.send(Server.rooms.add("102")) fails e and e.kind is :forbidden
    expect ana.send(Server.rooms.remove("101")) fails e and e.kind is :forbidden
    expect ana.send(Server.rooms.list()) == ["101"]
    expect anonymous().send(Server.rooms.list()) fails e and e.kind is :signed_out
  })
}

test "a room that's entered again is still one room, however it's typed" {
  play(() => {
    admin = signed_in("admin")
    admin.send(Server.rooms.add("102, Süd"))
    admin.send(
      Server.rooms.add(each("SÜD", "Su\u{308}d", "\u{a0}102", "\u{a0}102-102", "102\u{200b}"))
    )
    expect admin.send(Server.rooms.list()) == ["102", "SÜD"]
  })
}
