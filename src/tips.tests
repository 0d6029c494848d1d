import test_tabs { css }
import server/scenarios { kill, start, wait }
import ./main { play }
import ./scenes/accounts { signed_in }
import ./scenes/days { march }
import ./scenes/team { changing_hotel, found_by, team_on }

with scenarios

test "a cleaner records a tip, is reminded to tick its room, and removes it" with test_tabs {
  play(() => {
    ana = team_on(2).ana
    ana.finds(3.00, "101", 1)
    tab = ana.client.open_tab("/day")
    tab.type("Room", "102")
    tab.type("Amount (EUR)", each("7.5", "7,50"))
    tab.click("Record tip")
    expect tab.texts(css(".found-tips b")) == ["€7.50 in room 102"]

    reminder = "This room isn't ticked. Tick it if you cleaned it."
    expect tab.is_visible(reminder)
    tab.click("Room 102")
    expect not tab.is_visible(reminder)

    tab.click("Remove €7.50 in room 102")
    tab.click("Remove")
    expect found_by(ana, 2).is_empty() and found_by(ana, 1).size == 1
  })
}

test "an amount that can't be a tip is refused at its field" with test_tabs {
  play(() => {
    ana = team_on(1).ana
    tab = ana.client.open_tab("/day")
    tab.type("Room", "102")
    for amount in ["0", "-5", "10000", "1.234", "five"] {
      tab.type("Amount (EUR)", amount)
      tab.click("Record tip")
      expect tab.count(css(".field-error")) == 1 and found_by(ana, 1).is_empty()
    }
  })
}

test "two and a half thousand isn't recorded as two and a half" with test_tabs {
  play(() => {
    ana = team_on(1).ana
    tab = ana.client.open_tab("/day")
    tab.type("Room", "102")
    tab.type("Amount (EUR)", each("2,500", "2.500"))
    tab.click("Record tip")
    expect found_by(ana, 1) == []
    expect tab.count(css(".field-error")) == 1

    tab.type("Amount (EUR)", "2500")
    tab.click("Record tip")
    expect found_by(ana, 1).map(tip => tip.amount) == [2500.00]
  })
}

test "a tip is recorded once, whatever the network does" with test_tabs {
  play(() => {
    ana = team_on(1).ana
    tab = ana.client.open_tab("/day")
    tab.type("Room", "101")
    tab.type("Amount (EUR)", "5")
    tab.set_network(each(:lost_request(1), :lost_reply(1), :repeat(5s)))
    tab.click("Record tip")
    wait(45s)
    expect found_by(ana, 1).size == 1
  })
}

test "a tip is recorded once if it's sent again after a restart" {
  play(() => {
    ana = team_on(1).ana
    same_call = ana.client.with_header("idempotency-key", "first-tip")
    same_call.send(Server.tips.add(ana.id, march(1), "101", 5.00))
    kill()
    start([])
    same_call.send(Server.tips.add(ana.id, march(1), "101", 5.00))
    expect found_by(ana, 1).size == 1
  })
}

test "only its finder or a supervisor records or removes a tip" {
  play(() => {
    team = team_on(1)
    adding = Server.tips.add(team.ana.id, march(1), "101", 5.00)
    expect team.bo.client.send(adding) fails e and e.kind is :forbidden
    team.sam.client.send(adding)

    removing = Server.tips.remove(found_by(team.ana, 1)[0].id)
    expect team.bo.client.send(removing) fails e and e.kind is :not_found
    team.sam.client.send(removing)
    expect team.ana.client.send(removing) fails e and e.message == "That tip has been removed."
  })
}

test "a tip needs a real room and a day that has come, and then holds its room and currency" {
  play(() => {
    team = team_on(1)
    expect team.ana.finds(5.00, "101", 2) fails e and e.message == "March 2 hasn't come yet."
    expect team.ana.finds(5.00, "999", 1) fails e and e.message == "There's no room 999."

    team.ana.finds(5.00, "101", 1)
    admin = signed_in("admin")
    expect admin.send(Server.rooms.remove("101")) fails e and e.message.contains("can't be removed")
    expect admin.send(changing_hotel(currency: :gbp)) fails e
      and e.message == "The currency can't change once tips have been recorded."
  })
}
