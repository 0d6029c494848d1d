import test_tabs { css }
import server/scenarios { kill, start, wait }
import ./main { play }
import ./scenes/accounts { signed_in }
import ./scenes/lists { importing, line }
import ./scenes/team { Worker, changing_hotel, team_on }

with scenarios, test_tabs

test "the Stays screen says who made the last import that changed a stay, by the hotel's clock" {
  play(() => {
    (sam, admin) = (team_on(2).sam, signed_in("admin"))
    _ = admin.send(changing_hotel(time_zone: "Pacific/Honolulu"))
    expect admin.open_tab("/stays").count(css(".last-import")) == 0

    sam.client.send(importing(sam, [line("101", 1, 3)]))
    wait(2h)
    dee = Worker("Dee", :supervisor)
    dee.client.send(importing(dee, [line("101", 1, 3), line("999", 1, 3)]))
    kill()
    start([])
    tab = admin.open_tab("/stays")
    expect tab.texts(css(".last-import p")) == ["Last import by Sam, on Mar 1, 2027 at 11:00 PM."]

    dee.client.send(importing(dee, [line("101", 1, 3, status: "cancelled")]))
    tab.reload()
    expect tab.texts(css(".last-import p")) == ["Last import by Dee, on Mar 2, 2027 at 1:00 AM."]
  })
}
