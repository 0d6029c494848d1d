import test_tabs { css, open_tab }
import server/scenarios { anonymous, becomes_true }
import ./main { play }
import ./people
import ./scenes/accounts { joined, sign_in_by_form }
import ./scenes/team { Team, team_on }

test "signing in takes the right password, which its owner can change" with scenarios, test_tabs {
  play(() => {
    (_, tab) = (joined("ann"), open_tab("/"))
    sign_in_by_form(tab, "ann", "a-wrong-one")
    expect tab.is_visible("Those details don't match an account.")
    sign_in_by_form(tab, "ann", "a-password")
    tab.visit("/account")
    tab.type("Current password", "a-password")
    tab.type("New password", "another-password")
    tab.click("Change password")
    expect tab.is_visible("Your password has been changed.")
  })
}

test "a visitor gets the sign-in form, and no way to create an account" with scenarios, test_tabs {
  play(() => {
    tab = open_tab("/day")
    expect tab.is_visible("New here? Ask your supervisor to invite you.")
    expect tab.texts(css("button, a")) == ["Sign in", "Forgot your password?"]
  })
}

test "someone whose session ends signs in again there, and still has what they typed"
    with scenarios, test_tabs {
  set_time_limit(2m)
  play(() => {
    Team { sam, ana, .. } = team_on(1)
    tab = ana.client.open_tab("/day")
    tab.type("Room", "103")
    tab.type("Amount (EUR)", "5.00")
    _ = sam.client.send(Server.people.set_disabled(ana.id, true))
    expect becomes_true(1m, () => tab.is_visible("Your session has ended."))
    expect tab.is_visible("Sign in") and not tab.is_visible("Record tip")

    _ = sam.client.send(Server.people.set_disabled(ana.id, false))
    sign_in_by_form(tab, "ana", "a-password")
    expect tab.is_visible("Record tip") and not tab.is_visible("Your session has ended.")
    expect tab.value("Room") == "103" and tab.value("Amount (EUR)") == "5.00"
  })
}

test "nobody gets an account without an invitation" with scenarios {
  play(() => {
    joining = Server.account.join("bo", "bo@example.com", "a-password", each(none, ""))
    expect anonymous().send(joining) fails e and e.message == "You need an invitation to join."
    expect anonymous().send(Server.account.sign_in("bo@example.com", "a-password")) fails _
  })
}
