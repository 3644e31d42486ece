// Scenes in which someone signs in or out, or changes their password.
import test_tabs { open_tab }
import server/scenarios { anonymous, checkpoint }
import ../account
import ../catalog
import ../helpers/accounts { joined, mailed_code, sign_in_by_form, signed_in }
import ../main { play }
import ../reset

with scenarios, test_tabs

test "signing in takes the right password, which its owner can change" {
  play(() => {
    (_, tab) = (joined("ann"), open_tab("/"))
    sign_in_by_form(tab, "ann", "a-wrong-one")
    expect tab.is_visible("Those details don't match an account.")
    sign_in_by_form(tab, "ann", "a-password")
    tab.visit("/account")
    tab.type("Current password", "a-password")
    tab.type("New password", "another-password")
    tab.click("Change password")
    expect tab.is_visible("Your password has been changed.")
  })
}

test "a mailed link replaces a forgotten password, and works once" {
  play(() => {
    (old_session, tab, since) = (joined("ann"), open_tab("/"), checkpoint())
    tab.click("Forgot your password?")
    tab.type("Email", "ann@example.com")
    tab.click("Send a link")
    code = mailed_code("ann", since)

    tab.visit("/reset#{code}")
    tab.type("Password", "another-password")
    tab.click("Set password")
    tab.click("Sign in with it")
    sign_in_by_form(tab, "ann", "another-password")
    expect tab.is_visible("Sign out")
    expect old_session.send(Server.account.my_name()) fails e and e.kind is :signed_out
    expect anonymous().send(Server.reset.set_password(code, "a-third-password")) fails _
  })
}

test "signing out clears every tab" {
  play(() => {
    signed_in("admin").send(Server.catalog.add(:line, "North"))
    tab = open_tab("/workshop")
    _ = joined("ann")
    sign_in_by_form(tab, "ann", "a-password")
    expect tab.is_visible("North")
    open_tab("/workshop").click("Sign out")
    expect tab.is_visible("Sign in") and not tab.is_visible("North")
  })
}
