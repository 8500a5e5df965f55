import test_tabs { open_tab }
import server/scenarios
import ./account { sign_up_by_form }
import ./main { play }

test "a newcomer has no games, and a sign-out clears every tab" with scenarios, test_tabs {
  play(() => {
    tab = open_tab("/")
    sign_up_by_form(tab, "ann")
    expect tab.is_visible("You aren't in any games yet.")
    open_tab("/account").click("Sign out")
    expect tab.is_visible("Sign in") and not tab.is_visible("Your games")
  })
}
