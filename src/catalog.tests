import test_tabs { open_tab }
import server/scenarios
import ./account { join_by_form }
import ./main { play }

test "a newcomer is told that there's no puzzle yet, and can sign out" with scenarios, test_tabs {
  play(() => {
    tab = open_tab("/")
    join_by_form(tab, "ann")
    expect tab.is_visible("There's no puzzle today")
    tab.click("Your menu")
    tab.click("Sign out")
    expect tab.is_visible("Sign in")
  })
}
