// Setting puzzles, through the page.
import test_tabs { css }
import server/scenarios
import ../account { joined }
import ../desk { editor, vet_recipe }
import ../main { play }
import ../playing { set_puzzles }

with scenarios

test "the desk lists the taken dates, and lets an editor withdraw their own" with test_tabs {
  play(() => {
    ed = set_puzzles([1, 2])
    editor("eve").send(Server.desk.schedule(vet_recipe(3)))
    tab = ed.open_tab("/")
    tab.click("Desk")
    expect tab.texts(css("td:nth-child(2)"))
      == ["At the vet Open", "At the vet", "Sealed until its date"]
    expect tab.texts(css("td:nth-child(3)")) == ["ed", "ed", "eve"]
    expect tab.count(css("td button")) == 1
    tab.click("Withdraw Mar 2")
    tab.click("Withdraw")
    expect tab.is_visible("The next day without a puzzle is Tuesday, March 2, 2027.")
  })
}

test "a player isn't offered the desk" with test_tabs {
  play(() => { expect not joined("ann").open_tab("/").is_visible("Desk") })
}
