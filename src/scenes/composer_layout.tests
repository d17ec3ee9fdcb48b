// An editor can always reach and press the button that saves a puzzle.
import test_tabs { css }
import server/scenarios { wait }
import ../account { joined }
import ../desk { editor, regatta_recipe }
import ../main { play }
import ../playing { set_puzzles }
import ./marking { todays_puzzle }
import ./sight { Viewport }

with scenarios, test_tabs

fn unfold_preview(window: Viewport) {
  for title in ["The answer", "One way to solve it"] {
    window.tab.click(css("summary", showing: title))
  }
}

test "an editor publishes The Harbor Regatta with the pointer" {
  play(() => {
    tab = editor("ed").open_tab("/desk/new")
    window = Viewport(tab, each((390, 800), (1280, 800), (1366, 650), (1920, 950)))
    tab.click("The Harbor Regatta")
    wait(1s)
    if each(false, true) { unfold_preview(window) }
    window.scroll_to_bottom()
    window.press("Publish now")
    tab.click("Publish")
    expect joined("ann").open_tab(todays_puzzle).texts(css("h1")) == ["The Harbor Regatta"]
  })
}

test "an editor saves a revised Harbor Regatta with the pointer" {
  play(() => {
    ed = editor("ed")
    ed.send(Server.desk.schedule(regatta_recipe(2)))
    tab = ed.open_tab("/desk/puzzles/2027-03-02")
    window = Viewport(tab, (1280, 800))
    tab.type("Title", "Fog")
    wait(1s)
    window.scroll_to_bottom()
    window.press("Save")
    expect tab.texts(css("td:nth-child(2)")) == ["Fog"]
  })
}

test "an editor reads that a date is taken, and cancels with the pointer" {
  play(() => {
    tab = set_puzzles([2]).open_tab("/desk/new")
    window = Viewport(tab, (1280, 800))
    tab.click("The Harbor Regatta")
    tab.type("Date", "2027-03-02")
    wait(1s)
    window.scroll_to_bottom()
    window.press("Schedule")
    window.see(css(".form-error", text: "That date already has a puzzle. Pick another."))
    window.press("Cancel")
    expect tab.address() == "/desk"
  })
}
