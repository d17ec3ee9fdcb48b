// Marking the grid, through the page.
import test_tabs { css }
import server/scenarios { becomes_true, wait }
import ../main { play }
import ../testing/accounts { joined }
import ../testing/player_screens { open_puzzle, todays_puzzle }
import ../testing/puzzles { set_puzzles, vet_recipe }

with scenarios

test "a puzzle shows its clues, and a cell for every pair" with test_tabs {
  play(() => {
    tab = open_puzzle(vet_recipe(1))
    expect tab.is_visible("Monday, March 1, 2027 · Medium · Set by ed")
    expect tab.texts(css(".clue")) == [
      "Neither whoever owns the fish nor whoever owns the cat comes at eleven.",
      "Ann owns the cat.",
      "Whoever comes at eleven either is Bo or owns the fish, but not both.",
      "Whoever owns the cat comes at ten.",
    ]
    expect tab.texts(css("th[scope=row]")) == ["Ann", "Bo", "Cy", "nine", "ten", "eleven"]
    expect tab.texts(css("[aria-label=Grid] th[scope=col]"))
      == ["cat", "dog", "fish", "nine", "ten", "eleven"]
    expect tab.attribute(css("#cell-4-2"), "aria-label") == "fish and ten: blank"
    expect tab.count(css(".cell")) == 27
    expect tab.has_text(css(".notes"), "Times, in order: nine, ten, eleven.")
  })
}

test "clicks go from no to yes to blank, and a yes crosses out its rivals" with test_tabs {
  play(() => {
    tab = open_puzzle(vet_recipe(1))
    tab.click("Bo and fish: blank")
    tab.click("Bo and fish: no")
    expect tab.count(css(".mark-crossed_out")) == 4
    tab.press_in("Bo and cat: no, because of a yes", "y")
    expect tab.count(css(".mark-clashing")) == 2
    tab.press("backspace")
    tab.click("Bo and fish: yes")
    expect tab.count(css(".mark-blank")) == 27
  })
}

test "the arrow keys move through the grid, and stop at its edge" with test_tabs {
  play(() => {
    tab = open_puzzle(vet_recipe(1))
    tab.press_in("Cy and fish: blank", "down")
    tab.press("right")
    tab.press("n")
    expect tab.is_focused("fish and nine: no")
  })
}

test "marks and ticked clues are saved, and show on another device" with test_tabs {
  play(() => {
    (_, ann) = (set_puzzles([1]), joined("ann"))
    (laptop, phone) = (ann.open_tab(todays_puzzle), ann.open_tab(todays_puzzle, browser: "phone"))
    laptop.click("Bo and cat: blank")
    laptop.click("Done with clue 2")
    expect becomes_true(5s, () => phone.is_visible("Bo and cat: no"))
    laptop.reload()
    expect laptop.is_visible("Bo and cat: no")
    expect laptop.texts(css(".struck .clue")) == ["Ann owns the cat."]
  })
}

test "a mark shows at once, and goes if it can't be saved" with test_tabs {
  play(() => {
    tab = open_puzzle(vet_recipe(1))
    tab.set_network(:offline)
    tab.click("Bo and cat: blank")
    expect tab.is_visible("Bo and cat: no")
    wait(1m)
    expect tab.is_visible("Bo and cat: blank")
    expect tab.has_text(css("body"), "The server can't be reached")
  })
}

test "a late or repeated mark doesn't undo a newer one" with test_tabs {
  play(() => {
    tab = open_puzzle(vet_recipe(1))
    tab.set_network(each(:late_request(5s), :repeat(5s), :lost_reply(1)))
    tab.click("Bo and cat: blank")
    tab.click("Bo and cat: no")
    wait(20s)
    tab.reload()
    expect tab.is_visible("Bo and cat: yes")
  })
}

test "tomorrow's address shows nothing of its puzzle" with test_tabs {
  play(() => {
    _ = set_puzzles([2])
    tab = joined("ann").open_tab("/puzzles/2027-03-02")
    expect tab.is_visible("No puzzle has opened for that date.")
  })
}

test "clearing the grid can be undone, and a mark redone" with test_tabs {
  play(() => {
    tab = open_puzzle(vet_recipe(1))
    tab.click("Bo and cat: blank")
    tab.press_in("Cy and nine: blank", "y")
    tab.click("Clear")
    expect tab.count(css(".mark-blank")) == 27
    tab.click("Undo")
    tab.press("ctrl+z")
    expect tab.is_visible("Bo and cat: no") and tab.is_visible("Cy and nine: blank")
    tab.click("Redo")
    tab.reload()
    expect tab.is_visible("Bo and cat: no") and tab.is_visible("Cy and nine: yes")
  })
}

test "a double click makes a yes, and a new mark ends what could be redone" with test_tabs {
  play(() => {
    tab = open_puzzle(vet_recipe(1))
    tab.click("Bo and cat: blank")
    tab.click("Undo")
    tab.double_click(css("#cell-0-0"))
    expect tab.is_visible("Ann and cat: yes") and tab.is_disabled("Redo")
  })
}

test "only its editor is told that a puzzle won't count" with test_tabs {
  play(() => {
    warning = "you'll stay off its scoreboard"
    expect set_puzzles([1]).open_tab(todays_puzzle).has_text(css("main"), warning)
    expect not joined("ann").open_tab(todays_puzzle).has_text(css("main"), warning)
  })
}
