// Submitting an answer, through the page.
import test_tabs { BrowserTab, css }
import server/scenarios { wait }
import ../main { play }
import ../playing
import ../testing/accounts { joined }
import ../testing/player_screens { open_puzzle, todays_puzzle }
import ../testing/players { pet_mark, progress_of }
import ../testing/puzzles { march, set_puzzles, vet_recipe }

with scenarios

// The pets and the times are Ann's, Bo's and Cy's.
fn choose(tab: BrowserTab, pets: [Str], times: [Str]) {
  for index, owner in ["Ann", "Bo", "Cy"] {
    tab.type("Pets for {owner}", pets[index])
    tab.type("Times for {owner}", times[index])
  }
}

test "the answer follows the grid, and choosing an item marks the grid" with test_tabs {
  play(() => {
    tab = open_puzzle(vet_recipe(1))
    tab.press_in("Ann and fish: blank", "y")
    expect tab.value("Pets for Ann") == "2" and tab.is_disabled("Submit answer")
    tab.type("Pets for Ann", "dog")
    expect tab.is_visible("Ann and dog: yes") and tab.count(css(".mark-yes")) == 1
    tab.type("Pets for Ann", "Pets…")
    expect tab.count(css(".mark-blank")) == 27
  })
}

test "passing over someone else's item shows the clash, and doesn't take it from them"
    with test_tabs {
  play(() => {
    tab = open_puzzle(vet_recipe(1))
    choose(tab, ["cat", "cat", "fish"], ["ten", "eleven", "nine"])
    expect tab.count(css("select.shared")) == 2 and tab.is_disabled("Submit answer")
    tab.type("Pets for Bo", "dog")
    expect tab.is_visible("Ann and cat: yes") and not tab.is_disabled("Submit answer")
  })
}

test "arrowing past an item that's been ruled out leaves its no in the grid" with test_tabs {
  play(() => {
    tab = open_puzzle(vet_recipe(1))
    tab.click("Cy and cat: blank")
    tab.press_in("Pets for Cy", "down")
    tab.press("down")
    expect tab.is_visible("Cy and dog: yes") and tab.is_visible("Cy and cat: no")
  })
}

type Arrow = up | down

test "any run of arrow keys changes only the cell that it ends on" (
  has_no: [Bool; 3],
  arrows: [Arrow; 5],
) with test_tabs {
  play(() => {
    (_, ann) = (set_puzzles([1]), joined("ann"))
    for pet in 0..3 {
      if has_no[pet] {
        ann.send(Server.playing.mark(march(1), pet_mark(pet, false)))
      }
    }

    var wanted = progress_of(ann).grid
    tab = ann.open_tab(todays_puzzle)
    for arrow in arrows { tab.press_in("Pets for Ann", arrow.name) }
    if tab.value("Pets for Ann").to_int() is some(pet) { wanted.apply(pet_mark(pet, true)) }
    expect progress_of(ann).grid == wanted
  })
}

test "a no doesn't come back once the player has marked its cell afresh" with test_tabs {
  play(() => {
    tab = open_puzzle(vet_recipe(1))
    tab.click("Cy and cat: blank")
    tab.press_in("Pets for Cy", "down")
    tab.click("Cy and cat: yes")
    tab.press("y")
    tab.press_in("Pets for Cy", "up")
    expect tab.count(css(".mark-blank")) == 27
  })
}

test "a player gives a wrong answer, and then the right one" with test_tabs {
  play(() => {
    tab = open_puzzle(vet_recipe(1))
    choose(tab, ["cat", "dog", "fish"], ["ten", "nine", "eleven"])
    tab.click("Submit answer")
    expect tab.is_visible("Not quite. That answer breaks at least one clue.")
    expect tab.is_visible("1 wrong answer so far") and tab.is_disabled("Submit answer")

    choose(tab, ["cat", "dog", "fish"], ["ten", "eleven", "nine"])
    tab.set_network(each(:ok, :lost_reply(1)))
    tab.click("Submit answer")
    wait(10s)
    expect tab.is_visible("You got it with no hints, after 1 wrong answer.")
    expect tab.texts(css(".solution li")) == ["Ann cat ten", "Bo dog eleven", "Cy fish nine"]
    expect not tab.has_text(css("body"), "already solved")
  })
}

test "hints alone take a player all the way" with test_tabs {
  play(() => {
    tab = open_puzzle(vet_recipe(1))
    for _ in 0..9 {
      tab.click("Next deduction")
      tab.click("Mark it")
    }

    tab.click("Submit answer")
    expect tab.is_visible("You got it on the first try, with 9 hints.")
    tab.click("One way to solve it, in 9 steps")
    expect tab.texts(css(".walkthrough li"))[0] == "Clue 2 says that Ann owns the cat."
  })
}
