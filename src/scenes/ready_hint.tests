// Being told that an answer is ready to submit, through the page.
import test_tabs { BrowserTab, css }
import server/scenarios { wait }
import /share/grid { Change, Shape }
import /share/theme { Theme }
import ../desk { Recipe }
import ../main { play }
import ../playing
import ../testing/accounts { editor, joined }
import ../testing/player_screens { open_puzzle, score_rows, todays_puzzle }
import ../testing/puzzles { march, regatta_recipe, vet_recipe }
import ../testing/sample_themes { vet_theme }
import ../testing/sight { Viewport }

with scenarios, test_tabs

const ready = "Your answer is right. Submit it."

// The answer to The Harbor Regatta, as each menu and its choice.
const right_picks: List<(Text, Text)> = [
  ("Boats for Nadia", "Osprey"), ("Flags for Nadia", "teal"), ("Places for Nadia", "first"),
  ("Boats for Oscar", "Petrel"), ("Flags for Oscar", "black"), ("Places for Oscar", "second"),
  ("Boats for Priya", "Puffin"), ("Flags for Priya", "gold"), ("Places for Priya", "fourth"),
  ("Boats for Quinn", "Tern"), ("Flags for Quinn", "white"), ("Places for Quinn", "third"),
  ("Boats for Rosa", "Heron"), ("Flags for Rosa", "orange"), ("Places for Rosa", "fifth"),
]

const swapped_boats: List<(Text, Text)> = [
  ("Boats for Nadia", "Petrel"), ("Boats for Oscar", "Osprey"),
]

fn pick(tab: BrowserTab, picks: [(Text, Text)]) {
  for (menu, choice) in picks { tab.type(menu, choice) }
}

fn open_regatta(picks: [(Text, Text)]) -> BrowserTab {
  tab = open_puzzle(regatta_recipe(1))
  pick(tab, picks)
  tab
}

fn ask(tab: BrowserTab) -> Text {
  tab.click("Next deduction")
  tab.texts(css(".advice"))[0]
}

fn shows_nothing_ready(tab: BrowserTab) -> Bool {
  not tab.has_text(css("body"), "is right") and not tab.is_visible("Submit it")
}

test "an answer from the menus is called right by one hint, whose button submits it" {
  play(() => {
    tab = open_regatta(right_picks)
    expect tab.count(css(".mark-yes")) == 15 and shows_nothing_ready(tab)
    expect ask(tab) == ready
    expect tab.texts(css(".panel button")) == ["Next deduction", "Submit it"]
    expect tab.count(css(".given, .target, .cited")) == 0
    expect ask(tab) == ready and tab.is_visible("1 hint taken")
    expect tab.is_visible("Nobody has solved this one yet.") and not tab.is_visible("Solved!")

    tab.set_network(each(:ok, :lost_reply(1)))
    tab.click("Submit it")
    wait(10s)
    expect tab.is_visible("You got it on the first try, with 1 hint.")
    expect score_rows(tab) == ["1 ann (you) 1 0"]
    expect not tab.has_text(css("body"), "already solved")
  })
}

test "an answer that lacks one yes gets a deduction, until that's marked" {
  play(() => {
    tab = open_regatta(right_picks[..14])
    expect ask(tab) == "Clue 6 says that whoever flies the gold flag finishes fourth."
    expect shows_nothing_ready(tab)
    tab.type("Places for Rosa", "fifth")
    expect shows_nothing_ready(tab)
    expect ask(tab) == ready and tab.is_visible("2 hints taken")
  })
}

test "a whole answer that's wrong gets a warning, and mending it tells nothing" {
  play(() => {
    tab = open_regatta(right_picks + swapped_boats)
    expect ask(tab) == "Your yes for Nadia and Petrel is wrong. Check what you built on it, too."
    expect shows_nothing_ready(tab)
    pick(tab, right_picks[..4])
    expect not tab.is_disabled("Submit answer") and shows_nothing_ready(tab)
    expect ask(tab) == ready and tab.is_visible("2 hints taken")
  })
}

test "a wrong mark in a lower block is pointed out before the answer is called right" {
  play(() => {
    tab = open_regatta(right_picks)
    tab.press_in("Osprey and teal: blank", "n")
    expect ask(tab) == "Your no for Osprey and teal is wrong. Check what you built on it, too."
    expect shows_nothing_ready(tab)
    tab.click("Fix it")
    expect ask(tab) == ready
  })
}

test "hints alone take the walkthrough's steps, and then say to submit" {
  set_time_limit(2m)
  play(() => {
    // With this seed, the answer is whole before the grid is full.
    (ed, recipe) = (editor("ed"), Recipe { ..regatta_recipe(1), seed: 5 })
    previewed = ed.send(Server.desk.preview(recipe)).walkthrough
    ed.send(Server.desk.schedule(recipe))
    tab = joined("ann").open_tab(todays_puzzle)
    var taken = List<Text>()
    while tab.count(css("select.picked")) < 15 {
      taken.push(ask(tab))
      tab.click("Mark it")
    }

    expect ask(tab) == ready and tab.count(css(".mark-blank")) > 0
    tab.click("Submit it")
    tab.click("One way to solve it, in {taken.size} steps")
    expect tab.texts(css(".walkthrough li")) == taken and previewed == taken
    expect score_rows(tab) == ["1 ann (you) {taken.size + 1} 0"]
  })
}

test "a grid with every cell marked rightly gets the same hint" {
  play(() => {
    (ed, ann, recipe) = (editor("ed"), joined("ann"), regatta_recipe(1))
    ed.send(Server.desk.schedule(recipe))
    answer = ed.send(Server.desk.preview(recipe)).answer
    cells = Shape { lists: 4, items: 5 }.cells()
    changes = cells.map(cell => Change { cell, mark: answer.pairs(cell.first, cell.second) })
    ann.send(Server.playing.mark(march(1), changes))
    tab = ann.open_tab(todays_puzzle)
    expect tab.count(css(".mark-yes, .mark-no")) == 150 and shows_nothing_ready(tab)
    expect ask(tab) == ready and tab.is_visible("Submit it")
  })
}

test "so do the three right yeses of the smallest puzzle" {
  play(() => {
    tab = open_puzzle(Recipe {
      ..vet_recipe(1),
      theme: Theme { ..vet_theme, lists: vet_theme.lists[..2] },
    })

    pick(tab, [("Pets for Ann", "cat"), ("Pets for Bo", "dog"), ("Pets for Cy", "fish")])
    expect ask(tab) == ready
    tab.click("Submit it")
    expect tab.is_visible("Solved!")
  })
}

test "on a phone, the hint and its button are in view together, until a mark changes" {
  set_time_limit(2m)
  play(() => {
    tab = open_regatta(right_picks)
    window = Viewport(tab, (390, 800))
    window.scroll_to_bottom()
    expect ask(tab) == ready
    for target in [css(".advice"), "Submit it"] { window.see(target) }
    tab.reload()
    expect tab.is_visible(ready)
    for target in [css(".advice"), "Submit it"] { window.see(target) }

    tab.click("Rosa and fifth: yes")
    expect shows_nothing_ready(tab)
    tab.press("y")
    expect ask(tab) == ready and tab.is_visible("1 hint taken")
    window.press("Submit it")
    window.see(css(".verdict h2"))
  })
}

test "the hint and its button go at once, without waiting for a mark to be saved" {
  set_time_limit(2m)
  play(() => {
    tab = open_regatta(right_picks)
    expect ask(tab) == ready
    tab.set_network(each(:late_request(5s), :lost_reply(1), :offline))
    tab.click(each("Rosa and fifth: yes", "Osprey and black: blank"))
    for _ in 0..10 {
      expect shows_nothing_ready(tab)
      wait(1s)
    }
  })
}

test "a hint that arrives late doesn't call an answer right that has changed since" {
  play(() => {
    tab = open_regatta(right_picks)
    tab.set_network(:late_request(2s))
    tab.click("Next deduction")
    pick(tab, swapped_boats)
    for _ in 0..20 {
      expect shows_nothing_ready(tab)
      wait(500ms)
    }

    expect tab.is_visible("1 hint taken")
  })
}
