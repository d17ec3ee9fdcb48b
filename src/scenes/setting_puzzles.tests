// Setting puzzles, through the page.
import calls { Seen }
import test_tabs { BrowserTab, css }
import server/scenarios
import /share/theme { Theme, ThemeList }
import ../desk
import ../main { play }
import ../testing/accounts { editor, joined }
import ../testing/desk_screens { previewed_clues, type_theme }
import ../testing/puzzles { bookings, march, set_puzzles, vet_recipe }

with scenarios

test "the desk lists the taken dates, and lets an editor withdraw their own" with test_tabs {
  play(() => {
    ed = set_puzzles([1, 2])
    editor("eve").send(Server.desk.schedule(vet_recipe(3)))
    tab = ed.open_tab("/")
    tab.click("Desk")
    expect tab.texts(css("td:nth-child(2)"))
      == ["At the vet Open", "At the vet", "Sealed until its date"]
    expect tab.texts(css("td:nth-child(3)")) == ["ed", "ed", "eve"]
    expect tab.count(css("td button")) == 1
    tab.click("Withdraw Mar 2")
    tab.click("Withdraw")
    expect tab.is_visible("The next day without a puzzle is Tuesday, March 2, 2027.")
  })
}

test "a player isn't offered the desk" with test_tabs {
  play(() => { expect not joined("ann").open_tab("/").is_visible("Desk") })
}

test "an editor types lists, is told what's missing, and publishes today's puzzle" with test_tabs {
  play(() => {
    tab = editor("ed").open_tab("/desk")
    tab.click("New puzzle")
    guests = ThemeList { name: "Guests", items: ["Ann", "Bo", "Cy"] }
    hats = ThemeList { name: "Hats", items: ["cap", "fez"], phrase: "has the _" }
    type_theme(tab, Theme { title: "Hats", lists: [guests, hats] })
    tab.click("Publish now")
    tab.click("Publish")
    expect tab.has_text(css(".form-error"), "“Hats” needs 3 items, the same as “Guests”.")

    tab.type("Items of list 2", "beret,")
    tab.click("Publish now")
    tab.click("Publish")
    expect tab.address() == "/desk"
    expect joined("ann").open_tab("/").texts(css(".tag")) == ["3 Guests", "3 Hats"]
  })
}

test "an editor whose date was taken meanwhile keeps their work, and picks another" with test_tabs {
  play(() => {
    (ed, eve) = (set_puzzles([1]), editor("eve"))
    tab = eve.open_tab("/desk/new")
    tab.click("Maple Street")
    ed.send(Server.desk.schedule(vet_recipe(2)))
    tab.click("Schedule")
    expect tab.is_visible("That date already has a puzzle. Pick another.")

    tab.type("Date", "2027-03-05")
    tab.set_network(each(:ok, :lost_reply(1)))
    tab.click("Schedule")
    scenarios.wait(10s)
    expect tab.address() == "/desk"
    expect bookings(eve).map(it => it.title) == [none, none, some("Maple Street")]
  })
}

test "an editor renames a puzzle and moves it to another date" with test_tabs {
  play(() => {
    ed = set_puzzles([2])
    tab = ed.open_tab("/desk")
    tab.click("Revise Mar 2")
    tab.type("Title", "Back at the vet")
    tab.type("Date", "2027-03-09")
    tab.click("Save")
    expect tab.address() == "/desk" and tab.is_visible("Back at the vet")
    expect bookings(ed).map(it => it.date) == [march(9)]
  })
}

test "the preview follows the form, and players get the clues that it last showed" with test_tabs {
  play(() => {
    tab = editor("ed").open_tab("/desk/new")
    scenarios.wait(1s)
    expect tab.is_visible("Give the puzzle a title of up to 60 characters.")
    tab.click("The Morning Rush")
    scenarios.wait(1s)
    first = tab.texts(css(".preview-clues li"))
    tab.click("Different clues")
    scenarios.wait(1s)
    second = tab.texts(css(".preview-clues li"))
    expect not first.is_empty() and second != first

    tab.click("Publish now")
    tab.click("Publish")
    expect joined("ann").open_tab("/puzzles/2027-03-01").texts(css(".clue")) == second
  })
}

test "a ready-made theme doesn't replace an editor's own words without asking" with test_tabs {
  play(() => {
    tab = editor("ed").open_tab("/desk/new")
    tab.type("Title", "Hats")
    tab.click("Maple Street")
    tab.press("escape")
    expect tab.value("Title") == "Hats"
    tab.click("Maple Street")
    tab.click("Replace")
    expect tab.value("Title") == "Maple Street"
  })
}

test "removing a list keeps the ones after it" with test_tabs {
  play(() => {
    tab = editor("ed").open_tab("/")
    tab.click("Set today's puzzle")
    tab.click("The Harbor Regatta")
    tab.click("Remove list 2")
    tab.click("Publish now")
    tab.click("Publish")
    expect joined("ann").open_tab("/").texts(css(".tag")) == ["5 Skippers", "5 Flags", "5 Places"]
  })
}

test "a double click on Remove takes one list" with test_tabs {
  play(() => {
    tab = editor("ed").open_tab("/desk/new")
    tab.click("The Harbor Regatta")
    tab.double_click("Remove list 2")
    expect tab.count(css(".list-card")) == 3 and tab.value("Name of list 2") == "Flags"
  })
}

test "a double click or Enter on any Remove button takes just what one click does" with test_tabs {
  set_time_limit(5m)
  play(() => {
    tab = editor("ed").open_tab("/desk/new")
    button: Text = "Remove{each(" list 2", " list 3", " list 4", ": Nadia", ": Petrel", ": fifth")}"
    once = items_left_by(tab, () => tab.click(button))
    expect once.size < 20
    expect items_left_by(tab, () => tab.double_click(button)) == once
    expect items_left_by(tab, () => tab.press_in(button, "enter")) == once
  })
}

fn items_left_by(tab: BrowserTab, press: fn()) -> List<Text> {
  tab.click("The Harbor Regatta")
  if tab.is_visible("Replace") { tab.click("Replace") }
  press()
  tab.texts(css(".chip"))
}

test "a half-made puzzle outlasts a reload, but not Cancel" with test_tabs {
  play(() => {
    tab = editor("ed").open_tab("/desk/new")
    tab.click("Maple Street")
    tab.type("Title", "Elm Street")
    tab.reload()
    tab.click("Continue here")
    expect tab.value("Title") == "Elm Street" and tab.count(css(".chip")) == 12
    tab.click("Cancel")
    tab.click("New puzzle")
    expect tab.value("Title") == "" and not tab.is_visible("Continue here")
  })
}

test "a half-made puzzle has the same clues after a reload" with test_tabs {
  play(() => {
    tab = editor("ed").open_tab("/desk/new")
    tab.click("Maple Street")
    clues = previewed_clues(tab)
    tab.reload()
    tab.click("Continue here")
    expect previewed_clues(tab) == clues
  })
}

type Touch = retitle | reshuffle | redate | harden | remove_list

test "whatever an editor did before a reload, one press then schedules just what they had"
    with test_tabs {
  play(() => {
    ed = set_puzzles([1, 2])
    tab = ed.open_tab("/desk/new")
    tab.click("Maple Street")
    match each(Touch.all) {
      :retitle => tab.type("Title", "Elm Street")
      :reshuffle => {
        scenarios.wait(1s)
        tab.click("Different clues")
      }
      :redate => tab.type("Date", "2027-03-09")
      :harden => tab.type("Difficulty", "Tricky")
      :remove_list => tab.click("Remove list 2")
    }

    had = (tab.value("Title"), tab.value("Date"), previewed_clues(tab))
    ed.send(Server.desk.withdraw(Seen.of(bookings(ed)[1])))  // This changes the first free date.
    tab.reload()
    tab.click("Continue here")
    tab.click("Schedule")
    expect tab.address() == "/desk"
    saved = ed.send(Server.desk.recipe_for(bookings(ed)[1].date))
    expect (saved.theme.title, "{saved.date}", ed.send(Server.desk.preview(saved)).clues) == had
  })
}

test "using a theme again gives a different puzzle" with test_tabs {
  play(() => {
    ed = set_puzzles([1])
    for _ in 0..2 {
      tab = ed.open_tab("/desk/new")
      expect not tab.is_visible("Continue here")
      tab.click("Maple Street")
      tab.click("Schedule")
    }

    seeds = [2, 3].map(day => ed.send(Server.desk.recipe_for(march(day))).seed)
    expect seeds[0] != seeds[1]
  })
}

test "a ready-made theme keeps the difficulty and the draw, and so does an empty date"
    with test_tabs {
  play(() => {
    tab = editor("ed").open_tab("/desk/new")
    tab.click("Maple Street")
    tab.type("Difficulty", "Tricky")
    clues = previewed_clues(tab)
    tab.click("The Harbor Regatta")
    expect tab.value("Difficulty") == "tricky" and previewed_clues(tab) != clues
    tab.click("Maple Street")
    expect previewed_clues(tab) == clues and not clues.is_empty()

    tab.type("Date", "")
    expect previewed_clues(tab).is_empty()
    expect tab.is_visible("Pick a date.") and tab.is_disabled("Different clues")
    tab.type("Date", "2027-03-09")
    expect previewed_clues(tab) == clues
  })
}
