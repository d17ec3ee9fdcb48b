// What the forms for puzzles and themes all do: keep a draft, cancel, and say that they've saved.
import test_tabs { BrowserTab, css }
import server/scenarios { wait }
import ../main { play }
import ../testing/accounts { editor, sign_in_by_form }
import ../testing/desk_screens { listed_themes }
import ../testing/puzzles { set_puzzles }
import ../testing/sample_themes { auction }
import ../themes

with scenarios, test_tabs

fn shows_with_no_offer(tab: BrowserTab, title: Str) -> Bool {
  tab.value("Title") == title and not tab.is_visible("Continue here")
}

test "a change to a saved puzzle or theme outlasts a reload, but not Cancel" {
  play(() => {
    ed = set_puzzles([2])
    _ = ed.send(Server.themes.add(auction()))
    (link, saved_title) = each(("Revise Mar 2", "At the vet"), ("Change Auction", "Auction"))
    tab = ed.open_tab("/desk")
    tab.click(link)
    tab.type("Title", "Fog")
    tab.reload()
    expect tab.value("Title") == "Fog"
    tab.click("Cancel")
    expect tab.address() == "/desk"
    tab.click(link)
    expect shows_with_no_offer(tab, saved_title)
  })
}

// This waits for the notice to go, so that it can't be taken for the next one.
fn save_and_expect(tab: BrowserTab, button: Str, notice: Str) {
  tab.click(button)
  expect tab.address() == "/desk" and tab.is_visible(notice)
  wait(10s)
  expect not tab.is_visible(notice)
}

test "each form goes back to the desk once it has saved, and says so" {
  play(() => {
    tab = set_puzzles([1]).open_tab("/desk/new")
    tab.click("Maple Street")
    save_and_expect(tab, "Schedule", "The puzzle is scheduled.")

    tab.click("Revise Mar 2")
    tab.type("Title", "Elm Street")
    save_and_expect(tab, "Save", "Your changes are saved.")

    tab.click("Keep this theme, from Mar 2")
    save_and_expect(tab, "Save theme", "The theme is saved.")

    tab.click("Change Elm Street")
    tab.type("Title", "Oak Street")
    save_and_expect(tab, "Save theme", "Your changes are saved.")
    expect tab.texts(css(".schedule td:nth-child(2)")) == ["At the vet Open", "Elm Street"]
    expect listed_themes(tab) == ["Oak Street"]
  })
}

fn go_by_desk(tab: BrowserTab, link: Str) {
  tab.click("Desk")
  tab.click(link)
}

test "a new puzzle and a new theme have a draft each, until their editor signs out" {
  play(() => {
    tab = editor("ed").open_tab("/desk/new")
    tab.click("Maple Street")
    go_by_desk(tab, "New theme")
    expect shows_with_no_offer(tab, "")
    tab.type("Title", "Hats")

    go_by_desk(tab, "New puzzle")
    tab.click("Continue here")
    expect tab.value("Title") == "Maple Street"
    go_by_desk(tab, "New theme")
    expect tab.value("Title") == "Hats"

    tab.click("Your menu")
    tab.click("Sign out")
    sign_in_by_form(tab, "ed", "a-password")
    for link in ["New puzzle", "New theme"] {
      go_by_desk(tab, link)
      expect shows_with_no_offer(tab, "") and tab.count(css(".chip")) == 0
    }
  })
}
