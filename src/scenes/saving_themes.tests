// Keeping themes, through the page.
import test_tabs { BrowserTab, css }
import server/scenarios { TestClient, wait }
import ../desk { Recipe }
import ../main { play }
import ../people
import ../testing/accounts { editor, invited, joined, signed_in }
import ../testing/desk_screens { listed_themes, previewed_clues, shown_meanings, type_theme }
import ../testing/own_themes { delete_theme, themes_of, titles_of }
import ../testing/puzzles { march, vet_recipe }
import ../testing/sample_themes { auction, titled }
import ../themes { Outline }

with scenarios, test_tabs

const highest_bid = "Whoever bids $4,000 bids more than all the others."

// Fills in the form for a new theme, and doesn't save it.
fn typed_auction(ed: TestClient) -> BrowserTab {
  tab = ed.open_tab("/desk")
  tab.click("New theme")
  type_theme(tab, auction().theme)
  tab.type("Difficulty", "Tricky")
  tab
}

test "an editor types a theme, sees a sample, and confirms its ordered list" {
  play(() => {
    ed = editor("ed")
    tab = typed_auction(ed)
    expect not previewed_clues(tab).is_empty() and tab.is_visible("Sample preview")
    expect not tab.is_visible("Date")
    tab.click("Save theme")
    expect shown_meanings(tab) == [highest_bid]
    tab.click("Go back")
    expect themes_of(ed).is_empty()

    tab.click("Save theme")
    tab.set_network(each(:ok, :lost_reply(1)))
    tab.click("Confirm")
    wait(10s)
    expect themes_of(ed).map(it => it.outline) == [auction()]
    expect listed_themes(tab) == ["Auction"] and tab.is_visible("Tricky · Bidders, Bids")
  })
}

test "changing a theme asks only about a list that has changed" {
  play(() => {
    ed = editor("ed")
    _ = ed.send(Server.themes.add(auction()))
    tab = ed.open_tab("/desk")
    tab.click("Change Auction")
    tab.type("Title", "Sale")
    tab.click("Save theme")
    expect listed_themes(tab) == ["Sale"]

    tab.click("Change Sale")
    tab.type("Comparison for list 2", "bids less than")
    for button in ["Save theme", "Reverse Bids", "Save theme"] { tab.click(button) }
    expect shown_meanings(tab) == ["Whoever bids $1,000 bids less than all the others."]
    expect themes_of(ed)[0].outline.theme.lists == auction().theme.lists
    tab.click("Confirm")
    expect themes_of(ed)[0].outline.theme.lists[1].items[0] == "$1,000"
  })
}

test "a theme's sample can be drawn again, and isn't saved with it" {
  play(() => {
    ed = editor("ed")
    _ = ed.send(Server.themes.add(auction()))
    tab = ed.open_tab("/desk")
    tab.click("Change Auction")
    first = previewed_clues(tab)
    tab.click("Different clues")
    second = previewed_clues(tab)
    expect not first.is_empty() and not second.is_empty() and second != first

    tab.click("Save theme")
    expect tab.address() == "/desk"
    tab.click("Change Auction")
    expect previewed_clues(tab) == first
  })
}

type Keeper = me | me_until_deleted | someone_else

test "a list isn't asked about just while it's in one of my own themes" {
  play(() => {
    (ed, keeper) = (editor("ed"), each(Keeper.all))
    id = (if keeper is :someone_else { editor("flo") } else { copy ed }).send(
      Server.themes.add(auction())
    )
    tab = typed_auction(ed)
    if keeper is :me_until_deleted { delete_theme(ed, id) }
    wait(3s)
    tab.click("Save theme")
    expect shown_meanings(tab) == if keeper is :me { [] } else { [highest_bid] }
    expect (tab.address() == "/desk") == (keeper is :me)
  })
}

test "a refused theme says why, and outlasts a reload, but not Cancel" {
  play(() => {
    tab = typed_auction(editor("ed"))
    for button in ["Remove: Di", "Save theme", "Confirm"] { tab.click(button) }
    expect tab.has_text(css(".form-error"), "“Bids” needs 3 items, the same as “Bidders”.")
    tab.reload()
    expect tab.value("Title") == "Auction" and tab.count(css(".chip")) == 7
    tab.click("Cancel")
    tab.click("New theme")
    expect tab.value("Title") == ""
  })
}

test "an unsaved change to a theme outlasts a reload, and stays with that theme" {
  play(() => {
    ed = editor("ed")
    for outline in [auction(), titled("Bakery")] { _ = ed.send(Server.themes.add(outline)) }
    tab = ed.open_tab("/desk")
    tab.click("Change Auction")
    tab.type("Title", "Sale")
    tab.reload()
    expect tab.value("Title") == "Sale"
    tab.visit("/desk")
    tab.click("Change Bakery")
    expect tab.value("Title") == "Bakery" and titles_of(ed) == ["Auction", "Bakery"]
  })
}

test "the desk lists just my themes, by title, and asks before it deletes one" {
  play(() => {
    ed = editor("ed")
    for title in ["Circus", "auction", "Bakery"] { _ = ed.send(Server.themes.add(titled(title))) }
    _ = editor("flo").send(Server.themes.add(titled("Dance")))
    tab = ed.open_tab("/desk")
    tab.click("Delete Bakery")
    tab.press("escape")
    expect listed_themes(tab) == ["auction", "Bakery", "Circus"]
    tab.click("Delete Bakery")
    tab.click("Delete")
    expect listed_themes(tab) == ["auction", "Circus"]
  })
}

fn start_from(tab: BrowserTab, title: Str) {
  tab.click("Your themes")
  tab.click(css("[role=menuitem]", showing: title))
}

test "a puzzle that starts from a theme asks nothing, and outlives the theme unchanged" {
  play(() => {
    tab = typed_auction(editor("ed"))
    for button in ["Save theme", "Confirm", "New puzzle"] { tab.click(button) }
    start_from(tab, "Auction")
    tab.type("Date", "2027-03-02")
    clues = previewed_clues(tab)
    expect tab.value("Difficulty") == "tricky" and not clues.is_empty()
    for button in ["Schedule", "Change Auction"] { tab.click(button) }
    tab.type("Title", "Sale")
    for button in ["Save theme", "Delete Sale", "Delete"] { tab.click(button) }
    expect listed_themes(tab).is_empty()
    tab.close()

    wait(24h)
    puzzle = joined("ann").open_tab("/puzzles/2027-03-02")
    expect puzzle.texts(css("h1")) == ["Auction"] and puzzle.texts(css(".clue")) == clues
    expect puzzle.has_text(css(".kicker"), "Tricky")
  })
}

test "each start from my theme has fresh clues, and only typed words are asked about" {
  play(() => {
    ed = editor("ed")
    for outline in [titled("Bakery"), auction()] { _ = ed.send(Server.themes.add(outline)) }
    tab = ed.open_tab("/desk/new")
    start_from(tab, "Auction")
    first = previewed_clues(tab)
    tab.click("Maple Street")
    for title in ["Bakery", "Auction"] { start_from(tab, title) }
    expect tab.value("Title") == "Auction" and previewed_clues(tab) != first

    tab.type("Title", "Hats")
    start_from(tab, "Bakery")
    tab.press("escape")
    expect (tab.value("Title"), tab.value("Difficulty")) == ("Hats", "tricky")
    start_from(tab, "Bakery")
    tab.click("Replace")
    expect (tab.value("Title"), tab.value("Difficulty")) == ("Bakery", "medium")
  })
}

test "revising a puzzle doesn't ask about a list that's in one of my themes" {
  play(() => {
    ed = editor("ed")
    _ = ed.send(Server.themes.add(auction()))
    var theme = auction().theme
    theme.lists[1].comparison = "outbids"
    ed.send(Server.desk.schedule(Recipe { ..vet_recipe(2), theme }))
    tab = ed.open_tab("/desk/puzzles/2027-03-02")
    tab.type("Comparison for list 2", "bids more than")
    tab.click("Save")
    expect ed.send(Server.desk.recipe_for(march(2))).theme == auction().theme
  })
}

fn schedule_auction(ed: TestClient, day: Int) -> Outline {
  var outline = auction()
  outline.theme.story = "Who bid what?"
  ed.send(Server.desk.schedule(Recipe {
    ..vet_recipe(day),
    theme: outline.theme,
    difficulty: :tricky,
  }))

  outline
}

test "an editor keeps the theme of a past or a scheduled puzzle, and confirms its list again" {
  play(() => {
    (ed, is_past) = (editor("ed"), each(true, false))
    outline = schedule_auction(ed, if is_past { 1 } else { 5 })
    wait(48h)
    tab = ed.open_tab(if is_past { "/puzzles/2027-03-01" } else { "/desk" })
    tab.click(if is_past { "Keep this theme" } else { "Keep this theme, from Mar 5" })
    expect ["Title", "Story (optional)", "Difficulty"].map(field => tab.value(field))
      == ["Auction", "Who bid what?", "tricky"]
    tab.click("Save theme")
    expect shown_meanings(tab) == [highest_bid] and themes_of(ed).is_empty()
    tab.click("Confirm")
    expect themes_of(ed).map(it => it.outline) == [outline]
    expect tab.is_visible("No theme is in the rotation.")
  })
}

test "only a puzzle's own editor is offered its theme to keep, while they're an editor" {
  play(() => {
    ((ed, ed_id), flo, admin) = (invited("ed", :editor), editor("flo"), signed_in("admin"))
    for day in [1, 2] { _ = schedule_auction(ed, day) }
    expect not flo.open_tab("/desk").screen().contains("Keep this theme")
    admin.send(Server.people.set_role(ed_id, :player))
    for other in [flo, joined("ann"), admin, ed] {
      tab = other.open_tab("/puzzles/2027-03-01")
      expect tab.is_visible("Auction") and not tab.is_visible("Keep this theme")
      tab.visit("/desk/puzzles/2027-03-02/keep")
      expect not tab.is_visible("Title")
    }
  })
}
