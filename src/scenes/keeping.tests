// Keeping themes, through the page.
import test_tabs { BrowserTab, css }
import server/scenarios { TestClient, wait }
import ../desk { editor }
import ../main { play }
import ../themes { auction, delete_theme, themes_of, titled, titles_of }
import ./confirming { meanings }
import ./setting { previewed_clues }

with scenarios, test_tabs

const highest_bid = "Whoever bids $4,000 bids more than all the others."

// Fills in the form for a new theme, and doesn't save it.
fn typed_auction(ed: TestClient) -> BrowserTab {
  tab = ed.open_tab("/desk")
  tab.click("New theme")
  tab.click("Remove list 3")
  for (field, text) in [
    ("Title", "Auction"),
    ("Name of list 1", "Bidders"),
    ("Items of list 1", "Al, Bo, Cy, Di,"),
    ("Name of list 2", "Bids"),
    ("Items of list 2", "$4,000, $3,000, $2,000, $1,000, "),
    ("Wording for list 2", "bids _"),
    ("Comparison for list 2", "bids more than"),
    ("Difficulty", "Tricky"),
  ] {
    tab.type(field, text)
  }

  tab
}

pub fn listed_themes(tab: BrowserTab) -> List<Text> { tab.texts(css(".themes td:first-child")) }

test "an editor types a theme, sees a sample, and confirms its ordered list" {
  play(() => {
    ed = editor("ed")
    tab = typed_auction(ed)
    expect not previewed_clues(tab).is_empty() and tab.is_visible("Sample preview")
    expect not tab.is_visible("Date")
    tab.click("Save theme")
    expect meanings(tab) == [highest_bid]
    tab.click("Go back")
    expect themes_of(ed).is_empty()

    tab.click("Save theme")
    tab.set_network(each(:ok, :lost_reply(1)))
    tab.click("Confirm")
    wait(10s)
    expect themes_of(ed).map(it => it.outline) == [auction()]
    expect listed_themes(tab) == ["Auction"] and tab.is_visible("Tricky · Bidders, Bids")
  })
}

test "changing a theme asks only about a list that has changed" {
  play(() => {
    ed = editor("ed")
    _ = ed.send(Server.themes.add(auction()))
    tab = ed.open_tab("/desk")
    tab.click("Change Auction")
    tab.type("Title", "Sale")
    tab.click("Save theme")
    expect listed_themes(tab) == ["Sale"]

    tab.click("Change Sale")
    tab.type("Comparison for list 2", "bids less than")
    for button in ["Save theme", "Reverse Bids", "Save theme"] { tab.click(button) }
    expect meanings(tab) == ["Whoever bids $1,000 bids less than all the others."]
    expect themes_of(ed)[0].outline.theme.lists == auction().theme.lists
    tab.click("Confirm")
    expect themes_of(ed)[0].outline.theme.lists[1].items[0] == "$1,000"
  })
}

type Keeper = me | me_until_deleted | someone_else

test "a list isn't asked about just while it's in one of my own themes" {
  play(() => {
    (ed, keeper) = (editor("ed"), each(Keeper.all))
    id = (if keeper is :someone_else { editor("flo") } else { copy ed }).send(
      Server.themes.add(auction())
    )
    tab = typed_auction(ed)
    if keeper is :me_until_deleted { delete_theme(ed, id) }
    wait(3s)
    tab.click("Save theme")
    expect meanings(tab) == if keeper is :me { [] } else { [highest_bid] }
    expect (tab.address() == "/desk") == (keeper is :me)
  })
}

test "a refused theme says why, and outlasts a reload, but not Cancel" {
  play(() => {
    tab = typed_auction(editor("ed"))
    for button in ["Remove: Di", "Save theme", "Confirm"] { tab.click(button) }
    expect tab.has_text(css(".form-error"), "“Bids” needs 3 items, the same as “Bidders”.")
    tab.reload()
    expect tab.value("Title") == "Auction" and tab.count(css(".chip")) == 7
    tab.click("Cancel")
    tab.click("New theme")
    expect tab.value("Title") == ""
  })
}

test "an unsaved change to a theme outlasts a reload, and stays with that theme" {
  play(() => {
    ed = editor("ed")
    for outline in [auction(), titled("Bakery")] { _ = ed.send(Server.themes.add(outline)) }
    tab = ed.open_tab("/desk")
    tab.click("Change Auction")
    tab.type("Title", "Sale")
    tab.reload()
    expect tab.value("Title") == "Sale"
    tab.visit("/desk")
    tab.click("Change Bakery")
    expect tab.value("Title") == "Bakery" and titles_of(ed) == ["Auction", "Bakery"]
  })
}

test "the desk lists just my themes, by title, and asks before it deletes one" {
  play(() => {
    ed = editor("ed")
    for title in ["Circus", "auction", "Bakery"] { _ = ed.send(Server.themes.add(titled(title))) }
    _ = editor("flo").send(Server.themes.add(titled("Dance")))
    tab = ed.open_tab("/desk")
    tab.click("Delete Bakery")
    tab.press("escape")
    expect listed_themes(tab) == ["auction", "Bakery", "Circus"]
    tab.click("Delete Bakery")
    tab.click("Delete")
    expect listed_themes(tab) == ["auction", "Circus"]
  })
}
