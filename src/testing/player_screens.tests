// Opening and reading a player's screens.
import test_tabs { BrowserTab, css }
import ../desk { Recipe }
import ./accounts { editor, joined }

pub const todays_puzzle = "/puzzles/2027-03-01"

// Has Ed set a puzzle for March 1, and returns Ann's tab at it.
pub fn open_puzzle(recipe: Recipe) -> BrowserTab {
  editor("ed").send(Server.desk.schedule(recipe))
  joined("ann").open_tab(todays_puzzle)
}

// Each row's cells, without the initials in its avatar.
pub fn score_rows(tab: BrowserTab) -> List<Text> {
  cells = tab.texts(css(".scores td:not(:nth-child(2)), .player-name"))
  cells.chunks(tab.count(css(".scores th"))).map(row => row.join(" "))
}
