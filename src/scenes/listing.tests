// Entering a list's items.
import test_tabs { BrowserTab, css }
import server/scenarios
import ../desk { editor }
import ../main { play }

with scenarios, test_tabs

const field = "Items of list 1"

fn new_puzzle() -> BrowserTab { editor("ed").open_tab("/desk/new") }

fn items(tab: BrowserTab) -> List<Text> {
  tab.texts(css(".list-0 .chip")).map(chip => chip.replace(" ×", ""))
}

test "a comma between two digits belongs to its item, whether it's typed or pasted" {
  play(() => {
    tab = new_puzzle()
    (text, wanted) = each(
      ("$1,000, $2,000, $3,000, $4,000", "$1,000|$2,000|$3,000|$4,000"),
      ("$1,000, $2,000, $3,000, $4,000,", "$1,000|$2,000|$3,000|$4,000"),
      ("Ann,Bo,Cy", "Ann|Bo|Cy"),
      ("1, 2, 3", "1|2|3"),
      ("1,2,3", "1,2,3"),
    )

    if each(true, false) { tab.type(field, text) } else { tab.paste(field, text) }
    tab.press("enter")
    expect items(tab).join("|") == wanted and tab.value(field) == ""
    expect not tab.is_visible("This is required.")  // Enter didn't try to save the puzzle too.
  })
}
