// Entering a list's items.
import test_tabs { BrowserTab, css }
import server/scenarios
import ../main { play }
import ../playing
import ../testing/accounts { editor, joined }
import ../testing/puzzles { march }
import ../testing/sight { Viewport }

with scenarios, test_tabs

const field = "Items of list 1"

fn new_puzzle() -> BrowserTab { editor("ed").open_tab("/desk/new") }

fn items(tab: BrowserTab) -> List<Text> {
  tab.texts(css(".list-0 .chip")).map(chip => chip.replace(" ×", ""))
}

test "a comma between two digits belongs to its item, whether it's typed or pasted" {
  play(() => {
    tab = new_puzzle()
    (text, wanted) = each(
      ("$1,000, $2,000, $3,000, $4,000", "$1,000|$2,000|$3,000|$4,000"),
      ("$1,000, $2,000, $3,000, $4,000,", "$1,000|$2,000|$3,000|$4,000"),
      ("Ann,Bo,Cy", "Ann|Bo|Cy"),
      ("1, 2, 3", "1|2|3"),
      ("1,2,3", "1,2,3"),
    )

    if each(true, false) { tab.type(field, text) } else { tab.paste(field, text) }
    tab.press("enter")
    expect items(tab).join("|") == wanted and tab.value(field) == ""
    expect not tab.is_visible("This is required.")  // Enter didn't try to save the puzzle too.
  })
}

table Piece | text: Str {
  word      | "é"
  digit     | "0"
  thousand  | "9,000"
  decimals  | "1,2,3"
  dollar    | "$"
  inches    | "\""
  two       | "a b"
}

table Gap      | text: Str {
  comma        | ","
  space_after  | ", "
  space_before | " ,"
  two_commas   | ",,"
  semicolon    | ";"
}

test "any items come back as they were written, whatever commas are in and between them" (
  drawn: [(Piece, Piece, Gap); 5],
) {
  set_time_limit(5m)
  var text = "", wanted = List<Text>()
  for index, (start, end, gap) in drawn {
    item: Text = "{start.text}{"x".repeat(index)}{end.text}"

    // Two numbers need more than a bare comma between them.
    if text.ends_with(",") and text[text.size - 2].is_digit() and item[0].is_digit() { text += " " }
    text += item + gap.text
    wanted.push(item)
  }

  play(() => {
    tab = new_puzzle()
    if each(true, false) { tab.type(field, text) } else { tab.paste(field, text) }
    tab.press(each("enter", "tab"))
    expect items(tab) == wanted
  })
}

test "an item shows as soon as it's ended, and a pasted row or column shows all of its own" {
  play(() => {
    tab = new_puzzle()
    tab.type(field, "Ann,Ann,,1, 2")
    expect items(tab) == ["Ann", "1"]
    tab.paste(field, each("0, Cy, Di", "0\tCy\tDi", "0\r\nCy\r\nDi\r\n"))
    expect items(tab) == ["Ann", "1", "20", "Cy", "Di"] and tab.value(field) == ""
  })
}

test "an item is corrected in its place, and Escape takes the correction back" {
  play(() => {
    tab = new_puzzle()
    tab.type(field, "Ann, Bo, Cy")
    tab.click("Bo")
    expect items(tab) == ["Ann", "Cy"] and tab.value(field) == "Bo"
    (text, key, wanted) = each(
      ("Bob", "enter", "Ann|Bob|Cy"),
      ("Bob", "tab", "Ann|Bob|Cy"),
      ("Bob", "escape", "Ann|Bo|Cy"),
      ("Cy", "enter", "Ann|Cy"),
      ("", "enter", "Ann|Cy"),
    )

    tab.type(field, text)
    tab.press(key)
    expect items(tab).join("|") == wanted and tab.value(field) == ""
  })
}

test "the keys reach each item, and Enter in the empty field saves the form" {
  play(() => {
    tab = new_puzzle()
    tab.type(field, "Ann, Bo, Cy,")
    for (key, reached) in [
      ("left", "Remove: Cy"), ("right", field), ("left", "Remove: Cy"), ("home", "Remove: Ann"),
      ("right", "Remove: Bo"), ("delete", field), ("backspace", field),
    ] {
      tab.press(key)
      expect tab.is_focused(reached)
    }

    expect items(tab) == ["Ann"] and tab.value(field) == "Cy"
    for _ in 0..2 { tab.press("enter") }
    expect items(tab) == ["Ann", "Cy"] and tab.is_visible("This is required.")
  })
}

test "a price stays whole while it's corrected, and reaches the players" {
  play(() => {
    tab = new_puzzle()
    tab.click("Maple Street")
    tab.click("Add a list")
    tab.type("Name of list 4", "Rents")
    tab.type("Wording for list 4", "pays _")
    tab.type("Items of list 4", "$9,000, $2,000, $3,000,")
    tab.click("$9,000")
    for key in ["left", "left", "left", "left", "backspace", "1", "enter"] { tab.press(key) }
    tab.type("Items of list 4", "$4,000,")
    tab.click("Publish now")
    tab.click("Publish")
    expect joined("ann").send(Server.playing.sheet(march(1))).theme.lists[3].items
      == ["$1,000", "$2,000", "$3,000", "$4,000"]
  })
}

test "a press that ends an item still lands, though the new chip moves its button" {
  set_time_limit(5m)
  play(() => {
    tab = new_puzzle()
    window = Viewport(tab, (1000, 1300))
    tab.type("Date", "2027-03-02")
    for button in ["The Morning Rush", "Remove: 8:30"] { tab.click(button) }
    tab.type("Items of list 3", "$1,000,000,000,")
    tab.click("Items of list 3")
    expect tab.value("Items of list 3") == "$1,000,000,000,"

    top = tab.bounding_box(css("form footer")).y
    window.press("Schedule")
    expect tab.bounding_box(css("form footer")).y > top
    expect tab.texts(css("dialog li")) == ["7:00", "7:30", "8:00", "$1,000,000,000"]
  })
}
