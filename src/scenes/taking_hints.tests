// Taking hints, through the page.
import test_tabs { css }
import server/scenarios { wait }
import ../main { play }
import ../testing/player_screens { open_puzzle }
import ../testing/puzzles { vet_recipe }

with scenarios

test "a hint shows its clue, the mark that it builds on, and the cell that follows" with test_tabs {
  play(() => {
    tab = open_puzzle(vet_recipe(1))
    for cell in ["Ann and cat", "Ann and ten", "cat and ten"] { tab.press_in("{cell}: blank", "y") }
    tab.click("fish and eleven: blank")
    tab.click("Next deduction")
    expect tab.texts(css(".advice")) == [
      "You know that whoever owns the fish isn't the one who comes at eleven. Clue 3 says that whoever comes at eleven either is Bo or owns the fish, but not both. So Bo comes at eleven.",
    ]
    expect tab.texts(css(".cited b")) == ["3"]
    expect tab.attribute(css(".cell.given"), "aria-label") == "fish and eleven: no"
    expect tab.attribute(css(".cell.target"), "aria-label") == "Bo and eleven: blank"

    tab.click("Mark it")
    expect tab.is_visible("Bo and eleven: yes") and tab.is_visible("1 hint taken")
    expect tab.count(css(".cell.target")) == 0 and not tab.is_visible("Mark it")
  })
}

test "a hint points out a wrong mark, even one that was still on its way" with test_tabs {
  play(() => {
    tab = open_puzzle(vet_recipe(1))
    tab.set_network(:late_request(1s))
    tab.press_in("Bo and cat: blank", "y")
    tab.click("Next deduction")
    wait(3s)
    expect tab.has_text(css(".is-warning"), "Your yes for Bo and cat is wrong.")
    tab.click("Fix it")
    expect tab.is_visible("Bo and cat: no")
  })
}

test "a hint counts once whatever the network does, and clearing doesn't take it back"
    with test_tabs {
  play(() => {
    tab = open_puzzle(vet_recipe(1))
    tab.set_network(each(:lost_request(1), :lost_reply(1), :repeat(20s)))
    tab.click("Next deduction")
    wait(10s)
    tab.click("Mark it")
    wait(30s)
    tab.click("Clear")
    tab.reload()
    expect tab.is_visible("1 hint taken")
  })
}
